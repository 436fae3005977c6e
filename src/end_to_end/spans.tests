// Choosing the springs to play with --springs.
import server/scenarios { CommandResult, run_command }
import ../main { with_tool }
import ../viewer
import ./pipe { album_of }

test "a span plays the packets in it, ends included, from a rhythm given in any way"
    with scenarios {
  with_tool(() => {
    given = run_command("--packets --springs 31-61 .oO")
    expect viewer.sheets(given.stdout).filter_map(sheet => sheet.year())
      == [31, 32, 33, 34, 39, 40, 47, 48, 54, 55, 60, 61]
    expect run_command("--packets --springs 31-61", input: "-xX\n").stdout == given.stdout
    expect run_command(
      each(
        "--packets --springs 31-61 -xX",
        "-xX --springs=31-61 --packets",
        "--packets --springs 31-61 -- - x X",
      )
    ) == given
  })
}

test "a whole line has 111 packets and 52 names, and is its parts put end to end" with scenarios {
  with_tool(() => {
    whole = album_of("1-301")
    expect whole.starts_with(run_command("--packets OooO.Oo.O").stdout)
    expect whole == album_of("1-100") + album_of("101-200") + album_of("201-301")

    sheets = viewer.sheets(whole)
    expect sheets.size == 111
    expect Set.of(sheets.map(sheet => sheet.label(2)) + [sheets[110].advice(11)]).size == 52
  })
}

test "a span with no packet is refused before a rhythm is asked for" with scenarios {
  with_tool(() => {
    (springs, nearest) = each(("35-38", "34 and 39"), ("5", "4 and 9"), ("296-299", "295 and 300"))
    refusal = "anvil: --springs has no packet in it: the nearest springs with one are {nearest}\n"
    expect run_command("--springs {springs} {each("'O o'", "")}", input: "not a rhythm\n")
      == CommandResult { exit_code: 2, stderr: refusal }
  })
}

test "a span of any other form than 24 or 5-61 is refused with the option's limits" with scenarios {
  with_tool(() => {
    springs = each(
      "302",
      "0",
      "0-4",
      "1-302",
      "61-32",
      "17-",
      "-17",
      "-",
      "--",
      "1-2-3",
      "1--3",
      "+5",
      "2.0",
      "' 4'",
      "''",
      "",
      "--packets",
      "x",
      "99999999999999999999",
    )
    refusal = "anvil: --springs takes a year or a rising span from 1 to 301, as in 24 or 5-61\n"
    expect run_command("{each("'O o'", "")} --springs {springs}", input: "not a rhythm\n")
      == CommandResult { exit_code: 2, stderr: refusal }
  })
}
