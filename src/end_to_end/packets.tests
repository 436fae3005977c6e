// What the packets show, read from a pipe.
import server/scenarios { CommandResult, run_command }
import ../main { with_tool }
import ../rhythm { Stroke }
import ../score
import ../viewer { Sheet }
import ./pipe { finished_sheet }

test "a pipe gets every frame as plain whole lines, and the same ones each time" with scenarios {
  with_tool(() => {
    printed = run_command("O").stdout
    expect printed.lines().all(line => line.char_count() == 79) and printed.ends_with("\n")
    expect not printed.contains("\u{1b}")
    expect viewer.sheets(printed).count(sheet => sheet.year() == 1) == 16
    expect run_command("O") == CommandResult { stdout: printed }
  })
}

test "--packets prints twelve finished packets, in color if that's asked for" with scenarios {
  with_tool(() => {
    plain = run_command("--packets O").stdout
    expect plain.lines().size == 12 * 23 and plain.count("╰╂╯") == 12
    expect run_command("--packets --color O").stdout.contains("\u{1b}[")
  })
}

const light_start_packets: [u8] = embed "../golden/light_start.txt"
const long_rests_packets: [u8] = embed "../golden/long_rests.txt"

test "finished packets are printed exactly as in golden/" with scenarios {
  with_tool(() => {
    given = run_command("--packets 'o o O .'")
    expect given.exit_code == 0 and given.stdout == light_start_packets.utf8_lossy()

    typed = run_command("--packets", input: "O...O...\n")
    expect typed.exit_code == 0 and typed.stdout == long_rests_packets.utf8_lossy()
  })
}

test "a whole life can be read from what's printed, in silence and without color" with scenarios {
  with_tool(() => {
    first = rhythm.parse(".oO.")
    springs = viewer.sheets(run_command("--springs 1-61 .oO.").stdout)
      .chunks_by(sheet => sheet.year())
      .list()
    expect springs.filter_map(sheets => sheets[0].year())
      == [1, 2, 3, 4, 9, 10, 17, 18, 24, 25, 30, 31, 32, 33, 34, 39, 40, 47, 48, 54, 55, 60, 61]

    var kept = 0
    for sheets in springs {
      year = sheets[0].year() else panic("no year")
      played = sheets.flat_map(sheet => sheet.landings())
      expect played == sheets[sheets.size - 1].seeds()

      // The call is whole, whoever plays it, and the apprentice only plays in it once the master is
      // old.
      call = played[..first.size + kept]
      expect call.map(beat => beat.stroke).filter(stroke => not stroke.is_odd) == first
      expect call.any(beat => beat.player == :apprentice) == (17 <= year <= 30 or 47 <= year <= 60)
      if year % 30 is 1 | 3 | 9 | 17 | 24 { kept += 1 }
    }
  })
}

fn Sheet.smiths(self) -> List<Text> { [4, 5].map(row => "{@text(@anvil + row, 3, 8).trim()}") }

fn Sheet.furrow(self, player: score.Player) -> List<Stroke> {
  @seeds().filter(seed => seed.player == player).map(seed => seed.stroke)
}

test "in spring 32, Tam calls the promised variety, and Wren's fumble is dropped" with scenarios {
  with_tool(() => {
    sheet = finished_sheet(32)
    expect [2, 3, 4, 5, 12].map(row => sheet.text(row, 4, 20).trim_end().replace("  ", ""))
      == ["'Twice Shy'", "Incudia geminata", "a sport of", "'Wrong-End Bell'", "and 1 older"]
    expect sheet.smiths() == ["Tam", "Wren"]
    expect rhythm.written(sheet.furrow(:master)) == "O o o O . v O o . ^ ! O & ? :"

    answer = sheet.furrow(:apprentice)
    expect answer.size == 16 and answer.count(stroke => stroke == :bounce) == 1
    expect sheet.growth() == finished_sheet(31).growth()
      and sheet.flower() == finished_sheet(31).flower()
  })
}

test "in spring 60 Tam's last blow is Wren's first mistake, and in 61 she teaches Ivo"
    with scenarios {
  with_tool(() => {
    last = finished_sheet(60)
    expect last.smiths() == ["Tam", "Wren"] and last.seeds().size == 2 * 19
    expect rhythm.written(last.furrow(:master)) == ". . :"
    expect last.text(last.anvil + 1, 20, 25) == "╤═╤▒▒"

    // Wren has no beard.
    expect [-1, 0, 1].map(row => last.text(last.anvil + row, 54, 59)) == ["╭▒▒▒╮", " ▓▓▓╯", "▟███▙"]

    call = last.seeds()[..19].map(seed => viewer.Played { ..seed, player: :master })
    lesson = finished_sheet(61)
    expect lesson.smiths() == ["Wren", "Ivo"] and lesson.seeds()[..19] == call
    expect lesson.furrow(:apprentice).size == 20 and lesson.advice(10) == "NEXT SPRING"
  })
}

test "in spring 301, Jill teaches Ned 59 beats" with scenarios {
  with_tool(() => {
    sheet = finished_sheet(301)
    expect sheet.smiths() == ["Jill", "Ned"]
    expect sheet.seeds().find_where(seed => seed.player == :apprentice) == 59
    expect sheet.label(7).ends_with("yr 271") and sheet.label(11).ends_with("yr 294")
    expect sheet.label(12) == "and 45 older"
  })
}
