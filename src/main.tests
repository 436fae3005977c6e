// These tests run the real main on a simulated machine.
import tasks
import extra/tui
import server/scenarios { CommandResult, HostProcess, run_command, start_command }

fn with_tool(scene: fn()) { scenarios.run(main, autostart: false, scene) }

test "the first rhythm may be given as arguments" with scenarios {
  with_tool(() => {
    expect run_command("--packets Xx .X").stdout.contains("Maud O o . O ")
  })
}

test "a rhythm that can't be played is refused" with scenarios {
  with_tool(() => {
    hint = "write O for heavy, o for light and . for a rest\n"
    expect run_command("Oz")
      == CommandResult { exit_code: 2, stderr: "anvil: 'z' isn't a stroke: {hint}" }
    expect run_command("...")
      == CommandResult { exit_code: 2, stderr: "anvil: a rhythm needs at least one blow: {hint}" }
  })
}

fn screen(show: HostProcess) -> Text {
  var pane = tui.Pane.new(80, 24, 0)
  _ = pane.push(show.terminal_output().bytes)
  pane.frame(0).text()
}

test "a pipe gets every frame as plain whole lines, and the same ones each time" with scenarios {
  with_tool(() => {
    printed = run_command("O").stdout
    expect printed.lines().all(line => line.char_count() == 79) and printed.ends_with("\n")
    expect not printed.contains("\u{1b}")
    expect printed.count("SPRING 1 ") == 16
    expect run_command("O") == CommandResult { stdout: printed }
  })
}

test "--packets prints twelve finished packets, in color if that's asked for" with scenarios {
  with_tool(() => {
    plain = run_command("--packets O").stdout
    expect plain.lines().size == 12 * 23 and plain.count("╰╂╯") == 12
    expect run_command("--packets --color O").stdout.contains("\u{1b}[")
    expect run_command("--tempo 0 O").exit_code == 2
  })
}

test "on a terminal the packet stays in place, and the blows keep time" with scenarios {
  with_tool(() => {
    show = start_command("--tempo 60 Oo.O", has_terminal: true)
    _ = tasks.sleep(8.75s)  // This is the opening, one lift, and half of the landing.
    for sound in ["CLANG", "tink", "(rest)", "CLANG"] {
      seen = screen(show)
      expect seen.starts_with("╔") and seen.count("SEEDS FROM") == 1
      expect seen.contains(sound)
      _ = tasks.sleep(1s)
    }

    expect show.terminal_output().contains("\u{1b}[23F")
    show.signal(:kill)
  })
}

test "frames scroll when that's asked for, or the packet doesn't fit the window" with scenarios {
  with_tool(() => {
    show = start_command(each("--scroll Oo", "OoOoOoOoOoOo"), has_terminal: true)
    _ = tasks.sleep(5s)
    printed = show.terminal_output()
    expect printed.count("SEEDS FROM") > 5 and not printed.contains("F\u{1b}")
    show.signal(:kill)
  })
}
