// These tests run the real main on a simulated machine.
import server/scenarios { CommandResult, run_command }

fn with_tool(scene: fn()) { scenarios.run(main, autostart: false, scene) }

test "the first rhythm may be given as arguments" with scenarios {
  with_tool(() => { expect run_command("Xx .X").stdout.contains("Maud O o . O ") })
}

test "a rhythm that can't be played is refused" with scenarios {
  with_tool(() => {
    hint = "write O for heavy, o for light and . for a rest\n"
    expect run_command("Oz")
      == CommandResult { exit_code: 2, stderr: "anvil: 'z' isn't a stroke: {hint}" }
    expect run_command("...")
      == CommandResult { exit_code: 2, stderr: "anvil: a rhythm needs at least one blow: {hint}" }
  })
}
