// The help and the options. The other tests that run the real main are in end_to_end/, by subject.
import server/scenarios { CommandResult, run_command }

// Runs a scene on a simulated machine that has the program installed.
pub fn with_tool(scene: fn()) { scenarios.run(main, autostart: false, scene) }

test "help is given even after a rhythm's dashes, and a mistyped option is called one"
    with scenarios {
  with_tool(() => {
    help = run_command(each("--help", "-h", "X -- x --help"))
    expect help.exit_code == 0 and help.stdout.starts_with("usage: anvil ")

    refusal = "anvil: unknown option --pakets. Did you mean --packets? (see --help)\n"
    expect run_command("X --pakets") == CommandResult { exit_code: 2, stderr: refusal }
  })
}

// The help comes from comments, so this ties its copy of the last year to the real one.
const usage = """
  usage: anvil [options] [RHYTHM...]
  An old smith and her apprentice trade hammer rhythms that grow into iron flowers.
    RHYTHM          the first rhythm: O is heavy, o is light and . is a rest
    --springs SPAN  the springs to play, from 1 to {span.last_year}, as in 24 or 5-61 (1-31 by default)
    --tempo N       beats a minute (150 by default)
    --packets       print only each spring's finished packet
    --scroll        print each frame below the last, and never move the cursor
    --compact       leave out the row under the title, unless a flower needs it
    --color         use color even in a pipe
    -h, --help
  """

test "the help lists every option" with scenarios {
  with_tool(() => {
    expect run_command("--help") == CommandResult { stdout: "{usage}\n" }
  })
}

test "a tempo of 0 is refused" with scenarios {
  with_tool(() => {
    refusal = "anvil: --tempo: has to be at least 1 (see --help)\n"
    expect run_command("--tempo 0 O") == CommandResult { exit_code: 2, stderr: refusal }
  })
}
