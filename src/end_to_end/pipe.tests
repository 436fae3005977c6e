// What the program prints into a pipe, which other tests read or compare with.
import server/scenarios { run_command }
import ../viewer { Sheet }

// Every frame of a run, as a pipe gets it.
pub fn piped_frames(arguments: Str) -> List<Text> { viewer.frames(run_command(arguments).stdout) }

// The finished packets of these springs, from the smith's own rhythm.
pub fn album_of(springs: Str) -> Text {
  printed = run_command("--packets --springs {springs} OooO.Oo.O")
  expect printed.exit_code == 0 and printed.stderr == ""
  printed.stdout
}

pub fn finished_sheet(year: Int) -> Sheet {
  [sheet] = viewer.sheets(album_of("{year}")) else panic("not one packet")
  expect sheet.year() == year
  sheet
}
