// Runs whole copies of the program on a simulated machine, for other modules' scenario tests.
import extra/tui
import server/scenarios { HostProcess, run_command, start_command, wait }

pub const sample_file: [u8] = embed "../sample.json"

pub fn start_potter(keys: Str, file: Str = "glost.json") -> HostProcess {
  potter = start_command(file, has_terminal: true)
  wait(1s)
  potter.type_text(keys)
  potter
}

pub fn saved_plan(file: Str = "glost.json") -> Text {
  printed = run_command("{file} --print")
  expect printed.exit_code == 0
  printed.stdout
}

// What's on the terminal now, without what has been drawn over.
pub fn screen_of(potter: HostProcess) -> Text {
  var screen = tui.Pane.new(80, 24, 0)
  _ = screen.push(potter.terminal_output())
  screen.frame(0).text()
}
