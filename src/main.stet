// kiln
//
// Plans how to load a kiln.
import cli
import io
import screen_io { ScreenIo }
import terminal
import extra/term_ui as ui
import ./app { App }
import ./load { Load }
import ./plan { Plan }
import ./report
import ./view

// Plans how to load a kiln.
data Options is cli.Cli {}

// How long the program has to finish after a signal such as SIGTERM.
const time_to_stop = 5s

// Takes over the terminal, runs the view until it ends, and then puts the terminal back.
fn run_on_screen(edit app: App) -> ui.Ending {
  (ending, received) = terminal.full_screen(time_to_stop, screen => with ScreenIo = screen.io() {
    ui.run(edit app, (edit draft, edit provider) => with ui.View = edit provider {
      view.show(edit draft)
    })
  })

  // If a signal stopped the program, it exits by that signal once main has returned.
  if received is some(signal) { Signals.exit_with_signal(signal) }
  ending
}

fn print_plan(load: Load) {
  for line in report.lines(load) { Console.print(line) }
}

fn main() -> u8 {
  _ = cli.read<Options>("kiln") catch e { return cli.report(e) }
  var app = App.new(Load.of(Plan.starter()))
  ending = run_on_screen(edit app) catch e {
    return io.report(1, "kiln: can't use the terminal: {e}")
  }

  if ending is :interrupted { return 130 }  // as a shell reports Ctrl-C
  print_plan(app.load.value)
  0
}
