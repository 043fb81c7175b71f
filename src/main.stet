// kiln [FILE] [--print]
//
// Plans how to load a kiln. The plan is saved in FILE as it changes.
import cli
import file_changes { Snapshot }
import io
import screen_io { ScreenIo }
import tasks
import terminal
import extra/term_ui as ui
import ./app { App }
import ./load { Load }
import ./planner { Desk, Planner }
import ./report
import ./store { Store }
import ./view

// The file is read once, and only replaced by the call that first compares it with what was seen.
// Reading it again would pass off someone else's work as ours.
claim never uses files except [file_changes.snapshot, Snapshot.replace_if_unchanged]
claim before file_changes.snapshot(_, _) { not file_changes.snapshot called }

// A file that can't be read as a safe plan is never replaced.
claim before Snapshot.replace_if_unchanged(_, _, _) { Store.open returned _ }

// Plans how to load a kiln, and keeps the plan in FILE, which is kiln.json unless you name another.
data Options {
  file: cli.File?,
  print: Bool,  // print the saved loading plan, without opening the screen
}

Options is cli.Cli { file as "FILE" }

// How long the program has to finish after a signal such as SIGTERM.
const time_to_stop = 5s
const retry_interval = 250ms

type State { app: App, store: Store }

// Each change is saved before the next key, which may start a long search. A save that fails is
// tried again, and the potter can go on meanwhile.
fn autosave(path: Path, edit state: State) {
  // This runs several times for each key, so it watches the undo history rather than the whole
  // plan. Only App.commit and App.undo change the load. One adds to the history and the other takes
  // from it, and no key undoes a change and then makes another. So a new load means a new length.
  has_changed = ui.has_changed("changes", "{state.app.past.size}")
  should_retry = state.app.save_error is not none and ui.every("retry", retry_interval)
  if not has_changed and not should_retry { return }

  state.app.save_error = none
  state.store.save(path, state.app.load) catch e { state.app.save_error = "Not saved: {e}" }
}

fn run_view(path: Path, edit state: State) -> ui.Ending {
  ui.run(edit state, (edit draft, edit provider) => with ui.View = edit provider {
    view.show(edit draft.app)
    planner.attend(edit draft.app)
    autosave(path, edit draft)
  })
}

// Takes over the terminal, runs the view until it ends, and then puts the terminal back.
fn run_on_screen(path: Path, edit state: State) -> ui.Ending {
  (ending, received) = terminal.full_screen(time_to_stop, screen => with ScreenIo = screen.io() {
    with Planner = Desk {} {
      tasks.cancel_when(() => run_view(path, edit state), planner.serve)
    }
  })

  // If a signal stopped the program, it exits by that signal once main has returned.
  if received is some(signal) { Signals.exit_with_signal(signal) }
  ending
}

fn print_plan(load: Load) {
  for line in report.lines(load) { Console.print(line) }
}

fn plan_on_screen(path: Path, take opened: Store) -> u8 {
  var state = State { app: App.new(opened.load.value), store: opened }
  ending = run_on_screen(path, edit state) catch e {
    return io.report(1, "kiln: can't use the terminal: {e}")
  }

  // The work is saved however the screen ended.
  state.store.save(path, state.app.load) catch e {
    Console.print(store.encode(state.app.load.value))
    return io.report(1, "kiln: can't save, so copy what's printed above into a new file: {e}")
  }

  if ending is :interrupted { return 130 }  // as a shell reports Ctrl-C
  print_plan(state.app.load.value)
  0
}

fn main() -> u8 {
  options = cli.read<Options>("kiln") catch e { return cli.report(e) }
  path: Path = if options.file is some(file) { file.path() } else { "kiln.json" }
  opened = Store.open(path) catch store.Unreadable(e) { return io.report(1, "kiln: {e.message}") }
  if not options.print { return plan_on_screen(path, opened) }

  if not opened.has_file() {
    return io.report(1, "kiln: there's no plan in {path.display()}")
  }

  print_plan(opened.load.value)
  0
}
