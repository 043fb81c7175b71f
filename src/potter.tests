// A potter at the keyboard, for other modules' tests. A Session runs the view with no terminal.
//
// Like main, it keeps the planner in step with the view, so a file that uses it has to say
// `with Planner = Desk {}`. A's search only runs inside planner.tests's `at_the_kiln`.
import tasks
import extra/term_ui as ui
import ./app { App }
import ./load { Load }
import ./plan { Spot }
import ./planner
import ./report
import ./samples
import ./view

pub const up = "\x1b[A"
pub const down = "\x1b[B"
pub const right = "\x1b[C"
pub const left = "\x1b[D"
pub const shift_left = "\x1b[1;2D"
pub const escape = "\x1b"
pub const clear_field = "\x15"

pub type Potter { pub app: App, pub session: ui.Session }

pub fn Potter.new(take load: Load) -> Potter {
  Potter { app: App.new(load), session: ui.Session.new((80, 24)) }
}

// Returns the text on the screen after these keys. No time passes, so S or A is still at work.
pub fn Potter.press(edit self, typed: Str) -> Text {
  @session.send_keys(typed, uses_alt: false)
  @session
    .render((edit provider) => with ui.View = edit provider {
      view.show(edit @app)
      planner.attend(edit @app)
    })
    .text()
}

// Returns the text on the screen once S or A is done.
pub fn Potter.press_and_wait(edit self, typed: Str) -> Text {
  _ = @press(typed)
  while @app.mode is :placing_all | :planning { @wait(50ms) }
  @press("")
}

pub fn Potter.wait(edit self, time: Duration) {
  _ = tasks.sleep(time)
  @session.advance(time)
  _ = @press("")
}

pub fn Potter.spots(self) -> List<Spot?> { @app.load.plan.pots.map(pot => pot.spot) }

pub fn Potter.tops(self) -> List<Int> { samples.tops(@app.load.value) }

pub fn Potter.printed(self) -> Text { report.lines(@app.load.value).join("\n") }
