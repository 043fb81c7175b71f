// Runs A's search in a task beside the screen's, so that keys are still read.
import tasks
import extra/term_ui as ui
import ./app { App }
import ./firing
import ./load { Load }

// Woken when a search is asked for or called off.
const job_changed = tasks.Notify.new()

const time_between_looks = 50ms

type Job =
  | idle
  | asked(Frozen<Load>)
  | running
  // It has no plan if the search panicked.
  | done(Frozen<Load>?)

// What the two tasks share.
pub data Desk { job: Job = :idle }

pub shared port Planner = Desk { follow, start, finish, current }

// Asks for a search of this load, unless there's one already. With no load, it calls that off.
fn Desk.follow(edit self, load: Frozen<Load>?) {
  if (load is none) == (@job is :idle) { return }
  @job = if load is some(wanted) { :asked(wanted) } else { :idle }
  job_changed.wake_all()
}

fn Desk.start(edit self) -> Frozen<Load>? {
  :asked(load) = copy @job else return none
  @job = :running
  load
}

// The answer is dropped if its search has been called off, even if there's another by now.
fn Desk.finish(edit self, take planned: Frozen<Load>?) {
  if @job is :running { @job = :done(planned) }
}

fn Desk.current(self) -> Job { @job }

// Does each search that's asked for, until it's canceled.
pub fn serve() {
  while job_changed.wait_for_item(() => Planner.start()) is :ok(load) {
    planned = tasks.cancel_when(
      () => attempt(load),
      () => {
        _ = job_changed.wait_until(() => Planner.current() is not :running)
      },
    )

    Planner.finish(planned)
  }
}

// A panic ends only the search, as it would for any other key.
fn attempt(load: Frozen<Load>) -> Frozen<Load>? {
  tasks.isolated(() => Frozen.of(firing.plan(load.value))) catch _ { none }
}

// Keeps a search going for just as long as the app waits for one, and gives it the answer.
pub fn attend(edit app: App) {
  if app.mode is :planning
      and ui.every("planning", time_between_looks)
      and Planner.current() is :done(planned) {
    app.accept_firing(planned)
  }

  Planner.follow(if app.mode is :planning { app.load } else { none })
}
