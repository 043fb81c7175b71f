// Keeps a load in a file.
import file_changes { Snapshot }
import io
import json
import ./load { Load }
import ./plan { Plan }
import ./report

pub data Unreadable { message: LogLine }

pub type Store {
  // What this program last read or wrote.
  seen: Frozen<Snapshot>,
  // What it has failed to save since then. A save can fail with its file already in place.
  attempts: List<Frozen<Snapshot>> = [],
  // With no file yet, it's the starter, which isn't worth saving.
  pub readonly load: Frozen<Load>,
}

pub fn Store.open(path: Path) -> Store {
  // The file is missing or holds a safe plan, since it's going to be replaced.
  claim if succeeds {
    last file_changes.snapshot returned found
      and if found.bytes is some(bytes) { decode(bytes) returned _ }
  }

  seen = file_changes.snapshot(path) catch e { fail Unreadable { message: "can't read {e}" } }
  load = if seen.bytes is some(bytes) { decode(bytes) } else { Load.of(Plan.starter()) }
  Store { seen: Frozen.of(seen), load: Frozen.of(load) }
}

pub fn Store.has_file(self) -> Bool { @seen.bytes is not none }

// It does nothing if the file is known to have this load already.
pub fn Store.save(edit self, path: Path, load: Frozen<Load>) {
  if load.plan == @load.plan and @attempts.is_empty() { return }
  bytes = encode(load.value).into_bytes()
  written = Frozen.of(Snapshot { bytes })
  @replace_own_work(path, bytes) catch e {
    if e.reason is not :changed { @attempts.push_unique(written) }
    fail e
  }

  self = Store { seen: written, load }
}

// Anything else in the file is someone else's work. If there's no file, there's none to lose.
fn Store.replace_own_work(self, path: Path, bytes: [u8]) {
  no_file = Frozen.of(Snapshot { bytes: none })
  for own in [@seen] + @attempts + [no_file] {
    own.replace_if_unchanged(path, bytes) catch io.Error { reason: :changed, .. } { continue }
    return
  }

  fail io.error(path, :changed)
}

pub fn encode(load: Load) -> Text { "{json.pretty(json.encode(load.plan))}\n" }

// A file may have been edited by hand, so it passes the same checks as any other change.
fn decode(bytes: [u8]) -> Load {
  claim if succeeds {
    last json.decode_saved<Plan> returned plan and identical(result.plan, plan)
  }

  plan = json.decode_saved<Plan>(bytes) catch e {
    fail Unreadable { message: "that file isn't a kiln plan: {e}" }
  }

  Load.of(plan) catch problem {
    fail Unreadable { message: "that plan isn't safe: {report.problem_text(plan, problem)}" }
  }
}
