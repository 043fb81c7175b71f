import system { FakeDisk }
import ./changes
import ./samples { bowl, empty_kiln, inch_workshop, jar, load_of, placed }
import ./shelves { Span }
import ./suggest
import ./workshop { Workshop }

const sample_file: [u8] = embed "../sample.json"

fn sample() -> Load {
  load_of([:full, :left_half], [bowl(), placed(jar(), 0, -90)])
}

test "a load reads back as it was saved" { expect decode(encode(sample())).plan == sample().plan }

test "a file that has been edited into an unsafe plan is refused" {
  (was, now) = each(
    (`"x": -90`, `"x": -250`),
    (`"gap": 10`, `"gap": 40`),
    (`"half_shelves": 4`, `"half_shelves": 0`),
    (`"top": 30`, `"top": 31`),
    (`"shelf": 0`, `"shelf": 2`),
    (`"glaze": 0`, `"glaze": 3`),
  )
  expect decode(encode(sample()).replace(was, now)) fails Unreadable { .. }
}

test "pads and their limit are saved, and a file with a pad over its limit is refused" {
  var load = empty_kiln(Workshop { ..inch_workshop(), max_wadding: 3 })
  for span in [Span.full, Span.left_half, Span.full] { load = changes.add_shelf(load, span) }
  saved = encode(load)
  expect decode(saved).plan == load.plan and report.lines(decode(saved)) == report.lines(load)
  expect decode(saved.replace(`"max_wadding": 3`, `"max_wadding": 2`)) fails Unreadable { .. }
}

test "a file from before there was wadding opens with none allowed" {
  older = json.encode(sample().plan).replace(`,"pad":0`, "").replace(`,"max_wadding":0`, "")
  expect not older.contains("pad") and not older.contains("wadding")
  expect decode(older).plan == sample().plan and decode(older).plan.shop.max_wadding == 0
}

test "a star is saved, and a file from before there were stars has none" {
  with_star = changes.toggle_star(sample(), 1)
  expect decode(encode(with_star)).plan.pots.map(pot => pot.is_starred) == [false, true]

  older = json.encode(sample().plan).replace(`,"is_starred":false`, "")
  expect not older.contains("star") and decode(older).plan == sample().plan
}

test "all but one of the pots in sample.json find a spot" {
  load = decode(sample_file)
  expect load.plan.waiting().size == 22 and suggest.for_all(load).plan.waiting().size == 1
}

type Version = Int where 0 <= it <= 2
type DiskStep = Int where 0 <= it <= 7

// The disk fails at that step of a save, if the save has so many.
type Event = save(Version, failing_at: DiskStep?) | save_by_other | removal

fn version(pots: Version) -> Load { load_of([], List.filled(pots, bowl())) }

test "a save that returns has saved, and only a disk or another writer makes one fail" (
  events: [Event; 8],
) with Fs, Disk, FileInfo, FileControl = FakeDisk.new() {
  Fs.files["kiln.json"] = encode(version(0)).into_bytes()
  var store = Store.open("kiln.json"), is_ours = true, last_saved = 0
  for event in events {
    if event is :removal {
      _ = Fs.files.swap_remove("kiln.json")
      is_ours = true
      continue
    }

    :save(pots, failing_at) = event else {
      Fs.files["kiln.json"] = copy sample_file
      is_ours = false
      continue
    }

    Fs.failing_changes = if failing_at is some(step) { [step] } else { [] }
    var has_saved = true
    store.save("kiln.json", Frozen.of(version(pots))) catch _ { has_saved = false }
    if is_ours {
      expect has_saved or failing_at is not none
      if Fs.files.get("kiln.json") is some(file) {
        expect not has_saved or decode(file).plan == version(pots).plan
      } else {
        // The file stays missing if there was nothing new to save.
        expect not has_saved or pots == last_saved
      }
    } else {
      expect Fs.files["kiln.json"] == sample_file
    }

    if has_saved { last_saved = pots }
  }
}
