import ./plan { Pot, Spot }
import ./samples { bowl, jar, load_of }
import ./suggest

const sample_file: [u8] = embed "../sample.json"

fn sample() -> Load {
  load_of([:full, :left_half], [bowl(), Pot { ..jar(), spot: Spot { shelf: 0, x: -90, y: 0 } }])
}

test "a load reads back as it was saved" { expect decode(encode(sample())).plan == sample().plan }

test "a file that has been edited into an unsafe plan is refused" {
  (was, now) = each(
    (`"x": -90`, `"x": -250`),
    (`"gap": 10`, `"gap": 40`),
    (`"half_shelves": 4`, `"half_shelves": 0`),
    (`"top": 30`, `"top": 31`),
    (`"shelf": 0`, `"shelf": 2`),
    (`"glaze": 0`, `"glaze": 3`),
  )
  expect decode(encode(sample()).replace(was, now)) fails Unreadable { .. }
}

test "all but one of the pots in sample.json find a spot" {
  load = decode(sample_file)
  expect load.plan.waiting().size == 22 and suggest.for_all(load).plan.waiting().size == 1
}
