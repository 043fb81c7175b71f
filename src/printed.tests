// Reads a printed loading plan back, as the potter would. It shares nothing with the program.
pub data Place { x: Int, y: Int }

// The legs that one line lists. `support` is the number of the shelf that they stand on, or 0 for
// the floor.
pub data Legs { heights: List<Int>, pad: Int, support: Int, places: List<Place> }

pub data Piece {
  number: Int,
  glaze: Text,
  foot: Int,
  rim: Int,
  height: Int,
  // It's none for a waiting pot.
  place: Place?,
  // The number of the pot that it's said to be under.
  under: Int?,
  is_marked: Bool,
}

// `kind` is "full", "left" or "right".
pub data Deck { kind: Text, top: Int, legs: List<Legs> = [], pots: List<Piece> = [] }

pub data Printed {
  summary: Text,
  warns_of_walls: Bool,
  // The count and the height of each kind of post.
  to_fetch: List<(Int, Int)> = [],
  shelves: List<Deck> = [],
  waiting: List<Piece> = [],
}

pub const wall_warning = "Walls are taken as straight. Check the gap under each round bowl's rim."
const mark = " (OUTSIDE ITS GLAZE'S RANGE)"

pub fn read_plan(lines: [Text]) -> Printed {
  warns_of_walls = lines.get(4) == wall_warning
  var printed = Printed { summary: lines[1], warns_of_walls }, is_waiting = false
  for line in lines[if warns_of_walls { 5 } else { 4 }..] {
    if line.strip_prefix("Posts to fetch: ") is some(list) {
      printed.to_fetch = list.split(',').map(entry => (numbers(entry)[0], numbers(entry)[1]))
    } else if line.starts_with("Shelf {printed.shelves.size + 1}: ") {
      printed.shelves.push(Deck { kind: line.words().list()[2], top: numbers(line)[1] })
    } else if line.starts_with("  Posts of ") {
      printed.shelves[printed.shelves.size - 1].legs.push(read_legs(line))
    } else if line.starts_with("  #") and is_waiting {
      printed.waiting.push(read_pot(line))
    } else if line.starts_with("  #") {
      printed.shelves[printed.shelves.size - 1].pots.push(read_pot(line))
    } else {
      expect line is "" | "Still waiting"
      is_waiting = line == "Still waiting"
    }
  }

  printed
}

fn read_legs(line: Str) -> Legs {
  (parts, some(rest)) = line.cut_text(" on ") else panic("it has no support: {line}")
  (heights, some(wadding)) = parts.cut_text(" mm") else panic("it has no posts: {line}")
  pad = numbers(wadding).sum()
  expect wadding == if pad > 0 { " and {pad} mm of wadding" } else { "" }

  (support, some(places)) = rest.cut(':') else panic("it has no places: {line}")
  Legs {
    heights: numbers(heights),
    pad,
    support: if support == "the floor" { 0 } else { numbers(support)[0] },
    places: places.split(';').map(read_place),
  }
}

fn read_pot(line: Str) -> Piece {
  (before, cover) = line.trim_suffix(mark).cut_text(" (under #")
  (details, place) = before.cut(':')
  [number, foot, rim, height] = numbers(details) else panic("it isn't a pot: {line}")
  Piece {
    number,
    glaze: details.split(',').list()[1].trim(),
    foot,
    rim,
    height,
    place: place.map(read_place),
    under: cover.map(
      text => text.strip_suffix(")")?.to_int() else panic("it names no pot: {line}")
    ),
    is_marked: line.ends_with(mark),
  }
}

fn read_place(text: Str) -> Place {
  var place = Place { x: 0, y: 0 }
  if text == " in the middle" { return place }
  for part in text.split(',') {
    distance = numbers(part)[0]
    match part.words().list()[1] {
      "left" => place.x = -distance
      "right" => place.x = distance
      "back" => place.y = -distance
      "front" => place.y = distance
      else => panic("it isn't a place: {text}")
    }
  }

  place
}

const separators = ascii_set(" #:+/")

fn numbers(text: Str) -> List<Int> { text.split_in(separators).filter_map(word => word.to_int()) }
