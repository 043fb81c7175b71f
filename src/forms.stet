// What the potter has typed into a form, and how that's read. Every number's range is checked here.
import unicode
import ./plan { Glaze, Name, Pot, Swatch }
import ./workshop { Count, Length, Workshop, max_count, max_length }
import ./zones { HeatRange }

// Why a form can't be accepted.
pub data Invalid { message: Text }

// Pasted text may have tabs, which become spaces, and marks that can't be seen, which are dropped.
fn read_name(text: Str) -> Name {
  var name = ""
  for char in text.chars {
    if not char.is_unsafe_to_print() {
      name.push_char(char)
    } else if char.is_space() {
      name.push(' ')
    }
  }

  Name.of("{unicode.trim(name)}") else fail Invalid { message: "Give it a name." }
}

fn read_number(label: Str, text: Str, low: Int, high: Int) -> Int {
  claim if succeeds { low <= result <= high }

  if text.trim().to_int() is some(number) and low <= number <= high { return number }
  fail Invalid { message: "{label} must be a whole number from {low} to {high}." }
}

fn read_length(label: Str, text: Str) -> Length { read_number(label, text, 1, max_length) }

fn read_count(label: Str, text: Str) -> Count { read_number(label, text, 0, max_count) }

pub data PotForm {
  // The pot that's being edited, or none for new ones.
  index: Size?,
  name: Text,
  foot: Text,
  rim: Text,
  height: Text,
  glaze: Size,
  count: Text = "1",
  // 0 for no, and 1 for yes.
  must_go_in: Size,
}

pub fn PotForm.of(pot: Pot, index: Size? = none) -> PotForm {
  PotForm {
    index,
    name: pot.name,
    foot: "{pot.foot}",
    rim: "{pot.rim}",
    height: "{pot.height}",
    glaze: pot.glaze,
    must_go_in: if pot.is_starred { 1 } else { 0 },
  }
}

// The pot has no spot.
pub fn PotForm.pot(self) -> Pot {
  Pot {
    name: read_name(@name),
    foot: read_length("The foot", @foot),
    rim: read_length("The rim", @rim),
    height: read_length("The height", @height),
    glaze: @glaze,
    is_starred: @must_go_in == 1,
  }
}

pub fn PotForm.pots(self) -> List<Pot> {
  pot = @pot()
  List.filled(read_number("The number of pots", @count, 1, max_count), pot)
}

// `range` and `swatch` are positions among the cases of their types.
pub data GlazeForm { index: Size?, name: Text = "", range: Size = 0, swatch: Size = 0 }

pub fn GlazeForm.of(glaze: Glaze, index: Size) -> GlazeForm {
  GlazeForm { index, name: glaze.name, range: Int(glaze.range), swatch: Int(glaze.swatch) }
}

pub fn GlazeForm.glaze(self) -> Glaze {
  Glaze { name: read_name(@name), range: HeatRange.all[@range], swatch: Swatch.all[@swatch] }
}

pub data WorkshopForm {
  shelf_diameter: Text,
  shelf_thickness: Text,
  kiln_height: Text,
  gap: Text,
  full_shelves: Text,
  half_shelves: Text,
  post_width: Text,
  // As in "8x25, 4x100".
  posts: Text,
  max_wadding: Text,
}

pub fn WorkshopForm.of(shop: Workshop) -> WorkshopForm {
  posts = shop.posts.keys().sorted().map(height => "{shop.posts_owned(height)}x{height}")
  WorkshopForm {
    shelf_diameter: "{shop.shelf_diameter}",
    shelf_thickness: "{shop.shelf_thickness}",
    kiln_height: "{shop.kiln_height}",
    gap: "{shop.gap}",
    full_shelves: "{shop.full_shelves}",
    half_shelves: "{shop.half_shelves}",
    post_width: "{shop.post_width}",
    posts: posts.join(", "),
    max_wadding: "{shop.max_wadding}",
  }
}

pub fn WorkshopForm.workshop(self) -> Workshop {
  Workshop {
    gap: read_number("The gap", @gap, 1, 100),
    kiln_height: read_length("The kiln's height", @kiln_height),
    shelf_diameter: read_number("A shelf's width", @shelf_diameter, 200, max_length),
    shelf_thickness: read_length("A shelf's thickness", @shelf_thickness),
    full_shelves: read_count("The number of full shelves", @full_shelves),
    half_shelves: read_count("The number of half shelves", @half_shelves),
    post_width: read_number("A post's width", @post_width, 10, 60),
    posts: read_posts(@posts),
    max_wadding: read_number("The wadding", @max_wadding, 0, 10),
  }
}

fn read_posts(text: Str) -> Map<Length, Count> {
  var posts = Map<Length, Count>()
  for entry in text.split(',') {
    if entry.is_blank() { continue }
    (count, rest) = entry.cut('x')
    height = read_length("A post's height", rest
      else fail Invalid { message: "List posts as count x height, as in 8x25, 4x100." })
    if posts.has(height) {
      fail Invalid { message: "The {height} mm posts are listed twice." }
    }

    posts[height] = read_count("The number of posts", count)
  }

  posts
}
