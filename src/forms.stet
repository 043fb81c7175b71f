// What the potter has typed into a form, and how that's read. Every number's range is checked here.
import unicode
import ./plan { Name, Pot }
import ./workshop { Length, max_length }

// Why a form can't be accepted.
pub data Invalid { message: Text }

fn read_name(text: Str) -> Name {
  Name.of("{unicode.trim(text)}") else fail Invalid { message: "Give it a name." }
}

fn read_number(label: Str, text: Str, low: Int, high: Int) -> Int {
  claim if succeeds { low <= result <= high }

  if text.trim().to_int() is some(number) and low <= number <= high { return number }
  fail Invalid { message: "{label} must be a whole number from {low} to {high}." }
}

fn read_length(label: Str, text: Str) -> Length { read_number(label, text, 1, max_length) }

pub data PotForm {
  // The pot that's being edited, or none for new ones.
  index: Size?,
  name: Text,
  foot: Text,
  rim: Text,
  height: Text,
  glaze: Size,
  count: Text = "1",
}

pub fn PotForm.of(pot: Pot, index: Size? = none) -> PotForm {
  PotForm {
    index,
    name: pot.name,
    foot: "{pot.foot}",
    rim: "{pot.rim}",
    height: "{pot.height}",
    glaze: pot.glaze,
  }
}

// The pot has no spot.
pub fn PotForm.pot(self) -> Pot {
  Pot {
    name: read_name(@name),
    foot: read_length("The foot", @foot),
    rim: read_length("The rim", @rim),
    height: read_length("The height", @height),
    glaze: @glaze,
  }
}

pub fn PotForm.pots(self) -> List<Pot> {
  pot = @pot()
  List.filled(read_number("The number of pots", @count, 1, 999), pot)
}
