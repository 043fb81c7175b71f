// What the workshop has: its kiln, and the shelves and posts that go in it. Lengths are whole
// millimetres.

pub const max_length = 3000
pub const max_count = 999

pub type Length = Int where 1 <= it <= max_length
pub type Count = Int where 0 <= it <= max_count
pub type Gap = Int where 1 <= it <= 100

// The thickness of a pad of wadding, or 0 for none.
pub type Wadding = Int where 0 <= it <= 10

// The widest posts still have room to stand apart under the smallest shelf.
pub type ShelfDiameter = Int where 200 <= it <= max_length
pub type PostWidth = Int where 10 <= it <= 60

pub data Workshop {
  shelf_diameter: ShelfDiameter,
  shelf_thickness: Length,
  // From the kiln's floor to its lid.
  kiln_height: Length,
  gap: Gap,
  full_shelves: Count,
  half_shelves: Count,
  post_width: PostWidth,
  // How many posts there are of each height.
  posts: Map<Length, Count>,
  max_wadding: Wadding = 0,
}

// A common size of studio kiln, for the potter to correct.
pub fn Workshop.typical() -> Workshop {
  Workshop {
    shelf_diameter: 520,
    shelf_thickness: 15,
    kiln_height: 680,
    gap: 10,
    full_shelves: 3,
    half_shelves: 4,
    post_width: 40,
    posts: Map.of_pairs([(15, 8), (25, 8), (50, 8), (75, 8), (100, 8), (150, 8), (200, 8)]),
  }
}

pub fn Workshop.radius(self) -> Int { @shelf_diameter / 2 }

pub fn Workshop.posts_owned(self, height: Length) -> Count { @posts.get(height) else 0 }

test "a workshop owns no posts of a height that it doesn't list" {
  expect Workshop.typical().posts_owned(100) == 8
  expect Workshop.typical().posts_owned(101) == 0
}
