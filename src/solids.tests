const bowl = Solid { x: 0, y: 0, base: 0, height: 100, foot: 80, rim: 280 }

fn cylinder(x: Offset, width: Length, height: Length) -> Solid {
  Solid { x, y: 0, base: 0, height, foot: width, rim: width }
}

test "two jars may be exactly the gap apart, and no closer" {
  expect are_apart(cylinder(0, 100, 200), cylinder(110, 100, 50), 10)
  expect not are_apart(cylinder(0, 100, 200), cylinder(109, 100, 50), 10)
}

test "an odd diameter doesn't eat into the gap" {
  expect not are_apart(cylinder(0, 101, 50), cylinder(110, 101, 50), 10)
}

test "a low piece fits under a flaring rim, where a tall one doesn't" {
  // A gap above the low piece, the bowl's radius is 70.
  expect are_apart(bowl, cylinder(100, 40, 20), 10)
  expect not are_apart(bowl, cylinder(99, 40, 20), 10)
  expect not are_apart(bowl, cylinder(169, 40, 100), 10)
}

test "one solid may be a gap above another" {
  expect are_apart(bowl, Solid { ..bowl, base: 110 }, 10)
  expect not are_apart(bowl, Solid { ..bowl, base: 109 }, 10)
}

// Points along the wall that faces `direction`, in the upright plane through both axes.
fn wall(solid: Solid, direction: F64) -> List<(F64, F64)> {
  List.filled_by(21, step => {
    share = F64(step) / 20.0
    radius = (F64(solid.foot) + F64(solid.rim - solid.foot) * share) / 2.0
    (F64(solid.x) + direction * radius, F64(solid.base) + F64(solid.height) * share)
  })
}

type Small = Int where 1 <= it <= 300
data Shape { foot: Small, rim: Small, height: Small }

test "at the closest distance allowed, the walls are a gap apart in a straight line" (
  left: Shape,
  right: Shape,
  base: u8,
  gap: Gap,
) {
  a = Solid { x: 0, y: 0, base: 0, height: left.height, foot: left.foot, rim: left.rim }
  var b = Solid { x: 0, y: 0, base, height: right.height, foot: right.foot, rim: right.rim }
  while not are_apart(a, b, gap) { b.x += 1 }
  expect are_apart(b, a, gap) and b.x <= a.radius() + b.radius() + gap

  for (ax, az) in wall(a, 1.0) {
    for (bx, bz) in wall(b, -1.0) {
      across = max(bx - ax, 0.0)
      expect (across * across + (az - bz) * (az - bz)).sqrt() >= F64(gap) - 0.000001
    }
  }
}
