// posts.tests checks that none of the checks turns back from a stack that stands.
import ./workshop { Length }

test "the levels over some bases are each base with each leg, from the lowest to the lid" (
  bases: List<Level>,
  legs: List<Length>,
  lowest: Level,
  kiln_height: Length,
) {
  shop = Workshop { ..Workshop.typical(), kiln_height }
  sums = bases.flat_map(base => legs.map(leg => base + leg + shop.shelf_thickness))
  levels =
    levels_over(shop, BitSet.of(bases.map(base => Size(base))), legs.map(leg => Int(leg)), lowest)
  expect Set.of(levels.list().map(level => Int(level)))
    == Set.of(sums.filter(top => lowest <= top <= kiln_height))
}
