import ./ranking
import ./samples { holes_at, usual }

// Three corners of a hall that has lost the one at (0, 0), and then these holes.
fn hall_with(others: [(Int, Int)]) -> List<Hole> {
  corners: List<(Int, Int)> = [(600, 0), (600, 400), (0, 400)]
  holes_at(corners + others)
}

fn is_found(holes: [Hole], limits: Limits = usual) -> Bool {
  ranking.rank(holes, limits, lost_corners: true)
    .any(found => found.outline == Outline { a: none, b: 0, c: 1, d: 2 })
}

test "each wall to the lost corner needs a post, and one that's near both will do" {
  expect is_found(hall_with([(250, 0), (0, 150)]))
  expect not is_found(hall_with([each((250, 0), (0, 150)), (600, 200), (300, 400)]))

  // With any skew allowed, that post would be a fourth corner.
  expect is_found(hall_with([(15, 15)]), Limits { ..usual, max_skew: 0 })
}

test "a post of another period doesn't lead to the lost corner" {
  var holes = hall_with([(250, 0), (0, 150)])
  holes[1].period = "Roman"
  holes[each(3, 4)].period = "Saxon"
  expect not is_found(holes)
}

test "a second hole at a corner is a post, though the corner itself isn't" {
  expect is_found(hall_with([(600, 0), (0, 400)]))
  expect not is_found(hall_with([(600, 0)]))
}

test "a hole at the limit from the lost corner rules it out, unless their periods differ" {
  (spot, is_near) = each(((-12, -16), true), ((-12, -17), false), ((-20, -20), false))
  periods: List<Text?> = [none, "Roman", "Saxon"]
  (of_hall, of_hole) = (each(0..3), each(0..3))
  var holes = hall_with([(250, 0), (0, 150), spot])
  holes[1].period = periods[of_hall]
  holes[5].period = periods[of_hole]
  expect is_found(holes, Limits { ..usual, max_skew: 0 }) == (not is_near or of_hall * of_hole == 2)
}

test "it needs more posts than a whole building with its three corners, and a tie isn't enough" {
  // The hole at (0, -45) makes a fourth corner, whose south wall misses the posts near the west.
  expect not is_found(hall_with([(0, -45), (0, 150), (500, 0)]))
  expect not is_found(hall_with([(0, -45), (0, 150), (100, 0)]))
  expect is_found(hall_with([(0, -45), (0, 150), (100, 0), (200, 0)]))
}

test "it has to beat the best such building, whichever is found first" {
  var holes = hall_with([(0, -45), (-30, 0), (0, 150), (100, 0), (200, 0)])
  if each(false, true) { holes.swap(3, 4) }
  expect not is_found(holes)
}

test "four holes that mix periods are no building to beat" {
  var holes = hall_with([(0, -45), (0, 150), (100, 0)])
  holes[1].period = "Roman"
  holes[3].period = "Saxon"
  expect is_found(holes)
}
