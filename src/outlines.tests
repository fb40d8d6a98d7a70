import ./samples { holes_at, usual }

test "a turned rectangle is found once, counterclockwise from its first hole" {
  holes = holes_at([(0, 0), (220, 540), (-180, 240), (400, 300), (90, 90)])
  expect with_four_holes(holes, Limits { ..usual, max_skew: 0 })
    == [Outline { a: 0, b: 3, c: 1, d: 2 }]
}

test "a wall on a limit is in, and one that's a hair past it is out" {
  exact = holes_at([(0, 0), (400, 300), (220, 540), (-180, 240)])
  expect with_four_holes(exact, Limits { ..usual, min_wall: 300, max_wall: 500 }).size == 1
  expect with_four_holes(exact, Limits { ..usual, min_wall: 301 }).is_empty()
  expect with_four_holes(exact, Limits { ..usual, max_wall: 499 }).is_empty()

  // The first wall is 500.001 cm long.
  expect with_four_holes(holes_at([(0, 0), (500, 1), (500, 300), (0, 300)]), Limits {
    ..usual,
    max_wall: 500,
  }).is_empty()
}

test "a corner on the limit is in, and one past it is out, whichever way it leans" {
  lean = each(-31, -30, 30, 31)
  holes = holes_at([(0, 0), (400, 0), (400 + lean, 300), (0, 300)])
  expect with_four_holes(holes, usual).size == if lean.abs() == 30 { 1 } else { 0 }
}

test "holes in one line or on one spot make no building" {
  loosest = Limits { ..usual, min_wall: 0, max_skew: 100 }
  expect with_four_holes(holes_at([(0, 0), (300, 0), (600, 0), (900, 0)]), loosest).is_empty()
  expect with_four_holes(holes_at([(5, 5), (5, 5), (5, 5), (5, 5)]), loosest).is_empty()
  expect with_four_holes([], loosest).is_empty()
}

test "a recut hole with the same center is another corner" {
  expect with_four_holes(holes_at([(0, 0), (400, 0), (400, 300), (0, 300), (0, 0)]), usual).size
    == 2
}

test "a lost corner is opposite the middle one, even if that's further out than a hole may be" {
  far = 100_000_000
  holes = holes_at([(far, 400), (far - 300, 0), (far, -225)])
  expect Outline { a: none, b: 0, c: 1, d: 2 }.lost_corner(holes) == Point { x: far + 300, y: 175 }
}

fn all_with_lost_corner(holes: [Hole], limits: Limits) -> List<Outline> {
  List.filled_by(holes.size, middle => with_lost_corner(holes, limits, middle)).join([])
}

test "three corners of a turned rectangle are found once, counterclockwise from the lost one" {
  holes = holes_at([(220, 540), (-180, 240), (400, 300)])
  exact = Limits { ..usual, min_wall: 300, max_wall: 500, max_skew: 0 }
  expect all_with_lost_corner(holes, exact) == [Outline { a: none, b: 2, c: 0, d: 1 }]
  expect all_with_lost_corner(holes, Limits { ..exact, min_wall: 301 }).is_empty()
  expect all_with_lost_corner(holes, Limits { ..exact, max_wall: 499 }).is_empty()
}

test "a middle corner on the limit is in, and one past it is out, whichever way it leans" {
  lean = each(-31, -30, 30, 31)
  holes = holes_at([(0, 0), (400, 0), (400 + lean, 300)])
  expect all_with_lost_corner(holes, usual).size == if lean.abs() == 30 { 1 } else { 0 }
}

test "the same three holes with another in the middle are another outline" {
  holes = holes_at([(0, 0), (400, 0), (200, 350)])
  expect all_with_lost_corner(holes, Limits { ..usual, max_skew: 100 }).map(found => found.c)
    == [0, 1, 2]
}
