import ./samples { holes_at, usual }

test "a turned rectangle is found once, counterclockwise from its first hole" {
  holes = holes_at([(0, 0), (220, 540), (-180, 240), (400, 300), (90, 90)])
  expect find(holes, Limits { ..usual, max_skew: 0 }) == [Outline { a: 0, b: 3, c: 1, d: 2 }]
}

test "a wall on a limit is in, and one that's a hair past it is out" {
  exact = holes_at([(0, 0), (400, 300), (220, 540), (-180, 240)])
  expect find(exact, Limits { ..usual, min_wall: 300, max_wall: 500 }).size == 1
  expect find(exact, Limits { ..usual, min_wall: 301 }).is_empty()
  expect find(exact, Limits { ..usual, max_wall: 499 }).is_empty()

  // The first wall is 500.001 cm long.
  expect find(holes_at([(0, 0), (500, 1), (500, 300), (0, 300)]), Limits { ..usual, max_wall: 500 })
    .is_empty()
}

test "a corner on the limit is in, and one past it is out, whichever way it leans" {
  lean = each(-31, -30, 30, 31)
  holes = holes_at([(0, 0), (400, 0), (400 + lean, 300), (0, 300)])
  expect find(holes, usual).size == if lean.abs() == 30 { 1 } else { 0 }
}

test "holes in one line or on one spot make no building" {
  loosest = Limits { ..usual, min_wall: 0, max_skew: 100 }
  expect find(holes_at([(0, 0), (300, 0), (600, 0), (900, 0)]), loosest).is_empty()
  expect find(holes_at([(5, 5), (5, 5), (5, 5), (5, 5)]), loosest).is_empty()
  expect find([], loosest).is_empty()
}

test "a recut hole with the same center is another corner" {
  expect find(holes_at([(0, 0), (400, 0), (400, 300), (0, 300), (0, 0)]), usual).size == 2
}

test "a lost corner is opposite the middle one, even if that's further out than a hole may be" {
  far = 100_000_000
  holes = holes_at([(far, 400), (far - 300, 0), (far, -225)])
  expect Outline { a: none, b: 0, c: 1, d: 2 }.centers(holes)[0] == Point { x: far + 300, y: 175 }
}
