import ./samples { huts_at }

// Two huts, the second of which is moved by x and y.
fn check_huts(x: Int, y: Int, periods: (Text?, Text?), expected: Relation, together: Bool) {
  (holes, huts) = huts_at([(0, 0, periods.0), (x, y, periods.1)])
  (one, other) = (huts[0], huts[1])
  expect relate(holes, one, other) == expected and relate(holes, other, one) == expected
  expect could_stand_together(holes, one, other) == together
}

const apart = Relation { overlap: false, shared_posts: [], periods_differ: false }

test "huts that are apart could have stood together, unless their periods differ" {
  check_huts(500, 0, (none, none), apart, together: true)
  check_huts(500, 0, ("Roman", none), apart, together: true)
  check_huts(500, 0, ("Roman", "Roman"), apart, together: true)
  check_huts(
    500,
    0,
    ("Roman", "Saxon"),
    Relation { ..apart, periods_differ: true },
    together: false,
  )
}

test "huts can overlap without sharing a hole, and share a hole without overlapping" {
  check_huts(100, 100, (none, none), Relation { ..apart, overlap: true }, together: false)
  check_huts(410, 100, (none, none), Relation { ..apart, shared_posts: [2, 4] }, together: false)
}
