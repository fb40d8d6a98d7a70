import ./outlines { Outline }
import ./samples { holes_at, usual }

// Two huts of 4 m by 3 m, the second of which is moved by x and y.
fn check_huts(x: Int, y: Int, periods: (Text?, Text?), expected: Relation, together: Bool) {
  corners = [(0, 0), (400, 0), (400, 300), (0, 300)]
  var holes =
    holes_at(corners.map(corner => corner) + corners.map(((east, north)) => (east + x, north + y)))
  holes[0].period = periods.0
  holes[6].period = periods.1
  one = candidates.gather(holes, usual, Outline { a: 0, b: 1, c: 2, d: 3 }) else panic("one period")
  other =
    candidates.gather(holes, usual, Outline { a: 4, b: 5, c: 6, d: 7 }) else panic("one period")
  expect relate(holes, one, other) == expected and relate(holes, other, one) == expected
  expect could_stand_together(holes, one, other) == together
}

const apart = Relation { overlap: false, shared_posts: [], periods_differ: false }

test "huts that are apart could have stood together, unless their periods differ" {
  check_huts(500, 0, (none, none), apart, together: true)
  check_huts(500, 0, ("Roman", none), apart, together: true)
  check_huts(500, 0, ("Roman", "Roman"), apart, together: true)
  check_huts(
    500,
    0,
    ("Roman", "Saxon"),
    Relation { ..apart, periods_differ: true },
    together: false,
  )
}

test "huts can overlap without sharing a hole, and share a hole without overlapping" {
  check_huts(100, 100, (none, none), Relation { ..apart, overlap: true }, together: false)
  check_huts(410, 100, (none, none), Relation { ..apart, shared_posts: [2, 4] }, together: false)
}
