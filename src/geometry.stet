// Exact plane geometry in whole centimeters.

// 1,000 km. For points within this range, 100 times a dot or cross product still fits in an Int.
pub const max_distance = 100_000_000

// Every hole is within that range, but a lost corner is worked out from three, and may be outside.
pub type Coordinate = Int where -3 * max_distance <= it <= 3 * max_distance
pub data Point { x: Coordinate, y: Coordinate }

// Zero if the lines from `origin` to `a` and to `b` are square, and positive if they're closer.
pub fn dot(origin: Point, a: Point, b: Point) -> Int {
  (a.x - origin.x) * (b.x - origin.x) + (a.y - origin.y) * (b.y - origin.y)
}

// Positive if `b` is to the left of the line from `origin` through `a`, and zero if it's on it.
pub fn cross(origin: Point, a: Point, b: Point) -> Int {
  (a.x - origin.x) * (b.y - origin.y) - (a.y - origin.y) * (b.x - origin.x)
}

pub fn distance_squared(a: Point, b: Point) -> Int { dot(a, b, b) }

// This is rounded to the nearest centimeter, so it's for showing and not for testing a limit.
pub fn distance(a: Point, b: Point) -> Int {
  spec squared = (b.x - a.x) * (b.x - a.x) + (b.y - a.y) * (b.y - a.y)
  claim result >= 0 and 4 * squared < (2 * result + 1) * (2 * result + 1)
  claim result == 0 or 4 * squared > (2 * result - 1) * (2 * result - 1)

  ((4 * distance_squared(a, b)).isqrt() + 1) / 2
}

pub spec fn turns_left(before: Point, corner: Point, after: Point) -> Bool {
  (corner.x - before.x) * (after.y - corner.y) > (corner.y - before.y) * (after.x - corner.x)
}

// The corners go counterclockwise around a convex shape.
pub spec fn is_convex(corners: [Point; 4]) -> Bool {
  [a, b, c, d] = corners
  turns_left(a, b, c) and turns_left(b, c, d) and turns_left(c, d, a) and turns_left(d, a, b)
}

test "a right angle that's turned from the axes" {
  origin = Point { x: 10, y: 20 }
  a = Point { x: 14, y: 23 }
  b = Point { x: 4, y: 28 }
  expect distance_squared(origin, a) == 25 and distance_squared(origin, b) == 100
  expect dot(origin, a, b) == 0
  expect cross(origin, a, b) == 50 and cross(origin, b, a) == -50
}

expect distance(Point { x: 0, y: 0 }, Point { x: 1, y: 1 }) == 1
expect distance(Point { x: 0, y: 0 }, Point { x: 2, y: -2 }) == 3
