// The user's limits, and the exact tests of a wall and a corner against them.
import ./geometry { Point, cross, distance_squared, dot, max_distance }

pub type Length = Int where 0 <= it <= max_distance

// How far a corner is out of square, in centimeters for each meter of wall. This is 100 times the
// tangent of the error, so 10 is about 5.7 degrees and 100 is 45.
pub type Skew = Int where 0 <= it <= 100

pub data Limits { min_wall: Length, max_wall: Length, max_skew: Skew }

// The spec functions here work from the coordinates, so that they share no mistake with the code.
pub spec fn Limits.is_met_by_wall(self, start: Point, end: Point) -> Bool {
  (east, north) = (end.x - start.x, end.y - start.y)
  @min_wall * @min_wall <= east * east + north * north <= @max_wall * @max_wall
}

// A walk from `before` through `corner` to `after` turns left, by a right angle or near enough.
pub spec fn Limits.is_met_by_corner(self, before: Point, corner: Point, after: Point) -> Bool {
  (in_x, in_y) = (corner.x - before.x, corner.y - before.y)
  (out_x, out_y) = (after.x - corner.x, after.y - corner.y)
  leftward = in_x * out_y - in_y * out_x
  onward = in_x * out_x + in_y * out_y
  leftward > 0 and -@max_skew * leftward <= 100 * onward <= @max_skew * leftward
}

pub fn Limits.allows_wall(self, start: Point, end: Point) -> Bool {
  claim result == @is_met_by_wall(start, end)

  @min_wall * @min_wall <= distance_squared(start, end) <= @max_wall * @max_wall
}

pub fn Limits.allows_corner(self, before: Point, corner: Point, after: Point) -> Bool {
  claim result == @is_met_by_corner(before, corner, after)

  turn = cross(corner, after, before)
  turn > 0 and 100 * dot(corner, after, before).abs() <= @max_skew * turn
}
