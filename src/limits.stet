// The user's limits, and the exact tests of a wall, a corner and a post against them.
import ./geometry { Point, cross, distance_squared, dot, max_distance }

pub type Length = Int where 0 <= it <= max_distance

// How far a corner is out of square, in centimeters for each meter of wall. This is 100 times the
// tangent of the error, so 10 is about 5.7 degrees and 100 is 45.
pub type Skew = Int where 0 <= it <= 100

pub data Limits {
  min_wall: Length,
  max_wall: Length,
  max_skew: Skew,
  max_offset: Length,  // This is how far a post may stand from its wall's line.
}

// The spec functions here work from the coordinates, so that they share no mistake with the code.
pub spec fn Limits.is_met_by_wall(self, start: Point, end: Point) -> Bool {
  (east, north) = (end.x - start.x, end.y - start.y)
  @min_wall * @min_wall <= east * east + north * north <= @max_wall * @max_wall
}

// A walk from `before` through `corner` to `after` turns left, by a right angle or near enough.
pub spec fn Limits.is_met_by_corner(self, before: Point, corner: Point, after: Point) -> Bool {
  (in_x, in_y) = (corner.x - before.x, corner.y - before.y)
  (out_x, out_y) = (after.x - corner.x, after.y - corner.y)
  leftward = in_x * out_y - in_y * out_x
  onward = in_x * out_x + in_y * out_y
  leftward > 0 and -@max_skew * leftward <= 100 * onward <= @max_skew * leftward
}

// The post is level with some part of the wall, and near enough to it on either side. `along` and
// `aside` are distances that are multiplied by the wall's length.
pub spec fn Limits.is_met_by_post(self, start: Point, end: Point, post: Point) -> Bool {
  (wall_x, wall_y) = (end.x - start.x, end.y - start.y)
  (post_x, post_y) = (post.x - start.x, post.y - start.y)
  length_squared = wall_x * wall_x + wall_y * wall_y
  along = wall_x * post_x + wall_y * post_y
  aside = wall_x * post_y - wall_y * post_x
  0 <= along <= length_squared and aside * aside <= @max_offset * @max_offset * length_squared
}

pub spec fn Limits.is_within_offset(self, spot: Point, hole: Point) -> Bool {
  (east, north) = (hole.x - spot.x, hole.y - spot.y)
  east * east + north * north <= @max_offset * @max_offset
}

pub fn Limits.allows_wall(self, start: Point, end: Point) -> Bool {
  claim result == @is_met_by_wall(start, end)

  @min_wall * @min_wall <= distance_squared(start, end) <= @max_wall * @max_wall
}

pub fn Limits.allows_corner(self, before: Point, corner: Point, after: Point) -> Bool {
  claim result == @is_met_by_corner(before, corner, after)

  turn = cross(corner, after, before)
  turn > 0 and 100 * dot(corner, after, before).abs() <= @max_skew * turn
}

pub fn Limits.allows_post(self, start: Point, end: Point, post: Point) -> Bool {
  claim result == @is_met_by_post(start, end, post)

  length_squared = distance_squared(start, end)
  aside = i128(cross(start, end, post))
  aside * aside <= i128(@max_offset * @max_offset) * length_squared
    and 0 <= dot(start, end, post) <= length_squared
}

// No post of a wall is more than the offset outside the box around that wall.
pub proof fn post_is_in_box(limits: Limits, start: Point, end: Point, post: Point) {
  spec offset = limits.max_offset
  claim if start != end and limits.is_met_by_post(start, end, post) {
    min(start.x, end.x) - offset <= post.x <= max(start.x, end.x) + offset
      and min(start.y, end.y) - offset <= post.y <= max(start.y, end.y) + offset
  }

  if start != end and limits.is_met_by_post(start, end, post) {
    post_is_in_span(offset, end.x - start.x, end.y - start.y, post.x - start.x, post.y - start.y)
    post_is_in_span(offset, end.y - start.y, end.x - start.x, post.y - start.y, post.x - start.x)
  }
}

// The same for one axis, measured from the wall's start.
proof fn post_is_in_span(offset: Int, wall_x: Int, wall_y: Int, post_x: Int, post_y: Int) {
  spec length_squared = wall_x * wall_x + wall_y * wall_y
  spec along = wall_x * post_x + wall_y * post_y
  spec aside = wall_x * post_y - wall_y * post_x

  require offset >= 0, wall_x != 0 or wall_y != 0
  require 0 <= along <= length_squared, aside * aside <= offset * offset * length_squared

  claim min(0, wall_x) - offset <= post_x <= max(0, wall_x) + offset

  // The way to the post is a step along the wall, and then one aside of no more than the offset.
  prove post_x * length_squared == along * wall_x - aside * wall_y
  prove length_squared > 0
  prove -offset * length_squared <= aside * wall_y <= offset * length_squared by {
    smaller_square(aside * wall_y, offset * length_squared)
  }
}

proof fn smaller_square(value: Int, bound: Int) {
  require bound >= 0, value * value <= bound * bound
  claim -bound <= value <= bound
}
