// Whether two floors share any ground. A floor is convex, and its corners go counterclockwise.
import ./geometry { Point, cross }

// Floors that only touch don't overlap.
pub fn overlaps(one: [Point; 4], other: [Point; 4]) -> Bool {
  claim every spot: Point {
    if is_inside(spot, one) and is_inside(spot, other) { result }
  }

  not has_dividing_wall(one, other) and not has_dividing_wall(other, one)
}

pub spec fn is_inside(spot: Point, floor: [Point; 4]) -> Bool {
  cross(floor[0], floor[1], spot) > 0
    and cross(floor[1], floor[2], spot) > 0
    and cross(floor[2], floor[3], spot) > 0
    and cross(floor[3], floor[0], spot) > 0
}

// Two convex shapes are apart just if the line of some side of one of them runs between them.
fn has_dividing_wall(floor: [Point; 4], other: [Point; 4]) -> Bool {
  claim every spot: Point {
    if result { not (is_inside(spot, floor) and is_inside(spot, other)) }
  }

  [a, b, c, d] = floor
  is_beyond(a, b, other)
    or is_beyond(b, c, other)
    or is_beyond(c, d, other)
    or is_beyond(d, a, other)
}

fn is_beyond(start: Point, end: Point, floor: [Point; 4]) -> Bool {
  claim every spot: Point {
    if result and is_inside(spot, floor) { cross(start, end, spot) <= 0 }
  } by {
    turns_add_up(start, end, spot, floor[0], floor[1], floor[2])
    turns_add_up(start, end, spot, floor[2], floor[3], floor[0])
  }

  floor.all(corner => cross(start, end, corner) <= 0)
}

// Seen from across a line, points span less than a half turn, so two left turns make a left turn.
// Such points therefore can't go all the way around `spot`.
proof fn turns_add_up(start: Point, end: Point, spot: Point, a: Point, b: Point, c: Point) {
  spec depth_a = cross(start, end, spot) - cross(start, end, a)
  spec depth_b = cross(start, end, spot) - cross(start, end, b)
  spec depth_c = cross(start, end, spot) - cross(start, end, c)
  claim if depth_a > 0
      and depth_b > 0
      and depth_c > 0
      and cross(a, b, spot) > 0
      and cross(b, c, spot) > 0 {
    cross(a, c, spot) > 0
  }

  prove cross(a, c, spot) * depth_b == cross(a, b, spot) * depth_c + cross(b, c, spot) * depth_a
}
