// Whether two floors share any ground. A floor is convex, and its corners go counterclockwise.
part proofs/overlap

import ./geometry { Point, cross, is_convex }

// The place that's x / scale centimeters east and y / scale north. Floors can overlap in a sliver
// that has no whole centimeter in it, but any sliver has such a spot.
pub spec data Spot { x: Int, y: Int, scale: Int }

// Positive if the spot is to the left of the line from `start` through `end`. This works from the
// coordinates, so that it shares no mistake with the code.
spec fn leftward(start: Point, end: Point, spot: Spot) -> Int {
  opaque
  (end.x - start.x) * (spot.y - start.y * spot.scale)
    - (end.y - start.y) * (spot.x - start.x * spot.scale)
}

spec fn is_inside(spot: Spot, floor: [Point; 4]) -> Bool {
  spot.scale > 0
    and leftward(floor[0], floor[1], spot) > 0
    and leftward(floor[1], floor[2], spot) > 0
    and leftward(floor[2], floor[3], spot) > 0
    and leftward(floor[3], floor[0], spot) > 0
}

pub spec fn share_ground(one: [Point; 4], other: [Point; 4]) -> Bool {
  any spot: Spot { is_inside(spot, one) and is_inside(spot, other) }
}

// Floors that only touch don't overlap.
pub fn overlaps(one: [Point; 4], other: [Point; 4]) -> Bool {
  claim if share_ground(one, other) { result }
  claim if result and is_convex(one) and is_convex(other) { share_ground(one, other) } by {
    undivided_floors_meet(one, other)
  }

  not has_dividing_wall(one, other) and not has_dividing_wall(other, one)
}

// Two convex shapes are apart just if the line of some side of one of them runs between them.
fn has_dividing_wall(floor: [Point; 4], other: [Point; 4]) -> Bool {
  claim every spot: Spot {
    if result { not (is_inside(spot, floor) and is_inside(spot, other)) }
  }

  claim result or reaches_past_all(other, sides(floor))

  [a, b, c, d] = floor
  is_beyond(a, b, other)
    or is_beyond(b, c, other)
    or is_beyond(c, d, other)
    or is_beyond(d, a, other)
}

fn is_beyond(start: Point, end: Point, floor: [Point; 4]) -> Bool {
  claim result == not reaches_past(floor, Side { start, end })
  claim every spot: Spot {
    if result and is_inside(spot, floor) { leftward(start, end, spot) <= 0 }
  } by {
    a_corner_reaches_as_far(floor, Side { start, end }, spot)
  }

  floor.all(corner => cross(start, end, corner) <= 0)
}
