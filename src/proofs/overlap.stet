// Why two floors share ground just if no wall divides them.
part of overlap

// A wall's line, with the inside on its left.
spec data Side { start: Point, end: Point }

spec fn Side.depth(self, spot: Spot) -> Int { leftward(@start, @end, spot) }

spec fn sides(floor: [Point; 4]) -> [Side] {
  [a, b, c, d] = floor
  [
    Side { start: a, end: b },
    Side { start: b, end: c },
    Side { start: c, end: d },
    Side { start: d, end: a },
  ]
}

spec fn spot_at(point: Point) -> Spot { Spot { x: point.x, y: point.y, scale: 1 } }

spec fn reaches_past(floor: [Point; 4], side: Side) -> Bool {
  side.depth(spot_at(floor[0])) > 0
    or side.depth(spot_at(floor[1])) > 0
    or side.depth(spot_at(floor[2])) > 0
    or side.depth(spot_at(floor[3])) > 0
}

spec fn reaches_past_all(floor: [Point; 4], lines: [Side]) -> Bool {
  every side in lines { reaches_past(floor, side) }
}

spec fn is_within(spot: Spot, lines: [Side]) -> Bool {
  spot.scale > 0 and every side in lines { side.depth(spot) > 0 }
}

// If part of a floor is past a line, so is a corner. A diagonal cuts the floor into two triangles.
proof fn a_corner_reaches_as_far(floor: [Point; 4], side: Side, spot: Spot) {
  claim if is_inside(spot, floor) and side.depth(spot) > 0 { reaches_past(floor, side) }

  (a, b, c, d) = (floor[0], floor[1], floor[2], floor[3])

  // So the spot is on one side of the diagonal or the other, or on it.
  prove leftward(a, c, spot) == -leftward(c, a, spot)
  triangle_stays_behind(a, b, c, side, spot)
  triangle_stays_behind(c, d, a, side, spot)
}

// A spot in a triangle is a weighted mean of its corners, and so is its depth.
proof fn triangle_stays_behind(a: Point, b: Point, c: Point, side: Side, spot: Spot) {
  spec (of_a, of_b, of_c) = (leftward(b, c, spot), leftward(c, a, spot), leftward(a, b, spot))
  spec (at_a, at_b, at_c) = (side.depth(spot_at(a)), side.depth(spot_at(b)), side.depth(spot_at(c)))
  claim if spot.scale > 0
      and of_a > 0
      and of_b >= 0
      and of_c > 0
      and at_a <= 0
      and at_b <= 0
      and at_c <= 0 {
    side.depth(spot) <= 0
  }

  area = leftward(a, b, spot_at(c))
  prove area * spot.scale == of_a + of_b + of_c
  prove area * side.depth(spot) == of_a * at_a + of_b * at_b + of_c * at_c
}

proof fn undivided_floors_meet(one: [Point; 4], other: [Point; 4]) {
  require is_convex(one), is_convex(other)
  require reaches_past_all(one, sides(other)), reaches_past_all(other, sides(one))
  claim share_ground(one, other)

  spot = common_spot(one, other, sides(one), sides(other))
  within_is_inside(spot, one)    // It's inside the first floor,
  within_is_inside(spot, other)  // and the same spot serves for the second.
}

proof fn within_is_inside(spot: Spot, floor: [Point; 4]) {
  claim is_within(spot, sides(floor)) == is_inside(spot, floor)
}

// Finds a spot that's within some sides of each floor, as in Helly's theorem. If there are two or
// more of each, it finds four spots that each may miss one side, and takes a spot among those.
spec fn common_spot(one: [Point; 4], other: [Point; 4], ours: [Side], theirs: [Side]) -> Spot {
  opaque

  require is_convex(one), is_convex(other), ours.size > 0, theirs.size > 0
  require every side in ours { sides(one).has(side) and reaches_past(other, side) }
  require every side in theirs { sides(other).has(side) and reaches_past(one, side) }
  decreases ours.size + theirs.size
  claim is_within(result, ours), is_within(result, theirs)

  if ours.size == 1 { return spot_past(other, ours[0]) }
  if theirs.size == 1 { return spot_past(one, theirs[0]) }
  spot_among(
    common_spot(one, other, ours[1..], theirs),
    common_spot(one, other, ours[..ours.size - 1], theirs),
    common_spot(one, other, ours, theirs[1..]),
    common_spot(one, other, ours, theirs[..theirs.size - 1]),
  )
}

spec data Weights { a: Int, b: Int, c: Int, d: Int }

spec fn Weights.sum(self, a: Int, b: Int, c: Int, d: Int) -> Int {
  @a * a + @b * b + @c * c + @d * d
}

// If no weight is negative, this is a weighted mean of the four spots.
spec fn Weights.mix(self, a: Spot, b: Spot, c: Spot, d: Spot) -> Spot {
  claim every side: Side {
    side.depth(result) == @sum(side.depth(a), side.depth(b), side.depth(c), side.depth(d))
  }

  Spot {
    x: @sum(a.x, b.x, c.x, d.x),
    y: @sum(a.y, b.y, c.y, d.y),
    scale: @sum(a.scale, b.scale, c.scale, d.scale),
  }
}

// A spot inside the floor that's past the side: on the way from its middle to a corner that is.
spec fn spot_past(floor: [Point; 4], side: Side) -> Spot {
  opaque

  require is_convex(floor), reaches_past(floor, side)
  claim is_within(result, sides(floor)), side.depth(result) > 0

  [a, b, c, d] = floor
  corner = spot_at(
    if side.depth(spot_at(a)) > 0 {
      a
    } else if side.depth(spot_at(b)) > 0 {
      b
    } else if side.depth(spot_at(c)) > 0 {
      c
    } else {
      d
    }
  )
  middle = Spot { x: a.x + b.x + c.x + d.x, y: a.y + b.y + c.y + d.y, scale: 4 }
  proof {
    floor_is_left_of_wall(a, b, c, d, middle)
    floor_is_left_of_wall(b, c, d, a, middle)
    floor_is_left_of_wall(c, d, a, b, middle)
    floor_is_left_of_wall(d, a, b, c, middle)
  }

  near(corner, middle, side)
}

proof fn floor_is_left_of_wall(a: Point, b: Point, c: Point, d: Point, middle: Spot) {
  require geometry.turns_left(a, b, c), geometry.turns_left(d, a, b)
  require middle == Spot { x: a.x + b.x + c.x + d.x, y: a.y + b.y + c.y + d.y, scale: 4 }
  claim leftward(a, b, spot_at(a)) == 0, leftward(a, b, spot_at(b)) == 0
  claim leftward(a, b, spot_at(c)) > 0, leftward(a, b, spot_at(d)) > 0
  claim leftward(a, b, middle) > 0
}

// A spot between the two that's near enough to `corner` to be past the side too.
spec fn near(corner: Spot, middle: Spot, side: Side) -> Spot {
  opaque

  require corner.scale > 0, middle.scale > 0, side.depth(corner) > 0
  claim result.scale > 0, side.depth(result) > 0
  claim every wall: Side {
    if wall.depth(corner) >= 0 and wall.depth(middle) > 0 { wall.depth(result) > 0 }
  }

  Weights { a: side.depth(middle).abs() + 1, b: 1, c: 0, d: 0 }.mix(corner, middle, middle, middle)
}

// A spot that's past any line that three of these four are past, as in Radon's theorem. The weights
// cancel, so the positive ones and the negative ones give the same mean, and one of those two means
// leaves out the fourth spot.
spec fn spot_among(a: Spot, b: Spot, c: Spot, d: Spot) -> Spot {
  opaque

  require a.scale > 0, b.scale > 0, c.scale > 0, d.scale > 0
  claim result.scale > 0
  claim every side: Side {
    if three_are_positive(side.depth(a), side.depth(b), side.depth(c), side.depth(d)) {
      side.depth(result) > 0
    }
  }

  weights = canceling(a, b, c, d)
  spot = weights.positive_part().mix(a, b, c, d)
  proof positive_part_is_positive(
    weights,
    a.scale,
    b.scale,
    c.scale,
    d.scale,
    (a.scale, b.scale, c.scale, d.scale),
  )
  prove every side: Side {
    if three_are_positive(side.depth(a), side.depth(b), side.depth(c), side.depth(d)) {
      side.depth(spot) > 0
    }
  } by {
    prove side.depth(weights.mix(a, b, c, d)) == 0
    positive_part_is_positive(
      weights,
      side.depth(a),
      side.depth(b),
      side.depth(c),
      side.depth(d),
      (a.scale, b.scale, c.scale, d.scale),
    )
  }

  spot
}

spec fn three_are_positive(a: Int, b: Int, c: Int, d: Int) -> Bool {
  (a > 0 and b > 0 and (c > 0 or d > 0)) or (c > 0 and d > 0 and (a > 0 or b > 0))
}

spec fn Weights.positive_part(self) -> Weights {
  Weights { a: max(@a, 0), b: max(@b, 0), c: max(@c, 0), d: max(@d, 0) }
}

proof fn positive_part_is_positive(
  weights: Weights,
  a: Int,
  b: Int,
  c: Int,
  d: Int,
  scales: (Int, Int, Int, Int),
) {
  require weights != Weights { a: 0, b: 0, c: 0, d: 0 }
  require scales.0 > 0, scales.1 > 0, scales.2 > 0, scales.3 > 0
  require weights.sum(scales.0, scales.1, scales.2, scales.3) == 0, weights.sum(a, b, c, d) == 0
  claim if three_are_positive(a, b, c, d) { weights.positive_part().sum(a, b, c, d) > 0 }

  // The scales are all positive, so it takes weights of both signs to cancel them.
  prove weights.a > 0 or weights.b > 0 or weights.c > 0 or weights.d > 0,
    weights.a < 0 or weights.b < 0 or weights.c < 0 or weights.d < 0
}

// Four spots have only three numbers each, so some weights make them cancel. This finds them by
// elimination, of the scales first.
spec fn canceling(a: Spot, b: Spot, c: Spot, d: Spot) -> Weights {
  opaque

  require a.scale > 0
  claim result != Weights { a: 0, b: 0, c: 0, d: 0 }
  claim result.mix(a, b, c, d) == Spot { x: 0, y: 0, scale: 0 }

  (of_b, of_c, of_d) = canceling_steps(step(a, b), step(a, c), step(a, d))
  Weights {
    a: -(of_b * b.scale + of_c * c.scale + of_d * d.scale),
    b: of_b * a.scale,
    c: of_c * a.scale,
    d: of_d * a.scale,
  }
}

spec data Step { x: Int, y: Int }

spec fn step(start: Spot, end: Spot) -> Step {
  Step {
    x: end.x * start.scale - start.x * end.scale,
    y: end.y * start.scale - start.y * end.scale,
  }
}

spec fn canceling_steps(u: Step, v: Step, w: Step) -> (Int, Int, Int) {
  opaque

  claim result != (0, 0, 0)
  claim result.0 * u.x + result.1 * v.x + result.2 * w.x == 0
  claim result.0 * u.y + result.1 * v.y + result.2 * w.y == 0

  if u.x * v.y != u.y * v.x {
    return (v.x * w.y - v.y * w.x, w.x * u.y - w.y * u.x, u.x * v.y - u.y * v.x)
  }

  if u.x != 0 { return (v.x, -u.x, 0) }
  if u.y != 0 { return (v.y, -u.y, 0) }
  (1, 0, 0)
}
