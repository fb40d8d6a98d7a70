// Finds each set of four holes that could be the corners of a building, or of three if one is lost.
import ./counting { once_if }
import ./geometry { Point }
import ./limits { Limits }
import ./site { Hole }

// Indexes of the corners' holes, in counterclockwise order. `a` is none if that corner is lost.
// Otherwise it's the lowest, so a building has only one outline, whichever corner it's seen from.
pub data Outline { a: Size?, b: Size, c: Size, d: Size }

pub fn Outline.has_lost_corner(self) -> Bool { @a is none }

// Other claims call this and `centers`, and would share a slip in them, so they have their own.
pub fn Outline.corners(self) -> [Size?; 4] {
  claim result[0] == @a and result[1] == @b and result[2] == @c and result[3] == @d

  [@a, @b, @c, @d]
}

pub fn Outline.centers(self, holes: [Hole]) -> [Point; 4] {
  claim result[1] == holes[@b].center
  claim result[2] == holes[@c].center and result[3] == holes[@d].center
  claim if @a is some(hole) {
    result[0] == holes[hole].center
  } else {
    // The diagonals cut each other in half.
    result[0].x + result[2].x == result[1].x + result[3].x
      and result[0].y + result[2].y == result[1].y + result[3].y
  }

  (b, c, d) = (holes[@b].center, holes[@c].center, holes[@d].center)
  a = if @a is some(hole) { holes[hole].center } else { opposite_corner(b, c, d) }
  [a, b, c, d]
}

// Where the lost corner would have stood, if there is one.
pub fn Outline.lost_corner(self, holes: [Hole]) -> Point? {
  if @has_lost_corner() { @centers(holes)[0] } else { none }
}

fn opposite_corner(before: Point, middle: Point, after: Point) -> Point {
  Point { x: before.x + after.x - middle.x, y: before.y + after.y - middle.y }
}

pub spec fn Outline.has_corner(self, hole: Int) -> Bool {
  (@a is some(first) and hole == first) or hole == @b or hole == @c or hole == @d
}

pub spec fn Outline.has_last_three_of(self, other: Outline) -> Bool {
  @has_corner(other.b) and @has_corner(other.c) and @has_corner(other.d)
}

pub spec fn Outline.has_same_holes(self, other: Outline) -> Bool {
  other.a is some(first) and @has_corner(first) and @has_last_three_of(other)
}

pub spec fn Outline.is_among(self, holes: [Hole]) -> Bool {
  if @a is some(first) and first >= holes.size { return false }
  @b < holes.size and @c < holes.size and @d < holes.size
}

pub spec fn Outline.meets(self, holes: [Hole], limits: Limits) -> Bool {
  if not @is_among(holes) { return false }
  [a, b, c, d] = @centers(holes)
  is_rectangle(limits, a, b, c, d)
}

spec fn is_rectangle(limits: Limits, a: Point, b: Point, c: Point, d: Point) -> Bool {
  limits.is_met_by_wall(a, b)
    and limits.is_met_by_corner(a, b, c)
    and limits.is_met_by_wall(b, c)
    and limits.is_met_by_corner(b, c, d)
    and limits.is_met_by_wall(c, d)
    and limits.is_met_by_corner(c, d, a)
    and limits.is_met_by_wall(d, a)
    and limits.is_met_by_corner(d, a, b)
}

// It has four holes, starts from the lowest, and meets the limits.
pub spec fn Outline.is_four_hole_fit(self, holes: [Hole], limits: Limits) -> Bool {
  @a is some(first) and first < @b and first < @c and first < @d and @meets(holes, limits)
}

pub fn with_four_holes(holes: [Hole], limits: Limits) -> List<Outline> {
  claim every outline: Outline {
    result.count_of(outline) == once_if(outline.is_four_hole_fit(holes, limits))
  }

  reach = List.filled_by(holes.size, start => wall_ends(holes, limits, start))
  var found = List<Outline>()
  for a in 0..holes.size {
    for b in a + 1..holes.size {
      invariant every outline: Outline {
        found.count_of(outline) == once_if(
          outline.a is some(first)
            and (first < a or (first == a and outline.b < b))
            and outline.is_four_hole_fit(holes, limits)
        )
      }

      found.append(on_wall(holes, limits, a, b, reach[a], reach[b]))
    }
  }

  found
}

spec fn are_wall_ends(ends: [Size], holes: [Hole], limits: Limits, start: Size) -> Bool {
  start < holes.size and every end: Size {
    ends.count_of(end)
      == once_if(end < holes.size and limits.is_met_by_wall(holes[start].center, holes[end].center))
  }
}

// The holes that are a wall's length from `start`.
fn wall_ends(holes: [Hole], limits: Limits, start: Size) -> List<Size> {
  require start < holes.size
  claim are_wall_ends(result, holes, limits, start)

  var ends = List<Size>()
  for end, hole in holes {
    if limits.allows_wall(holes[start].center, hole.center) { ends.push(end) }
  }

  ends
}

// The outlines whose first wall runs from `a` to `b`. Few holes are square to either end of it, so
// those are picked out before they're tried in pairs.
fn on_wall(
  holes: [Hole],
  limits: Limits,
  a: Size,
  b: Size,
  from_a: [Size],
  from_b: [Size],
) -> List<Outline> {
  require a < b < holes.size
  proved require are_wall_ends(from_a, holes, limits, a), are_wall_ends(from_b, holes, limits, b)
  claim every outline: Outline {
    result.count_of(outline)
      == once_if(outline.a == a and outline.b == b and outline.is_four_hole_fit(holes, limits))
  }

  (first, second) = (holes[a].center, holes[b].center)
  if not limits.allows_wall(first, second) { return [] }
  thirds = from_b.filter(c => c > a and limits.allows_corner(first, second, holes[c].center))
  fourths = from_a.filter(d => d > a and limits.allows_corner(holes[d].center, first, second))
  prove every c in 0..holes.size {
    thirds.count_of(c) == once_if(
      c > a
        and limits.is_met_by_wall(second, holes[c].center)
        and limits.is_met_by_corner(first, second, holes[c].center)
    )
  }

  prove every d in 0..holes.size {
    fourths.count_of(d) == once_if(
      d > a
        and limits.is_met_by_wall(holes[d].center, first)
        and limits.is_met_by_corner(holes[d].center, first, second)
    )
  }

  paired = pairings(a, b, thirds, fourths)
  found = paired.filter(outline => {
    (third, fourth) = (holes[outline.c].center, holes[outline.d].center)
    limits.allows_wall(third, fourth)
      and limits.allows_corner(second, third, fourth)
      and limits.allows_corner(third, fourth, first)
  })

  prove every outline: Outline {
    if outline.a == a and outline.b == b and outline.is_among(holes) {
      (third, fourth) = (holes[outline.c].center, holes[outline.d].center)
      found.count_of(outline) == once_if(
        outline.c > a and outline.d > a and is_rectangle(limits, first, second, third, fourth)
      )
    } else {
      found.count_of(outline) == 0
    }
  } by {
    if outline.a == a and outline.b == b and outline.is_among(holes) {
      (third, fourth) = (holes[outline.c].center, holes[outline.d].center)
      prove paired.count_of(outline) == thirds.count_of(outline.c) * fourths.count_of(outline.d)
      prove paired.count_of(outline)
        == once_if(thirds.count_of(outline.c) == 1 and fourths.count_of(outline.d) == 1)
      prove found.count_of(outline)
        == if limits.is_met_by_wall(third, fourth)
            and limits.is_met_by_corner(second, third, fourth)
            and limits.is_met_by_corner(third, fourth, first) {
              paired.count_of(outline)
            } else {
              0
            }
    }
  }

  found
}

fn pairings(a: Size, b: Size, thirds: [Size], fourths: [Size]) -> List<Outline> {
  claim are_pairings(result, a, b, thirds, fourths)

  var paired = List<Outline>()
  for c in thirds {
    spec earlier = paired
    for j, d in fourths {
      invariant every outline: Outline {
        paired.count_of(outline)
          == earlier.count_of(outline)
            + if outline.a == a and outline.b == b and outline.c == c {
              fourths[..j].count_of(outline.d)
            } else {
              0
            }
      }

      paired.push(Outline { a, b, c, d })
    }
  }

  paired
}

spec fn are_pairings(paired: [Outline], a: Size, b: Size, thirds: [Size], fourths: [Size]) -> Bool {
  every outline: Outline {
    paired.count_of(outline)
      == if outline.a == a and outline.b == b {
        thirds.count_of(outline.c) * fourths.count_of(outline.d)
      } else {
        0
      }
  }
}

// The outlines whose lost corner is opposite `middle`. They're parallelograms, so if two walls and
// the corner between them meet the limits, the others do too.
pub fn with_lost_corner(holes: [Hole], limits: Limits, middle: Size) -> List<Outline> {
  require middle < holes.size
  claim every outline: Outline {
    result.count_of(outline)
      == once_if(outline.a is none and outline.c == middle and outline.meets(holes, limits))
  }

  neighbors = wall_ends(holes, limits, middle)
  var found = List<Outline>()
  for i, b in neighbors {
    invariant every outline: Outline {
      found.count_of(outline)
        == if turns_at(outline, holes, limits, middle) {
          neighbors[..i].count_of(outline.b) * neighbors.count_of(outline.d)
        } else {
          0
        }
    }

    spec earlier = found
    for j, d in neighbors {
      invariant every outline: Outline {
        found.count_of(outline)
          == earlier.count_of(outline)
            + if outline.b == b and turns_at(outline, holes, limits, middle) {
              neighbors[..j].count_of(outline.d)
            } else {
              0
            }
      }

      if limits.allows_corner(holes[b].center, holes[middle].center, holes[d].center) {
        found.push(Outline { a: none, b, c: middle, d })
      }
    }
  }

  prove every outline: Outline {
    (outline.a is none and outline.c == middle and outline.meets(holes, limits))
      == (turns_at(outline, holes, limits, middle)
        and neighbors.count_of(outline.b) == 1
        and neighbors.count_of(outline.d) == 1)
  } by {
    one_corner_decides(outline, holes, limits)
  }

  found
}

// It has lost a corner, and the opposite one is `middle` and meets the limit.
spec fn turns_at(outline: Outline, holes: [Hole], limits: Limits, middle: Size) -> Bool {
  outline.a is none
    and outline.c == middle
    and outline.is_among(holes)
    and limits.is_met_by_corner(
      holes[outline.b].center,
      holes[middle].center,
      holes[outline.d].center,
    )
}

proof fn one_corner_decides(outline: Outline, holes: [Hole], limits: Limits) {
  claim if outline.a is none and outline.is_among(holes) {
    (b, c, d) = (holes[outline.b].center, holes[outline.c].center, holes[outline.d].center)
    outline.meets(holes, limits)
      == (limits.is_met_by_wall(c, b)
        and limits.is_met_by_wall(c, d)
        and limits.is_met_by_corner(b, c, d))
  }

  if outline.a is none and outline.is_among(holes) {
    [a, b, c, d] = outline.centers(holes)
    parallelogram_repeats_itself(limits, a, b, c, d)
  }
}

proof fn parallelogram_repeats_itself(limits: Limits, a: Point, b: Point, c: Point, d: Point) {
  require a.x == b.x + d.x - c.x, a.y == b.y + d.y - c.y
  claim limits.is_met_by_wall(a, b) == limits.is_met_by_wall(c, d)
  claim limits.is_met_by_wall(d, a) == limits.is_met_by_wall(c, b)
  claim limits.is_met_by_wall(b, c) == limits.is_met_by_wall(c, b)
  claim limits.is_met_by_corner(a, b, c) == limits.is_met_by_corner(b, c, d)
  claim limits.is_met_by_corner(c, d, a) == limits.is_met_by_corner(b, c, d)
  claim limits.is_met_by_corner(d, a, b) == limits.is_met_by_corner(b, c, d)
}

// No building is found again with its corners in another order.
pub proof fn four_holes_have_one_outline(
  holes: [Hole],
  limits: Limits,
  one: Outline,
  other: Outline,
) {
  require one.is_four_hole_fit(holes, limits),
    other.is_four_hole_fit(holes, limits),
    one.has_same_holes(other)
  claim one == other
}

// Nor is one that has lost a corner, with its middle corner's neighbors the other way around.
pub proof fn three_holes_have_one_outline(holes: [Hole], limits: Limits, outline: Outline) {
  require outline.a is none, outline.meets(holes, limits)
  claim not Outline { ..outline, b: outline.d, d: outline.b }.meets(holes, limits)
}

// Starting from the lowest index loses no building.
pub proof fn any_corner_may_come_first(
  holes: [Hole],
  limits: Limits,
  a: Size,
  b: Size,
  c: Size,
  d: Size,
) {
  require Outline { a, b, c, d }.meets(holes, limits)
  claim Outline { a, b, c, d }.is_four_hole_fit(holes, limits)
    or Outline { a: b, b: c, c: d, d: a }.is_four_hole_fit(holes, limits)
    or Outline { a: c, b: d, c: a, d: b }.is_four_hole_fit(holes, limits)
    or Outline { a: d, b: a, c: b, d: c }.is_four_hole_fit(holes, limits)
}
