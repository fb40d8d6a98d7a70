// Gathers the posts along an outline's walls, from one period at most.
import ./counting { once_if }
import ./geometry { Coordinate, Point, cross, dot }
import ./limits { Length, Limits, post_is_in_box }
import ./outlines { Outline }
import ./site { Hole }

pub data Candidate {
  outline: Outline,
  posts: List<Size>,  // These are indexes of holes, and include the corners that aren't lost.
  period: Text?,      // This is none if no post is dated.
  skew: Int,          // This is its worst corner's, in millimeters per meter, rounded up.
}

pub spec fn are_different_periods(one: Text?, other: Text?) -> Bool {
  one is not none and other is not none and one != other
}

spec fn period_at(holes: [Hole], corner: Size?) -> Text? {
  if corner is some(hole) and hole < holes.size { holes[hole].period } else { none }
}

pub spec fn has_mixed_corners(holes: [Hole], outline: Outline) -> Bool {
  outline.is_among(holes) and any one in outline.corners() {
    any other in outline.corners() {
      are_different_periods(period_at(holes, one), period_at(holes, other))
    }
  }
}

pub spec fn is_along_walls(holes: [Hole], limits: Limits, outline: Outline, hole: Int) -> Bool {
  if hole < 0 or hole >= holes.size or not outline.is_among(holes) { return false }
  [a, b, c, d] = outline.centers(holes)
  post = holes[hole].center
  limits.is_met_by_post(a, b, post)
    or limits.is_met_by_post(b, c, post)
    or limits.is_met_by_post(c, d, post)
    or limits.is_met_by_post(d, a, post)
}

// Its posts are just the holes along its walls that are undated or of its period, once each.
pub spec fn Candidate.has_right_posts(self, holes: [Hole], limits: Limits) -> Bool {
  every hole: Size {
    @posts.count_of(hole) == once_if(
      is_along_walls(holes, limits, @outline, hole)
        and (holes[hole].period is none or holes[hole].period == @period)
    )
  }
}

pub spec fn Candidate.has_corners_as_posts(self) -> Bool {
  (if @outline.a is some(first) { @posts.has(first) } else { true })
    and @posts.has(@outline.b)
    and @posts.has(@outline.c)
    and @posts.has(@outline.d)
}

pub spec fn Candidate.is_of_one_period(self, holes: [Hole]) -> Bool {
  (every post in @posts { post < holes.size }) and every one in @posts {
    every other in @posts {
      not are_different_periods(holes[one].period, holes[other].period)
    }
  }
}

// No building is given a period that none of its posts has.
pub spec fn Candidate.is_dated_by_a_post(self, holes: [Hole]) -> Bool {
  period = @period else return true
  any post in @posts { is_of_period(holes, post, period) }
}

spec fn is_of_period(holes: [Hole], hole: Int, period: Text) -> Bool {
  0 <= hole < holes.size and holes[hole].period == period
}

// How many of the holes along the outline's walls are dated to this period.
spec fn support(holes: [Hole], limits: Limits, outline: Outline, period: Text) -> Int {
  range_list(0, holes.size).count(
    hole => is_along_walls(holes, limits, outline, hole) and is_of_period(holes, hole, period)
  )
}

// A dated corner gives it its period. With none, it takes the period that has the most holes along
// its walls, or on a tie the one whose name sorts first. It's undated only if they all are.
pub spec fn Candidate.has_right_period(self, holes: [Hole], limits: Limits) -> Bool {
  if not @outline.is_among(holes) { return false }
  if any corner in @outline.corners() { period_at(holes, corner) is not none } {
    return @period is not none
      and any corner in @outline.corners() { period_at(holes, corner) == @period }
  }

  every rival: Text {
    theirs = support(holes, limits, @outline, rival)
    if @period is some(period) {
      ours = support(holes, limits, @outline, period)
      ours > 0 and (ours > theirs or (ours == theirs and period <= rival))
    } else {
      theirs == 0
    }
  }
}

spec fn is_square_within(before: Point, corner: Point, after: Point, mm_per_meter: Int) -> Bool {
  (in_x, in_y) = (corner.x - before.x, corner.y - before.y)
  (out_x, out_y) = (after.x - corner.x, after.y - corner.y)
  1000 * (in_x * out_x + in_y * out_y).abs() <= mm_per_meter * (in_x * out_y - in_y * out_x)
}

spec fn are_square_within(corners: [Point; 4], mm_per_meter: Int) -> Bool {
  [a, b, c, d] = corners
  is_square_within(d, a, b, mm_per_meter)
    and is_square_within(a, b, c, mm_per_meter)
    and is_square_within(b, c, d, mm_per_meter)
    and is_square_within(c, d, a, mm_per_meter)
}

// Its skew is the least whole number that all four corners are within.
pub spec fn Candidate.has_right_skew(self, holes: [Hole]) -> Bool {
  @outline.is_among(holes)
    and are_square_within(@outline.centers(holes), @skew)
    and not are_square_within(@outline.centers(holes), @skew - 1)
}

// All that `gather` promises, whether or not a corner is lost.
pub spec fn Candidate.is_gathered(self, holes: [Hole], limits: Limits) -> Bool {
  @outline.meets(holes, limits)
    and not has_mixed_corners(holes, @outline)
    and @has_right_posts(holes, limits)
    and @is_of_one_period(holes)
    and @has_right_period(holes, limits)
    and @is_dated_by_a_post(holes)
    and @has_right_skew(holes)
    and @has_corners_as_posts()
}

pub fn gather(holes: [Hole], limits: Limits, outline: Outline) -> Candidate? {
  proved require outline.meets(holes, limits)
  claim (result is none) == has_mixed_corners(holes, outline)
  claim if result is some(found) {
    found.outline == outline
      and found.has_right_posts(holes, limits)
      and found.is_of_one_period(holes)
  }

  claim if result is some(found) { found.has_corners_as_posts() }
  claim if result is some(found) { found.has_right_period(holes, limits) }
  claim if result is some(found) { found.is_dated_by_a_post(holes) }
  claim if result is some(found) { found.has_right_skew(holes) }

  first_period = if outline.a is some(first) { holes[first].period } else { none }
  corner_period = first_period
    else holes[outline.b].period
    else holes[outline.c].period
    else holes[outline.d].period
  if not [outline.b, outline.c, outline.d].all(corner => suits(holes[corner], corner_period)) {
    return none
  }

  nearby = along_walls(holes, limits, outline)
  proof corners_are_along_walls(holes, limits, outline)
  period = corner_period else commonest_period(holes, nearby)
  posts = nearby.filter(hole => suits(holes[hole], period))
  Candidate { outline, posts, period, skew: worst_skew(outline.centers(holes)) }
}

proof fn corners_are_along_walls(holes: [Hole], limits: Limits, outline: Outline) {
  require outline.is_among(holes)
  claim if outline.a is some(first) { is_along_walls(holes, limits, outline, first) }
  claim is_along_walls(holes, limits, outline, outline.b)
  claim is_along_walls(holes, limits, outline, outline.c)
  claim is_along_walls(holes, limits, outline, outline.d)

  [a, b, c, d] = outline.centers(holes)
  start_is_on_wall(limits, a, b)
  start_is_on_wall(limits, b, c)  // The four walls are alike.
  start_is_on_wall(limits, c, d)
  start_is_on_wall(limits, d, a)  // Each corner starts one wall.
}

proof fn start_is_on_wall(limits: Limits, start: Point, end: Point) {
  claim limits.is_met_by_post(start, end, start)
}

fn suits(hole: Hole, period: Text?) -> Bool { hole.period is none or hole.period == period }

fn along_walls(holes: [Hole], limits: Limits, outline: Outline) -> List<Size> {
  proved require outline.meets(holes, limits)
  claim every hole: Size {
    result.count_of(hole) == once_if(is_along_walls(holes, limits, outline, hole))
  }

  claim every period: Text {
    result.count(hole => is_of_period(holes, hole, period))
      == support(holes, limits, outline, period)
  }

  [a, b, c, d] = outline.centers(holes)
  (west, east) = span([a.x, b.x, c.x, d.x], limits.max_offset)
  (south, north) = span([a.y, b.y, c.y, d.y], limits.max_offset)
  var found = List<Size>()
  for index, hole in holes {
    invariant every other: Size {
      found.count_of(other)
        == once_if(other < index and is_along_walls(holes, limits, outline, other))
    }

    invariant every period: Text {
      found.count(other => is_of_period(holes, other, period)) == range_list(0, index).count(
        other => is_along_walls(holes, limits, outline, other)
          and is_of_period(holes, other, period)
      )
    }

    // Most of the search's time goes here, and most holes are nowhere near the building. One test
    // of the largest excess is faster than four tests whose outcomes can't be predicted.
    Point { x, y } = hole.center
    if max(max(west - x, x - east), max(south - y, y - north)) > 0 {
      prove not is_along_walls(holes, limits, outline, index) by {
        post_is_in_box(limits, a, b, hole.center)
        post_is_in_box(limits, b, c, hole.center)
        post_is_in_box(limits, c, d, hole.center)
        post_is_in_box(limits, d, a, hole.center)
      }

      continue
    }

    is_near = limits.allows_post(a, b, hole.center)
      or limits.allows_post(b, c, hole.center)
      or limits.allows_post(c, d, hole.center)
      or limits.allows_post(d, a, hole.center)
    if is_near { found.push(index) }
  }

  found
}

fn span(values: [Coordinate; 4], margin: Length) -> (Int, Int) {
  [a, b, c, d] = values
  (min(min(a, b), min(c, d)) - margin, max(max(a, b), max(c, d)) + margin)
}

// On a tie, this is the period whose name sorts first.
fn commonest_period(holes: [Hole], among: [Size]) -> Text? {
  claim every rival: Text {
    theirs = among.count(hole => is_of_period(holes, hole, rival))
    if result is some(period) {
      ours = among.count(hole => is_of_period(holes, hole, period))
      ours > 0 and (ours > theirs or (ours == theirs and period <= rival))
    } else {
      theirs == 0
    }
  }

  periods = among.filter_map(hole => holes[hole].period)
  prove every period: Text {
    periods.count(other => other == period)
      == among.count(hole => is_of_period(holes, hole, period))
  }

  periods.min_by(period => (-periods.count(other => other == period), period[..]))
}

fn worst_skew(corners: [Point; 4]) -> Int {
  proved require geometry.is_convex(corners)
  claim are_square_within(corners, result) and not are_square_within(corners, result - 1)

  [a, b, c, d] = corners
  max(max(skew_at(d, a, b), skew_at(a, b, c)), max(skew_at(b, c, d), skew_at(c, d, a)))
}

fn skew_at(before: Point, corner: Point, after: Point) -> Int {
  proved require geometry.turns_left(before, corner, after)
  claim result >= 0
  claim every bound: Int {
    is_square_within(before, corner, after, bound) == (bound >= result)
  }

  turn = cross(corner, after, before)
  Int((i128(dot(corner, after, before).abs()) * 1000 + turn - 1) / turn)
}
