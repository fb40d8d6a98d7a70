// Gathers the posts along an outline's walls, from one period at most.
import ./geometry { Coordinate, Point, cross, dot }
import ./limits { Length, Limits, post_is_in_box }
import ./outlines { Outline, once_if }
import ./site { Hole }

pub data Candidate {
  outline: Outline,
  posts: List<Size>,  // These are indexes of holes, and include the corners.
  period: Text?,      // This is none if no post is dated.
  skew: Int,          // This is its worst corner's, in millimeters per meter, rounded up.
}

pub spec fn are_different_periods(one: Text?, other: Text?) -> Bool {
  one is not none and other is not none and one != other
}

pub spec fn has_mixed_corners(holes: [Hole], outline: Outline) -> Bool {
  outline.is_among(holes) and any one in outline.corners() {
    any other in outline.corners() {
      are_different_periods(holes[one].period, holes[other].period)
    }
  }
}

spec fn is_along_walls(holes: [Hole], limits: Limits, outline: Outline, hole: Size) -> Bool {
  if hole >= holes.size or not outline.is_among(holes) { return false }
  (a, b) = (holes[outline.a].center, holes[outline.b].center)
  (c, d) = (holes[outline.c].center, holes[outline.d].center)
  post = holes[hole].center
  limits.is_met_by_post(a, b, post)
    or limits.is_met_by_post(b, c, post)
    or limits.is_met_by_post(c, d, post)
    or limits.is_met_by_post(d, a, post)
}

// Its posts are just the holes along its walls that are undated or of its period, once each.
pub spec fn Candidate.has_right_posts(self, holes: [Hole], limits: Limits) -> Bool {
  every hole: Size {
    @posts.count_of(hole) == once_if(
      is_along_walls(holes, limits, @outline, hole)
        and (holes[hole].period is none or holes[hole].period == @period)
    )
  }
}

pub spec fn Candidate.is_of_one_period(self, holes: [Hole]) -> Bool {
  (every post in @posts { post < holes.size }) and every one in @posts {
    every other in @posts {
      not are_different_periods(holes[one].period, holes[other].period)
    }
  }
}

pub fn gather(holes: [Hole], limits: Limits, outline: Outline) -> Candidate? {
  proved require outline.meets(holes, limits)
  claim (result is none) == has_mixed_corners(holes, outline)
  claim if result is some(found) {
    found.outline == outline
      and found.has_right_posts(holes, limits)
      and found.is_of_one_period(holes)
  }

  claim if result is some(found) {
    every corner in outline.corners() { found.posts.has(corner) }
  }

  corner_period = holes[outline.a].period
    else holes[outline.b].period
    else holes[outline.c].period
    else holes[outline.d].period
  if not outline.corners().all(corner => suits(holes[corner], corner_period)) { return none }

  nearby = along_walls(holes, limits, outline)
  period = corner_period else commonest_period(holes, nearby)
  posts = nearby.filter(hole => suits(holes[hole], period))
  Candidate { outline, posts, period, skew: worst_skew(outline.centers(holes)) }
}

fn suits(hole: Hole, period: Text?) -> Bool { hole.period is none or hole.period == period }

fn along_walls(holes: [Hole], limits: Limits, outline: Outline) -> List<Size> {
  proved require outline.meets(holes, limits)
  claim every hole: Size {
    result.count_of(hole) == once_if(is_along_walls(holes, limits, outline, hole))
  }

  [a, b, c, d] = outline.centers(holes)
  (west, east) = span([a.x, b.x, c.x, d.x], limits.max_offset)
  (south, north) = span([a.y, b.y, c.y, d.y], limits.max_offset)
  var found = List<Size>()
  for index, hole in holes {
    invariant every other: Size {
      found.count_of(other)
        == once_if(other < index and is_along_walls(holes, limits, outline, other))
    }

    // Most of the search's time goes here, and most holes are nowhere near the building. One test
    // of the largest excess is faster than four tests whose outcomes can't be predicted.
    Point { x, y } = hole.center
    if max(max(west - x, x - east), max(south - y, y - north)) > 0 {
      prove not is_along_walls(holes, limits, outline, index) by {
        post_is_in_box(limits, a, b, hole.center)
        post_is_in_box(limits, b, c, hole.center)
        post_is_in_box(limits, c, d, hole.center)
        post_is_in_box(limits, d, a, hole.center)
      }

      continue
    }

    is_near = limits.allows_post(a, b, hole.center)
      or limits.allows_post(b, c, hole.center)
      or limits.allows_post(c, d, hole.center)
      or limits.allows_post(d, a, hole.center)
    if is_near { found.push(index) }
  }

  found
}

fn span(values: [Coordinate; 4], margin: Length) -> (Int, Int) {
  [a, b, c, d] = values
  (min(min(a, b), min(c, d)) - margin, max(max(a, b), max(c, d)) + margin)
}

// On a tie, this is the period whose name sorts first.
fn commonest_period(holes: [Hole], among: [Size]) -> Text? {
  periods = among.filter_map(hole => holes[hole].period)
  periods.min_by(period => (-periods.count(other => other == period), period[..]))
}

fn worst_skew(corners: [Point; 4]) -> Int {
  var worst = 0
  for index, corner in corners {
    (after, before) = (corners[(index + 1) % 4], corners[(index + 3) % 4])
    turn = cross(corner, after, before)
    worst = max(worst, Int((i128(dot(corner, after, before).abs()) * 1000 + turn - 1) / turn))
  }

  worst
}
