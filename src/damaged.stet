// Finds the candidates that have lost a corner. Three holes often make a right angle by chance, so
// these need more evidence than four do.
import ./candidates { Candidate, are_different_periods }
import ./geometry { Point, distance_squared }
import ./limits { Limits }
import ./outlines { Outline, once_if }
import ./site { Hole }

// One of its posts, besides its corners, is along the wall from `start` to `end`.
spec fn has_post_on(
  found: Candidate,
  holes: [Hole],
  limits: Limits,
  start: Point,
  end: Point,
) -> Bool {
  any post in found.posts {
    post < holes.size
      and not found.outline.has_corner(post)
      and limits.is_met_by_post(start, end, holes[post].center)
  }
}

// Both walls lead to the lost corner, and any hole that's near it is of another period.
pub spec fn shows_a_loss(found: Candidate, holes: [Hole], limits: Limits) -> Bool {
  if not found.outline.is_among(holes) { return false }
  [lost, next, _, last] = found.outline.centers(holes)
  has_post_on(found, holes, limits, lost, next)
    and has_post_on(found, holes, limits, last, lost)
    and every hole in holes {
      are_different_periods(hole.period, found.period)
        or not limits.is_within_offset(lost, hole.center)
    }
}

// It has more posts than each four-hole candidate that has its three corners.
pub spec fn outnumbers_whole_ones(found: Candidate, others: [Candidate]) -> Bool {
  every other in others {
    other.outline.a is none
      or not other.outline.has_last_three_of(found.outline)
      or found.posts.size > other.posts.size
  }
}

// `whole` is all the four-hole candidates.
pub fn find(holes: [Hole], limits: Limits, whole: [Candidate]) -> List<Candidate> {
  most_posts = most_posts_by_trio(whole)
  var found = List<Candidate>()
  for middle in 0..holes.size {
    for outline in outlines.with_lost_corner(holes, limits, middle) {
      candidate = candidates.gather(holes, limits, outline) else continue
      to_beat = most_posts.get(trio(outline.b, outline.c, outline.d)) else 0
      if candidate.posts.size > to_beat and has_evidence(holes, limits, candidate) {
        found.push(candidate)
      }
    }
  }

  found
}

fn has_evidence(holes: [Hole], limits: Limits, candidate: Candidate) -> Bool {
  claim result == shows_a_loss(candidate, holes, limits)

  [lost, next, _, last] = candidate.outline.centers(holes)
  others = candidate.posts.filter(post => not candidate.outline.corners().has(post))
  others.any(post => limits.allows_post(lost, next, holes[post].center))
    and others.any(post => limits.allows_post(last, lost, holes[post].center))
    and not holes.any(hole => could_be_corner(hole, limits, lost, candidate.period))
}

fn could_be_corner(hole: Hole, limits: Limits, spot: Point, period: Text?) -> Bool {
  distance_squared(spot, hole.center) <= limits.max_offset * limits.max_offset
    and (hole.period is none or period is none or hole.period == period)
}

// Three holes, in rising order.
data Trio { low: Size, middle: Size, high: Size }

fn trio(one: Size, two: Size, three: Size) -> Trio {
  (low, high) = (min(one, two), max(one, two))
  Trio { low: min(low, three), middle: max(low, min(high, three)), high: max(high, three) }
}

// For any three corners of these candidates, the most posts that one with those corners has.
fn most_posts_by_trio(whole: [Candidate]) -> Map<Trio, Size> {
  var most_posts = Map<Trio, Size>()
  for candidate in whole {
    Outline { a: some(a), b, c, d } = candidate.outline else panic("no corner is lost")
    for key in [trio(b, c, d), trio(a, c, d), trio(a, b, d), trio(a, b, c)] {
      edit most = most_posts.get_or_insert(key, 0)
      most = max(most, candidate.posts.size)
    }
  }

  most_posts
}
