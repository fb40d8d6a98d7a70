// Finds the candidates that have lost a corner. Three holes often make a right angle by chance, so
// these need more evidence than four do.
part proofs/damaged

import ./candidates { Candidate, are_different_periods }
import ./counting { once_if }
import ./geometry { Point, distance_squared }
import ./limits { Limits }
import ./outlines { Outline }
import ./site { Hole }

// One of its posts, besides its corners, is along the wall from `start` to `end`.
spec fn has_post_on(
  found: Candidate,
  holes: [Hole],
  limits: Limits,
  start: Point,
  end: Point,
) -> Bool {
  any post in found.posts {
    post < holes.size
      and not found.outline.has_corner(post)
      and limits.is_met_by_post(start, end, holes[post].center)
  }
}

// Both walls lead to the lost corner, and any hole that's near it is of another period.
pub spec fn shows_a_loss(found: Candidate, holes: [Hole], limits: Limits) -> Bool {
  opaque
  if not found.outline.is_among(holes) { return false }
  [lost, next, _, last] = found.outline.centers(holes)
  has_post_on(found, holes, limits, lost, next)
    and has_post_on(found, holes, limits, last, lost)
    and every hole in holes {
      are_different_periods(hole.period, found.period)
        or not limits.is_within_offset(lost, hole.center)
    }
}

// It has more posts than each four-hole candidate that has its three corners.
pub spec fn outnumbers_whole_ones(found: Candidate, others: [Candidate]) -> Bool {
  every other in others {
    other.outline.a is none
      or not other.outline.has_last_three_of(found.outline)
      or found.posts.size > other.posts.size
  }
}

// `candidates.gather` claims just what the three holes' posts and period are.
pub spec fn is_three_hole_candidate(
  outline: Outline,
  holes: [Hole],
  limits: Limits,
  others: [Candidate],
) -> Bool {
  outline.a is none
    and outline.meets(holes, limits)
    and candidates.gather(holes, limits, outline) is some(found)
    and shows_a_loss(found, holes, limits)
    and outnumbers_whole_ones(found, others)
}

spec fn meets_three_hole_rules(
  found: Candidate,
  holes: [Hole],
  limits: Limits,
  whole: [Candidate],
) -> Bool {
  found.outline.a is none
    and found.is_gathered(holes, limits)
    and shows_a_loss(found, holes, limits)
    and outnumbers_whole_ones(found, whole)
}

// `whole` is all the four-hole candidates.
pub fn find(holes: [Hole], limits: Limits, whole: [Candidate]) -> List<Candidate> {
  claim every found in result { meets_three_hole_rules(found, holes, limits, whole) }
  claim every outline: Outline {
    result.count(found => found.outline == outline)
      == once_if(is_three_hole_candidate(outline, holes, limits, whole))
  }

  most_posts = most_posts_by_trio(whole)
  var accepted = List<Candidate>()
  for middle in 0..holes.size {
    invariant every outline: Outline {
      accepted.count(found => found.outline == outline)
        == once_if(outline.c < middle and is_three_hole_candidate(outline, holes, limits, whole))
    }

    shapes = outlines.with_lost_corner(holes, limits, middle)
    for index, next in shapes {
      invariant every found in accepted { meets_three_hole_rules(found, holes, limits, whole) }
      invariant every outline: Outline {
        accepted.count(found => found.outline == outline)
          == if is_three_hole_candidate(outline, holes, limits, whole) {
            once_if(outline.c < middle) + shapes[..index].count_of(outline)
          } else {
            0
          }
      }

      candidate = candidates.gather(holes, limits, next) else continue
      proof trios_find_the_rivals(holes, limits, whole, most_posts, candidate)
      if has_most_posts(candidate, most_posts) and has_evidence(holes, limits, candidate) {
        accepted.push(candidate)
      }
    }
  }

  accepted
}

fn has_most_posts(candidate: Candidate, most_posts: Map<Trio, Size>) -> Bool {
  Outline { b, c, d, .. } = candidate.outline
  to_beat = most_posts.get(trio(b, c, d)) else return true
  candidate.posts.size > to_beat
}

fn has_evidence(holes: [Hole], limits: Limits, candidate: Candidate) -> Bool {
  claim result == shows_a_loss(candidate, holes, limits)

  [lost, next, _, last] = candidate.outline.centers(holes)
  others = candidate.posts.filter(post => not candidate.outline.corners().has(post))
  others.any(post => limits.allows_post(lost, next, holes[post].center))
    and others.any(post => limits.allows_post(last, lost, holes[post].center))
    and not holes.any(hole => could_be_corner(hole, limits, lost, candidate.period))
}

fn could_be_corner(hole: Hole, limits: Limits, spot: Point, period: Text?) -> Bool {
  distance_squared(spot, hole.center) <= limits.max_offset * limits.max_offset
    and (hole.period is none or period is none or hole.period == period)
}

// Three holes, in rising order.
data Trio { low: Size, middle: Size, high: Size }

fn trio(one: Size, two: Size, three: Size) -> Trio {
  (low, high) = (min(one, two), max(one, two))
  Trio { low: min(low, three), middle: max(low, min(high, three)), high: max(high, three) }
}

// For any three corners of these candidates, the most posts that one with those corners has.
fn most_posts_by_trio(whole: [Candidate]) -> Map<Trio, Size> {
  claim are_most_posts(result, whole)

  var most_posts = Map<Trio, Size>()
  for index, candidate in whole {
    invariant are_most_posts(most_posts, whole[..index])

    Outline { a: some(a), b, c, d } = candidate.outline else panic("no corner is lost")
    keys = [trio(b, c, d), trio(a, c, d), trio(a, b, d), trio(a, b, c)]
    spec earlier = most_posts
    for at, key in keys {
      invariant every other: Trio {
        most_posts.get(other)
          == if keys[..at].has(other) {
            max(earlier.get(other) else 0, candidate.posts.size)
          } else {
            earlier.get(other)
          }
      }

      most_posts[key] = max(most_posts.get(key) else 0, candidate.posts.size)
    }

    prove every key: Trio { keys.has(key) == has_trio(candidate.outline, key) }
  }

  most_posts
}
