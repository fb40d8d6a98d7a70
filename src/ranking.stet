// The whole search: every candidate on a site, with the best supported first.
import ./candidates { Candidate, has_mixed_corners }
import ./counting { once_if }
import ./damaged
import ./limits { Limits }
import ./outlines { Outline }
import ./site { Hole }

// What holds of every candidate that the search gives, with or without a lost corner.
pub spec fn is_sound(found: Candidate, holes: [Hole], limits: Limits) -> Bool {
  found.is_gathered(holes, limits)
    and if found.outline.a is none {
      damaged.shows_a_loss(found, holes, limits)
    } else {
      found.outline.is_four_hole_fit(holes, limits)
    }
}

pub spec fn is_four_hole_candidate(outline: Outline, holes: [Hole], limits: Limits) -> Bool {
  outline.is_four_hole_fit(holes, limits) and not has_mixed_corners(holes, outline)
}

// More posts come first, then four corners before three, then the lower skew, and then the corners
// that are earlier among the holes.
spec fn may_rank_above(one: Candidate, other: Candidate) -> Bool {
  if one.posts.size != other.posts.size { return one.posts.size > other.posts.size }
  if (one.outline.a is none) != (other.outline.a is none) { return other.outline.a is none }
  if one.skew != other.skew { return one.skew < other.skew }
  if (one.outline.a, other.outline.a) is (some(ours), some(theirs)) and ours != theirs {
    return ours < theirs
  }

  if one.outline.b != other.outline.b { return one.outline.b < other.outline.b }
  if one.outline.c != other.outline.c { return one.outline.c < other.outline.c }
  one.outline.d <= other.outline.d
}

pub fn rank(holes: [Hole], limits: Limits, lost_corners: Bool = false) -> List<Candidate> {
  claim every found in result { is_sound(found, holes, limits) }

  // With outlines.four_holes_have_one_outline, this says that each building is listed once.
  claim every outline: Outline {
    result.count(found => found.outline == outline) == once_if(
      if outline.a is none {
        lost_corners and damaged.is_three_hole_candidate(outline, holes, limits, result)
      } else {
        is_four_hole_candidate(outline, holes, limits)
      }
    )
  }

  claim every found in result {
    if found.outline.a is none { damaged.outnumbers_whole_ones(found, result) }
  }

  // The next claim implies this one, which stays in case `may_rank_above` is ever wrong.
  claim every later in 0..result.size {
    every earlier in 0..later { result[earlier].posts.size >= result[later].posts.size }
  }

  claim every later in 0..result.size {
    every earlier in 0..later { may_rank_above(result[earlier], result[later]) }
  }

  var all_found = four_hole_candidates(holes, limits)
  if lost_corners { all_found.append(damaged.find(holes, limits, all_found)) }
  best_first(all_found)
}

// The option keeps every four-hole candidate as it is, adds no other, and keeps their order.
pub proof fn lost_corners_only_add(holes: [Hole], limits: Limits) {
  claim if rank(holes, limits, false) returns plain and rank(holes, limits, true) returns more {
    every found: Candidate {
      plain.count_of(found) == if found.outline.a is none { 0 } else { more.count_of(found) }
    }
  }

  claim if rank(holes, limits, false) returns plain and rank(holes, limits, true) returns more {
    keeps_order(plain, more)
  }

  if rank(holes, limits, false) returns plain {
    prove every later in 0..plain.size {
      every earlier in 0..later { not may_rank_above(plain[later], plain[earlier]) }
    } by {
      outline = plain[later].outline
      count_join(plain[..later], plain[later..], found => found.outline == outline)
      count_range(plain[..later], found => found.outline == outline)
      prove plain[earlier].outline != outline
    }
  }
}

// Any two that are in both lists come in the same order.
spec fn keeps_order(before: [Candidate], after: [Candidate]) -> Bool {
  every later in 0..before.size {
    every earlier in 0..later {
      every second in 0..after.size {
        every first in 0..second {
          after[first] != before[later] or after[second] != before[earlier]
        }
      }
    }
  }
}

fn four_hole_candidates(holes: [Hole], limits: Limits) -> List<Candidate> {
  claim every found in result {
    found.outline.a is not none and is_sound(found, holes, limits)
  }

  claim every outline: Outline {
    result.count(found => found.outline == outline)
      == once_if(is_four_hole_candidate(outline, holes, limits))
  }

  all_outlines = outlines.with_four_holes(holes, limits)
  var gathered = List<Candidate>()
  for index, next in all_outlines {
    invariant every outline: Outline {
      gathered.count(found => found.outline == outline)
        == if has_mixed_corners(holes, outline) {
          0
        } else {
          all_outlines[..index].count_of(outline)
        }
    }

    if candidates.gather(holes, limits, next) is some(candidate) { gathered.push(candidate) }
  }

  gathered
}

fn best_first(take unsorted: List<Candidate>) -> List<Candidate> {
  claim is_permutation(result, old unsorted)
  claim every later in 0..result.size {
    every earlier in 0..later { may_rank_above(result[earlier], result[later]) }
  }

  unsorted.sorted_by(found => {
    Outline { a, b, c, d } = found.outline
    (-found.posts.size, a is none, found.skew, a else 0, b, c, d)
  })
}
