// Whether two candidates could have stood at the same time.
import ./candidates { Candidate, are_different_periods }
import ./limits { Limits }
import ./overlap { share_ground }
import ./site { Hole }

pub data Relation { overlap: Bool, shared_posts: List<Size>, periods_differ: Bool }

pub fn relate(holes: [Hole], one: Candidate, other: Candidate) -> Relation {
  claim every hole: Size {
    result.shared_posts.has(hole) == (one.posts.has(hole) and other.posts.has(hole))
  }

  Relation {
    overlap: overlap.overlaps(one.outline.centers(holes), other.outline.centers(holes)),
    shared_posts: one.posts.filter(post => other.posts.has(post)),
    periods_differ: one.period is some(first) and other.period is some(second) and first != second,
  }
}

pub fn Relation.is_conflict(self) -> Bool { @overlap or not @shared_posts.is_empty() }

pub fn could_stand_together(holes: [Hole], one: Candidate, other: Candidate) -> Bool {
  claim if result { not are_different_periods(one.period, other.period) }
  claim if result {
    every post in one.posts { not other.posts.has(post) }
  }

  claim if result {
    not share_ground(one.outline.centers(holes), other.outline.centers(holes))
  }

  relation = relate(holes, one, other)
  not relation.is_conflict() and not relation.periods_differ
}

pub proof fn companions_mix_no_periods(
  holes: [Hole],
  limits: Limits,
  one: Candidate,
  other: Candidate,
  post: Size,
  other_post: Size,
) {
  require one.has_right_posts(holes, limits), other.has_right_posts(holes, limits)
  require post < holes.size,
    other_post < holes.size,
    one.posts.has(post),
    other.posts.has(other_post)
  require are_different_periods(holes[post].period, holes[other_post].period)
  claim not could_stand_together(holes, one, other)
}
