// Whether two candidates could have stood at the same time.
import ./candidates { Candidate, are_different_periods }
import ./geometry { is_convex }
import ./limits { Limits }
import ./overlap { share_ground }
import ./ranking { is_sound }
import ./site { Hole }

pub data Relation { overlap: Bool, shared_posts: List<Size>, periods_differ: Bool }

spec fn has_convex_floor(holes: [Hole], found: Candidate) -> Bool {
  found.outline.is_among(holes) and is_convex(found.outline.centers(holes))
}

pub spec fn floors_overlap(holes: [Hole], one: Candidate, other: Candidate) -> Bool {
  one.outline.is_among(holes)
    and other.outline.is_among(holes)
    and share_ground(one.outline.centers(holes), other.outline.centers(holes))
}

pub spec fn share_a_post(one: Candidate, other: Candidate) -> Bool {
  any post in one.posts { other.posts.has(post) }
}

// This goes by the posts' own periods, and not by those that the candidates were given.
pub spec fn posts_differ_in_period(holes: [Hole], one: Candidate, other: Candidate) -> Bool {
  any post in one.posts {
    any other_post in other.posts {
      post < holes.size
        and other_post < holes.size
        and are_different_periods(holes[post].period, holes[other_post].period)
    }
  }
}

pub fn relate(holes: [Hole], one: Candidate, other: Candidate) -> Relation {
  claim if has_convex_floor(holes, one) and has_convex_floor(holes, other) {
    result.overlap == floors_overlap(holes, one, other)
  }

  claim result.periods_differ == are_different_periods(one.period, other.period)
  claim every hole: Size {
    result.shared_posts.has(hole) == (one.posts.has(hole) and other.posts.has(hole))
  }

  Relation {
    overlap: overlap.overlaps(one.outline.centers(holes), other.outline.centers(holes)),
    shared_posts: one.posts.filter(post => other.posts.has(post)),
    periods_differ: one.period is some(first) and other.period is some(second) and first != second,
  }
}

pub fn Relation.is_conflict(self) -> Bool { @overlap or not @shared_posts.is_empty() }

pub fn could_stand_together(holes: [Hole], one: Candidate, other: Candidate) -> Bool {
  claim if result { not are_different_periods(one.period, other.period) }
  claim if result {
    every post in one.posts { not other.posts.has(post) }
  }

  claim if result {
    not share_ground(one.outline.centers(holes), other.outline.centers(holes))
  }

  relation = relate(holes, one, other)
  not relation.is_conflict() and not relation.periods_differ
}

// For any two candidates that the search can give, no conflict is missed or made up.
pub proof fn conflicts_are_exact(holes: [Hole], limits: Limits, one: Candidate, other: Candidate) {
  require is_sound(one, holes, limits), is_sound(other, holes, limits)
  claim relate(holes, one, other).overlap == floors_overlap(holes, one, other)
  claim relate(holes, one, other).is_conflict()
    == (floors_overlap(holes, one, other) or share_a_post(one, other))

  prove has_convex_floor(holes, one) and has_convex_floor(holes, other)
}

// And they're judged able to stand together unless one of these three things rules that out.
pub proof fn companions_are_exact(holes: [Hole], limits: Limits, one: Candidate, other: Candidate) {
  require is_sound(one, holes, limits), is_sound(other, holes, limits)
  claim could_stand_together(holes, one, other)
    == not (floors_overlap(holes, one, other)
      or share_a_post(one, other)
      or posts_differ_in_period(holes, one, other))

  conflicts_are_exact(holes, limits, one, other)
  periods_differ_as_posts_do(holes, limits, one, other)
}

proof fn periods_differ_as_posts_do(
  holes: [Hole],
  limits: Limits,
  one: Candidate,
  other: Candidate,
) {
  require one.has_right_posts(holes, limits), other.has_right_posts(holes, limits)
  require one.is_dated_by_a_post(holes), other.is_dated_by_a_post(holes)
  claim are_different_periods(one.period, other.period) == posts_differ_in_period(holes, one, other)
}
