// A candidate's walls, each with its own row of posts.
part proofs/walls

import ./candidates { Candidate }
import ./geometry { distance_squared, dot }
import ./limits { Length, Limits }
import ./ranking { is_sound }
import ./site { Hole }

// The posts are in order from `start` to `end`, and include both.
pub data Wall { start: Size, end: Size, posts: List<Size> }

// How far along a wall a post is, times the wall's length. This works from the coordinates, so that
// it shares no mistake with the code.
spec fn progress(holes: [Hole], start: Size, end: Size, post: Size) -> Int {
  opaque
  (some(first), some(last), some(hole)) =
    (holes.get(start), holes.get(end), holes.get(post)) else return 0
  (last.center.x - first.center.x) * (hole.center.x - first.center.x)
    + (last.center.y - first.center.y) * (hole.center.y - first.center.y)
}

pub spec fn is_on_wall(holes: [Hole], limits: Limits, start: Size, end: Size, post: Size) -> Bool {
  opaque
  (some(first), some(last), some(hole)) =
    (holes.get(start), holes.get(end), holes.get(post)) else return false
  limits.is_met_by_post(first.center, last.center, hole.center)
}

pub spec fn are_in_order(holes: [Hole], start: Size, end: Size, posts: [Size]) -> Bool {
  every later in 0..posts.size {
    every earlier in 0..later {
      progress(holes, start, end, posts[earlier]) <= progress(holes, start, end, posts[later])
    }
  }
}

// It has just those of the candidate's posts that stand along it, in order.
spec fn Wall.has_right_posts(self, holes: [Hole], limits: Limits, candidate: Candidate) -> Bool {
  are_in_order(holes, @start, @end, @posts) and every post: Size {
    @posts.count_of(post)
      == if is_on_wall(holes, limits, @start, @end, post) {
        candidate.posts.count_of(post)
      } else {
        0
      }
  }
}

// `other` is more than `max_gap` further along the wall than `one`.
spec fn Wall.is_long_step(self, holes: [Hole], one: Size, other: Size, max_gap: Length) -> Bool {
  opaque
  step = progress(holes, @start, @end, other) - progress(holes, @start, @end, one)
  step > 0 and step * step > max_gap * max_gap * progress(holes, @start, @end, @end)
}

spec fn Wall.has_post_between(self, holes: [Hole], one: Size, other: Size) -> Bool {
  any post in @posts {
    progress(holes, @start, @end, one)
      < progress(holes, @start, @end, post)
      < progress(holes, @start, @end, other)
  }
}

// Some stretch that's longer than `max_gap` has no post.
spec fn Wall.has_bare_stretch(self, holes: [Hole], max_gap: Length) -> Bool {
  any one in @posts {
    any other in @posts {
      @is_long_step(holes, one, other, max_gap) and not @has_post_between(holes, one, other)
    }
  }
}

pub fn of(holes: [Hole], limits: Limits, candidate: Candidate) -> List<Wall> {
  spec corners = candidate.outline.corners()
  claim result.size == 4
  claim every at, wall in result {
    wall.start == corners[at] and wall.end == corners[(at + 1) % 4]
  }

  claim every wall in result { wall.has_right_posts(holes, limits, candidate) }

  // So a gap next to a corner is seen too.
  claim if is_sound(candidate, holes, limits) {
    every wall in result { wall.posts.has(wall.start) and wall.posts.has(wall.end) }
  }

  [a, b, c, d] = candidate.outline.corners()
  [
    wall_between(holes, limits, candidate, a, b),
    wall_between(holes, limits, candidate, b, c),
    wall_between(holes, limits, candidate, c, d),
    wall_between(holes, limits, candidate, d, a),
  ]
}

fn wall_between(
  holes: [Hole],
  limits: Limits,
  candidate: Candidate,
  start: Size,
  end: Size,
) -> Wall {
  claim result.start == start
    and result.end == end
    and result.has_right_posts(holes, limits, candidate)
  claim every corner in [start, end] { result.posts.has(corner) == candidate.posts.has(corner) }

  (first, last) = (holes[start].center, holes[end].center)
  posts = candidate.posts.filter(post => limits.allows_post(first, last, holes[post].center))
  Wall { start, end, posts: posts.sorted_by(post => dot(first, last, holes[post].center)) }
}

// Whether the candidate gets past `--max-gap`.
pub fn have_posts_every(
  holes: [Hole],
  limits: Limits,
  candidate: Candidate,
  max_gap: Length?,
) -> Bool {
  claim result
    == if max_gap is some(longest) {
      every wall in of(holes, limits, candidate) { not wall.has_bare_stretch(holes, longest) }
    } else {
      true
    }

  limit = max_gap else return true
  of(holes, limits, candidate).all(wall => wall.has_posts_every(holes, limit))
}

// Whether no two neighboring posts are more than `max_gap` apart, measured along the wall.
fn Wall.has_posts_every(self, holes: [Hole], max_gap: Length) -> Bool {
  claim if are_in_order(holes, @start, @end, @posts) {
    result == not @has_bare_stretch(holes, max_gap)
  } by {
    bare_stretches_are_between_neighbors(self, holes, max_gap)
  }

  (start, end) = (holes[@start].center, holes[@end].center)

  // Each dot product is a distance times the wall's length, so the limit is scaled to match.
  along = @posts.map(post => i128(dot(start, end, holes[post].center)))
  for at in 1..along.size {
    gap = along[at] - along[at - 1]
    prove gap
      == progress(holes, @start, @end, @posts[at]) - progress(holes, @start, @end, @posts[at - 1])
    prove distance_squared(start, end) == progress(holes, @start, @end, @end)
    prove @is_long_step(holes, @posts[at - 1], @posts[at], max_gap)
      == (gap >= 0 and gap * gap > max_gap * max_gap * distance_squared(start, end))
    if gap * gap > i128(max_gap * max_gap) * distance_squared(start, end) { return false }
  }

  true
}
