// A candidate's walls, each with its own row of posts.
part proofs/walls

import ./candidates { Candidate }
import ./geometry { Point, distance_squared, dot }
import ./limits { Length, Limits }
import ./site { Hole }

// The posts are in order from `start` to `end`, and include the hole at each, unless it's lost.
pub data Wall { start: Point, end: Point, posts: List<Size> }

// How far along a wall a spot is, times the wall's length. This works from the coordinates, so that
// it shares no mistake with the code.
spec fn progress_to(start: Point, end: Point, spot: Point) -> Int {
  (end.x - start.x) * (spot.x - start.x) + (end.y - start.y) * (spot.y - start.y)
}

spec fn progress(holes: [Hole], start: Point, end: Point, post: Size) -> Int {
  opaque
  hole = holes.get(post) else return 0
  progress_to(start, end, hole.center)
}

pub spec fn is_on_wall(
  holes: [Hole],
  limits: Limits,
  start: Point,
  end: Point,
  post: Size,
) -> Bool {
  opaque
  hole = holes.get(post) else return false
  limits.is_met_by_post(start, end, hole.center)
}

pub spec fn are_in_order(holes: [Hole], start: Point, end: Point, posts: [Size]) -> Bool {
  every later in 0..posts.size {
    every earlier in 0..later {
      progress(holes, start, end, posts[earlier]) <= progress(holes, start, end, posts[later])
    }
  }
}

// It has just those of the candidate's posts that stand along it, in order.
spec fn Wall.has_right_posts(self, holes: [Hole], limits: Limits, candidate: Candidate) -> Bool {
  are_in_order(holes, @start, @end, @posts) and every post: Size {
    @posts.count_of(post)
      == if is_on_wall(holes, limits, @start, @end, post) {
        candidate.posts.count_of(post)
      } else {
        0
      }
  }
}

// Whether a stretch may begin or end this far along the wall: at a post, or at a corner, even a
// lost one.
spec fn Wall.has_stop_at(self, holes: [Hole], along: Int) -> Bool {
  along == 0
    or along == progress_to(@start, @end, @end)
    or any post in @posts { along == progress(holes, @start, @end, post) }
}

// `other` is more than `max_gap` further along the wall than `one`.
spec fn Wall.is_long_step(self, one: Int, other: Int, max_gap: Length) -> Bool {
  opaque
  step = other - one
  step > 0 and step * step > max_gap * max_gap * progress_to(@start, @end, @end)
}

spec fn Wall.has_post_between(self, holes: [Hole], one: Int, other: Int) -> Bool {
  any post in @posts { one < progress(holes, @start, @end, post) < other }
}

// The stretch from `one` to `other` is longer than `max_gap`, and has no post.
spec fn Wall.is_bare_stretch(self, holes: [Hole], one: Int, other: Int, max_gap: Length) -> Bool {
  @has_stop_at(holes, one)
    and @has_stop_at(holes, other)
    and @is_long_step(one, other, max_gap)
    and not @has_post_between(holes, one, other)
}

spec fn Wall.has_bare_stretch(self, holes: [Hole], max_gap: Length) -> Bool {
  opaque
  any one: Int {
    any other: Int { @is_bare_stretch(holes, one, other, max_gap) }
  }
}

spec fn Wall.has_posts_between_its_ends(self, holes: [Hole]) -> Bool {
  every post in @posts {
    0 <= progress(holes, @start, @end, post) <= progress_to(@start, @end, @end)
  }
}

pub fn of(holes: [Hole], limits: Limits, candidate: Candidate) -> List<Wall> {
  spec centers = candidate.outline.centers(holes)
  claim result.size == 4
  claim every at, wall in result {
    wall.start == centers[at] and wall.end == centers[(at + 1) % 4]
  }

  claim every wall in result { wall.has_right_posts(holes, limits, candidate) }
  claim every wall in result { wall.has_posts_between_its_ends(holes) }

  [a, b, c, d] = candidate.outline.centers(holes)
  [
    wall_between(holes, limits, candidate, a, b),
    wall_between(holes, limits, candidate, b, c),
    wall_between(holes, limits, candidate, c, d),
    wall_between(holes, limits, candidate, d, a),
  ]
}

fn wall_between(
  holes: [Hole],
  limits: Limits,
  candidate: Candidate,
  start: Point,
  end: Point,
) -> Wall {
  claim result.start == start
    and result.end == end
    and result.has_right_posts(holes, limits, candidate)
  claim result.has_posts_between_its_ends(holes)

  posts = candidate.posts.filter(post => limits.allows_post(start, end, holes[post].center))
  Wall { start, end, posts: posts.sorted_by(post => dot(start, end, holes[post].center)) }
}

// Whether the candidate gets past `--max-gap`.
pub fn have_posts_every(
  holes: [Hole],
  limits: Limits,
  candidate: Candidate,
  max_gap: Length?,
) -> Bool {
  claim result
    == if max_gap is some(longest) {
      every wall in of(holes, limits, candidate) { not wall.has_bare_stretch(holes, longest) }
    } else {
      true
    }

  limit = max_gap else return true
  of(holes, limits, candidate).all(wall => wall.has_posts_every(holes, limit))
}

// Whether no two neighbors among its posts and its ends are more than `max_gap` apart, measured
// along the wall.
fn Wall.has_posts_every(self, holes: [Hole], max_gap: Length) -> Bool {
  proved require are_in_order(holes, @start, @end, @posts), @has_posts_between_its_ends(holes)
  claim result == not @has_bare_stretch(holes, max_gap)

  // Each dot product is a distance times the wall's length, so the limit is scaled to match.
  length_squared = distance_squared(@start, @end)
  stops = [0] + @posts.map(post => dot(@start, @end, holes[post].center)) + [length_squared]
  proof bare_stretches_are_between_neighbors(self, holes, max_gap, stops)
  for at in 1..stops.size {
    gap = i128(stops[at]) - stops[at - 1]
    prove @is_long_step(stops[at - 1], stops[at], max_gap)
      == (gap >= 0 and gap * gap > max_gap * max_gap * length_squared)
    if gap * gap > i128(max_gap * max_gap) * length_squared { return false }
  }

  true
}
