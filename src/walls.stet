// A candidate's walls, each with its own row of posts.
import ./candidates { Candidate }
import ./geometry { distance_squared, dot }
import ./limits { Length, Limits }
import ./site { Hole }

// The posts are in order from `start` to `end`, and include both.
pub data Wall { start: Size, end: Size, posts: List<Size> }

pub fn of(holes: [Hole], limits: Limits, candidate: Candidate) -> List<Wall> {
  [a, b, c, d] = candidate.outline.corners()
  [(a, b), (b, c), (c, d), (d, a)].map(((start, end)) => {
    (first, last) = (holes[start].center, holes[end].center)
    posts = candidate.posts.filter(post => limits.allows_post(first, last, holes[post].center))
    Wall { start, end, posts: posts.sorted_by(post => dot(first, last, holes[post].center)) }
  })
}

// Whether no two neighboring posts are more than `max_gap` apart, measured along the wall.
pub fn Wall.has_posts_every(self, holes: [Hole], max_gap: Length) -> Bool {
  (start, end) = (holes[@start].center, holes[@end].center)

  // Each dot product is a distance times the wall's length, so the limit is scaled to match.
  along = @posts.map(post => i128(dot(start, end, holes[post].center)))
  for at in 1..along.size {
    gap = along[at] - along[at - 1]
    if gap * gap > i128(max_gap * max_gap) * distance_squared(start, end) { return false }
  }

  true
}
