// Why it's enough to measure the gaps between neighboring posts.
part of walls

proof fn bare_stretches_are_between_neighbors(wall: Wall, holes: [Hole], max_gap: Length) {
  require are_in_order(holes, wall.start, wall.end, wall.posts)
  claim wall.has_bare_stretch(holes, max_gap) == any at in 1..wall.posts.size {
    wall.is_long_step(holes, wall.posts[at - 1], wall.posts[at], max_gap)
  }

  prove every at in 1..wall.posts.size {
    not wall.has_post_between(holes, wall.posts[at - 1], wall.posts[at])
  }

  prove every one in wall.posts {
    every other in wall.posts {
      if wall.is_long_step(holes, one, other, max_gap)
          and not wall.has_post_between(holes, one, other) {
        any at in 1..wall.posts.size {
          wall.is_long_step(holes, wall.posts[at - 1], wall.posts[at], max_gap)
        }
      }
    }
  } by {
    (from, to) =
      (progress(holes, wall.start, wall.end, one), progress(holes, wall.start, wall.end, other))
    prove from < to
    next = wall.posts.find_where(post => progress(holes, wall.start, wall.end, post) > from) else 0
    prove next > 0
    prove progress(holes, wall.start, wall.end, wall.posts[next - 1]) == from
    prove progress(holes, wall.start, wall.end, wall.posts[next]) == to
    prove wall.is_long_step(holes, wall.posts[next - 1], wall.posts[next], max_gap)
  }
}
