// Why it's enough to measure the gaps between neighboring posts.
part of walls

proof fn bare_stretches_are_between_neighbors(wall: Wall, holes: [Hole], max_gap: Length) {
  require are_in_order(holes, wall.start, wall.end, wall.posts)
  claim wall.has_bare_stretch(holes, max_gap) == any at in 1..wall.posts.size {
    wall.is_long_step(holes, wall.posts[at - 1], wall.posts[at], max_gap)
  }

  prove every at in 1..wall.posts.size {
    not wall.has_post_between(holes, wall.posts[at - 1], wall.posts[at])
  }
}
