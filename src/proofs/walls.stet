// Why it's enough to measure the gaps between neighbors.
part of walls

proof fn bare_stretches_are_between_neighbors(
  wall: Wall,
  holes: [Hole],
  max_gap: Length,
  stops: [Int],
) {
  require are_in_order(holes, wall.start, wall.end, wall.posts)
  require wall.has_posts_between_its_ends(holes)
  require stops.size == wall.posts.size + 2, stops[0] == 0
  require stops[stops.size - 1] == progress_to(wall.start, wall.end, wall.end)
  require every at, post in wall.posts {
    stops[at + 1] == progress(holes, wall.start, wall.end, post)
  }

  claim wall.has_bare_stretch(holes, max_gap)
    == any at in 1..stops.size { wall.is_long_step(stops[at - 1], stops[at], max_gap) }

  // The stops are in order, so none lies between two neighbors.
  prove every later in 0..stops.size {
    every earlier in 0..later { stops[earlier] <= stops[later] }
  }

  prove every one: Int {
    every other: Int {
      if wall.is_bare_stretch(holes, one, other, max_gap) {
        any at in 1..stops.size { stops[at - 1] == one and stops[at] == other }
      }
    }
  } by {
    are_neighbors(stops, one, other)
  }
}

proof fn are_neighbors(stops: [Int], one: Int, other: Int) {
  require every later in 0..stops.size {
    every earlier in 0..later { stops[earlier] <= stops[later] }
  }

  require stops.has(one), stops.has(other), one < other
  require every at in 0..stops.size { not one < stops[at] < other }
  claim any at in 1..stops.size { stops[at - 1] == one and stops[at] == other }
}
