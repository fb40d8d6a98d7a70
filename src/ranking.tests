import ./limits { Skew }
import ./samples { Spot, grid_limits, holes_at, survey_with, usual }
import ./survey { Record }

test "more posts come first, then squarer corners, and then earlier holes" {
  var centers = List<(Int, Int)>()
  for (x, lean) in [(0, 10), (5000, 0), (10_000, 0), (15_000, 20)] {
    centers.extend([(x, 0), (x + 400, 0), (x + 400 + lean, 300), (x, 300)])
  }

  centers.push((15_200, 0))
  expect rank(holes_at(centers), usual).map(found => found.outline.a) == [12, 4, 8, 0]
}

test "shifting, turning or reordering a survey changes no ranking" (
  spots: List<Spot>,
  max_skew: Skew,
  east: i32,
  north: i32,
) {
  records = survey_with(spots)
  limits = grid_limits(max_skew)
  expected = rank(site.locate(records), limits)
  shifted = records.map(hole => Record { ..hole, x: hole.x + east, y: hole.y + north })
  turned = records.map(hole => Record { ..hole, x: -hole.y, y: hole.x })
  for changed in [shifted, turned, records.reversed()] {
    expect rank(site.locate(changed), limits) == expected
  }
}

// The model tries every four holes in every order, and calls none of the search's code.
fn squared_length(a: Record, b: Record) -> Int { (a.x - b.x).pow(2) + (a.y - b.y).pow(2) }

fn double_area(a: Record, b: Record, c: Record) -> Int {
  a.x * (b.y - c.y) + b.x * (c.y - a.y) + c.x * (a.y - b.y)
}

// How far the angle at `b` is from meeting Pythagoras' theorem. It's negative if that's obtuse.
fn excess(a: Record, b: Record, c: Record) -> Int {
  squared_length(a, b) + squared_length(b, c) - squared_length(a, c)
}

fn is_wall_and_corner(a: Record, b: Record, c: Record, limits: Limits) -> Bool {
  limits.min_wall.pow(2) <= squared_length(a, b) <= limits.max_wall.pow(2)
    and double_area(a, b, c) > 0
    and 50 * excess(a, b, c).abs() <= limits.max_skew * double_area(a, b, c)
}

fn is_on_wall(a: Record, b: Record, post: Record, limits: Limits) -> Bool {
  excess(post, a, b) >= 0
    and excess(post, b, a) >= 0
    and double_area(a, b, post).pow(2) <= limits.max_offset.pow(2) * squared_length(a, b)
}

// The most posts that one period gives these corners, or none if no period suits all four.
fn most_posts(records: [Record], ring: [Record], limits: Limits) -> Int? {
  along = records.filter(
    post => [0, 1, 2, 3].any(i => is_on_wall(ring[i], ring[(i + 1) % 4], post, limits))
  )
  var counts = List<Int>()
  for left_out in ["early", "late"] {
    if ring.all(corner => corner.period != left_out) {
      counts.push(along.count(post => post.period != left_out))
    }
  }

  counts.max()
}

fn posts_by_corners(records: [Record], limits: Limits) -> Map<List<Text>, Int> {
  var model = Map<List<Text>, Int>()
  for a in records {
    for b in records {
      for c in records.filter(third => is_wall_and_corner(a, b, third, limits)) {
        for d in records.filter(fourth => is_wall_and_corner(b, c, fourth, limits)) {
          closes = is_wall_and_corner(c, d, a, limits) and is_wall_and_corner(d, a, b, limits)
          if closes and most_posts(records, [a, b, c, d], limits) is some(count) {
            model[[a.id, b.id, c.id, d.id].sorted()] = count
          }
        }
      }
    }
  }

  model
}

test "matches a search of every four holes" (spots: List<Spot>, max_skew: Skew) {
  records = survey_with(spots)
  holes = site.locate(records)
  ranked = rank(holes, grid_limits(max_skew))
  model = posts_by_corners(records, grid_limits(max_skew))
  expect ranked.size == model.size and ranked.size >= 3
  expect Map.of(
    ranked,
    found => (found.outline.corners().map(corner => holes[corner].id).sorted(), found.posts.size),
  ) == model
}
