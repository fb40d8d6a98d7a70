// A slow, plain version of the program for tests to compare with. It works on the survey's own
// records, and calls none of the program's code.
import ./limits { Limits }
import ./survey { Record }

// The corners go counterclockwise from the one whose id sorts first. The posts are sorted by id.
pub data Building { corners: List<Record>, posts: List<Record>, period: Text?, skew: Int }

fn squared_length(a: Record, b: Record) -> Int { (a.x - b.x).pow(2) + (a.y - b.y).pow(2) }

fn double_area(a: Record, b: Record, c: Record) -> Int {
  a.x * (b.y - c.y) + b.x * (c.y - a.y) + c.x * (a.y - b.y)
}

// How far the angle at `b` is from meeting Pythagoras' theorem. It's negative if that's obtuse.
fn excess(a: Record, b: Record, c: Record) -> Int {
  squared_length(a, b) + squared_length(b, c) - squared_length(a, c)
}

fn is_wall_and_corner(a: Record, b: Record, c: Record, limits: Limits) -> Bool {
  limits.min_wall.pow(2) <= squared_length(a, b) <= limits.max_wall.pow(2)
    and double_area(a, b, c) > 0
    and 50 * excess(a, b, c).abs() <= limits.max_skew * double_area(a, b, c)
}

fn is_on_wall(a: Record, b: Record, post: Record, limits: Limits) -> Bool {
  excess(post, a, b) >= 0
    and excess(post, b, a) >= 0
    and double_area(a, b, post).pow(2) <= limits.max_offset.pow(2) * squared_length(a, b)
}

// Counts up to the first number of millimeters per meter that the corner is within.
fn skew_at(a: Record, b: Record, c: Record) -> Int {
  (error, area) = (excess(a, b, c).abs(), double_area(a, b, c))
  var skew = 0
  while 500 * error > skew * area { skew += 1 }
  skew
}

// Tries no period, and then each in the order of their names. The first with the most posts wins.
fn best_reading(records: [Record], corners: [Record], limits: Limits) -> Building? {
  along = records.filter(
    post => [0, 1, 2, 3].any(i => is_on_wall(corners[i], corners[(i + 1) % 4], post, limits))
  )
  var skew = 0, periods: List<Text?> = [none], readings = List<Building>()
  for i in 0..4 {
    skew = max(skew, skew_at(corners[i], corners[(i + 1) % 4], corners[(i + 2) % 4]))
  }

  for period in records.filter_map(record => record.period).sorted() { periods.push_unique(period) }
  for period in periods {
    posts = along.filter(post => post.period is none or post.period == period)
    if corners.all(corner => posts.has(corner)) {
      readings.push(Building { corners, posts: posts.sorted_by(post => post.id[..]), period, skew })
    }
  }

  readings.first_where(one => readings.all(other => one.posts.size >= other.posts.size))
}

pub fn ids(records: [Record]) -> List<Text> { records.map(record => record.id) }

// Tries every four holes in every order.
pub fn rank(records: [Record], limits: Limits) -> List<Building> {
  var found = List<Building>()
  for a in records {
    for b in records {
      for c in records.filter(third => is_wall_and_corner(a, b, third, limits)) {
        for d in records.filter(fourth => is_wall_and_corner(b, c, fourth, limits)) {
          closes = is_wall_and_corner(c, d, a, limits) and is_wall_and_corner(d, a, b, limits)
          if not closes or ids([a, b, c, d]).sorted()[0] != a.id { continue }
          if best_reading(records, [a, b, c, d], limits) is some(building) { found.push(building) }
        }
      }
    }
  }

  found.sorted_by(building => (-building.posts.size, building.skew, ids(building.corners)))
}
