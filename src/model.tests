// A slow, plain version of the program for tests to compare with. It works on the survey's own
// records, and calls none of the program's code.
import ./limits { Limits }
import ./survey { Record }

// The corners go counterclockwise from a lost one, or else from the one whose id sorts first. The
// posts are sorted by id.
pub data Building { corners: List<Record>, posts: List<Record>, period: Text?, skew: Int }

// No test gives a hole this id.
pub const lost_id = "lost corner"

fn Building.is_damaged(self) -> Bool { @corners[0].id == lost_id }

fn squared_length(a: Record, b: Record) -> Int { (a.x - b.x).pow(2) + (a.y - b.y).pow(2) }

fn double_area(a: Record, b: Record, c: Record) -> Int {
  Int(i128(a.x) * (b.y - c.y) + i128(b.x) * (c.y - a.y) + i128(c.x) * (a.y - b.y))
}

// How far the angle at `b` is from meeting Pythagoras' theorem. It's negative if that's obtuse.
fn excess(a: Record, b: Record, c: Record) -> Int {
  squared_length(a, b) + squared_length(b, c) - squared_length(a, c)
}

fn is_wall_and_corner(a: Record, b: Record, c: Record, limits: Limits) -> Bool {
  limits.min_wall.pow(2) <= squared_length(a, b) <= limits.max_wall.pow(2)
    and double_area(a, b, c) > 0
    and 50 * excess(a, b, c).abs() <= limits.max_skew * double_area(a, b, c)
}

fn is_on_wall(a: Record, b: Record, post: Record, limits: Limits) -> Bool {
  excess(post, a, b) >= 0
    and excess(post, b, a) >= 0
    and double_area(a, b, post).pow(2) <= limits.max_offset.pow(2) * squared_length(a, b)
}

// Counts up to the first number of millimeters per meter that the corner is within.
fn skew_at(a: Record, b: Record, c: Record) -> Int {
  (error, area) = (excess(a, b, c).abs(), double_area(a, b, c))
  var skew = 0
  while 500 * error > skew * area { skew += 1 }
  skew
}

// Tries no period, and then each in the order of their names. The first with the most posts wins.
fn best_reading(records: [Record], corners: [Record], limits: Limits) -> Building? {
  along = records.filter(
    post => [0, 1, 2, 3].any(i => is_on_wall(corners[i], corners[(i + 1) % 4], post, limits))
  )
  var skew = 0, periods: List<Text?> = [none], readings = List<Building>()
  for i in 0..4 {
    skew = max(skew, skew_at(corners[i], corners[(i + 1) % 4], corners[(i + 2) % 4]))
  }

  for period in records.filter_map(record => record.period).sorted() { periods.push_unique(period) }
  for period in periods {
    posts = along.filter(post => post.period is none or post.period == period)
    if corners.all(corner => corner.id == lost_id or posts.has(corner)) {
      readings.push(Building { corners, posts: posts.sorted_by(post => post.id[..]), period, skew })
    }
  }

  readings.first_where(one => readings.all(other => one.posts.size >= other.posts.size))
}

pub fn ids(records: [Record]) -> List<Text> { records.map(record => record.id) }

// Tries every four holes in every order.
fn whole_buildings(records: [Record], limits: Limits) -> List<Building> {
  var found = List<Building>()
  for a in records {
    for b in records {
      for c in records.filter(third => is_wall_and_corner(a, b, third, limits)) {
        for d in records.filter(fourth => is_wall_and_corner(b, c, fourth, limits)) {
          closes = is_wall_and_corner(c, d, a, limits) and is_wall_and_corner(d, a, b, limits)
          if not closes or ids([a, b, c, d]).sorted()[0] != a.id { continue }
          if best_reading(records, [a, b, c, d], limits) is some(building) { found.push(building) }
        }
      }
    }
  }

  found
}

// Tries every three holes in every order.
fn damaged_buildings(records: [Record], limits: Limits, whole: [Building]) -> List<Building> {
  var found = List<Building>()
  for b in records {
    for c in records {
      for d in records.filter(last => is_wall_and_corner(b, c, last, limits)) {
        lost = Record { id: lost_id, x: b.x + d.x - c.x, y: b.y + d.y - c.y }
        closes = is_wall_and_corner(c, d, lost, limits)
          and is_wall_and_corner(d, lost, b, limits)
          and is_wall_and_corner(lost, b, c, limits)
        if not closes { continue }
        building = best_reading(records, [lost, b, c, d], limits) else continue
        others = building.posts.filter(post => not [b, c, d].has(post))
        is_led_to = [b, d].all(end => others.any(post => is_on_wall(lost, end, post, limits)))
        is_vacant = records
          .filter(hole => squared_length(lost, hole) <= limits.max_offset.pow(2))
          .all(hole => Set.of([hole.period, building.period].filter_map(name => name)).size == 2)
        is_best = whole
          .filter(rival => [b, c, d].all(corner => rival.corners.has(corner)))
          .all(rival => rival.posts.size < building.posts.size)
        if is_led_to and is_vacant and is_best { found.push(building) }
      }
    }
  }

  found
}

pub fn rank(records: [Record], limits: Limits, lost_corners: Bool) -> List<Building> {
  var found = whole_buildings(records, limits)
  if lost_corners { found.append(damaged_buildings(records, limits, found)) }
  found.sorted_by(
    building => (-building.posts.size, building.is_damaged(), building.skew, ids(building.corners))
  )
}

fn Building.walls(self) -> List<(Record, Record)> {
  [0, 1, 2, 3].map(i => (@corners[i], @corners[(i + 1) % 4]))
}

// `excess(post, start, end)` is how far along the wall the post is, times twice the wall's length.
fn Building.posts_along(self, start: Record, end: Record, limits: Limits) -> List<Record> {
  @posts
    .filter(post => is_on_wall(start, end, post, limits))
    .sorted_by(post => excess(post, start, end))
}

// Whether some corner or post, short of its wall's end, has no other within `max_gap` ahead of it.
fn Building.has_gap(self, limits: Limits, max_gap: Int) -> Bool {
  @walls().any(((start, end)) => {
    marks = (@posts_along(start, end, limits) + [start, end]).map(post => excess(post, start, end))
    reach = (4 * max_gap.pow(2) * squared_length(start, end)).isqrt()
    marks.any(
      mark => mark < excess(end, start, end) and not marks.any(next => mark < next <= mark + reach)
    )
  })
}

pub data Choice { top: Int, distinct: Bool, max_gap: Int? }
pub data Listing { rank: Int, building: Building }

pub fn choose(ranked: [Building], limits: Limits, choice: Choice) -> List<Listing> {
  var listed = List<Listing>()
  for index, building in ranked {
    fresh = building.posts.count(post => listed.all(above => not above.building.posts.has(post)))
    if choice.distinct and fresh < building.posts.size - fresh { continue }
    if choice.max_gap is some(max_gap) and building.has_gap(limits, max_gap) { continue }
    listed.push(Listing { rank: index + 1, building })
  }

  listed.first_items(choice.top)
}

// The corners of the shared ground are where two walls' lines cross, outside no wall. That ground
// has an area unless they all lie on one wall.
fn overlap(one: Building, other: Building) -> Bool {
  walls = one.walls() + other.walls()
  var corners = List<List<Int>>()  // For each, how far it's inside each wall, to some scale.
  for (a, b) in walls {
    for (c, d) in walls {
      (of_c, of_d) = (double_area(a, b, d), -double_area(a, b, c))
      depths = walls.map(
        ((start, end)) => of_c * double_area(start, end, c) + of_d * double_area(start, end, d)
      )
      if of_c + of_d > 0 and depths.all(depth => depth >= 0) { corners.push(depths) }
    }
  }

  for wall in 0..walls.size {
    if corners.all(depths => depths[wall] == 0) { return false }
  }

  true
}

fn conflicts(one: Building, other: Building) -> List<Text> {
  var reasons = List<Text>()
  if overlap(one, other) { reasons.push("overlap") }
  shared = one.posts.filter(post => other.posts.has(post))
  if not shared.is_empty() { reasons.push("compete for {ids(shared).join(", ")}") }
  reasons
}

fn are_companions(one: Building, other: Building) -> Bool {
  periods = Set.of((one.posts + other.posts).filter_map(post => post.period))
  periods.size <= 1 and conflicts(one, other).is_empty()
}

fn length(start: Record, end: Record) -> Int {
  F64(squared_length(start, end)).sqrt().round().to_int() else panic("a wall is short")
}

fn Building.summary(self) -> Text {
  sides = @walls().map(((start, end)) => length(start, end))
  means = [(sides[0] + sides[2]) / 2, (sides[1] + sides[3]) / 2].sorted().reversed()
  size = means.map(cm => "{cm / 100}.{(cm % 100).zero_pad(2)} m").join(" by ")
  dated = @posts.count(post => post.period is not none).with_noun("dated post")
  period = if @period is some(name) { "{name} ({dated})" } else { "undated" }
  spot = if @is_damaged() { ", lost corner at ({@corners[0].x}, {@corners[0].y})" } else { "" }
  "{@posts.size} posts, {size}, {period}, skew {@skew / 10}.{@skew % 10} cm/m{spot}"
}

fn Building.wall_lines(self, limits: Limits) -> Text {
  var text = "", unnamed = @posts.filter(post => not @corners.has(post))
  for (start, end) in @walls() {
    between = @posts_along(start, end, limits).filter(post => unnamed.has(post))
    unnamed.retain(post => not between.has(post))
    text.add("    {start.id} to {end.id} ({length(start, end)} cm)")
    text.add(if between.is_empty() { "\n" } else { ": {ids(between).join(", ")}\n" })
  }

  text
}

fn pair_lines(listed: [Listing]) -> Text {
  var rivals = "", companions = ""
  for one in listed {
    for other in listed.filter(later => later.rank > one.rank) {
      reasons = conflicts(one.building, other.building).join(" and ")
      if reasons != "" { rivals.add("    #{one.rank} and #{other.rank} {reasons}\n") }
    }

    ranks = listed
      .filter(other => are_companions(one.building, other.building))
      .map(other => "#{other.rank}")
    companions.add(
      "    #{one.rank} with {if ranks.is_empty() { "none" } else { ranks.join(", ") }}\n"
    )
  }

  if rivals == "" { rivals = "    none\n" }
  "\nPairs that overlap or compete for a hole\n{rivals}"
    + "\nPairs that could have stood together\n{companions}"
}

// Fills one phase at a time, from those that are left. `asks_only_leader` is a simpler rule than
// the program's, which may give a phase two buildings that couldn't have stood together.
pub fn phases(listed: [Listing], asks_only_leader: Bool = false) -> List<List<Listing>> {
  var found = List<List<Listing>>(), left = copy listed
  while not left.is_empty() {
    var phase: List<Listing> = [left[0]]
    for next in left[1..] {
      asked = if asks_only_leader { phase[..1] } else { phase[..] }
      if asked.all(member => are_companions(member.building, next.building)) { phase.push(next) }
    }

    left.retain(listing => not phase.has(listing))
    found.push(phase)
  }

  found
}

pub fn could_all_stand(phase: [Listing]) -> Bool {
  phase.all(one => phase.all(other => one == other or are_companions(one.building, other.building)))
}

// What --phases adds.
pub fn phase_lines(found: [List<Listing>]) -> Text {
  var text = ""
  for index, phase in found {
    period = phase.filter_map(listing => listing.building.period).first() else "undated"
    ranks = phase.map(listing => "#{listing.rank}")
    text.add("    Phase {index + 1} ({period}): {ranks.join(", ")}\n")
  }

  if text == "" {
    ""
  } else {
    "\nPhases of buildings that could have stood at one time\n{text}"
  }
}

// All that the command prints without --phases.
pub fn report(
  records: [Record],
  limits: Limits,
  lost_corners: Bool,
  ranked: [Building],
  listed: [Listing],
) -> Text {
  var text = ranked.size.with_noun("candidate")
  if lost_corners {
    text.add(" ({ranked.count(found => found.is_damaged()).with_commas()} with a lost corner)")
  }

  text.add(" among {records.size} holes, {listed.size} listed\n")
  for listing in listed {
    text.add("\n#{listing.rank}  {listing.building.summary()}\n")
    text.add(listing.building.wall_lines(limits))
  }

  if listed.size > 1 { text.add(pair_lines(listed)) }
  text
}
