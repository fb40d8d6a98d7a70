// Words the results for a terminal.
import printf
import ./candidates { Candidate }
import ./geometry { distance }
import ./limits { Limits }
import ./outlines { Outline, once_if }
import ./pairs
import ./phases
import ./ranking { is_sound }
import ./shortlist { Entry }
import ./site { Hole, Origin, Site }
import ./walls { are_in_order, is_on_wall }

type Meters = Decimal(2)
type CentimetersPerMeter = Decimal(1)

// How many candidates were found. `with_lost_corner` is none if those weren't looked for.
pub data Tally { found: Size, with_lost_corner: Size? = none }

pub fn Tally.of(ranked: [Candidate], lost_corners: Bool) -> Tally {
  damaged = ranked.count(found => found.outline.has_lost_corner())
  Tally { found: ranked.size, with_lost_corner: if lost_corners { damaged } else { none } }
}

pub fn write<E>(site: Site, limits: Limits, tally: Tally, listed: [Entry], print: fn(Str) fails E) {
  holes = site.holes
  print(headline(holes, tally, listed))
  for entry in listed {
    print("")
    print("#{entry.rank}  {summary(holes, entry.candidate)}{where_to_dig(site, entry.candidate)}")
    for row in rows_of(holes, limits, entry.candidate) { print("    {row.line(holes)}") }
  }

  if listed.size > 1 {
    write_conflicts(holes, listed, print)
    write_companions(holes, listed, print)
  }
}

// A long list has millions of pairs, so each is printed as it's found.
fn write_conflicts<E>(holes: [Hole], listed: [Entry], print: fn(Str) fails E) {
  print("")
  print("Pairs that overlap or compete for a hole")
  var has_conflicts = false
  for index, one in listed {
    for other in listed[index + 1..] {
      relation = pairs.relate(holes, one.candidate, other.candidate)
      if not relation.is_conflict() { continue }
      var reasons = List<Text>()
      if relation.overlap { reasons.push("overlap") }
      if not relation.shared_posts.is_empty() {
        reasons.push("compete for {names(holes, relation.shared_posts)}")
      }

      print("    #{one.rank} and #{other.rank} {reasons.join(" and ")}")
      has_conflicts = true
    }
  }

  if not has_conflicts { print("    none") }
}

fn write_companions<E>(holes: [Hole], listed: [Entry], print: fn(Str) fails E) {
  print("")
  print("Pairs that could have stood together")
  for one in listed {
    companions = listed.filter_map(other => {
      if pairs.could_stand_together(holes, one.candidate, other.candidate) {
        "#{other.rank}"
      } else {
        none
      }
    })

    print(
      "    #{one.rank} with {if companions.is_empty() { "none" } else { companions.join(", ") }}"
    )
  }
}

pub fn write_phases<E>(holes: [Hole], listed: [Entry], print: fn(Str) fails E) {
  if listed.is_empty() { return }
  print("")
  print("Phases of buildings that could have stood at one time")
  for index, phase in phases.group(holes, listed) {
    ranks = phase.members.map(member => "#{listed[member].rank}")
    print("    Phase {index + 1} ({period_name(phase.period(listed))}): {ranks.join(", ")}")
  }
}

pub fn headline(holes: [Hole], tally: Tally, listed: [Entry]) -> Text {
  var found = tally.found.with_noun("candidate")
  if tally.with_lost_corner is some(count) {
    found.add(" ({count.with_commas()} with a lost corner)")
  }

  "{found} among {holes.size.with_noun("hole")}, {listed.size.with_commas()} listed"
}

// One stray hole can give a building its period, so this says how many posts that rests on.
fn summary(holes: [Hole], candidate: Candidate) -> Text {
  dated = candidate.posts.count(post => holes[post].period is not none)
  evidence = if dated == 0 { "" } else { " ({dated.with_noun("dated post")})" }
  skew = CentimetersPerMeter.units(candidate.skew)
  "{candidate.posts.size} posts, {size_and_period(holes, candidate)}{evidence}, skew {skew} cm/m"
}

fn where_to_dig(site: Site, candidate: Candidate) -> Text {
  (x, y) = lost_corner_as_surveyed(site.holes, site.origin, candidate) else return ""
  ", lost corner at ({x}, {y})"
}

pub fn lost_corner_as_surveyed(
  holes: [Hole],
  origin: Origin,
  candidate: Candidate,
) -> (i128, i128)? {
  origin.as_surveyed(try candidate.outline.lost_corner(holes))
}

// The length and the width are each the mean of two opposite walls.
pub fn size_and_period(holes: [Hole], candidate: Candidate) -> Text {
  [a, b, c, d] = candidate.outline.centers(holes)
  one = (distance(a, b) + distance(c, d)) / 2
  other = (distance(b, c) + distance(d, a)) / 2
  period = period_name(candidate.period)
  "{Meters.units(max(one, other))} m by {Meters.units(min(one, other))} m, {period}"
}

fn period_name(period: Text?) -> Text { printf.replace_control_chars(period else "undated") }

// What one line of the report names: two corners, and the posts between them. A lost corner is
// none.
data Row { start: Size?, end: Size?, length: Int, between: List<Size> }

// A corner counts in the row that it starts, though it also ends the one before.
spec fn times_named(post: Size, rows: [Row]) -> Int {
  rows.sum(row => once_if(row.start == post) + row.between.count_of(post))
}

// A post that's near two walls goes with the first.
fn rows_of(holes: [Hole], limits: Limits, candidate: Candidate) -> List<Row> {
  spec corners = candidate.outline.corners()
  spec centers = candidate.outline.centers(holes)
  claim result.size == 4
  claim every at, row in result {
    row.start == corners[at] and row.end == corners[(at + 1) % 4]
  }

  claim every at, row in result { row.length == distance(centers[at], centers[(at + 1) % 4]) }
  claim every at, row in result {
    are_in_order(holes, centers[at], centers[(at + 1) % 4], row.between)
  }

  claim every at, row in result {
    every post: Size {
      belongs = is_on_wall(holes, limits, centers[at], centers[(at + 1) % 4], post)
        and not corners.has(post)
        and every above in 0..at {
          not is_on_wall(holes, limits, centers[above], centers[(above + 1) % 4], post)
        }

      row.between.count_of(post) == if belongs { candidate.posts.count_of(post) } else { 0 }
    }
  }

  all_walls = walls.of(holes, limits, candidate)
  prove every at in 0..4 {
    every post: Size {
      all_walls[at].posts.count_of(post)
        == if is_on_wall(holes, limits, centers[at], centers[(at + 1) % 4], post) {
          candidate.posts.count_of(post)
        } else {
          0
        }
    }
  }

  ends = candidate.outline.corners()
  var named = Set.of(ends.filter_map(corner => corner)), rows = List<Row>()
  for done, wall in all_walls {
    invariant rows.size == done
    invariant every post: Size {
      named.has(post) == (corners.has(post) or any at in 0..done { all_walls[at].posts.has(post) })
    }

    invariant every at, row in rows {
      row.start == corners[at]
        and row.end == corners[(at + 1) % 4]
        and row.length == distance(all_walls[at].start, all_walls[at].end)
        and are_in_order(holes, all_walls[at].start, all_walls[at].end, row.between)
    }

    // A row has those of its wall's posts that weren't named before it.
    invariant every at, row in rows {
      every post: Size {
        is_named = corners.has(post) or any above in 0..at { all_walls[above].posts.has(post) }
        row.between.count_of(post) == if is_named { 0 } else { all_walls[at].posts.count_of(post) }
      }
    }

    between = wall.posts.filter(post => not named.has(post))
    named.extend(between)
    length = distance(wall.start, wall.end)
    rows.push(Row { start: ends[done], end: ends[(done + 1) % 4], length, between })
  }

  rows
}

// For any candidate that the search can give, the rows name each of its posts once, and no other
// hole.
pub proof fn each_post_is_named_once(
  holes: [Hole],
  limits: Limits,
  candidate: Candidate,
  post: Size,
) {
  require is_sound(candidate, holes, limits)
  claim if rows_of(holes, limits, candidate) returns rows {
    times_named(post, rows) == once_if(candidate.posts.has(post))
  }

  Outline { a, b, c, d } = candidate.outline
  prove a != b and a != c and a != d and b != c and b != d and c != d
  prove candidate.posts.count_of(post) == once_if(candidate.posts.has(post))
  prove if candidate.posts.has(post) {
    [at_a, at_b, at_c, at_d] = candidate.outline.centers(holes)
    is_on_wall(holes, limits, at_a, at_b, post)
      or is_on_wall(holes, limits, at_b, at_c, post)
      or is_on_wall(holes, limits, at_c, at_d, post)
      or is_on_wall(holes, limits, at_d, at_a, post)
  }

  if rows_of(holes, limits, candidate) returns rows {
    prove rows == [rows[0], rows[1], rows[2], rows[3]]
    prove rows[0].start == a and rows[1].start == b and rows[2].start == c and rows[3].start == d
    prove candidate.outline.corners().has(post) == candidate.outline.has_corner(post)
    (first, second) = (rows[0].between.count_of(post), rows[1].between.count_of(post))
    (third, fourth) = (rows[2].between.count_of(post), rows[3].between.count_of(post))
    prove times_named(post, rows)
      == once_if(candidate.outline.has_corner(post)) + first + second + third + fourth
    prove first + second + third + fourth
      == once_if(candidate.posts.has(post) and not candidate.outline.has_corner(post))
  }
}

fn Row.line(self, holes: [Hole]) -> Text {
  ends = "{corner_name(holes, @start)} to {corner_name(holes, @end)} ({@length} cm)"
  if @between.is_empty() { ends } else { "{ends}: {names(holes, @between)}" }
}

fn corner_name(holes: [Hole], corner: Size?) -> Text {
  if corner is some(hole) { name(holes[hole]) } else { "lost corner" }
}

fn name(hole: Hole) -> Text { printf.replace_control_chars(hole.id) }

fn names(holes: [Hole], posts: [Size]) -> Text { posts.map(post => name(holes[post])).join(", ") }
