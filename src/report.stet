// Words the results for a terminal.
import printf
import ./candidates { Candidate }
import ./geometry { distance }
import ./limits { Limits }
import ./pairs
import ./phases
import ./rows { Row, rows_of }
import ./shortlist { Entry }
import ./site { Hole, Origin, Site }

type Meters = Decimal(2)
type CentimetersPerMeter = Decimal(1)

// How many candidates were found. `with_lost_corner` is none if those weren't looked for.
pub data Tally { found: Size, with_lost_corner: Size? = none }

pub fn Tally.of(ranked: [Candidate], lost_corners: Bool) -> Tally {
  damaged = ranked.count(found => found.outline.has_lost_corner())
  Tally { found: ranked.size, with_lost_corner: if lost_corners { damaged } else { none } }
}

pub fn write<E>(site: Site, limits: Limits, tally: Tally, listed: [Entry], print: fn(Str) fails E) {
  holes = site.holes
  print(headline(holes, tally, listed))
  for entry in listed {
    print("")
    print("#{entry.rank}  {summary(holes, entry.candidate)}{where_to_dig(site, entry.candidate)}")
    for row in rows_of(holes, limits, entry.candidate) { print("    {row_line(holes, row)}") }
  }

  if listed.size > 1 {
    write_conflicts(holes, listed, print)
    write_companions(holes, listed, print)
  }
}

// A long list has millions of pairs, so each is printed as it's found.
fn write_conflicts<E>(holes: [Hole], listed: [Entry], print: fn(Str) fails E) {
  print("")
  print("Pairs that overlap or compete for a hole")
  var has_conflicts = false
  for index, one in listed {
    for other in listed[index + 1..] {
      relation = pairs.relate(holes, one.candidate, other.candidate)
      if not relation.is_conflict() { continue }
      var reasons = List<Text>()
      if relation.overlap { reasons.push("overlap") }
      if not relation.shared_posts.is_empty() {
        reasons.push("compete for {names(holes, relation.shared_posts)}")
      }

      print("    #{one.rank} and #{other.rank} {reasons.join(" and ")}")
      has_conflicts = true
    }
  }

  if not has_conflicts { print("    none") }
}

fn write_companions<E>(holes: [Hole], listed: [Entry], print: fn(Str) fails E) {
  print("")
  print("Pairs that could have stood together")
  for one in listed {
    companions = listed.filter_map(other => {
      if pairs.could_stand_together(holes, one.candidate, other.candidate) {
        "#{other.rank}"
      } else {
        none
      }
    })

    print(
      "    #{one.rank} with {if companions.is_empty() { "none" } else { companions.join(", ") }}"
    )
  }
}

pub fn write_phases<E>(holes: [Hole], listed: [Entry], print: fn(Str) fails E) {
  if listed.is_empty() { return }
  print("")
  print("Phases of buildings that could have stood at one time")
  for index, phase in phases.group(holes, listed) {
    ranks = phase.members.map(member => "#{listed[member].rank}")
    print("    Phase {index + 1} ({period_name(phase.period(listed))}): {ranks.join(", ")}")
  }
}

pub fn headline(holes: [Hole], tally: Tally, listed: [Entry]) -> Text {
  var found = tally.found.with_noun("candidate")
  if tally.with_lost_corner is some(count) {
    found.add(" ({count.with_commas()} with a lost corner)")
  }

  "{found} among {holes.size.with_noun("hole")}, {listed.size.with_commas()} listed"
}

// One stray hole can give a building its period, so this says how many posts that rests on.
fn summary(holes: [Hole], candidate: Candidate) -> Text {
  dated = candidate.posts.count(post => holes[post].period is not none)
  evidence = if dated == 0 { "" } else { " ({dated.with_noun("dated post")})" }
  skew = CentimetersPerMeter.units(candidate.skew)
  "{candidate.posts.size} posts, {size_and_period(holes, candidate)}{evidence}, skew {skew} cm/m"
}

fn where_to_dig(site: Site, candidate: Candidate) -> Text {
  (x, y) = lost_corner_as_surveyed(site.holes, site.origin, candidate) else return ""
  ", lost corner at ({x}, {y})"
}

pub fn lost_corner_as_surveyed(
  holes: [Hole],
  origin: Origin,
  candidate: Candidate,
) -> (i128, i128)? {
  origin.as_surveyed(try candidate.outline.lost_corner(holes))
}

// The length and the width are each the mean of two opposite walls.
pub fn size_and_period(holes: [Hole], candidate: Candidate) -> Text {
  [a, b, c, d] = candidate.outline.centers(holes)
  one = (distance(a, b) + distance(c, d)) / 2
  other = (distance(b, c) + distance(d, a)) / 2
  period = period_name(candidate.period)
  "{Meters.units(max(one, other))} m by {Meters.units(min(one, other))} m, {period}"
}

fn period_name(period: Text?) -> Text { printf.replace_control_chars(period else "undated") }

fn row_line(holes: [Hole], row: Row) -> Text {
  ends = "{corner_name(holes, row.start)} to {corner_name(holes, row.end)} ({row.length} cm)"
  if row.between.is_empty() { ends } else { "{ends}: {names(holes, row.between)}" }
}

fn corner_name(holes: [Hole], corner: Size?) -> Text {
  if corner is some(hole) { name(holes[hole]) } else { "lost corner" }
}

fn name(hole: Hole) -> Text { printf.replace_control_chars(hole.id) }

fn names(holes: [Hole], posts: [Size]) -> Text { posts.map(post => name(holes[post])).join(", ") }
