// Words the results for a terminal.
import printf
import ./candidates { Candidate }
import ./geometry { distance }
import ./limits { Limits }
import ./pairs
import ./shortlist { Entry }
import ./site { Hole }
import ./walls

type Meters = Decimal(2)
type CentimetersPerMeter = Decimal(1)

pub fn write<E>(
  holes: [Hole],
  limits: Limits,
  found: Size,
  listed: [Entry],
  print: fn(Str) fails E,
) {
  print(headline(holes, found, listed))
  for entry in listed {
    print("")
    print("#{entry.rank}  {summary(holes, entry.candidate)}")
    for wall in wall_lines(holes, limits, entry.candidate) { print("    {wall}") }
  }

  if listed.size > 1 {
    write_conflicts(holes, listed, print)
    write_companions(holes, listed, print)
  }
}

// A long list has millions of pairs, so each is printed as it's found.
fn write_conflicts<E>(holes: [Hole], listed: [Entry], print: fn(Str) fails E) {
  print("")
  print("Pairs that overlap or compete for a hole")
  var has_conflicts = false
  for index, one in listed {
    for other in listed[index + 1..] {
      relation = pairs.relate(holes, one.candidate, other.candidate)
      if not relation.is_conflict() { continue }
      var reasons = List<Text>()
      if relation.overlap { reasons.push("overlap") }
      if not relation.shared_posts.is_empty() {
        reasons.push("compete for {names(holes, relation.shared_posts)}")
      }

      print("    #{one.rank} and #{other.rank} {reasons.join(" and ")}")
      has_conflicts = true
    }
  }

  if not has_conflicts { print("    none") }
}

fn write_companions<E>(holes: [Hole], listed: [Entry], print: fn(Str) fails E) {
  print("")
  print("Pairs that could have stood together")
  for one in listed {
    companions = listed.filter_map(other => {
      if pairs.could_stand_together(holes, one.candidate, other.candidate) {
        "#{other.rank}"
      } else {
        none
      }
    })

    print(
      "    #{one.rank} with {if companions.is_empty() { "none" } else { companions.join(", ") }}"
    )
  }
}

pub fn headline(holes: [Hole], found: Size, listed: [Entry]) -> Text {
  "{found.with_noun("candidate")} among {holes.size.with_noun("hole")}, {listed.size.with_commas()} listed"
}

// One stray hole can give a building its period, so this says how many posts that rests on.
fn summary(holes: [Hole], candidate: Candidate) -> Text {
  dated = candidate.posts.count(post => holes[post].period is not none)
  evidence = if dated == 0 { "" } else { " ({dated.with_noun("dated post")})" }
  skew = CentimetersPerMeter.units(candidate.skew)
  "{candidate.posts.size} posts, {size_and_period(holes, candidate)}{evidence}, skew {skew} cm/m"
}

// The length and the width are each the mean of two opposite walls.
pub fn size_and_period(holes: [Hole], candidate: Candidate) -> Text {
  [a, b, c, d] = candidate.outline.centers(holes)
  one = (distance(a, b) + distance(c, d)) / 2
  other = (distance(b, c) + distance(d, a)) / 2
  period = printf.replace_control_chars(candidate.period else "undated")
  "{Meters.units(max(one, other))} m by {Meters.units(min(one, other))} m, {period}"
}

// Names the posts between each two corners, in order. One that's near two walls goes with the
// first.
fn wall_lines(holes: [Hole], limits: Limits, candidate: Candidate) -> List<Text> {
  var named = Set.of(candidate.outline.corners()), lines = List<Text>()
  for wall in walls.of(holes, limits, candidate) {
    (start, end) = (holes[wall.start], holes[wall.end])
    between = wall.posts.filter(post => not named.has(post))
    named.extend(between)
    ends = "{name(start)} to {name(end)} ({distance(start.center, end.center)} cm)"
    lines.push(if between.is_empty() { ends } else { "{ends}: {names(holes, between)}" })
  }

  lines
}

fn name(hole: Hole) -> Text { printf.replace_control_chars(hole.id) }

fn names(holes: [Hole], posts: [Size]) -> Text { posts.map(post => name(holes[post])).join(", ") }
