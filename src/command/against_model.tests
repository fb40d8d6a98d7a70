// Compares all that the command prints with the model's answer, on generated sites.
import random
import server/scenarios { CommandResult, read_file, run_command }
import ../limits { Limits }
import ../main { with_tool }
import ../model { Choice }
import ../plan/read_back { posts_drawn }
import ../samples { as_csv, random_survey }
import ../survey { Record }

fn command_line(limits: Limits, choice: Choice) -> Text {
  var line = "- --min-wall {limits.min_wall} --max-wall {limits.max_wall}"
  line.add(" --max-skew {limits.max_skew} --max-offset {limits.max_offset} --top {choice.top}")
  if choice.distinct { line.add(" --distinct") }
  if choice.max_gap is some(max_gap) { line.add(" --max-gap {max_gap}") }
  line
}

// Up to seven huts, which are spread widely enough for several to have stood at once.
fn random_hamlet(edit rng: random.Rng) -> List<Record> {
  periods: List<Text?> = [none, none, none, "Roman", "Saxon"]
  var records = List<Record>()
  for _ in 0..2 + rng.below(6) {
    (west, south) = (rng.below(12) * 15, rng.below(3) * 13)
    period = periods[rng.below(periods.size)]
    for (x, y) in [(0, 0), (30, 0), (30, 20), (0, 20)] {
      records.push(Record { id: "{records.size}", x: west + x, y: south + y, period })
    }
  }

  records
}

test "prints the model's report and draws its posts, for any options and origin" (seed: u64)
    with scenarios {
  var rng = random.new(seed)
  (east, north) = (rng.below(1 << 62) - (1 << 61), rng.below(1 << 62) - (1 << 61))
  records =
    random_survey(edit rng).map(hole => Record { ..hole, x: hole.x + east, y: hole.y + north })
  limits = Limits {
    min_wall: [0, 15, 20][rng.below(3)],
    max_wall: [30, 40, 60, 100][rng.below(4)],
    max_skew: [0, 5, 10, 25, 50, 100][rng.below(6)],
    max_offset: [0, 1, 2, 4, 20][rng.below(5)],
  }

  gaps: List<Int?> = [none, none, 20, 21, 40]
  choice = Choice { top: rng.below(16), distinct: rng.below(2) == 0, max_gap: gaps[rng.below(5)] }
  with_tool(() => {
    for (option, lost_corners) in [("", false), ("--lost-corners", true)] {
      ranked = model.rank(records, limits, lost_corners)
      listed = model.choose(ranked, limits, choice)
      stdout = model.report(records, limits, lost_corners, ranked, listed)
      command = "{command_line(limits, choice)} {option}"
      expect run_command("{command} --plan site.svg", input: as_csv(records))
        == CommandResult { stdout }
      expect read_file("site.svg") is some(svg)
        and posts_drawn(svg) == listed.flat_map(listing => model.ids(listing.building.posts))
      expect run_command("{command} --phases --plan phased.svg", input: as_csv(records))
        == CommandResult { stdout: stdout + model.phase_lines(model.phases(listed)) }
      expect read_file("phased.svg") == read_file("site.svg")
    }
  })
}

test "phases go by their leaders alone, unless that would put rivals in one" (seed: u64)
    with scenarios {
  var rng = random.new(seed)
  records = random_hamlet(edit rng)
  limits = Limits { min_wall: 20, max_wall: 30, max_skew: 0, max_offset: 1 }
  choice = Choice { top: 12, distinct: rng.below(2) == 0, max_gap: none }
  ranked = model.rank(records, limits, lost_corners: false)
  listed = model.choose(ranked, limits, choice)
  (expected, by_leaders) = (model.phases(listed), model.phases(listed, asks_only_leader: true))
  expect expected.all(phase => model.could_all_stand(phase))
  expect (expected == by_leaders) == by_leaders.all(phase => model.could_all_stand(phase))

  stdout = model.report(records, limits, false, ranked, listed) + model.phase_lines(expected)
  with_tool(() => {
    expect run_command("{command_line(limits, choice)} --phases", input: as_csv(records))
      == CommandResult { stdout }
  })
}
