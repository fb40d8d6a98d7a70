// Sites that the tests of several modules use, and a plain search of one.
import random
import ./candidates { Candidate }
import ./geometry { Point }
import ./limits { Limits, Skew }
import ./outlines { Outline }
import ./ranking
import ./report { Tally }
import ./shortlist { Entry }
import ./site { Hole }
import ./survey { Record }

pub const usual = Limits { min_wall: 200, max_wall: 1000, max_skew: 10, max_offset: 20 }

pub fn holes_at(centers: [(Int, Int)]) -> List<Hole> {
  var holes = List<Hole>()
  for index, (x, y) in centers { holes.push(Hole { id: "h{index}", center: Point { x, y } }) }
  holes
}

// What the report and the plan are given.
pub data Search { tally: Tally, listed: List<Entry> }

pub fn search(
  holes: [Hole],
  limits: Limits = usual,
  lost_corners: Bool = false,
  top: Size = 10,
) -> Search {
  ranked = ranking.rank(holes, limits, lost_corners)
  listed = shortlist.choose(ranked, top, distinct: false, _ => true)
  Search { tally: Tally.of(ranked, lost_corners), listed }
}

// Huts of 4 m by 3 m, each given by its southwest corner and that corner's period. Each has the
// next four holes, counterclockwise from there, and one candidate.
pub fn huts_at(huts: [(Int, Int, Text?)]) -> (List<Hole>, List<Candidate>) {
  var centers = List<(Int, Int)>()
  for (x, y, _) in huts {
    centers.extend([(x, y), (x + 400, y), (x + 400, y + 300), (x, y + 300)])
  }

  var holes = holes_at(centers)
  for index, (_, _, period) in huts { holes[4 * index].period = period }
  gathered = List.filled_by(huts.size, index => {
    outline = Outline { a: 4 * index, b: 4 * index + 1, c: 4 * index + 2, d: 4 * index + 3 }
    candidates.gather(holes, usual, outline) else panic("a hut has one period")
  })

  (holes, gathered)
}

// Generated holes lie near the points of a small grid, so that they often make rectangles.
pub type GridLine = Int where 0 <= it <= 3
pub type Nudge = Int where -2 <= it <= 2
pub type Dating = undated | unsure | early | late
pub data Spot { column: GridLine, row: GridLine, east: Nudge, north: Nudge, dating: Dating }

// Two undated huts side by side, and up to ten more holes.
pub fn survey_with(spots: [Spot]) -> List<Record> {
  var records = List<Record>()
  for (x, y) in [(0, 0), (20, 0), (40, 0), (0, 40), (20, 40), (40, 40)] {
    records.push(Record { id: "h{records.size}", x, y })
  }

  for spot in spots.first_items(10) {
    records.push(Record {
      id: "h{records.size}",
      x: spot.column * 20 + spot.east,
      y: spot.row * 20 + spot.north,
      period: if spot.dating is :early | :late { spot.dating.name } else { none },
    })
  }

  records
}

pub fn grid_limits(max_skew: Skew) -> Limits {
  Limits { min_wall: 20, max_wall: 60, max_skew, max_offset: 2 }
}

// Holes near the points of a small grid, which may be turned.
pub fn random_survey(edit rng: random.Rng) -> List<Record> {
  (step_x, step_y) = [(20, 0), (16, 12), (-12, 16)][rng.below(3)]
  scatter = [1, 2, 5][rng.below(3)]
  periods: List<Text?> = [none, none, none, none, none, "Roman", "Saxon", "medieval"]
  var records = List<Record>()
  for number in 0..10 + rng.below(10) {
    (column, row) = (rng.below(6), rng.below(3))
    records.push(Record {
      id: "{number}",
      x: column * step_x - row * step_y + rng.below(scatter),
      y: column * step_y + row * step_x + rng.below(scatter),
      period: periods[rng.below(periods.size)],
    })
  }

  rng.shuffle(edit records)
  records
}

pub fn as_csv(records: [Record]) -> Text {
  rows = records.map(hole => "{hole.id},{hole.x},{hole.y},{hole.period else ""}\n")
  "id,x,y,period\n{rows.join("")}"
}
