// Turns a survey into holes that don't depend on where its grid has its origin.
import ./geometry { Point, max_distance }
import ./survey { Record }

pub data Hole { id: Text, center: Point, period: Text? = none }
  where is_in_range(center.x) and is_in_range(center.y)

fn is_in_range(distance: i128) -> Bool { -max_distance <= distance <= max_distance }

// Where the holes are measured from, in the survey's own coordinates.
pub data Origin { x: Int, y: Int }

pub data Site { holes: List<Hole>, origin: Origin }

pub data TooFar { id: Text, first_id: Text }

pub TooFar is Shown {
  fn text(self) -> LogLine { "hole {@id} is more than 1,000 km from hole {@first_id}" }
}

// The hole has the record's id and period, and lies where the record does, as seen from `first`.
pub spec fn Hole.stands_for(self, record: Record, first: Record) -> Bool {
  @id == record.id
    and @period == record.period
    and @center.x == record.x - first.x
    and @center.y == record.y - first.y
}

spec fn is_within_1000_km(record: Record, first: Record) -> Bool {
  (record.x - first.x).abs() <= 1000 * 1000 * 100
    and (record.y - first.y).abs() <= 1000 * 1000 * 100
}

// Measures each hole from the first, so that even a national grid gives small numbers. The holes
// are sorted by id, so that the order of the survey's rows breaks no tie.
pub fn locate(records: [Record]) -> List<Hole> {
  claim succeeds == every record in records { is_within_1000_km(record, records[0]) }

  // No hole is lost, made up, repeated, renamed, redated or moved among the others.
  claim if succeeds {
    every record in records {
      any hole in result { hole.stands_for(record, records[0]) }
    }
  }

  claim if succeeds {
    every hole: Hole {
      result.count_of(hole) == records.count(record => hole.stands_for(record, records[0]))
    }
  }

  claim if succeeds {
    every id: Text {
      result.count(hole => hole.id == id) == records.count(record => record.id == id)
    }
  }

  claim if succeeds {
    every later in 0..result.size {
      every earlier in 0..later { result[earlier].id <= result[later].id }
    }
  }

  from_first(records).sorted_by(hole => hole.id[..])
}

pub fn origin_of(records: [Record]) -> Origin {
  first = records.first() else return Origin { x: 0, y: 0 }
  Origin { x: first.x, y: first.y }
}

// A lost corner may lie past the largest coordinate that a survey can give.
pub fn Origin.as_surveyed(self, point: Point) -> (i128, i128) {
  (i128(@x) + point.x, i128(@y) + point.y)
}

fn from_first(records: [Record]) -> List<Hole> {
  claim if succeeds {
    every id: Text {
      result.count(hole => hole.id == id) == records.count(record => record.id == id)
    }
  }

  records.map(record => measure(record, records[0]))
}

fn measure(record: Record, first: Record) -> Hole {
  (x, y) = (i128(record.x) - first.x, i128(record.y) - first.y)
  if not (is_in_range(x) and is_in_range(y)) { fail TooFar { id: record.id, first_id: first.id } }
  Hole { id: record.id, center: Point { x: Int(x), y: Int(y) }, period: record.period }
}

pub spec fn is_shifted(records: [Record], shifted: [Record], east: i128, north: i128) -> Bool {
  shifted.size == records.size and every i, record in records {
    shifted[i].id == record.id
      and shifted[i].period == record.period
      and shifted[i].x == record.x + east
      and shifted[i].y == record.y + north
  }
}

// The search sees only these holes, so a shift can change nothing that it finds.
pub proof fn origin_is_ignored(records: [Record], shifted: [Record], east: i128, north: i128) {
  require is_shifted(records, shifted, east, north)
  claim if locate(records) returns holes { locate(shifted) == holes }
}
