import random
import unicode
import ../geometry { Point }
import ../limits { Limits }
import ../plan { plan_of, random_period }
import ../samples { Search, holes_at, search, usual }
import ./read_back { close_ups_in, key_and_captions, page_height }

// It may be a letter that could stand for another id, or be longer than a line.
fn random_id(edit rng: random.Rng) -> Text {
  pieces = ["A", "B", "7", "WW", "PH10", "TR4-", ": ", "e\u{301}", "柱穴"]
  most = [1, 2, 4, 30][rng.below(4)]
  List.filled_by(1 + rng.below(most), _ => pieces[rng.below(pieces.size)]).join("")
}

// Up to five buildings, far apart, each at any angle and with walls of any two of these lengths.
// Each corner is moved by up to `crooked` percent of a wall, and one may be lost.
fn random_buildings(edit rng: random.Rng, lengths: [F64], crooked: Int) -> List<Hole> {
  var holes = List<Hole>()
  for building in 0..1 + rng.below(5) {
    (length, width) = (lengths[rng.below(lengths.size)], lengths[rng.below(lengths.size)])
    angle = F64(rng.below(24) * 15 + rng.below(2) * rng.below(15)).to_radians()
    first = if rng.below(3) == 0 { [(100, 0), (0, 100)][..] } else { [(0, 0)][..] }
    period = random_period(edit rng)
    for (along, across) in first + [(100, 0), (100, 100), (0, 100)] {
      u = length * F64(along + rng.below(crooked + 1)) / 100.0
      v = width * F64(across + rng.below(crooked + 1)) / 100.0
      (x, y) = (u * angle.cos() - v * angle.sin(), u * angle.sin() + v * angle.cos())
      center = Point {
        x: building * 100_000 + x.to_int_clamped(-50_000, 50_000),
        y: y.to_int_clamped(-50_000, 50_000),
      }

      holes.push(Hole { id: random_id(edit rng), center, period })
    }
  }

  holes
}

// No small print leaves its column or the page, or runs into any other text or close-up.
fn check_small_print(svg: Str) {
  page_bottom = page_height(svg)
  panels = close_ups_in(svg)
  var taken = key_and_captions(svg).map(line => line.area)
  for panel in panels {
    for line in panel.at_corners + panel.below {
      expect panel.ground.left <= line.area.left and line.area.right <= panel.ground.left + 244.0
      expect panel.ground.top <= line.area.top and line.area.bottom <= page_bottom
      expect not taken.any(other => line.area.overlaps(other))
      expect panels.all(
        other => other.ground == panel.ground or not line.area.overlaps(other.ground)
      )
      taken.push(line.area)
    }
  }
}

// Each corner has a label beside it that gives its whole id, and no other corner is nearer to that
// label, unless the two corners are drawn almost on one spot. Returns the labels' ids and texts.
fn check_corner_labels(holes: [Hole], limits: Limits) -> List<(Text, Text)> {
  Search { tally, listed } = search(holes, limits, lost_corners: true)
  svg = plan.draw(holes, tally, listed)
  check_small_print(svg)
  var labeled = List<(Text, Text)>()
  panels = close_ups_in(svg)
  for index, entry in listed {
    panel = panels[index]
    expect panel.at_corners.size == 4
    for at, hole in entry.candidate.outline.corners() {
      (id, corner) = (hole.map(known => holes[known].id) else "lost", panel.corners[at])
      rivals = panel.corners.filter(other => other.distance_to(corner) > 20.0)
      label = panel.at_corners.first_where(label => {
        gap = label.area.distance_to(corner)
        panel.reading(label) == id
          and 0.0 < gap < 20.0
          and rivals.all(rival => label.area.distance_to(rival) > gap)
      })

      found = label else panic("no label gives the id {id} at its corner")
      labeled.push((id, found.text))
    }
  }

  labeled
}

test "a hall and a hut with long ids have each of them in full" {
  hall = [(0, 0), (1500, 0), (1500, 600), (0, 600)]
  var holes = holes_at(hall + [(3000, 2000), (3220, 2000), (3220, 2220), (3000, 2220)])
  for index in 0..holes.size { holes[index].id = "TR4-PH1023{index + 1}" }
  svg = plan_of(holes, Limits { ..usual, max_wall: 1500 }, top: 2)
  check_small_print(svg)
  ids = close_ups_in(svg).flat_map(panel => panel.at_corners.map(label => panel.reading(label)))
  expect ids.sorted() == holes.map(hole => hole.id)
}

test "each corner's id can be read beside it, for any ids, sizes, shapes and angles" (seed: u64) {
  var rng = random.new(seed)
  limits = Limits { min_wall: 0, max_wall: 20_000, max_skew: 100, max_offset: 0 }
  for crooked in [0, 10, 60] {
    holes = random_buildings(edit rng, [3.0, 60.0, 200.0, 500.0, 1500.0, 8000.0], crooked)
    _ = check_corner_labels(holes, limits)
  }
}

test "under the usual limits, lost and ids of up to four characters stay at their corners" (
  seed: u64,
) {
  var rng = random.new(seed)
  limits = Limits { min_wall: 200, max_wall: 1500, max_skew: 8, max_offset: 20 }
  for crooked in [0, 1, 5] {
    holes = random_buildings(edit rng, [202.0, 300.0, 700.0, 1498.0], crooked)
    for (id, text) in check_corner_labels(holes, limits) {
      expect text == id or id.char_count() > 4 or unicode.display_width(id) > 4
    }
  }
}

test "a label doesn't reach under the next corner of a narrow end" {
  var holes = holes_at([(155, 1020), (0, 858), (1509, 0), (1760, 100)])
  holes[1].id = "PH10"
  limits = Limits { min_wall: 0, max_wall: 2000, max_skew: 100, max_offset: 0 }
  expect check_corner_labels(holes, limits).size == 4
}

test "ids go below every caption in their row, since one in capitals may overrun its column" {
  hut = [(0, 0), (300, 0), (300, 400), (0, 400)]
  var holes = holes_at(hut + hut.map(((x, y)) => (x + 2000, y)))
  holes[0].period = "ROMANO-BRITISH, 2ND-3RD CENTURY OR LATER"
  holes[7].id = "WHF27-TR4-PH10231"
  svg = plan_of(holes)
  [note] = close_ups_in(svg).flat_map(panel => panel.below) else panic("one id is long")
  expect note.text == "A: WHF27-TR4-PH10231"
  expect key_and_captions(svg).all(line => line.area.bottom <= note.area.top)
}
