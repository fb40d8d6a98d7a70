import random
import unicode
import ./geometry { Point }
import ./limits { Limits }
import ./plan/read_back {
  Area, boxes_below_site, close_ups_in, crosses_in, floors_in, key_and_captions, page_height,
  writing_in,
}
import ./samples { Search, holes_at, search, usual }

fn plan_of(
  holes: [Hole],
  limits: Limits = usual,
  lost_corners: Bool = false,
  top: Size = 10,
) -> Text {
  found = search(holes, limits, lost_corners, top)
  draw(holes, found.tally, found.listed)
}

test "each candidate is drawn on the site and in a close-up, with its rank" {
  svg = plan_of(holes_at([(0, 0), (300, 0), (600, 0), (0, 400), (300, 400), (600, 400)]))
  expect svg.count("<polygon") == 6
  for text in ["#1", "#2", "#3", "#1: 6 posts", "#2: 4 posts", "#3: 4 posts"] {
    expect svg.count(">{text}<") == 1
  }
}

test "north is up, and the scale bar agrees with the walls" {
  // The hut's 4 m take up 560 pixels, so a meter is 140.
  svg = plan_of(holes_at([(0, 0), (300, 0), (300, 400), (0, 400)]))
  expect svg.contains("290.0,654.0 710.0,654.0 710.0,94.0 290.0,94.0")
  expect svg.contains("M36.0 684.0 v6 H176.0") and svg.contains(">1 m<")
}

test "a site with no width or no holes can be drawn" {
  count = each(0..=3)
  svg = plan_of(holes_at([(0, 0), (0, 100_000_000), (0, -100_000_000)][..count]))
  expect svg.count("<circle") == count
  expect not svg.contains("NaN") and not svg.lower_ascii().contains("inf")
}

test "ids and periods can't add markup" {
  var holes = holes_at([(0, 0), (300, 0), (300, 400), (0, 400)])
  holes[0].id = "</title><script>"
  holes[0].period = "<script>"
  expect not plan_of(holes).contains("<script")
}

test "a long period name takes more lines in a caption and in the key" {
  var holes = holes_at([(0, 0), (300, 0), (300, 400), (0, 400)])
  holes[0].period = "Late Iron Age to early Roman"
  holes.push(Hole {
    id: "stray",
    center: Point { x: 150, y: 200 },
    period: "Middle Bronze Age, or perhaps a little later",
  })

  expect key_and_captions(plan_of(holes)).map(line => line.text) == [
    "Late Iron Age to early Roman",
    "Middle Bronze Age, or perhaps a",
    "little later",
    "undated",
    "#1: 4 posts",
    "4.00 m by 3.00 m, Late Iron Age to",
    "early Roman",
  ]
}

// It may have many words, or one that's longer than a line.
fn random_period(edit rng: random.Rng) -> Text {
  pieces = ["Iron", "a", "Romano-British", "2b/3", "é", "e\u{301}", "弥生時代", "\u{a0}", "–"]
  (gap, most) = (["", " ", " ", "  "][rng.below(4)], [2, 8, 40][rng.below(3)])
  List.filled_by(1 + rng.below(most), _ => pieces[rng.below(pieces.size)]).join(gap)
}

test "captions and the key say it all, in their own columns, and run into nothing" (seed: u64) {
  var rng = random.new(seed), holes = List<Hole>(), periods = List<Text>()
  for hut in 0..rng.below(11) {
    periods.push("{random_period(edit rng)}{hut}")
    for (x, y) in [(0, 0), (300, 0), (300, 400), (0, 400)] {
      center = Point { x: x + 2000 * hut, y }
      holes.push(Hole { id: "h{holes.size.zero_pad(2)}", center, period: periods[hut] })
    }
  }

  svg = plan_of(holes)
  lines = key_and_captions(svg)
  var words = periods.sorted().join("") + "undated"
  for hut, period in periods { words.add("#{hut + 1}: 4 posts 4.00 m by 3.00 m, {period}") }
  expect lines.map(line => line.text).join("").replace(" ", "") == words.replace(" ", "")

  page_bottom = page_height(svg)
  areas = lines.map(line => line.area) + boxes_below_site(svg)
  for index, area in areas {
    column_end = [264.0, 508.0, 752.0, 996.0].first_where(end => end > area.left) else 0.0
    expect area.right <= column_end and area.bottom <= page_bottom
    expect not areas[..index].any(other => area.overlaps(other))
  }
}

// It's turned by the angle of `step`, and its only other posts are next to the remaining corners.
fn damaged_hall(step: (Int, Int)) -> List<Hole> {
  centers = [(120, 0), (120, 80), (0, 80), (119, 0), (0, 79)]
  holes_at(centers.map(((u, v)) => (u * step.0 - v * step.1, u * step.1 + v * step.0)))
}

test "a lost corner is crossed and labeled, and its outline fits, however far past the holes" {
  holes = damaged_hall(each((5, 0), (4, 3), (-3, 4), (-4, -3), (3, -4)))
  svg = plan_of(holes, lost_corners: true, top: 1)
  [on_site, in_close_up] = floors_in(svg) else panic("a floor is drawn twice")
  [site_cross, _, close_up_cross] = crosses_in(svg) else panic("the key has a cross too")
  expect site_cross == on_site[0] and close_up_cross == in_close_up[0]

  ground = Area { left: 20.0, top: 64.0, right: 980.0, bottom: 704.0 }
  panel = boxes_below_site(svg).last() else panic("there's a close-up")
  expect on_site.all(corner => ground.has_room_at(corner))
  expect in_close_up.all(corner => panel.has_room_at(corner))

  [label] = writing_in(svg).filter(line => line.text == "lost") else panic("there's one label")
  expect panel.has_room_at(label.anchor)
  expect label.anchor.distance_to(close_up_cross) < 16.0
  expect svg.count("<circle") == 2 * holes.size
}

test "the key explains the cross just if one is drawn" {
  // The whole hut ranks first.
  hut = holes_at([(5000, 0), (5400, 0), (5400, 300), (5000, 300), (5100, 0)])
  top = each(0..=2)
  svg = plan_of(damaged_hall((5, 0)) + hut, lost_corners: true, top: top)
  key = key_and_captions(svg).filter(line => line.anchor.y == 724.0).map(line => line.text)
  expect key.join("; ") == if top == 2 { "undated; lost corner (a guess)" } else { "undated" }
  expect crosses_in(svg).size == if top == 2 { 3 } else { 0 }
}

// No small print leaves its column or the page, or runs into any other text or close-up.
fn check_small_print(svg: Str) {
  page_bottom = page_height(svg)
  panels = close_ups_in(svg)
  var taken = key_and_captions(svg).map(line => line.area)
  for panel in panels {
    for line in panel.at_corners + panel.below {
      expect panel.ground.left <= line.area.left and line.area.right <= panel.ground.left + 244.0
      expect panel.ground.top <= line.area.top and line.area.bottom <= page_bottom
      expect not taken.any(other => line.area.overlaps(other))
      expect panels.all(
        other => other.ground == panel.ground or not line.area.overlaps(other.ground)
      )
      taken.push(line.area)
    }
  }
}

test "a hall and a hut with long ids have each of them in full" {
  hall = [(0, 0), (1500, 0), (1500, 600), (0, 600)]
  var holes = holes_at(hall + [(3000, 2000), (3220, 2000), (3220, 2220), (3000, 2220)])
  for index in 0..holes.size { holes[index].id = "TR4-PH1023{index + 1}" }
  svg = plan_of(holes, Limits { ..usual, max_wall: 1500 }, top: 2)
  check_small_print(svg)
  ids = close_ups_in(svg).flat_map(panel => panel.at_corners.map(label => panel.reading(label)))
  expect ids.sorted() == holes.map(hole => hole.id)
}

// It may be a letter that could stand for another id, or be longer than a line.
fn random_id(edit rng: random.Rng) -> Text {
  pieces = ["A", "B", "7", "WW", "PH10", "TR4-", ": ", "e\u{301}", "柱穴"]
  most = [1, 2, 4, 30][rng.below(4)]
  List.filled_by(1 + rng.below(most), _ => pieces[rng.below(pieces.size)]).join("")
}

// Up to five buildings, far apart, each at any angle and with walls of any two of these lengths.
// Each corner is moved by up to `crooked` percent of a wall, and one may be lost.
fn random_buildings(edit rng: random.Rng, lengths: [F64], crooked: Int) -> List<Hole> {
  var holes = List<Hole>()
  for building in 0..1 + rng.below(5) {
    (length, width) = (lengths[rng.below(lengths.size)], lengths[rng.below(lengths.size)])
    angle = F64(rng.below(24) * 15 + rng.below(2) * rng.below(15)).to_radians()
    first = if rng.below(3) == 0 { [(100, 0), (0, 100)][..] } else { [(0, 0)][..] }
    period = random_period(edit rng)
    for (along, across) in first + [(100, 0), (100, 100), (0, 100)] {
      u = length * F64(along + rng.below(crooked + 1)) / 100.0
      v = width * F64(across + rng.below(crooked + 1)) / 100.0
      (x, y) = (u * angle.cos() - v * angle.sin(), u * angle.sin() + v * angle.cos())
      center = Point {
        x: building * 100_000 + x.to_int_clamped(-50_000, 50_000),
        y: y.to_int_clamped(-50_000, 50_000),
      }

      holes.push(Hole { id: random_id(edit rng), center, period })
    }
  }

  holes
}

// Each corner has a label beside it that gives its whole id, and no other corner is nearer to that
// label, unless the two corners are drawn almost on one spot. Returns the labels' ids and texts.
fn check_corner_labels(holes: [Hole], limits: Limits) -> List<(Text, Text)> {
  Search { tally, listed } = search(holes, limits, lost_corners: true)
  svg = draw(holes, tally, listed)
  check_small_print(svg)
  var labeled = List<(Text, Text)>()
  panels = close_ups_in(svg)
  for index, entry in listed {
    panel = panels[index]
    expect panel.at_corners.size == 4
    for at, hole in entry.candidate.outline.corners() {
      (id, corner) = (hole.map(known => holes[known].id) else "lost", panel.corners[at])
      rivals = panel.corners.filter(other => other.distance_to(corner) > 20.0)
      label = panel.at_corners.first_where(label => {
        gap = label.area.distance_to(corner)
        panel.reading(label) == id
          and 0.0 < gap < 20.0
          and rivals.all(rival => label.area.distance_to(rival) > gap)
      })

      found = label else panic("no label gives the id {id} at its corner")
      labeled.push((id, found.text))
    }
  }

  labeled
}

test "each corner's id can be read beside it, for any ids, sizes, shapes and angles" (seed: u64) {
  var rng = random.new(seed)
  limits = Limits { min_wall: 0, max_wall: 20_000, max_skew: 100, max_offset: 0 }
  for crooked in [0, 10, 60] {
    holes = random_buildings(edit rng, [3.0, 60.0, 200.0, 500.0, 1500.0, 8000.0], crooked)
    _ = check_corner_labels(holes, limits)
  }
}

test "under the usual limits, lost and ids of up to four characters stay at their corners" (
  seed: u64,
) {
  var rng = random.new(seed)
  limits = Limits { min_wall: 200, max_wall: 1500, max_skew: 8, max_offset: 20 }
  for crooked in [0, 1, 5] {
    holes = random_buildings(edit rng, [202.0, 300.0, 700.0, 1498.0], crooked)
    for (id, text) in check_corner_labels(holes, limits) {
      expect text == id or id.char_count() > 4 or unicode.display_width(id) > 4
    }
  }
}

test "a label doesn't reach under the next corner of a narrow end" {
  var holes = holes_at([(155, 1020), (0, 858), (1509, 0), (1760, 100)])
  holes[1].id = "PH10"
  limits = Limits { min_wall: 0, max_wall: 2000, max_skew: 100, max_offset: 0 }
  expect check_corner_labels(holes, limits).size == 4
}

test "ids go below every caption in their row, since one in capitals may overrun its column" {
  hut = [(0, 0), (300, 0), (300, 400), (0, 400)]
  var holes = holes_at(hut + hut.map(((x, y)) => (x + 2000, y)))
  holes[0].period = "ROMANO-BRITISH, 2ND-3RD CENTURY OR LATER"
  holes[7].id = "WHF27-TR4-PH10231"
  svg = plan_of(holes)
  [note] = close_ups_in(svg).flat_map(panel => panel.below) else panic("one id is long")
  expect note.text == "A: WHF27-TR4-PH10231"
  expect key_and_captions(svg).all(line => line.area.bottom <= note.area.top)
}
