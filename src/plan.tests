import random
import ./geometry { Point }
import ./limits { Limits }
import ./plan/read_back {
  Area, boxes_below_site, crosses_in, floors_in, key_and_captions, page_height, writing_in,
}
import ./samples { holes_at, search, usual }

pub fn plan_of(
  holes: [Hole],
  limits: Limits = usual,
  lost_corners: Bool = false,
  top: Size = 10,
) -> Text {
  found = search(holes, limits, lost_corners, top)
  draw(holes, found.tally, found.listed)
}

// It may have many words, or one that's longer than a line.
pub fn random_period(edit rng: random.Rng) -> Text {
  pieces = ["Iron", "a", "Romano-British", "2b/3", "é", "e\u{301}", "弥生時代", "\u{a0}", "–"]
  (gap, most) = (["", " ", " ", "  "][rng.below(4)], [2, 8, 40][rng.below(3)])
  List.filled_by(1 + rng.below(most), _ => pieces[rng.below(pieces.size)]).join(gap)
}

// It's turned by the angle of `step`, and its only other posts are next to the remaining corners.
fn damaged_hall(step: (Int, Int)) -> List<Hole> {
  centers = [(120, 0), (120, 80), (0, 80), (119, 0), (0, 79)]
  holes_at(centers.map(((u, v)) => (u * step.0 - v * step.1, u * step.1 + v * step.0)))
}

test "each candidate is drawn on the site and in a close-up, with its rank" {
  svg = plan_of(holes_at([(0, 0), (300, 0), (600, 0), (0, 400), (300, 400), (600, 400)]))
  expect svg.count("<polygon") == 6
  for text in ["#1", "#2", "#3", "#1: 6 posts", "#2: 4 posts", "#3: 4 posts"] {
    expect svg.count(">{text}<") == 1
  }
}

test "north is up, and the scale bar agrees with the walls" {
  // The hut's 4 m take up 560 pixels, so a meter is 140.
  svg = plan_of(holes_at([(0, 0), (300, 0), (300, 400), (0, 400)]))
  expect svg.contains("290.0,654.0 710.0,654.0 710.0,94.0 290.0,94.0")
  expect svg.contains("M36.0 684.0 v6 H176.0") and svg.contains(">1 m<")
}

test "a site with no width or no holes can be drawn" {
  count = each(0..=3)
  svg = plan_of(holes_at([(0, 0), (0, 100_000_000), (0, -100_000_000)][..count]))
  expect svg.count("<circle") == count
  expect not svg.contains("NaN") and not svg.lower_ascii().contains("inf")
}

test "ids and periods can't add markup" {
  var holes = holes_at([(0, 0), (300, 0), (300, 400), (0, 400)])
  holes[0].id = "</title><script>"
  holes[0].period = "<script>"
  expect not plan_of(holes).contains("<script")
}

test "a long period name takes more lines in a caption and in the key" {
  var holes = holes_at([(0, 0), (300, 0), (300, 400), (0, 400)])
  holes[0].period = "Late Iron Age to early Roman"
  holes.push(Hole {
    id: "stray",
    center: Point { x: 150, y: 200 },
    period: "Middle Bronze Age, or perhaps a little later",
  })

  expect key_and_captions(plan_of(holes)).map(line => line.text) == [
    "Late Iron Age to early Roman",
    "Middle Bronze Age, or perhaps a",
    "little later",
    "undated",
    "#1: 4 posts",
    "4.00 m by 3.00 m, Late Iron Age to",
    "early Roman",
  ]
}

test "captions and the key say it all, in their own columns, and run into nothing" (seed: u64) {
  var rng = random.new(seed), holes = List<Hole>(), periods = List<Text>()
  for hut in 0..rng.below(11) {
    periods.push("{random_period(edit rng)}{hut}")
    for (x, y) in [(0, 0), (300, 0), (300, 400), (0, 400)] {
      center = Point { x: x + 2000 * hut, y }
      holes.push(Hole { id: "h{holes.size.zero_pad(2)}", center, period: periods[hut] })
    }
  }

  svg = plan_of(holes)
  lines = key_and_captions(svg)
  var words = periods.sorted().join("") + "undated"
  for hut, period in periods { words.add("#{hut + 1}: 4 posts 4.00 m by 3.00 m, {period}") }
  expect lines.map(line => line.text).join("").replace(" ", "") == words.replace(" ", "")

  page_bottom = page_height(svg)
  areas = lines.map(line => line.area) + boxes_below_site(svg)
  for index, area in areas {
    column_end = [264.0, 508.0, 752.0, 996.0].first_where(end => end > area.left) else 0.0
    expect area.right <= column_end and area.bottom <= page_bottom
    expect not areas[..index].any(other => area.overlaps(other))
  }
}

test "a lost corner is crossed and labeled, and its outline fits, however far past the holes" {
  holes = damaged_hall(each((5, 0), (4, 3), (-3, 4), (-4, -3), (3, -4)))
  svg = plan_of(holes, lost_corners: true, top: 1)
  [on_site, in_close_up] = floors_in(svg) else panic("a floor is drawn twice")
  [site_cross, _, close_up_cross] = crosses_in(svg) else panic("the key has a cross too")
  expect site_cross == on_site[0] and close_up_cross == in_close_up[0]

  ground = Area { left: 20.0, top: 64.0, right: 980.0, bottom: 704.0 }
  panel = boxes_below_site(svg).last() else panic("there's a close-up")
  expect on_site.all(corner => ground.has_room_at(corner))
  expect in_close_up.all(corner => panel.has_room_at(corner))

  [label] = writing_in(svg).filter(line => line.text == "lost") else panic("there's one label")
  expect panel.has_room_at(label.anchor)
  expect label.anchor.distance_to(close_up_cross) < 16.0
  expect svg.count("<circle") == 2 * holes.size
}

test "the key explains the cross just if one is drawn" {
  // The whole hut ranks first.
  hut = holes_at([(5000, 0), (5400, 0), (5400, 300), (5000, 300), (5100, 0)])
  top = each(0..=2)
  svg = plan_of(damaged_hall((5, 0)) + hut, lost_corners: true, top: top)
  key = key_and_captions(svg).filter(line => line.anchor.y == 724.0).map(line => line.text)
  expect key.join("; ") == if top == 2 { "undated; lost corner (a guess)" } else { "undated" }
  expect crosses_in(svg).size == if top == 2 { 3 } else { 0 }
}
