import random
import unicode
import ./ranking
import ./samples { holes_at, usual }

fn plan_of(holes: [Hole]) -> Text {
  ranked = ranking.rank(holes, usual)
  draw(
    holes,
    Tally { found: ranked.size },
    shortlist.choose(ranked, 10, distinct: false, _ => true),
  )
}

test "each candidate is drawn on the site and in a close-up, with its rank" {
  svg = plan_of(holes_at([(0, 0), (300, 0), (600, 0), (0, 400), (300, 400), (600, 400)]))
  expect svg.count("<polygon") == 6
  for label in ["#1", "#2", "#3", "#1: 6 posts", "#2: 4 posts", "#3: 4 posts"] {
    expect svg.count(">{label}<") == 1
  }
}

test "north is up, and the scale bar agrees with the walls" {
  // The hut's 4 m take up 560 pixels, so a meter is 140.
  svg = plan_of(holes_at([(0, 0), (300, 0), (300, 400), (0, 400)]))
  expect svg.contains("290.0,654.0 710.0,654.0 710.0,94.0 290.0,94.0")
  expect svg.contains("M36.0 684.0 v6 H176.0") and svg.contains(">1 m<")
}

test "a site with no width or no holes can be drawn" {
  count = each(0..=3)
  svg = plan_of(holes_at([(0, 0), (0, 100_000_000), (0, -100_000_000)][..count]))
  expect svg.count("<circle") == count
  expect not svg.contains("NaN") and not svg.lower_ascii().contains("inf")
}

test "ids and periods can't add markup" {
  var holes = holes_at([(0, 0), (300, 0), (300, 400), (0, 400)])
  holes[0].id = "</title><script>"
  holes[0].period = "<script>"
  expect not plan_of(holes).contains("<script")
}

test "two labels on the same floor keep apart" {
  corners = [(0.0, 0.0), (200.0, 0.0), (200.0, 100.0), (0.0, 100.0)].map(((x, y)) => Pixel { x, y })
  first = label_spot(corners, [])
  expect first == Pixel { x: 100.0, y: 50.0 }
  expect label_spot(corners, [first]) == Pixel { x: 30.0, y: 15.0 }
}

// A line of text below the site, whose baseline starts at x and y.
data Label { x: F64, y: F64, text: Text }

fn number_of(name: Str, attributes: Str) -> F64 {
  plain = attributes.replace("'", "\"")
  rest = plain.cut_text(" {name}=\"").1 else panic("there's no {name} in {attributes}")
  rest.cut('"').0.to_float() else panic("{name} isn't a number in {attributes}")
}

fn labels_below_site(svg: Str) -> List<Label> {
  svg.lines().filter_map(line => {
    element = try line.cut_text("<text").1
    (attributes, some(content)) = element.cut('>') else panic("a tag is on one line")
    (x, y) = (number_of("x", attributes), number_of("y", attributes))
    is_corner_id = attributes.contains("text-anchor")
    if y < 704.0 or is_corner_id { none } else { Label { x, y, text: content.cut('<').0 } }
  })
}

test "a long period name takes more lines in a caption and in the key" {
  var holes = holes_at([(0, 0), (300, 0), (300, 400), (0, 400)])
  holes[0].period = "Late Iron Age to early Roman"
  holes.push(Hole {
    id: "stray",
    center: Point { x: 150, y: 200 },
    period: "Middle Bronze Age, or perhaps a little later",
  })

  expect labels_below_site(plan_of(holes)).map(label => label.text) == [
    "Late Iron Age to early Roman",
    "Middle Bronze Age, or perhaps a",
    "little later",
    "undated",
    "#1: 4 posts",
    "4.00 m by 3.00 m, Late Iron Age to",
    "early Roman",
  ]
}

data Area { left: F64, top: F64, right: F64, bottom: F64 }

// A character is allowed 7 units, or 14 if it's a wide one, as in Chinese.
fn Label.area(self) -> Area {
  width = 7.0 * F64(max(@text.char_count(), unicode.display_width(@text)))
  Area { left: @x, top: @y - 12.0, right: @x + width, bottom: @y + 4.0 }
}

fn Area.overlaps(self, other: Area) -> Bool {
  max(@left, other.left) < min(@right, other.right)
    and max(@top, other.top) < min(@bottom, other.bottom)
}

// The key's swatches and the close-ups' ground.
fn boxes_below_site(svg: Str) -> List<Area> {
  svg.lines().filter_map(line => {
    attributes = try line.cut_text("<rect").1
    if not attributes.starts_with(" x=") or number_of("y", attributes) < 704.0 { return none }
    (left, top) = (number_of("x", attributes), number_of("y", attributes))
    (width, height) = (number_of("width", attributes), number_of("height", attributes))
    Area { left, top, right: left + width, bottom: top + height }
  })
}

// It may have many words, or one that's longer than a line.
fn random_period(edit rng: random.Rng) -> Text {
  pieces = ["Iron", "a", "Romano-British", "2b/3", "é", "e\u{301}", "弥生時代", "\u{a0}", "–"]
  (gap, most) = (["", " ", " ", "  "][rng.below(4)], [2, 8, 40][rng.below(3)])
  List.filled_by(1 + rng.below(most), _ => pieces[rng.below(pieces.size)]).join(gap)
}

test "captions and the key say it all, in their own columns, and run into nothing" (seed: u64) {
  var rng = random.new(seed), holes = List<Hole>(), periods = List<Text>()
  for hut in 0..rng.below(11) {
    periods.push("{random_period(edit rng)}{hut}")
    for (x, y) in [(0, 0), (300, 0), (300, 400), (0, 400)] {
      center = Point { x: x + 2000 * hut, y }
      holes.push(Hole { id: "h{holes.size.zero_pad(2)}", center, period: periods[hut] })
    }
  }

  svg = plan_of(holes)
  labels = labels_below_site(svg)
  var words = periods.sorted().join("") + "undated"
  for hut, period in periods { words.add("#{hut + 1}: 4 posts 4.00 m by 3.00 m, {period}") }
  expect labels.map(label => label.text).join("").replace(" ", "") == words.replace(" ", "")

  page_height = number_of("height", svg.lines()[2])
  areas = labels.map(label => label.area()) + boxes_below_site(svg)
  for index, area in areas {
    column_end = [264.0, 508.0, 752.0, 996.0].first_where(end => end > area.left) else 0.0
    expect area.right <= column_end and area.bottom <= page_height
    expect not areas[..index].any(other => area.overlaps(other))
  }
}
