import ./samples { holes_at, search, usual }

fn report_on(holes: [Hole]) -> List<Text> {
  found = search(holes)
  surveyed = Site { holes, origin: site.Origin { x: 0, y: 0 } }
  var lines = List<Text>()
  write(surveyed, usual, found.tally, found.listed, line => lines.push(line))
  lines
}

test "each post is named once, in order along its wall" {
  holes = holes_at([
    (0, 0),
    (300, 0),
    (310, 405),
    (0, 400),
    (200, 5),
    (100, -5),
    (100, 400),
    (200, 400),
    (5, 10),
  ])
  expect report_on(holes)[..7] == [
    "4 candidates among 9 holes, 4 listed",
    "",
    "#1  9 posts, 4.02 m by 3.05 m, undated, skew 4.1 cm/m",
    "    h0 to h1 (300 cm): h8, h5, h4",
    "    h1 to h2 (405 cm)",
    "    h2 to h3 (310 cm): h7, h6",
    "    h3 to h0 (400 cm)",
  ]
}

test "a survey can't send control characters to the terminal" {
  var holes = holes_at([(0, 0), (400, 0), (400, 300), (0, 300)])
  holes[0].id = "a\u{1b}[2J"
  holes[0].period = "Iron\nAge"
  lines = report_on(holes)
  expect lines[2].contains("Iron\u{fffd}Age") and lines[3] == "    a\u{fffd}[2J to h1 (400 cm)"
}

test "lists the pairs that conflict, and those that could have stood together" {
  var holes = holes_at([
    (0, 0),
    (300, 0),
    (600, 0),
    (0, 400),
    (300, 400),
    (600, 400),
    (5000, 0),
    (5300, 0),
    (5300, 300),
    (5000, 300),
  ])
  holes[0].period = "Roman"
  holes[6].period = "Saxon"

  // #1 is a house of two bays, #2 its Roman bay, #3 its undated bay and #4 a Saxon hut.
  expect report_on(holes).last_items(10) == [
    "Pairs that overlap or compete for a hole",
    "    #1 and #2 overlap and compete for h0, h1, h3, h4",
    "    #1 and #3 overlap and compete for h1, h2, h4, h5",
    "    #2 and #3 compete for h1, h4",
    "",
    "Pairs that could have stood together",
    "    #1 with none",
    "    #2 with none",
    "    #3 with #4",
    "    #4 with #3",
  ]
}

test "says how many posts a period rests on" {
  var holes = holes_at([(0, 0), (400, 0), (400, 300), (0, 300), (100, 0)])
  holes[4].period = "Roman"
  expect report_on(holes)[2] == "#1  5 posts, 4.00 m by 3.00 m, Roman (1 dated post), skew 0.0 cm/m"
}
