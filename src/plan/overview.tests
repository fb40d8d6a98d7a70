test "two badges on the same floor keep apart" {
  corners = [(0.0, 0.0), (200.0, 0.0), (200.0, 100.0), (0.0, 100.0)].map(((x, y)) => Pixel { x, y })
  first = badge_spot(corners, [])
  expect first == Pixel { x: 100.0, y: 50.0 }
  expect badge_spot(corners, [first]) == Pixel { x: 30.0, y: 15.0 }
}
