fn floor_of(corners: [(Int, Int)]) -> [Point; 4] {
  [a, b, c, d] = corners.map(((x, y)) => Point { x, y }) else panic("a floor has four corners")
  [a, b, c, d]
}

// A box in a grid that's turned and stretched, so that no wall follows an axis.
fn turned_box(west: Int, south: Int, east: Int, north: Int) -> [Point; 4] {
  corners = [(west, south), (east, south), (east, north), (west, north)]
  floor_of(corners.map(((x, y)) => (4 * x - 3 * y, 3 * x + 4 * y)))
}

test "boxes overlap just if their ranges do, whether they nest, cross or only touch" {
  fixed = turned_box(2, 2, 5, 5)
  for west in 0..7 {
    for east in west + 1..8 {
      for south in 0..7 {
        for north in south + 1..8 {
          expected = west < 5 and east > 2 and south < 5 and north > 2
          expect overlaps(fixed, turned_box(west, south, east, north)) == expected
        }
      }
    }
  }
}

test "a wall of either floor can divide them" {
  side = each(14, 15, 16)
  square = floor_of([(0, 0), (side, 0), (side, side), (0, side)])
  diamond = floor_of([(20, 10), (30, 20), (20, 30), (10, 20)])
  expect overlaps(square, diamond) == (side == 16)
  expect overlaps(diamond, square) == (side == 16)
}

test "a sliver is an overlap, though no whole centimeter is inside both floors" {
  hut = floor_of([(0, -300), (400, -300), (400, 0), (0, 0)])
  dip = each(0, 1)
  neighbor = floor_of([(0, 0), (400, -dip), (400, 300), (0, 300)])
  expect overlaps(hut, neighbor) == (dip == 1)
  expect overlaps(neighbor, hut) == (dip == 1)
}
