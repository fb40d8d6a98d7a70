test "holes are measured from the first, and sorted by id" {
  records = [
    Record { id: "b", x: 3_250_000_000, y: 590_000_000, period: "Roman" },
    Record { id: "a", x: 3_250_000_120, y: 589_999_970 },
  ]
  expect locate(records) == [
    Hole { id: "a", center: Point { x: 120, y: -30 } },
    Hole { id: "b", center: Point { x: 0, y: 0 }, period: "Roman" },
  ]
  expect locate([]).is_empty()
}

test "a hole that's too far away is refused, even at the ends of an Int's range" {
  first = Record { id: "a", x: Int.min_value(), y: 0 }
  expect locate([first, Record { ..first, id: "b", y: 100_000_000 }]).size == 2
  expect locate([first, Record { ..first, id: "b", y: 100_000_001 }]) fails TooFar { id: "b", .. }
  expect locate([first, Record { id: "b", x: Int.max_value(), y: 0 }]) fails TooFar { id: "b", .. }
}
