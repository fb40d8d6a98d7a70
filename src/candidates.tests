import ./samples { holes_at, usual }

const outline = Outline { a: 0, b: 1, c: 2, d: 3 }

// The corners come first, and then three posts on the south wall. Each letter of `periods` dates
// one hole, and a dot leaves it undated.
fn dated_hut(periods: Str) -> Candidate? {
  var holes = holes_at([(0, 0), (400, 0), (400, 300), (0, 300), (100, 0), (200, 0), (300, 0)])
  for index, letter in periods.bytes {
    if letter != '.' { holes[index].period = "{Char(letter)}" }
  }

  gather(holes, usual, outline)
}

// Whether a building whose first wall runs from (0, 0) to (400, 300) counts a hole at this spot.
fn is_gathered(x: Int, y: Int) -> Bool {
  holes = holes_at([(0, 0), (400, 300), (220, 540), (-180, 240), (x, y)])
  gather(holes, usual, outline) is some(found) and found.posts == [0, 1, 2, 3, 4]
}

test "a post exactly 20 cm to either side of a slanting wall is in, and one further off is out" {
  expect is_gathered(188, 166) and is_gathered(212, 134)
  expect not is_gathered(189, 167) and not is_gathered(211, 133)
}

test "a hole in the middle of the floor, or in line with a wall but past its end, is out" {
  expect not is_gathered(110, 270)
  expect not is_gathered(440, 330) and not is_gathered(-40, -30)
}

test "a hole that's near two walls counts once" { expect is_gathered(1, 10) }

test "corners of different periods make no candidate" {
  expect dated_hut(each("AB.....", "A..B...", ".A.B...", "AAAB...")) is none
}

test "a dated corner decides the period, though more posts are of another" {
  expect dated_hut("...ABB.") == Candidate { outline, posts: [0, 1, 2, 3, 6], period: "A", skew: 0 }
}

test "undated corners take the period with the most posts, or on a tie the first by name" {
  expect dated_hut("....ABB")
    == Candidate { outline, posts: [0, 1, 2, 3, 5, 6], period: "B", skew: 0 }
  expect dated_hut("....B.A")
    == Candidate { outline, posts: [0, 1, 2, 3, 5, 6], period: "A", skew: 0 }
  expect dated_hut(".......")
    == Candidate { outline, posts: [0, 1, 2, 3, 4, 5, 6], period: none, skew: 0 }
}

test "its skew is its worst corner's, rounded up" {
  holes = holes_at([(0, 0), (400, 0), (410, 300), (3, 300)])
  expect gather(holes, usual, outline)?.skew == 34
}

test "a post can stand the whole offset outside each wall that follows an axis" {
  holes = holes_at([(0, 0), (400, 0), (400, 300), (0, 300), (9, -20), (420, 9), (9, 320), (-20, 9)])
  expect gather(holes, usual, outline) is some(found) and found.posts.size == 8
}

test "a lost corner is no post, and those on all four walls count" {
  holes = holes_at([(600, 0), (600, 400), (0, 400), (250, -20), (-20, 150), (600, 220), (300, 200)])
  damaged = Outline { a: none, b: 0, c: 1, d: 2 }
  expect gather(holes, usual, damaged)
    == Candidate { outline: damaged, posts: [0, 1, 2, 3, 4, 5], period: none, skew: 0 }
}
