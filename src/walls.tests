import ./outlines { Outline }
import ./samples { holes_at, usual }

test "a gap is measured exactly, along a slanting wall and out to its corners" {
  // The first wall is 500 cm long. Its posts are 350 and 100 cm along it, and 20 cm to each side.
  holes = holes_at([(0, 0), (400, 300), (220, 540), (-180, 240), (268, 226), (92, 44)])
  hut = candidates.gather(holes, usual, Outline { a: 0, b: 1, c: 2, d: 3 }) else panic("undated")
  [first, bare, ..] = of(holes, usual, hut) else panic("there are four walls")
  expect first.posts == [0, 5, 4, 1] and bare.posts == [1, 2]
  expect first.has_posts_every(holes, 250) and not first.has_posts_every(holes, 249)
  expect bare.has_posts_every(holes, 300) and not bare.has_posts_every(holes, 299)
}

test "a post that's near two walls closes a gap in both" {
  // The last post is 10 cm along both the first wall and the fourth.
  holes = holes_at([(0, 0), (300, 0), (300, 300), (0, 300), (300, 150), (150, 300), (10, 10)])
  hut = candidates.gather(holes, usual, Outline { a: 0, b: 1, c: 2, d: 3 }) else panic("undated")
  expect have_posts_every(holes, usual, hut, 290) and not have_posts_every(holes, usual, hut, 289)
}

test "a gap is measured out to a lost corner, on both of its walls" {
  (east, north) = each((200, 150), (201, 150), (150, 200), (150, 201))
  holes = holes_at([(300, 0), (300, 300), (0, 300), (300, 150), (150, 300), (east, 0), (0, north)])
  hut = candidates.gather(holes, usual, Outline { a: none, b: 0, c: 1, d: 2 }) else panic("undated")
  expect have_posts_every(holes, usual, hut, 200) == (max(east, north) == 200)
}
