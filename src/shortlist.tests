import ./outlines { Outline }

const post_lists: List<List<Size>> = [
  [0, 1, 2, 3, 4, 5],
  [0, 1, 2, 6, 7],  // Three of its five are the first's.
  [4, 5, 6, 7],     // Just half are the first's.
  [0, 6, 7, 8],     // Three are the first's or the third's.
  [8, 9, 10, 11],
]

fn chosen_ranks(top: Size, distinct: Bool, barred_post: Size = 99) -> List<Size> {
  outline = Outline { a: 0, b: 1, c: 2, d: 3 }
  ranked = post_lists.map(posts => Candidate { outline, posts, period: none, skew: 0 })
  choose(ranked, top, distinct, found => not found.posts.has(barred_post)).map(entry => entry.rank)
}

test "takes the best, up to the number that's asked for" {
  expect chosen_ranks(0, distinct: false).is_empty()
  expect chosen_ranks(2, distinct: false) == [1, 2]
  expect chosen_ranks(9, distinct: false) == [1, 2, 3, 4, 5]
}

test "distinct candidates keep their ranks, and at least half of each one's posts are new" {
  expect chosen_ranks(9, distinct: true) == [1, 3, 5]
  expect chosen_ranks(2, distinct: true) == [1, 3]
}

test "a candidate that isn't eligible takes no place and no posts" {
  expect chosen_ranks(2, distinct: true, barred_post: 3) == [2, 3]
}
