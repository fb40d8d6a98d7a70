import ./samples { huts_at }

// The period and the ranks of each phase, if these huts are listed in this order.
fn phases_of(huts: [(Int, Int, Text?)]) -> List<(Text?, List<Size>)> {
  (holes, ranked) = huts_at(huts)
  listed = List.filled_by(ranked.size, at => Entry { rank: at + 1, candidate: ranked[at] })
  group(holes, listed)
    .map(phase => (phase.period(listed), phase.members.map(member => listed[member].rank)))
}

test "no building makes no phase, and one makes one" {
  expect phases_of([]).is_empty()
  expect phases_of([(0, 0, none)]) == [(none, [1])]
}

test "a building joins the first phase that it suits" {
  expect phases_of([(0, 0, "Saxon"), (1000, 0, "Roman"), (2000, 0, "Roman"), (3000, 0, none)])
    == [("Saxon", [1, 4]), ("Roman", [2, 3])]
}

test "a phase with an undated leader takes a later building's period" {
  expect phases_of([(0, 0, none), (1000, 0, none), (2000, 0, "Roman")]) == [("Roman", [1, 2, 3])]
}

test "two phases may have the same period" {
  expect phases_of([(0, 0, "Roman"), (100, 100, "Roman")]) == [("Roman", [1]), ("Roman", [2])]
}

test "two of a leader's companions don't share its phase if their periods differ" {
  expect phases_of([(0, 0, none), (1000, 0, "Roman"), (2000, 0, "Saxon")])
    == [("Roman", [1, 2]), ("Saxon", [3])]
}

test "nor if they overlap, or need the same hole" {
  // The third hut overlaps the second, or else stands just beside it.
  x = each(1100, 1410)
  expect phases_of([(0, 0, none), (1000, 0, none), (x, 100, none)]) == [(none, [1, 2]), (none, [3])]
}

test "a building that one member keeps out goes on to the later phases" {
  expect phases_of([(0, 0, none), (100, 100, none), (1000, 0, "Roman"), (2000, 0, "Saxon")])
    == [("Roman", [1, 3]), ("Saxon", [2, 4])]
}
