// Chooses which of the ranked candidates to show.
import ./candidates { Candidate }

// A rank counts from 1, among all the candidates that were found.
pub data Entry { rank: Size, candidate: Candidate }

spec fn is_taken(post: Size, above: [Entry]) -> Bool {
  any entry in above { entry.candidate.posts.has(post) }
}

// Whether an eligible candidate belongs on the list, given those that are listed above it.
spec fn has_a_place(candidate: Candidate, above: [Entry], top: Size, distinct: Bool) -> Bool {
  taken = candidate.posts.count(post => is_taken(post, above))
  above.size < top and (not distinct or taken <= candidate.posts.size - taken)
}

// Each run of a long house's bays is a candidate too, and those can crowd out every other building.
// `distinct` passes over a candidate if most of its posts belong to ones that are already chosen.
pub fn choose(
  ranked: [Candidate],
  top: Size,
  distinct: Bool,
  is_eligible: fn(Candidate) -> Bool,
) -> List<Entry> {
  claim result.size <= top and (distinct or result.size == min(top, ranked.count(is_eligible)))
  claim every entry in result {
    1 <= entry.rank <= ranked.size
      and entry.candidate == ranked[entry.rank - 1]
      and is_eligible(entry.candidate)
  }

  claim every at in 1..result.size { result[at - 1].rank < result[at].rank }

  // With the claims above, this leaves only one possible list.
  claim every at, candidate in ranked {
    above = result.filter(entry => entry.rank <= at)
    result.any(entry => entry.rank == at + 1)
      == (has_a_place(candidate, above, top, distinct) and is_eligible(candidate))
  }

  var chosen = List<Entry>(), taken = Set<Size>()
  for index, candidate in ranked {
    invariant every entry in chosen {
      1 <= entry.rank <= index
        and entry.candidate == ranked[entry.rank - 1]
        and is_eligible(entry.candidate)
    }

    invariant every post: Size { taken.has(post) == is_taken(post, chosen) }
    invariant every at in 0..index {
      above = chosen.filter(entry => entry.rank <= at)
      chosen.any(entry => entry.rank == at + 1)
        == (has_a_place(ranked[at], above, top, distinct) and is_eligible(ranked[at]))
    }

    prove every at in index..ranked.size { chosen.filter(entry => entry.rank <= at) == chosen }
    prove candidate.posts.count(post => taken.has(post))
      == candidate.posts.count(post => is_taken(post, chosen))
    if chosen.size == top { break }
    if not is_eligible(candidate) { continue }
    if distinct and 2 * candidate.posts.count(post => taken.has(post)) > candidate.posts.size {
      continue
    }

    taken.extend(candidate.posts)
    chosen.push(Entry { rank: index + 1, candidate })
  }

  chosen
}
