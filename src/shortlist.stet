// Chooses which of the ranked candidates to show.
import ./candidates { Candidate }

// A rank counts from 1, among all the candidates that were found.
pub data Entry { rank: Size, candidate: Candidate }

// Each run of a long house's bays is a candidate too, and those can crowd out every other building.
// `distinct` passes over a candidate if most of its posts belong to ones that are already chosen.
pub fn choose(ranked: [Candidate], top: Size, distinct: Bool = false) -> List<Entry> {
  claim result.size <= top and (distinct or result.size == min(top, ranked.size))
  claim every entry in result {
    1 <= entry.rank <= ranked.size and entry.candidate == ranked[entry.rank - 1]
  }

  claim every at in 1..result.size { result[at - 1].rank < result[at].rank }

  var chosen = List<Entry>(), taken = Set<Size>()
  for index, candidate in ranked {
    invariant chosen.size <= top and (distinct or chosen.size == index)
    invariant every entry in chosen {
      1 <= entry.rank <= index and entry.candidate == ranked[entry.rank - 1]
    }

    if chosen.size == top { break }
    if distinct and 2 * candidate.posts.count(post => taken.has(post)) > candidate.posts.size {
      continue
    }

    taken.extend(candidate.posts)
    chosen.push(Entry { rank: index + 1, candidate })
  }

  chosen
}
