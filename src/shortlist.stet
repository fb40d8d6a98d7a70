// Chooses which of the ranked candidates to show.
import ./candidates { Candidate }

// A rank counts from 1, among all the candidates that were found.
pub data Entry { rank: Size, candidate: Candidate }

// Each run of a long house's bays is a candidate too, and those can crowd out every other building.
// `distinct` passes over a candidate if most of its posts belong to ones that are already chosen.
pub fn choose(
  ranked: [Candidate],
  top: Size,
  distinct: Bool,
  is_eligible: fn(Candidate) -> Bool,
) -> List<Entry> {
  claim result.size <= top and (distinct or result.size == min(top, ranked.count(is_eligible)))
  claim every entry in result {
    1 <= entry.rank <= ranked.size
      and entry.candidate == ranked[entry.rank - 1]
      and is_eligible(entry.candidate)
  }

  claim every at in 1..result.size { result[at - 1].rank < result[at].rank }

  var chosen = List<Entry>(), taken = Set<Size>()
  for index, candidate in ranked {
    invariant every entry in chosen {
      1 <= entry.rank <= index
        and entry.candidate == ranked[entry.rank - 1]
        and is_eligible(entry.candidate)
    }

    if chosen.size == top { break }
    if not is_eligible(candidate) { continue }
    if distinct and 2 * candidate.posts.count(post => taken.has(post)) > candidate.posts.size {
      continue
    }

    taken.extend(candidate.posts)
    chosen.push(Entry { rank: index + 1, candidate })
  }

  chosen
}
