// Chooses which of the ranked candidates to show.
import ./candidates { Candidate }

// A rank counts from 1, among all the candidates that were found.
pub data Entry { rank: Size, candidate: Candidate }

pub fn choose(ranked: [Candidate], top: Size) -> List<Entry> {
  List.filled_by(min(top, ranked.size), index => Entry {
    rank: index + 1,
    candidate: ranked[index],
  })
}
