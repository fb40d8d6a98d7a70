// Sorts the listed candidates into sets that could have stood at one time.
import ./pairs
import ./shortlist { Entry }
import ./site { Hole }

// The members are indexes of the list, in rank order, so the first is the leader.
pub data Phase { members: List<Size> }

// Each candidate joins the first phase that admits it, or else leads a new one.
pub fn group(holes: [Hole], listed: [Entry]) -> List<Phase> {
  var phases = List<Phase>()
  for index in 0..listed.size {
    if phases.find_where(phase => phase.admits(holes, listed, index)) is some(first) {
      phases[first].members.push(index)
    } else {
      phases.push(Phase { members: [index] })
    }
  }

  phases
}

// It isn't enough to ask the leader, since two of its companions may conflict with each other.
fn Phase.admits(self, holes: [Hole], listed: [Entry], newcomer: Size) -> Bool {
  @members.all(
    member => pairs.could_stand_together(
      holes,
      listed[member].candidate,
      listed[newcomer].candidate,
    )
  )
}

// That of its best-ranked dated building, if it has one.
pub fn Phase.period(self, listed: [Entry]) -> Text? {
  dated = try @members.first_where(member => listed[member].candidate.period is not none)
  listed[dated].candidate.period
}
