// Sorts the listed candidates into sets that could have stood at one time.
import ./counting { once_if }
import ./limits { Limits }
import ./pairs
import ./ranking { is_sound }
import ./shortlist { Entry }
import ./site { Hole }

// The members are indexes of the list, in rank order, so the first is the leader.
pub data Phase { members: List<Size> }

spec fn times_placed(building: Size, phases: [Phase]) -> Int {
  phases.sum(phase => phase.members.count_of(building))
}

spec fn are_companions(holes: [Hole], listed: [Entry], one: Size, other: Size) -> Bool {
  one < listed.size
    and other < listed.size
    and pairs.could_stand_together(holes, listed[one].candidate, listed[other].candidate)
}

spec fn Phase.is_in_rank_order(self) -> Bool {
  @members.size > 0 and every later in 0..@members.size {
    every earlier in 0..later { @members[earlier] < @members[later] }
  }
}

spec fn Phase.is_compatible(self, holes: [Hole], listed: [Entry]) -> Bool {
  every one in @members {
    every other in @members {
      if one < other { are_companions(holes, listed, one, other) }
    }
  }
}

spec fn are_numbered_by_leader(phases: [Phase]) -> Bool {
  every later in 0..phases.size {
    every earlier in 0..later {
      every member in phases[later].members {
        phases[earlier].members.first() is some(leader) and leader < member
      }
    }
  }
}

// Each earlier phase has a better-ranked building that this one couldn't have stood with.
spec fn none_could_join_earlier(holes: [Hole], listed: [Entry], phases: [Phase]) -> Bool {
  every later in 0..phases.size {
    every earlier in 0..later {
      every member in phases[later].members {
        any rival in phases[earlier].members {
          rival < member and not are_companions(holes, listed, rival, member)
        }
      }
    }
  }
}

// Each candidate joins the first phase that admits it, or else leads a new one.
pub fn group(holes: [Hole], listed: [Entry]) -> List<Phase> {
  // Every listed building is in just one phase, once, and nothing else is in any.
  claim every building: Size {
    times_placed(building, result) == once_if(building < listed.size)
  }

  claim every phase in result { phase.is_in_rank_order() }
  claim every phase in result { phase.is_compatible(holes, listed) }

  // With the claims above, these two leave only one possible grouping.
  claim are_numbered_by_leader(result)
  claim none_could_join_earlier(holes, listed, result)

  var phases = List<Phase>()
  for index in 0..listed.size {
    invariant every building: Size { times_placed(building, phases) == once_if(building < index) }
    invariant every phase in phases {
      every member in phase.members { member < index }
    }

    invariant every phase in phases { phase.is_in_rank_order() }
    invariant every phase in phases { phase.is_compatible(holes, listed) }
    invariant none_could_join_earlier(holes, listed, phases)

    if phases.find_where(phase => phase.admits(holes, listed, index)) is some(first) {
      phases[first].members.push(index)
    } else {
      phases.push(Phase { members: [index] })
    }
  }

  phases
}

// No two buildings in a phase overlap, need the same hole or have posts of different periods.
pub proof fn no_phase_holds_rivals(
  holes: [Hole],
  limits: Limits,
  listed: [Entry],
  phase: Phase,
  one: Size,
  other: Size,
) {
  require every entry in listed { is_sound(entry.candidate, holes, limits) }
  require one < other < listed.size, phase.members.has(one), phase.members.has(other)
  claim if group(holes, listed) returns phases and phases.has(phase) {
    (first, second) = (listed[one].candidate, listed[other].candidate)
    not pairs.floors_overlap(holes, first, second)
      and not pairs.share_a_post(first, second)
      and not pairs.posts_differ_in_period(holes, first, second)
  }

  pairs.companions_are_exact(holes, limits, listed[one].candidate, listed[other].candidate)
}

// It isn't enough to ask the leader, since two of its companions may conflict with each other.
fn Phase.admits(self, holes: [Hole], listed: [Entry], newcomer: Size) -> Bool {
  @members.all(
    member => pairs.could_stand_together(
      holes,
      listed[member].candidate,
      listed[newcomer].candidate,
    )
  )
}

spec fn period_of(listed: [Entry], building: Size) -> Text? {
  if building < listed.size { listed[building].candidate.period } else { none }
}

// That of its best-ranked dated building, if it has one.
pub fn Phase.period(self, listed: [Entry]) -> Text? {
  claim (result is none) == every member in @members { period_of(listed, member) is none }
  claim if result is not none {
    any at in 0..@members.size {
      result == period_of(listed, @members[at])
        and every above in 0..at { period_of(listed, @members[above]) is none }
    }
  }

  dated = try @members.first_where(member => listed[member].candidate.period is not none)
  listed[dated].candidate.period
}
