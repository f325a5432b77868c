// The ways of holding a pair: its two members, one of its votes, all of its votes, and a handover.
import ./grants { Grant }
import ./house { Member, MemberId, Side, VoteId }
import ./sitting { Sitting }

pub data Pair { government: MemberId, opposition: MemberId }

pub fn Pair.with_member(member: Member, partner: MemberId) -> Pair {
  match member.side {
    :government => Pair { government: member.id, opposition: partner }
    :opposition => Pair { government: partner, opposition: member.id }
  }
}

pub fn Pair.has(self, id: MemberId) -> Bool { @government == id or @opposition == id }

pub fn Pair.on(self, side: Side) -> MemberId {
  if side == :government { @government } else { @opposition }
}

pub fn Pair.other_than(self, id: MemberId) -> MemberId {
  if @government == id { @opposition } else { @government }
}

// The pair with this member on that side.
pub fn Pair.replacing(self, side: Side, id: MemberId) -> Pair {
  claim every it: Side {
    result.on(it) == if it == side { id } else { @on(it) }
  }

  match side {
    :government => Pair { ..self, government: id }
    :opposition => Pair { ..self, opposition: id }
  }
}

pub fn Pair.is_in(self, sitting: Sitting) -> Bool {
  sitting.member(@government) is not none and sitting.member(@opposition) is not none
}

// A pair's agreement to miss one vote.
pub data Pairing { pair: Pair, vote: VoteId }

spec fn Pairing.stands(self, sitting: Sitting) -> Bool {
  any first in sitting.members {
    any second in sitting.members {
      any held in sitting.votes {
        first.id == @pair.government
          and second.id == @pair.opposition
          and held.id == @vote
          and house.can_pair(first, second, held)
      }
    }
  }
}

pub fn Pairing.counts(self, sitting: Sitting) -> Bool {
  claim result == @stands(sitting)

  government = sitting.member(@pair.government) else return false
  opposition = sitting.member(@pair.opposition) else return false
  vote = sitting.vote(@vote) else return false
  house.can_pair(government, opposition, vote)
}

pub fn Pairing.clashes_with(self, other: Pairing) -> Bool {
  @vote == other.vote and (other.pair.has(@pair.government) or other.pair.has(@pair.opposition))
}

pub fn Pairing.covers(self, grant: Grant) -> Bool {
  @vote == grant.vote and @pair.has(grant.member)
}

pub fn is_paired(pairings: [Pairing], id: MemberId, vote: VoteId) -> Bool {
  pairings.any(pairing => pairing.vote == vote and pairing.pair.has(id))
}

// A pair, and the votes that its members miss together.
pub data Agreement { key pair: Pair, votes: List<VoteId> }

pub spec fn Agreement.has(self, pairing: Pairing) -> Bool {
  @pair == pairing.pair and @votes.has(pairing.vote)
}

// Groups pairings by their pair. The pairs and their votes are both in order of time.
pub fn by_pair(sitting: Sitting, pairings: [Pairing]) -> List<Agreement> {
  // Each pair is listed once, with all of its votes and no others.
  claim result.all_distinct(agreement => agreement.pair)
  claim every agreement in result {
    agreement.votes.size > 0
      and agreement.votes.all(vote => pairings.has(Pairing { pair: agreement.pair, vote }))
  }

  claim every pairing in pairings {
    sitting.vote(pairing.vote) is none or result.any(agreement => agreement.has(pairing))
  }

  claim if pairings.all_distinct(it => it) {
    every agreement in result { agreement.votes.all_distinct(it => it) }
  }

  in_order_of_time(sitting, pairings)
    .group_by(pairing => pairing.pair)
    .map((pair, group) => Agreement { pair, votes: group.map(pairing => pairing.vote) })
}

fn in_order_of_time(sitting: Sitting, pairings: [Pairing]) -> List<Pairing> {
  claim every pairing in result { pairings.has(pairing) }
  claim every pairing in pairings { sitting.vote(pairing.vote) is none or result.has(pairing) }
  claim if pairings.all_distinct(it => it) { result.all_distinct(it => it) }

  timetable = sitting.timetable()
  var ordered = List<Pairing>()
  for at, vote in timetable {
    invariant every pairing in ordered {
      pairings.has(pairing) and timetable[..at].any(it => it.id == pairing.vote)
    }

    invariant every pairing in pairings {
      not timetable[..at].any(it => it.id == pairing.vote) or ordered.has(pairing)
    }

    invariant if pairings.all_distinct(it => it) { ordered.all_distinct(it => it) }

    ordered.append(pairings.filter(pairing => pairing.vote == vote.id))
  }

  ordered
}

// A colleague takes the place on one side of a pair, for these of its votes.
pub data Handover { pair: Pair, side: Side, key colleague: MemberId, votes: List<VoteId> }

pub fn Handover.new_pair(self) -> Pair { @pair.replacing(@side, @colleague) }

pub fn Handover.applied_to(self, pairing: Pairing) -> Pairing {
  is_taken = pairing.pair == @pair and @votes.has(pairing.vote)
  if is_taken { Pairing { ..pairing, pair: @new_pair() } } else { pairing }
}

// Reading a saved day makes a copy of its sitting, which has to pass the book's claims again.
proof fn a_copy_counts_alike(pairing: Pairing, a: Sitting, b: Sitting) {
  about pairing.stands(a), pairing.stands(b)
  claim if a == b { pairing.stands(a) == pairing.stands(b) }
}
