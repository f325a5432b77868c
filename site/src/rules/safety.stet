// How much of a vote's margin can be spared for leave without a pair.
import ./book { Pairing }
import ./count { full_house }
import ./house { MemberId, Position, Vote, VoteId }
import ./sitting { Sitting }

// Neither lobby wins a tie.
pub fn winning_lobby(sitting: Sitting, vote: Vote) -> Position? {
  match full_house(sitting, vote).outcome() {
    :carried => Position.aye
    :defeated => Position.no
    :tied => none
  }
}

// It's negative if the vote is short of its safety margin, and none if the vote allows no leave.
// Absences from the losing lobby add nothing, since those members may turn up.
pub fn spare(sitting: Sitting, pairings: [Pairing], vote: Vote) -> Int? {
  if vote.is_barred { return none }
  safety_margin = try sitting.safety_margin_of(vote)
  lobby = winning_lobby(sitting, vote)
  gone = sitting.members.count(
    it => it.goes_regardless(vote)
      and it.position(vote) == lobby
      and not is_paired(pairings, it.id, vote.id)
  )
  full_house(sitting, vote).margin().abs() - safety_margin - gone
}

fn is_paired(pairings: [Pairing], id: MemberId, vote: VoteId) -> Bool {
  pairings.any(pairing => pairing.vote == vote and pairing.pair.has(id))
}
