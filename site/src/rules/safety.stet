// When leave without a pair is safe. The book keeps these rules, so they take its parts.
import ./book { Grant, Pairing }
import ./count { full_house }
import ./house { MemberId, Position, Vote, VoteId }
import ./sitting { Sitting }

// Neither lobby wins a tie.
pub fn winning_lobby(sitting: Sitting, vote: Vote) -> Position? {
  match full_house(sitting, vote).outcome() {
    :carried => Position.aye
    :defeated => Position.no
    :tied => none
  }
}

// It's negative if the vote is short of its safety margin, and none if the vote allows no leave.
// Absences from the losing lobby add nothing, since those members may turn up.
pub fn spare(sitting: Sitting, pairings: [Pairing], grants: [Grant], vote: Vote) -> Int? {
  if vote.is_barred { return none }
  safety_margin = try sitting.safety_margin_of(vote)
  lobby = winning_lobby(sitting, vote)
  gone = sitting.members.count(
    it => it.goes_regardless(vote)
      and it.position(vote) == lobby
      and not is_paired(pairings, it.id, vote.id)
  )
  on_leave = grants.count(grant => takes_from(lobby, sitting, vote, grant))
  full_house(sitting, vote).margin().abs() - safety_margin - gone - on_leave
}

// Whether this leave takes a head from that lobby of the vote.
fn takes_from(lobby: Position?, sitting: Sitting, vote: Vote, grant: Grant) -> Bool {
  grant.vote == vote.id
    and sitting.member(grant.member) is some(member)
    and member.position(vote) == lobby
}

fn is_paired(pairings: [Pairing], id: MemberId, vote: VoteId) -> Bool {
  pairings.any(pairing => pairing.vote == vote and pairing.pair.has(id))
}

// Whether the member would be recalled for the vote without this leave.
pub fn lifts_a_recall(sitting: Sitting, pairings: [Pairing], grant: Grant) -> Bool {
  member = sitting.member(grant.member) else return false
  vote = sitting.vote(grant.vote) else return false
  member.asks_to_miss(vote)
    and member.position(vote) != :abstain
    and not member.goes_regardless(vote)
    and not is_paired(pairings, member.id, vote.id)
}

// Nobody has leave for the vote, or else its spare is 0 or more.
pub fn is_safe(sitting: Sitting, pairings: [Pairing], grants: [Grant], vote: Vote) -> Bool {
  not grants.any(grant => grant.vote == vote.id)
    or (spare(sitting, pairings, grants, vote) is some(left) and left >= 0)
}

// Why leave can't be granted. `short` has how far short of its safety margin the vote would be.
pub type Obstacle = not_recalled | barred | no_safety_margin | short(Int)

// What stands in the way of this leave, on top of `grants`.
pub fn obstacle(sitting: Sitting, pairings: [Pairing], grants: [Grant], grant: Grant) -> Obstacle? {
  vote = sitting.vote(grant.vote) else return :not_recalled
  if not lifts_a_recall(sitting, pairings, grant) or grants.has(grant) { return :not_recalled }
  if vote.is_barred { return :barred }
  before = spare(sitting, pairings, grants, vote) else return :no_safety_margin
  after = before - Int(takes_from(winning_lobby(sitting, vote), sitting, vote, grant))
  if after < 0 { :short(-after) } else { none }
}

// The leave that outlasts a change to the sitting or its pairs. Granting it afresh, in its order,
// ends the winning lobby's latest first, and ends it all on a vote that's short even without any.
pub fn lasting(sitting: Sitting, pairings: [Pairing], grants: [Grant]) -> List<Grant> {
  var kept = List<Grant>()
  for grant in grants {
    if obstacle(sitting, pairings, kept, grant) is none { kept.push(grant) }
  }

  kept
}
