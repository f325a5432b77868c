// Leave to miss a vote without a pair. When it's allowed is in safety.stet.
import ./house { MemberId, VoteId }

// A member's leave to miss one vote without a pair.
pub data Grant { member: MemberId, vote: VoteId }

// One member's leave for some votes, which is a grant for each.
pub data Leave { key member: MemberId, votes: List<VoteId> }

pub spec fn Leave.has(self, grant: Grant) -> Bool {
  @member == grant.member and @votes.has(grant.vote)
}

// Groups grants by their member. The members and their votes both stay in the order given.
pub fn by_member(grants: [Grant]) -> List<Leave> {
  // Each member is listed once, with all of their votes and no others.
  claim result.all_distinct(it => it.member) and result.all(it => not it.votes.is_empty())
  claim every grant: Grant { result.any(it => it.has(grant)) == grants.has(grant) }

  grants
    .group_by(grant => grant.member)
    .map((member, group) => Leave { member, votes: group.map(grant => grant.vote) })
}
