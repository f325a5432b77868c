// What the book says of leave without a pair, and how that's granted and withdrawn.
part of book

pub fn Book.spare(self, vote: Vote) -> Int? { safety.spare(@sitting, @pairings, @grants, vote) }

pub fn Book.is_on_leave(self, id: MemberId, vote: VoteId) -> Bool {
  @grants.has(Grant { member: id, vote })
}

pub fn Book.obstacle(self, grant: Grant) -> Obstacle? {
  safety.obstacle(@sitting, @pairings, @grants, grant)
}

pub fn Book.without_leave(self) -> Book { Book { ..self, grants: [] } }

// Returns false if the rules don't allow it.
pub fn Book.grant(edit self, grant: Grant) -> Bool {
  claim result == (old @obstacle(grant) is none)
  claim @grants == if result { old @grants + [grant] } else { old @grants }
  claim identical(@sitting, old @sitting) and @pairings == old @pairings

  if @obstacle(grant) is not none { return false }
  @grants.push(grant)
  true
}

// Makes all of these grants, in order. If one is refused, it makes none and returns that one.
pub fn Book.grant_all(edit self, grants: [Grant]) -> Grant? {
  claim if result is none { @grants == old @grants + grants } else { identical(self, old self) }
  claim identical(@sitting, old @sitting) and @pairings == old @pairings

  var trial = copy self
  for grant in grants {
    if not trial.grant(grant) { return grant }
  }

  self = trial
  none
}

pub fn Book.withdraw(edit self, grant: Grant) {
  claim @grants == (old @grants).filter(other => other != grant)
  claim identical(@sitting, old @sitting) and @pairings == old @pairings
  claim if (old @grants).has(grant) { @passed_over.has(grant.member) }

  if not @grants.has(grant) { return }
  @grants.retain(other => other != grant)
  @pass_over(grant.member)
}

// Another tab may have removed the member, and then there's nothing to remember.
pub fn Book.pass_over(edit self, id: MemberId) {
  if @sitting.member(id) is not none and not @passed_over.has(id) { @passed_over.push(id) }
}

pub fn Book.allow_leave(edit self, id: MemberId) { @passed_over.retain(other => other != id) }
