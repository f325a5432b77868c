// All that the whip enters about a day: the parties, their members, the votes and the requests.
import json { Json }
import ./house { Member, MemberId, Position, Request, RequestId, SafetyMargin, Side, Vote, VoteId }
import ./spelling { is_filled, key_of, look_of }

// Every seat is drawn, so there has to be a limit. This one is above any real party's size.
pub const max_seats = 999

pub type Seats = Int where 1 <= it <= max_seats
pub data Party { name: Text, seats: Seats }

pub type Refusal =
  | name_taken
  | too_few_seats(side: Side)
  | overlapping(request: Request)
  | gone
  | out_of_ids

// Only the members who ask to be away or don't follow the line need to be named. The rest of a
// party's seats are held by members who attend every vote, and follow the line.
pub type Sitting {
  pub readonly title: Text,
  pub readonly government: Party,
  pub readonly opposition: Party,
  pub readonly members: List<Member> = [],
  pub readonly votes: List<Vote> = [],
  pub readonly safety_margin: SafetyMargin? = none,
  last_id: Int = 0,
}
  // allow(slow-guard): the members are limited by the seats.
  claim every i, member in @members {
    Int(member.id) <= @last_id and (every j in 0..i { @members[j].id != member.id })
  }
  // allow(slow-guard): one day has at most a few dozen votes.
  claim every i, vote in @votes {
    Int(vote.id) <= @last_id and (every j in 0..i { @votes[j].id != vote.id })
  }
  claim @members.count(member => member.side == :government) <= @government.seats
  claim @members.count(member => member.side == :opposition) <= @opposition.seats
  // The whip clicks on names and titles, so none is blank.
  claim is_filled(@title) and is_filled(@government.name) and is_filled(@opposition.name)
  claim @members.all(member => is_filled(member.name)) and @votes.all(vote => is_filled(vote.title))
  // The whip picks members by name, so no two are the same. A name that only looks like another
  // can't be entered, but a saved day may hold one.
  claim are_all_different(@members.map(member => key_of(member.name)))
  // A member's requests are in order of time and don't overlap, and each has an id of its own.
  // allow(slow-guard): requests that don't overlap are limited by the minutes in a day.
  claim every member in @members {
    every i, later in member.requests {
      every j in 0..i {
        member.requests[j].span.end() <= later.span.leaves and member.requests[j].id != later.id
      }
    }
  }
  // Nothing refers to an id that's yet to be given out. A position may outlast its vote, which is
  // harmless, since no id is given out twice.
  // allow(slow-guard): each request and position is looked at once.
  claim every member in @members {
    (every request in member.requests { Int(request.id) <= @last_id })
      and (every vote, _ in member.dissents { Int(vote) <= @last_id })
  }

// Reading one tests the claims above, so a file that breaks them isn't opened.
pub Sitting is Json

pub fn Sitting.new(title: Str, take government: Party, take opposition: Party) -> Sitting {
  require is_filled(title) and is_filled(government.name) and is_filled(opposition.name)

  Sitting { title, government, opposition }
}

pub fn Sitting.party(self, side: Side) -> read Party {
  if side == :government { @government } else { @opposition }
}

pub fn Sitting.named(self, side: Side) -> Int { @members.count(member => member.side == side) }

pub fn Sitting.unnamed(self, side: Side) -> Int {
  claim result >= 0

  @party(side).seats - @named(side)
}

pub fn Sitting.member(self, id: MemberId) -> read Member? {
  @members.first_where(member => member.id == id)
}

// If a saved day has two spellings of the name, this finds the one that was typed.
pub fn Sitting.member_called(self, name: Str) -> read Member? {
  typed = key_of(name)
  if @members.first_where(member => key_of(member.name) == typed) is some(exact) { return exact }
  wanted = look_of(name)
  @members.first_where(member => look_of(member.name) == wanted)
}

// The last word of each member's name, unless someone else's ends the same way.
pub fn Sitting.short_names(self) -> Map<MemberId, Text> {
  var names = Map<MemberId, Text>()
  for _, namesakes in @members.group_by(member => look_of(last_word(member.name))) {
    for member in namesakes {
      names[member.id] = if namesakes.size > 1 { member.name } else { last_word(member.name) }
    }
  }

  names
}

fn last_word(name: Str) -> Str { name.cut_last(' ').1 else name }

pub fn Sitting.vote(self, id: VoteId) -> read Vote? { @votes.first_where(vote => vote.id == id) }

// Votes at the same minute stay in the order that they were entered.
pub fn Sitting.timetable(self) -> List<Vote> {
  claim is_permutation(result, @votes)
  claim every i in 1..result.size { result[i - 1].time <= result[i].time }

  @votes.sorted_by(vote => vote.time)
}

pub fn Sitting.set_title(edit self, title: Str) {
  require is_filled(title)

  @title = title
}

pub fn Sitting.set_safety_margin(edit self, margin: SafetyMargin?) { @safety_margin = margin }

pub fn Sitting.safety_margin_of(self, vote: Vote) -> SafetyMargin? {
  if vote.safety_margin is some(own) { own } else { @safety_margin }
}

pub fn Sitting.set_party(edit self, side: Side, take party: Party) {
  require is_filled(party.name)

  if party.seats < @named(side) { fail Refusal.too_few_seats(side) }
  if side == :government { @government = party } else { @opposition = party }
}

pub fn Sitting.add_member(edit self, name: Str, side: Side) -> MemberId {
  require is_filled(name)
  claim succeeds
    == (old @member_called(name) is none and old @unnamed(side) > 0 and old @has_spare_id())
  claim if succeeds {
    @members == old @members + [Member { id: result, name, side }]
  }

  if @member_called(name) is not none { fail Refusal.name_taken }
  if @unnamed(side) == 0 { fail Refusal.too_few_seats(side) }
  if not @has_spare_id() { fail Refusal.out_of_ids }
  @last_id += 1
  @members.push(Member { id: MemberId(@last_id), name, side })
  MemberId(@last_id)
}

pub fn Sitting.rename_member(edit self, id: MemberId, name: Str) {
  require is_filled(name)

  spec is_taken = old @members.any(it => it.id != id and look_of(it.name) == look_of(name))
  claim succeeds == (old @member(id) is not none and not is_taken)

  wanted = look_of(name)
  if @members.any(other => other.id != id and look_of(other.name) == wanted) {
    fail Refusal.name_taken
  }

  @members[@place_of(id)].name = name
}

// Their seat goes back to being an unnamed one.
pub fn Sitting.remove_member(edit self, id: MemberId) {
  claim @members == (old @members).filter(member => member.id != id)

  @members.retain(member => member.id != id)
}

// The vote is given an id of its own, whatever it came with.
pub fn Sitting.add_vote(edit self, vote: Vote) -> VoteId {
  require is_filled(vote.title)
  claim succeeds == old @has_spare_id()
  claim if succeeds { @votes == old @votes + [Vote { ..vote, id: result }] }

  // Nobody is a rebel on a new vote until the whip says so.
  claim if succeeds {
    every member in @members { not member.rebels(Vote { ..vote, id: result }) }
  }

  if not @has_spare_id() { fail Refusal.out_of_ids }
  @last_id += 1
  @votes.push(Vote { ..vote, id: VoteId(@last_id) })
  VoteId(@last_id)
}

pub fn Sitting.replace_vote(edit self, take vote: Vote) {
  require is_filled(vote.title)
  claim succeeds == ((old self).vote((old vote).id) is not none)
  claim @votes
    == (old @votes).map(other => if other.id == (old vote).id { old vote } else { other })

  place = @votes.find_where(other => other.id == vote.id) else fail Refusal.gone
  @votes[place] = vote
}

pub fn Sitting.remove_vote(edit self, id: VoteId) {
  claim @votes == (old @votes).filter(vote => vote.id != id)

  @votes.retain(vote => vote.id != id)
}

// Someone who's put back on the party's line follows it from then on, even if it changes.
pub fn Sitting.set_position(edit self, id: MemberId, vote: Vote, position: Position) {
  claim succeeds == (old @member(id) is not none and old @vote(vote.id) is not none)
  claim if succeeds { @member(id)?.position(vote) == position }

  // Nobody's position changes on any other vote, and nobody else's on this one.
  claim @members.size == (old @members).size and every i, before in old @members {
    every other in @votes {
      (before.id == id and other.id == vote.id)
        or @members[i].position(other) == before.position(other)
    }
  }

  if @vote(vote.id) is none { fail Refusal.gone }
  edit member = @members[@place_of(id)]
  if position == vote.line(member.side) {
    _ = member.dissents.swap_remove(vote.id)
  } else {
    member.dissents[vote.id] = position
  }
}

// The request is given an id of its own, whatever it came with.
pub fn Sitting.add_request(edit self, id: MemberId, request: Request) {
  claim succeeds
    == (old @member(id) is some(member)
      and not member.requests.any(other => other.span.overlaps(request.span))
      and old @has_spare_id())

  // They keep their other requests.
  claim if succeeds {
    (old self).member(id) is some(before)
      and @member(id) is some(after)
      and is_permutation(
        after.requests,
        before.requests + [Request { ..request, id: RequestId(@last_id) }],
      )
  }

  place = @place_of(id)
  if @members[place].requests.first_where(other => other.span.overlaps(request.span))
      is some(other) {
    fail Refusal.overlapping(other)
  }

  if not @has_spare_id() { fail Refusal.out_of_ids }
  @last_id += 1
  edit requests = @members[place].requests
  requests.push(Request { ..request, id: RequestId(@last_id) })
  requests.sort_by(other => other.span.leaves)
}

pub fn Sitting.withdraw_request(edit self, id: MemberId, request_id: RequestId) {
  claim succeeds
    == (old @member(id) is some(member) and member.requests.any(it => it.id == request_id))
  claim if succeeds {
    (old self).member(id) is some(before)
      and @member(id) is some(after)
      and after.requests == before.requests.filter(it => it.id != request_id)
  }

  edit requests = @members[@place_of(id)].requests
  _ = requests.remove(
    requests.find_where(request => request.id == request_id) else fail Refusal.gone
  )
}

fn Sitting.place_of(self, id: MemberId) -> Size {
  @members.find_where(member => member.id == id) else fail Refusal.gone
}

// Only a day whose file was edited by hand can run out.
pub fn Sitting.has_spare_id(self) -> Bool { @last_id < Int.max_value() }

fn are_all_different(keys: [Text?]) -> Bool {
  claim result == keys.all_distinct(key => key)

  for i, key in keys {
    if keys[..i].has(key) { return false }
  }

  true
}
