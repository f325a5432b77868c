// Compares the book with a slow model of leave, which follows the owner's words step by step.
import json
import ./book { Book }
import ./count { Tally }
import ./handover
import ./house { Member, Side }
import ./propose
import ./propose_leave
import ./sitting { Party }
import ./worlds { Cushion, Hour, Lead, Plan, RoomyWorld, Who, grant_of, pair_of, sitting_of }

// A book's entries, with leave that may break the rules.
data Model { day: Sitting, pairings: List<Pairing>, grants: List<Grant> }

fn model_of(book: Book, grants: [Grant]) -> Model {
  Model { day: book.sitting, pairings: book.pairings, grants }
}

fn Model.lobby(self, vote: Vote, position: Position) -> List<Member> {
  @day.members.filter(member => member.position(vote) == position)
}

fn Model.heads(self, vote: Vote, position: Position) -> Int {
  @lobby(vote, position).size
    + Side.all.sum(side => if vote.line(side) == position { @day.unnamed(side) } else { 0 })
}

fn Model.lead(self, vote: Vote) -> Int { @heads(vote, :aye) - @heads(vote, :no) }

fn Model.winners(self, vote: Vote) -> List<Member> {
  if @lead(vote) == 0 {
    []
  } else {
    @lobby(vote, if @lead(vote) > 0 { :aye } else { :no })
  }
}

fn Model.has_pair(self, member: Member, vote: Vote) -> Bool {
  @pairings.any(
    it => it.vote == vote.id and [it.pair.government, it.pair.opposition].has(member.id)
  )
}

fn Model.is_loose(self, member: Member, vote: Vote) -> Bool {
  @grants.has(Grant { member: member.id, vote: vote.id })
    or (member.goes_regardless(vote) and not @has_pair(member, vote))
}

fn Model.spare(self, vote: Vote) -> Int? {
  if vote.is_barred { return none }
  margin = vote.safety_margin else try @day.safety_margin
  @lead(vote).abs() - margin - @winners(vote).count(member => @is_loose(member, vote))
}

fn Model.has_grounds(self, grant: Grant) -> Bool {
  member = @day.member(grant.member) else return false
  vote = @day.vote(grant.vote) else return false
  @spare(vote) is not none
    and member.requests.any(it => it.span.covers(vote.time) and not it.is_firm)
    and member.position(vote) != :abstain
    and not @has_pair(member, vote)
}

fn Model.is_short(self, vote: Vote) -> Bool { @spare(vote) is some(left) and left < 0 }

fn Model.settled(self) -> List<Grant> {
  var model = Model { ..self, grants: @grants.filter(grant => @has_grounds(grant)) }
  for vote in @day.votes {
    while model.is_short(vote) {
      latest = model.grants.find_last_where(
        grant => grant.vote == vote.id and @winners(vote).any(it => it.id == grant.member)
      ) else break
      _ = model.grants.remove(latest)
    }

    if model.is_short(vote) { model.grants.retain(grant => grant.vote != vote.id) }
  }

  model.grants
}

fn Model.is_allowed(self) -> Bool {
  Set.of(@grants).size == @grants.size and @settled() == @grants
}

// The spares and the counts are the model's, and no vote with leave can come out too close.
fn expect_sound(book: Book) {
  model = model_of(book, book.grants)
  for vote in book.sitting.votes {
    expect book.spare(vote) == model.spare(vote)
    present = [Position.aye, Position.no].map(
      lobby => model.heads(vote, lobby)
        - model.lobby(vote, lobby).count(it => model.has_pair(it, vote) or model.is_loose(it, vote))
    )
    expect count.tally(book, vote) == Tally { ayes: present[0], noes: present[1] }
    if not book.grants.any(grant => grant.vote == vote.id) { continue }

    // At worst, all of the losers who have no pair turn up, and none of the winners.
    (won, lost) = if model.lead(vote) > 0 { (0, Position.no) } else { (1, Position.aye) }
    worst = present[won]
      - present[1 - won]
      - model.lobby(vote, lost).count(it => model.is_loose(it, vote))
    expect book.sitting.safety_margin_of(vote) is some(margin) and worst >= margin
  }
}

type Edit =
  | set_margin(Cushion?)
  | set_own_margin(Hour, Cushion?)
  | set_lead(Side, Lead)
  | bar(Hour)
  | move(Hour, Hour)
  | remove_vote(Hour)
  | dissent(Who, Hour, Position)
  | go_regardless(Who)
  | remove_member(Who)

// The members and the votes are those of the `first` day, so some may have gone.
fn Edit.apply(self, edit day: Sitting, first: Sitting) {
  match self {
    :set_margin(margin) => day.set_safety_margin(margin.map(it => it))
    :set_own_margin(hour, own) =>
      day.replace_vote(Vote { ..first.votes[hour], safety_margin: own.map(it => it) })
    :set_lead(side, lead) => day.set_party(side, Party { ..day.party(side), seats: 3 + lead })
    :bar(hour) => day.replace_vote(Vote { ..first.votes[hour], is_barred: true })
    :move(hour, to) => day.replace_vote(Vote { ..first.votes[hour], time: to * 60 })
    :remove_vote(hour) => day.remove_vote(first.votes[hour].id)
    :dissent(who, hour, position) =>
      day.set_position(first.members[who].id, first.votes[hour], position)
    :go_regardless(who) => for request in first.members[who].requests {
      day.withdraw_request(first.members[who].id, request.id)
      day.add_request(first.members[who].id, house.Request { ..request, is_firm: true })
    }
    :remove_member(who) => day.remove_member(first.members[who].id)
  }
}

type Step = grant(Who, Hour) | withdraw(Who) | pair(Hour, Hour) | break_first | change(Edit)

test "leave is granted, replaced and ended as the model says" (
  world: RoomyWorld,
  steps: [Step; 10],
) {
  first = world.book()
  var book = copy first
  for step in steps {
    before = copy book.grants
    match step {
      :grant(who, hour) => {
        wanted = before + [grant_of(first, who, hour)]
        is_allowed = model_of(book, wanted).is_allowed()
        expect book.grant(grant_of(first, who, hour)) == is_allowed
        expect book.grants == if is_allowed { wanted } else { before }
      }
      :withdraw(place) => {
        grant = before.get(place) else continue
        book.withdraw(grant)
        expect book.grants == before.filter(it => it != grant)
        expect book.passed_over.has(grant.member)
      }
      :pair(government, opposition) => {
        agreement = book.possible_agreement(pair_of(first, government, opposition))
        expect book.confirm(agreement)
        expect book.grants == before.filter(
          it => not (agreement.pair.has(it.member) and agreement.votes.has(it.vote))
        )
      }
      :break_first => {
        book.break_pair(book.pairings.first()?.pair else continue)
        expect book.grants == model_of(book, before).settled()
      }
      :change(change) => {
        var day = copy book.sitting
        change.apply(edit day, first.sitting) catch _ { continue }
        book.revise(day)
        expect book.grants == model_of(book, before).settled()
      }
    }

    expect_sound(book)
  }

  expect json.decode<Book>(json.encode(book)) == book
}

// Those runs seldom use up a spare. Here all the leave that fits is granted first.
test "a day that's full of leave loses just what the model says" (world: RoomyWorld, change: Edit) {
  var full = world.book()
  for who in [5, 2, 7, 0, 3, 6, 1, 4] {
    for hour in 0..4 { _ = full.grant(grant_of(full, who, hour)) }
  }

  for margin in 1..=8 {
    var day = copy full.sitting
    change.apply(edit day, full.sitting)
    day.set_safety_margin(margin)
    var book = copy full
    book.revise(day)
    expect book.grants == model_of(book, full.grants).settled()
    expect_sound(book)
  }

  for agreement in full.agreements() {
    var book = copy full
    book.break_pair(agreement.pair)
    expect book.grants == model_of(book, full.grants).settled()
    expect_sound(book)
  }
}

test "a handover on a day that's full of leave ends just what the model says" (world: RoomyWorld) {
  var full = world.book()
  for agreement in propose.proposals(full).chunks(2).map(it => it[0]) {
    expect full.confirm(agreement)
  }

  for who in [5, 2, 7, 0, 3, 6, 1, 4] {
    for hour in 0..4 { _ = full.grant(grant_of(full, who, hour)) }
  }

  for agreement in full.agreements() {
    for offer in Side.all.flat_map(side => handover.offers(full, agreement.pair, side)) {
      var book = copy full
      expect book.hand_over(offer)
      expect book.grants == model_of(book, full.grants).settled()
      expect_sound(book)
    }
  }
}

fn proposed_by_model(book: Book) -> List<Grant> {
  pairs = propose.proposals(book)
  var queue = List<(Int, Int, Int, List<Grant>)>()
  for member in book.sitting.members {
    if book.passed_over.has(member.id) or pairs.any(it => it.pair.has(member.id)) { continue }
    recalls = book.sitting.timetable()
      .filter(vote => count.attendance(book, member, vote) == :recalled)
      .map(vote => Grant { member: member.id, vote: vote.id })
    leaves = member.requests.first()?.span.leaves else continue
    queue.push((recalls.size, Int(member.side), leaves, recalls))
  }

  queue.sort_by(it => (it.0, it.1, it.2))
  var all = copy book.grants, rest = List<Grant>()
  for (_, _, _, recalls) in queue {
    if model_of(book, all + recalls).is_allowed() {
      all.extend(recalls)
    } else {
      rest.extend(recalls)
    }
  }

  for grant in rest {
    if model_of(book, all + [grant]).is_allowed() { all.push(grant) }
  }

  all[book.grants.size..]
}

test "leave is proposed as the model says, and any one proposal or all can be granted" (
  world: RoomyWorld,
  passed_over: Who?,
) {
  var book = world.book()
  if passed_over is some(who) { book.pass_over(book.sitting.members[who].id) }

  // Each pair that's declined leaves more members with no pair in sight.
  loop {
    pairs = propose.proposals(book)
    proposed = propose_leave.proposals(book, pairs)
    expect proposed == proposed_by_model(book)
    for member in book.sitting.members {
      var one = copy book
      expect one.grant_all(proposed.filter(it => it.member == member.id)) is none
    }

    var all = copy book
    expect all.grant_all(proposed) is none and all.confirm_all(pairs) is none
    expect proposed.all(grant => all.grants.has(grant))
    expect_sound(all)
    book.keep_apart(pairs.first()?.pair else break)
  }
}

fn as_saved(grants: [Grant]) -> Text {
  entries = grants.map(it => json.fill(`{"member":?,"vote":?}`, Int(it.member), Int(it.vote)))
  `"grants":[` + entries.join(",") + "]"
}

test "a file is read just when the model allows its leave" (world: RoomyWorld) {
  book = world.book()
  saved = json.encode(book)
  for who in 0..8 {
    for hour in 0..4 {
      grants = book.grants + [grant_of(book, who, hour)]
      forged = saved.replace(as_saved(book.grants), as_saved(grants))
      expect (json.try_decode<Book>(forged) is not none) == model_of(book, grants).is_allowed()
    }
  }
}

test "a vote that a full House would tie allows no leave, to either lobby" {
  all_day = Plan { hours: (0, 3) }
  var day = sitting_of([all_day], [all_day])
  day.set_party(:government, Party { name: "Reds", seats: 5 })
  day.set_safety_margin(1)
  book = Book(day)
  expect book.spare(day.votes[0]) == -1
  expect book.obstacle(grant_of(book, each(0, 1), 0)) == :short(1)
}
