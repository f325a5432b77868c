import ./clock { Span }

fn small_house() -> Sitting {
  Sitting("Monday", Party { name: "Reds", seats: 2 }, Party { name: "Blues", seats: 1 })
}

fn vote_at(time: clock.Minute) -> Vote {
  Vote { id: VoteId(0), title: "Vote", time, government_line: :aye, opposition_line: :no }
}

test "a party can't have more named members than seats" {
  var sitting = small_house()
  _ = sitting.add_member("Ann", :government)
  bea = sitting.add_member("Bea", :government)
  expect sitting.add_member("Cy", :government) fails :too_few_seats(:government)
  expect sitting.set_party(:government, Party { name: "Reds", seats: 1 }) fails :too_few_seats(_)
  sitting.remove_member(bea)
  expect sitting.unnamed(:government) == 1 and sitting.unnamed(:opposition) == 1
}

test "two members can't share a name, however it's capitalized" {
  var sitting = small_house()
  ann = sitting.add_member("Ann", :government)
  bea = sitting.add_member("Bea", :government)
  expect sitting.add_member("ANN", :opposition) fails :name_taken
  expect sitting.rename_member(bea, "ann") fails :name_taken
  sitting.rename_member(ann, "ANN")
  expect sitting.member(ann)?.name == "ANN"
}

// What may come between two words, and what may hide among them, in a name that's typed or pasted.
table Gap        | text: Str {
  space          | " "
  two_spaces     | "  "
  tab            | "\t"
  no_break_space | "\u{a0}"
}

table Hidden       | text: Str {
  nothing          | ""
  zero_width_space | "\u{200b}"
  soft_hyphen      | "\u{ad}"
  direction_mark   | "\u{200e}"
}

table Apostrophe | text: Str {
  straight       | "'"
  opening        | "‘"
  closing        | "’"
}

table LetterI     | text: Str {
  small           | "i"
  capital         | "I"
  dotless         | "ı"
  dotted_capital  | "İ"
  capital_and_dot | "I\u{307}"
}

type Surname = lee | leek | le

data Spelling {
  surname: Surname,
  gap: Gap,
  hidden: [Hidden; 4],
  apostrophe: Apostrophe,
  letters: [LetterI; 2],
}

fn Spelling.text(self) -> Text {
  marks = @hidden.map(it => it.text)
  "{marks[0]}An{marks[1]}n{@letters[0].text}{@gap.text}{marks[2]}{@last_word()}{marks[3]}"
}

fn Spelling.last_word(self) -> Text { "D{@apostrophe.text}{@letters[1].text}{@surname.name}" }

test "two names are one member's just when they read the same" (first: Spelling, second: Spelling) {
  var sitting = small_house()
  ann = sitting.add_member(first.text(), :government)
  bea = sitting.add_member("Bea", :government)
  if first.surname == second.surname {
    expect sitting.member_called(second.text())?.id == ann
    expect sitting.add_member(second.text(), :opposition) fails :name_taken
    expect sitting.rename_member(bea, second.text()) fails :name_taken
  } else {
    expect sitting.member_called(second.text()) is none
    expect sitting.rename_member(bea, second.text()) succeeds
  }
}

test "the timetable is in order of time, and then of entry" {
  var sitting = small_house()
  ids = [900, 600, 900].map(time => sitting.add_vote(vote_at(time)))
  expect sitting.timetable().map(vote => vote.id) == [ids[1], ids[0], ids[2]]
}

test "a member's requests may touch, but not overlap" {
  var sitting = small_house()
  ann = sitting.add_member("Ann", :government)
  sitting.add_request(ann, Request { id: RequestId(0), span: Span { leaves: 600 } })
  sitting.add_request(ann, Request { id: RequestId(0), span: Span { returns: 600 } })
  expect sitting.add_request(ann, Request { id: RequestId(0), span: Span {} }) fails :overlapping(_)
  expect sitting.members[0].requests.map(request => request.span.leaves) == [0, 600]
}

test "a rebel keeps their position when the line changes, and a loyalist follows it" {
  var sitting = small_house()
  ann = sitting.add_member("Ann", :government)
  bea = sitting.add_member("Bea", :government)
  vote = Vote { ..vote_at(600), id: sitting.add_vote(vote_at(600)) }
  sitting.set_position(ann, vote, :no)
  sitting.set_position(bea, vote, :no)
  sitting.set_position(bea, vote, :aye)
  changed = Vote { ..vote, government_line: :abstain }
  expect sitting.members.map(member => member.position(changed)) == [:no, :abstain]
}

test "a surname is enough, until two members share it" {
  var sitting = small_house()
  _ = sitting.add_member("Ann Lee", :government)
  _ = sitting.add_member("Bea", :government)
  expect sitting.members.map(member => sitting.short_names()[member.id]) == ["Lee", "Bea"]
  _ = sitting.add_member("Cy Lee", :opposition)
  expect sitting.members.map(member => sitting.short_names()[member.id])
    == ["Ann Lee", "Bea", "Cy Lee"]
}

test "a surname is shared just when it reads the same" (first: Spelling, second: Spelling) {
  var sitting = small_house()
  ann = sitting.add_member("Ann {first.last_word()}", :government)
  _ = sitting.add_member("Cy {second.last_word()}", :opposition)
  expect (sitting.short_names()[ann] == first.last_word()) == (first.surname != second.surname)
}

test "a position can't be set on a vote that isn't there" {
  var sitting = small_house()
  ann = sitting.add_member("Ann", :government)
  expect sitting.set_position(ann, Vote { ..vote_at(600), id: VoteId(2) }, :no) fails :gone
}
