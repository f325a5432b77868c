// What a saved day may hold. The browser's storage and a day's file are read in the same way.
import json
import ./book { Book }
import ./worlds { World }

// The first release saved this, after a vote with rebels had been removed, and a pair had been
// broken in one tab just after its member was removed in another.
const first_release: Str = embed "samples/first_release.json"

// Reads that day with one piece of its text replaced.
fn read_with(piece: Str, replacement: Str) -> Book? {
  expect first_release.contains(piece)
  json.try_decode<Book>(first_release.replace(piece, replacement))
}

test "a day that the first release saved is read whole" {
  expect json.encode(json.decode<Book>(first_release))
    == first_release.trim().replace("}]}", `}],"grants":[],"passed_over":[]}`)
}

test "two members can't have one name" {
  expect read_with("Edda Lind", each("Ada Thorne", "ADA THORNE", " ada thorne", "Ivo Castell"))
    is none
  expect read_with("Edda Lind", "Ada Thorn") is not none
}

test "a day that was saved with two names that only look alike is still read" {
  expect read_with("Edda Lind", each("Ada  Thorne", "Ada Thorne\u{200b}", "\u{200b}")) is not none
}

// Bram Okafor's request has the id 10, and lasts until minute 780. This gives him a later one.
fn with_second_request(id: Int, leaves: Int) -> Book? {
  first = `"reason":"Opening a school","is_firm":false}`
  second = json.fill(`{"id":?,"span":{"leaves":?}}`, id, leaves)
  read_with(first, "{first},{second}")
}

test "a member's requests can't overlap, or share an id" {
  expect with_second_request(22, 780) is not none
  expect with_second_request(22, 779) is none
  expect with_second_request(10, 780) is none
}

test "a member's requests can't be out of order" {
  late = `{"id":22,"span":{"leaves":900}},`
  expect read_with(`{"id":10,`, late + `{"id":10,`) is none
}

// The last id that was given out is 28.
test "nothing can have an id that's yet to be given out" {
  expect with_second_request(29, 780) is none
  expect read_with(`[[5,"abstain"]]`, `[[29,"abstain"]]`) is none
  expect read_with(`"last_id":28`, `"last_id":27`) is none
}

test "no name or title can be blank" {
  name = each("Edda Lind", "The Salt Budget", "Harbor League", "Assembly of Varrow, day 41")
  expect read_with(name, each("", "  ")) is none
}

test "a pair can't be kept apart twice" {
  pair = `{"government":9,"opposition":21}`
  expect read_with(pair, "{pair},{pair}") is none
}

test "any day reads back as it was saved" (world: World) {
  book = world.book()
  expect json.decode<Book>(json.encode(book)) == book
}

test "a day that has used up its ids refuses more, without a panic" {
  book = read_with(`"last_id":28`, `"last_id":9223372036854775807`) else panic("it should be read")
  var sitting = copy book.sitting
  member = book.sitting.members[1]
  expect sitting.add_member("Zed", :government) fails :out_of_ids
  expect sitting.add_vote(book.sitting.votes[0]) fails :out_of_ids
  sitting.withdraw_request(member.id, member.requests[0].id)
  expect sitting.add_request(member.id, member.requests[0]) fails :out_of_ids
}

test "a safety margin has to be from 1 to 999, for the day or a vote" {
  place = each(`"last_id":28`, `"is_barred":true`)
  expect read_with(place, `"safety_margin":` + each("1", "999") + ",{place}") is not none
  expect read_with(place, `"safety_margin":` + each("0", "1000", "2.5") + ",{place}") is none
}

// Ada Thorne has the id 7, and nobody has 29.
test "only a member of the day can be passed over, and only once" {
  expect read_with(`"kept_apart"`, `"passed_over":[7],"kept_apart"`) is not none
  expect read_with(`"kept_apart"`, `"passed_over":` + each("[7,7]", "[29]") + `,"kept_apart"`)
    is none
}
