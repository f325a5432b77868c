// No claim says what a view draws. So these open generated days, and compare each screen with the
// rules, which are proved.
import json
import test_tabs { BrowserTab, css, open_tab }
import ../helpers/actions { save_from_other_tab, set_safety_margin }
import ../helpers/days { open_day }
import ../helpers/readers { counts, names_owed, pairs, recall_lines, shown_votes, with_verdict }
import ../rules/book { Book }
import ../rules/clock
import ../rules/count { Tally }
import ../rules/effects
import ../rules/grants { Grant }
import ../rules/handover
import ../rules/house { Side }
import ../rules/notice
import ../rules/pairings { Agreement }
import ../rules/papers { Recall, Verdict }
import ../rules/propose
import ../rules/propose_leave
import ../rules/worlds { RoomyWorld, World }

with test_tabs

fn expect_board(tab: BrowserTab, book: Book) {
  timetable = book.sitting.timetable()
  tallies = timetable.map(vote => count.tally(book, vote))
  expect tab.texts(css(".vote-card .tally")) == tallies.map(it => "Aye {it.ayes} {it.noes} No")
  upset = timetable.filter(vote => count.is_upset(book, vote))
  expect tab.texts(css(".vote-card.upset .title")) == upset.map(vote => vote.title)
  expect tab.is_visible("Every result is as expected.") == upset.is_empty()
  for verdict in Verdict.all {
    answers = papers.all_answers(book).filter(answer => answer.verdict() == verdict)
    expect with_verdict(tab, verdict.name) == answers.map(answer => answer.member.name)
  }
}

test "the board shows a day's counts and verdicts, before and after its proposals" (world: World) {
  set_time_limit(120s)
  var book = world.book()
  tab = open_tab("/")
  save_from_other_tab(tab, book)
  expect_board(tab, book)

  proposed = propose.proposals(book)
  if proposed.is_empty() { return }
  shown = proposed.flat_map(agreement => effects.of_confirming(book, agreement))
  expect tab.count(css(".consequence.good")) == shown.count(it => it.restores_result())
  expect tab.count(css(".consequence.bad")) == shown.count(it => it.upsets_result())
  tab.click(
    if proposed.size == 1 {
      css(".proposed button", text: "Confirm")
    } else {
      "Confirm all {proposed.size}"
    }
  )
  expect book.confirm_all(proposed) is none
  expect_board(tab, book)
}

fn warnings_owed(book: Book, agreements: [Agreement]) -> List<Text> {
  var warnings = List<Text>()
  for effect in agreements.flat_map(agreement => effects.of_confirming(book, agreement)) {
    name = names_owed(book, [effect.vote.id])
    if effect.restores_result() { warnings.push("Restores the {name} result") }
    if effect.upsets_result() {
      warnings.push("Leaves the {name} vote {effect.after.describe().lower_ascii()}")
    }
  }

  warnings
}

test "a vote is named by its time, and by its title too if it shares its minute" (world: World) {
  set_time_limit(120s)
  book = world.book()
  tab = open_tab("/")
  save_from_other_tab(tab, book)
  proposed = propose.proposals(book)
  expect tab.texts(css(".pair .times"))
    == (proposed + book.agreements()).map(it => names_owed(book, it.votes))
  expect tab.texts(css(".consequence")) == warnings_owed(book, proposed)

  upset = book.sitting.votes.filter(vote => count.is_upset(book, vote)).map(vote => vote.id)
  if upset.size == 1 {
    expect tab.has_text(css(".outlook"), "The {names_owed(book, upset)} vote ")
  }

  if upset.size > 1 {
    expect tab.has_text(css(".outlook"), "at {names_owed(book, upset)}.")
  }

  tab.click("Add request")
  expect tab.texts(css(".misses"))
    == ["Would miss 4 votes: {names_owed(book, book.sitting.votes.map(vote => vote.id))}."]
  tab.click("Cancel")

  member = book.sitting.members.first_where(it => not it.requests.is_empty()) else return
  tab.click(member.name)
  possible = book.possible_agreements(member)
  listed = book.agreements().filter(it => it.pair.has(member.id)) + possible
  expect tab.texts(css(".partners small")) == listed.map(it => names_owed(book, it.votes))
  expect tab.texts(css(".partners .consequence")) == warnings_owed(book, possible)
}

// A day with its proposals confirmed, so that it has plenty of pairs.
fn paired_off(world: World) -> Book {
  var book = world.book()
  expect book.confirm_all(propose.proposals(book)) is none
  book
}

test "the slips and the recall list show what a day's papers say" (world: World) {
  set_time_limit(120s)
  book = paired_off(world)
  tab = open_day(book)
  tab.click("Slips")
  slips = papers.slips(book)
  expect tab.texts(css(".slip h3")) == slips.map(answer => answer.member.name)
  granted = slips.filter(answer => answer.verdict() == :may_leave)
  expect tab.texts(css(".slip:not(:has(.partial)) h3")) == granted.map(answer => answer.member.name)
  permitted = slips.flat_map(answer => answer.permitted.map(vote => clock.show(vote.time)))
  expect tab.texts(css(".slip li:not(.withheld) time")) == permitted

  tab.click("Recall list")
  tab.set_printing(true)
  expect recall_lines(tab).map(it => "{it.title()}: {it.member}") == papers.recalls(book)
    .flat_map(it => it.members.map(member => "{it.vote.title}: {member.name}"))
  absent = papers.all_answers(book).filter(answer => answer.verdict() == :goes_unpaired)
  expect tab.texts(css(".beyond-recall li")) == absent.map(
    answer => "{answer.member.name}: {names_owed(book, answer.unpaired.map(vote => vote.id))}"
  )
}

fn score(tally: Tally) -> Text { "{tally.describe()} ({tally.ayes}–{tally.noes})" }

test "breaking any pair shows each of its votes, and then the board has those counts" (
  world: World,
) {
  set_time_limit(120s)
  book = paired_off(world)
  pair = book.agreements().first()?.pair else return
  names = [pair.government, pair.opposition].map(id => book.sitting.member(id)?.name else "")
  tab = open_day(book)
  tab.click("Break {names.join(" and ")}")
  var listed = List<Text>()
  for line in shown_votes(tab).chunks(4) {
    listed.push("{line[0].cut(' ').1 else ""}: {line[1]}, {line[2]}")
  }

  affected = effects.of_breaking(book, pair)
  expect listed == affected.map(it => "{it.vote.title}: {score(it.before)}, {score(it.after)}")
  expect tab.texts(css("dialog .effect.changed"))
    == affected.filter(it => it.changes_result()).map(it => score(it.after))
  tab.click("Break the pair")
  expect_board(tab, effects.after_breaking(book, pair))
}

test "any handover shows each of its votes, and the board then differs by just those counts" (
  world: RoomyWorld,
  side: Side,
) {
  set_time_limit(120s)
  var book = world.book()
  expect book.confirm(propose.proposals(book).first() else return)
  offers = book.agreements().flat_map(it => handover.offers(book, it.pair, side))
  offer = offers.first() else return
  first = offer.pair.on(side)
  names = [first, offer.pair.other_than(first), offer.colleague].map(
    id => book.sitting.member(id)?.name else ""
  )
  tab = open_day(book)
  counted = counts(tab)
  tab.click(css(".name", text: names[0]))
  tab.click("Hand over the pair with {names[1]}")
  tab.click(css(".offers b", text: names[2]))
  shown = shown_votes(tab)
  tab.click("Hand over")

  after = json.decode<Book>(tab.stored(:local, "book") else "")
  recounted = counts(tab)
  var owed = List<Text>()
  for i, Recall { vote, members } in papers.recalls(after) {
    if not offer.votes.has(vote.id) {
      expect recounted[i] == counted[i]
      continue
    }

    tally = count.tally(after, vote)
    expect recounted[i] == "{tally.ayes}–{tally.noes}"
    var fates =
      "{names[0]} {if members.any(it => it.id == first) { "is recalled" } else { "stays away" }}."
    for ended in notice.ended_leave(book, after).filter(it => it.votes.has(vote.id)) {
      fates.add(" {book.sitting.member(ended.member)?.name else ""}'s leave ends.")
    }

    owed.extend([
      "{clock.show(vote.time)} {vote.title}",
      score(count.tally(book, vote)),
      score(tally),
      fates,
    ])
  }

  expect shown == owed
}

// Each member's name and votes, in the order of their first grant.
fn lines_owed(book: Book, grants: [Grant], between: Str, end: Str) -> List<Text> {
  grants.group_by(grant => grant.member).map((id, group) => {
    name = book.sitting.member(id)?.name else ""
    "{name}{between}{names_owed(book, group.map(grant => grant.vote))}{end}"
  })
}

test "the page shows a day's spares and proposed leave, and all the leave that then ends" (
  world: RoomyWorld,
) {
  set_time_limit(120s)
  var book = world.book()
  expect book.confirm_all(propose.proposals(book)) is none
  tab = open_tab("/")
  save_from_other_tab(tab, book)
  proposed = propose_leave.proposals(book, propose.proposals(book))
  listed = lines_owed(book, proposed, ": ", "")
  expect pairs(tab, "proposed-leave") == listed
  if listed.size == 1 { tab.click(css(".proposed-leave li button", text: "Grant")) }
  if listed.size > 1 { tab.click("Grant all {listed.size}") }
  expect book.grant_all(proposed) is none
  expect_board(tab, book)
  expect tab.count(css(".cell.on-leave")) == book.grants.size
  expect tab.texts(css(".spare"))
    == book.sitting.timetable()
      .filter_map(vote => book.spare(vote))
      .map(spare => if spare < 0 { "{-spare} short" } else { "Spare {spare}" })

  set_safety_margin(tab, "{world.safety_margin + 2}")
  after = json.decode<Book>(tab.stored(:local, "book") else "")
  ended = book.grants.filter(grant => not after.grants.has(grant))
  expect tab.texts(css(".notice li")) == lines_owed(book, ended, " is no longer on leave at ", ".")
  expect_board(tab, after)
}
