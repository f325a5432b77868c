// The page's state: the book that's open, what follows from it, and the ways to change it.
import storage
import extra/undo
import widgets/toasts
import ./rules/book { Agreement, Book, Pair, Pairing, gather }
import ./rules/clock
import ./rules/effects
import ./rules/example
import ./rules/house { MemberId, VoteId }
import ./rules/propose
import ./rules/sitting { Sitting }

var history = undo.History<Book>.new(max_steps: 200)

// If the history outlived another tab's change, Undo would erase that tab's work.
live store = storage.slot("book", example.day(), on.outside_change: @history.clear())

pub live book = @store.value
pub live is_unreadable = @store.is_unreadable
pub live can_undo = @history.can_undo()
pub live can_redo = @history.can_redo()

// The pair that the pointer or the focus is on, which the board picks out.
pub var spotlight: Pair? = none

pub live timetable = @book.sitting.timetable()
pub live confirmed = @book.agreements()
pub live proposed = propose.proposals(@book)

// A saved day may still remember a pair whose member has been removed.
pub live kept_apart = @book.kept_apart.filter(pair => pair.is_in(@book.sitting))

pub fn name_of(id: MemberId) -> Text { @book.sitting.member(id)?.name else "" }

pub fn short_name_of(id: MemberId) -> Text {
  @book.sitting.short_name(@book.sitting.member(id) else return "")
}

pub fn names_of(pair: Pair) -> Text { "{name_of(pair.government)} and {name_of(pair.opposition)}" }

pub fn times_of(votes: [VoteId]) -> Text {
  @timetable.filter(vote => votes.has(vote.id)).map(vote => clock.show(vote.time)).join(", ")
}

pub fn proposal_for(id: MemberId, vote: VoteId) -> Pair? {
  @proposed.first_where(it => it.pair.has(id) and it.votes.has(vote))?.pair
}

pub fn shine_on(pair: Pair?) { @spotlight = pair }

// Every change to the book comes through here, and is one step for Undo.
fn commit(take next: Book) {
  if next == @book { return }
  @history.record(@book)
  save(next)
}

pub fn undo_change() {
  var restored = copy @book
  if @history.undo(edit restored) { save(restored) }
}

pub fn redo_change() {
  var restored = copy @book
  if @history.redo(edit restored) { save(restored) }
}

fn save(next: Book) {
  @store.set(next)

  // What the pointer was on may be gone, and then it never says that it has left.
  @spotlight = none
}

pub fn open_book(take other: Book) { commit(other) }

// Takes an edited sitting, and tells the whip of any pairs that the edit has ended.
pub fn revise(take sitting: Sitting) {
  var next = @book
  lapsed = next.revise(sitting)
  if not lapsed.is_empty() {
    toasts.show(describe_lapsed(lapsed), kind: :warning, duration: 12s)
  }

  commit(next)
}

fn describe_lapsed(pairings: [Pairing]) -> Text {
  gather(@book.sitting, pairings)
    .map(it => "{names_of(it.pair)} are no longer paired at {times_of(it.votes)}.")
    .join(" ")
}

pub fn confirm(agreements: [Agreement]) {
  var next = @book
  if next.confirm_all(agreements) is some(refused) {
    toasts.show("{names_of(refused)} can no longer be paired for those votes.", kind: :error)
    return
  }

  commit(next)
}

pub fn break_pair(pair: Pair) { commit(effects.after_breaking(@book, pair)) }

pub fn decline(pair: Pair) {
  var next = @book
  next.keep_apart(pair)
  commit(next)
}

pub fn allow(pair: Pair) {
  var next = @book
  next.allow(pair)
  commit(next)
}
