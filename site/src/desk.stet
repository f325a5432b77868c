// The page's state: the book that's open, what follows from it, and the ways to change it.
import json
import storage
import extra/undo
import widgets/toasts
import ./rules/book { Book }
import ./rules/effects
import ./rules/example
import ./rules/grants { Grant, by_member }
import ./rules/house { MemberId, Vote, VoteId }
import ./rules/naming
import ./rules/notice { Notice }
import ./rules/pairings { Agreement, Handover, Pair }
import ./rules/propose
import ./rules/propose_leave
import ./rules/sitting { Sitting }

// What a change does to the notices.
type Change = quiet | adds_notice(Notice) | replaces_day

// A book, and the change that led to it, so that Undo and Redo keep the notices true.
data Version { book: Book, change: Change }

var history = undo.History<Version>.new(max_steps: 200)
var last_change = Change.quiet

// The newest comes first.
pub var notices: List<Notice> = []
pub var last_notice_id = 0

const book_key = "book"

// The slot copies text that it can't read to this key, before it saves over that.
const unread_key = "book.unread"

// If the history outlived another tab's change, Undo would erase that tab's work.
live store = storage.slot(book_key, example.day(), on.outside_change: @history.clear())

pub live book = @store.value
pub live can_undo = @history.can_undo()
pub live can_redo = @history.can_redo()

// The text of the last saved day that couldn't be read, until it's discarded.
pub var unread: Text? = none

// A tab that has a day open keeps it, even if what's saved becomes unreadable.
pub live is_example_standing_in = @store.is_unreadable and @store.found is none

live other_tabs = storage.watch(book_key, on.outside_change: keep_unread())

task notice_unreadable {
  restart on @store.is_unreadable

  keep_unread()
}

// The pair that the pointer or the focus is on, which the board picks out.
pub var spotlight: Pair? = none

pub live timetable = @book.sitting.timetable()
pub live confirmed = @book.agreements()
pub live proposed = propose.proposals(@book)
pub live proposed_grants = propose_leave.proposals(@book, @proposed)
pub live proposed_leave = by_member(@proposed_grants)

// A saved day may still remember a pair whose member has been removed.
pub live kept_apart = @book.kept_apart.filter(pair => pair.is_in(@book.sitting))

pub fn name_of(id: MemberId) -> Text { naming.of_member(@book.sitting, id) }

live short_names = @book.sitting.short_names()

pub fn short_name_of(id: MemberId) -> Text { @short_names.get(id) else "" }

pub fn names_of(pair: Pair) -> Text { naming.of_pair(@book.sitting, pair) }

pub fn time_of(vote: Vote) -> Text { naming.by_time(@book.sitting, vote) }

pub fn times_of(votes: [VoteId]) -> Text { naming.by_times(@book.sitting, votes) }

pub fn proposal_for(id: MemberId, vote: VoteId) -> Pair? {
  @proposed.first_where(it => it.pair.has(id) and it.votes.has(vote))?.pair
}

pub fn shine_on(pair: Pair?) { @spotlight = pair }

// Every change to the book comes through here, and is one step for Undo.
fn commit(take next: Book, change: Change = :quiet) {
  announce(change)
  if next == @book { return }
  @history.record(current_version())
  save(Version { book: next, change })
}

pub fn undo_change() {
  var restored = current_version()
  if not @history.undo(edit restored) { return }
  if @last_change is :adds_notice(notice) { dismiss(notice.id) }
  save(restored)
}

pub fn redo_change() {
  var restored = current_version()
  if not @history.redo(edit restored) { return }
  announce(restored.change)
  save(restored)
}

fn current_version() -> Version { Version { book: @book, change: @last_change } }

fn announce(change: Change) {
  match change {
    :quiet => {}
    :adds_notice(notice) => @notices.insert(0, notice)
    :replaces_day => @notices.clear()
  }
}

pub fn dismiss(id: Int) { @notices.retain(notice => notice.id != id) }

fn save(next: Version) {
  @store.set(next.book)
  @last_change = next.change
  keep_unread()

  // What the pointer was on may be gone, and then it never says that it has left.
  @spotlight = none
}

// Unreadable text is copied at once, since whatever replaces it may not be the slot. If there's no
// room for a copy, the slot refuses to save over it.
fn keep_unread() {
  @unread = Storage.get(:local, unread_key)
  if not @store.is_unreadable { return }
  saved = Storage.get(:local, book_key) else return
  if saved == @unread or json.try_decode<Book>(saved) is not none { return }
  _ = Storage.set(:local, unread_key, saved)
  @unread = saved
}

// Erases just the text that the whip was asked about, since another may have come meanwhile.
pub fn discard_unread(text: Str) {
  if Storage.get(:local, book_key) == text {
    open = copy @book
    _ = Storage.set(:local, book_key, none)
    @store.set(open)
  }

  if Storage.get(:local, unread_key) == text { _ = Storage.set(:local, unread_key, none) }
  keep_unread()
}

pub fn open_book(take other: Book) { commit(other, change: :replaces_day) }

// Takes an edited sitting.
pub fn revise(take sitting: Sitting) {
  var next = @book
  next.revise(sitting)
  commit_with_notice(next)
}

// Tells the whip of any pairs, leave or slips that no longer stand.
fn commit_with_notice(take next: Book) {
  owed = notice.of_change(@last_notice_id + 1, @book, next) else return commit(next)
  @last_notice_id = owed.id
  commit(next, change: :adds_notice(owed))
}

pub fn confirm(agreements: [Agreement]) {
  var next = @book
  if next.confirm_all(agreements) is some(refused) {
    toasts.show("{names_of(refused)} can no longer be paired for those votes.", kind: :error)
    return
  }

  commit(next)
}

pub fn break_pair(pair: Pair) { commit_with_notice(effects.after_breaking(@book, pair)) }

pub fn hand_over(handover: Handover) {
  next = effects.after_handing_over(@book, handover) else {
    toasts.show("{name_of(handover.colleague)} can no longer take over those votes.", kind: :error)
    return
  }

  commit_with_notice(next)
}

pub fn decline(pair: Pair) {
  var next = @book
  next.keep_apart(pair)
  commit(next)
}

pub fn allow(pair: Pair) {
  var next = @book
  next.allow(pair)
  commit(next)
}

pub fn grant(grants: [Grant]) {
  var next = @book
  if next.grant_all(grants) is some(refused) {
    toasts.show("{name_of(refused.member)} can no longer have that leave.", kind: :error)
    return
  }

  commit(next)
}

pub fn withdraw(grant: Grant) {
  var next = @book
  next.withdraw(grant)
  commit(next)
}

pub fn decline_leave(id: MemberId) {
  var next = @book
  next.pass_over(id)
  commit(next)
}

pub fn allow_leave(id: MemberId) {
  var next = @book
  next.allow_leave(id)
  commit(next)
}
