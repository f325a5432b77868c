// The page's state: the book that's open, and what follows from it.
import ./rules/book { Book, Pair }
import ./rules/example
import ./rules/house { MemberId }
import ./rules/propose

pub var book: Book = example.day()

// The pair that the pointer or the focus is on, which the board picks out.
pub var spotlight: Pair? = none

pub live timetable = @book.sitting.timetable()
pub live confirmed = @book.agreements()
pub live proposed = propose.proposals(@book)

pub fn name_of(id: MemberId) -> Text { @book.sitting.member(id)?.name else "" }

pub fn short_name_of(id: MemberId) -> Text {
  @book.sitting.short_name(@book.sitting.member(id) else return "")
}

pub fn shine_on(pair: Pair?) { @spotlight = pair }
