// The page's state: the book that's open.
import ./rules/book { Book }
import ./rules/example

pub var book: Book = example.day()

pub live timetable = @book.sitting.timetable()
