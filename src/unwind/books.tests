// The books that the command's tests share, and short ways to write their entries. A test varies a
// book by setting its fields.
import matched_gifts { Amount, Book, Change, Gift, Name, Sponsor }
import time { Date }

pub fn march(day: Int) -> Date { in_2027(3, day) }

fn in_2027(month: Int, day: Int) -> Date { Date.of(2027, month, day) else panic("no such day") }

pub fn gift(id: Name, donor: Name, date: Date, project: Name, amount: Amount) -> Gift {
  Gift { id, donor, date, project, amount }
}

pub fn reduction(id: Name, date: Date, to: Amount) -> Change {
  Change { date, gift: id, reduce_to: to }
}

pub fn redirection(id: Name, date: Date, to: Name) -> Change {
  Change { date, gift: id, redirect_to: to }
}

// Finds a sponsor's terms in a book, to read or to set.
pub fn terms_of(book: Book, name: Name) -> edit Sponsor {
  book.terms.value.sponsors.first_where(sponsor => sponsor.name == name)
    else panic("the book has no such sponsor")
}

const autumn_bytes: [u8] = embed "../../examples/autumn.json"
const autumn_report_bytes: [u8] = embed "../../examples/autumn.txt"

pub fn autumn_json() -> Text { autumn_bytes.utf8_lossy() }

pub fn autumn_report() -> Text { autumn_report_bytes.utf8_lossy() }

pub fn autumn_book() -> Book { Book.from_json(autumn_bytes) }
