// The books that the command's tests share, and short ways to write their entries. A test varies a
// book by setting its fields.
import format
import matched_gifts {
  Amount, Appeal, Bonus, Book, Change, Gift, Name, Pledge, Scope, Spending, Sponsor, Terms,
  Transfer,
}
import time { Date }

pub fn march(day: Int) -> Date { in_2027(3, day) }

pub fn april(day: Int) -> Date { in_2027(4, day) }

pub fn september(day: Int) -> Date { in_2027(9, day) }

pub fn october(day: Int) -> Date { in_2027(10, day) }

pub fn november(day: Int) -> Date { in_2027(11, day) }

fn in_2027(month: Int, day: Int) -> Date { Date.of(2027, month, day) else panic("no such day") }

pub fn gift(id: Name, donor: Name, date: Date, project: Name, amount: Amount) -> Gift {
  Gift { id, donor, date, project, amount }
}

pub fn reduction(id: Name, date: Date, to: Amount) -> Change {
  Change { date, gift: id, reduce_to: to }
}

pub fn redirection(id: Name, date: Date, to: Name) -> Change {
  Change { date, gift: id, redirect_to: to }
}

pub fn transfer(sponsor: Name, date: Date, amount: Amount) -> Transfer {
  Transfer { date, sponsor, amount }
}

// Finds a sponsor's terms in a book, to read or to set.
pub fn terms_of(book: Book, name: Name) -> edit Sponsor {
  book.terms.value.sponsors.first_where(sponsor => sponsor.name == name)
    else panic("the book has no such sponsor")
}

const autumn_bytes: [u8] = embed "../../examples/autumn.json"
const autumn_report_bytes: [u8] = embed "../../examples/autumn.txt"

pub fn autumn_json() -> Text { autumn_bytes.utf8_lossy() }

pub fn autumn_report() -> Text { autumn_report_bytes.utf8_lossy() }

pub fn autumn_book() -> Book { Book.from_json(autumn_bytes) }

// Kea Bank and Moa Foods are invoiced. Kea Bank pays $5,000, and ends with a credit of $2,249.50.
pub fn invoiced_autumn_book() -> Book {
  var book = autumn_book()
  terms_of(edit book, "Kea Bank").is_invoiced = true
  terms_of(edit book, "Moa Foods").is_invoiced = true
  book.payments = [transfer("Kea Bank", march(10), 5000)]
  book
}

// That credit is then refunded in full.
pub fn settled_autumn_book() -> Book {
  Book { ..invoiced_autumn_book(), refunds: [transfer("Kea Bank", march(27), 2249.50)] }
}

// Kea Bank's $400 pays G1's match and half of the bonus, before G2's match falls due.
pub fn part_paid_book(changes: List<Change> = []) -> Book {
  bank = Sponsor {
    name: "Kea Bank",
    cap: 1000,
    pledges: [Pledge { covers: Scope { projects: ["Wetlands", "Seabirds"] } }],
    bonuses: [Bonus { appeal: "Spring", project: "Wetlands", amount: 200 }],
    is_invoiced: true,
  }

  spring = Appeal { name: "Spring", target: 100, covers: Scope { projects: ["Wetlands"] } }
  terms = Terms { projects: ["Wetlands", "Seabirds"], sponsors: [bank], appeals: [spring] }
  Book {
    terms: format.Flat(terms),
    gifts: [
      gift("G1", "Mei", september(1), "Wetlands", 300),
      gift("G2", "Ben", september(3), "Seabirds", 150),
    ],
    payments: [transfer("Kea Bank", september(2), 400)],
    changes,
  }
}

pub fn spring_bonus() -> Bonus { Bonus { appeal: "Spring", project: "Wetlands", amount: 500 } }

// Reducing G1 leaves Kea Bank with a credit of $300, loses Moa Foods' bonus, and leaves Wetlands
// overspent by $600.
pub fn spring_book() -> Book {
  pledge = Pledge { covers: Scope { projects: ["Wetlands"], closes: september(30) } }
  covers = Scope { projects: ["Wetlands"], closes: october(31) }
  terms = Terms {
    projects: ["Wetlands", "Seabirds"],
    sponsors: [
      Sponsor { name: "Kea Bank", cap: 1000, pledges: [pledge], is_invoiced: true },
      Sponsor { name: "Moa Foods", cap: 500, bonuses: [spring_bonus()] },
    ],
    appeals: [Appeal { name: "Spring", target: 1000, covers }],
  }

  Book {
    terms: format.Flat(terms),
    gifts: [gift("G1", "Aroha Ngata", september(1), "Wetlands", 1000)],
    payments: [transfer("Kea Bank", september(10), 1000)],
    spending: [Spending { date: september(20), project: "Wetlands", amount: 2000 }],
    changes: [reduction("G1", october(5), to: 700)],
  }
}

// The refund that keeps all of that credit.
pub const kept_credit = Transfer {
  date: october(6),
  sponsor: "Kea Bank",
  amount: 300,
  keep_for: "Wetlands",
  gift: "K1",
}

pub fn keeping_book(refund: Transfer = kept_credit) -> Book {
  Book { ..spring_book(), refunds: [refund] }
}

// Kea Bank isn't invoiced, and matches Wetlands dollar for dollar, up to $1,000.
pub fn one_gift_book(given: Amount) -> Book {
  pledge = Pledge { covers: Scope { projects: ["Wetlands"] } }
  bank = Sponsor { name: "Kea Bank", cap: 1000, pledges: [pledge] }
  Book {
    terms: format.Flat(Terms { projects: ["Wetlands", "Seabirds"], sponsors: [bank] }),
    gifts: [gift("G1", "Aroha Ngata", september(1), "Wetlands", given)],
  }
}
