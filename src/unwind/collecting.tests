// Money that's refunded to a sponsor that isn't invoiced, and is collected when it falls due again.
import matched_gifts { Amount, Book }
import server/scenarios
import ./books {
  gift, keeping_book, october, one_gift_book, redirection, reduction, september, terms_of,
}
import ./running { report_sections }

with scenarios

// Kea Bank is refunded $300.
fn refunded_book() -> Book {
  Book { ..one_gift_book(1000), changes: [reduction("G1", october(5), to: 700)] }
}

// Wetlands then gets three more gifts.
fn later_gifts_book(cap: Amount) -> Book {
  var book = refunded_book()
  terms_of(edit book, "Kea Bank").cap = cap
  book.gifts += [
    gift("G2", "Ben Carter", october(8), "Wetlands", 200),
    gift("G3", "Sam Reid", october(9), "Wetlands", 250),
    gift("G4", "Mei Chen", october(10), "Wetlands", 50),
  ]
  book
}

const ben_gives = "2027-10-08: Ben Carter gives $200.00 to Wetlands, as gift G2\n"

test "refunded matching is collected again as later gifts take it up" {
  sections = report_sections(later_gifts_book(cap: each(1000, 5000)))
  expect sections[0].ends_with("  Refund $300.00 to Kea Bank")
  expect sections[1] == ben_gives + "  Collect $200.00 again from Kea Bank"
  expect sections[2]
    == "2027-10-09: Sam Reid gives $250.00 to Wetlands, as gift G3\n"
      + "  Collect $100.00 again from Kea Bank"
  expect sections[3].starts_with("Overall")
}

test "what a change has collected isn't collected again" {
  var book = later_gifts_book(cap: 5000)
  book.gifts.push(gift("G5", "Tama", september(2), "Seabirds", 250))
  book.changes.push(redirection("G5", october(6), to: "Wetlands"))
  sections = report_sections(book)
  expect sections[1].ends_with("  Collect $250.00 more from Kea Bank")
  expect sections[2] == ben_gives + "  Collect $50.00 again from Kea Bank"
  expect sections[3].starts_with("Overall")
}

test "a bonus that a kept gift earns back is collected before it's refunded again" {
  var book = keeping_book()
  book.changes.push(redirection("K1", october(10), to: "Seabirds"))
  sections = report_sections(book)
  expect sections[0].ends_with("  Refund $500.00 to Moa Foods")
  expect sections[1]
    == "2027-10-06: Kea Bank gives $300.00 to Wetlands, as gift K1\n"
      + "  Collect $500.00 again from Moa Foods"
  expect sections[2].ends_with("  Refund $500.00 to Moa Foods")
  expect sections[3].starts_with("Overall, compared with no changes or kept credit\n")
}
