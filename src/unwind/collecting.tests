// Money that's refunded to a sponsor that isn't invoiced, and is collected when it falls due again.
import matched_gifts { Amount, Appeal, Book, Pledge, Scope, Sponsor }
import server/scenarios
import ./books {
  gift, keeping_book, october, one_gift_book, redirection, reduction, september, spring_bonus,
  terms_of,
}
import ./running { report_rows, report_sections, run_report }

with scenarios

// Kea Bank is refunded $300.
fn refunded_book() -> Book {
  Book { ..one_gift_book(1000), changes: [reduction("G1", october(5), to: 700)] }
}

// Wetlands then gets three more gifts.
fn later_gifts_book(cap: Amount) -> Book {
  var book = refunded_book()
  terms_of(edit book, "Kea Bank").cap = cap
  book.gifts += [
    gift("G2", "Ben Carter", october(8), "Wetlands", 200),
    gift("G3", "Sam Reid", october(9), "Wetlands", 250),
    gift("G4", "Mei Chen", october(10), "Wetlands", 50),
  ]
  book
}

const ben_gives = "2027-10-08: Ben Carter gives $200.00 to Wetlands, as gift G2\n"

test "refunded matching is collected again as later gifts take it up" {
  sections = report_sections(later_gifts_book(cap: each(1000, 5000)))
  expect sections[0].ends_with("  Refund $300.00 to Kea Bank")
  expect sections[1] == ben_gives + "  Collect $200.00 again from Kea Bank"
  expect sections[2]
    == "2027-10-09: Sam Reid gives $250.00 to Wetlands, as gift G3\n"
      + "  Collect $100.00 again from Kea Bank"
  expect sections[3].starts_with("Overall")
}

test "what a change has collected isn't collected again" {
  var book = later_gifts_book(cap: 5000)
  book.gifts.push(gift("G5", "Tama", september(2), "Seabirds", 250))
  book.changes.push(redirection("G5", october(6), to: "Wetlands"))
  sections = report_sections(book)
  expect sections[1].ends_with("  Collect $250.00 more from Kea Bank")
  expect sections[2] == ben_gives + "  Collect $50.00 again from Kea Bank"
  expect sections[3].starts_with("Overall")
}

test "a bonus that a kept gift earns back is collected before it's refunded again" {
  var book = keeping_book()
  book.changes.push(redirection("K1", october(10), to: "Seabirds"))
  sections = report_sections(book)
  expect sections[0].ends_with("  Refund $500.00 to Moa Foods")
  expect sections[1]
    == "2027-10-06: Kea Bank gives $300.00 to Wetlands, as gift K1\n"
      + "  Collect $500.00 again from Moa Foods"
  expect sections[2].ends_with("  Refund $500.00 to Moa Foods")
  expect sections[3].starts_with("Overall, compared with no changes or kept credit\n")
}

test "a public gift collects again from each sponsor as they're listed, and another gift doesn't" {
  var book = refunded_book()
  half = Pledge { covers: Scope { projects: ["Wetlands"] }, for_every: 2 }
  book.terms.value.sponsors.insert(0, Sponsor { name: "Tūī Trust", cap: 2000, pledges: [half] })
  book.gifts.push(gift("G2", "Ben Carter", october(8), "Wetlands", 400))
  section = """
    2027-10-08: Ben Carter gives $400.00 to Wetlands, as gift G2
      Collect $150.00 again from Tūī Trust
      Collect $300.00 again from Kea Bank
    """
  expect report_sections(book)[1] == section

  book.gifts[1].is_public = false
  expect report_sections(book)[1].starts_with("Overall")
}

test "a refunded bonus is collected again as a match" {
  var book = one_gift_book(1000)
  spring = Appeal { name: "Spring", target: 1000, covers: Scope { projects: ["Wetlands"] } }
  book.terms.value.appeals = [spring]
  edit bank = terms_of(edit book, "Kea Bank")
  bank.cap = 2500
  bank.pledges[0].covers.projects = ["Wetlands", "Seabirds"]
  bank.bonuses = [spring_bonus()]
  book.changes = [redirection("G1", october(5), to: "Seabirds")]
  book.gifts.push(gift("G2", "Ben Carter", october(8), "Seabirds", 600))

  sections = report_sections(book)
  expect sections[0].ends_with("  Refund $500.00 to Kea Bank")
  expect sections[1]
    == "2027-10-08: Ben Carter gives $600.00 to Seabirds, as gift G2\n"
      + "  Collect $500.00 again from Kea Bank"
  expect report_rows(book).has("Kea Bank $1,600.00 $0.00 $1,600.00 $2,500.00")
}

test "a gift that's entered late shrinks a refund, and nothing says to collect the rest" {
  var book = refunded_book()
  book.gifts.push(gift("G2", "Ben Carter", september(25), "Wetlands", 200))
  expect report_sections(book)[0].ends_with("  Refund $100.00 to Kea Bank")
  expect not run_report(book).stdout.contains("Collect")
}
