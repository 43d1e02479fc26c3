// The report's words for each change and for the overall comparison, and the list of sources.
import format
import matched_gifts { Amount, Appeal, Bonus, Book, Change, Scope, Spending, Sponsor, Terms }
import server/scenarios { CommandResult }
import ./books { autumn_book, gift, march, redirection, reduction }
import ./running { run_report, run_sources }

with scenarios

test "--sources names where each project's money came from" {
  expected = """
    Wetlands has received $2,501.00
      $1,250.50  gift G3 from Mei Chen
      $1,250.50  match for G3 from Kea Bank

    Seabirds has received $11,000.00
      $8,000.00  gift G1 from Aroha Ngata
      $3,000.00  match for G1 from Tūī Trust

    Kauri has received $3,000.00
      $1,500.00  gift G2 from Ben Carter
      $1,500.00  match for G2 from Kea Bank

    """
  expect run_sources(autumn_book()) == CommandResult { stdout: expected }
}

test "the report says when a shortfall remains or clears, and when a target is regained" {
  var book = autumn_book()
  book.changes += [
    reduction("G3", march(28), to: 1000),
    redirection("G1", march(29), to: "Wetlands"),
    Change { date: march(30), gift: "G2", redirect_to: "Seabirds", reduce_to: 100 },
  ]
  lines = run_report(book).stdout.lines()
  expect lines.has("  Wetlands loses $501.00, and is still overspent, by $10,000.00")
  expect lines.has("  Autumn Appeal reaches its target of $9,000.00, with $9,000.00")
  expect lines.has("  Wetlands gains $20,500.00, and is no longer overspent")
  expect lines.has(
    "2027-03-30: Ben Carter reduces gift G2 from $1,500.00 to $100.00, and redirects it from "
      + "Kauri to Seabirds"
  )
}

// Mei's gift to Kauri is redirected to Dunes the next day. There's no sponsor and no appeal.
fn redirected_book(given: Amount) -> Book {
  Book {
    terms: format.Flat(Terms { projects: ["Kauri", "Dunes"] }),
    gifts: [gift("G1", "Mei", march(1), "Kauri", given)],
    changes: [redirection("G1", march(2), to: "Dunes")],
  }
}

test "changes that undo each other come to nothing overall" {
  var book = redirected_book(given: 5)
  book.changes.insert(0, redirection("G1", march(3), to: "Kauri"))
  expect run_report(book).stdout.contains(
    "Overall, compared with no changes\n"
      + "  No project gains or loses, and no sponsor's total changes\n\n"
  )
}

// Without the change, G2 would have earned the bonus, and Dunes would have been overspent.
test "the report doesn't refund a bonus that was never paid" {
  var book = redirected_book(given: 800)
  bonus = Bonus { appeal: "Autumn", project: "Kauri", amount: 5000 }
  edit terms = book.terms.value
  terms.appeals = [Appeal { name: "Autumn", target: 1000, covers: Scope { projects: ["Kauri"] } }]
  terms.sponsors = [Sponsor { name: "Moa Foods", cap: 5000, bonuses: [bonus] }]
  book.gifts.push(gift("G2", "Ben", march(3), "Kauri", 300))
  book.spending = [Spending { date: march(4), project: "Dunes", amount: 500 }]
  overall = """
    Overall, compared with no changes
      Autumn misses its target of $1,000.00, with $300.00
      Kauri loses $5,800.00
      Dunes gains $800.00, and avoids being overspent by $500.00
      Moa Foods pays $5,000.00 less

    """
  printed = run_report(book).stdout
  expect not printed.contains("Refund")
  expect printed.contains(overall)
}

test "the overall section shows a target that a change meets, and a shortfall that it lessens" {
  var book = redirected_book(given: 5)
  spring = Appeal { name: "Spring", target: 5, covers: Scope { projects: ["Dunes"] } }
  book.terms.value.appeals = [spring]
  book.spending = [Spending { date: march(4), project: "Dunes", amount: 7 }]
  overall = """
    Overall, compared with no changes
      Spring meets its target of $5.00, with $5.00
      Kauri loses $5.00
      Dunes gains $5.00, and ends overspent by $2.00 instead of $7.00

    """
  expect run_report(book).stdout.contains(overall)
}
