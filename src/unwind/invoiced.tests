// Payments from invoiced sponsors and refunds to them, and how the report shows their money.
import matched_gifts { Book, Transfer }
import time { Date }
import server/scenarios { CommandResult }
import ./books {
  april, autumn_book, autumn_report, gift, invoiced_autumn_book, march, part_paid_book, redirection,
  reduction, september, settled_autumn_book, spring_book, terms_of, transfer,
}
import ./running { account_rows, cash_rows, refused, report_sections, run_report, run_sources }

with scenarios

// Returns the overall section and the three tables after it.
fn autumn_ending() -> Text {
  "Overall" + (autumn_report().cut_text("Overall").1 else panic("the example has changes"))
}

fn with_payment(take book: Book, payment: Transfer) -> Book {
  book.payments.push(payment)
  book
}

fn run_refund(refund: Transfer) -> CommandResult {
  run_report(Book { ..invoiced_autumn_book(), refunds: [refund] })
}

test "payments and refunds alter neither the overall section nor the first three tables" {
  expect run_report(invoiced_autumn_book()).stdout.contains(autumn_ending())
  expect run_report(settled_autumn_book()).stdout.contains(autumn_ending())
}

test "a refund beyond the credit is a mistake, which gives the most that was allowed" {
  expect run_refund(transfer("Kea Bank", march(27), 2249.51)) == refused(
    "the refund of $2,249.51 to Kea Bank on 2027-03-27: Kea Bank can be refunded at most "
      + "$2,249.50, which is its credit"
  )
  expect run_refund(transfer("Kea Bank", march(26), 1)) == refused(
    "the refund of $1.00 to Kea Bank on 2027-03-26: Kea Bank can be refunded at most $0.00, "
      + "which is its credit"
  )
  expect run_refund(transfer("Moa Foods", march(27), 5000)) == refused(
    "the refund of $5,000.00 to Moa Foods on 2027-03-27: Moa Foods can be refunded at most "
      + "$0.00, which is its credit"
  )
}

test "a payment beyond the cap is a mistake, which gives the most that was allowed" {
  book = settled_autumn_book()
  expect run_report(with_payment(book, transfer("Kea Bank", march(28), 7249.50))).exit_code == 0
  expect run_report(with_payment(book, transfer("Kea Bank", march(28), 7249.51))) == refused(
    "the payment of $7,249.51 from Kea Bank on 2027-03-28: Kea Bank can pay at most $7,249.50 "
      + "more within its cap"
  )
}

test "a payment has to be of something, from an invoiced sponsor" {
  book = invoiced_autumn_book()
  expect run_report(with_payment(book, transfer("Tūī Trust", march(28), 1))) == refused(
    "the payment of $1.00 from Tūī Trust on 2027-03-28: Tūī Trust isn't invoiced, so it pays as "
      + "amounts fall due"
  )
  expect run_report(with_payment(book, transfer("Kea", march(28), 1)))
    == refused("the payment of $1.00 from Kea on 2027-03-28: there's no sponsor named Kea")
  expect run_report(with_payment(book, transfer("Kea Bank", march(28), 0)))
    == refused("the payment of $0.00 from Kea Bank on 2027-03-28: the amount can't be zero")
}

fn part_paid_and_reduced() -> Book { part_paid_book([reduction("G1", september(4), to: 200)]) }

fn part_paid_and_redirected() -> Book {
  part_paid_book([redirection("G1", september(4), to: "Seabirds")])
}

test "a change gives an invoiced sponsor's standing, in place of a refund" {
  expected = autumn_report()
    .replace(
      "Refund $7,249.50 to Kea Bank",
      "Kea Bank pays $7,249.50 less, and can be refunded $2,249.50",
    )
    .replace("Refund $5,000.00 to Moa Foods", "Moa Foods pays $5,000.00 less, and is settled")
  expect not expected.contains("Refund")
  expect run_report(invoiced_autumn_book()).stdout.starts_with(expected)
  expect run_report(settled_autumn_book()).stdout.starts_with(expected)
  expect run_report(part_paid_and_reduced()).stdout
    .contains("  Kea Bank pays $100.00 less, and owes $150.00\n")
  expect run_report(part_paid_and_redirected()).stdout
    .contains("  Kea Bank pays $200.00 less, and owes $50.00\n")
}

test "a change gives an invoiced sponsor's standing, in place of collecting from it" {
  var book = autumn_book()
  terms_of(edit book, "Tūī Trust").is_invoiced = true
  printed = run_report(book).stdout
  expect printed.contains("  Tūī Trust pays $3,000.00 more, and owes $3,000.00\n")
  expect not printed.contains("Collect")
}

test "a gift that's redirected years later is matched and counted by its own date" {
  var book = spring_book()
  book.gifts.push(gift("G2", "Ben Carter", september(25), "Seabirds", 300))
  book.changes.push(redirection("G2", Date { year: 2030, month: 3, day: 1 }, to: "Wetlands"))
  lines = report_sections(book)[1].lines().map(line => Text(line))
  expect lines.has("  Spring reaches its target of $1,000.00, with $1,000.00")
  expect lines.has("  Kea Bank pays $300.00 more, and is settled")
  expect lines.has("  Collect $500.00 more from Moa Foods")
}

test "two tables end the report if a sponsor is invoiced" {
  tables = """

    Account          Due       Paid   Owes     Credit
    Kea Bank   $2,750.50  $5,000.00  $0.00  $2,249.50
    Moa Foods      $0.00      $0.00  $0.00      $0.00

    Project   Awaited        Cash
    Wetlands    $0.00  -$9,499.00
    Seabirds    $0.00  $11,000.00
    Kauri       $0.00     $500.00

    """
  expect run_report(invoiced_autumn_book()).stdout.ends_with(autumn_ending() + tables)
}

test "a project that isn't overspent can still be short of cash" {
  book = Book { ..invoiced_autumn_book(), changes: [reduction("G2", march(20), to: 1500)] }
  sources = """
    Wetlands has received $22,750.50
      $8,000.00  gift G1 from Aroha Ngata
      $8,000.00  match for G1 from Kea Bank ($3,000.00 awaited)
      $1,250.50  gift G3 from Mei Chen
      $5,000.00  bonus for Autumn Appeal from Moa Foods ($5,000.00 awaited)
        $500.00  match for G3 from Kea Bank ($500.00 awaited)

    Seabirds has received $0.00

    Kauri has received $3,000.00
      $1,500.00  gift G2 from Ben Carter
      $1,500.00  match for G2 from Kea Bank ($1,500.00 awaited)

    """
  expect account_rows(book) == [
    "Kea Bank $10,000.00 $5,000.00 $5,000.00 $0.00",
    "Moa Foods $5,000.00 $0.00 $5,000.00 $0.00",
  ]
  expect cash_rows(book)
    == ["Wetlands $8,500.00 $2,250.50", "Seabirds $0.00 $0.00", "Kauri $1,500.00 -$1,000.00"]
  expect run_report(book).stdout
    .contains("Kauri      $3,000.00   $2,500.00     $500.00          -\n")
  expect run_sources(book) == CommandResult { stdout: sources }
}

test "credit pays part of a later match, unless it was refunded" {
  later = gift("G4", "Sam Reid", april(2), "Kauri", 3000)
  var in_credit = invoiced_autumn_book()
  in_credit.gifts.push(later)
  expect account_rows(in_credit)[0] == "Kea Bank $5,750.50 $5,000.00 $750.50 $0.00"
  expect cash_rows(in_credit)[2] == "Kauri $750.50 $5,749.50"

  var refunded = settled_autumn_book()
  refunded.gifts.push(later)
  expect account_rows(refunded)[0] == "Kea Bank $5,750.50 $2,750.50 $3,000.00 $0.00"
  expect cash_rows(refunded)[2] == "Kauri $3,000.00 $3,500.00"
}

test "a payment ahead is all credit, which belongs to no project" {
  book = with_payment(settled_autumn_book(), transfer("Kea Bank", march(28), 7249.50))
  expect account_rows(book)[0] == "Kea Bank $2,750.50 $10,000.00 $0.00 $7,249.50"
  expect cash_rows(book) == cash_rows(invoiced_autumn_book())
}

test "money stays with its match or bonus until that falls, and follows a redirected match" {
  expect cash_rows(part_paid_book()) == ["Wetlands $100.00 $700.00", "Seabirds $150.00 $150.00"]
  expect cash_rows(part_paid_and_reduced())
    == ["Wetlands $100.00 $500.00", "Seabirds $50.00 $250.00"]
  expect cash_rows(part_paid_and_redirected())
    == ["Wetlands $0.00 $0.00", "Seabirds $50.00 $850.00"]

  sources = run_sources(part_paid_and_redirected()).stdout
  expect sources.contains("match for G1 from Kea Bank\n")
  expect sources.contains("match for G2 from Kea Bank ($50.00 awaited)\n")
}
