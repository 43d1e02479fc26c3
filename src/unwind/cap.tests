// How kept credit uses up its sponsor's cap, and what that leaves for matching and bonuses.
import matched_gifts { Amount, Book, Transfer }
import time { Date }
import server/scenarios { CommandResult }
import ./books {
  gift, keeping_book, kept_credit, november, october, reduction, september, spring_bonus, terms_of,
  transfer,
}
import ./running {
  account_rows, amount_from, cash_rows, refused, report_rows, report_sections, run_report,
  run_statement, source_rows,
}

with scenarios

// Kea Bank has paid its whole cap, and its pledge is still open when G2 arrives.
fn open_pledge_book(kept: Amount = 300) -> Book {
  var book = keeping_book(Transfer { ..kept_credit, amount: kept })
  terms_of(edit book, "Kea Bank").pledges[0].covers.closes = october(31)
  book.gifts.push(gift("G2", "Ben Carter", october(10), "Wetlands", 300))
  book
}

test "kept credit leaves no matching for a later gift, and no room for a payment" {
  var book = open_pledge_book()
  expect amount_from(book, "match for G2") is none
  expect account_rows(book)[0] == "Kea Bank $700.00 $700.00 $0.00 $0.00"
  expect report_rows(book).has("Kea Bank $700.00 $0.00 $700.00 $1,000.00")
  expect source_rows(book)[0] == "Wetlands has received $2,500.00"

  book.payments.push(transfer("Kea Bank", october(12), 0.01))
  expect run_report(book) == refused(
    "the payment of $0.01 from Kea Bank on 2027-10-12: Kea Bank can pay at most $0.00 more "
      + "within its cap"
  )
}

// On one day, Kea Bank keeps $100 and is refunded $200. It then makes this payment.
fn pays_again(amount: Amount) -> Book {
  var book = keeping_book(Transfer { ..kept_credit, amount: 100 })
  book.refunds.push(transfer("Kea Bank", october(6), 200))
  book.payments.push(transfer("Kea Bank", october(7), amount))
  book
}

test "a refund makes room for a payment, but credit that's kept doesn't" {
  expect account_rows(pays_again(200)) == ["Kea Bank $700.00 $900.00 $0.00 $200.00"]
  expect run_report(pays_again(200.01)) == refused(
    "the payment of $200.01 from Kea Bank on 2027-10-07: Kea Bank can pay at most $200.00 more "
      + "within its cap"
  )
}

test "reducing a kept gift frees none of the cap" {
  var book = open_pledge_book()
  book.changes.push(reduction("K1", october(8), to: 0))
  expect amount_from(book, "match for G2") is none
}

test "released matching still passes on once credit is kept" {
  var book = open_pledge_book()
  book.changes.push(reduction("G1", october(12), to: 600))
  expect amount_from(book, "match for G2") == "$100.00"
}

test "credit that isn't kept is still there for matching" {
  book = open_pledge_book(kept: 100)
  expect amount_from(book, "match for G2") == "$200.00"
  expect account_rows(book)[0] == "Kea Bank $900.00 $900.00 $0.00 $0.00"
  sections = report_sections(book)
  expect sections[1]
    == "2027-10-10: Ben Carter gives $300.00 to Wetlands, as gift G2\n"
      + "  Collect $500.00 again from Moa Foods"
  expect sections[2].starts_with("Overall")
}

test "a late gift that would use up kept credit has to be dated after the refund's day" {
  var book = open_pledge_book()
  book.gifts[1] = gift("G2", "Mei", october(6), "Wetlands", 1)
  expect run_report(book) == refused(
    "the refund of $300.00 to Kea Bank on 2027-10-06: Kea Bank can be refunded at most $299.00, "
      + "which is its credit"
  )

  // It's then matched only as far as the kept credit has left room under the cap.
  book.gifts[1].date = october(7)
  expect account_rows(book)[0] == "Kea Bank $700.00 $700.00 $0.00 $0.00"
  terms_of(edit book, "Kea Bank").cap = 1001
  expect account_rows(book)[0] == "Kea Bank $701.00 $700.00 $1.00 $0.00"
}

fn is_settled(book: Book, name: Str) -> Bool {
  run_statement(book, name).stdout.ends_with("{name} is settled\n")
}

// Moa Foods is invoiced too. It pays its bonus, which is then lost, and keeps some of that credit.
fn moa_keeps(amount: Amount) -> Book {
  var book = keeping_book(Transfer { ..kept_credit, sponsor: "Moa Foods", amount })
  terms_of(edit book, "Moa Foods").is_invoiced = true
  book.payments.push(transfer("Moa Foods", september(10), 500))
  book
}

test "a sponsor that keeps its whole cap doesn't owe the bonus that this earns" {
  book = moa_keeps(500)
  statement = """
    Statement for Moa Foods
      2027-09-01  +$500.00   $500.00  bonus for Spring, to Wetlands
      2027-09-10  -$500.00     $0.00  payment
      2027-10-05  -$500.00  -$500.00  bonus for Spring, to Wetlands
      2027-10-06  +$500.00     $0.00  kept as gift K1, for Wetlands
    Moa Foods is settled

    """
  expect run_statement(book, "Moa Foods") == CommandResult { stdout: statement }
  expect report_rows(book).has("Spring $1,200.00 $1,000.00 yes")
  expect source_rows(book)[0] == "Wetlands has received $1,900.00"
}

test "a bonus is worth less by the credit that was kept out of it" {
  book = moa_keeps(300)
  expect amount_from(book, "bonus for Spring") == "$200.00" and is_settled(book, "Moa Foods")
  expect source_rows(book)[0] == "Wetlands has received $1,900.00"
}

// Kea Bank gives the bonus itself, and has paid its whole cap of $1,500.
fn one_sponsor_book(kept: Amount) -> Book {
  var book = keeping_book(Transfer { ..kept_credit, amount: kept })
  book.terms.value.sponsors.retain(sponsor => sponsor.name == "Kea Bank")
  terms_of(edit book, "Kea Bank").cap = 1500
  terms_of(edit book, "Kea Bank").bonuses = [spring_bonus()]
  book.payments[0].amount = 1500
  book
}

test "the rest of a sponsor's credit pays the bonus that its kept gift earns" {
  book = one_sponsor_book(kept: 300)
  ending = """
      2027-10-06    +$300.00   -$500.00  kept as gift K1, for Wetlands
      2027-10-06    +$500.00      $0.00  bonus for Spring, to Wetlands
    Kea Bank is settled

    """
  expect cash_rows(book)[0] == "Wetlands $0.00 $200.00"
  expect run_statement(book, "Kea Bank").stdout.ends_with(ending)
}

test "kept credit comes off matching before a bonus that's still open" {
  for (kept, bonus) in [(300, some("$500.00")), (600, some("$200.00")), (800, none)] {
    book = one_sponsor_book(Amount(kept))
    expect amount_from(book, "bonus for Spring") == bonus and is_settled(book, "Kea Bank")
    expect source_rows(book)[0] == "Wetlands has received $2,200.00"
  }
}

test "kept credit comes off a bonus first, from the day after its appeal closes" {
  var book = one_sponsor_book(kept: 600)
  terms_of(edit book, "Kea Bank").pledges[0].covers.closes = none
  book.gifts.push(gift("G2", "Ben", november(2), "Wetlands", 300))
  cases: List<(Date, Text?, Text?)> = [
    (october(31), "$200.00", none),
    (november(1), none, "$200.00"),
  ]
  for (date, bonus, matched) in cases {
    book.refunds[0].date = date
    expect amount_from(book, "bonus for Spring") == bonus
    expect amount_from(book, "match for G2") == matched and is_settled(book, "Kea Bank")
    expect source_rows(book)[0] == "Wetlands has received $2,500.00"
  }
}
