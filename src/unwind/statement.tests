// An invoiced sponsor's statement.
import json
import server/scenarios { CommandResult }
import ./books {
  invoiced_autumn_book, march, part_paid_book, redirection, september, settled_autumn_book,
  transfer,
}
import ./main { unwind }
import ./running { run_statement }

with scenarios

test "a statement lists each payment and refund, and each rise or fall in what's due" {
  expected = """
    Statement for Kea Bank
      2027-03-01  +$8,000.00   $8,000.00  match for G1, to Wetlands
      2027-03-03  +$2,000.00  $10,000.00  match for G2, to Kauri
      2027-03-10  -$5,000.00   $5,000.00  payment
      2027-03-20    -$500.00   $4,500.00  match for G2, to Kauri
      2027-03-20    +$500.00   $5,000.00  match for G3, to Wetlands
      2027-03-27  -$8,000.00  -$3,000.00  match for G1, to Wetlands
      2027-03-27    +$750.50  -$2,249.50  match for G3, to Wetlands
      2027-03-27  +$2,249.50       $0.00  refund
    Kea Bank is settled

    """
  expect run_statement(settled_autumn_book(), "Kea Bank") == CommandResult { stdout: expected }
  expect run_statement(invoiced_autumn_book(), "Kea Bank").stdout
    .ends_with("Kea Bank can be refunded $2,249.50\n")
}

test "a statement has a match before its bonus, and both sides of a redirected match" {
  book = part_paid_book([redirection("G1", september(4), to: "Seabirds")])
  expected = """
    Statement for Kea Bank
      2027-09-01  +$300.00  $300.00  match for G1, to Wetlands
      2027-09-01  +$200.00  $500.00  bonus for Spring, to Wetlands
      2027-09-02  -$400.00  $100.00  payment
      2027-09-03  +$150.00  $250.00  match for G2, to Seabirds
      2027-09-04  -$300.00  -$50.00  match for G1, to Wetlands
      2027-09-04  +$300.00  $250.00  match for G1, to Seabirds
      2027-09-04  -$200.00   $50.00  bonus for Spring, to Wetlands
    Kea Bank owes $50.00

    """
  expect run_statement(book, "Kea Bank") == CommandResult { stdout: expected }
}

test "a statement begins with a bonus that's due from the start" {
  var book = part_paid_book()
  book.terms.value.appeals[0].target = 0
  expected = """
    Statement for Kea Bank
      start       +$200.00  $200.00  bonus for Spring, to Wetlands
      2027-09-01  +$300.00  $500.00  match for G1, to Wetlands

    """
  expect run_statement(book, "Kea Bank").stdout.starts_with(expected)
}

test "a statement may have no lines" {
  var book = invoiced_autumn_book()
  book.terms.value.appeals[0].target = 90_000
  expect run_statement(book, "Moa Foods")
    == CommandResult { stdout: "Statement for Moa Foods\nMoa Foods is settled\n" }
}

test "a statement for any but an invoiced sponsor, or with --sources, exits with 2" {
  book = invoiced_autumn_book()
  for name in ["Tūī Trust", "kea bank", "Aroha Ngata", ""] {
    stderr = "unwind: --statement: there's no invoiced sponsor named {name}\n"
    expect run_statement(book, name) == CommandResult { exit_code: 2, stderr }
  }

  both = unwind("- --sources --statement 'Kea Bank'", json.encode(book))
  expect both.exit_code == 2 and both.stdout == "" and both.stderr.contains("--sources")
}

test "a mistake in the book is named ahead of a statement's wrong name" {
  var book = invoiced_autumn_book()
  book.payments.push(transfer("Kea", march(28), 1))
  expect run_statement(book, "Kea").exit_code == 1
}
