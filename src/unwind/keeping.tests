// Credit that a sponsor keeps for a project, as a gift. cap.tests has what that does to its cap.
import matched_gifts { Book, Transfer }
import server/scenarios { CommandResult }
import ./books {
  gift, keeping_book, kept_credit, november, october, redirection, reduction, september,
  spring_book, transfer,
}
import ./running { refused, report_rows, report_sections, run_report, run_sources, run_statement }

with scenarios

const kept_statement = """
  Statement for Kea Bank
    2027-09-01  +$1,000.00  $1,000.00  match for G1, to Wetlands
    2027-09-10  -$1,000.00      $0.00  payment
    2027-10-05    -$300.00   -$300.00  match for G1, to Wetlands
    2027-10-06    +$300.00      $0.00  kept as gift K1, for Wetlands
  Kea Bank is settled

  """

const kept_section = """
  2027-10-06: Kea Bank gives $300.00 to Wetlands, as gift K1
    Collect $500.00 again from Moa Foods
  """

test "kept credit funds its project, reaches a target and settles the sponsor" {
  book = keeping_book()
  overall = """
    Overall, compared with no changes or kept credit
      Wetlands loses $300.00
      Kea Bank pays $300.00 less
    """
  expect report_sections(book)[..3] == [report_sections(spring_book())[0], kept_section, overall]

  rows = report_rows(book)
  expect rows.has("Spring $1,000.00 $1,000.00 yes")
  expect rows.has("Wetlands $2,200.00 $2,000.00 $200.00 -")
  expect rows.has("Kea Bank $700.00 $700.00 $0.00 $0.00")
  expect run_sources(book).stdout.contains("  $300.00  gift K1 from Kea Bank\n")
  expect run_statement(book, "Kea Bank") == CommandResult { stdout: kept_statement }
}

test "kept credit that's a cent short of the target earns no bonus" {
  book = keeping_book(Transfer { ..kept_credit, amount: 299.99 })
  expect report_rows(book).has("Spring $999.99 $1,000.00 no")
  expect report_rows(book).has("Wetlands $1,699.99 $2,000.00 $0.00 $300.01")
  expect run_statement(book, "Kea Bank").stdout.ends_with("Kea Bank can be refunded $0.01\n")
}

test "credit that's kept after an appeal has closed only funds its project" {
  rows = report_rows(keeping_book(Transfer { ..kept_credit, date: november(1) }))
  expect rows.has("Spring $700.00 $1,000.00 no")
  expect rows.has("Wetlands $1,700.00 $2,000.00 $0.00 $300.00")
}

test "part of a credit can be kept for another project, and the rest refunded" {
  var book = keeping_book(Transfer { ..kept_credit, amount: 100, keep_for: "Seabirds" })
  book.refunds.push(transfer("Kea Bank", october(6), 200))
  ending = """
      2027-10-06    +$100.00   -$200.00  kept as gift K1, for Seabirds
      2027-10-06    +$200.00      $0.00  refund
    Kea Bank is settled

    """
  expect report_rows(book).has("Seabirds $100.00 $0.00 $100.00 -")
  expect report_sections(book)[1].lines().has("  Seabirds gains $100.00")
  expect run_statement(book, "Kea Bank").stdout.ends_with(ending)
}

test "a kept gift is redirected like any other, which leaves the statement alone" {
  var book = keeping_book()
  book.changes.push(redirection("K1", october(10), to: "Seabirds"))
  section = """
    2027-10-10: Kea Bank redirects gift K1 from Wetlands to Seabirds
        Wetlands  -$300.00  gift K1 from Kea Bank
        Seabirds  +$300.00  gift K1 from Kea Bank
        Wetlands  -$500.00  bonus for Spring from Moa Foods
      Spring falls below its target of $1,000.00, with $700.00
      Wetlands loses $800.00, and is now overspent by $600.00
      Seabirds gains $300.00
      Refund $500.00 to Moa Foods
    """
  expect report_sections(book)[2] == section
  expect run_statement(book, "Kea Bank") == CommandResult { stdout: kept_statement }
}

test "a kept gift that's reduced to nothing stays in its section, the heading and the statement" {
  var book = keeping_book()
  book.changes.push(reduction("K1", october(10), to: 0))
  sections = report_sections(book)
  expect sections[1] == kept_section
  expect sections[3].starts_with("Overall, compared with no changes or kept credit\n")
  expect run_statement(book, "Kea Bank") == CommandResult { stdout: kept_statement }
}

test "Overall doesn't put kept credit down to the changes" {
  var book = keeping_book()
  book.gifts[0].amount = 700
  book.gifts.push(gift("G2", "Ben", september(2), "Seabirds", 10))
  book.changes = [reduction("G2", october(5), to: 9)]
  overall = """
    Overall, compared with no changes or kept credit
      Spring meets its target of $1,000.00, with $1,000.00
      Wetlands gains $800.00, and avoids being overspent by $600.00
      Seabirds loses $1.00
      Moa Foods pays $500.00 more
    """
  expect report_sections(book)[1] == overall

  // With no changes there's no such section, though the book keeps credit.
  expect report_sections(Book { ..book, changes: [] })[0].starts_with("Project")
}

test "with no changes the report has only its tables, though the library has the comparison" {
  var book = Book { ..keeping_book(), changes: [] }
  book.gifts[0].amount = 700
  expect report_sections(book).map(section => Text(section.cut(' ').0))
    == ["Project", "Sponsor", "Appeal", "Account", "Project"]

  overall = book.replay().overall
  expect overall.projects.map(project => (project.name, project.gain))
    == [("Wetlands", 800), ("Seabirds", 0)]
  expect overall.sponsors.map(sponsor => (sponsor.name, sponsor.difference))
    == [("Kea Bank", 0), ("Moa Foods", 500)]
}

fn run_keeping(refund: Transfer) -> CommandResult { run_report(keeping_book(refund)) }

test "a mistake in a refund that's kept is named" {
  expect run_keeping(Transfer { ..kept_credit, amount: 300.01 }) == refused(
    "the refund of $300.01 to Kea Bank on 2027-10-06: Kea Bank can be refunded at most $300.00, "
      + "which is its credit"
  )
  expect run_keeping(Transfer { ..kept_credit, date: october(4) }) == refused(
    "the refund of $300.00 to Kea Bank on 2027-10-04: Kea Bank can be refunded at most $0.00, "
      + "which is its credit"
  )
  expect run_keeping(Transfer { ..kept_credit, sponsor: "Moa Foods" }) == refused(
    "the refund of $300.00 to Moa Foods on 2027-10-06: Moa Foods isn't invoiced, so it pays as "
      + "amounts fall due"
  )

  subject = "the refund of $300.00 to Kea Bank on 2027-10-06"
  expect run_keeping(Transfer { ..kept_credit, keep_for: "Kauri" })
    == refused("{subject}: there's no project named Kauri")
  expect run_keeping(Transfer { ..kept_credit, gift: "G1" })
    == refused("{subject}: another gift has the id G1")
  half_kept = refused("{subject}: to keep credit, give both keep_for and gift")
  expect run_keeping(Transfer { ..kept_credit, gift: none }) == half_kept
  expect run_keeping(Transfer { ..kept_credit, keep_for: none }) == half_kept
}

test "a kept gift's id can't be used again" {
  var book = keeping_book()
  book.gifts.push(gift("K1", "Mei", october(7), "Wetlands", 1))
  expect run_report(book) == refused("gift K1 on 2027-10-07: another gift has the id K1")
}

test "a kept gift can't be changed on its own day" {
  var book = keeping_book()
  book.changes.push(redirection("K1", october(6), to: "Seabirds"))
  expect run_report(book)
    == refused("the change to K1 on 2027-10-06: no gift with the id K1 had been made by then")
}

test "a payment can't be kept" {
  payment = transfer("Kea Bank", october(7), 1)
  var book = keeping_book()
  book.payments.push(
    each(Transfer { ..payment, keep_for: "Wetlands" }, Transfer { ..payment, gift: "K1" })
  )
  expect run_report(book) == refused(
    "the payment of $1.00 from Kea Bank on 2027-10-07: only a refund can be kept as a gift"
  )
}
