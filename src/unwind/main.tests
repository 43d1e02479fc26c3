// Runs the real main on a simulated machine. These tests are of reading a book, the options and the
// exit codes. The other files here test what it prints, a subject to a file.
import server/scenarios { CommandResult, run_command }
import ./books { autumn_book, autumn_json, autumn_report, terms_of }
import ./running { refused, run_report }

with scenarios

// Runs the command once, on a machine whose only file is autumn.json.
pub fn unwind(arguments: Str, input: Str = "") -> CommandResult {
  var ended = CommandResult {}
  scenarios.run(main, autostart: false, files: [("autumn.json", autumn_json())], () => {
    ended = run_command(arguments, input)
  })

  ended
}

test "the example's report, from a file and from standard input" {
  expect unwind("autumn.json") == CommandResult { stdout: autumn_report() }
  expect unwind("-", autumn_json()) == CommandResult { stdout: autumn_report() }
}

test "a book with no entries still has a report" {
  book = `{"projects":["Kauri"]}`
  expected = """
    Project  Received  Spent   Left  Overspent
    Kauri       $0.00  $0.00  $0.00          -

    """
  expect unwind("-", book) == CommandResult { stdout: expected }
  expect unwind("- --sources", book) == CommandResult { stdout: "Kauri has received $0.00\n" }
}

// A Book can't hold these slips, so they're made in the example's text.
fn mistyped(right: Str, wrong: Str) -> Text {
  expect autumn_json().count(right) == 1
  autumn_json().replace(right, wrong)
}

test "a slip in the JSON is named with its line, and nothing is reported" {
  expect unwind("-", mistyped(`"amount": 1250.50`, `"amount": -1`))
    == refused(`line 14: "gifts[2].amount": can't be negative`)
  expect unwind("-", mistyped(`"appeals"`, `"appeal"`))
    == refused("line 3: appeal isn't allowed here. Did you mean appeals?")
}

fn run_autumn_with(mistake: fn(edit Book)) -> CommandResult {
  var book = autumn_book()
  mistake(edit book)
  run_report(book)
}

test "a mistake in the book is named, and nothing is reported" {
  expect run_autumn_with(book => terms_of(edit book, "Moa Foods").cap = 4999)
    == refused("the bonuses of Moa Foods add up to more than its cap")
  expect run_autumn_with(book => book.gifts[2].id = "G1")
    == refused("gift G1 on 2027-03-08: another gift has the id G1")
  expect run_autumn_with(book => book.spending[1].project = "Dunes")
    == refused("spending of $2,500.00 on 2027-03-18: there's no project named Dunes")
  expect run_autumn_with(book => book.gifts[2].donor = "kea bank") == refused(
    "gift G3 on 2027-03-08: kea bank is a sponsor, whose matching and bonuses are already "
      + "counted. If this is a separate gift, set is_public to false"
  )
  expect run_autumn_with(book => book.changes[0].reduce_to = 15_000) == refused(
    "the change to G2 on 2027-03-20: gift G2 is only $4,000.00. Enter any more as a new gift"
  )
}

test "a missing file exits with 2" {
  expect unwind("x")
    == CommandResult { exit_code: 2, stderr: "unwind: \"x\": no such file or folder\n" }
}

test "a wrong option exits with 2" {
  ended = unwind("autumn.json --sauces")
  expect ended.exit_code == 2 and ended.stdout == "" and ended.stderr.contains("--sauces")
}

// Changes one byte of the example, or cuts it off there.
test "a damaged book is reported or refused, with no panic" (position: u16, new_byte: u8?) {
  var source = autumn_json().into_bytes()
  index = Int(position) % source.size
  if new_byte is some(byte) { source[index] = byte } else { source.truncate(index) }
  book = Book.from_json(source) catch _ { return }
  replay = book.replay() catch _ { return }
  expect report_changes(replay).contains("Overspent")
  expect report_sources(replay.ledger).contains("has received")
}

fn with_tool(scene: fn()) { scenarios.run(main, autostart: false, scene) }

fn transfer(sponsor: Str, day: Str, amount: Str) -> Text {
  `{"date": "2027-` + day + `", "sponsor": "` + sponsor + `", "amount": ` + amount + "}"
}

fn run_book(book: Str) -> CommandResult { run_command("-", input: book) }

// Returns the rows of the report's last two tables, with one space between words.
fn last_rows(book: Str) -> List<Text> {
  tables = run_book(book).stdout.cut_text("Credit\n").1 else panic("a sponsor is invoiced")
  tables.lines()
    .filter(line => line != "" and not line.ends_with("Cash"))
    .map(line => line.words().list().join(" "))
}

fn run_statement(book: Str, name: Str) -> CommandResult {
  run_command("- --statement '{name}'", input: book)
}

const entry = `{"date": "2027-10-06", "sponsor": "Kea Bank", "amount": 300`
  + `, "keep_for": "Wetlands", "gift": "K1"}`

const kea_bank = `"name": "Kea Bank", "is_invoiced": true, `
  + `"pledges": [{"covers": {"projects": ["Wetlands"], "closes": "2027-09-30"}}]`

const spring_bonus = `"bonuses": [{"appeal": "Spring", "project": "Wetlands", "amount": 500}]`

const two_sponsors =
  `{"cap": 1000, ` + kea_bank + `}, {"name": "Moa Foods", "cap": 500, ` + spring_bonus + "}"

// Before these refunds, Kea Bank has a credit of $300, and Wetlands is overspent by $600.
fn book_c(refunds: Str = entry, sponsors: Str = two_sponsors) -> Text {
  `
    {"projects": ["Wetlands", "Seabirds"],
    "appeals": [{"name": "Spring", "target": 1000,
      "covers": {"projects": ["Wetlands"], "closes": "2027-10-31"}}],
    "sponsors": [SPONSORS],
    "gifts": [{"id": "G1", "donor": "Aroha Ngata", "date": "2027-09-01", "project": "Wetlands",
      "amount": 1000}],
    "payments": [{"date": "2027-09-10", "sponsor": "Kea Bank", "amount": 1000}],
    "spending": [{"date": "2027-09-20", "project": "Wetlands", "amount": 2000}],
    "changes": [{"date": "2027-10-05", "gift": "G1", "reduce_to": 700}],
    "refunds": [REFUNDS]}
    `
    .replace("SPONSORS", sponsors)
    .replace("REFUNDS", refunds)
}

// Adds an item to one of a book's lists, which can't be empty.
fn with_item(book: Str, list: Str, item: Str) -> Text {
  book.replace("\"{list}\": [", "\"{list}\": [{item},")
}

fn report_sections(book: Str) -> List<Text> {
  run_book(book).stdout.split_text("\n\n").map(section => Text(section))
}

// Returns the report's lines, with one space between words.
fn report_rows(book: Str) -> List<Text> {
  run_book(book).stdout.lines().map(line => line.words().list().join(" "))
}

fn with_redirection(day: Str) -> Text {
  change = `{"date": "2027-` + day + `", "gift": "K1", "redirect_to": "Seabirds"}`
  with_item(book_c(), "changes", change)
}

// Kea Bank gives the bonus itself, and has paid its whole cap of $1,500.
fn one_sponsor_book(refunds: Str = entry) -> Text {
  book_c(refunds, `{"cap": 1500, ` + kea_bank + ", " + spring_bonus + "}")
    .replace(`"Kea Bank", "amount": 1000`, `"Kea Bank", "amount": 1500`)
}

test "the rest of a sponsor's credit pays the bonus that its kept gift earns" {
  book = one_sponsor_book()
  ending = """
      2027-10-06    +$300.00   -$500.00  kept as gift K1, for Wetlands
      2027-10-06    +$500.00      $0.00  bonus for Spring, to Wetlands
    Kea Bank is settled

    """
  with_tool(() => {
    expect last_rows(book)[1] == "Wetlands $0.00 $200.00"
    expect run_statement(book, "Kea Bank").stdout.ends_with(ending)
  })
}

fn with_gift(id: Str, day: Str) -> Text {
  gift = `{"id": "ID", "donor": "Mei", "date": "2027-DAY", "project": "Wetlands", "amount": 1}`
  with_item(book_c(), "gifts", gift.replace("ID", id).replace("DAY", day))
}

test "a late gift that would use up kept credit has to be dated after the refund's day" {
  with_tool(() => {
    expect run_book(with_gift("G2", "10-06").replace("09-30", "10-31")) == refused(
      "the refund of $300.00 to Kea Bank on 2027-10-06: Kea Bank can be refunded at most $299.00, "
        + "which is its credit"
    )

    // It's then matched only as far as the kept credit has left room under the cap.
    redated = with_gift("G2", "10-07").replace("09-30", "10-31")
    expect last_rows(redated)[0] == "Kea Bank $700.00 $700.00 $0.00 $0.00"
    expect last_rows(redated.replace(`"cap": 1000`, `"cap": 1001`))[0]
      == "Kea Bank $701.00 $700.00 $1.00 $0.00"
  })
}

fn gift_json(id: Str, donor: Str, day: Str, project: Str, amount: Int) -> Text {
  "\{\"id\": \"{id}\", \"donor\": \"{donor}\", \"date\": \"2027-{day}\", "
    + "\"project\": \"{project}\", \"amount\": {amount}}"
}

const wetlands_pledge = `{"covers": {"projects": ["Wetlands"]}}`

// Kea Bank isn't invoiced here.
fn book_k(given: Int = 1000, pledges: Str = wetlands_pledge, changes: Str = "") -> Text {
  `
    {"projects": ["Wetlands", "Seabirds"],
    "sponsors": [{"name": "Kea Bank", "cap": 1000, "pledges": [PLEDGES]}],
    "gifts": [GIFT],
    "changes": [CHANGES]}
    `
    .replace("PLEDGES", pledges)
    .replace("GIFT", gift_json("G1", "Aroha Ngata", "09-01", "Wetlands", given))
    .replace("CHANGES", changes)
}

// Kea Bank is refunded $300, and then Wetlands gets three more gifts.
fn refunded_book(cap: Int) -> Text {
  later = [
    gift_json("G2", "Ben Carter", "10-08", "Wetlands", 200),
    gift_json("G3", "Sam Reid", "10-09", "Wetlands", 250),
    gift_json("G4", "Mei Chen", "10-10", "Wetlands", 50),
  ]
  book = book_k(changes: `{"date": "2027-10-05", "gift": "G1", "reduce_to": 700}`)
  with_item(book, "gifts", later.join(",")).replace(`"cap": 1000`, "\"cap\": {cap}")
}

const ben_gives = "2027-10-08: Ben Carter gives $200.00 to Wetlands, as gift G2\n"

test "refunded matching is collected again as later gifts take it up" {
  with_tool(() => {
    for cap in [1000, 5000] {
      sections = report_sections(refunded_book(cap))
      expect sections[0].ends_with("  Refund $300.00 to Kea Bank")
      expect sections[1] == ben_gives + "  Collect $200.00 again from Kea Bank"
      expect sections[2]
        == "2027-10-09: Sam Reid gives $250.00 to Wetlands, as gift G3\n"
          + "  Collect $100.00 again from Kea Bank"
      expect sections[3].starts_with("Overall")
    }
  })
}

test "what a change has collected isn't collected again" {
  book = with_item(refunded_book(5000), "gifts", gift_json("G5", "Tama", "09-02", "Seabirds", 250))
  change = `{"date": "2027-10-06", "gift": "G5", "redirect_to": "Wetlands"}`
  with_tool(() => {
    sections = report_sections(with_item(book, "changes", change))
    expect sections[1].ends_with("  Collect $250.00 more from Kea Bank")
    expect sections[2] == ben_gives + "  Collect $50.00 again from Kea Bank"
    expect sections[3].starts_with("Overall")
  })
}

const kept_gift_collects = """
  2027-10-06: Kea Bank gives $300.00 to Wetlands, as gift K1
    Collect $500.00 again from Moa Foods
  """

test "a bonus that a kept gift earns back is collected before it's refunded again" {
  with_tool(() => {
    sections = report_sections(with_redirection("10-10"))
    expect sections[0].ends_with("  Refund $500.00 to Moa Foods")
    expect sections[1] == kept_gift_collects
    expect sections[2].ends_with("  Refund $500.00 to Moa Foods")
    expect sections[3].starts_with("Overall, compared with no changes or kept credit\n")
  })
}

// Kea Bank has paid its whole cap, and its pledge is still open when G2 arrives.
fn open_pledge_book(refunds: Str = entry) -> Text {
  book = book_c(refunds).replace("09-30", "10-31")
  with_item(book, "gifts", gift_json("G2", "Ben Carter", "10-10", "Wetlands", 300))
}

// Returns the lines of --sources, with one space between words.
fn source_rows(book: Str) -> List<Text> {
  run_command("- --sources", input: book).stdout.lines().map(line => line.words().list().join(" "))
}

// Returns the amount that --sources gives for one source, or none if it isn't listed.
fn amount_from(book: Str, source: Str) -> Text? {
  rows = source_rows(book)
  expect not rows.is_empty()
  row = try rows.first_where(row => row.contains(source))
  Text(row.cut(' ').0)
}

test "kept credit leaves no matching for a later gift, and no room for a payment" {
  book = open_pledge_book()
  with_tool(() => {
    expect amount_from(book, "match for G2") is none
    expect last_rows(book)[0] == "Kea Bank $700.00 $700.00 $0.00 $0.00"
    expect report_rows(book).has("Kea Bank $700.00 $0.00 $700.00 $1,000.00")
    expect source_rows(book)[0] == "Wetlands has received $2,500.00"
    expect run_book(with_item(book, "payments", transfer("Kea Bank", "10-12", "0.01"))) == refused(
      "the payment of $0.01 from Kea Bank on 2027-10-12: Kea Bank can pay at most $0.00 more "
        + "within its cap"
    )
  })
}

fn with_reduction(book: Str, id: Str, day: Str, to: Int) -> Text {
  change = "\{\"date\": \"2027-{day}\", \"gift\": \"{id}\", \"reduce_to\": {to}}"
  with_item(book, "changes", change)
}

test "reducing a kept gift frees none of the cap, though released matching still passes on" {
  book = open_pledge_book()
  with_tool(() => {
    expect amount_from(with_reduction(book, "K1", "10-08", 0), "match for G2") is none
    expect amount_from(with_reduction(book, "G1", "10-12", 600), "match for G2") == "$100.00"
  })
}

test "credit that isn't kept is still there for matching" {
  book = open_pledge_book(entry.replace("300", "100"))
  with_tool(() => {
    expect amount_from(book, "match for G2") == "$200.00"
    expect last_rows(book)[0] == "Kea Bank $900.00 $900.00 $0.00 $0.00"
    sections = report_sections(book)
    expect sections[1]
      == "2027-10-10: Ben Carter gives $300.00 to Wetlands, as gift G2\n"
        + "  Collect $500.00 again from Moa Foods"
    expect sections[2].starts_with("Overall")
  })
}

// Moa Foods is invoiced too. It pays its bonus, which is then lost, and keeps some of that credit.
fn moa_keeps(amount: Str) -> Text {
  book = book_c(entry.replace("Kea Bank", "Moa Foods").replace("300", amount))
    .replace(`"cap": 500`, `"is_invoiced": true, "cap": 500`)
  with_item(book, "payments", transfer("Moa Foods", "09-10", "500"))
}

test "a sponsor that keeps its whole cap doesn't owe the bonus that this earns" {
  statement = """
    Statement for Moa Foods
      2027-09-01  +$500.00   $500.00  bonus for Spring, to Wetlands
      2027-09-10  -$500.00     $0.00  payment
      2027-10-05  -$500.00  -$500.00  bonus for Spring, to Wetlands
      2027-10-06  +$500.00     $0.00  kept as gift K1, for Wetlands
    Moa Foods is settled

    """
  book = moa_keeps("500")
  with_tool(() => {
    expect run_statement(book, "Moa Foods") == CommandResult { stdout: statement }
    expect report_rows(book).has("Spring $1,200.00 $1,000.00 yes")
    expect source_rows(book)[0] == "Wetlands has received $1,900.00"
  })
}

fn is_settled(book: Str, name: Str) -> Bool {
  run_statement(book, name).stdout.ends_with("{name} is settled\n")
}

test "a bonus is worth less by the credit that was kept out of it" {
  book = moa_keeps("300")
  with_tool(() => {
    expect amount_from(book, "bonus for Spring") == "$200.00" and is_settled(book, "Moa Foods")
    expect source_rows(book)[0] == "Wetlands has received $1,900.00"
  })
}

test "kept credit comes off matching before a bonus that's still open" {
  with_tool(() => {
    for (amount, bonus) in [("300", some("$500.00")), ("600", some("$200.00")), ("800", none)] {
      book = one_sponsor_book(entry.replace("300", amount))
      expect amount_from(book, "bonus for Spring") == bonus and is_settled(book, "Kea Bank")
      expect source_rows(book)[0] == "Wetlands has received $2,200.00"
    }
  })
}

test "kept credit comes off a bonus first, from the day after its appeal closes" {
  with_tool(() => {
    for (day, bonus, matched) in [
      ("10-31", some("$200.00"), none),
      ("11-01", none, some("$200.00")),
    ] {
      never_closing = one_sponsor_book(entry.replace("300", "600").replace("10-06", day))
        .replace(`, "closes": "2027-09-30"`, "")
      book = with_item(never_closing, "gifts", gift_json("G2", "Ben", "11-02", "Wetlands", 300))
      expect amount_from(book, "bonus for Spring") == bonus
      expect amount_from(book, "match for G2") == matched and is_settled(book, "Kea Bank")
      expect source_rows(book)[0] == "Wetlands has received $2,500.00"
    }
  })
}

const moa_foods = `{"name": "Moa Foods", "cap": 500, ` + spring_bonus + "}"

// A gift to Wetlands is entered as two, so that $300 of it can move to Seabirds.
fn split_book(staying: Int, sponsor: Str = moa_foods) -> Text {
  parts = [
    gift_json("G1", "Aroha Ngata", "09-01", "Wetlands", staying),
    gift_json("G2", "Aroha Ngata", "09-01", "Wetlands", 300),
  ]
  `
    {"projects": ["Wetlands", "Seabirds"],
    "appeals": [{"name": "Spring", "target": 1000,
      "covers": {"projects": ["Wetlands", "Seabirds"]}}],
    "sponsors": [SPONSOR],
    "gifts": [PARTS],
    "changes": [{"date": "2027-10-05", "gift": "G2", "redirect_to": "Seabirds"}]}
    `
    .replace("SPONSOR", sponsor)
    .replace("PARTS", parts.join(","))
}

test "moving part of a gift as README.md says to neither earns nor refunds a bonus" {
  change = """
    2027-10-05: Aroha Ngata redirects gift G2 from Wetlands to Seabirds
        Wetlands  -$300.00  gift G2 from Aroha Ngata
        Seabirds  +$300.00  gift G2 from Aroha Ngata

    """
  ending = "  Wetlands loses $300.00\n  Seabirds gains $300.00"
  with_tool(() => {
    for (staying, bonus) in [(500, none), (700, some("$500.00"))] {
      expect report_sections(split_book(staying))[..2]
        == [change + ending, "Overall, compared with no changes\n" + ending]
      expect amount_from(split_book(staying), "bonus for Spring") == bonus
    }
  })
}

// As one gift of $800, these would get $114.28 and $100.
test "rounding, and the limit for one gift, apply to each part of a gift" {
  bank = `{"name": "Kea Bank", "cap": 1000,`
    + ` "pledges": [{"covers": {"projects": ["Wetlands", "Seabirds"]}, RATE}]}`
  with_tool(() => {
    expect report_rows(split_book(500, bank.replace("RATE", `"for_every": 7`)))
      .has("Kea Bank $114.27 $0.00 $114.27 $1,000.00")
    expect report_rows(split_book(500, bank.replace("RATE", `"per_gift": 100`)))
      .has("Kea Bank $200.00 $0.00 $200.00 $1,000.00")
  })
}

const first_week_pledge = `{"pays": 2, "covers": {"projects": ["Wetlands"], `
  + `"opens": "2027-09-01", "closes": "2027-09-07"}}`

fn with_pledges(first: Str, second: Str) -> Text { book_k(300, "{first}, {second}") }

test "a pledge that an earlier one hides is refused" {
  mistake = refused(
    "a pledge of Kea Bank can never apply, since an earlier one covers all of its projects and "
      + "days. Remove one, or list the narrower pledge first"
  )
  with_tool(() => {
    expect run_book(with_pledges(wetlands_pledge, first_week_pledge)) == mistake
    expect run_book(with_pledges(wetlands_pledge, wetlands_pledge)) == mistake
  })
}

test "of two pledges that can each apply, a gift gets the first that covers it" {
  closes_sooner = wetlands_pledge.replace("]", `], "closes": "2027-09-06"`)
  covers_more = first_week_pledge.replace("]", `, "Seabirds"]`)
  with_tool(() => {
    expect amount_from(with_pledges(first_week_pledge, wetlands_pledge), "match for") == "$600.00"
    expect amount_from(with_pledges(closes_sooner, first_week_pledge), "match for") == "$300.00"
    expect amount_from(with_pledges(wetlands_pledge, covers_more), "match for") == "$300.00"
  })
}
