// Runs the real main on a simulated machine. These tests are of reading a book, the options and the
// exit codes. The other files here test what it prints, a subject to a file.
import server/scenarios { CommandResult, run_command }
import ./books { autumn_book, autumn_json, autumn_report, terms_of }
import ./running { refused, run_report }

with scenarios

// Runs the command once, on a machine whose only file is autumn.json.
pub fn unwind(arguments: Str, input: Str = "") -> CommandResult {
  var ended = CommandResult {}
  scenarios.run(main, autostart: false, files: [("autumn.json", autumn_json())], () => {
    ended = run_command(arguments, input)
  })

  ended
}

test "the example's report, from a file and from standard input" {
  expect unwind("autumn.json") == CommandResult { stdout: autumn_report() }
  expect unwind("-", autumn_json()) == CommandResult { stdout: autumn_report() }
}

test "a book with no entries still has a report" {
  book = `{"projects":["Kauri"]}`
  expected = """
    Project  Received  Spent   Left  Overspent
    Kauri       $0.00  $0.00  $0.00          -

    """
  expect unwind("-", book) == CommandResult { stdout: expected }
  expect unwind("- --sources", book) == CommandResult { stdout: "Kauri has received $0.00\n" }
}

// A Book can't hold these slips, so they're made in the example's text.
fn mistyped(right: Str, wrong: Str) -> Text {
  expect autumn_json().count(right) == 1
  autumn_json().replace(right, wrong)
}

test "a slip in the JSON is named with its line, and nothing is reported" {
  expect unwind("-", mistyped(`"amount": 1250.50`, `"amount": -1`))
    == refused(`line 14: "gifts[2].amount": can't be negative`)
  expect unwind("-", mistyped(`"appeals"`, `"appeal"`))
    == refused("line 3: appeal isn't allowed here. Did you mean appeals?")
}

fn run_autumn_with(mistake: fn(edit Book)) -> CommandResult {
  var book = autumn_book()
  mistake(edit book)
  run_report(book)
}

test "a mistake in the book is named, and nothing is reported" {
  expect run_autumn_with(book => terms_of(edit book, "Moa Foods").cap = 4999)
    == refused("the bonuses of Moa Foods add up to more than its cap")
  expect run_autumn_with(book => book.gifts[2].id = "G1")
    == refused("gift G1 on 2027-03-08: another gift has the id G1")
  expect run_autumn_with(book => book.spending[1].project = "Dunes")
    == refused("spending of $2,500.00 on 2027-03-18: there's no project named Dunes")
  expect run_autumn_with(book => book.gifts[2].donor = "kea bank") == refused(
    "gift G3 on 2027-03-08: kea bank is a sponsor, whose matching and bonuses are already "
      + "counted. If this is a separate gift, set is_public to false"
  )
  expect run_autumn_with(book => book.changes[0].reduce_to = 15_000) == refused(
    "the change to G2 on 2027-03-20: gift G2 is only $4,000.00. Enter any more as a new gift"
  )
}

test "a missing file exits with 2" {
  expect unwind("x")
    == CommandResult { exit_code: 2, stderr: "unwind: \"x\": no such file or folder\n" }
}

test "a wrong option exits with 2" {
  ended = unwind("autumn.json --sauces")
  expect ended.exit_code == 2 and ended.stdout == "" and ended.stderr.contains("--sauces")
}

// Changes one byte of the example, or cuts it off there.
test "a damaged book is reported or refused, with no panic" (position: u16, new_byte: u8?) {
  var source = autumn_json().into_bytes()
  index = Int(position) % source.size
  if new_byte is some(byte) { source[index] = byte } else { source.truncate(index) }
  book = Book.from_json(source) catch _ { return }
  replay = book.replay() catch _ { return }
  expect report_changes(replay).contains("Overspent")
  expect report_sources(replay.ledger).contains("has received")
}
