// Ways to give the command a book, and to pick out parts of what it prints.
import json
import matched_gifts { Book }
import server/scenarios { CommandResult }
import ./main { unwind }

pub fn run_report(book: Book) -> CommandResult { unwind("-", json.encode(book)) }

pub fn run_sources(book: Book) -> CommandResult { unwind("- --sources", json.encode(book)) }

pub fn run_statement(book: Book, name: Str) -> CommandResult {
  unwind("- --statement '{name}'", json.encode(book))
}

// Returns how the command ends when the book has a mistake.
pub fn refused(message: Str) -> CommandResult {
  CommandResult { exit_code: 1, stderr: "unwind: {message}\n" }
}

// Returns each line that isn't blank, with one space between words.
fn rows_of(printed: Str) -> List<Text> {
  printed.lines().filter(line => line != "").map(line => line.words().list().join(" "))
}

pub fn report_sections(book: Book) -> List<Text> {
  run_report(book).stdout.split_text("\n\n").map(section => Text(section))
}

pub fn report_rows(book: Book) -> List<Text> { rows_of(run_report(book).stdout) }

// Returns the rows under a table's headings.
fn table_rows(book: Book, headings: Str) -> List<Text> {
  tables = report_sections(book).map(section => rows_of(section))
  rows = tables.first_where(rows => rows.has(headings)) else panic("the report has no such table")
  copy rows[1..]
}

pub fn account_rows(book: Book) -> List<Text> { table_rows(book, "Account Due Paid Owes Credit") }

pub fn cash_rows(book: Book) -> List<Text> { table_rows(book, "Project Awaited Cash") }

pub fn source_rows(book: Book) -> List<Text> { rows_of(run_sources(book).stdout) }

// Returns the amount that --sources gives for one source, or none if it isn't listed.
pub fn amount_from(book: Book, source: Str) -> Text? {
  rows = source_rows(book)
  expect not rows.is_empty()
  row = try rows.first_where(row => row.contains(source))
  Text(row.cut(' ').0)
}
