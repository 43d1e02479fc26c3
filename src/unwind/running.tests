// Ways to give the command a book, and to pick out parts of what it prints.
import json
import matched_gifts { Book }
import server/scenarios { CommandResult }
import ./main { unwind }

pub fn run_report(book: Book) -> CommandResult { unwind("-", json.encode(book)) }

pub fn run_sources(book: Book) -> CommandResult { unwind("- --sources", json.encode(book)) }

// Returns how the command ends when the book has a mistake.
pub fn refused(message: Str) -> CommandResult {
  CommandResult { exit_code: 1, stderr: "unwind: {message}\n" }
}
