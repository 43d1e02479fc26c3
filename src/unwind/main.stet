// The command: reads a treasurer's book, and prints what its changes do.
import cli
import io
import json
import matched_gifts { Book, report_changes, report_sources, report_statement }
import system

// Follows refunded and redirected gifts through matching pledges and challenge targets.
data Options {
  book: cli.FileOrDash,  // the book, in JSON, or - for standard input
  sources: Bool,         // list each project's money by its source, in place of the changes
  statement: Text?,      // print this invoiced sponsor's statement, in place of the changes
}

Options is cli.Cli { book as "BOOK", statement as "--statement NAME" }

// Prints the message on standard error, with any control characters escaped, and returns the code.
fn report_error(exit_code: u8, message: Str) -> u8 {
  io.report(exit_code, "unwind: {system.unquoted_line(message)}")
}

// Adds the line number, which only some of the reader's own messages have.
fn describe_json_error(source: [u8], error: json.Error) -> Text {
  message = "{error}"
  offset = error.offset else return message
  line = "line {source.first_items(offset).count(byte => byte == '\n') + 1}"
  if message.contains(line) { message } else { "{line}: {message}" }
}

fn main() -> u8 {
  options = cli.read<Options>("unwind") catch e { return cli.report(e) }
  if options.sources and options.statement is not none {
    return cli.report(cli.invalid("unwind", "--statement can't be used with --sources"))
  }

  source = io.reader_or_stdin(options.book.path()).read_all() catch e {
    return report_error(2, "{e}")
  }

  book = Book.from_json(source) catch e { return report_error(1, describe_json_error(source, e)) }
  replay = book.replay() catch mistake { return report_error(1, "{mistake}") }
  output = if options.statement is some(name) {
    statement = replay.ledger.statement(name)
      else return report_error(2, "--statement: there's no invoiced sponsor named {name}")
    report_statement(statement)
  } else if options.sources {
    report_sources(replay.ledger)
  } else {
    report_changes(replay)
  }

  io.with_stdout(add => add(output)) catch e {
    return report_error(3, "the output is incomplete: {e}")
  }

  0
}
