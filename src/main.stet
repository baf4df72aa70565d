// Reads an account, a plan change and any months ahead as JSON, and prints the library's answer.
import cli
import format { Flat }
import io
import json { Json }
import system
import ../allowance { Account, Ahead, Change, Outlook, Quote, look_ahead, quote }
import ./report
import ./units { Day }

// Shows what a mid-month plan change would do to a family's data.
data Options {
  file: cli.File?,  // the account and the change, as JSON (default: standard input)
  day: Day?,        // try this day for the switch, in place of the file's
  ledger: Bool,     // also list where each megabyte comes from
  json: Bool,       // print the whole quote as JSON, ledgers included
}

Options is cli.Cli { file as "FILE" }

data Request is Json { account: Account, change: Change, ahead: Ahead? = none }

// The quote's fields are written at the top level.
data Reply is Json { quote: Flat<Quote>, ahead: Outlook? }

// A json.Error's own message hides a Map's keys, and the clerk needs to see which member it's
// about.
data BadRequest { path: Text, reason: Text }

BadRequest is Shown {
  fn text(self) -> Text {
    if @path.is_empty() { @reason } else { "{@path}: {@reason}" }
  }
}

fn answer(input: [u8], options: Options) -> Text {
  // A strict read keeps a misspelled field, such as "loan", from being left out of the quote.
  request = json.decode_strict<Request>(input) catch e {
    fail BadRequest { path: e.path, reason: e.reason }
  }

  change = Change { ..request.change, day: options.day else request.change.day }
  quoted = quote(request.account, change)
  outlook = request.ahead.map(ahead => look_ahead(request.account, change, ahead))
  if options.json {
    return json.pretty(json.encode(Reply { quote: Flat(quoted), ahead: outlook })) + "\n"
  }

  var text = report.summary(request.account, change, quoted)
  if outlook is some(ahead) {
    text += "\n" + report.months_ahead(request.account, change, quoted, ahead)
  }

  if options.ledger { text += "\n" + report.assignments(request.account, quoted) }
  text
}

fn report_error(exit_code: u8, message: Str) -> u8 {
  io.report(exit_code, "allowance: {system.unquoted_line(message)}")
}

fn main() -> u8 {
  options = cli.read<Options>("allowance") catch e { return cli.report(e) }
  input = io.reader_or_stdin(options.file?.path()).read_all() catch e {
    return report_error(2, "{e}")
  }

  output = answer(input, options) catch e { return report_error(1, "{e}") }
  io.write_stdout(output) catch e { return report_error(3, "the output is incomplete: {e}") }
  0
}
