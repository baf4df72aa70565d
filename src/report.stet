// A quote, written out for a clerk.
import printf
import unicode { Align, format_table }
import ./accounts { Account, Change }
import ./ledger { Allowance, Purpose }
import ./quotes { Comparison, Quote }
import ./statements { Statement }

pub fn summary(account: Account, change: Change, quote: Quote) -> Text {
  [
    what_shrinks(account, change, quote),
    "Excess so far, through day {account.today}\n" + excess(quote.so_far),
    "Gifts that lack backing\n" + gifts(quote),
    "Excess expected by day {account.days}\n" + excess(quote.month_end),
    "Expected to carry into next month\n" + carried(quote.month_end),
    "The family's expected bill\n" + bills(change, quote),
  ].join("\n")
}

fn what_shrinks(account: Account, change: Change, quote: Quote) -> Text {
  impact = quote.so_far.members[change.member]
  name = printf.replace_control_chars(change.member)
  var text = "{name} switches plans on day {change.day} of {account.days}.\n"
  text += "This month's allowance goes from {mb(impact.before.plan_mb)} to {mb(impact.after.plan_mb)}.\n"
  if impact.after.borrowed_mb < impact.before.borrowed_mb {
    text += "Borrowed data is cut from {mb(impact.before.borrowed_mb)} to {mb(impact.after.borrowed_mb)}, "
    text += "which is all that the new plan grants next month.\n"
  }

  if change.day > account.today and not quote.unbacked_gifts.is_empty() {
    text += "Gift data that's expected to be used by day {change.day} counts as spent.\n"
  }

  text
}

fn excess(comparison: Comparison) -> Text {
  rows = comparison.members.map((name, impact) => row([
    name,
    mb(impact.before.excess_mb),
    mb(impact.after.excess_mb),
    "{impact.new_excess_charge}",
  ]))
  figures(["Member", "Without switch", "With switch", "New charge"], rows)
}

fn gifts(quote: Quote) -> Text {
  if quote.unbacked_gifts.is_empty() { return "  None\n" }

  rows = quote.unbacked_gifts.map(each => row([
    "{each.gift.from} to {each.gift.to}, day {each.gift.day}",
    mb(each.gift.mb),
    mb(each.backing.backed_mb),
    mb(each.backing.billed_mb),
    mb(each.backing.withdrawn_mb),
  ]))
  figures(["Gift", "Given", "Backed", "Billed to giver", "Withdrawn"], rows)
}

fn carried(comparison: Comparison) -> Text {
  rows =
    comparison.members.map((name, impact) => row([name, carry(impact.before), carry(impact.after)]))
  figures(["Member", "Without switch", "With switch"], rows)
}

fn carry(statement: Statement) -> Text {
  rollover = "{mb(statement.rollover_mb)} rolls over"
  if statement.owed_mb == 0 { rollover } else { "{rollover}, {mb(statement.owed_mb)} owed" }
}

fn bills(change: Change, quote: Quote) -> Text {
  figures(
    ["Choice", "Bill"],
    [
      row(["No switch", "{quote.month_end.cost_before}"]),
      row(["Switch on day {change.day}, as asked", "{quote.month_end.cost_after}"]),
      row([
        "Switch on day {quote.cheapest.day}, the cheapest remaining day",
        "{quote.cheapest.cost}",
      ]),
    ],
  )
}

// Lists where each recorded megabyte comes from after the switch.
pub fn assignments(account: Account, quote: Quote) -> Text {
  var rows: List<List<Text>> = [row(["Member", "Day", "For", "Amount", "From"])]
  for name, ledger in quote.revised.ledgers {
    for entry in ledger.entries {
      from = if entry.allowance is some(at) {
        origin(account, ledger.allowances[at])
      } else {
        "excess"
      }

      rows.push(row([
        name,
        "{entry.need.day}",
        purpose(account, entry.need.purpose),
        mb(entry.mb),
        from,
      ]))
    }
  }

  "Where the data comes from\n" + indented(format_table(rows, [:left, :right, :left, :right]))
}

fn purpose(account: Account, reason: Purpose) -> Text {
  match reason {
    :usage => "usage"
    :gift(number) => "gift to {account.gifts[number].to}"
    :repayment => "last month's loan"
  }
}

fn origin(account: Account, allowance: Allowance) -> Text {
  match allowance.source {
    :rollover => "rollover through day {allowance.expires}"
    :gift(number) => "{account.gifts[number].from}'s gift of day {allowance.granted}"
    :old_plan => "current plan"
    :new_plan => "new plan"
    :loan => "loan of day {allowance.granted}"
  }
}

fn mb(amount: Int) -> Text { "{amount.with_commas()} MB" }

fn row(take cells: List<Text>) -> List<Text> { cells }

// A table whose first column is a label, and whose others are aligned right.
fn figures(headings: List<Text>, rows: List<List<Text>>) -> Text {
  alignments = List<Align>.filled_by(headings.size, at => if at == 0 { :left } else { :right })
  indented(format_table([headings] + rows, alignments))
}

fn indented(text: Str) -> Text { text.lines().map(line => "  {line}\n").join("") }
