// A quote, written out for a clerk.
import printf
import unicode { Align, format_table }
import ./accounts { Account, Change }
import ./ledger { Allowance, Purpose }
import ./outlooks { Outlook }
import ./projections { Choice, Projection }
import ./quotes { Comparison, Quote }
import ./statements { Statement }

pub fn summary(account: Account, change: Change, quote: Quote) -> Text {
  [
    what_shrinks(account, change, quote),
    "Excess so far, through day {account.today}\n" + excess(quote.so_far),
    "Gifts that lack backing\n" + gifts(quote),
    "Excess expected by day {account.days}\n" + excess(quote.month_end),
    "Expected to carry into next month\n" + carried(quote.month_end),
    "The family's expected bill\n" + bills(change, quote),
  ].join("\n")
}

fn what_shrinks(account: Account, change: Change, quote: Quote) -> Text {
  impact = quote.so_far.members[change.member]
  name = printf.replace_control_chars(change.member)
  var text = "{name} switches plans on day {change.day} of {account.days}.\n"
  text += "This month's allowance goes from {mb(impact.before.plan_mb)} to {mb(impact.after.plan_mb)}.\n"
  if impact.after.borrowed_mb < impact.before.borrowed_mb {
    text += "Borrowed data is cut from {mb(impact.before.borrowed_mb)} to {mb(impact.after.borrowed_mb)}, "
    text += "which is all that the new plan grants next month.\n"
  }

  if change.day > account.today and not quote.unbacked_gifts.is_empty() {
    text += "Gift data that's expected to be used by day {change.day} counts as spent.\n"
  }

  text
}

fn excess(comparison: Comparison) -> Text {
  rows = comparison.members.map((name, impact) => row([
    name,
    mb(impact.before.excess_mb),
    mb(impact.after.excess_mb),
    "{impact.new_excess_charge}",
  ]))
  figures(["Member", "Without switch", "With switch", "New charge"], rows)
}

fn gifts(quote: Quote) -> Text {
  if quote.unbacked_gifts.is_empty() { return "  None\n" }

  rows = quote.unbacked_gifts.map(each => row([
    "{each.gift.from} to {each.gift.to}, day {each.gift.day}",
    mb(each.gift.mb),
    mb(each.backing.backed_mb),
    mb(each.backing.billed_mb),
    mb(each.backing.withdrawn_mb),
  ]))
  figures(["Gift", "Given", "Backed", "Billed to giver", "Withdrawn"], rows)
}

fn carried(comparison: Comparison) -> Text {
  rows =
    comparison.members.map((name, impact) => row([name, carry(impact.before), carry(impact.after)]))
  figures(["Member", "Without switch", "With switch"], rows)
}

fn carry(statement: Statement) -> Text {
  rollover = "{mb(statement.rollover_mb)} rolls over"
  if statement.owed_mb == 0 { rollover } else { "{rollover}, {mb(statement.owed_mb)} owed" }
}

fn bills(change: Change, quote: Quote) -> Text {
  figures(
    ["Choice", "Bill"],
    [
      row(["No switch", "{quote.month_end.cost_before}"]),
      row(["Switch on day {change.day}, as asked", "{quote.month_end.cost_after}"]),
      row([
        "Switch on day {quote.cheapest.day}, the cheapest remaining day",
        "{quote.cheapest.cost}",
      ]),
    ],
  )
}

// A projection, and the heading that it's shown under.
data Column { heading: Text, projection: read Projection }

pub fn months_ahead(account: Account, change: Change, quote: Quote, outlook: Outlook) -> Text {
  columns = [
    Column { heading: "No switch", projection: outlook.no_switch },
    Column { heading: "As asked: {label(outlook.as_asked.choice)}", projection: outlook.as_asked },
    Column { heading: "Advised: {label(outlook.advised.choice)}", projection: outlook.advised },
  ]

  "The months ahead\n"
    + [
      monthly_bills(columns),
      running_out(account, columns),
      short_gifts(columns),
      advice(account, change, quote, outlook),
    ].join("\n")
}

fn label(choice: Choice) -> Text {
  match choice {
    :switch_on(day) => "day {day}"
    :wait => "wait"
    :no_switch => "no switch"
  }
}

fn monthly_bills(columns: [Column]) -> Text {
  var rows = List<List<Text>>()
  for number, _ in columns[0].projection.months {
    month = if number == 0 { "This month" } else { "Month {number}" }
    rows.push(row([month]) + columns.map(column => "{column.projection.months[number].bill}"))
  }

  rows.push(row(["Total"]) + columns.map(column => "{column.projection.total}"))
  figures(row(["The family's bill"]) + columns.map(column => column.heading), rows)
}

fn running_out(account: Account, columns: [Column]) -> Text {
  names = account.members.keys()
    .filter(name => columns.any(column => column.projection.runs_out.has(name)))
  if names.is_empty() { return "  Nobody runs out of data in the months ahead.\n" }

  rows =
    names.map(name => row([name]) + columns.map(column => first_excess(column.projection, name)))
  figures(row(["Runs out of data"]) + columns.map(column => column.heading), rows)
}

fn first_excess(projection: Projection, name: Str) -> Text {
  first = projection.runs_out.get(name) else return "no"
  "month {first.month}, day {first.day}"
}

fn short_gifts(columns: [Column]) -> Text {
  rows = columns.flat_map(column => column.projection.short_gifts.map(short => row([
    "{short.gift.from} to {short.gift.to}, day {short.gift.day}",
    column.heading,
    "{short.month}",
    mb(short.gift.mb),
    mb(short.given_mb),
  ])))
  if rows.is_empty() { return "  No regular gift falls short.\n" }

  headings = row(["Gift that falls short", "Choice", "Month", "Planned", "Given"])
  indented(format_table([headings] + rows, [:left, :left, :right, :right, :right]))
}

fn advice(account: Account, change: Change, quote: Quote, outlook: Outlook) -> Text {
  var text = "  The cheapest remaining day, day {quote.cheapest.day}, goes by this month alone.\n"
  if change.day < account.today {
    text += "  Day {change.day} has passed, so the advice leaves it out.\n"
  }

  name = printf.replace_control_chars(change.member)
  action = match outlook.advice.choice {
    :switch_on(day) => "switch on day {day}"
    :wait => "wait and switch on day 1 of next month"
    :no_switch => "not switch"
  }

  count = (outlook.advised.months.size - 1).with_noun("month", "months")
  text
    + "  Over this month and {count} ahead, {name} should {action}, for a total of {outlook.advice.total}.\n"
}

// Lists where each recorded megabyte comes from after the switch.
pub fn assignments(account: Account, quote: Quote) -> Text {
  var rows: List<List<Text>> = [row(["Member", "Day", "For", "Amount", "From"])]
  for name, ledger in quote.revised.ledgers {
    for entry in ledger.entries {
      from = if entry.allowance is some(at) {
        origin(account, ledger.allowances[at])
      } else {
        "excess"
      }

      rows.push(row([
        name,
        "{entry.need.day}",
        purpose(account, entry.need.purpose),
        mb(entry.mb),
        from,
      ]))
    }
  }

  "Where the data comes from\n" + indented(format_table(rows, [:left, :right, :left, :right]))
}

fn purpose(account: Account, reason: Purpose) -> Text {
  match reason {
    :usage => "usage"
    :gift(number) => "gift to {account.gifts[number].to}"
    :repayment => "last month's loan"
  }
}

fn origin(account: Account, allowance: Allowance) -> Text {
  match allowance.source {
    :rollover => "rollover through day {allowance.expires}"
    :gift(number) => "{account.gifts[number].from}'s gift of day {allowance.granted}"
    :old_plan => "current plan"
    :new_plan => "new plan"
    :loan => "loan of day {allowance.granted}"
  }
}

fn mb(amount: Int) -> Text { "{amount.with_commas()} MB" }

fn row(take cells: List<Text>) -> List<Text> { cells }

// A table whose first column is a label, and whose others are aligned right.
fn figures(headings: List<Text>, rows: List<List<Text>>) -> Text {
  alignments = List<Align>.filled_by(headings.size, at => if at == 0 { :left } else { :right })
  indented(format_table([headings] + rows, alignments))
}

fn indented(text: Str) -> Text { text.lines().map(line => "  {line}\n").join("") }
