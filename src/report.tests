import ./accounts { Member }
import ./loans { Loan }
import ./quotes { quote }
import ./samples { downgrade, family, using }

fn full_report(account: Account, change: Change) -> Text {
  quoted = quote(account, change)
  summary(account, change, quoted) + assignments(account, quoted)
}

test "a cut loan and a repayment are explained, and so is having no unbacked gifts" {
  ann = Member { ..using([]), loans: [Loan { day: 1, mb: 1_000 }], owed_mb: 5 }
  text = full_report(family(ann), downgrade(16))
  expect text.contains("Borrowed data is cut from 1,000 MB to 600 MB, which is all")
  expect text.contains("last month's loan    5 MB  current plan")
  expect text.contains("Gifts that lack backing\n  None\n")
}

test "a name can't send control characters to the terminal" {
  name = "A\u{1b}[2J"
  account = Account { days: 30, today: 20, members: Map.of_pairs([(name, using([(1, 1)]))]) }
  expect not full_report(account, Change { ..downgrade(16), member: name }).contains("\u{1b}")
}
