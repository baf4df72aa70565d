import ./accounts { Gift, Member, Rollover }
import ./loans { Loan }
import ./quotes { quote }
import ./samples { downgrade, family, using }

fn full_report(account: Account, change: Change) -> Text {
  quoted = quote(account, change)
  summary(account, change, quoted) + assignments(account, quoted)
}

test "a cut loan and a repayment are explained, and so is having no unbacked gifts" {
  ann = Member { ..using([]), loans: [Loan { day: 1, mb: 1_000 }], owed_mb: 5 }
  text = full_report(family(ann), downgrade(16))
  expect text.contains("Borrowed data is cut from 1,000 MB to 600 MB, which is all")
  expect text.contains("last month's loan    5 MB  current plan")
  expect text.contains("Gifts that lack backing\n  None\n")
}

test "a name can't send control characters to the terminal" {
  name = "A\u{1b}[2J"
  account = Account { days: 30, today: 20, members: Map.of_pairs([(name, using([(1, 1)]))]) }
  expect not full_report(account, Change { ..downgrade(16), member: name }).contains("\u{1b}")
}

// No two gifts are between the same members in the same direction, so none can pass for another.
fn four_gifts() -> Account {
  ann = Member { ..using([(1, 1_400)]), rollover: [Rollover { mb: 10, expires: 2 }] }
  ben = Member { ..using([(6, 3_190)]), loans: [Loan { day: 5, mb: 80 }] }
  Account {
    ..family(ann, ben, using([(9, 70)])),
    gifts: [
      Gift { day: 8, from: "Ann", to: "Cy", mb: 100 },
      Gift { day: 2, from: "Cy", to: "Ann", mb: 20 },
      Gift { day: 4, from: "Ann", to: "Ben", mb: 150 },
      Gift { day: 7, from: "Ben", to: "Ann", mb: 5 },
    ],
  }
}

test "the ledger names each gift's own giver and recipient" {
  account = four_gifts()
  expect assignments(account, quote(account, downgrade(16))) == """
    Where the data comes from
      Member  Day  For            Amount  From
      Ann       1  usage           10 MB  rollover through day 2
      Ann       1  usage        1,390 MB  current plan
      Ann       4  gift to Ben     20 MB  Cy's gift of day 2
      Ann       4  gift to Ben    110 MB  current plan
      Ann       4  gift to Ben     20 MB  excess
      Ann       8  gift to Cy       5 MB  Ben's gift of day 7
      Ann       8  gift to Cy      65 MB  excess
      Ben       6  usage          150 MB  Ann's gift of day 4
      Ben       6  usage        3,000 MB  current plan
      Ben       6  usage           40 MB  loan of day 5
      Ben       7  gift to Ann      5 MB  loan of day 5
      Cy        2  gift to Ann     20 MB  current plan
      Cy        9  usage           70 MB  Ann's gift of day 8

    """
}

test "each gift that lacks backing has its own row, in the order listed" {
  expect gifts(quote(four_gifts(), downgrade(16))).lines() == [
    "  Gift                Given  Backed  Billed to giver  Withdrawn",
    "  Ann to Cy, day 8   100 MB    5 MB            65 MB      30 MB",
    "  Ann to Ben, day 4  150 MB  130 MB            20 MB       0 MB",
  ]
}

test "the report is about the member who switches, and the day that was asked for" {
  change = Change { ..downgrade(11), member: "Ben" }
  text = full_report(four_gifts(), change)
  expect text.lines()[..3] == [
    "Ben switches plans on day 11 of 30.",
    "This month's allowance goes from 3,000 MB to 1,400 MB.",
    "",
  ]
  expect text.contains("Switch on day 11, as asked")
}

test "the name of a giver or a recipient can't send control characters either" {
  name = "B\u{1b}[2J\n"
  account = Account {
    days: 30,
    today: 20,
    members: Map.of_pairs([("Ann", using([(2, 2_000)])), (name, using([(3, 10)]))]),
    gifts: [
      Gift { day: 1, from: name, to: "Ann", mb: 5 },
      Gift { day: 3, from: "Ann", to: name, mb: 10 },
    ],
  }

  text = full_report(account, downgrade(16))
  expect not text.contains("\u{1b}") and not text.contains("[2J\n")
}
