import ./accounts { Gift, Member, Rollover }
import ./loans { Loan }
import ./months { Ahead, RegularGift }
import ./outlooks { look_ahead }
import ./plans { Plan }
import ./quotes { Impact, SwitchDay, quote }
import ./replays { Replay }
import ./samples { downgrade, family, large, small, steady, to_modest, using }
import ./units { Mb, Money }

fn full_report(account: Account, change: Change) -> Text {
  quoted = quote(account, change)
  summary(account, change, quoted) + assignments(account, quoted)
}

test "a cut loan and a repayment are explained, and so is having no unbacked gifts" {
  ann = Member { ..using([]), loans: [Loan { day: 1, mb: 1_000 }], owed_mb: 5 }
  text = full_report(family(ann), downgrade(16))
  expect text.contains("Borrowed data is cut from 1,000 MB to 600 MB, which is all")
  expect text.contains("last month's loan    5 MB  current plan")
  expect text.contains("Gifts that lack backing\n  None\n")
}

test "a debt of one megabyte is shown" {
  ann = Member {
    plan: large,
    usage: [1_001, 0, 0, 0, 0, 0, 0, 0, 0, 0, 0],
    loans: [Loan { day: 1, mb: 100 }],
    expected_daily_mb: 0,
  }

  account = Account { days: 30, today: 11, members: Map.of_pairs([("Ann", ann)]) }
  change = Change { member: "Ann", plan: Plan { ..small, excess_per_gb: 10 }, day: 11 }
  expect full_report(account, change)
    .contains("  Ann     1,999 MB rolls over  400 MB rolls over, 1 MB owed\n")
}

test "a debt of any size is shown, whatever rolls over" (owed_mb: Mb, rollover_mb: Mb) {
  text = carry(Statement { ..numbered_statement(0), owed_mb, rollover_mb })
  expect text.ends_with(", {owed_mb.with_commas()} MB owed") == (owed_mb > 0)
}

test "a name can't send control characters to the terminal" {
  name = "A\u{1b}[2J"
  account = Account { days: 30, today: 20, members: Map.of_pairs([(name, using([(1, 1)]))]) }
  expect not full_report(account, Change { ..downgrade(16), member: name }).contains("\u{1b}")
}

// No two gifts are between the same members in the same direction, so none can pass for another.
fn four_gifts() -> Account {
  ann = Member { ..using([(1, 1_400)]), rollover: [Rollover { mb: 10, expires: 2 }] }
  ben = Member { ..using([(6, 3_190)]), loans: [Loan { day: 5, mb: 80 }] }
  Account {
    ..family(ann, ben, using([(9, 70)])),
    gifts: [
      Gift { day: 8, from: "Ann", to: "Cy", mb: 100 },
      Gift { day: 2, from: "Cy", to: "Ann", mb: 20 },
      Gift { day: 4, from: "Ann", to: "Ben", mb: 150 },
      Gift { day: 7, from: "Ben", to: "Ann", mb: 5 },
    ],
  }
}

test "the ledger names each gift's own giver and recipient" {
  account = four_gifts()
  expect assignments(account, quote(account, downgrade(16))) == """
    Where the data comes from
      Member  Day  For            Amount  From
      Ann       1  usage           10 MB  rollover through day 2
      Ann       1  usage        1,390 MB  current plan
      Ann       4  gift to Ben     20 MB  Cy's gift of day 2
      Ann       4  gift to Ben    110 MB  current plan
      Ann       4  gift to Ben     20 MB  excess
      Ann       8  gift to Cy       5 MB  Ben's gift of day 7
      Ann       8  gift to Cy      65 MB  excess
      Ben       6  usage          150 MB  Ann's gift of day 4
      Ben       6  usage        3,000 MB  current plan
      Ben       6  usage           40 MB  loan of day 5
      Ben       7  gift to Ann      5 MB  loan of day 5
      Cy        2  gift to Ann     20 MB  current plan
      Cy        9  usage           70 MB  Ann's gift of day 8

    """
}

test "each gift that lacks backing has its own row, in the order listed" {
  expect gifts(quote(four_gifts(), downgrade(16))).lines() == [
    "  Gift                Given  Backed  Billed to giver  Withdrawn",
    "  Ann to Cy, day 8   100 MB    5 MB            65 MB      30 MB",
    "  Ann to Ben, day 4  150 MB  130 MB            20 MB       0 MB",
  ]
}

test "the report is about the member who switches, and the day that was asked for" {
  change = Change { ..downgrade(11), member: "Ben" }
  text = full_report(four_gifts(), change)
  expect text.lines()[..3] == [
    "Ben switches plans on day 11 of 30.",
    "This month's allowance goes from 3,000 MB to 1,400 MB.",
    "",
  ]
  expect text.contains("Switch on day 11, as asked")
}

test "the report says when the billing of a gift rests on expected usage" {
  (day, is_said) = each((20, false), (21, true), (26, false))  // By day 26 the gift is backed.
  given = [Gift { day: 10, from: "Ann", to: "Ben", mb: 2_500 }]
  text = full_report(Account { ..family(using([])), gifts: given }, downgrade(day))
  expect text.contains("expected to be used by day {day} counts as spent") == is_said
}

test "the name of a giver or a recipient can't send control characters either" {
  name = "B\u{1b}[2J\n"
  account = Account {
    days: 30,
    today: 20,
    members: Map.of_pairs([("Ann", using([(2, 2_000)])), (name, using([(3, 10)]))]),
    gifts: [
      Gift { day: 1, from: name, to: "Ann", mb: 5 },
      Gift { day: 3, from: "Ann", to: name, mb: 10 },
    ],
  }

  text = full_report(account, downgrade(16))
  expect not text.contains("\u{1b}") and not text.contains("[2J\n")
}

// A figure's last digit says which field it came from, and the others say which statement.
fn numbered_statement(base: Int) -> Statement {
  Statement {
    plan_mb: base + 1,
    borrowed_mb: base + 2,
    excess_mb: base + 3,
    rollover_mb: base + 4,
    owed_mb: base + 5,
    fee: Money.units(base + 6),
    excess_charge: Money.units(base + 7),
  }
}

fn numbered_impact(base: Int) -> Impact {
  Impact {
    before: numbered_statement(base + 20),
    after: numbered_statement(base + 10),
    new_excess_charge: Money.units(-base),
  }
}

fn numbered_comparison(base: Int) -> Comparison {
  Comparison {
    members: Map.of_pairs([
      ("Ben", numbered_impact(base + 100)),
      ("Ann", numbered_impact(base + 200)),
    ]),
    cost_before: Money.units(base + 1),
    cost_after: Money.units(base + 2),
  }
}

// In a real quote, many figures are equal, and one could be printed for another unnoticed.
test "every figure in the report comes from its own field of the quote" {
  cheapest = SwitchDay { day: 21, cost: 30.01 }
  quoted = Quote {
    so_far: numbered_comparison(1_000),
    month_end: numbered_comparison(2_000),
    unbacked_gifts: [],
    remaining_days: [
      SwitchDay { day: 20, cost: 30.02 },
      cheapest,
      SwitchDay { day: 22, cost: 30.03 },
    ],
    cheapest,
    revised: Replay { ledgers: Map(), backings: [] },
  }

  expect summary(family(using([])), downgrade(16), quoted) == """
    Ann switches plans on day 16 of 30.
    This month's allowance goes from 1,221 MB to 1,211 MB.
    Borrowed data is cut from 1,222 MB to 1,212 MB, which is all that the new plan grants next month.

    Excess so far, through day 20
      Member  Without switch  With switch  New charge
      Ben           1,123 MB     1,113 MB      -11.00
      Ann           1,223 MB     1,213 MB      -12.00

    Gifts that lack backing
      None

    Excess expected by day 30
      Member  Without switch  With switch  New charge
      Ben           2,123 MB     2,113 MB      -21.00
      Ann           2,223 MB     2,213 MB      -22.00

    Expected to carry into next month
      Member                      Without switch                         With switch
      Ben     2,124 MB rolls over, 2,125 MB owed  2,114 MB rolls over, 2,115 MB owed
      Ann     2,224 MB rolls over, 2,225 MB owed  2,214 MB rolls over, 2,215 MB owed

    The family's expected bill
      Choice                                         Bill
      No switch                                     20.01
      Switch on day 16, as asked                    20.02
      Switch on day 21, the cheapest remaining day  30.01

    """
}

fn section_ahead(account: Account, change: Change, ahead: Ahead) -> Text {
  months_ahead(account, change, quote(account, change), look_ahead(account, change, ahead))
}

test "the months ahead are shown side by side, with advice that differs from this month's" {
  expect section_ahead(steady([200, 0]), to_modest, Ahead { months: [30, 30, 30] }) == """
    The months ahead
      The family's bill  No switch  As asked: day 10  Advised: wait
      This month             50.00             48.00          50.00
      Month 1                50.00             60.00          30.00
      Month 2                50.00             60.00          60.00
      Month 3                50.00             60.00          60.00
      Total                 200.00            228.00         200.00

      Runs out of data  No switch  As asked: day 10    Advised: wait
      Ann                      no   month 1, day 16  month 2, day 16

      No regular gift falls short.

      The cheapest remaining day, day 16, goes by this month alone.
      Over this month and 3 months ahead, Ann should wait and switch on day 1 of next month, for a total of 200.00.

    """
}

test "the advice can be not to switch" {
  text = section_ahead(steady([200]), to_modest, Ahead { months: [30, 30, 30, 30] })
  expect text.contains("Advised: no switch\n")
  expect text.ends_with("and 4 months ahead, Ann should not switch, for a total of 200.00.\n")
}

test "the report says when nobody runs out, and when the day that's asked for has passed" {
  day = each(9, 10, 11)
  text = section_ahead(steady([100]), Change { ..to_modest, day }, Ahead { months: [31] })
  expect text.contains("  Nobody runs out of data in the months ahead.\n")
  expect text.contains("Day {day} has passed, so the advice leaves it out.") == (day == 9)
  expect text.ends_with("and 1 month ahead, Ann should switch on day 10, for a total of 46.00.\n")
}

test "each gift that falls short has a row for each of the three" {
  gifts = [
    RegularGift { day: 31, from: "Ann", to: "Ben", mb: 2_500 },
    RegularGift { day: 28, from: "Ben", to: "Cy", mb: 5_000 },
  ]
  expect section_ahead(steady([100, 0, 0]), to_modest, Ahead { months: [28], gifts }).contains("""
      Gift that falls short  Choice            Month   Planned     Given
      Ben to Cy, day 28      No switch             1  5,000 MB  4,500 MB
      Ann to Ben, day 31     As asked: day 10      1  2,500 MB  2,100 MB
      Ben to Cy, day 28      As asked: day 10      1  5,000 MB  4,100 MB
      Ann to Ben, day 31     Advised: day 10       1  2,500 MB  2,100 MB
      Ben to Cy, day 28      Advised: day 10       1  5,000 MB  4,100 MB
    """)
}

test "a name can't send control characters from the months ahead" {
  name = "B\u{1b}[2J\n"
  var account = steady([0])
  account.members[name] = account.members["Ann"]
  account.members[name].expected_daily_mb = 1_000
  ahead = Ahead { months: [30], gifts: [RegularGift { day: 30, from: name, to: "Ann", mb: 1 }] }
  text = section_ahead(account, Change { ..to_modest, member: name }, ahead)
  expect text.contains("Runs out of data") and text.contains("Gift that falls short")
  expect not text.contains("\u{1b}") and not text.contains("[2J\n")
}
