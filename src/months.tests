import ./loans { Loan }
import ./samples { downgrade, family, large, small, using }

fn leaving(rollover_mb: Int, owed_mb: Int) -> Statement {
  Statement {
    plan_mb: 3_000,
    borrowed_mb: 90,
    excess_mb: 80,
    rollover_mb,
    owed_mb,
    fee: 30,
    excess_charge: 0.80,
  }
}

test "a month ahead has the new plan, the expected usage and just what the month before left" {
  ann = Member {
    ..using([(3, 41)]),
    rollover: [Rollover { mb: 7 }],
    loans: [Loan { day: 2, mb: 8 }],
    owed_mb: 9,
  }

  account = Account {
    ..family(ann, Member { ..using([(3, 400)]), expected_daily_mb: 5 }),
    gifts: [Gift { day: 1, from: "Ann", to: "Ben", mb: 6 }],
  }

  before: Map<Text, Statement> =
    Map.of_pairs([("Ann", leaving(11, 12)), ("Ben", leaving(21, 22)), ("Cy", leaving(0, 0))])
  expect Ahead { months: [2] }.account_for(2, before, account, downgrade(16)) == Account {
    days: 2,
    today: 2,
    members: Map.of_pairs([
      ("Ann", Member { plan: small, usage: [3, 3], rollover: [Rollover { mb: 11 }], owed_mb: 12 }),
      ("Ben", Member { plan: large, usage: [5, 5], rollover: [Rollover { mb: 21 }], owed_mb: 22 }),
      ("Cy", Member { plan: large, usage: [0, 0], rollover: [Rollover { mb: 0 }] }),
    ]),
  }
}

test "a regular gift is made on its day, or on the last day of a shorter month" {
  (days, day) = each((31, 30), (30, 30), (28, 28), (1, 1))
  expect RegularGift { day: 30, from: "Ann", to: "Ben", mb: 5 }.in_month_of(days)
    == Gift { day, from: "Ann", to: "Ben", mb: 5 }
}

test "there have to be 1 to 12 months ahead" {
  account = family(using([]))
  Ahead { months: List.filled(each(1, 12), 30) }.check(account)
  count = each(0, 13)
  expect Ahead { months: List.filled(count, 30) }.check(account) fails :wrong_month_count(_)
}

test "a regular gift needs two different members" {
  account = family(using([]))
  good = RegularGift { day: 31, from: "Ann", to: "Ben", mb: 5 }
  Ahead { months: [28], gifts: [good] }.check(account)

  expect Ahead { months: [28], gifts: [good, RegularGift { ..good, to: "Ann" }] }.check(
    account
  ) fails :gift_to_self(_)
  stranger = each(RegularGift { ..good, from: "Zed" }, RegularGift { ..good, to: "Zed" })
  expect Ahead { months: [28], gifts: [good, stranger] }.check(account) fails :unknown_member(
    _,
    "Zed",
  )
}
