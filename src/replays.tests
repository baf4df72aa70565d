import ./accounts { Gift, Member, Rollover }
import ./baselines { baseline_for }
import ./loans { Loan }
import ./samples { downgrade, family, story, using }

fn revised(account: Account, change: Change?) -> Replay {
  replay(account, change, baseline_for(account, "Ann", account.today))
}

test "data that's already used becomes excess, and the new plan can't pay for it" {
  account = family(using([(5, 2_000), (16, 100)]))
  expect story(revised(account, none), "Ann")
    == ["day 5: 2000 of old_plan for usage", "day 16: 100 of old_plan for usage"]
  expect story(revised(account, downgrade(16)), "Ann") == [
    "day 5: 1500 of old_plan for usage",
    "day 5: 500 of excess for usage",
    "day 16: 100 of new_plan for usage",
  ]
}

test "what's left of the old allowance can be used after the switch" {
  expect story(revised(family(using([(20, 1_600)])), downgrade(16)), "Ann")
    == ["day 20: 1500 of old_plan for usage", "day 20: 100 of new_plan for usage"]
}

test "rollover goes first, isn't shrunk, and is lost when it expires" {
  rollover = [Rollover { mb: 300 }, Rollover { mb: 500, expires: 3 }]
  account = family(Member { ..using([(3, 100), (4, 400)]), rollover })
  expect story(revised(account, downgrade(16)), "Ann") == [
    "day 3: 100 of rollover for usage",
    "day 4: 300 of rollover for usage",
    "day 4: 100 of old_plan for usage",
  ]
}

test "the other members keep their plans" {
  expect story(revised(family(using([]), using([(1, 3_000)])), downgrade(2)), "Ben")
    == ["day 1: 3000 of old_plan for usage"]
}

// Ann uses 1,200 MB, and then gives 1,000 MB to Ben. A switch on day 16 leaves her 1,500 MB.
fn after_gift_to_ben(ben: Member, more_gifts: List<Gift> = []) -> Replay {
  gifts = more_gifts + [Gift { day: 10, from: "Ann", to: "Ben", mb: 1_000 }]
  revised(Account { ..family(using([(5, 1_200)]), ben), gifts }, downgrade(16))
}

test "a spent gift stays with its recipient, and the giver pays the shortfall" {
  month = after_gift_to_ben(using([(12, 1_100)]))
  expect month.backings == [Backing { backed_mb: 300, billed_mb: 700 }]
  expect story(month, "Ben")
    == ["day 12: 1000 of gift(0) for usage", "day 12: 100 of old_plan for usage"]
  expect story(month, "Ann")[1..]
    == ["day 10: 300 of old_plan for gift(0)", "day 10: 700 of excess for gift(0)"]
}

test "the part of a gift that's neither backed nor spent is withdrawn" {
  expect after_gift_to_ben(using([(10, 500)])).backings
    == [Backing { backed_mb: 300, billed_mb: 200, withdrawn_mb: 500 }]
  expect after_gift_to_ben(using([(10, 100)])).backings
    == [Backing { backed_mb: 300, withdrawn_mb: 700 }]
}

test "usage from before a gift doesn't spend it" {
  expect after_gift_to_ben(using([(9, 1_000)])).backings
    == [Backing { backed_mb: 300, withdrawn_mb: 700 }]
}

test "passing a gift on doesn't spend it, whatever the order of the list" {
  month = after_gift_to_ben(using([]), [Gift { day: 11, from: "Ben", to: "Cy", mb: 400 }])
  expect month.backings == [
    Backing { backed_mb: 300, withdrawn_mb: 100 },
    Backing { backed_mb: 300, withdrawn_mb: 700 },
  ]
}

test "a gift can't make rollover last longer" {
  ann = Member { ..using([]), rollover: [Rollover { mb: 100, expires: 10 }] }
  gifts = [
    Gift { day: 2, from: "Ann", to: "Ben", mb: 50, expires: 11 },
    Gift { day: 2, from: "Ann", to: "Ben", mb: 50, expires: 10 },
  ]
  expect story(revised(Account { ..family(ann), gifts }, none), "Ann")
    == ["day 2: 50 of old_plan for gift(0)", "day 2: 50 of rollover for gift(1)"]
}

test "a loan is drawn last, and not before its day" {
  ann = Member { ..using([(3, 1_600), (16, 400)]), loans: [Loan { day: 4, mb: 500 }] }
  expect story(revised(family(ann), downgrade(16)), "Ann") == [
    "day 3: 1500 of old_plan for usage",
    "day 3: 100 of excess for usage",
    "day 16: 300 of new_plan for usage",
    "day 16: 100 of loan for usage",
  ]
}

test "a loan shrinks to what the new plan grants next month" {
  ann = Member { ..using([(3, 2_500)]), loans: [Loan { day: 1, mb: 1_000 }] }
  expect story(revised(family(ann), downgrade(16)), "Ann")[1..]
    == ["day 3: 600 of loan for usage", "day 3: 400 of excess for usage"]
}

test "last month's loan is repaid first, and billed if the allowance has become too small" {
  ann = Member { ..using([(1, 10)]), owed_mb: 250 }
  expect story(revised(family(ann), downgrade(3)), "Ann") == [
    "day 1: 200 of old_plan for repayment",
    "day 1: 50 of excess for repayment",
    "day 1: 10 of excess for usage",
  ]
}
