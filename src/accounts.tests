import ./samples { downgrade, family, using }

fn refusal_of(account: Account) -> Text {
  account.check() catch e { return "{e}" }
  "accepted"
}

test "today has to be in the month" {
  expect refusal_of(Account { ..family(using([])), days: 20 }) == "accepted"
  expect refusal_of(Account { ..family(using([])), days: 19 })
    == "today is day 20, but the month ends on day 19"
}

test "usage has to cover exactly the days so far" {
  today = each(19, 21)
  expect refusal_of(Account { ..family(using([])), today })
    == "Ann's usage needs a figure for each day through day {today}, but has 20"
}

test "rollover has to expire in the month" {
  expect refusal_of(family(Member { ..using([]), rollover: [Rollover { mb: 1, expires: 31 }] }))
    == "the expiry of Ann's rollover is day 31, but the month ends on day 30"
}

test "a change needs a member and a day of the month" {
  account = family(using([]))
  account.check_change(downgrade(30))
  expect account.check_change(downgrade(31)) fails :outside_month("the switch", 31, 30)
  expect account.check_change(Change { ..downgrade(1), member: "Di" }) fails :unknown_member("Di")
}

test "a gift needs two members, and dates that fit" {
  gift = Gift { day: 20, from: "Ann", to: "Ben", mb: 5, expires: 20 }
  (changed, message) = each(
    (gift, "accepted"),
    (Gift { ..gift, from: "Di" }, "Di isn't a member of the family"),
    (Gift { ..gift, to: "Di" }, "Di isn't a member of the family"),
    (Gift { ..gift, to: "Ann" }, "Ann's gift of 5 MB to Ann on day 20 needs two different members"),
    (Gift { ..gift, day: 21 }, "Ann's gift to Ben is dated day 21, which is after today"),
    (Gift { ..gift, expires: 19 }, "{gift} expires before it's made"),
    (Gift { ..gift, expires: 31 }, "the expiry of {gift} is day 31, but the month ends on day 30"),
  )
  expect refusal_of(Account { ..family(using([])), gifts: [changed] }) == message
}

test "loans have to be in the past, and fit in next month's allowance" {
  (last, message) = each(
    (Loan { day: 20, mb: 1_000 }, "accepted"),
    (Loan { day: 21, mb: 1_000 }, "Ann's loan is dated day 21, which is after today"),
    (
      Loan { day: 20, mb: 1_001 },
      "Ann's loans come to more than the 3000 MB of next month's allowance",
    ),
  )
  expect refusal_of(family(Member { ..using([]), loans: [Loan { day: 1, mb: 2_000 }, last] }))
    == message
}

test "the rest of the month is filled with the average, or with the member's own figure" {
  ann = using([(1, 201)])
  forecast = family(ann, Member { ..ann, expected_daily_mb: 0 }).at_month_end()
  expect refusal_of(forecast) == "accepted"
  expect forecast.members["Ann"].usage == ann.usage + List<Mb>.filled(10, 11)
  expect forecast.members["Ben"].usage == ann.usage + List<Mb>.filled(10, 0)
}
