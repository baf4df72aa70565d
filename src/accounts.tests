import ./samples { downgrade, family, using }

fn refusal_of(account: Account) -> Text {
  account.check() catch e { return "{e}" }
  "accepted"
}

test "today has to be in the month" {
  expect refusal_of(Account { ..family(using([])), days: 20 }) == "accepted"
  expect refusal_of(Account { ..family(using([])), days: 19 })
    == "today is day 20, but the month ends on day 19"
}

test "usage has to cover exactly the days so far" {
  today = each(19, 21)
  expect refusal_of(Account { ..family(using([])), today })
    == "Ann's usage needs a figure for each day through day {today}, but has 20"
}

test "rollover has to expire in the month" {
  expect refusal_of(family(Member { ..using([]), rollover: [Rollover { mb: 1, expires: 31 }] }))
    == "the expiry of Ann's rollover is day 31, but the month ends on day 30"
}

test "a change needs a member and a day of the month" {
  account = family(using([]))
  account.check_change(downgrade(30))
  expect account.check_change(downgrade(31)) fails :outside_month("the switch", 31, 30)
  expect account.check_change(Change { ..downgrade(1), member: "Di" }) fails :unknown_member("Di")
}
