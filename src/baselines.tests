import ./accounts { Gift, Member, Rollover }
import ./samples { family, using }

test "a gift that the old plan couldn't have backed is refused" {
  gift = Gift { day: 2, from: "Ann", to: "Ben", mb: 1_000 }
  account = Account { ..family(using([(1, 2_001)])), gifts: [gift] }
  expect baseline_for(account, "Ann", account.today) fails :gift_never_backed(_, 999)
}

test "the refusal names the impossible gift, wherever it's listed" {
  impossible = Gift { day: 2, from: "Ann", to: "Ben", mb: 1_000 }
  var gifts: List<Gift> = [
    Gift { day: 3, from: "Cy", to: "Ann", mb: 7 },
    Gift { day: 1, from: "Ann", to: "Cy", mb: 9 },
  ]
  gifts.insert(each(0..3), impossible)
  account = Account { ..family(using([(1, 2_001)])), gifts }
  expect baseline_for(account, "Ann", account.today) fails :gift_never_backed(
    Gift { mb: 1_000, .. },
    990,
  )
}

test "what was spent by an earlier day is followed through further gifts too" {
  gifts = [
    Gift { day: 2, from: "Ann", to: "Ben", mb: 1_000 },
    Gift { day: 4, from: "Ben", to: "Cy", mb: 1_200 },  // It has 900 MB of Ann's gift.
  ]
  account = Account { ..family(using([]), using([(3, 100)]), using([(5, 300), (7, 800)])), gifts }
  month = replay_as_recorded(account)
  (day, first_mb, second_mb) = each((2, 0, 0), (3, 100, 0), (6, 400, 300), (7, 1_000, 1_100))
  expect follow_gifts(account, month, through: day).map(each => each.mb) == [first_mb, second_mb]
}

test "rollover is spare if it's unused by today, or by the day of a later switch" {
  rollover = [
    Rollover { mb: 500 },
    Rollover { mb: 40, expires: 3 },
    Rollover { mb: 90, expires: 8 },
  ]
  account = family(Member { ..using([(2, 50)]), rollover, expected_daily_mb: 100 })
  (day, mb) = each((5, 500), (20, 500), (23, 200))
  lots = baseline_for(account, "Ann", day).spare
  expect lots.map(lot => (lot.at, lot.expires, lot.mb)) == [(2, 8, 80), (0, 30, mb)]
}
