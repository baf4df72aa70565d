// Gifts that are backed by their giver's spare rollover.
import ./accounts { Account, Change, Gift, Rollover }
import ./quotes { quote }
import ./replays { Backing }
import ./samples { idle_family, story, to_modest }
import ./units { Day, Mb }

// Ann has 2,000 MB of rollover that expires on day 9, and gave Ben 4,000 MB on day 5. The switch
// leaves her 2,700 MB of her old plan. Nobody expects to use more data.
fn with_spare_lot(usage: [(Str, Day, Mb)], members: Size = 2) -> Account {
  var account = idle_family(usage, members)
  account.members["Ann"].rollover = [Rollover { mb: 2_000, expires: 9 }]
  Account { ..account, gifts: [Gift { day: 5, from: "Ann", to: "Ben", mb: 4_000 }] }
}

test "a spent gift is backed by rollover that would have lapsed" {
  answer = quote(with_spare_lot([("Ben", 6, 4_000)]), to_modest)
  expect answer.unbacked_gifts.is_empty()
  expect answer.month_end.cost_after == 36 and answer.cheapest.day == 10
  expect story(answer.revised, "Ann")
    == ["day 5: 2700 of old_plan for gift(0)", "day 5: 1300 of rollover for gift(0)"]
}

test "rollover backs only what was spent by its last day" {
  (in_time_mb, billed_mb, bill) = each((500, 800, 44), (0, 1_300, 49))
  answer =
    quote(with_spare_lot([("Ben", 9, in_time_mb), ("Ben", 10, 4_000 - in_time_mb)]), to_modest)
  expect answer.revised.backings == [Backing { backed_mb: 4_000 - billed_mb, billed_mb }]
  expect answer.month_end.cost_after.units == bill * 100
}

test "rollover that the giver has used isn't spare" {
  answer = quote(with_spare_lot([("Ben", 6, 4_000), ("Ann", 7, 1_600)]), to_modest)
  expect story(answer.revised, "Ann").last() == "day 7: 1600 of rollover for usage"
  expect answer.revised.backings == [Backing { backed_mb: 3_100, billed_mb: 900 }]
  expect answer.month_end.cost_after == 45
}

test "rollover doesn't back what would be withdrawn" {
  answer = quote(with_spare_lot([("Ben", 6, 3_000)]), to_modest)
  expect answer.revised.backings == [Backing { backed_mb: 3_000, withdrawn_mb: 1_000 }]
  expect answer.month_end.cost_after == 36
}

test "what's spent by the rollover's last day is judged through further gifts" {
  var account = with_spare_lot([("Cy", 8, 800), ("Cy", 10, 3_200)], members: 3)
  account.gifts.push(Gift { day: 6, from: "Ben", to: "Cy", mb: 4_000 })
  answer = quote(account, to_modest)
  expect answer.revised.backings
    == [Backing { backed_mb: 3_500, billed_mb: 500 }, Backing { backed_mb: 4_000 }]
  expect answer.month_end.cost_after == 51
}

test "the giver has that much less rollover for the days to come" {
  var account = with_spare_lot([("Ben", 6, 4_000)])
  account.members["Ann"].rollover[0].expires = 15
  account.members["Ann"].expected_daily_mb = 200
  answer = quote(account, to_modest)
  expect answer.so_far.members["Ann"].after.excess_mb == 0 and answer.unbacked_gifts.is_empty()
  expect answer.month_end.members["Ann"].after.excess_mb == 1_200
  expect answer.month_end.cost_after == 48
}

test "a later switch goes by the usage that's expected through its day" {
  // By day 12, Ben will have used the gift, and Ann 1,800 MB of her rollover. Her share is 3,300
  // MB.
  var account = with_spare_lot([])
  account.members["Ann"].rollover[0].expires = 15
  account.members["Ann"].expected_daily_mb = 900
  account.members["Ben"].expected_daily_mb = 2_000
  expect quote(account, Change { ..to_modest, day: 12 }).revised.backings
    == [Backing { backed_mb: 3_500, billed_mb: 500 }]
}

test "lots are drawn soonest first, and together back no more than was spent by then" {
  var account = with_spare_lot([("Ben", 6, 300), ("Ben", 8, 600), ("Ben", 10, 3_100)])
  account.members["Ann"].rollover = [
    Rollover { mb: 2_000, expires: 9 },
    Rollover { mb: 2_000, expires: 4 },
    Rollover { mb: 200, expires: 6 },
    Rollover { mb: 200, expires: 6 },
  ]
  entries = quote(account, to_modest).revised.ledgers["Ann"].entries[1..]
  expect entries.map(entry => entry.mb) == [200, 100, 600, 400]
  expect entries.map(entry => entry.allowance) == [2, 3, 0, none]
}

test "the earlier gift is served first, wherever it's listed" {
  var account = with_spare_lot([("Ben", 7, 4_000), ("Cy", 6, 1_000)], members: 3)
  account.gifts.insert(0, Gift { day: 6, from: "Ann", to: "Cy", mb: 1_000 })
  expect quote(account, to_modest).revised.backings
    == [Backing { backed_mb: 700, billed_mb: 300 }, Backing { backed_mb: 4_000 }]
}

test "a received gift that expires sooner doesn't back a gift" {
  var account = with_spare_lot([("Ben", 6, 4_000)], members: 3)
  account.members["Ann"].rollover = []
  account.gifts.push(Gift { day: 1, from: "Cy", to: "Ann", mb: 1_000, expires: 9 })
  expect quote(account, to_modest).revised.backings[0]
    == Backing { backed_mb: 2_700, billed_mb: 1_300 }
}

test "a gift that was impossible on the old plan is refused, though rollover is spare" {
  var account = with_spare_lot([("Ben", 6, 9_001)])
  account.gifts[0].mb = 9_001
  expect quote(account, to_modest) fails :gift_never_backed(_, 9_000)
}

// The owner has settled that the same early usage counts for both gifts.
test "a gift that came back and was given again is judged by itself" {
  var account = with_spare_lot([("Cy", 8, 1_000), ("Cy", 10, 3_700)], members: 3)
  account.gifts = [
    Gift { day: 5, from: "Ann", to: "Ben", mb: 3_700 },
    Gift { day: 6, from: "Ben", to: "Ann", mb: 3_700 },
    Gift { day: 7, from: "Ann", to: "Cy", mb: 4_700 },
  ]
  expect story(quote(account, to_modest).revised, "Ann") == [
    "day 5: 2700 of old_plan for gift(0)",
    "day 5: 1000 of rollover for gift(0)",
    "day 7: 3700 of gift(1) for gift(2)",
    "day 7: 1000 of rollover for gift(2)",
  ]
}
