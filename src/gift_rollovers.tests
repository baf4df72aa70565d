import ./accounts { Change, Gift, Member, Rollover }
import ./baselines { baseline_for }
import ./loans { Loan }
import ./replays { replay }
import ./samples { downgrade, family, gift, using }

// The gift data that Ann, Ben and Cy roll over, if they use no more after today.
fn rolled(account: Account, gifts: List<Gift>, change: Change? = none) -> List<Int> {
  var idle = Account { ..account, gifts }
  for _, edit member in idle.members { member.expected_daily_mb = 0 }
  forecast = idle.at_month_end()
  month = replay(forecast, change, baseline_for(idle, "Ann", change?.day else 1))
  gift_rollover(forecast, month).values()
}

fn with_rollover(mb: Mb) -> Member { Member { ..using([]), rollover: [Rollover { mb }] } }

test "what's left of a gift rolls over, if the gift lasts through the last day" {
  (expires, mb) = each((29, 0), (30, 700))
  gifts = [Gift { ..gift(2, "Ann", "Ben", 1_000), expires }]
  expect rolled(family(using([]), using([(5, 300)])), gifts) == [0, mb, 0]
}

test "rollover doesn't roll over again, even if it's passed on or given back" {
  account = family(with_rollover(500))
  first = gift(2, "Ann", "Ben", 500)
  expect rolled(account, [first]) == [0, 0, 0]
  expect rolled(account, [first, gift(3, "Ben", each("Ann", "Cy"), 500)]) == [0, 0, 0]
}

test "a gift's parts are used in the order drawn, and only the plan's part rolls over" {
  // The gift has 500 MB of rollover, then 3,000 MB of the plan, and then 200 MB of the loan.
  ann = Member { ..with_rollover(500), loans: [Loan { day: 1, mb: 200 }] }
  (used_mb, mb) = each((0, 3_000), (500, 3_000), (501, 2_999), (3_499, 1), (3_500, 0), (3_700, 0))
  expect rolled(family(ann, using([(5, used_mb)])), [gift(2, "Ann", "Ben", 3_700)]) == [0, mb, 0]
}

test "what's passed on comes before what's kept, and the earliest gift comes first" {
  gifts = [gift(4, "Ben", "Ann", 300), gift(3, "Ben", "Cy", 400), gift(2, "Ann", "Ben", 1_000)]
  expect rolled(family(with_rollover(500)), gifts) == [200, 300, 0]
}

test "what's used comes before what's passed on unspent, whichever happened first" {
  gifts = [gift(2, "Ann", "Ben", 1_000), gift(10, "Ben", "Cy", 500)]
  expect rolled(family(with_rollover(500), using([(each(5, 15), 400)])), gifts) == [0, 100, 400]
}

test "what's passed on in a gift that expires early is lost" {
  gifts = [gift(2, "Ann", "Ben", 1_000), Gift { ..gift(3, "Ben", "Cy", 400), expires: 29 }]
  expect rolled(family(using([])), gifts) == [0, 600, 0]
}

test "nothing rolls over that was withdrawn, or cut from a later gift, or billed" {
  // A switch on day 11 leaves Ann 1,000 MB to back her gift.
  gifts = [gift(2, "Ann", "Ben", 2_000), gift(3, "Ben", "Cy", 1_500)]
  (used_mb, mb) = each((0, 1_000), (300, 700), (1_200, 0))
  account = family(using([]), cy: using([(5, used_mb)]))
  expect rolled(account, gifts) == [0, 500, 1_500 - used_mb]
  expect rolled(account, gifts, downgrade(11)) == [0, 0, mb]
}

test "a switch can leave a gift backed by a loan in place of the plan, or by the new plan" {
  ann = Member { ..using([]), loans: [Loan { day: 1, mb: 600 }] }
  expect rolled(family(ann), [gift(2, "Ann", "Ben", 1_500)], downgrade(11)) == [0, 1_000, 0]
  expect rolled(family(ann), [gift(11, "Ann", "Ben", 1_500)], downgrade(11)) == [0, 1_400, 0]
}
