import ./accounts { Gift, Member }
import ./loans { Loan }
import ./plans { Plan }
import ./samples { in_debt, modest, rolling, steady, to_dearer_excess, to_modest }

fn Projection.bills(self) -> List<Price> { @months.map(month => month.bill) }

// What Ann rolls over and owes at the end of each month.
fn Projection.carried(self) -> List<(Int, Int)> {
  @months.map(month => (month.members["Ann"].rollover_mb, month.members["Ann"].owed_mb))
}

test "a light user rolls data over from month to month" {
  account = steady([100])
  ahead = Ahead { months: [31] }
  expect project(account, to_modest, ahead, :no_switch).bills() == [40, 40]
  expect project(account, to_modest, ahead, :wait).total == 60

  asked = project(account, to_modest, ahead, :switch_on(10))
  expect asked.bills() == [26, 20] and asked.total == 46
  expect asked.carried() == [(1_800, 0), (1_700, 0)]
}

test "a heavy user pays more in every month once the rollover is gone" {
  account = steady([200])
  ahead = Ahead { months: [30, 30, 30] }
  expect project(account, to_modest, ahead, :switch_on(10)).bills() == [38, 50, 50, 50]
  expect project(account, to_modest, ahead, :switch_on(16)).bills() == [30, 50, 50, 50]
  expect project(account, to_modest, ahead, :wait).bills() == [40, 20, 50, 50]
  expect project(account, to_modest, ahead, :no_switch).total == 160
}

test "rollover lapses after one month" {
  expect project(steady([0]), to_modest, Ahead { months: [31, 28] }, :switch_on(10)).carried()
    == [(4_800, 0), (3_000, 0), (3_000, 0)]
}

test "a debt is repaid once, and waiting bills what the new plan can't repay" {
  ahead = Ahead { months: [30, 30] }
  asked = project(in_debt(), to_dearer_excess, ahead, :switch_on(10))
  expect asked.bills() == [109, 20, 20]
  expect asked.carried() == [(2_100, 3_000), (2_100, 0), (3_000, 0)]

  waiting = project(in_debt(), to_dearer_excess, ahead, :wait)
  expect waiting.bills() == [40, 44, 20]
  expect waiting.months.map(month => month.members["Ann"].excess_mb) == [0, 2_000, 0]
  expect project(in_debt(), to_dearer_excess, ahead, :no_switch).total == 120
}

const helping_ben = Ahead {
  months: [30, 30],
  gifts: [RegularGift { day: 15, from: "Ann", to: "Ben", mb: 2_000 }],
}

test "a regular gift is made in every month ahead, and not in this one" {
  account = steady([100, 100])
  expect project(account, to_modest, helping_ben, :no_switch).bills() == [70, 54, 54]
  expect project(account, to_modest, helping_ben, :switch_on(10)).bills() == [56, 36, 50]
  expect project(account, to_modest, helping_ben, :switch_on(21)).bills() == [63.33, 34, 34]
}

fn Projection.out_on(self, name: Str) -> (Int, Int)? {
  @runs_out.get(name).map(first => (first.month, Int(first.day)))
}

test "a member runs out on their first day of excess in the months ahead" {
  ahead = Ahead { months: [30, 30, 30] }
  expect project(steady([100]), to_modest, Ahead { months: [31] }, :switch_on(10)).runs_out
    .is_empty()
  expect project(steady([200]), to_modest, ahead, :switch_on(10)).out_on("Ann") == (1, 16)
  expect project(steady([200]), to_modest, ahead, :wait).out_on("Ann") == (2, 16)
  expect project(steady([200]), to_modest, ahead, :no_switch).runs_out.is_empty()
}

test "a debt that's billed counts as running out, even if excess is free" {
  change = Change { ..to_modest, plan: Plan { ..modest, excess_per_gb: each(12, 0) } }
  expect project(in_debt(), change, Ahead { months: [30, 30] }, :wait).out_on("Ann") == (1, 1)
}

test "a giver who has too little gives all that they have" {
  account = steady([100, 100])
  asked = project(account, to_modest, helping_ben, :switch_on(10))
  expect asked.short_gifts == [ShortGift { month: 2, gift: helping_ben.gifts[0], given_mb: 1_600 }]
  expect asked.out_on("Ann") == (1, 29) and asked.out_on("Ben") == (1, 11)

  unchanged = project(account, to_modest, helping_ben, :no_switch)
  expect unchanged.out_on("Ann") is none and unchanged.out_on("Ben") == (1, 11)
  expect project(account, to_modest, helping_ben, :switch_on(21)).short_gifts.is_empty()
}

test "gifts that fall on a short month's last day are made in the order listed" {
  first = RegularGift { day: 31, from: "Ann", to: "Ben", mb: 2_500 }
  second = RegularGift { day: 28, from: "Ben", to: "Cy", mb: 5_000 }
  ahead = Ahead { months: [28], gifts: [first, second] }
  account = steady([100, 0, 0])
  expect project(account, to_modest, ahead, :no_switch).short_gifts
    == [ShortGift { month: 1, gift: second, given_mb: 4_500 }]

  asked = project(account, to_modest, ahead, :switch_on(10))
  expect asked.short_gifts == [
    ShortGift { month: 1, gift: first, given_mb: 2_100 },
    ShortGift { month: 1, gift: second, given_mb: 4_100 },
  ]
  expect asked.runs_out.keys() == ["Ann"] and asked.out_on("Ann") == (1, 28)
  expect asked.bills() == [46, 41]
}

test "the largest total is given, and one that's a cent more is refused" {
  // Waiting costs 40.00 in this month, and the new plan's fee in the next.
  dear = Change { ..to_modest, plan: Plan { ..modest, fee: Money.units(Int.max_value() - 4_000) } }
  ahead = Ahead { months: [30] }
  expect project(steady([0]), dear, ahead, :wait).total == Money.units(Int.max_value())

  dearer = Change { ..dear, plan: Plan { ..dear.plan, fee: dear.plan.fee + 0.01 } }
  expect project(steady([0]), dearer, ahead, :wait) fails :total_too_large
}

test "the largest rollover and the largest debt are carried on" {
  most = 1_000_000_000
  plan = Plan { ..modest, mb: most }
  change = Change { member: "Ann", plan, day: 1 }
  ahead = Ahead { months: [31] }
  days: Day = each(1..32)
  idle = Account { days, today: 1, members: Map.of_pairs([("Ann", Member { plan, usage: [0] })]) }
  expect project(idle, change, ahead, :switch_on(each(1..days + 1))).carried()
    == [(most, 0), (most, 0)]

  ann = Member {
    plan,
    usage: [most],
    loans: [Loan { day: 1, mb: most }],
    owed_mb: most,
    expected_daily_mb: 0,
  }

  indebted = Account { ..idle, members: Map.of_pairs([("Ann", ann)]) }
  expect project(indebted, change, ahead, :wait).carried() == [(0, most), (0, 0)]
}

fn Projection.rollover(self, name: Str) -> List<Int> {
  @months.map(month => month.members[name].rollover_mb)
}

test "a gift that rolled over is used like any other rollover" {
  account = rolling([0, 50], [Gift { day: 5, from: "Ann", to: "Ben", mb: 2_500 }])
  ahead = Ahead { months: [30, 30] }
  on = project(account, to_modest, ahead, :switch_on(10))
  expect on.bills() == [36, 30, 30] and on.runs_out.is_empty()
  expect on.rollover("Ben") == [2_000, 1_000, 500]

  off = project(Account { ..account, gifts_roll_over: false }, to_modest, ahead, :switch_on(10))
  expect off.bills() == [36, 30, 32] and off.out_on("Ben") == (2, 27)
}

test "a regular gift rolls over too" {
  ahead = Ahead { months: [30], gifts: [RegularGift { day: 20, from: "Ann", to: "Ben", mb: 800 }] }
  unchanged = project(rolling([200, 0], []), to_modest, ahead, :no_switch)
  expect unchanged.rollover("Ann")[1] == 5_200 and unchanged.rollover("Ben")[1] == 1_800

  asked = project(rolling([200, 0], []), to_modest, ahead, :switch_on(10))
  expect asked.short_gifts[0].given_mb == 0 and asked.rollover("Ben")[1] == 1_000
}

test "a regular gift doesn't roll over as far as it's made from rollover" {
  // Ann has 200 MB of her rollover left on day 15.
  (day, mb) = each((14, 1_400), (15, 1_600), (16, 1_800))
  ahead = Ahead { months: [30], gifts: [RegularGift { day, from: "Ann", to: "Ben", mb: 800 }] }
  expect project(rolling([200, 0], []), to_modest, ahead, :no_switch).rollover("Ben") == [1_000, mb]
}

test "swapping gifts every month doesn't keep data alive" {
  gifts = [
    RegularGift { day: 1, from: "Ann", to: "Ben", mb: 9_000 },
    RegularGift { day: 2, from: "Ben", to: "Ann", mb: 10_000 },
  ]
  kept = project(rolling([0, 0], []), to_modest, Ahead { months: [30, 30, 30], gifts }, :no_switch)
  expect kept.rollover("Ann") == [9_000; 4] and kept.rollover("Ben") == [1_000; 4]
}

test "a rollover that's larger than any one amount is carried on whole" {
  most = 1_000_000_000
  gifts = ["Ann", "Cy"].map(from => Gift { day: 1, from, to: "Ben", mb: most })
  var account = rolling([0, 0, 0], gifts)
  for _, edit member in account.members { member.plan.mb = most }
  account.members["Ben"].expected_daily_mb = most
  account.days = 10

  // Ben has three days of rollover, and one of his plan.
  projection = project(account, to_modest, Ahead { months: [5] }, :no_switch)
  expect projection.rollover("Ben") == [3 * most, 0]
  expect projection.months[1].members["Ben"].excess_mb == most
    and projection.out_on("Ben") == (1, 5)
}
