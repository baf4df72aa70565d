import ./accounts { Member }
import ./plans { Plan }
import ./samples { downgrade, family, large, rolling, to_modest, using }

test "a quote shows the new charge, and only the gifts that lack backing" {
  early = Gift { day: 2, from: "Ann", to: "Cy", mb: 200 }
  late = Gift { day: 10, from: "Ann", to: "Ben", mb: 1_000 }
  account = Account {
    ..family(using([(5, 1_000), (11, 100)]), using([(12, 500)])),
    gifts: [early, late],
  }

  answer = quote(account, downgrade(16))
  expect answer.unbacked_gifts == [
    UnbackedGift {
      gift: late,
      backing: Backing { backed_mb: 300, billed_mb: 200, withdrawn_mb: 500 },
    },
  ]
  expect answer.so_far.members.map((_, impact) => impact.new_excess_charge) == [3, 0, 0]
  expect answer.so_far.cost_before == 90 and answer.so_far.cost_after == 85.50
}

test "excess that was due anyway isn't new" {
  ann = quote(family(using([(5, 3_500)])), downgrade(16)).so_far.members["Ann"]
  expect ann.before.excess_charge == 5 and ann.new_excess_charge == 15
}

test "a backdated upgrade can lower the charge" {
  upgrade = Change { member: "Ann", plan: Plan { ..large, mb: 6_000 }, day: 16 }
  expect quote(family(using([(18, 3_500)])), upgrade).so_far.members["Ann"].new_excess_charge == -5
}

test "the account and the change are both checked" {
  expect quote(Account { ..family(using([])), today: 3 }, downgrade(16)) fails :wrong_usage_count(
    _, _, _,
  )
  expect quote(family(using([])), downgrade(31)) fails :outside_month(_, _, _)
}

test "a family's bill that's too large to hold is refused" {
  dear = Member { ..using([]), plan: Plan { ..large, fee: Money.units(Int.max_value()) } }
  expect quote(family(dear), downgrade(16)) fails :bill_too_large
}

test "a heavy user does best to wait until the old allowance covers what they've used" {
  ann = Member { ..using([(5, 2_400)]), expected_daily_mb: 0 }
  answer = quote(family(ann), downgrade(20))
  expect answer.cheapest == SwitchDay { day: 25, cost: 87 }
  expect answer.remaining_days[0] == SwitchDay { day: 20, cost: answer.month_end.cost_after }
  expect answer.month_end.cost_after == 89.50
}

test "a light user does best to switch today, even if a past day was asked about" {
  expect quote(family(using([])), downgrade(1)).cheapest == SwitchDay { day: 20, cost: 84.50 }
}

test "of days that cost the same, the earliest is named" {
  expect quote(family(using([])), Change { member: "Ann", plan: large, day: 25 }).cheapest.day == 20
}

test "usage that's expected after the switch doesn't spend a gift, and can cost its recipient" {
  gifts = [Gift { day: 10, from: "Ann", to: "Ben", mb: 1_000 }]
  ann = Member { ..using([(5, 1_500)]), expected_daily_mb: 0 }
  ben = Member { ..using([]), expected_daily_mb: 350 }
  answer = quote(Account { ..family(ann, ben), gifts }, downgrade(16))
  expect answer.so_far.members.map((_, impact) => impact.new_excess_charge) == [0, 0, 0]
  expect answer.month_end.members.map((_, impact) => impact.new_excess_charge) == [0, 5, 0]
}

test "a gift that's spent by the day of the switch stays with its recipient" {
  gifts = [Gift { day: 20, from: "Ann", to: "Ben", mb: 1_000 }]
  ann = Member { ..using([(5, 2_000)]), expected_daily_mb: 0 }
  ben = Member { ..using([]), expected_daily_mb: 400 }  // The gift is gone on day 23.
  answer = quote(Account { ..family(ann, ben), gifts }, downgrade(25))
  expect answer.month_end.members.map((_, impact) => impact.new_excess_charge) == [6, 0, 0]
  expect answer.unbacked_gifts[0].backing == Backing { backed_mb: 400, billed_mb: 600 }
}

test "it can be cheapest to switch before more of a gift is spent" {
  ann = Member { plan: large, usage: [800, 0, 0, 0, 0, 0], expected_daily_mb: 0 }
  ben = Member { plan: large, usage: [0, 0, 0, 0, 0, 0], expected_daily_mb: 140 }
  account = Account {
    days: 30,
    today: 6,
    members: Map.of_pairs([("Ann", ann), ("Ben", ben)]),
    gifts: [Gift { day: 5, from: "Ann", to: "Ben", mb: 1_200 }],
  }

  answer = quote(account, downgrade(13))
  expect answer.cheapest == SwitchDay { day: 8, cost: 53.10 }
  expect answer.month_end.cost_after == 56.80
}

// What a member rolls over without the switch, and with it.
fn Comparison.rollover(self, name: Str) -> (Int, Int) {
  (@members[name].before.rollover_mb, @members[name].after.rollover_mb)
}

const gift_to_ben = Gift { day: 5, from: "Ann", to: "Ben", mb: 2_500 }

test "what's left of a gift rolls over only with the option, and only at the month's end" {
  (gifts_roll_over, mb) = each((true, 2_000), (false, 800))
  answer = quote(Account { ..rolling([0, 50], [gift_to_ben]), gifts_roll_over }, to_modest)
  expect answer.month_end.rollover("Ben") == (mb, mb)
  expect answer.month_end.rollover("Ann") == (6_500, 2_300)
  expect answer.month_end.cost_before == 50 and answer.month_end.cost_after == 36
  expect answer.so_far.rollover("Ben") == (800, 800)
}

test "the days so far count no gift, even on the month's last day" {
  answer = quote(rolling([0, 50], [gift_to_ben]).at_month_end(), to_modest)
  expect answer.so_far.rollover("Ben") == (800, 800)
  expect answer.month_end.rollover("Ben") == (2_000, 2_000)
}

test "a gift that expires before the last day doesn't roll over" {
  (expires, mb) = each((29, 750), (30, 2_000))
  expect quote(rolling([0, 50], [Gift { ..gift_to_ben, expires }]), to_modest).month_end
      .rollover("Ben")
    == (mb, mb)
}

test "what's withdrawn from a gift doesn't roll over" {
  answer = quote(rolling([0, 0], [Gift { ..gift_to_ben, mb: 4_000 }]), to_modest)
  expect answer.unbacked_gifts[0].backing.withdrawn_mb == 1_300
  expect answer.month_end.rollover("Ben") == (5_000, 3_700)
}

test "a gift that's passed on rolls over for whoever holds it" {
  gifts = [
    Gift { ..gift_to_ben, day: 2, mb: 2_000 },
    Gift { day: 3, from: "Ben", to: "Cy", mb: 500 },
  ]
  answer = quote(rolling([0, 0, 0], gifts), to_modest)
  expect answer.month_end.rollover("Ben") == (2_500, 2_500)
  expect answer.month_end.rollover("Cy") == (1_500, 1_500)
}
