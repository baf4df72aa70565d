import ./accounts { Gift }
import ./months { RegularGift }
import ./plans { Plan }
import ./quotes { SwitchDay, quote }
import ./samples { in_debt, modest, rolling, roomy, steady, to_dearer_excess, to_modest }
import ./units { Money }

fn priced(choice: Choice, total: Price) -> PricedChoice { PricedChoice { choice, total } }

test "a light user is advised to switch today" {
  outlook = look_ahead(steady([100]), to_modest, Ahead { months: [31] })
  expect outlook.advice == priced(:switch_on(10), 46)
  expect outlook.advised == outlook.as_asked and outlook.advised.runs_out.is_empty()
  expect outlook.choices.size == 23
  expect outlook.choices[20..]
    == [priced(:switch_on(30), 59.33), priced(:wait, 60), priced(:no_switch, 80)]
  expect outlook.no_switch.total == 80

  expect look_ahead(steady([0]), to_modest, Ahead { months: [31, 28] }).advice
    == priced(:switch_on(10), 66)
}

test "waiting wins a tie with not switching, whichever day is cheapest for this month" {
  expect quote(steady([200]), to_modest).cheapest == SwitchDay { day: 16, cost: 30 }
  outlook = look_ahead(steady([200]), to_modest, Ahead { months: [30, 30, 30] })
  expect outlook.choices.has(priced(:switch_on(16), 180))
  expect outlook.choices.has(priced(:no_switch, 160))
  expect outlook.advice == priced(:wait, 160) and outlook.advised.choice == :wait
}

test "over one more month, a heavy user is advised not to switch" {
  outlook = look_ahead(steady([200]), to_modest, Ahead { months: [30, 30, 30, 30] })
  expect outlook.choices.has(priced(:wait, 210))
  expect outlook.advice == priced(:no_switch, 200) and outlook.advised == outlook.no_switch
}

test "a debt can make the last day the best one" {
  expect look_ahead(in_debt(), to_dearer_excess, Ahead { months: [30, 30] }).advice
    == priced(:switch_on(30), 102.33)
}

test "a regular gift can make a later day the best one" {
  gifts = [RegularGift { day: 15, from: "Ann", to: "Ben", mb: 2_000 }]
  expect quote(steady([100, 100]), to_modest).cheapest.day == 10
  outlook = look_ahead(steady([100, 100]), to_modest, Ahead { months: [30, 30], gifts })
  expect outlook.advice == priced(:switch_on(21), 131.33)
  expect outlook.advised.months.map(month => month.bill) == [63.33, 34, 34]
  expect outlook.advised.short_gifts.is_empty()
}

test "today can be the best day even though gifts then fall short" {
  gifts = [
    RegularGift { day: 31, from: "Ann", to: "Ben", mb: 2_500 },
    RegularGift { day: 28, from: "Ben", to: "Cy", mb: 5_000 },
  ]
  expect look_ahead(steady([100, 0, 0]), to_modest, Ahead { months: [28], gifts }).advice
    == priced(:switch_on(10), 87)
}

test "if every choice costs the same, the earliest switch is advised" {
  same = Change { ..to_modest, plan: roomy, day: 25 }
  outlook = look_ahead(steady([100]), same, Ahead { months: [30] })
  expect outlook.choices.all(each => each.total == 80)
  expect outlook.advice.choice == :switch_on(10)
}

test "a backdated switch is followed, but isn't advised" {
  outlook = look_ahead(steady([0]), Change { ..to_modest, day: 1 }, Ahead { months: [30] })
  expect outlook.as_asked.choice == :switch_on(1) and outlook.as_asked.total == 40
  expect outlook.advice == priced(:switch_on(10), 46)
}

test "the account, the change and the months ahead are all checked" {
  account = steady([0, 0])
  ahead = Ahead { months: [30] }
  expect look_ahead(Account { ..account, today: 3 }, to_modest, ahead) fails :wrong_usage_count(
    _, _, _,
  )
  expect look_ahead(account, Change { ..to_modest, day: 31 }, ahead) fails :outside_month(_, _, _)
  expect look_ahead(account, to_modest, Ahead { months: [] }) fails :wrong_month_count(0)

  impossible = Account { ..account, gifts: [Gift { day: 1, from: "Ben", to: "Ann", mb: 1_001 }] }
  expect look_ahead(impossible, to_modest, ahead) fails :gift_never_backed(_, _)
}

test "a total that's too large to hold is refused, even if it wouldn't be advised" {
  dear = Change { ..to_modest, plan: Plan { ..modest, fee: Money.units(Int.max_value() / 2) } }
  expect look_ahead(steady([0]), dear, Ahead { months: [30] }).advice.choice == :no_switch
  expect look_ahead(steady([0]), dear, Ahead { months: [30, 30] }) fails :total_too_large
}

test "the totals and the advice count the gifts that roll over" {
  // Each day that Ann waits costs 0.67, and saves 300 MB of her gift from being withdrawn.
  account = rolling([0, 150], [Gift { day: 5, from: "Ann", to: "Ben", mb: 9_000 }])
  ahead = Ahead { months: [30] }
  expect look_ahead(account, to_modest, ahead).advice == priced(:switch_on(25), 76)
  expect look_ahead(Account { ..account, gifts_roll_over: false }, to_modest, ahead).advice
    == priced(:switch_on(14), 99.67)
}
