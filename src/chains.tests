// Gifts that are passed on or given back.
import ./accounts { Account, Change, Gift, Member }
import ./plans { Plan }
import ./quotes { Quote, SwitchDay, quote }
import ./samples { gift, large, small, with_usage }
import ./units { Day, Mb, Money }

// A family of four on day 11 of 30. Ann gave Ben 2,000 MB on day 1, which is listed last.
fn after_anns_gift(gifts: List<Gift>, usage: [(Str, Day, Mb)] = []) -> Account {
  idle = Member { plan: large, usage: List.filled(11, 0), expected_daily_mb: 0 }
  var members = Map<Text, Member>()
  for name in ["Ann", "Ben", "Cy", "Di"] { members[name] = idle }
  all_gifts = gifts + [gift(1, "Ann", "Ben", 2_000)]
  with_usage(Account { days: 30, today: 11, members, gifts: all_gifts }, usage)
}

fn switch_on(day: Day, account: Account) -> Quote {
  quote(account, Change { member: "Ann", plan: Plan { ..small, excess_per_gb: 10 }, day })
}

// Each gift that lacks backing, in order of their days, as backed / billed / withdrawn.
fn unbacked(answer: Quote) -> List<Text> {
  answer.unbacked_gifts.sorted_by(each => each.gift.day).map(each => {
    backing = each.backing
    "{each.gift.from} to {each.gift.to}: "
      + "{backing.backed_mb} / {backing.billed_mb} / {backing.withdrawn_mb}"
  })
}

fn new_charges(answer: Quote) -> List<Money> {
  answer.so_far.members.map((_, impact) => impact.new_excess_charge)
}

test "a gift that was given back isn't billed" {
  answer = switch_on(11, after_anns_gift([gift(2, "Ben", "Ann", 2_000)]))
  expect unbacked(answer) == ["Ann to Ben: 1000 / 0 / 1000", "Ben to Ann: 1000 / 0 / 1000"]
  expect new_charges(answer) == [0, 0, 0, 0]
  expect answer.cheapest == SwitchDay { day: 11, cost: 110 }
}

test "a gift that was passed on is spent as far as it was used" {
  answer = switch_on(11, after_anns_gift([gift(2, "Ben", "Cy", 2_000)], [("Cy", 3, 1_200)]))
  expect unbacked(answer) == ["Ann to Ben: 1000 / 200 / 800", "Ben to Cy: 1200 / 0 / 800"]
  expect new_charges(answer) == [2, 0, 0, 0]
  expect answer.cheapest == SwitchDay { day: 13, cost: 111 }
}

test "what the recipient still holds is withdrawn first, and then their latest gift" {
  gifts: List<Gift> = [gift(2, "Ben", "Cy", 700), gift(3, "Ben", "Di", 700)]
  listed = if each(false, true) { gifts.reversed() } else { gifts }
  answer = switch_on(11, after_anns_gift(listed, [("Ben", 4, 300)]))
  expect unbacked(answer) == ["Ann to Ben: 1000 / 0 / 1000", "Ben to Di: 0 / 0 / 700"]
  expect new_charges(answer) == [0, 0, 0, 0]
}

test "of one day's gifts, the last listed is withdrawn first" {
  answer = switch_on(11, after_anns_gift([gift(2, "Ben", "Di", 900), gift(2, "Ben", "Cy", 900)]))
  expect unbacked(answer) == ["Ann to Ben: 1000 / 0 / 1000", "Ben to Cy: 100 / 0 / 800"]
}

test "a gift's parts are spent in the order drawn, and the giver's own data isn't withdrawn" {
  answer = switch_on(11, after_anns_gift([gift(2, "Ben", "Cy", 2_500)], [("Cy", 3, 1_500)]))
  expect unbacked(answer) == ["Ann to Ben: 1000 / 500 / 500", "Ben to Cy: 2000 / 0 / 500"]
  expect new_charges(answer) == [5, 0, 0, 0]
  ben = answer.month_end.members["Ben"]
  expect ben.before.rollover_mb == 2_500 and ben.after.rollover_mb == 2_500
}

test "a gift is withdrawn to the end of the chain, and nobody makes it up" {
  gifts = [gift(2, "Ben", "Cy", 2_000), gift(3, "Cy", "Di", 2_000)]
  answer = switch_on(11, after_anns_gift(gifts, [("Ben", 4, 3_000), ("Di", 4, 400)]))
  expect unbacked(answer)
    == ["Ann to Ben: 1000 / 0 / 1000", "Ben to Cy: 1000 / 0 / 1000", "Cy to Di: 1000 / 0 / 1000"]
  expect answer.so_far.members.all((_, impact) => impact.after.excess_mb == 0)
}

test "usage that's expected by a later switch spends a gift that was passed on" {
  var account = after_anns_gift([gift(2, "Ben", "Cy", 2_000)])
  account.members["Cy"].expected_daily_mb = 500
  answer = switch_on(14, account)
  expect unbacked(answer) == ["Ann to Ben: 1300 / 200 / 500", "Ben to Cy: 1500 / 0 / 500"]
  expect new_charges(answer) == [2, 0, 0, 0]
}

test "the member who switches isn't billed again for a gift that came back" {
  gifts = [gift(2, "Ben", "Ann", 2_000), gift(3, "Ann", "Di", 800), gift(4, "Ann", "Cy", 1_200)]
  answer = switch_on(11, after_anns_gift(gifts, [("Cy", 5, 1_200)]))
  expect unbacked(answer)
    == ["Ann to Ben: 1000 / 200 / 800", "Ben to Ann: 1200 / 0 / 800", "Ann to Di: 0 / 0 / 800"]
  expect new_charges(answer) == [2, 0, 0, 0]
}
