// Answers that can surprise a family, and that the owner has settled.
import ./accounts { Account, Change, Gift }
import ./ledger { Entry, usage_on }
import ./loans { Loan }
import ./plans { Plan }
import ./quotes { quote }
import ./replays { Backing }
import ./samples { idle_family, modest, to_modest }

test "an upgrade can make earlier usage excess" {
  upgrade = Change { ..to_modest, plan: Plan { mb: 18_000, fee: 70, excess_per_gb: 10 } }
  answer = quote(idle_family([("Ann", 5, 4_000)]), upgrade)
  ann = answer.so_far.members["Ann"]
  expect (ann.before.excess_mb, ann.after.excess_mb) == (0, 1_300)
  expect ann.new_excess_charge == 13 and answer.month_end.cost_after == 84
}

test "a gift's shortfall is priced on the day of the gift, and not when it's spent" {
  (day, billed_mb, charge, bill) = each((5, 3_200, 32, 66), (7, 800, 16, 50))
  gifts = [Gift { day, from: "Ann", to: "Ben", mb: 5_000 }]
  backdated = Change { ..to_modest, plan: Plan { ..modest, excess_per_gb: 20 }, day: 7 }
  answer = quote(Account { ..idle_family([("Ben", 10, 5_000)]), gifts }, backdated)
  expect answer.revised.backings == [Backing { backed_mb: 5_000 - billed_mb, billed_mb }]
  expect answer.so_far.members["Ann"].new_excess_charge.units == charge * 100
  expect answer.month_end.cost_after.units == bill * 100
}

test "a loan can back a gift that nobody has used, and is then owed" {
  var account = Account {
    ..idle_family(),
    gifts: [Gift { day: 5, from: "Ann", to: "Ben", mb: 4_000 }],
  }

  account.members["Ann"].loans = [Loan { day: 1, mb: 2_000 }]
  answer = quote(account, to_modest)
  expect answer.unbacked_gifts.is_empty()
  expect answer.month_end.members["Ann"].after.owed_mb == 1_300
  expect answer.month_end.cost_after == 36
}

test "a gift that expired unused keeps its backing, and its giver's later usage is billed" {
  gifts = [Gift { day: 1, from: "Ann", to: "Ben", mb: 2_700, expires: 2 }]
  answer = quote(Account { ..idle_family([("Ann", 5, 2_000)]), gifts }, to_modest)
  expect answer.unbacked_gifts.is_empty()
  expect answer.so_far.members["Ann"].after.excess_mb == 2_000
  expect answer.month_end.cost_after == 56
}

test "a gift that came back is drawn on before the new plan, and so is spent" {
  gifts = [
    Gift { day: 2, from: "Ann", to: "Ben", mb: 4_000 },
    Gift { day: 3, from: "Ben", to: "Ann", mb: 4_000 },
  ]
  answer = quote(Account { ..idle_family([("Ann", 10, 4_000)]), gifts }, to_modest)
  ledger = answer.revised.ledgers["Ann"]
  expect ledger.entries.last() == Entry { need: usage_on(10), mb: 4_000, allowance: 2 }
  expect ledger.allowances[2].source == :gift(1)
  expect answer.revised.backings
    == [Backing { backed_mb: 2_700, billed_mb: 1_300 }, Backing { backed_mb: 4_000 }]
  expect answer.unbacked_gifts.map(each => each.gift.from) == ["Ann"]
  expect answer.month_end.cost_after == 49
}

test "a gift on day 1 repays nothing of last month's loans" {
  var account = Account {
    ..idle_family(),
    gifts: [Gift { day: 1, from: "Ben", to: "Ann", mb: 1_000 }],
  }

  account.members["Ann"].owed_mb = 3_500
  answer = quote(account, to_modest)
  expect answer.revised.ledgers["Ann"].left.last() == 1_000
  expect answer.so_far.members["Ann"].after.excess_mb == 800
  expect answer.month_end.cost_after == 44
}
