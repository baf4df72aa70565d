// The library's entry point. `quote` says what a plan change would do, and changes nothing.
import ./accounts { Account, Change, Gift, Refusal }
import ./replays { Backing, Replay, replay, spent_of_gifts }
import ./statements { Statement, statement }
import ./units { Mb, Money, Price }

pub data Quote {
  so_far: Comparison,  // For the recorded days alone.
  unbacked_gifts: List<UnbackedGift>,
  revised: Replay,  // Where each recorded megabyte comes from after the change.
}

pub data Comparison {
  members: Map<Text, Impact>,
  cost_before: Price,  // The whole family's fees and excess charges.
  cost_after: Price,
}

pub data Impact {
  before: Statement,
  after: Statement,
  new_excess_charge: Money,  // Negative if the change lowers the charge.
}

pub data UnbackedGift { gift: Gift, backing: Backing }

// Fails with a Refusal if the account or the change doesn't make sense.
pub fn quote(account: Account, change: Change) -> Quote {
  claim if succeeds { result.revised.covers_usage(account, account.today) }
  claim if succeeds {
    result.revised.settles_gifts(account, spent_of_gifts(account), account.today + 1, 0)
  }

  account.check()
  account.check_change(change)
  spent = spent_of_gifts(account)
  revised = replay(account, change, spent)
  Quote {
    so_far: compare(account, change, spent),
    unbacked_gifts: unbacked_gifts(account.gifts, revised.backings),
    revised,
  }
}

fn unbacked_gifts(gifts: [Gift], backings: [Backing]) -> List<UnbackedGift> {
  var unbacked = List<UnbackedGift>()
  for number, gift in gifts {
    backing = backings[number]
    if backing.backed_mb < gift.mb { unbacked.push(UnbackedGift { gift, backing }) }
  }

  unbacked
}

fn compare(account: Account, change: Change, spent: [Mb]) -> Comparison {
  unchanged = statements_for(account, none, spent)
  changed = statements_for(account, change, spent)
  var members = Map<Text, Impact>()
  for name, before in unchanged {
    after = changed[name]
    members[name] = Impact {
      before,
      after,
      new_excess_charge: after.excess_charge - before.excess_charge,
    }
  }

  Comparison { members, cost_before: cost(unchanged), cost_after: cost(changed) }
}

fn statements_for(account: Account, change: Change?, spent: [Mb]) -> Map<Text, Statement> {
  var by_name = Map<Text, Statement>()
  for name, ledger in replay(account, change, spent).ledgers {
    by_name[name] = statement(ledger, account.schedule(name, change))
  }

  by_name
}

fn cost(by_name: Map<Text, Statement>) -> Price {
  var cents: i128 = 0
  for _, member in by_name { cents += i128(member.fee.units) + member.excess_charge.units }
  Money.units(Int.of(cents) else fail Refusal.bill_too_large)
}
