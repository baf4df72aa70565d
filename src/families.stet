// The statements of a whole family for one month, and the bill that they come to.
import ./accounts { Account, Change, Refusal }
import ./baselines { Baseline }
import ./gift_rollovers { gift_rollover }
import ./proofs/totals
import ./replays { Replay, replay }
import ./runs { Run, allows_rollover, can_open, can_replay }
import ./statements { Statement, bill_cents, statement }
import ./units { Money, Price }

// Replays the month, and returns each member's statement. `gifts_roll_over` stands in for the
// account's own option, which applies only at the month's end. It has no effect on the bills.
pub fn replay_to_statements(
  account: Account,
  change: Change?,
  baseline: Baseline,
  gifts_roll_over: Bool,
) -> Map<Text, Statement> {
  proved require can_replay(account, change, baseline)
  spec run = Run { account, change, baseline }
  claim if succeeds { result.keys() == account.members.keys() }
  claim if succeeds {
    every name, each in result { run.has_statement(name, each, gifts_roll_over) }
  }

  claim if succeeds and gifts_roll_over { run.rolls_over(total_rollover(result)) }

  claim if succeeds { total_cents(result) == run.family_cents() }
  claim if fails {
    fails :bill_too_large and run.family_cents() > Int.max_value()
  }

  ledgers_to_statements(replay(account, change, baseline), account, change, gifts_roll_over)
}

// The same, for a caller who already has `month`, a replay of this account and change.
pub fn ledgers_to_statements(
  month: Replay,
  account: Account,
  change: Change?,
  gifts_roll_over: Bool,
) -> Map<Text, Statement> {
  proved require can_open(account, change) and month.ledgers.keys() == account.members.keys()
  claim if succeeds { result.keys() == account.members.keys() }
  claim if succeeds {
    every name, each in result {
      each.fits(month.ledgers[name].book(), account.plans_of(name, change), gifts_roll_over)
    }
  }

  claim if succeeds {
    every name, each in result {
      each.carries_only_its_own(each.rollover_mb - month.ledgers[name].book().plans_left_mb())
    }
  }

  claim if succeeds and gifts_roll_over {
    allows_rollover(
      month.ledgers.values().map(ledger => ledger.book()),
      account.days,
      total_rollover(result),
    )
  }

  // However gifts moved it about, the family rolls over no more than this month's plans granted.
  claim if succeeds {
    total_rollover(result) <= result.values().sum(each => each.plan_mb)
  }

  claim if fails {
    fails :bill_too_large and any name, ledger in month.ledgers {
      bill_cents(ledger.book(), account.plans_of(name, change)) > Int.max_value()
    }
  }

  var by_name = Map<Text, Statement>()
  for name, ledger in month.ledgers {
    invariant by_name.keys() == month.ledgers.keys()[..month.ledgers.size - _rest.size()]
    invariant every done, each in by_name {
      each.describes(month.ledgers[done].book(), account.plans_of(done, change), gift_mb: 0)
        and each.carries_only_its_own(gift_mb: 0)
    }

    by_name[name] = statement(ledger, account.schedule(name, change))
  }

  if gifts_roll_over {
    from_gifts = gift_rollover(account, month)
    for name, edit each in by_name { each.rollover_mb += from_gifts[name] }
    proof totals.members_add_up(by_name.values(), month.ledgers.values(), from_gifts.values())
    proof totals.books_have_same_totals(month, account.days)
  }

  by_name
}

pub fn cost(by_name: Map<Text, Statement>) -> Price {
  claim if total_cents(by_name) <= Int.max_value() {
    succeeds and result.units == total_cents(by_name)
  } else {
    fails :bill_too_large
  }

  var cents: i128 = 0
  for _, member in by_name { cents += i128(member.fee.units) + member.excess_charge.units }
  Money.units(Int.of(cents) else fail Refusal.bill_too_large)
}

// The rest of this file defines the terms that the claims use.

spec fn total_cents(by_name: Map<Text, Statement>) -> Int {
  by_name.values().sum(each => each.fee.units + each.excess_charge.units)
}

pub spec fn total_rollover(by_name: Map<Text, Statement>) -> Int {
  by_name.values().sum(each => each.rollover_mb)
}
