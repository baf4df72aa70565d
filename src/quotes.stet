// `quote` says what a plan change would do to this month, and changes nothing.
import json { Json }
import ./accounts { Account, Change, Gift }
import ./baselines { Baseline, baseline_for }
import ./families { cost, replay_to_statements, total_rollover }
import ./proofs/harms
import ./replays { Backing, Replay, replay }
import ./runs { Run, can_replay }
import ./statements { Statement }
import ./units { Day, Money, Price }

pub data Quote is Json {
  so_far: Comparison,     // For the recorded usage and gifts.
  month_end: Comparison,  // With the expected usage for the rest of the month.
  unbacked_gifts: List<UnbackedGift>,
  remaining_days: List<SwitchDay>,  // From today through the month's last day.
  cheapest: SwitchDay,
  revised: Replay,  // Where each recorded megabyte comes from after the change.
}

pub data Comparison {
  members: Map<Text, Impact>,
  cost_before: Price,  // The whole family's fees and excess charges.
  cost_after: Price,
}

pub data Impact {
  before: Statement,
  after: Statement,
  new_excess_charge: Money,  // Negative if the change lowers the charge.
}

pub data UnbackedGift { gift: Gift, backing: Backing }

// What the family is expected to pay for the month if the new plan starts on `day`.
pub data SwitchDay { day: Day, cost: Price }

// Fails with a Refusal if the account or the change doesn't make sense.
pub fn quote(account: Account, change: Change) -> Quote {
  spec its_baseline = baseline_for(account, change.member, change.day)
  spec forecast = account.at_month_end()
  claim terminates

  // Records that contradict each other are refused. Any others are quoted, if the bills can be
  // held.
  claim if succeeds { makes_sense(account, change) }
  claim if makes_sense(account, change) and fails {
    fails :bill_too_large
      and (not bills_fit(account, change, its_baseline) or any day in 1..account.days + 1 {
        not bills_fit(forecast, Change { ..change, day }, baseline_for(account, change.member, day))
      })
  }

  // Every megabyte is drawn once or billed. A spent gift stays, and its giver pays any shortfall.
  claim if succeeds { result.revised.covers_usage(account, account.today) }
  claim if succeeds {
    result.revised.settles_gifts(account, its_baseline, account.today + 1, 0)
  }

  // If nobody uses a gift's data by the day of the switch, no gift is billed, wherever it went.
  claim if succeeds
      and Run.as_recorded(account.as_of(max(account.today, change.day))).uses_no_gift() {
    every backing in result.revised.backings { backing.billed_mb == 0 }
  }

  // Nobody has an allowance, or pays for anything, that the account doesn't record.
  claim if succeeds { result.revised.grants_only_records(account, change) }
  claim if succeeds { result.revised.bills_only_records(account) }

  // Somebody else's change costs me nothing for the recorded days, even if I passed their gift on.
  claim if succeeds { result.so_far.changes_only(change.member) }
  claim if succeeds { result.revised.keeps_own_data(account, change.member) }

  // A gift of mine loses only its share of what's withdrawn from the gifts that it was drawn from.
  claim if succeeds {
    result.revised.only_cuts_gifts(account, change.member, its_baseline)
  }

  // What the clerk reads comes from the ledgers that the rules above are about.
  claim if succeeds {
    result.revised.follows(Run { account, change, baseline: its_baseline }, account.today + 1, 0)
  }

  claim if succeeds {
    result.unbacked_gifts == lacking_backing(account.gifts, result.revised.backings)
  }

  claim if succeeds {
    result.so_far.describes(account, change, its_baseline, gifts_roll_over: false)
  }

  claim if succeeds {
    result.month_end.describes(forecast, change, its_baseline, account.gifts_roll_over)
  }

  claim if succeeds {
    every option in result.remaining_days {
      option.describes(forecast, change, baseline_for(account, change.member, option.day))
    }
  }

  // Every remaining day is priced, none is cheaper than the one named, and no earlier one ties.
  claim if succeeds { lists_remaining_days(result.remaining_days, account) }
  claim if succeeds { result.cheapest.is_first_of_cheapest(result.remaining_days) }

  // Taking the advice never costs more than switching on a remaining day that was asked for.
  claim if succeeds and change.day >= account.today {
    result.cheapest.cost <= result.month_end.cost_after
  }

  account.check()
  account.check_change(change)

  baseline = baseline_for(account, change.member, change.day)
  revised = replay(account, change, baseline)
  so_far = compare(account, change, baseline, gifts_roll_over: false)
  month_end = compare(account.at_month_end(), change, baseline, account.gifts_roll_over)
  remaining_days = price_days(account, change)

  spec later = account.as_of(max(account.today, change.day))
  proof harms.spends_no_unused_gift(later, baseline)
  proof harms.leaves_the_others_alone(account, change, baseline, later, revised, so_far)
  prove if change.day >= account.today {
    remaining_days[change.day - account.today].cost == month_end.cost_after
  }

  Quote {
    so_far,
    month_end,
    unbacked_gifts: unbacked_gifts(account.gifts, revised.backings),
    remaining_days,
    cheapest: remaining_days.min_by(option => option.cost) else panic("today is in the month"),
    revised,
  }
}

// The cost can rise and fall more than once in a month, so this tries every day.
fn price_days(account: Account, change: Change) -> List<SwitchDay> {
  proved require makes_sense(account, change)
  claim if succeeds { lists_remaining_days(result, account) }
  claim if succeeds {
    every option in result {
      option.describes(
        account.at_month_end(),
        change,
        baseline_for(account, change.member, option.day),
      )
    }
  }

  claim if fails {
    fails :bill_too_large and any day in account.today..account.days + 1 {
      not bills_fit(
        account.at_month_end(),
        Change { ..change, day },
        baseline_for(account, change.member, day),
      )
    }
  }

  forecast = account.at_month_end()
  var options = List<SwitchDay>()
  for day in account.today..account.days + 1 {
    baseline = baseline_for(account, change.member, day)
    options.push(SwitchDay {
      day,
      cost: cost(
        replay_to_statements(forecast, Change { ..change, day }, baseline, gifts_roll_over: false)
      ),
    })
  }

  options
}

fn unbacked_gifts(gifts: [Gift], backings: [Backing]) -> List<UnbackedGift> {
  require backings.size == gifts.size
  claim result == lacking_backing(gifts, backings)

  var unbacked = List<UnbackedGift>()
  for number, gift in gifts {
    invariant unbacked == lacking_backing(gifts[..number], backings)

    backing = backings[number]
    if backing.backed_mb < gift.mb { unbacked.push(UnbackedGift { gift, backing }) }
  }

  unbacked
}

fn compare(
  account: Account,
  change: Change,
  baseline: Baseline,
  gifts_roll_over: Bool,
) -> Comparison {
  proved require can_replay(account, change, baseline)
  claim if succeeds { result.describes(account, change, baseline, gifts_roll_over) }
  claim if fails {
    fails :bill_too_large and not bills_fit(account, change, baseline)
  }

  unchanged = replay_to_statements(account, none, baseline, gifts_roll_over)
  changed = replay_to_statements(account, change, baseline, gifts_roll_over)
  var members = Map<Text, Impact>()
  for name, before in unchanged {
    // The members are added in the account's order, each with their own two statements.
    invariant members.keys() == unchanged.keys()[..unchanged.size - _rest.size()]
    invariant every done, impact in members {
      unchanged.get(done) == impact.before
        and changed.get(done) == impact.after
        and impact.shows_new_charge()
    }

    invariant members.values().map(impact => impact.before) == unchanged.values()[..members.size]
    invariant members.values().map(impact => impact.after) == changed.values()[..members.size]

    after = changed[name]
    members[name] = Impact {
      before,
      after,
      new_excess_charge: after.excess_charge - before.excess_charge,
    }
  }

  prove members.values().sum(impact => impact.before.rollover_mb) == total_rollover(unchanged)
  prove members.values().sum(impact => impact.after.rollover_mb) == total_rollover(changed)
  Comparison { members, cost_before: cost(unchanged), cost_after: cost(changed) }
}

// The rest of this file defines the terms that the claims use.

pub spec fn makes_sense(account: Account, change: Change) -> Bool {
  account.is_valid()
    and account.members.has(change.member)
    and change.day <= account.days
    and Run.as_recorded(account).backs_every_gift()
}

// The family's bill fits in a Price with the change and without it.
pub spec fn bills_fit(account: Account, change: Change, baseline: Baseline) -> Bool {
  bill_fits(account, none, baseline) and bill_fits(account, change, baseline)
}

spec fn bill_fits(account: Account, change: Change?, baseline: Baseline) -> Bool {
  not can_replay(account, change, baseline)
    or Run { account, change, baseline }.family_cents() <= Int.max_value()
}

// Every member is shown, with their own figures from the month without the change and with it.
internal spec fn Comparison.describes(
  self,
  account: Account,
  change: Change,
  baseline: Baseline,
  gifts_roll_over: Bool,
) -> Bool {
  if not can_replay(account, change, baseline) { return false }
  before = Run { account, change: none, baseline }
  after = Run { account, change, baseline }
  @members.keys() == account.members.keys()
    and @cost_before.units == before.family_cents()
    and @cost_after.units == after.family_cents()
    and (not gifts_roll_over
      or before.rolls_over(@members.values().sum(impact => impact.before.rollover_mb)))
    and (not gifts_roll_over
      or after.rolls_over(@members.values().sum(impact => impact.after.rollover_mb)))
    and every name, impact in @members {
      before.has_statement(name, impact.before, gifts_roll_over)
        and after.has_statement(name, impact.after, gifts_roll_over)
        and impact.shows_new_charge()
    }
}

// Everyone but `member` has the same statement with the change as without it.
internal spec fn Comparison.changes_only(self, member: Str) -> Bool {
  every name, impact in @members {
    name == member or (impact.after == impact.before and impact.new_excess_charge == 0)
  }
}

spec fn Impact.shows_new_charge(self) -> Bool {
  @new_excess_charge.units == @after.excess_charge.units - @before.excess_charge.units
}

// The cost is the family's bill if the same member takes the same plan on this day.
internal spec fn SwitchDay.describes(
  self,
  forecast: Account,
  change: Change,
  baseline: Baseline,
) -> Bool {
  moved = Change { member: change.member, plan: change.plan, day: @day }
  can_replay(forecast, moved, baseline)
    and @cost.units == Run { account: forecast, change: moved, baseline }.family_cents()
}

pub spec fn lists_remaining_days(options: [SwitchDay], account: Account) -> Bool {
  options.size == account.days - account.today + 1
    and every at, option in options { option.day == account.today + at }
}

internal spec fn SwitchDay.is_first_of_cheapest(self, options: [SwitchDay]) -> Bool {
  options.has(self) and every option in options { (@cost, @day) <= (option.cost, option.day) }
}

// The gifts that aren't wholly backed, in the account's order, each with its own backing.
pub spec fn lacking_backing(gifts: [Gift], backings: [Backing]) -> [UnbackedGift] {
  require gifts.size <= backings.size

  range_list(0, gifts.size)
    .map(number => UnbackedGift { gift: gifts[number], backing: backings[number] })
    .filter(each => each.backing.backed_mb < each.gift.mb)
}
