// Follows one choice through this month and the months ahead.
import ./accounts { Account, Change }
import ./baselines { Baseline, baseline_for }
import ./families { cost, ledgers_to_statements, replay_to_statements, total_rollover }
import ./months { Ahead, AheadRefusal, RegularGift }
import ./replays { Backing, Replay, replay }
import ./runs { Run, can_open, can_replay, own_allowances }
import ./spending { Spent }
import ./statements { Statement }
import ./units { Day, Mb, Money, Price }

// With `wait`, the new plan starts on day 1 of month 1.
pub type Choice = switch_on(Day) | wait | no_switch

pub data Projection {
  choice: Choice,
  total: Price,
  months: List<Month>,  // By number. This month is 0.
  // The first excess of each member who has any in the months ahead.
  runs_out: Map<Text, DayAhead>,
  short_gifts: List<ShortGift>,
}

// `bill` is the whole family's fees and excess charges.
pub data Month { bill: Price, members: Map<Text, Statement> }

pub data DayAhead { month: Int, day: Day }

// A regular gift whose giver had only `given_mb` to give.
pub data ShortGift { month: Int, gift: RegularGift, given_mb: Mb }

// The member and the plan are those of `change`, and `choice` says when the plan starts, if ever.
pub fn project(account: Account, change: Change, ahead: Ahead, choice: Choice) -> Projection {
  proved require can_open(account, change)
    and ahead.suits(account)
    and choice.is_within(account.days)
  claim if succeeds { Run.as_recorded(account).backs_every_gift() }
  claim if fails and Run.as_recorded(account).backs_every_gift() {
    fails :bill_too_large or fails :total_too_large
  }

  claim if succeeds {
    result.choice == choice and result.months.size == ahead.months.size + 1
  }

  claim if succeeds {
    result.total.units == result.months.sum(month => month.bill.units)
  }

  // This month goes as it does in a quote.
  claim if succeeds {
    result.months[0].describes(
      account.at_month_end(),
      choice.made_this_month(change),
      baseline_for(account, change.member, choice.day(change)),
    )
  }

  // Each month ahead begins with what the month before left, and goes by the same rules.
  claim if succeeds {
    every at, days in ahead.months {
      if ahead.account_for(
        days,
        result.months[at].members,
        account,
        choice.made_by_next_month(change),
      ) returns expected {
        result.months[at + 1].is_ahead(expected)
      }
    }
  }

  // No megabyte rolls over twice, and no debt is carried on.
  claim if succeeds {
    every at in 1..result.months.size {
      result.months[at].carries_nothing_twice(account.gifts_roll_over)
    }
  }

  var months: List<Month> = [this_month(account, change, choice)]
  spec first = months[0]
  var runs_out = Map<Text, DayAhead>(), short_gifts = List<ShortGift>()
  made: Change? = if choice is :no_switch { none } else { change }

  for at, days in ahead.months {
    invariant months.size == at + 1 and identical(months[0], first)

    expected = ahead.account_for(days, months[at].members, account, made)
    (month, replayed) = month_ahead(expected)
    months.push(month)
    add_first_excess(edit runs_out, at + 1, replayed)
    short_gifts.append(falling_short(ahead.gifts, at + 1, replayed.backings))
  }

  Projection { choice, total: total_of(months), months, runs_out, short_gifts }
}

fn this_month(account: Account, change: Change, choice: Choice) -> Month {
  proved require can_open(account, change) and choice.is_within(account.days)
  claim if succeeds { Run.as_recorded(account).backs_every_gift() }
  claim if fails and Run.as_recorded(account).backs_every_gift() { fails :bill_too_large }
  claim if succeeds {
    result.describes(
      account.at_month_end(),
      choice.made_this_month(change),
      baseline_for(account, change.member, choice.day(change)),
    )
  }

  made: Change? = if choice is :switch_on(day) { Change { ..change, day } } else { none }
  baseline = baseline_for(account, change.member, made?.day else change.day)
  Month(replay_to_statements(account.at_month_end(), made, baseline, account.gifts_roll_over))
}

fn month_ahead(expected: Account) -> (Month, Replay) {
  proved require expected.is_valid()
    and every _, member in expected.members { member.loans.is_empty() }
  claim if succeeds {
    result.0.is_ahead(expected) and result.0.carries_nothing_twice(expected.gifts_roll_over)
  }

  claim if fails { fails :bill_too_large }

  // Each debt is repaid or billed exactly once, and nobody is billed for a gift.
  claim if succeeds { result.1.bills_only_records(expected) }
  claim if succeeds {
    every backing in result.1.backings { backing.billed_mb == 0 }
  }

  // No gift counts as spent, so what its giver can't back is left out, and not billed.
  replayed = replay(expected, none, Baseline { spent: expected.gifts.map(_ => Spent { mb: 0 }) })
  prove every name, ledger in replayed.ledgers { ledger.book().granted_mb(:loan) == 0 } by {
    prove every allowance in own_allowances(expected, name, none) { allowance.source != :loan }
    prove every allowance in ledger.allowances { allowance.source != :loan }
  }

  spec run = Run {
    account: expected,
    change: none,
    baseline: Baseline { spent: expected.gifts.map(_ => Spent { mb: 0 }) },
  }

  // The rule for the family's rollover is about the run's books, and these ledgers have them.
  prove replayed.ledgers.values().map(ledger => ledger.book())
    == expected.members.keys().map(name => run.final_book(name))
  (Month(ledgers_to_statements(replayed, expected, none, expected.gifts_roll_over)), replayed)
}

fn Month.new(take members: Map<Text, Statement>) -> Month { Month { bill: cost(members), members } }

// Adds the members who run out in this month, unless they already have in an earlier one.
fn add_first_excess(edit runs_out: Map<Text, DayAhead>, month: Int, replayed: Replay) {
  for name, ledger in replayed.ledgers {
    if not runs_out.has(name) and ledger.first_excess_day() is some(day) {
      runs_out[name] = DayAhead { month, day }
    }
  }
}

fn falling_short(gifts: [RegularGift], month: Int, backings: [Backing]) -> List<ShortGift> {
  require backings.size == gifts.size

  var short = List<ShortGift>()
  for number, gift in gifts {
    given_mb = backings[number].backed_mb
    if given_mb < gift.mb { short.push(ShortGift { month, gift, given_mb }) }
  }

  short
}

fn total_of(months: [Month]) -> Price {
  spec exact = months.sum(month => month.bill.units)
  claim if exact <= Int.max_value() {
    succeeds and result.units == exact
  } else {
    fails :total_too_large
  }

  var cents: i128 = 0
  for month in months { cents += month.bill.units }
  Money.units(Int.of(cents) else fail AheadRefusal.total_too_large)
}

// The rest of this file defines the terms that the claims use.

internal spec fn Choice.is_within(self, days: Day) -> Bool {
  if self is :switch_on(day) { day <= days }
}

internal spec fn Choice.day(self, change: Change) -> Day {
  if self is :switch_on(day) { day } else { change.day }
}

internal spec fn Choice.made_this_month(self, change: Change) -> Change? {
  :switch_on(day) = self else return none
  Change { member: change.member, plan: change.plan, day }
}

internal spec fn Choice.made_by_next_month(self, change: Change) -> Change? {
  match self {
    :switch_on(_) | :wait => change
    :no_switch => none
  }
}

// Every member has the statement of their own ledger, and the bill is the sum of them.
internal spec fn Month.describes(
  self,
  account: Account,
  change: Change?,
  baseline: Baseline,
) -> Bool {
  if not can_replay(account, change, baseline) { return false }
  run = Run { account, change, baseline }
  @members.keys() == account.members.keys()
    and @bill.units == run.family_cents()
    and (not account.gifts_roll_over or run.rolls_over(total_rollover(@members)))
    and every name, statement in @members {
      run.has_statement(name, statement, account.gifts_roll_over)
    }
}

// In a month ahead, nobody switches, and no gift counts as spent.
internal spec fn Month.is_ahead(self, expected: Account) -> Bool {
  @describes(expected, none, Baseline { spent: expected.gifts.map(_ => Spent { mb: 0 }) })
}

// The family rolls over no more than this month's plans granted, and unless gifts roll over, that
// goes for each member too. Nothing is owed.
internal spec fn Month.carries_nothing_twice(self, gifts_roll_over: Bool) -> Bool {
  total_rollover(@members) <= @members.values().sum(statement => statement.plan_mb)
    and every _, statement in @members {
      (gifts_roll_over or statement.rollover_mb <= statement.plan_mb) and statement.owed_mb == 0
    }
}
