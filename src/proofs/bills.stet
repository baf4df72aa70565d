// Why letting gifts roll over changes no bill for this month: no ledger depends on it.
import ../accounts { Account, Change, Member }
import ../baselines { baseline_for }
import ../quotes { quote }
import ../runs { Run, own_allowances }
import ../spares { Lot }
import ../spending { Spent }
import ../units { Day }

// The accounts are the same, except perhaps in whether gifts roll over.
spec fn are_twins(a: Account, b: Account) -> Bool {
  a.days == b.days
    and a.today == b.today
    and a.gifts == b.gifts
    and a.members.keys() == b.members.keys()
    and every name, member in a.members { b.members.get(name) == member }
}

spec fn are_twin_runs(a: Run, b: Run) -> Bool {
  are_twins(a.account, b.account) and a.change == b.change and a.baseline == b.baseline
}

proof fn has_same_book(a: Run, b: Run, name: Str, day: Int, next: Int) {
  require are_twin_runs(a, b) and a.account.members.has(name) and a.has_point(day, next)
  decreases (day, next, 0, 0)
  claim a.book(name, day, next) == b.book(name, day, next)
  claim a.spare_left(day, next) == b.spare_left(day, next)

  if next > 0 {
    has_same_book(a, b, name, day, next - 1)
    if a.account.gifts[next - 1].day == day { has_same_gift(a, b, next - 1) }
  } else if day > 1 {
    has_same_book(a, b, name, day - 1, a.account.gifts.size)
  } else {
    prove own_allowances(a.account, name, a.change) == own_allowances(b.account, name, b.change)
  }
}

proof fn has_same_gift(a: Run, b: Run, number: Int) {
  require are_twin_runs(a, b) and 0 <= number < a.account.gifts.size
  decreases (a.account.gifts[number].day, number, 2, 0)
  claim a.gift_draw(number) == b.gift_draw(number)
  claim a.lasting_mb(number) == b.lasting_mb(number)
    and a.withdrawn_mb(number) == b.withdrawn_mb(number)

  gift = a.account.gifts[number]
  has_same_book(a, b, gift.from, gift.day, number)
  has_same_cut(a, b, number, a.baseline.spent[number].parts.size)
}

proof fn has_same_cut(a: Run, b: Run, number: Int, count: Int) {
  require are_twin_runs(a, b) and 0 <= number < a.account.gifts.size
  require 0 <= count <= a.baseline.spent[number].parts.size
  decreases (a.account.gifts[number].day, number, 1, count)
  claim a.cut_among(number, count) == b.cut_among(number, count)

  if count == 0 { return }
  has_same_cut(a, b, number, count - 1)
  if a.baseline.spent[number].parts[count - 1].source is :gift(earlier) {
    has_same_gift(a, b, earlier)
  }
}

proof fn has_same_parts(a: Run, b: Run, number: Int) {
  require are_twin_runs(a, b) and 0 <= number < a.account.gifts.size
  claim a.gift_parts(number) == b.gift_parts(number)

  has_same_book(a, b, a.account.gifts[number].from, a.account.gifts[number].day, number)
}

proof fn has_same_unspent(a: Run, b: Run, number: Int, day: Int, next: Int, through: Day?) {
  require are_twin_runs(a, b) and 0 <= number < a.account.gifts.size and a.has_point(day, next)
  decreases (a.account.today + 1 - day, a.account.gifts.size - next)
  claim a.unspent_mb(number, day, next, through) == b.unspent_mb(number, day, next, through)

  if day > a.account.today {
    has_same_book(a, b, a.account.gifts[number].to, day, 0)
  } else if next == a.account.gifts.size {
    has_same_unspent(a, b, number, day + 1, 0, through)
  } else {
    has_same_unspent(a, b, number, day, next + 1, through)
    has_same_unspent(a, b, next, day, next + 1, through)

    // A fresh search doesn't find the proof without this.
    has_same_parts(a, b, next)
  }
}

proof fn has_same_spent_gift(a: Run, b: Run, number: Int, one: Spent, other: Spent, through: Day?) {
  require are_twin_runs(a, b) and 0 <= number < a.account.gifts.size
  require a.spends_gift(number, one, through) and b.spends_gift(number, other, through)
  claim one == other

  day = a.account.gifts[number].day
  has_same_parts(a, b, number)
  prove every earlier in 0..a.account.gifts.size {
    a.unspent_mb(earlier, day, number + 1, through)
      == b.unspent_mb(earlier, day, number + 1, through)
  } by {
    has_same_unspent(a, b, earlier, day, number + 1, through)
  }
}

proof fn has_same_spent_gifts(a: Run, b: Run, one: [Spent], other: [Spent], through: Day?) {
  require are_twin_runs(a, b) and a.spends_gifts(one, through) and b.spends_gifts(other, through)
  claim one == other

  prove every number, each in one { each == other[number] } by {
    has_same_spent_gift(a, b, number, each, other[number], through)
  }
}

proof fn has_same_lots(a: Run, b: Run, name: Str, one: [Lot], other: [Lot]) {
  require are_twin_runs(a, b) and a.leaves_spare(name, one) and b.leaves_spare(name, other)
  claim one == other

  has_same_book(a, b, name, a.account.today + 1, 0)
  prove every at, lot in one { lot == other[at] } by {
    prove every number, gift in a.account.gifts {
      a.spent_mb(number, lot.expires) == b.spent_mb(number, lot.expires)
    } by {
      has_same_unspent(a, b, number, gift.day, number + 1, lot.expires)
    }
  }
}

proof fn has_same_cost(a: Run, b: Run) {
  require are_twin_runs(a, b)
  claim every name, _ in a.account.members { a.final_book(name) == b.final_book(name) }
  claim a.family_cents() == b.family_cents()

  prove every name, _ in a.account.members { a.final_book(name) == b.final_book(name) } by {
    has_same_book(a, b, name, a.account.today + 1, 0)
  }
}

proof fn has_same_forecast(a: Account, b: Account, day: Day) {
  require are_twins(a, b) and a.is_valid() and a.today <= day <= a.days
  claim if a.as_of(day) returns one and b.as_of(day) returns other { are_twins(one, other) }

  if a.as_of(day) returns one and b.as_of(day) returns other {
    prove every name, member in a.members { one.members[name] == other.members[name] } by {
      has_one_forecast(member, one.members[name], other.members[name])
    }
  }
}

proof fn has_one_forecast(recorded: Member, one: Member, other: Member) {
  require one.is_forecast_of(recorded) and other.is_forecast_of(recorded)
  require one.usage.size == other.usage.size
  claim one == other
}

proof fn has_same_baseline(a: Account, b: Account, name: Str, day: Day) {
  require are_twins(a, b) and a.is_valid() and day <= a.days
  claim if baseline_for(a, name, day) returns one and baseline_for(b, name, day) returns other {
    one == other
  }

  last = max(a.today, day)
  has_same_forecast(a, b, last)
  if baseline_for(a, name, day) returns one and baseline_for(b, name, day) returns other {
    has_same_spent_gifts(
      Run.as_recorded(a.as_of(last)),
      Run.as_recorded(b.as_of(last)),
      one.spent,
      other.spent,
      none,
    )
    has_same_lots(
      Run.as_recorded(a.as_of(last)),
      Run.as_recorded(b.as_of(last)),
      name,
      one.spare,
      other.spare,
    )
  }
}

// With the switch on any day or with none, the family's bill for the month is the same.
proof fn has_same_bill(a: Account, b: Account, change: Change?, name: Str, day: Day) {
  require are_twins(a, b) and a.is_valid() and day <= a.days
  require if change is some(asked) { asked.day <= a.days }
  claim if baseline_for(a, name, day) returns one
      and baseline_for(b, name, day) returns other
      and a.at_month_end() returns first
      and b.at_month_end() returns second {
    Run { account: first, change, baseline: one }.family_cents()
      == Run { account: second, change, baseline: other }.family_cents()
  }

  has_same_baseline(a, b, name, day)
  has_same_forecast(a, b, a.days)
  if baseline_for(a, name, day) returns one
      and baseline_for(b, name, day) returns other
      and a.at_month_end() returns first
      and b.at_month_end() returns second {
    has_same_cost(
      Run { account: first, change, baseline: one },
      Run { account: second, change, baseline: other },
    )
  }
}

// Two quotes that differ only in the option have the same bills for this month.
pub proof fn quotes_have_same_bills(account: Account, change: Change) {
  spec off = Account { ..account, gifts_roll_over: false }
  spec on = Account { ..account, gifts_roll_over: true }
  claim if quote(off, change) returns without and quote(on, change) returns answer {
    answer.month_end.cost_before == without.month_end.cost_before
      and answer.month_end.cost_after == without.month_end.cost_after
  }

  claim if quote(off, change) returns without and quote(on, change) returns answer {
    every at, option in answer.remaining_days {
      // These are calls that the two quotes have made.
      if baseline_for(off, change.member, option.day) returns _
          and baseline_for(on, change.member, option.day) returns _ {
        without.remaining_days.get(at) == option
      }
    }
  }

  if quote(off, change) returns without and quote(on, change) returns answer {
    has_same_bill(off, on, none, change.member, change.day)
    has_same_bill(off, on, change, change.member, change.day)
    prove every at, option in answer.remaining_days {
      if baseline_for(off, change.member, option.day) returns _
          and baseline_for(on, change.member, option.day) returns _ {
        without.remaining_days.get(at) == option
      }
    } by {
      has_same_bill(off, on, Change { ..change, day: option.day }, change.member, option.day)
    }
  }
}
