// Follows one choice through this month and the months ahead.
import ./accounts { Account, Change }
import ./months { Ahead, AheadRefusal, RegularGift }
import ./quotes { cost, statements_for, statements_of }
import ./replays { Backing, Replay, replay, spent_by_switch }
import ./spending { Spent }
import ./statements { Statement }
import ./units { Day, Mb, Money, Price }

// With `wait`, the new plan starts on day 1 of month 1.
pub type Choice = switch_on(Day) | wait | no_switch

pub data Projection {
  choice: Choice,
  total: Price,
  months: List<Month>,  // By number. This month is 0.
  // The first excess of each member who has any in the months ahead.
  runs_out: Map<Text, DayAhead>,
  short_gifts: List<ShortGift>,
}

// `bill` is the whole family's fees and excess charges.
pub data Month { bill: Price, members: Map<Text, Statement> }

pub data DayAhead { month: Int, day: Day }

// A regular gift whose giver had only `given_mb` to give.
pub data ShortGift { month: Int, gift: RegularGift, given_mb: Mb }

// The member and the plan are those of `change`, and `choice` says when the plan starts, if ever.
pub fn project(account: Account, change: Change, ahead: Ahead, choice: Choice) -> Projection {
  var months: List<Month> = [this_month(account, change, choice)]
  var runs_out = Map<Text, DayAhead>(), short_gifts = List<ShortGift>()
  made: Change? = if choice is :no_switch { none } else { change }

  // None of a regular gift counts as spent, so what its giver can't back is left out, and not
  // billed.
  unspent = List.filled(ahead.gifts.size, Spent { mb: 0 })
  for at, days in ahead.months {
    expected = ahead.account_for(days, months[at].members, account, made)
    replayed = replay(expected, none, unspent)
    months.push(Month(statements_of(replayed, expected, none)))
    add_first_excess(edit runs_out, at + 1, replayed)
    short_gifts.append(falling_short(ahead.gifts, at + 1, replayed.backings))
  }

  Projection { choice, total: total_of(months), months, runs_out, short_gifts }
}

fn this_month(account: Account, change: Change, choice: Choice) -> Month {
  forecast = account.at_month_end()
  Month(match choice {
    :switch_on(day) =>
      statements_for(forecast, Change { ..change, day }, spent_by_switch(account, day))
    :wait | :no_switch => statements_for(forecast, none, spent_by_switch(account, change.day))
  })
}

fn Month.new(take members: Map<Text, Statement>) -> Month { Month { bill: cost(members), members } }

// Adds the members who run out in this month, unless they already have in an earlier one.
fn add_first_excess(edit runs_out: Map<Text, DayAhead>, month: Int, replayed: Replay) {
  for name, ledger in replayed.ledgers {
    if not runs_out.has(name) and ledger.first_excess_day() is some(day) {
      runs_out[name] = DayAhead { month, day }
    }
  }
}

fn falling_short(gifts: [RegularGift], month: Int, backings: [Backing]) -> List<ShortGift> {
  require backings.size == gifts.size

  var short = List<ShortGift>()
  for number, gift in gifts {
    given_mb = backings[number].backed_mb
    if given_mb < gift.mb { short.push(ShortGift { month, gift, given_mb }) }
  }

  short
}

fn total_of(months: [Month]) -> Price {
  var cents: i128 = 0
  for month in months { cents += month.bill.units }
  Money.units(Int.of(cents) else fail AheadRefusal.total_too_large)
}
