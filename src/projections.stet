// Follows one choice through this month and the months ahead.
import ./accounts { Account, Change }
import ./months { Ahead, AheadRefusal }
import ./quotes { cost, statements_for, statements_of }
import ./replays { replay, spent_by_switch }
import ./spending { Spent }
import ./statements { Statement }
import ./units { Day, Money, Price }

// With `wait`, the new plan starts on day 1 of month 1.
pub type Choice = switch_on(Day) | wait | no_switch

pub data Projection {
  choice: Choice,
  total: Price,
  months: List<Month>,  // By number. This month is 0.
}

// `bill` is the whole family's fees and excess charges.
pub data Month { bill: Price, members: Map<Text, Statement> }

// The member and the plan are those of `change`, and `choice` says when the plan starts, if ever.
pub fn project(account: Account, change: Change, ahead: Ahead, choice: Choice) -> Projection {
  var months: List<Month> = [this_month(account, change, choice)]
  made: Change? = if choice is :no_switch { none } else { change }

  // None of a regular gift counts as spent, so what its giver can't back is left out, and not
  // billed.
  unspent = List.filled(ahead.gifts.size, Spent { mb: 0 })
  for at, days in ahead.months {
    expected = ahead.account_for(days, months[at].members, account, made)
    replayed = replay(expected, none, unspent)
    months.push(Month(statements_of(replayed, expected, none)))
  }

  Projection { choice, total: total_of(months), months }
}

fn this_month(account: Account, change: Change, choice: Choice) -> Month {
  forecast = account.at_month_end()
  Month(match choice {
    :switch_on(day) =>
      statements_for(forecast, Change { ..change, day }, spent_by_switch(account, day))
    :wait | :no_switch => statements_for(forecast, none, spent_by_switch(account, change.day))
  })
}

fn Month.new(take members: Map<Text, Statement>) -> Month { Month { bill: cost(members), members } }

fn total_of(months: [Month]) -> Price {
  var cents: i128 = 0
  for month in months { cents += month.bill.units }
  Money.units(Int.of(cents) else fail AheadRefusal.total_too_large)
}
