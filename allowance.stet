// Recalculates a family's mobile data after a mid-month plan change. This is what other projects
// import.
pub module

import ./src/accounts
import ./src/ledger
import ./src/loans
import ./src/months
import ./src/outlooks
import ./src/plans
import ./src/projections
import ./src/quotes
import ./src/replays
import ./src/statements
import ./src/units

// Says what the change would do, and changes nothing.
pub fn quote(account: Account, change: Change) -> Quote fails Refusal {
  claim same as quotes.quote

  quotes.quote(account, change)
}

// Says what each choice would cost over this month and the months ahead, and which is cheapest.
pub fn look_ahead(account: Account, change: Change, ahead: Ahead) -> Outlook
    fails Refusal | AheadRefusal {
  claim same as outlooks.look_ahead

  outlooks.look_ahead(account, change, ahead)
}

// The question.
pub type Account = accounts.Account
pub type Member = accounts.Member
pub type Plan = plans.Plan
pub type Rollover = accounts.Rollover
pub type Loan = loans.Loan
pub type Gift = accounts.Gift
pub type Change = accounts.Change

// The answer.
pub type Quote = quotes.Quote
pub type Comparison = quotes.Comparison
pub type Impact = quotes.Impact
pub type Statement = statements.Statement
pub type UnbackedGift = quotes.UnbackedGift
pub type Backing = replays.Backing
pub type SwitchDay = quotes.SwitchDay
pub type Refusal = accounts.Refusal

// Where each megabyte comes from.
pub type Replay = replays.Replay
pub type Ledger = ledger.Ledger
pub type Allowance = ledger.Allowance
pub type Source = ledger.Source
pub type Entry = ledger.Entry
pub type Need = ledger.Need
pub type Purpose = ledger.Purpose

// The months ahead.
pub type Ahead = months.Ahead
pub type RegularGift = months.RegularGift
pub type Outlook = outlooks.Outlook
pub type PricedChoice = outlooks.PricedChoice
pub type Choice = projections.Choice
pub type Projection = projections.Projection
pub type Month = projections.Month
pub type DayAhead = projections.DayAhead
pub type ShortGift = projections.ShortGift
pub type AheadRefusal = months.AheadRefusal

pub type Day = units.Day
pub type Mb = units.Mb
pub type Money = units.Money
pub type Price = units.Price
