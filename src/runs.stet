// For claims only: what each member's ledger has to hold at each point of a replay. Nothing here
// is built. The point `(day, next)` comes after all earlier days, and after that day's gifts before
// position `next` in the account's list.
import ./accounts { Account, Change, Rollover }
import ./baselines { Baseline }
import ./books { Book, Draw }
import ./ledger { Allowance, Need, from_plan, from_rollover_or_loan }
import ./loans { Loan, cut_to }
import ./spares { Lot, Shortfall, unused_by }
import ./spending { Part, Spent, unspent_from, unspent_part }
import ./statements { Statement, bill_cents }
import ./units { Day, Mb }

// The inputs of one replay.
pub spec data Run { account: Account, change: Change?, baseline: Baseline }
  where can_replay(account, change, baseline)

pub spec fn can_open(account: Account, change: Change?) -> Bool {
  account.is_valid() and if change is some(asked) { asked.day <= account.days }
}

pub spec fn can_replay(account: Account, change: Change?, baseline: Baseline) -> Bool {
  can_open(account, change)
    and baseline.spent.size == account.gifts.size
    and every number, _ in account.gifts { fits_gift(account, number, baseline.spent[number]) }
}

// What's spent and what's unspent fit in the gift, and it was drawn only from earlier gifts.
pub spec fn fits_gift(account: Account, number: Int, spent: Spent) -> Bool {
  account.gifts.get(number) is some(gift)
    and spent.mb + spent.parts.sum(part => part.unspent_mb) <= gift.mb
    and every part in spent.parts {
      if part.source is :gift(earlier) {
        account.gifts.get(earlier) is some(first)
          and (first.day < gift.day or (first.day == gift.day and earlier < number))
      }
    }
}

// The month as it really went: nobody switches, and every gift arrives whole.
pub spec fn Run.as_recorded(account: Account) -> Run {
  require account.is_valid()

  Run {
    account,
    change: none,
    baseline: Baseline { spent: account.gifts.map(gift => Spent { mb: gift.mb }) },
  }
}

// A member's rollover, their share of each plan, and the loans that next month's plan can repay.
pub spec fn own_allowances(account: Account, name: Str, change: Change?) -> [Allowance] {
  require can_open(account, change) and account.members.has(name)

  member = account.members[name]
  days = account.days
  schedule = account.plans_of(name, change)
  loans = cut_to(member.loans.sorted_by(loan => loan.day), schedule.in_force(days).mb)
  from_rollover(member.rollover, days) + schedule.shares() + from_loans(loans, days)
}

pub spec fn from_rollover(rollover: [Rollover], days: Day) -> [Allowance] {
  rollover.map(each => Allowance {
    source: :rollover,
    mb: each.mb,
    granted: 1,
    expires: each.expires else days,
  })
}

pub spec fn from_loans(loans: [Loan], days: Day) -> [Allowance] {
  loans.map(loan => Allowance { source: :loan, mb: loan.mb, granted: loan.day, expires: days })
}

pub spec fn opening_book(account: Account, name: Str, change: Change?) -> Book {
  require can_open(account, change) and account.members.has(name)

  allowances = own_allowances(account, name, change)
  repayment = Need { purpose: :repayment, day: 1, until: account.days }
  Book.unused(allowances).with_cover(repayment, account.members[name].owed_mb)
}

pub spec fn Run.has_point(self, day: Int, next: Int) -> Bool {
  1 <= day <= @account.today + 1 and 0 <= next <= @account.gifts.size
}

pub spec fn Run.is_made(self, number: Int, day: Int, next: Int) -> Bool {
  @account.gifts.get(number) is some(gift)
    and (gift.day < day or (gift.day == day and number < next))
}

pub spec fn Run.is_past(self, need: Need, day: Int, next: Int) -> Bool {
  match need.purpose {
    :usage => need.day < day
    :gift(number) => @is_made(number, day, next)
    :repayment => true
  }
}

pub spec fn Run.book(self, name: Str, day: Int, next: Int) -> Book {
  require @account.members.has(name) and @has_point(day, next)
  decreases (day, next, 0, 0)

  if next == 0 {
    if day == 1 { return opening_book(@account, name, @change) }
    usage = Need { purpose: :usage, day: day - 1, until: day - 1 }
    return @book(name, day - 1, @account.gifts.size)
      .with_cover(usage, @account.members[name].usage[day - 2])
  }

  number = next - 1
  gift = @account.gifts[number]
  before = @book(name, day, number)
  if gift.day != day { return before }

  if name == gift.to { return before.with_grant(@gift_allowance(number)) }
  if name != gift.from { return before }
  drawn = @gift_draw(number).book
  if not @takes_spare(number) {
    return drawn.with_bill(@gift_need(number), @short_mb(number))
  }

  lots = @spare_left(day, number)
  @shortfall(number)
    .drawn(drawn, lots, lots.size)
    .with_bill(@gift_need(number), @short_mb(number) - @from_spare_mb(number))
}

// What earlier gifts have left of the spare rollover.
pub spec fn Run.spare_left(self, day: Int, next: Int) -> [Lot] {
  require @has_point(day, next)
  decreases (day, next, 0, 0)

  if next == 0 {
    return if day == 1 { @baseline.spare } else { @spare_left(day - 1, @account.gifts.size) }
  }

  number = next - 1
  before = @spare_left(day, number)
  if @account.gifts[number].day != day or not @takes_spare(number) { return before }
  @shortfall(number).leaves(before)
}

// How much of a gift spare rollover backs.
pub spec fn Run.from_spare_mb(self, number: Int) -> Int {
  require 0 <= number < @account.gifts.size
  decreases (@account.gifts[number].day, number, 7, 0)
  claim 0 <= result <= @short_mb(number)

  if not @takes_spare(number) { return 0 }
  lots = @spare_left(@account.gifts[number].day, number)
  @shortfall(number).backed_mb(lots, lots.size)
}

// The spare rollover is that of the member who switches.
pub spec fn Run.takes_spare(self, number: Int) -> Bool {
  require 0 <= number < @account.gifts.size
  decreases (@account.gifts[number].day, number, 6, 0)

  @change?.member == @account.gifts[number].from and @short_mb(number) > 0
}

pub spec fn Run.shortfall(self, number: Int) -> Shortfall {
  require 0 <= number < @account.gifts.size
  decreases (@account.gifts[number].day, number, 6, 0)

  Shortfall { number, day: @account.gifts[number].day, mb: @short_mb(number) }
}

// What's spent of a gift, and isn't backed by data that lasts as long.
pub spec fn Run.short_mb(self, number: Int) -> Mb {
  require 0 <= number < @account.gifts.size
  decreases (@account.gifts[number].day, number, 5, 0)

  max(@baseline.spent[number].mb - @lasting_mb(number), 0)
}

pub spec fn Run.gift_allowance(self, number: Int) -> Allowance {
  require 0 <= number < @account.gifts.size
  decreases (@account.gifts[number].day, number, 6, 0)

  gift = @account.gifts[number]
  Allowance {
    source: :gift(number),
    mb: gift.mb - @withdrawn_mb(number),
    granted: gift.day,
    expires: gift.expires else @account.days,
  }
}

// The recipient keeps what lasting data backs or what was spent, whichever is more.
pub spec fn Run.withdrawn_mb(self, number: Int) -> Int {
  require 0 <= number < @account.gifts.size
  decreases (@account.gifts[number].day, number, 5, 0)
  claim 0 <= result <= @account.gifts[number].mb

  @account.gifts[number].mb - max(@lasting_mb(number), @baseline.spent[number].mb)
}

// How much of a gift is backed by data that lasts as long.
pub spec fn Run.lasting_mb(self, number: Int) -> Int {
  require 0 <= number < @account.gifts.size
  decreases (@account.gifts[number].day, number, 4, 0)
  claim 0 <= result <= @account.gifts[number].mb

  @account.gifts[number].mb - @cut_mb(number) - @gift_draw(number).short_mb
}

// What the giver's allowances can give for all of a gift that isn't cut, when its turn comes.
pub spec fn Run.gift_draw(self, number: Int) -> Draw {
  require 0 <= number < @account.gifts.size
  decreases (@account.gifts[number].day, number, 3, 0)
  claim result.short_mb <= @account.gifts[number].mb - @cut_mb(number)

  gift = @account.gifts[number]
  @book(gift.from, gift.day, number).draw(@gift_need(number), gift.mb - @cut_mb(number))
}

// What a gift loses because of what's withdrawn from the gifts that it was drawn from.
pub spec fn Run.cut_mb(self, number: Int) -> Int {
  require 0 <= number < @account.gifts.size
  decreases (@account.gifts[number].day, number, 2, 0)
  claim 0 <= result <= @account.gifts[number].mb - @baseline.spent[number].mb

  @cut_among(number, @baseline.spent[number].parts.size)
}

// The same, for its first `count` parts.
pub spec fn Run.cut_among(self, number: Int, count: Int) -> Int {
  require 0 <= number < @account.gifts.size and 0 <= count <= @baseline.spent[number].parts.size
  decreases (@account.gifts[number].day, number, 1, count)
  claim 0 <= result <= @baseline.spent[number].parts[..count].sum(part => part.unspent_mb)

  if count == 0 { return 0 }
  part = @baseline.spent[number].parts[count - 1]
  :gift(earlier) = part.source else return @cut_among(number, count - 1)
  @cut_among(number, count - 1) + part.loses(@withdrawn_mb(earlier))
}

pub spec fn Run.gift_need(self, number: Int) -> Need {
  require 0 <= number < @account.gifts.size

  gift = @account.gifts[number]
  Need { purpose: :gift(number), day: gift.day, until: gift.expires else @account.days }
}

pub spec fn Run.final_book(self, name: Str) -> Book {
  require @account.members.has(name)

  @book(name, @account.today + 1, 0)
}

pub spec fn Run.backs_every_gift(self) -> Bool {
  every number in 0..@account.gifts.size { @gift_draw(number).short_mb == 0 }
}

pub spec fn Run.uses_no_gift(self) -> Bool {
  every number, gift in @account.gifts { @final_book(gift.to).used_mb(:gift(number)) == 0 }
}

// What the whole of a gift would draw from each allowance, in order.
pub spec fn Run.gift_parts(self, number: Int) -> [Part] {
  require 0 <= number < @account.gifts.size

  gift = @account.gifts[number]
  @book(gift.from, gift.day, number).parts(@gift_need(number), gift.mb)
}

// What's left of a gift in the end, and the unspent parts of it in the gifts from this point on.
// With `through`, here and below, the usage after that day spends nothing.
pub spec fn Run.unspent_mb(self, number: Int, day: Int, next: Int, through: Day?) -> Int {
  require 0 <= number < @account.gifts.size and @has_point(day, next)
  decreases (@account.today + 1 - day, @account.gifts.size - next, 1)
  claim result >= 0

  if day > @account.today {
    return @final_book(@account.gifts[number].to).unused_mb(:gift(number), through)
  }

  if next == @account.gifts.size { return @unspent_mb(number, day + 1, 0, through) }
  later = @unspent_mb(number, day, next + 1, through)
  if @account.gifts[next].day != day { return later }
  later + unspent_from(@gift_parts(next), :gift(number), @spent_mb(next, through))
}

// A gift is spent unless its recipient still has it, or has passed it on and it's unspent there.
pub spec fn Run.spent_mb(self, number: Int, through: Day?) -> Int {
  require 0 <= number < @account.gifts.size
  decreases (@account.today + 1 - @account.gifts[number].day, @account.gifts.size - number, 0)

  gift = @account.gifts[number]
  gift.mb - @unspent_mb(number, gift.day, number + 1, through)
}

// For each gift, `spent` has just what this run spends of it and of each of its parts.
pub spec fn Run.spends_gifts(self, spent: [Spent], through: Day?) -> Bool {
  spent.size == @account.gifts.size
    and every number, each in spent { @spends_gift(number, each, through) }
}

pub spec fn Run.spends_gift(self, number: Int, spent: Spent, through: Day?) -> Bool {
  require 0 <= number < @account.gifts.size

  drawn = @gift_parts(number)
  spent.mb == @spent_mb(number, through)
    and spent.parts.size == drawn.size
    and every at, part in spent.parts {
      part.source == drawn[at].source
        and part.mb == drawn[at].mb
        and part.unspent_mb == unspent_part(drawn, at, spent.mb)
        and if part.source is :gift(earlier) {
          earlier < @account.gifts.size
            and part.cushion_mb
              == @unspent_mb(earlier, @account.gifts[number].day, number + 1, through)
        } else {
          part.cushion_mb == 0
        }
    }
}

// `lots` are all of the rollover that the member leaves unused in this run, in order.
pub spec fn Run.leaves_spare(self, name: Str, lots: [Lot]) -> Bool {
  @account.members.has(name)
    and lots.map(lot => Int(lot.at)) == unused_by(@final_book(name), @account.days)
    and every lot in lots { @describes_lot(name, lot) }
}

// The lot has what's left of its allowance, and what this run spends of each gift by its last day.
pub spec fn Run.describes_lot(self, name: Str, lot: Lot) -> Bool {
  if not @account.members.has(name) { return false }
  book = @final_book(name)
  spent = lot.spent_in_time.value
  lot.at < book.allowances.size
    and lot.expires == book.allowances[lot.at].expires
    and lot.mb == book.left[lot.at]
    and spent.size == @account.gifts.size
    and every number, mb in spent { mb == @spent_mb(number, lot.expires) }
}

pub spec fn Run.has_statement(
  self,
  name: Str,
  statement: Statement,
  gifts_roll_over: Bool,
) -> Bool {
  @account.members.has(name)
    and statement.fits(@final_book(name), @account.plans_of(name, @change), gifts_roll_over)
}

// `mb` is the whole family's rollover, with gifts.
pub spec fn Run.rolls_over(self, mb: Int) -> Bool {
  allows_rollover(@account.members.keys().map(name => @final_book(name)), @account.days, mb)
}

// Besides what's left of the plans, no more rolls over than was given from them. Of the gifts that
// last all month, no more lapses than was given from rollover and loans.
pub spec fn allows_rollover(books: [Book], days: Day, mb: Int) -> Bool {
  gift_mb = mb - books.sum(book => book.plans_left_mb())
  gift_mb <= books.sum(book => book.drawn_for_gifts(from_plan))
    and books.sum(book => book.held_mb(days)) - gift_mb
      <= books.sum(book => book.drawn_for_gifts(from_rollover_or_loan))
}

pub spec fn Run.member_cents(self, name: Str) -> Int {
  claim result >= 0

  if not @account.members.has(name) { return 0 }
  bill_cents(@final_book(name), @account.plans_of(name, @change))
}

// The whole family's fees and excess charges.
pub spec fn Run.family_cents(self) -> Int {
  @account.members.keys().sum(name => @member_cents(name))
}
