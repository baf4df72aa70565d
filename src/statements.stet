// What a member's ledger comes to, in data and in money.
import ./accounts { Refusal }
import ./books { Book }
import ./ledger { Entry, Ledger, Source }
import ./plans { Schedule }
import ./units { Money, Price }

const mb_per_gb = 1_000

pub data Statement {
  plan_mb: Int,      // What the plans grant for this month.
  borrowed_mb: Int,  // The loans that next month's allowance can back.
  excess_mb: Int,    // This includes the shortfall on the member's gifts.
  rollover_mb: Int,  // What's left and would roll over. Gifts count only at the month's end.
  owed_mb: Int,      // What was drawn of the loans, and comes out of next month.
  fee: Price,        // For the whole month.
  excess_charge: Price,
}

// The rollover counts no gifts, since one ledger doesn't show where their data began.
pub fn statement(ledger: Ledger, schedule: Schedule) -> Statement {
  claim if succeeds { result.describes(ledger.book(), schedule, gift_mb: 0) }
  claim if succeeds { result.carries_only_its_own(gift_mb: 0) }
  claim if fails {
    fails :bill_too_large and bill_cents(ledger.book(), schedule) > Int.max_value()
  }

  (old_mb, old_left) = granted_and_left(ledger, :old_plan)
  (new_mb, new_left) = granted_and_left(ledger, :new_plan)
  (borrowed_mb, borrowed_left) = granted_and_left(ledger, :loan)
  Statement {
    plan_mb: old_mb + new_mb,
    borrowed_mb,
    excess_mb: ledger.entries.sum(entry => if entry.allowance is none { entry.mb } else { 0 }),
    rollover_mb: old_left + new_left,
    owed_mb: borrowed_mb - borrowed_left,
    fee: fee(schedule),
    excess_charge: excess_charge(ledger, schedule),
  }
}

fn granted_and_left(ledger: Ledger, source: Source) -> (Int, Int) {
  claim result.0 == ledger.book().granted_mb(source) and result.1 == ledger.book().left_mb(source)
  claim 0 <= result.1 <= result.0

  var granted = 0, left = 0
  for at, allowance in ledger.allowances {
    if allowance.source != source { continue }
    granted += allowance.mb
    left += ledger.left[at]
  }

  (granted, left)
}

// Each day costs its share of that day's plan.
fn fee(schedule: Schedule) -> Price {
  claim succeeds and result.units == fee_cents(schedule)

  var total: i128 = 0
  for day in 1..schedule.days + 1 {
    invariant total == range_list(1, day).sum(each => schedule.in_force(each).fee.units)
    invariant total <= (day - 1) * Int.max_value()

    total += schedule.plan_on(day).fee.units
  }

  nearest_cent(total, schedule.days)
}

// Excess is billed at the price of the plan that the member is on that day.
fn excess_charge(ledger: Ledger, schedule: Schedule) -> Price {
  spec cents = excess_cents(ledger.entries, schedule)
  claim if cents <= Int.max_value() {
    succeeds and result.units == cents
  } else {
    fails :bill_too_large
  }

  var total: i128 = 0
  for at, entry in ledger.entries {
    invariant total == ledger.entries[..at].sum(each => millicents(each, schedule))

    if entry.allowance is none {
      total += i128(entry.mb) * schedule.plan_on(entry.need.day).excess_per_gb.units
    }
  }

  nearest_cent(total, mb_per_gb)
}

// Divides an amount in cents, and rounds a half up.
fn nearest_cent(cents: i128, divisor: Int) -> Price {
  require cents >= 0 and divisor > 0
  claim if succeeds { -divisor < 2 * (result.units * divisor - cents) <= divisor }
  claim if rounded(cents, divisor) <= Int.max_value() {
    succeeds and result.units == rounded(cents, divisor)
  } else {
    fails :bill_too_large
  }

  Money.units(Int.of((2 * cents + divisor) / (2 * i128(divisor))) else fail Refusal.bill_too_large)
}

// The rest of this file defines the terms that the claims use.

// `gift_mb` is what rolls over of the member's gifts.
internal spec fn Statement.describes(self, book: Book, schedule: Schedule, gift_mb: Int) -> Bool {
  @plan_mb == book.granted_mb(:old_plan) + book.granted_mb(:new_plan)
    and @borrowed_mb == book.granted_mb(:loan)
    and @excess_mb == book.entries.sum(entry => if entry.allowance is none { entry.mb } else { 0 })
    and @rollover_mb == book.plans_left_mb() + gift_mb
    and @owed_mb == book.granted_mb(:loan) - book.left_mb(:loan)
    and @fee.units == fee_cents(schedule)
    and @excess_charge.units == excess_cents(book.entries, schedule)
}

// The same, where the rollover may count up to all that's left of the gifts that last all month.
internal spec fn Statement.fits(
  self,
  book: Book,
  schedule: Schedule,
  gifts_roll_over: Bool,
) -> Bool {
  gift_mb = @rollover_mb - book.plans_left_mb()
  @describes(book, schedule, gift_mb)
    and 0 <= gift_mb <= if gifts_roll_over { book.held_mb(schedule.days) } else { 0 }
}

// Apart from gifts, no more rolls over than this month's plans granted. No more is owed than was
// borrowed in it.
internal spec fn Statement.carries_only_its_own(self, gift_mb: Int) -> Bool {
  0 <= @rollover_mb - gift_mb <= @plan_mb and 0 <= @owed_mb <= @borrowed_mb
}

pub spec fn bill_cents(book: Book, schedule: Schedule) -> Int {
  claim result >= 0

  fee_cents(schedule) + excess_cents(book.entries, schedule)
}

spec fn fee_cents(schedule: Schedule) -> Int {
  claim result >= 0

  days = range_list(1, schedule.days + 1)
  rounded(days.sum(day => schedule.in_force(day).fee.units), schedule.days)
}

pub spec fn excess_cents(entries: [Entry], schedule: Schedule) -> Int {
  claim result >= 0

  rounded(entries.sum(entry => millicents(entry, schedule)), 1_000)
}

// What an entry costs, in thousandths of a cent.
pub spec fn millicents(entry: Entry, schedule: Schedule) -> Int {
  claim result >= 0

  if entry.allowance is not none { return 0 }
  entry.mb * schedule.in_force(entry.need.day).excess_per_gb.units
}

// The whole number that's nearest to the quotient, with a half going up.
spec fn rounded(amount: Int, divisor: Int) -> Int {
  require divisor > 0

  (2 * amount + divisor).floor_div(2 * divisor)
}
