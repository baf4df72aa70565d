// What a member's ledger comes to, in data and in money.
import ./accounts { Refusal }
import ./ledger { Ledger, Source }
import ./plans { Schedule }
import ./units { Money, Price }

const mb_per_gb = 1_000

pub data Statement {
  plan_mb: Int,      // What the plans grant for this month.
  borrowed_mb: Int,  // The loans that next month's allowance can back.
  excess_mb: Int,    // This includes the shortfall on the member's gifts.
  rollover_mb: Int,  // The plans' data that's left, and would roll over.
  owed_mb: Int,      // What was drawn of the loans, and comes out of next month.
  fee: Price,        // For the whole month.
  excess_charge: Price,
}

pub fn statement(ledger: Ledger, schedule: Schedule) -> Statement {
  (old_mb, old_left) = granted_and_left(ledger, :old_plan)
  (new_mb, new_left) = granted_and_left(ledger, :new_plan)
  (borrowed_mb, borrowed_left) = granted_and_left(ledger, :loan)
  Statement {
    plan_mb: old_mb + new_mb,
    borrowed_mb,
    excess_mb: ledger.entries.sum(entry => if entry.allowance is none { entry.mb } else { 0 }),
    rollover_mb: old_left + new_left,
    owed_mb: borrowed_mb - borrowed_left,
    fee: fee(schedule),
    excess_charge: excess_charge(ledger, schedule),
  }
}

fn granted_and_left(ledger: Ledger, source: Source) -> (Int, Int) {
  var granted = 0, left = 0
  for at, allowance in ledger.allowances {
    if allowance.source != source { continue }
    granted += allowance.mb
    left += ledger.left[at]
  }

  (granted, left)
}

// Each day costs its share of that day's plan.
fn fee(schedule: Schedule) -> Price {
  var total: i128 = 0
  for day in 1..=schedule.days { total += schedule.plan_on(day).fee.units }
  nearest_cent(total, schedule.days)
}

// Excess is billed at the price of the plan that the member is on that day.
fn excess_charge(ledger: Ledger, schedule: Schedule) -> Price {
  var total: i128 = 0
  for entry in ledger.entries {
    if entry.allowance is none {
      total += i128(entry.mb) * schedule.plan_on(entry.need.day).excess_per_gb.units
    }
  }

  nearest_cent(total, mb_per_gb)
}

// Divides an amount in cents, and rounds a half up.
fn nearest_cent(cents: i128, divisor: Int) -> Price {
  require cents >= 0 and divisor > 0
  claim if succeeds { -divisor < 2 * (result.units * divisor - cents) <= divisor }

  Money.units(Int.of((2 * cents + divisor) / (2 * i128(divisor))) else fail Refusal.bill_too_large)
}
