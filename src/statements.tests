import ./ledger { Allowance, usage_on }
import ./plans { Plan, Switch }
import ./samples { large, small }
import ./units { Day, Mb }

const halfway = Schedule { days: 30, plan: large, switch: Switch { plan: small, day: 16 } }

fn statement_after(schedule: Schedule, usage: [(Day, Mb)]) -> Statement {
  var ledger = Ledger()
  for allowance in schedule.allowances() { ledger.grant(allowance) }
  ledger.grant(Allowance { source: :loan, mb: 100, granted: 20, expires: 30 })
  for (day, mb) in usage { ledger.cover(usage_on(day), mb) }
  statement(ledger, schedule)
}

test "excess is billed at the price of its day's plan" {
  expect statement_after(halfway, [(15, 2_000), (16, 800), (20, 30)]) == Statement {
    plan_mb: 1_800,
    borrowed_mb: 100,
    excess_mb: 1_000,
    rollover_mb: 0,
    owed_mb: 30,
    fee: 22.50,
    excess_charge: 15,
  }
}

test "unused plan data rolls over, and an unused loan isn't owed" {
  quiet = statement_after(halfway, [(20, 1_000)])
  expect (quiet.rollover_mb, quiet.owed_mb, quiet.excess_mb) == (800, 0, 0)
}

test "a charge is rounded once, with half a cent going up" {
  cheap = Schedule { days: 30, plan: Plan { mb: 0, fee: 0, excess_per_gb: 1 } }
  expect statement_after(cheap, [(1, 2), (2, 2)]).excess_charge == 0
  expect statement_after(cheap, [(1, 2), (2, 3)]).excess_charge == 0.01
}

test "the fee is shared by the day" {
  expect fee(Schedule { ..halfway, days: 31 }) == 22.26
  expect fee(Schedule { ..halfway, switch: none }) == 30
}

test "a charge that's too large to hold is refused" {
  plan = Plan { mb: 0, fee: 0, excess_per_gb: Money.units(Int.max_value()) }
  expect statement_after(Schedule { days: 30, plan }, [(1, 1_001)]) fails :bill_too_large
}
