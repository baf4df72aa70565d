fn plan_of(mb: Mb) -> Plan { Plan { mb, fee: 0, excess_per_gb: 0 } }

fn shares(days: Day, old_mb: Mb, new_mb: Mb, day: Day) -> List<Mb> {
  schedule = Schedule { days, plan: plan_of(old_mb), switch: Switch { plan: plan_of(new_mb), day } }
  schedule.allowances().map(allowance => allowance.mb)
}

test "a switch halfway through gives half of each plan" {
  expect shares(30, 10_000, 2_000, day: 16) == [5_000, 1_000]
}

test "a switch on the first day leaves nothing of the old plan" {
  expect shares(30, 10_000, 2_000, day: 1) == [0, 2_000]
}

test "the old share is rounded down, and the new one up" {
  expect shares(31, 10_000, 2_000, day: 31) == [9_677, 65]
}
