fn ledger_of(allowances: [Allowance]) -> Ledger {
  var ledger = Ledger()
  for allowance in allowances { ledger.grant(allowance) }
  ledger
}

// Each entry's day, size and allowance.
fn Ledger.summary(self) -> List<(Int, Int, Size?)> {
  @entries.map(entry => (Int(entry.need.day), Int(entry.mb), entry.allowance))
}

test "usage is split between allowances, and the rest is excess" {
  var ledger = ledger_of([
    Allowance { source: :old_plan, mb: 100, granted: 1, expires: 30 },
    Allowance { source: :rollover, mb: 30, granted: 1, expires: 30 },
  ])
  ledger.cover(usage_on(1), 50)
  ledger.cover(usage_on(2), 90)
  expect ledger.summary() == [(1, 30, 1), (1, 20, 0), (2, 80, 0), (2, 10, none)]
  expect ledger.left == [0, 0]
}

test "an allowance covers its first and last days, and no others" {
  var ledger = ledger_of([Allowance { source: :new_plan, mb: 100, granted: 5, expires: 6 }])
  for day in 4..=7 { ledger.cover(usage_on(day), 1) }
  expect ledger.summary() == [(4, 1, none), (5, 1, 0), (6, 1, 0), (7, 1, none)]
}

test "the data that expires soonest goes first" {
  var ledger = ledger_of([
    Allowance { source: :rollover, mb: 10, granted: 1, expires: 20 },
    Allowance { source: :rollover, mb: 10, granted: 1, expires: 5 },
  ])
  ledger.cover(usage_on(1), 10)
  ledger.cover(usage_on(6), 10)
  expect ledger.summary() == [(1, 10, 1), (6, 10, 0)]
}

test "a day without usage leaves no entry" {
  var ledger = Ledger()
  ledger.cover(usage_on(1), 0)
  expect ledger.entries.is_empty()
}
