// The random families often reach each of the hard cases, so the tests that use them do too.
import ./harms { drawn_from_gifts, without_switch }
import ./model { History, Kind, run, spent_through }
import ./outlooks { look_ahead }
import ./quotes { quote }
import ./random_cases {
  Shape, any_size, generous, random_ahead, random_case, with_gift_rollover, with_spare,
}

test "the random families reach the cases that matter" {
  is_any_size = each(false, true)
  var billed = 0, withdrawn = 0, loans_cut = 0, waits = 0
  for seed in 0..1_000 {
    (account, change) = random_case(seed, if is_any_size { any_size(seed) } else { Shape {} })
    answer = quote(account, change)
    impact = answer.so_far.members[change.member]
    billed += answer.unbacked_gifts.count(each => each.backing.billed_mb > 0)
    withdrawn += answer.unbacked_gifts.count(each => each.backing.withdrawn_mb > 0)
    if impact.after.borrowed_mb < impact.before.borrowed_mb { loans_cut += 1 }
    if account.today < answer.cheapest.day < account.days { waits += 1 }
  }

  expect [billed, withdrawn, loans_cut, waits].all(count => count >= 30)
}

test "the generous families reach the chains that matter" {
  var cut = 0, partly_cut = 0, cut_twice = 0, came_back = 0, billed_for_others = 0
  for seed in 6_000..7_000 {
    (account, change) = random_case(seed, generous(seed))
    backings = quote(account, change).revised.backings
    for (from, purpose, _) in drawn_from_gifts(without_switch(account)) {
      :gift(onward) = purpose else continue
      if backings[from].billed_mb > 0 { billed_for_others += 1 }
      if backings[from].withdrawn_mb == 0 or backings[onward].withdrawn_mb == 0 { continue }
      cut += 1
      if backings[onward].backed_mb > 0 { partly_cut += 1 }
      if account.gifts[from].from != change.member { cut_twice += 1 }
      if account.gifts[onward].from == change.member { came_back += 1 }
    }
  }

  expect [cut, partly_cut, cut_twice, came_back, billed_for_others].all(count => count >= 30)
}

test "the random months ahead reach the cases that matter" {
  var switches = 0, waits = 0, stays = 0, debts = 0, late_excess = 0, partly_given = 0
  for seed in 7_000..8_000 {
    (account, change) = random_case(seed, if seed % 2 == 0 { Shape {} } else { generous(seed) })
    outlook = look_ahead(account, change, random_ahead(seed, account))
    match outlook.advice.choice {
      :switch_on(_) => switches += 1
      :wait => waits += 1
      :no_switch => stays += 1
    }

    asked = outlook.as_asked
    if asked.months[0].members.any((_, statement) => statement.owed_mb > 0) { debts += 1 }
    if asked.runs_out.any((_, first) => first.month > 1) { late_excess += 1 }
    if asked.short_gifts.any(short => short.given_mb > 0) { partly_given += 1 }
  }

  expect [switches, waits, stays, debts, late_excess, partly_given].all(count => count >= 30)
}

test "the families whose gifts roll over reach the cases that matter" {
  var origins = Map<(Kind, Bool), Int>(), changed_by_switch = 0
  for seed in 11_000..12_000 {
    (account, change) = random_case(seed, with_gift_rollover(seed))
    history = spent_through(account, max(account.today, change.day))
    model = run(account, change, history, account.days)
    for number, _ in account.gifts {
      held = model.unused.count(mb => mb.gift == number and mb.expires == account.days)
      last = model.drawn.last_where(each => each.gift == number) else continue
      if held > 0 { origins.increment((model.origin(last), last.kind is :gift)) }
    }

    if quote(account, change).month_end.members.any(
      (name, impact) => name != change.member
        and impact.after.rollover_mb != impact.before.rollover_mb
    ) {
      changed_by_switch += 1
    }
  }

  // Rollover, plans and loans are each held at first hand, and after being passed on.
  expect origins.size == 6 and origins.all((_, count) => count >= 30) and changed_by_switch >= 30
}

test "the families with spare rollover reach the cases that matter" {
  var saved = 0, still_billed = 0, too_late = 0, shared = 0, passed_on = 0, used_later = 0
  for seed in 20_000..22_000 {
    (account, change) = random_case(seed, with_spare(seed))
    history = spent_through(account, max(account.today, change.day))
    model = run(account, change, history, account.days)
    without = run(account, change, History { ..history, spare: [] }, account.days)
    helped = without.backings.keys()
      .filter(number => model.backings[number].billed_mb < without.backings[number].billed_mb)
    if helped.is_empty() { continue }

    saved += 1
    if helped.any(number => model.backings[number].billed_mb > 0) {
      still_billed += 1
      if model.spare.any(mb => mb.owner == change.member) { too_late += 1 }
    }

    if helped.size > 1 { shared += 1 }
    if helped.any(number => history.drawn.any(each => each.from == number)) { passed_on += 1 }
    if model.used != without.used { used_later += 1 }
  }

  expect [saved, still_billed, too_late, shared, passed_on, used_later].all(count => count >= 30)
}
