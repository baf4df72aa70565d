// What must never happen to a family, such as the first rules in NOTES.md, tried on random
// families.
import ./accounts { Account, Change, Member }
import ./baselines { Baseline }
import ./ledger { Entry, Ledger, Purpose }
import ./model { History, as_recorded, run, spent_by, spent_through }
import ./months { Ahead }
import ./outlooks { look_ahead }
import ./quotes { quote }
import ./random_cases {
  Shape, any_size, generous, random_ahead, random_case, with_gift_rollover, with_spare,
}
import ./replays { Replay, replay }
import ./spending { Spent }
import ./units { Mb }

pub fn without_switch(account: Account) -> Replay {
  replay(account, none, Baseline { spent: account.gifts.map(gift => Spent { mb: gift.mb }) })
}

// The account one day later, if everyone has used just what they were expected to.
fn next_day(account: Account) -> Account {
  var later = Account { ..account, today: account.today + 1 }
  for _, edit member in later.members {
    mb: Mb = member.expected_daily_mb else member.usage.sum().ceil_div(account.today)
    member.usage.push(mb)
    member.expected_daily_mb = mb
  }

  later
}

// The account on the day of a later switch, if everyone has used just what they were expected to.
fn when_switching(account: Account, change: Change) -> Account {
  var later = account
  while later.today < change.day { later = next_day(later) }
  later
}

// Each entry that draws on a gift: the gift's number, what it's drawn for, and how much.
pub fn drawn_from_gifts(month: Replay) -> List<(Size, Purpose, Mb)> {
  month.ledgers.values().flat_map(ledger => ledger.entries.filter_map(entry => {
    :gift(number) = ledger.allowances[try entry.allowance].source else return none
    (number, entry.need.purpose, entry.mb)
  }))
}

fn used_of_gifts(month: Replay) -> List<(Size, Purpose, Mb)> {
  drawn_from_gifts(month).filter(((_, purpose, _)) => purpose is :usage)
}

// All the entries but those that take one gift's data for another.
fn not_passed_on(ledger: Ledger) -> List<Entry> {
  ledger.entries.filter(
    entry => not (entry.need.purpose is :gift(_)
      and entry.allowance is some(at)
      and ledger.allowances[at].source is :gift(_))
  )
}

test "nobody else pays for a change, and nobody is billed for usage while they have data" {
  seed = each(1_000..2_000)
  (account, change) = random_case(seed, each(any_size(seed), generous(seed)))
  answer = quote(account, change)
  unchanged = without_switch(account)
  for name, impact in answer.so_far.members {
    if name == change.member { continue }
    expect impact.after == impact.before
    expect not_passed_on(answer.revised.ledgers[name]) == not_passed_on(unchanged.ledgers[name])
  }

  // Another member's gift loses only data that was passed on, from a gift that's withdrawn.
  backings = answer.revised.backings
  for number, gift in account.gifts {
    if gift.from == change.member { continue }
    at_risk = drawn_from_gifts(unchanged)
      .filter(((from, purpose, _)) => purpose == :gift(number) and backings[from].withdrawn_mb > 0)
    expect backings[number].billed_mb == 0
    expect backings[number].withdrawn_mb <= at_risk.sum(((_, _, mb)) => mb)
  }

  for _, ledger in answer.revised.ledgers {
    for entry in ledger.entries.filter(
      each => each.allowance is none and each.need.purpose is :usage
    ) {
      for at, allowance in ledger.allowances {
        if allowance.granted <= entry.need.day <= allowance.expires { expect ledger.left[at] == 0 }
      }
    }
  }
}

test "the family's data adds up: what came in or was billed is either used or left" {
  seed = each(2_000..3_000)
  (account, change) = random_case(seed, each(any_size(seed), generous(seed)))
  answer = quote(account, change)
  var supplied = 0, accounted_for = 0
  for name, member in account.members {
    after = answer.so_far.members[name].after
    supplied += member.rollover.sum(each => each.mb)
      + after.plan_mb
      + after.borrowed_mb
      + after.excess_mb
    accounted_for += member.owed_mb + member.usage.sum() + answer.revised.ledgers[name].left.sum()
  }

  expect supplied == accounted_for
}

test "a family that uses just what was expected is told the same when they come back" {
  seed = each(3_000..4_000)
  (account, change) = random_case(seed, each(any_size(seed), generous(seed)))
  first = quote(account, change)
  var later = account
  while later.today < later.days {
    later = next_day(later)
    again = quote(later, change)
    expect again.remaining_days == first.remaining_days[later.today - account.today..]
    if later.today <= change.day {
      expect again.month_end == first.month_end
      expect again.unbacked_gifts == first.unbacked_gifts
    }
  }
}

// A gift, and all those that its data may have gone into.
fn reached_by(month: Replay, first: Size) -> Set<Size> {
  var reached = Set.of([first])
  for _ in month.backings {
    for (number, purpose, _) in drawn_from_gifts(month) {
      if reached.has(number) and purpose is :gift(onward) { reached.add(onward) }
    }
  }

  reached
}

test "no more is billed for gifts than was used of them, however often they changed hands" {
  seed = each(4_000..5_000)
  (account, change) = random_case(seed, generous(seed))
  backings = quote(account, change).revised.backings
  month = without_switch(when_switching(account, change))
  used = used_of_gifts(month)
  expect backings.sum(backing => backing.billed_mb) <= used.sum(((_, _, mb)) => mb)
  for first, _ in backings {
    reached = reached_by(month, first)
    expect reached.keys().sum(number => backings[number].billed_mb)
      <= used.sum(((number, _, mb)) => if reached.has(number) { mb } else { 0 })
  }
}

test "what anyone has used of a gift still comes from that gift, wherever the gift came from" {
  seed = each(5_000..6_000)
  (account, change) = random_case(seed, generous(seed))
  later = when_switching(account, change)
  expect used_of_gifts(quote(later, change).revised) == used_of_gifts(without_switch(later))
}

test "with no gifts, each member's data adds up in every month ahead" {
  seed = each(9_000..10_000)
  (account, change) = random_case(seed, Shape {})
  ahead = Ahead { ..random_ahead(seed, account), gifts: [] }
  outlook = look_ahead(account, change, ahead)
  for projection in [outlook.no_switch, outlook.as_asked, outlook.advised] {
    for name, member in account.members {
      daily_mb = member.expected_daily_mb else member.usage.sum().ceil_div(account.today)
      for at, days in ahead.months {
        before = projection.months[at].members[name]
        after = projection.months[at + 1].members[name]
        needed_mb = before.owed_mb + days * daily_mb
        lapsed_mb = max(before.rollover_mb - needed_mb, 0)
        expect before.rollover_mb + after.plan_mb + after.excess_mb
          == needed_mb + lapsed_mb + after.rollover_mb
        expect after.rollover_mb <= after.plan_mb and after.owed_mb == 0
        expect after.rollover_mb == 0 or after.excess_mb == 0
      }
    }
  }
}

test "this month's figures are the quote's, and a day later the family is told the same" {
  seed = each(10_000..11_000)
  (account, change) = random_case(seed, generous(seed))
  ahead = random_ahead(seed, account)
  outlook = look_ahead(account, change, ahead)
  answer = quote(account, change)
  for name, impact in answer.month_end.members {
    expect outlook.no_switch.months[0].members[name] == impact.before
    expect outlook.as_asked.months[0].members[name] == impact.after
  }

  if outlook.advice.choice is :switch_on(day) {
    expect outlook.advised.months[0].bill == answer.remaining_days[day - account.today].cost
  }

  if account.today < account.days {
    expect look_ahead(next_day(account), change, ahead).choices == outlook.choices[1..]
  }
}

test "the option changes nothing in a quote but the expected rollover, and never lowers that" {
  seed = each(13_000..14_000)
  (account, change) = random_case(seed, with_gift_rollover(seed))
  off = quote(Account { ..account, gifts_roll_over: false }, change)
  var on = quote(account, change)
  for name, edit impact in on.month_end.members {
    was = off.month_end.members[name]
    expect impact.before.rollover_mb >= was.before.rollover_mb
    expect impact.after.rollover_mb >= was.after.rollover_mb
    impact.before.rollover_mb = was.before.rollover_mb
    impact.after.rollover_mb = was.after.rollover_mb
  }

  expect on == off
}

test "a family who use nothing roll over just what their plans granted, whatever they give" {
  seed = each(14_000..15_000)
  (given, change) = random_case(seed, Shape { ..with_gift_rollover(seed), max_daily_mb: 0 })

  // Nothing is owed or borrowed, and gifts last all month, as far as they can still be made.
  var account = given
  for _, edit member in account.members { member = Member { ..member, owed_mb: 0, loans: [] } }
  for edit gift in account.gifts { gift.expires = none }
  while as_recorded(account).backings.any((_, backing) => backing.withdrawn_mb > 0) {
    _ = account.gifts.pop()
  }

  outlook = look_ahead(account, change, random_ahead(seed, account))
  for month in outlook.no_switch.months + outlook.as_asked.months {
    statements = month.members.values()
    expect statements.sum(each => each.rollover_mb) == statements.sum(each => each.plan_mb)
  }
}

// What a gift has drawn from data that expires by the end of `day`.
fn expiring_by(ledger: Ledger, number: Size, day: Int) -> Int {
  ledger.entries.sum(
    entry => if entry.need.purpose == :gift(number)
        and entry.allowance is some(at)
        and ledger.allowances[at].expires <= day {
      entry.mb
    } else {
      0
    }
  )
}

test "nobody is billed for a gift while rollover that could have backed it goes unused" {
  seed = each(17_000..18_000)
  (account, change) = random_case(seed, with_spare(seed))
  later = when_switching(account, change)
  month = quote(later, change).revised
  for number, gift in account.gifts {
    if month.backings[number].billed_mb == 0 { continue }
    ledger = month.ledgers[gift.from]
    for at, allowance in ledger.allowances {
      if allowance.source is not :rollover or ledger.left[at] == 0 { continue }
      expect expiring_by(ledger, number, allowance.expires)
        == spent_by(later, number, min(allowance.expires, later.today))
    }
  }
}

test "nothing backs gift data that was spent after it expired, or that's still unspent" {
  seed = each(18_000..19_000)
  (account, change) = random_case(seed, with_spare(seed))
  month = quote(account, change).revised
  last_day = max(account.today, change.day)
  for number, gift in account.gifts {
    for day in 1..(gift.expires else account.days) {
      backed_mb = expiring_by(month.ledgers[gift.from], number, day)
      expect backed_mb == 0 or backed_mb <= spent_by(account, number, min(day, last_day))
    }
  }
}

test "spare rollover changes nothing that's withdrawn, and nobody else's statement" {
  seed = each(15_000..16_000)
  (account, change) = random_case(seed, with_spare(seed))
  answer = quote(account, change)
  history = History { ..spent_through(account, max(account.today, change.day)), spare: [] }
  without = run(account, change, history, account.days)
  for number, backing in answer.revised.backings {
    expect backing.withdrawn_mb == without.backings[number].withdrawn_mb
    expect backing.billed_mb <= without.backings[number].billed_mb
  }

  for name, impact in answer.month_end.members {
    expect name == change.member or impact.after == without.closing_statement(name)
  }
}
