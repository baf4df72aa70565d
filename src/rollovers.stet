// Finds how much of the gifts that each member still holds can roll over. Only a plan's data can,
// so this traces it through the gifts. Otherwise rollover that's given away would roll over again.
import ./accounts { Account }
import ./ledger { Ledger }
import ./replays { Replay }
import ./spending { Part, Spent, follow_gifts, own_unspent }
import ./units { Day, Mb }

// Some of a gift's megabytes in a row, which all began in a plan, or all in rollover and loans.
data Stretch { mb: Mb, is_from_plan: Bool }

// Returns how much gift data each member rolls over. `month` is a replay through the last day.
pub fn gift_rollover(account: Account, month: Replay) -> Map<Text, Int> {
  proved require account.is_valid()
  claim result.keys() == month.ledgers.keys()

  // Nobody rolls over more than they hold of gifts that last through the month.
  claim every name, ledger in month.ledgers {
    result.get(name) is some(mb) and 0 <= mb <= ledger.book().held_mb(account.days)
  }

  // No more rolls over than was given from plans, and no more lapses than was given from the rest.
  claim result.values().sum() <= month.given_mb(from_plan: true)
  claim month.ledgers.values().sum(ledger => ledger.book().held_mb(account.days))
      - result.values().sum()
    <= month.given_mb(from_plan: false)

  var unspent = trace_unspent(account, month)
  var by_name = Map<Text, Int>()
  for name, ledger in month.ledgers {
    invariant by_name.keys() == month.ledgers.keys()[..month.ledgers.size - _rest.size()]
    invariant by_name.values().sum() + total_mb(unspent, true) <= month.given_mb(from_plan: true)
    invariant month.ledgers.values()[..by_name.size].sum(each => each.book().held_mb(account.days))
        - by_name.values().sum()
        + total_mb(unspent, false)
      <= month.given_mb(from_plan: false)

    by_name[name] = roll_over(edit unspent, ledger, account.days)
  }

  by_name
}

// Returns what's unspent of each gift and wasn't passed on, in the order in which it was drawn.
fn trace_unspent(account: Account, month: Replay) -> List<List<Stretch>> {
  proved require account.is_valid()
  claim every from_plan: Bool { total_mb(result, from_plan) <= month.given_mb(from_plan) }

  spent = follow_gifts(account, month)
  var unspent = List<List<Stretch>>.filled(account.gifts.size, [])
  for day in 1..account.today + 1 {
    invariant every from_plan: Bool {
      total_mb(unspent, from_plan) == given_by(account, spent, day, 0, from_plan)
    }

    for number, gift in account.gifts {
      invariant every from_plan: Bool {
        total_mb(unspent, from_plan) == given_by(account, spent, day, number, from_plan)
      }

      proof adds_one_gift(account, spent, day, number, true)
      proof adds_one_gift(account, spent, day, number, false)
      if gift.day == day { pass_on(edit unspent, number, spent[number].parts) }
    }

    proof ends_day(account, spent, day, true)
    proof ends_day(account, spent, day, false)
  }

  unspent
}

// Gives the gift `number` what's unspent of each of its parts.
fn pass_on(edit unspent: List<List<Stretch>>, number: Size, parts: [Part]) {
  claim every from_plan: Bool {
    total_mb(unspent, from_plan) == total_mb(old unspent, from_plan) + own_unspent(parts, from_plan)
  }

  for at, part in parts {
    invariant every from_plan: Bool {
      total_mb(unspent, from_plan)
        == total_mb(old unspent, from_plan) + own_unspent(parts[..at], from_plan)
    }

    if part.source is :gift(earlier) {
      passed = take_first(edit unspent[earlier], part.unspent_mb)
      spec before = unspent
      for done, stretch in passed {
        invariant every from_plan: Bool {
          total_mb(unspent, from_plan)
            == total_mb(before, from_plan) + mb_of(passed[..done], from_plan)
        }

        add(edit unspent[number], stretch)
      }
    } else {
      is_from_plan = part.source is :old_plan | :new_plan
      add(edit unspent[number], Stretch { mb: part.unspent_mb, is_from_plan })
    }
  }
}

// Takes what's left of the ledger's gifts that last through `last_day`, and returns how much of it
// came from a plan.
fn roll_over(edit unspent: List<List<Stretch>>, ledger: Ledger, last_day: Day) -> Int {
  spec held_mb = ledger.book().held_mb(last_day)
  claim 0 <= result <= held_mb
  claim total_mb(unspent, true) == total_mb(old unspent, true) - result
  claim total_mb(unspent, false) == total_mb(old unspent, false) - (held_mb - result)

  var mb = 0
  for at, allowance in ledger.allowances {
    if allowance.source is :gift(number) and allowance.expires == last_day {
      held = take_first(edit unspent[number], ledger.left[at])
      mb += held.sum(stretch => if stretch.is_from_plan { stretch.mb } else { 0 })
    }
  }

  mb
}

// Removes the first `mb` megabytes, and returns them.
fn take_first(edit stretches: List<Stretch>, mb: Mb) -> List<Stretch> {
  claim mb_of(result, true) + mb_of(result, false) == mb
  claim every from_plan: Bool {
    mb_of(result, from_plan) + mb_of(stretches, from_plan) == mb_of(old stretches, from_plan)
  }

  var taken = List<Stretch>(), rest = List<Stretch>(), wanted = mb
  for at, stretch in stretches {
    invariant mb_of(taken, true) + mb_of(taken, false) == mb - wanted
    invariant every from_plan: Bool {
      mb_of(taken, from_plan) + mb_of(rest, from_plan) == mb_of(stretches[..at], from_plan)
    }

    part = min(stretch.mb, wanted)
    wanted -= part
    add(edit taken, Stretch { ..stretch, mb: part })
    add(edit rest, Stretch { ..stretch, mb: stretch.mb - part })
  }

  if wanted > 0 {
    panic("what's held or passed on unspent was drawn from the giver's allowances")
  }

  stretches = rest
  taken
}

// Joins stretches of the same kind, so that gifts that are pooled and passed on stay short.
fn add(edit stretches: List<Stretch>, stretch: Stretch) {
  claim every from_plan: Bool {
    mb_of(stretches, from_plan) == mb_of(old stretches, from_plan) + mb_of([stretch], from_plan)
  }

  if stretch.mb == 0 { return }
  if stretches.last()?.is_from_plan == stretch.is_from_plan {
    stretches[stretches.size - 1].mb += stretch.mb
  } else {
    stretches.push(stretch)
  }
}

// The rest of this file defines the terms that the claims use.

spec fn mb_of(stretches: [Stretch], from_plan: Bool) -> Int {
  claim result >= 0

  stretches.sum(stretch => if stretch.is_from_plan == from_plan { stretch.mb } else { 0 })
}

spec fn total_mb(gifts: [List<Stretch>], from_plan: Bool) -> Int {
  claim result >= 0

  gifts.sum(stretches => mb_of(stretches, from_plan))
}

// What the gifts before this point have left unspent of their givers' own data.
spec fn given_by(account: Account, spent: [Spent], day: Int, next: Int, from_plan: Bool) -> Int {
  require spent.size == account.gifts.size

  range_list(0, spent.size).sum(number => if (account.gifts[number].day, number) < (day, next) {
    own_unspent(spent[number].parts, from_plan)
  } else {
    0
  })
}

proof fn adds_one_gift(account: Account, spent: [Spent], day: Int, number: Int, from_plan: Bool) {
  require spent.size == account.gifts.size and 0 <= number < spent.size
  claim given_by(account, spent, day, number + 1, from_plan)
    == given_by(account, spent, day, number, from_plan)
      + if account.gifts[number].day == day {
        own_unspent(spent[number].parts, from_plan)
      } else {
        0
      }
}

proof fn ends_day(account: Account, spent: [Spent], day: Int, from_plan: Bool) {
  require spent.size == account.gifts.size
  claim given_by(account, spent, day, spent.size, from_plan)
    == given_by(account, spent, day + 1, 0, from_plan)
  claim given_by(account, spent, day + 1, 0, from_plan)
    <= spent.sum(each => own_unspent(each.parts, from_plan))
}
