// Finds how much of the gifts that each member still holds can roll over. Only a plan's data can,
// so this traces it through the gifts. Otherwise rollover that's given away would roll over again.
import ./accounts { Account }
import ./ledger { Ledger, Origin, from_plan, from_rollover_or_loan }
import ./proofs/origins
import ./replays { Replay }
import ./spending { Part, Spent, follow_gifts, own_unspent }
import ./units { Day, Mb }

// Some of a gift's megabytes in a row, which all have the same origin.
data Stretch { mb: Mb, origin: Origin }

// Returns how much gift data each member rolls over. `month` is a replay through the last day.
pub fn gift_rollover(account: Account, month: Replay) -> Map<Text, Int> {
  proved require account.is_valid()
  claim result.keys() == month.ledgers.keys()

  // Nobody rolls over more than they hold of gifts that last through the month.
  claim every name, ledger in month.ledgers {
    result.get(name) is some(mb) and 0 <= mb <= ledger.book().held_mb(account.days)
  }

  // No more rolls over than was given from plans, and no more lapses than was given from the rest.
  claim result.values().sum() <= month.drawn_for_gifts(from_plan)
  claim month.ledgers.values().sum(ledger => ledger.book().held_mb(account.days))
      - result.values().sum()
    <= month.drawn_for_gifts(from_rollover_or_loan)

  var unspent = trace_unspent(account, month)
  var by_name = Map<Text, Int>()
  for name, ledger in month.ledgers {
    invariant by_name.keys() == month.ledgers.keys()[..month.ledgers.size - _rest.size()]
    invariant by_name.values().sum() + total_mb(unspent, from_plan)
      <= month.drawn_for_gifts(from_plan)
    invariant month.ledgers.values()[..by_name.size].sum(each => each.book().held_mb(account.days))
        - by_name.values().sum()
        + total_mb(unspent, from_rollover_or_loan)
      <= month.drawn_for_gifts(from_rollover_or_loan)

    by_name[name] = roll_over(edit unspent, ledger, account.days)
  }

  by_name
}

// Returns what's unspent of each gift and wasn't passed on, in the order in which it was drawn.
fn trace_unspent(account: Account, month: Replay) -> List<List<Stretch>> {
  proved require account.is_valid()
  claim every origin: Origin { total_mb(result, origin) <= month.drawn_for_gifts(origin) }

  spent = follow_gifts(account, month)
  var unspent = List<List<Stretch>>.filled(account.gifts.size, [])
  for day in 1..account.today + 1 {
    invariant every origin: Origin {
      total_mb(unspent, origin) == unspent_before(account, spent, day, 0, origin)
    }

    for number, gift in account.gifts {
      invariant every origin: Origin {
        total_mb(unspent, origin) == unspent_before(account, spent, day, number, origin)
      }

      // Each origin's total grows by just what this gift leaves unspent of it.
      proof origins.adds_one_gift(account, spent, day, number, from_plan)
      proof origins.adds_one_gift(account, spent, day, number, from_rollover_or_loan)
      if gift.day == day { pass_on(edit unspent, number, spent[number].parts) }
    }

    proof origins.ends_day(account, spent, day, from_plan)
    proof origins.ends_day(account, spent, day, from_rollover_or_loan)
  }

  unspent
}

// Gives the gift `number` what's unspent of each of its parts.
fn pass_on(edit unspent: List<List<Stretch>>, number: Size, parts: [Part]) {
  claim every origin: Origin {
    total_mb(unspent, origin) == total_mb(old unspent, origin) + own_unspent(parts, origin)
  }

  for at, part in parts {
    invariant every origin: Origin {
      total_mb(unspent, origin) == total_mb(old unspent, origin) + own_unspent(parts[..at], origin)
    }

    if part.source is :gift(earlier) {
      passed = take_first(edit unspent[earlier], part.unspent_mb)
      spec before = unspent
      for done, stretch in passed {
        invariant every origin: Origin {
          total_mb(unspent, origin) == total_mb(before, origin) + mb_of(passed[..done], origin)
        }

        add(edit unspent[number], stretch)
      }
    } else {
      origin = if part.source is :old_plan | :new_plan { from_plan } else { from_rollover_or_loan }
      add(edit unspent[number], Stretch { mb: part.unspent_mb, origin })
    }
  }
}

// Takes what's left of the ledger's gifts that last through `last_day`, and returns how much of it
// came from a plan.
fn roll_over(edit unspent: List<List<Stretch>>, ledger: Ledger, last_day: Day) -> Int {
  spec held_mb = ledger.book().held_mb(last_day)
  claim 0 <= result <= held_mb
  claim total_mb(unspent, from_plan) == total_mb(old unspent, from_plan) - result
  claim total_mb(unspent, from_rollover_or_loan)
    == total_mb(old unspent, from_rollover_or_loan) - (held_mb - result)

  var mb = 0
  for at, allowance in ledger.allowances {
    if allowance.source is :gift(number) and allowance.expires == last_day {
      held = take_first(edit unspent[number], ledger.left[at])
      mb += held.sum(stretch => if stretch.origin.is_plan { stretch.mb } else { 0 })
    }
  }

  mb
}

// Removes the first `mb` megabytes, and returns them.
fn take_first(edit stretches: List<Stretch>, mb: Mb) -> List<Stretch> {
  claim mb_of(result, from_plan) + mb_of(result, from_rollover_or_loan) == mb
  claim every origin: Origin {
    mb_of(result, origin) + mb_of(stretches, origin) == mb_of(old stretches, origin)
  }

  var taken = List<Stretch>(), rest = List<Stretch>(), wanted = mb
  for at, stretch in stretches {
    invariant mb_of(taken, from_plan) + mb_of(taken, from_rollover_or_loan) == mb - wanted

    // Every megabyte so far is either taken or kept, with its own origin.
    invariant every origin: Origin {
      mb_of(taken, origin) + mb_of(rest, origin) == mb_of(stretches[..at], origin)
    }

    part = min(stretch.mb, wanted)
    wanted -= part
    add(edit taken, Stretch { ..stretch, mb: part })
    add(edit rest, Stretch { ..stretch, mb: stretch.mb - part })
  }

  if wanted > 0 {
    panic("what's held or passed on unspent was drawn from the giver's allowances")
  }

  stretches = rest
  taken
}

// Joins stretches of the same origin, so that gifts that are pooled and passed on stay short.
fn add(edit stretches: List<Stretch>, stretch: Stretch) {
  claim every origin: Origin {
    mb_of(stretches, origin) == mb_of(old stretches, origin) + mb_of([stretch], origin)
  }

  if stretch.mb == 0 { return }
  if stretches.last()?.origin == stretch.origin {
    stretches[stretches.size - 1].mb += stretch.mb
  } else {
    stretches.push(stretch)
  }
}

// The rest of this file defines the terms that the claims use.

spec fn mb_of(stretches: [Stretch], origin: Origin) -> Int {
  claim result >= 0

  stretches.sum(stretch => if stretch.origin == origin { stretch.mb } else { 0 })
}

spec fn total_mb(gifts: [List<Stretch>], origin: Origin) -> Int {
  claim result >= 0

  gifts.sum(stretches => mb_of(stretches, origin))
}

// What the gifts before this point have left unspent of their givers' own data.
pub spec fn unspent_before(
  account: Account,
  spent: [Spent],
  day: Int,
  next: Int,
  origin: Origin,
) -> Int {
  require spent.size == account.gifts.size

  range_list(0, spent.size).sum(number => if (account.gifts[number].day, number) < (day, next) {
    own_unspent(spent[number].parts, origin)
  } else {
    0
  })
}
