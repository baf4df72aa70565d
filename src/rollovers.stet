// Finds how much of the gifts that each member still holds can roll over. Only a plan's data can,
// so this traces it through the gifts. Otherwise rollover that's given away would roll over again.
import ./accounts { Account }
import ./ledger { Ledger }
import ./replays { Replay }
import ./spending { Part, follow_gifts }
import ./units { Day, Mb }

// Some of a gift's megabytes in a row, which all began in a plan, or all in rollover and loans.
data Stretch { mb: Mb, is_from_plan: Bool }

// Returns how much gift data each member rolls over. `month` is a replay through the last day.
pub fn gift_rollover(account: Account, month: Replay) -> Map<Text, Int> {
  var unspent = trace_unspent(account, month)
  var by_name = Map<Text, Int>()
  for name, ledger in month.ledgers {
    by_name[name] = roll_over(edit unspent, ledger, account.days)
  }

  by_name
}

// Returns what's unspent of each gift and wasn't passed on, in the order in which it was drawn.
fn trace_unspent(account: Account, month: Replay) -> List<List<Stretch>> {
  spent = follow_gifts(account, month)
  var unspent = List<List<Stretch>>.filled(account.gifts.size, [])
  for day in 1..account.today + 1 {
    for number, gift in account.gifts {
      if gift.day == day { pass_on(edit unspent, number, spent[number].parts) }
    }
  }

  unspent
}

// Gives the gift `number` what's unspent of each of its parts.
fn pass_on(edit unspent: List<List<Stretch>>, number: Size, parts: [Part]) {
  for part in parts {
    if part.source is :gift(earlier) {
      for stretch in take_first(edit unspent[earlier], part.unspent_mb) {
        add(edit unspent[number], stretch)
      }
    } else {
      is_from_plan = part.source is :old_plan | :new_plan
      add(edit unspent[number], Stretch { mb: part.unspent_mb, is_from_plan })
    }
  }
}

// Takes what's left of the ledger's gifts that last through `last_day`, and returns how much of it
// came from a plan.
fn roll_over(edit unspent: List<List<Stretch>>, ledger: Ledger, last_day: Day) -> Int {
  var mb = 0
  for at, allowance in ledger.allowances {
    if allowance.source is :gift(number) and allowance.expires == last_day {
      held = take_first(edit unspent[number], ledger.left[at])
      mb += held.sum(stretch => if stretch.is_from_plan { stretch.mb } else { 0 })
    }
  }

  mb
}

// Removes the first `mb` megabytes, and returns them.
fn take_first(edit stretches: List<Stretch>, mb: Mb) -> List<Stretch> {
  var taken = List<Stretch>(), rest = List<Stretch>(), wanted = mb
  for stretch in stretches {
    part = min(stretch.mb, wanted)
    wanted -= part
    add(edit taken, Stretch { ..stretch, mb: part })
    add(edit rest, Stretch { ..stretch, mb: stretch.mb - part })
  }

  if wanted > 0 {
    panic("what's held or passed on unspent was drawn from the giver's allowances")
  }

  stretches = rest
  taken
}

// Joins stretches of the same kind, so that gifts that are pooled and passed on stay short.
fn add(edit stretches: List<Stretch>, stretch: Stretch) {
  if stretch.mb == 0 { return }
  if stretches.last()?.is_from_plan == stretch.is_from_plan {
    stretches[stretches.size - 1].mb += stretch.mb
  } else {
    stretches.push(stretch)
  }
}
