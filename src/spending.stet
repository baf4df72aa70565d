// Follows each gift through any further gifts, to find how much of it somebody has used.
import ./accounts { Account }
import ./books { Book, origin_of }
import ./ledger { Ledger, Origin, Source }
import ./proofs/chains
import ./proofs/grants
import ./replays { Replay }
import ./runs { Run }
import ./units { Day, Mb }

// How much of a gift is spent, and what the gift was drawn from, in order.
pub data Spent { mb: Mb, parts: List<Part> = [] }

// What a gift drew from one of its giver's allowances. `spend_in_order` fills in the last two
// fields.
pub data Part {
  source: Source,
  mb: Mb,
  unspent_mb: Mb = 0,

  // If the source is an earlier gift, this much of it is withdrawn before any of this part is.
  // That's what its recipient still holds, and the unspent parts of it in their later gifts.
  cushion_mb: Mb = 0,
}

// `month` is a replay of the account. What's withdrawn from a gift is neither spent nor unspent.
// With `through`, the usage after that day spends nothing.
pub fn follow_gifts(account: Account, month: Replay, through: Day? = none) -> List<Spent> {
  proved require account.is_valid()
  spec run = Run.as_recorded(account)
  claim if is_as_recorded(month, account) { run.spends_gifts(result, through) }
  claim result.size == account.gifts.size
  claim every origin: Origin {
    result.sum(each => own_unspent(each.parts, origin)) <= month.drawn_for_gifts(origin)
  }

  var unspent = still_held(account, month, through)
  drawn = parts_of_gifts(account, month)
  var spent = List.filled(account.gifts.size, Spent { mb: 0 })

  // Data only goes into later gifts, so going backward, a gift's unspent total is complete by the
  // time that it's reached.
  for day in reverse 1..account.today + 1 {
    invariant if is_as_recorded(month, account) {
      is_followed(run, through, day, 0, spent, unspent)
    }

    invariant is_within(spent, drawn)

    for number, gift in reverse account.gifts {
      invariant if is_as_recorded(month, account) {
        is_followed(run, through, day, number, spent, unspent)
      }

      invariant is_within(spent, drawn)

      if gift.day != day { continue }
      kept_mb = gift.mb - month.backings[number].withdrawn_mb
      spent[number] = spend_in_order(drawn[number], kept_mb - unspent[number], unspent)
      prove if is_as_recorded(month, account) { run.spends_gift(number, spent[number], through) }
      add_unspent(edit unspent, spent[number].parts)
    }
  }

  spent
}

// Returns how much of each gift its recipient has neither passed on nor used, or used by `through`.
fn still_held(account: Account, month: Replay, through: Day?) -> List<Mb> {
  proved require account.is_valid()
  spec run = Run.as_recorded(account)
  claim result.size == account.gifts.size
  claim if is_as_recorded(month, account) {
    every number, gift in account.gifts {
      result[number] == run.final_book(gift.to).unused_mb(:gift(number), through)
    }
  }

  var held = List<Mb>.filled(account.gifts.size, 0)
  for name, ledger in month.ledgers {
    invariant if is_as_recorded(month, account) {
      every number, gift in account.gifts {
        held[number]
          == if _rest.has(gift.to) {
            0
          } else {
            run.final_book(gift.to).unused_mb(:gift(number), through)
          }
      }
    }

    prove if is_as_recorded(month, account) {
      every number, gift in account.gifts {
        gift.to == name or ledger.book().unused_mb(:gift(number), through) == 0
      }
    } by {
      grants.has_only_recorded_allowances(run, name, account.today + 1, 0)
    }

    add_held(edit held, ledger)
    if through is some(day) { add_used_after(edit held, ledger, day) }
  }

  held
}

fn add_held(edit held: List<Mb>, ledger: Ledger) {
  claim held.size == (old held).size
  claim every number, mb in held {
    mb == (old held)[number] + ledger.book().left_mb(:gift(number))
  }

  for at, allowance in ledger.allowances {
    if allowance.source is :gift(number) { held[number] += ledger.left[at] }
  }
}

fn add_used_after(edit held: List<Mb>, ledger: Ledger, day: Day) {
  claim held.size == (old held).size
  claim every number, mb in held {
    mb == (old held)[number] + ledger.book().used_after(:gift(number), day)
  }

  for entry in ledger.entries {
    if entry.need.purpose is not :usage or entry.need.day <= day { continue }
    if entry.allowance is some(at) and ledger.allowances[at].source is :gift(number) {
      held[number] += entry.mb
    }
  }
}

// Returns what each gift was drawn from, in order.
fn parts_of_gifts(account: Account, month: Replay) -> List<List<Part>> {
  proved require account.is_valid()
  spec run = Run.as_recorded(account)
  claim result.size == account.gifts.size
  claim if is_as_recorded(month, account) {
    every number, parts in result { parts == run.gift_parts(number) }
  }

  claim every origin: Origin {
    result.sum(each => own_mb(each, origin)) == month.drawn_for_gifts(origin)
  }

  var parts = List<List<Part>>.filled(account.gifts.size, [])
  for name, ledger in month.ledgers {
    invariant parts.size == account.gifts.size
    invariant every origin: Origin {
      parts.sum(each => own_mb(each, origin))
        == month.ledgers.values()[..month.ledgers.size - _rest.size()]
          .sum(each => each.book().drawn_for_gifts(origin))
    }

    invariant if is_as_recorded(month, account) {
      every number, gift in account.gifts {
        if _rest.has(gift.from) {
          parts[number].size == 0
        } else {
          parts[number] == run.gift_parts(number)
        }
      }
    }

    prove every number, gift in account.gifts {
      if is_as_recorded(month, account) {
        if gift.from == name {
          ledger.book().parts_of(number) == run.gift_parts(number)
        } else {
          ledger.book().parts_of(number).size == 0
        }
      }
    } by {
      chains.records_parts(run, name, number, account.today + 1, 0)
    }

    add_parts(edit parts, ledger)
  }

  parts
}

fn add_parts(edit parts: List<List<Part>>, ledger: Ledger) {
  claim parts.size == (old parts).size
  claim every number, each in parts { each == (old parts)[number] + ledger.book().parts_of(number) }
  claim every origin: Origin {
    parts.sum(each => own_mb(each, origin))
      == (old parts).sum(each => own_mb(each, origin)) + ledger.book().drawn_for_gifts(origin)
  }

  for done, entry in ledger.entries {
    invariant every origin: Origin {
      parts.sum(each => own_mb(each, origin))
        == (old parts).sum(each => own_mb(each, origin))
          + Book { ..ledger.book(), entries: ledger.entries[..done] }.drawn_for_gifts(origin)
    }

    if entry.need.purpose is :gift(number) and entry.allowance is some(at) {
      parts[number].push(Part { source: ledger.allowances[at].source, mb: entry.mb })
    }
  }
}

// A gift's parts count as spent in the order in which they were drawn.
fn spend_in_order(drawn: [Part], mb: Mb, unspent: [Mb]) -> Spent {
  claim result.mb == mb and result.parts.size == drawn.size
  claim every at, part in result.parts { part.is_divided(drawn, at, mb, unspent) }
  claim every origin: Origin { own_unspent(result.parts, origin) <= own_mb(drawn, origin) }

  var parts = List<Part>(), rest = mb
  for done, part in drawn {
    invariant rest == max(mb - drawn[..done].sum(each => each.mb), 0)

    spent_mb = min(part.mb, rest)
    rest -= spent_mb
    cushion_mb = if part.source is :gift(earlier) { unspent[earlier] } else { 0 }
    parts.push(Part { ..part, unspent_mb: part.mb - spent_mb, cushion_mb })
  }

  Spent { mb, parts }
}

// What's unspent of a part is unspent in the gift that it came from too.
fn add_unspent(edit unspent: List<Mb>, parts: [Part]) {
  claim unspent.size == (old unspent).size
  claim every number, mb in unspent {
    mb == (old unspent)[number] + recorded_unspent(parts, :gift(number))
  }

  for part in parts {
    if part.source is :gift(earlier) { unspent[earlier] += part.unspent_mb }
  }
}

// The rest of this file defines the terms that the claims use.

// What this part loses when `withdrawn_mb` is withdrawn from the gift that it came from.
internal spec fn Part.loses(self, withdrawn_mb: Int) -> Int {
  min(max(withdrawn_mb - @cushion_mb, 0), @unspent_mb)
}

// What's unspent of the part at `at`, if the gift's first `spent_mb` megabytes are spent.
pub spec fn unspent_part(parts: [Part], at: Int, spent_mb: Int) -> Int {
  require 0 <= at < parts.size

  min(max(parts[..at + 1].sum(part => part.mb) - spent_mb, 0), parts[at].mb)
}

// The same, for all that came from one source.
pub spec fn unspent_from(parts: [Part], source: Source, spent_mb: Int) -> Int {
  claim result >= 0

  range_list(0, parts.size)
    .sum(at => if parts[at].source == source { unspent_part(parts, at, spent_mb) } else { 0 })
}

// All that the parts themselves record as unspent from one source.
pub spec fn recorded_unspent(parts: [Part], source: Source) -> Int {
  parts.sum(part => if part.source == source { part.unspent_mb } else { 0 })
}

// What the parts drew from their giver's own allowances of this origin.
spec fn own_mb(parts: [Part], origin: Origin) -> Int {
  parts.sum(part => if origin_of(part.source) == origin { part.mb } else { 0 })
}

// What's unspent of that.
pub spec fn own_unspent(parts: [Part], origin: Origin) -> Int {
  parts.sum(part => if origin_of(part.source) == origin { part.unspent_mb } else { 0 })
}

// No gift has more of its giver's own data unspent than it drew.
spec fn is_within(spent: [Spent], drawn: [List<Part>]) -> Bool {
  spent.size == drawn.size and every number, each in spent {
    every origin: Origin {
      own_unspent(each.parts, origin) <= own_mb(drawn[number], origin)
    }
  }
}

// This is the part that was drawn at `at`, with its unspent share and its cushion filled in.
spec fn Part.is_divided(self, drawn: [Part], at: Int, spent_mb: Int, unspent: [Mb]) -> Bool {
  0 <= at < drawn.size
    and @source == drawn[at].source
    and @mb == drawn[at].mb
    and @unspent_mb == unspent_part(drawn, at, spent_mb)
    and if @source is :gift(earlier) {
      unspent.get(earlier) == @cushion_mb
    } else {
      @cushion_mb == 0
    }
}

pub spec fn is_as_recorded(month: Replay, account: Account) -> Bool {
  account.is_valid() and month.follows(Run.as_recorded(account), account.today + 1, 0)
}

// The gifts from this point on have been followed.
spec fn is_followed(
  run: Run,
  through: Day?,
  day: Int,
  next: Int,
  spent: [Spent],
  unspent: [Mb],
) -> Bool {
  run.has_point(day, next)
    and spent.size == run.account.gifts.size
    and unspent.size == spent.size
    and (every number, mb in unspent { mb == run.unspent_mb(number, day, next, through) })
    and every number, each in spent {
      run.is_made(number, day, next) or run.spends_gift(number, each, through)
    }
}
