// Follows each gift through any further gifts, to find how much of it somebody has used.
import ./accounts { Account }
import ./ledger { Ledger, Source }
import ./units { Mb }

// How much of a gift is spent with no switch, and what the gift was drawn from, in order.
pub data Spent { mb: Mb, parts: List<Part> = [] }

// What a gift drew from one of its giver's allowances.
pub data Part {
  source: Source,
  mb: Mb,
  unspent_mb: Mb = 0,

  // If the source is an earlier gift, this much of it is withdrawn before any of this part is.
  // That's what its recipient still holds, and the unspent parts of it in their later gifts.
  cushion_mb: Mb = 0,
}

// `ledgers` are those of the account with no switch.
pub fn follow_gifts(account: Account, ledgers: Map<Text, Ledger>) -> List<Spent> {
  var unspent = still_held(account, ledgers)
  drawn = parts_of_gifts(account, ledgers)
  var spent = List.filled(account.gifts.size, Spent { mb: 0 })

  // Data only goes into later gifts, so going backward, a gift's unspent total is complete by the
  // time that it's reached.
  for day in reverse 1..account.today + 1 {
    for number, gift in reverse account.gifts {
      if gift.day != day { continue }
      spent[number] = spend_in_order(drawn[number], gift.mb - unspent[number], unspent)
      add_unspent(edit unspent, spent[number].parts)
    }
  }

  spent
}

// Returns how much of each gift its recipient has neither used nor passed on.
fn still_held(account: Account, ledgers: Map<Text, Ledger>) -> List<Mb> {
  var held = List<Mb>.filled(account.gifts.size, 0)
  for _, ledger in ledgers {
    for at, allowance in ledger.allowances {
      if allowance.source is :gift(number) { held[number] = ledger.left[at] }
    }
  }

  held
}

fn parts_of_gifts(account: Account, ledgers: Map<Text, Ledger>) -> List<List<Part>> {
  var parts = List<List<Part>>.filled(account.gifts.size, [])
  for _, ledger in ledgers {
    for entry in ledger.entries {
      if entry.need.purpose is :gift(number) and entry.allowance is some(at) {
        parts[number].push(Part { source: ledger.allowances[at].source, mb: entry.mb })
      }
    }
  }

  parts
}

// A gift's parts count as spent in the order in which they were drawn.
fn spend_in_order(drawn: [Part], mb: Mb, unspent: [Mb]) -> Spent {
  var parts = List<Part>(), rest = mb
  for part in drawn {
    spent_mb = min(part.mb, rest)
    rest -= spent_mb
    cushion_mb = if part.source is :gift(earlier) { unspent[earlier] } else { 0 }
    parts.push(Part { ..part, unspent_mb: part.mb - spent_mb, cushion_mb })
  }

  Spent { mb, parts }
}

fn add_unspent(edit unspent: List<Mb>, parts: [Part]) {
  for part in parts {
    if part.source is :gift(earlier) { unspent[earlier] += part.unspent_mb }
  }
}

// The rest of this file defines the terms that the claims use.

// What this part loses when `withdrawn_mb` is withdrawn from the gift that it came from.
internal spec fn Part.loses(self, withdrawn_mb: Int) -> Int {
  min(max(withdrawn_mb - @cushion_mb, 0), @unspent_mb)
}

// What's unspent of the part at `at`, if the gift's first `spent_mb` megabytes are spent.
pub spec fn unspent_part(parts: [Part], at: Int, spent_mb: Int) -> Int {
  require 0 <= at < parts.size

  min(max(parts[..at + 1].sum(part => part.mb) - spent_mb, 0), parts[at].mb)
}

// The same, for all that came from one source.
pub spec fn unspent_from(parts: [Part], source: Source, spent_mb: Int) -> Int {
  range_list(0, parts.size)
    .sum(at => if parts[at].source == source { unspent_part(parts, at, spent_mb) } else { 0 })
}
