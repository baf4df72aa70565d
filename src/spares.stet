// The rollover that a member would leave unused, which can back a gift that they'd be billed for.
import ./books { Book }
import ./ledger { Ledger }
import ./units { Day, Mb }

// What's spare of the rollover at position `at` in its member's ledger.
pub data Lot { at: Size, expires: Day, mb: Mb }

// Returns what's unused of the rollover whose last day is `day`.
pub fn lots_expiring(ledger: Ledger, day: Day) -> List<Lot> {
  claim result == unused_on(ledger.book(), day, ledger.allowances.size)

  var lots = List<Lot>()
  for at, allowance in ledger.allowances {
    invariant lots == unused_on(ledger.book(), day, at)

    if allowance.source is :rollover and allowance.expires == day and ledger.left[at] > 0 {
      lots.push(Lot { at, expires: day, mb: ledger.left[at] })
    }
  }

  lots
}

// The rest of this file defines the terms that the claims use.

// What's left of each rollover that expires by `day`, with the one that expires soonest first.
pub spec fn unused_by(book: Book, day: Int) -> [Lot] {
  if day <= 0 { return [] }
  unused_by(book, day - 1) + unused_on(book, day, book.allowances.size)
}

// The same for just that day, among the first `count` allowances.
pub spec fn unused_on(book: Book, day: Int, count: Int) -> [Lot] {
  require 0 <= count <= book.allowances.size

  if count == 0 { return [] }
  at = count - 1
  allowance = book.allowances[at]
  earlier = unused_on(book, day, at)
  if allowance.source is not :rollover or allowance.expires != day or book.left[at] == 0 {
    return earlier
  }

  earlier + [Lot { at: Size.of(at) else 0, expires: allowance.expires, mb: book.left[at] }]
}
