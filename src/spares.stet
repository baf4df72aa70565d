// The rollover that a member would leave unused, which can back a gift that they'd be billed for.
import ./books { Book }
import ./ledger { Ledger, Need }
import ./spending { Spending }
import ./units { Day, Mb }

// What's spare of the rollover at position `at` in its member's ledger.
pub data Lot { at: Size, expires: Day, mb: Mb }

// Returns what's unused of the rollover whose last day is `day`.
pub fn lots_expiring(ledger: Ledger, day: Day) -> List<Lot> {
  claim result == unused_on(ledger.book(), day, ledger.allowances.size)

  var lots = List<Lot>()
  for at, allowance in ledger.allowances {
    if allowance.source is :rollover and allowance.expires == day and ledger.left[at] > 0 {
      lots.push(Lot { at, expires: day, mb: ledger.left[at] })
    }
  }

  lots
}

// Backs as much of `short_mb` as it can from `lots`, and returns how much that was. That's what the
// giver would be billed for the gift `number`, which they made on `day`.
pub fn back_gift(
  edit giver: Ledger,
  edit lots: List<Lot>,
  number: Size,
  day: Day,
  short_mb: Mb,
  spent: Spending,
) -> Mb {
  spec before = old lots
  spec shortfall = Shortfall { number, day, mb: short_mb, spent }
  spec need = Need { purpose: :gift(number), day, until: day }
  claim lots.size == before.size
  claim result <= short_mb and result == given_mb(before, lots, lots.size)

  // No lot, together with those before it, backs more than had been spent by its last day.
  claim every at, lot in lots {
    lot.mb == before[at].mb or given_mb(before, lots, at + 1) <= spent.mb_by(number, lot.expires)
  }

  // Nothing is left to bill while a lot could have backed more.
  claim result == short_mb or every at, lot in lots {
    lot.mb == 0 or given_mb(before, lots, at + 1) >= spent.mb_by(number, lot.expires)
  }

  claim result == shortfall.backed_mb(before, before.size) and lots == shortfall.leaves(before)
  claim giver.book() == shortfall.drawn((old giver).book(), before, before.size)
  claim giver.allowances == old giver.allowances
  claim every other: Need {
    giver.covered(other)
        == (old giver).covered(other) + (if other.is_like(need) { result } else { 0 })
      and giver.billed(other) == (old giver).billed(other)
      and ((old giver).has_data_for(other) or not giver.has_data_for(other))
  }

  var backed_mb: Mb = 0
  for done in 0..lots.size {
    invariant backed_mb == shortfall.backed_mb(before, done)
    invariant lots.size == before.size and every at, lot in lots {
      lot == if at < done { shortfall.leaves(before)[at] } else { before[at] }
    }

    invariant giver.book() == shortfall.drawn((old giver).book(), before, done)

    edit lot = lots[done]
    in_time_mb = min(short_mb, spent.by_day[lot.expires - 1][number])
    mb = min(lot.mb, in_time_mb - backed_mb)
    if mb <= 0 { continue }

    // This part of the gift was spent by the lot's last day, so it needn't last any longer.
    giver.draw_rollover(lot.at, Need { purpose: :gift(number), day, until: lot.expires }, mb)
    lot.mb -= mb
    backed_mb += mb
  }

  proof adds_up(shortfall, before, before.size)
  backed_mb
}

// The rest of this file defines the terms that the claims use.

// What a giver would be billed for the gift `number`, which they made on `day`.
pub spec data Shortfall { number: Size, day: Day, mb: Mb, spent: Spending }

// How much of it the first `count` lots back.
pub spec fn Shortfall.backed_mb(self, lots: [Lot], count: Int) -> Int {
  require 0 <= count <= lots.size
  claim 0 <= result <= @mb

  if count == 0 { return 0 }
  lot = lots[count - 1]
  earlier = @backed_mb(lots, count - 1)
  max(earlier, min(earlier + lot.mb, min(@mb, @spent.mb_by(@number, lot.expires))))
}

pub spec fn Shortfall.share(self, lots: [Lot], at: Int) -> Mb {
  require 0 <= at < lots.size
  claim result <= lots[at].mb

  @backed_mb(lots, at + 1) - @backed_mb(lots, at)
}

// What's then spare for later gifts.
pub spec fn Shortfall.leaves(self, lots: [Lot]) -> [Lot] {
  range_list(0, lots.size).map(at => Lot { ..lots[at], mb: lots[at].mb - @share(lots, at) })
}

// The giver's book, with an entry for each of the first `count` lots that has a share.
pub spec fn Shortfall.drawn(self, book: Book, lots: [Lot], count: Int) -> Book {
  require 0 <= count <= lots.size
  claim result.allowances == book.allowances

  if count == 0 { return book }
  earlier = @drawn(book, lots, count - 1)
  lot = lots[count - 1]
  mb = @share(lots, count - 1)
  if mb == 0 { return earlier }

  // The code panics if the lot can't give its share, so no ledger equals such a Book.
  if lot.expires < @day or not earlier.has_rollover(lot.at, mb) { return earlier }
  earlier.with_entry(Need { purpose: :gift(@number), day: @day, until: lot.expires }, lot.at, mb)
}

// How much is gone from the first `count` lots.
pub spec fn given_mb(before: [Lot], after: [Lot], count: Int) -> Int {
  require 0 <= count <= before.size and after.size == before.size

  range_list(0, count).sum(at => before[at].mb - after[at].mb)
}

proof fn adds_up(shortfall: Shortfall, lots: [Lot], count: Int) {
  require 0 <= count <= lots.size
  decreases count
  claim every done in 0..count + 1 {
    given_mb(lots, shortfall.leaves(lots), done) == shortfall.backed_mb(lots, done)
      and shortfall.backed_mb(lots, done) <= shortfall.backed_mb(lots, count)
  }

  if count > 0 { adds_up(shortfall, lots, count - 1) }
}

// What's left of each rollover that expires by `day`, with the one that expires soonest first.
pub spec fn unused_by(book: Book, day: Int) -> [Lot] {
  if day <= 0 { return [] }
  unused_by(book, day - 1) + unused_on(book, day, book.allowances.size)
}

// The same for just that day, among the first `count` allowances.
pub spec fn unused_on(book: Book, day: Int, count: Int) -> [Lot] {
  require 0 <= count <= book.allowances.size

  if count == 0 { return [] }
  at = count - 1
  allowance = book.allowances[at]
  earlier = unused_on(book, day, at)
  if allowance.source is not :rollover or allowance.expires != day or book.left[at] == 0 {
    return earlier
  }

  earlier + [Lot { at: Size.of(at) else 0, expires: allowance.expires, mb: book.left[at] }]
}
