// The rollover that a member would leave unused, which can back a gift that they'd be billed for.
import ./accounts { Account }
import ./books { Book }
import ./ledger { Ledger, Need }
import ./proofs/shares
import ./replays { Replay }
import ./runs { Run }
import ./spending { follow_gifts, is_as_recorded }
import ./units { Day, Mb }

// What's spare of one item of a member's rollover.
pub data Lot {
  at: Size,  // Its position in the member's ledger.
  expires: Day,
  mb: Mb,

  // How much of each gift was spent by the day `expires`, which limits what the lot can back. Lots
  // that expire together share one list, since it has a figure for every gift in the account.
  spent_in_time: Frozen<List<Mb>>,
}

// Returns the rollover that `name` leaves unused in `month`, which is a replay of the account. The
// lot that expires soonest is first.
pub fn spare_lots(account: Account, month: Replay, name: Str) -> List<Lot> {
  proved require account.is_valid()
  spec run = Run.as_recorded(account)
  claim if is_as_recorded(month, account) { run.leaves_spare(name, result) }

  ledger = month.ledger(name)
  var lots = List<Lot>()
  for day in 1..account.days + 1 {
    invariant lots.map(lot => Int(lot.at)) == unused_by(ledger.book(), day - 1)
    invariant if is_as_recorded(month, account) {
      every lot in lots { run.describes_lot(name, lot) }
    }

    positions = unused_rollover(ledger, day)
    if positions.is_empty() { continue }

    spent_in_time = Frozen.of(follow_gifts(account, month, through: day).map(spent => spent.mb))
    lots.append(positions.map(at => Lot { at, expires: day, mb: ledger.left[at], spent_in_time }))
  }

  lots
}

// Returns the positions of the rollover whose last day is `day`, and that isn't used up.
fn unused_rollover(ledger: Ledger, day: Day) -> List<Size> {
  claim result.map(at => Int(at)) == unused_on(ledger.book(), day, ledger.allowances.size)
  claim every at in result { ledger.allowances.get(at)?.expires == day }

  var positions = List<Size>()
  for at, allowance in ledger.allowances {
    if allowance.source is :rollover and allowance.expires == day and ledger.left[at] > 0 {
      positions.push(at)
    }
  }

  positions
}

// Backs as much of `short_mb` as it can from `lots`, and returns how much that was. That's what the
// giver would be billed for the gift `number`, which they made on `day`.
pub fn back_gift(
  edit giver: Ledger,
  edit lots: List<Lot>,
  number: Size,
  day: Day,
  short_mb: Mb,
) -> Mb {
  spec before = old lots
  spec shortfall = Shortfall { number, day, mb: short_mb }
  claim lots.size == before.size
  claim result <= short_mb and result == gone_mb(before, lots, lots.size)

  // No lot, together with those before it, backs more than had been spent by its last day.
  claim every at, lot in lots {
    lot.mb == before[at].mb or gone_mb(before, lots, at + 1) <= lot.limit_mb(number)
  }

  // Nothing is left to bill while a lot could have backed more.
  claim result == short_mb or every at, lot in lots {
    lot.mb == 0 or gone_mb(before, lots, at + 1) >= lot.limit_mb(number)
  }

  claim result == shortfall.backed_mb(before, before.size) and lots == shortfall.leaves(before)
  claim giver.book() == shortfall.drawn((old giver).book(), before, before.size)
  claim giver.allowances == old giver.allowances
  claim every other: Need {
    added = if other.purpose == :gift(number) and other.day == day { result } else { 0 }
    giver.covered(other) == (old giver).covered(other) + added
      and giver.billed(other) == (old giver).billed(other)
      and ((old giver).has_data_for(other) or not giver.has_data_for(other))
  }

  var backed_mb: Mb = 0
  for done in 0..lots.size {
    invariant backed_mb == shortfall.backed_mb(before, done)
    invariant lots.size == before.size and every at, lot in lots {
      lot == if at < done { shortfall.leaves(before)[at] } else { before[at] }
    }

    invariant giver.book() == shortfall.drawn((old giver).book(), before, done)

    edit lot = lots[done]
    in_time_mb = min(short_mb, lot.spent_in_time.value[number])
    mb = min(lot.mb, in_time_mb - backed_mb)
    if mb <= 0 { continue }

    // This part of the gift was spent by the lot's last day, so it needn't last any longer.
    giver.draw_rollover(lot.at, Need { purpose: :gift(number), day, until: lot.expires }, mb)
    lot.mb -= mb
    backed_mb += mb
  }

  proof shares.lots_lose_their_shares(shortfall, before, before.size)
  backed_mb
}

// The rest of this file defines the terms that the claims use.

// How much of the gift `number` was spent by the lot's last day.
pub spec fn Lot.limit_mb(self, number: Int) -> Int { @spent_in_time.value.get(number) else 0 }

// What a giver would be billed for the gift `number`, which they made on `day`.
pub spec data Shortfall { number: Size, day: Day, mb: Mb }

// How much of it the first `count` lots back.
pub spec fn Shortfall.backed_mb(self, lots: [Lot], count: Int) -> Int {
  require 0 <= count <= lots.size
  claim 0 <= result <= @mb

  if count == 0 { return 0 }
  lot = lots[count - 1]
  earlier = @backed_mb(lots, count - 1)
  max(earlier, min(earlier + lot.mb, min(@mb, lot.limit_mb(@number))))
}

pub spec fn Shortfall.share(self, lots: [Lot], at: Int) -> Mb {
  require 0 <= at < lots.size
  claim result <= lots[at].mb

  @backed_mb(lots, at + 1) - @backed_mb(lots, at)
}

// What's then spare for later gifts.
pub spec fn Shortfall.leaves(self, lots: [Lot]) -> [Lot] {
  range_list(0, lots.size).map(at => Lot { ..lots[at], mb: lots[at].mb - @share(lots, at) })
}

// The giver's book, with an entry for each of the first `count` lots that has a share.
pub spec fn Shortfall.drawn(self, book: Book, lots: [Lot], count: Int) -> Book {
  require 0 <= count <= lots.size
  claim result.allowances == book.allowances

  if count == 0 { return book }
  earlier = @drawn(book, lots, count - 1)
  lot = lots[count - 1]
  mb = @share(lots, count - 1)
  if mb == 0 { return earlier }

  // The code panics if the lot can't give its share, so no ledger equals such a Book.
  if lot.expires < @day or not earlier.has_rollover(lot.at, mb) { return earlier }
  earlier.with_entry(Need { purpose: :gift(@number), day: @day, until: lot.expires }, lot.at, mb)
}

// How much is gone from the first `count` lots.
pub spec fn gone_mb(before: [Lot], after: [Lot], count: Int) -> Int {
  require 0 <= count <= before.size and after.size == before.size

  range_list(0, count).sum(at => before[at].mb - after[at].mb)
}

// The positions of the unused rollover that expires by `day`, with the soonest to expire first.
pub spec fn unused_by(book: Book, day: Int) -> [Int] {
  if day <= 0 { return [] }
  unused_by(book, day - 1) + unused_on(book, day, book.allowances.size)
}

// The same for just that day, among the first `count` allowances.
pub spec fn unused_on(book: Book, day: Int, count: Int) -> [Int] {
  require 0 <= count <= book.allowances.size

  if count == 0 { return [] }
  at = count - 1
  allowance = book.allowances[at]
  earlier = unused_on(book, day, at)
  if allowance.source is not :rollover or allowance.expires != day or book.left[at] == 0 {
    return earlier
  }

  earlier + [at]
}
