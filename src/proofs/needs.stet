// Why a member pays only for what the account records, and only when they have no data for it.
import ../books { Book }
import ../ledger { Need }
import ../runs { Run, opening_book, own_allowances }
import ../spares { Lot, Shortfall }
import ../units { Mb }

pub proof fn has_only_recorded_needs(run: Run, name: Str, day: Int, next: Int) {
  require run.account.members.has(name) and run.has_point(day, next)
  decreases (day, next)

  spec book = run.book(name, day, next)
  claim book.repaid_mb() == run.account.members[name].owed_mb
  claim every entry in book.entries {
    run.account.records(name, entry.need, book.source_of(entry))
      and run.is_past(entry.need, day, next)
  }

  claim book.bills_only_without_data()

  account = run.account
  if next > 0 {
    number = next - 1
    has_only_recorded_needs(run, name, day, number)
    mb = account.gifts[number].mb - run.cut_mb(number)
    draw_adds_entries(run.book(name, day, number), run.gift_need(number), mb)
    lots = run.spare_left(day, number)
    spare_adds_entries(run.shortfall(number), run.gift_draw(number).book, lots, lots.size)
  } else if day > 1 {
    has_only_recorded_needs(run, name, day - 1, account.gifts.size)
    draw_adds_entries(
      run.book(name, day - 1, account.gifts.size),
      Need { purpose: :usage, day: day - 1, until: day - 1 },
      account.members[name].usage[day - 2],
    )
  } else {
    draw_adds_entries(
      Book.unused(own_allowances(account, name, run.change)),
      Need { purpose: :repayment, day: 1, until: account.days },
      account.members[name].owed_mb,
    )
  }
}

// A draw adds entries for its own need, and no bills. It stops short only if no data is left.
proof fn draw_adds_entries(book: Book, need: Need, mb: Mb) {
  decreases mb

  spec drawn = book.draw(need, mb)
  claim every entry in drawn.book.entries {
    book.entries.has(entry) or (entry.need == need and entry.allowance is not none)
  }

  claim drawn.book.repaid_mb()
    == book.repaid_mb() + if need.purpose is :repayment { mb - drawn.short_mb } else { 0 }
  claim every at, left in drawn.book.left { left <= book.left[at] }
  claim drawn.short_mb == 0
    or every at in 0..book.allowances.size { not drawn.book.can_give(at, need) }

  if mb > 0 and book.first_among(need, book.allowances.size) is some(at) {
    part = min(mb, book.left[at])
    draw_adds_entries(book.with_entry(need, at, part), need, mb - part)
  }
}

// Spare rollover adds entries for its own gift, and no bills.
proof fn spare_adds_entries(shortfall: Shortfall, book: Book, lots: [Lot], count: Int) {
  require 0 <= count <= lots.size
  decreases count

  spec drawn = shortfall.drawn(book, lots, count)
  claim every entry in drawn.entries {
    book.entries.has(entry)
      or (entry.need.purpose == :gift(shortfall.number)
        and entry.need.day == shortfall.day
        and drawn.source_of(entry) == :rollover)
  }

  claim drawn.repaid_mb() == book.repaid_mb()
  claim every at, left in drawn.left { left <= book.left[at] }

  if count > 0 { spare_adds_entries(shortfall, book, lots, count - 1) }
}
