// Why following the gifts backward finds what's unspent, and never counts what somebody used.
import ../books { Book }
import ../ledger { Need, Source }
import ../replays { Backing, withdrawn_from }
import ../runs { Run }
import ../spending { Part, unspent_from, unspent_part }
import ../units { Mb }
import ./grants

pub spec fn is_recorded(run: Run) -> Bool {
  every number, gift in run.account.gifts {
    run.spent[number].mb == gift.mb and run.cut_mb(number) == 0
  }
}

pub spec fn taken_from(parts: [Part], source: Source) -> Int {
  parts.sum(part => if part.source == source { part.mb } else { 0 })
}

pub spec fn has_known_allowances(book: Book) -> Bool {
  every entry in book.entries {
    if entry.allowance is some(at) { at < book.allowances.size }
  }
}

// A draw's parts are what's gone from the allowances.
pub proof fn draw_takes_parts(book: Book, need: Need, mb: Mb, source: Source) {
  decreases mb

  spec parts = book.parts(need, mb)
  spec drawn = book.draw(need, mb)
  claim parts.sum(part => part.mb) == mb - drawn.short_mb
  claim taken_from(parts, source) == book.left_mb(source) - drawn.book.left_mb(source)
  claim every part in parts {
    part.unspent_mb == 0 and any allowance in book.allowances { allowance.source == part.source }
  }

  if mb > 0 and book.first_among(need, book.allowances.size) is some(at) {
    part = min(mb, book.left[at])
    entry_takes_part(book, need, at, part, source)
    draw_takes_parts(book.with_entry(need, at, part), need, mb - part, source)
  }
}

proof fn entry_takes_part(book: Book, need: Need, at: Int, mb: Mb, source: Source) {
  require 0 <= at < book.left.size and mb <= book.left[at]
  claim book.with_entry(need, at, mb).left_mb(source)
    == book.left_mb(source) - if book.allowances[at].source == source { mb } else { 0 }
}

pub proof fn unspent_was_taken(parts: [Part], source: Source, spent_mb: Int) {
  claim 0 <= unspent_from(parts, source, spent_mb) <= taken_from(parts, source)
}

// A gift is drawn only from earlier gifts to its giver.
pub proof fn draws_on_earlier_gifts(run: Run, number: Int) {
  require 0 <= number < run.account.gifts.size

  spec gift = run.account.gifts[number]
  claim every part in run.gift_parts(number) {
    if part.source is :gift(earlier) {
      run.is_made(earlier, gift.day, number) and run.account.gifts[earlier].to == gift.from
    }
  }

  grants.has_only_recorded_allowances(run, gift.from, gift.day, number)
  draw_takes_parts(run.book(gift.from, gift.day, number), run.gift_need(number), gift.mb, :loan)
}

// Whatever will turn out to be unspent of a gift is still in its recipient's hands.
pub proof fn unspent_is_left(run: Run, number: Size, day: Int, next: Int) {
  require is_recorded(run) and run.has_point(day, next) and run.is_made(number, day, next)
  require day <= run.account.today or next == 0
  decreases (run.account.today + 1 - day, run.account.gifts.size - next)

  spec name = run.account.gifts[number].to
  claim 0 <= run.unspent_mb(number, day, next) <= run.book(name, day, next).left_mb(:gift(number))

  account = run.account
  if day > account.today { return }
  book = run.book(name, day, next)
  if next == account.gifts.size {
    unspent_is_left(run, number, day + 1, 0)
    need = Need { purpose: :usage, day, until: day }
    draw_takes_parts(book, need, account.members[name].usage[day - 1], :gift(number))
  } else {
    unspent_is_left(run, number, day, next + 1)
    gift = account.gifts[next]
    if gift.day == day {
      draws_on_earlier_gifts(run, next)
      unspent_was_taken(run.gift_parts(next), :gift(number), run.spent_mb(next))
      if gift.from == name {
        draw_takes_parts(book, run.gift_need(next), gift.mb, :gift(number))
      }
    }
  }
}

// The cut can be read from the backings of the earlier gifts.
pub proof fn cut_is_as_replayed(run: Run, number: Int, count: Int, backings: [Backing]) {
  require 0 <= number < run.account.gifts.size and 0 <= count <= run.spent[number].parts.size
  require backings.size == run.account.gifts.size
  require every earlier, backing in backings {
    if run.is_made(earlier, run.account.gifts[number].day, number) {
      backing.withdrawn_mb == run.withdrawn_mb(earlier)
    }
  }

  decreases count
  claim run.cut_among(number, count) == run.spent[number].parts[..count].sum(
    part => part.loses(withdrawn_from(part.source, backings))
  )

  if count > 0 { cut_is_as_replayed(run, number, count - 1, backings) }
}
