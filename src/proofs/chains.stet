// Why following the gifts backward finds what's unspent, and never counts what somebody used.
import ../books { Book, parts_among }
import ../ledger { Allowance, Entry, Need, Source }
import ../replays { Backing, withdrawn_from }
import ../runs { Run, fits_gift, own_allowances }
import ../spending { Part, Spent, recorded_unspent, unspent_from, unspent_part }
import ../units { Mb }
import ./grants

// Nobody switches, and every gift arrives whole, as in `Run.as_recorded`.
pub spec fn is_recorded(run: Run) -> Bool {
  run.change is none and every number, gift in run.account.gifts {
    run.baseline.spent[number].mb == gift.mb and run.cut_mb(number) == 0
  }
}

pub spec fn taken_from(parts: [Part], source: Source) -> Int {
  parts.sum(part => if part.source == source { part.mb } else { 0 })
}

pub spec fn has_known_allowances(book: Book) -> Bool {
  every entry in book.entries {
    if entry.allowance is some(at) { at < book.allowances.size }
  }
}

// A draw's parts add up to what it drew, and each is from one of the book's allowances.
pub proof fn draw_has_parts(book: Book, need: Need, mb: Mb) {
  decreases mb

  spec parts = book.parts(need, mb)
  claim parts.sum(part => part.mb) == mb - book.draw(need, mb).short_mb
  claim every part in parts {
    part.unspent_mb == 0 and any allowance in book.allowances { allowance.source == part.source }
  }

  if mb > 0 and book.first_among(need, book.allowances.size) is some(at) {
    part = min(mb, book.left[at])
    draw_has_parts(book.with_entry(need, at, part), need, mb - part)
  }
}

// Its parts from one source are what's gone from that source's allowances.
pub proof fn draw_takes_parts(book: Book, need: Need, mb: Mb, source: Source) {
  decreases mb
  claim taken_from(book.parts(need, mb), source)
    == book.left_mb(source) - book.draw(need, mb).book.left_mb(source)

  if mb > 0 and book.first_among(need, book.allowances.size) is some(at) {
    part = min(mb, book.left[at])
    entry_takes_part(book, need, at, part, source)
    draw_takes_parts(book.with_entry(need, at, part), need, mb - part, source)
  }
}

proof fn entry_takes_part(book: Book, need: Need, at: Int, mb: Mb, source: Source) {
  require 0 <= at < book.left.size and mb <= book.left[at]
  claim book.with_entry(need, at, mb).left_mb(source)
    == book.left_mb(source) - if book.allowances[at].source == source { mb } else { 0 }
}

pub proof fn unspent_was_taken(parts: [Part], source: Source, spent_mb: Int) {
  claim 0 <= unspent_from(parts, source, spent_mb) <= taken_from(parts, source)
  claim if spent_mb == 0 {
    unspent_from(parts, source, spent_mb) == taken_from(parts, source)
  }
}

// A gift is drawn only from earlier gifts to its giver.
pub proof fn draws_on_earlier_gifts(run: Run, number: Int) {
  require 0 <= number < run.account.gifts.size

  spec gift = run.account.gifts[number]
  claim every part in run.gift_parts(number) {
    if part.source is :gift(earlier) {
      run.is_made(earlier, gift.day, number) and run.account.gifts[earlier].to == gift.from
    }
  }

  grants.has_only_recorded_allowances(run, gift.from, gift.day, number)
  draw_has_parts(run.book(gift.from, gift.day, number), run.gift_need(number), gift.mb)
}

// Whatever will turn out to be unspent of a gift is still in its recipient's hands.
pub proof fn unspent_is_left(run: Run, number: Size, day: Int, next: Int) {
  require is_recorded(run) and run.has_point(day, next) and run.is_made(number, day, next)
  require day <= run.account.today or next == 0
  decreases (run.account.today + 1 - day, run.account.gifts.size - next)

  spec name = run.account.gifts[number].to
  claim 0
    <= run.unspent_mb(number, day, next, none)
    <= run.book(name, day, next).left_mb(:gift(number))

  account = run.account
  if day > account.today { return }
  book = run.book(name, day, next)
  if next == account.gifts.size {
    unspent_is_left(run, number, day + 1, 0)
    need = Need { purpose: :usage, day, until: day }
    draw_takes_parts(book, need, account.members[name].usage[day - 1], :gift(number))
  } else {
    unspent_is_left(run, number, day, next + 1)
    gift = account.gifts[next]
    if gift.day == day {
      draws_on_earlier_gifts(run, next)
      unspent_was_taken(run.gift_parts(next), :gift(number), run.spent_mb(next, none))
      if gift.from == name {
        draw_takes_parts(book, run.gift_need(next), gift.mb, :gift(number))
        prove run.book(name, day, next + 1).left
          == book.draw(run.gift_need(next), gift.mb).book.left
      } else {
        prove run.book(name, day, next + 1).left_mb(:gift(number)) == book.left_mb(:gift(number))
      }
    }
  }
}

// The cut can be read from the backings of the earlier gifts.
pub proof fn cut_is_as_replayed(run: Run, number: Int, count: Int, backings: [Backing]) {
  require 0 <= number < run.account.gifts.size
    and 0 <= count <= run.baseline.spent[number].parts.size
  require backings.size == run.account.gifts.size
  require every earlier, backing in backings {
    if run.is_made(earlier, run.account.gifts[number].day, number) {
      backing.withdrawn_mb == run.withdrawn_mb(earlier)
    }
  }

  decreases count
  claim run.cut_among(number, count) == run.baseline.spent[number].parts[..count].sum(
    part => part.loses(withdrawn_from(part.source, backings))
  )

  if count > 0 { cut_is_as_replayed(run, number, count - 1, backings) }
}

// The parts record just the unspent amounts that the run gives them.
pub proof fn sums_unspent(run: Run, number: Int, spent: Spent) {
  require 0 <= number < run.account.gifts.size and run.spends_gift(number, spent, none)
  claim every source: Source {
    recorded_unspent(spent.parts, source) == unspent_from(run.gift_parts(number), source, spent.mb)
  }
}

pub proof fn spent_fits(run: Run, number: Int, spent: Spent) {
  require 0 <= number < run.account.gifts.size and run.spends_gift(number, spent, none)
  claim fits_gift(run.account, number, spent)

  gift = run.account.gifts[number]
  drawn = run.gift_parts(number)
  draws_on_earlier_gifts(run, number)
  draw_has_parts(run.book(gift.from, gift.day, number), run.gift_need(number), gift.mb)
  unspent_comes_last(spent.parts, drawn, spent.mb, drawn.size)
}

proof fn unspent_comes_last(parts: [Part], drawn: [Part], spent_mb: Mb, count: Int) {
  require parts.size == drawn.size and 0 <= count <= parts.size
  require every at, part in parts { part.unspent_mb == unspent_part(drawn, at, spent_mb) }
  decreases count
  claim parts[..count].sum(part => part.unspent_mb)
    == max(drawn[..count].sum(part => part.mb) - spent_mb, 0)

  if count > 0 { unspent_comes_last(parts, drawn, spent_mb, count - 1) }
}

// A draw's entries are its parts, and leave the rest of the book's totals alone.
proof fn draw_records_parts(book: Book, need: Need, mb: Mb, number: Size) {
  require has_known_allowances(book) and Size.of(book.allowances.size) is not none
  decreases mb

  spec drawn = book.draw(need, mb).book
  claim has_known_allowances(drawn)
  claim drawn.parts_of(number)
    == if need.purpose == :gift(number) {
      book.parts_of(number) + book.parts(need, mb)
    } else {
      book.parts_of(number)
    }

  claim drawn.used_mb(:gift(number))
    == book.used_mb(:gift(number))
      + if need.purpose is :usage { taken_from(book.parts(need, mb), :gift(number)) } else { 0 }

  if mb > 0 and book.first_among(need, book.allowances.size) is some(at) {
    part = min(mb, book.left[at])
    draw_records_parts(book.with_entry(need, at, part), need, mb - part, number)
  }
}

proof fn grant_keeps_parts(
  entries: [Entry],
  allowances: [Allowance],
  granted: Allowance,
  number: Int,
) {
  require every entry in entries {
    if entry.allowance is some(at) { at < allowances.size }
  }

  decreases entries.size
  claim parts_among(entries, allowances + [granted], number)
    == parts_among(entries, allowances, number)

  if entries.size > 0 {
    grant_keeps_parts(entries[..entries.size - 1], allowances, granted, number)
  }
}

// A gift's entries are those of its own draw, in its giver's book.
pub proof fn records_parts(run: Run, name: Str, number: Size, day: Int, next: Int) {
  require is_recorded(run) and run.account.members.has(name) and run.has_point(day, next)
  decreases (day, next)

  spec book = run.book(name, day, next)
  claim has_known_allowances(book)
  claim if run.is_made(number, day, next) and run.account.gifts[number].from == name {
    book.parts_of(number) == run.gift_parts(number)
  } else {
    book.parts_of(number).size == 0
  }

  account = run.account
  if next > 0 {
    records_parts(run, name, number, day, next - 1)
    grants.has_few_allowances(run, name, day, next - 1)
    before = run.book(name, day, next - 1)
    gift = account.gifts[next - 1]
    if gift.day == day and gift.from == name {
      draw_records_parts(before, run.gift_need(next - 1), gift.mb, number)
    } else if gift.day == day and gift.to == name {
      grant_keeps_parts(before.entries, before.allowances, run.gift_allowance(next - 1), number)
    }
  } else if day > 1 {
    records_parts(run, name, number, day - 1, account.gifts.size)
    grants.has_few_allowances(run, name, day - 1, account.gifts.size)
    draw_records_parts(
      run.book(name, day - 1, account.gifts.size),
      Need { purpose: :usage, day: day - 1, until: day - 1 },
      account.members[name].usage[day - 2],
      number,
    )
  } else {
    grants.has_few_allowances(run, name, 1, 0)
    draw_records_parts(
      Book.unused(own_allowances(account, name, run.change)),
      Need { purpose: :repayment, day: 1, until: account.days },
      account.members[name].owed_mb,
      number,
    )
  }
}

// What's used of a gift and what's left of it come to no more than its spent part and what's
// unspent from here on.
proof fn used_and_left(run: Run, name: Str, number: Size, day: Int, next: Int) {
  require is_recorded(run) and run.account.members.has(name) and run.has_point(day, next)
  require day <= run.account.today or next == 0
  decreases (day, next)

  spec book = run.book(name, day, next)
  spec total = book.used_mb(:gift(number)) + book.left_mb(:gift(number))
  claim if run.is_made(number, day, next) and run.account.gifts[number].to == name {
    limit = run.spent_mb(number, none) + run.unspent_mb(number, day, next, none)
    total <= limit
      and if spends_nothing_from(run, run.account.gifts[number].day, number + 1) { total == limit }
  } else {
    total == 0
  }

  account = run.account
  if next > 0 {
    used_and_left(run, name, number, day, next - 1)
    records_parts(run, name, number, day, next - 1)
    grants.has_few_allowances(run, name, day, next - 1)
    before = run.book(name, day, next - 1)
    gift = account.gifts[next - 1]
    if gift.day == day {
      draws_on_earlier_gifts(run, next - 1)
      unspent_was_taken(run.gift_parts(next - 1), :gift(number), run.spent_mb(next - 1, none))
      if gift.from == name {
        draw_records_parts(before, run.gift_need(next - 1), gift.mb, number)
        draw_takes_parts(before, run.gift_need(next - 1), gift.mb, :gift(number))
      } else if gift.to == name {
        grant_adds_left(before, run.gift_allowance(next - 1), :gift(number))
      }
    }
  } else if day > 1 {
    used_and_left(run, name, number, day - 1, account.gifts.size)
    records_parts(run, name, number, day - 1, account.gifts.size)
    grants.has_few_allowances(run, name, day - 1, account.gifts.size)
    before = run.book(name, day - 1, account.gifts.size)
    need = Need { purpose: :usage, day: day - 1, until: day - 1 }
    draw_records_parts(before, need, account.members[name].usage[day - 2], number)
    draw_takes_parts(before, need, account.members[name].usage[day - 2], :gift(number))
  }
}

proof fn grant_adds_left(book: Book, granted: Allowance, source: Source) {
  require has_known_allowances(book)
  claim book.with_grant(granted).used_mb(source) == book.used_mb(source)
  claim book.with_grant(granted).left_mb(source)
    == book.left_mb(source) + if granted.source == source { granted.mb } else { 0 }
}

// Whatever has been used of a gift before `day` counts as spent.
pub proof fn used_is_spent(run: Run, name: Str, day: Int, spent: [Spent]) {
  require is_recorded(run) and run.account.members.has(name) and run.has_point(day, 0)
  require run.spends_gifts(spent, none)
  claim run.book(name, day, 0).uses_at_most(spent)

  prove every number, each in spent {
    run.book(name, day, 0).used_mb(:gift(number)) <= each.mb
  } by {
    used_and_left(run, name, number, day, 0)
    if run.is_made(number, day, 0) { unspent_is_left(run, number, day, 0) }
  }
}

// Passing data on never spends it. This covers the gifts from a point on.
pub proof fn unused_is_unspent(run: Run, day: Int, next: Int) {
  require is_recorded(run) and run.uses_no_gift() and run.has_point(day, next)
  decreases (run.account.today + 1 - day, run.account.gifts.size - next)
  claim spends_nothing_from(run, day, next)

  account = run.account
  if day > account.today { return }
  if next == account.gifts.size {
    unused_is_unspent(run, day + 1, 0)
  } else {
    unused_is_unspent(run, day, next + 1)
    used_and_left(run, account.gifts[next].to, next, account.today + 1, 0)
  }
}

pub spec fn spends_nothing_from(run: Run, day: Int, next: Int) -> Bool {
  every number, _ in run.account.gifts {
    run.is_made(number, day, next) or run.spent_mb(number, none) == 0
  }
}
