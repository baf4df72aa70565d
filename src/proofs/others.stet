// Why a change costs the other members nothing for the recorded days. All that it can do to one of
// them is to trim the gifts that they received, by data that they'd have kept or passed on unspent.
// So each of their draws finds the same data as it did with no switch, less what's cut from it.
import ../accounts { Account }
import ../books { Book }
import ../ledger { Allowance, Need, Source }
import ../plans { Schedule }
import ../replays { Replay }
import ../runs { Run, own_allowances }
import ../spending { Part, recorded_unspent }
import ../statements { Statement, excess_cents, millicents }
import ../units { Day, Mb }
import ./chains
import ./forecasts
import ./grants

// `name` doesn't switch, and what the run counts as spent is what's spent in `later`.
pub spec fn is_bystander(run: Run, later: Account, name: Str) -> Bool {
  run.account.members.has(name)
    and run.change?.member != name
    and forecasts.continues(later, run.account)
    and Run.as_recorded(later).backs_every_gift()
    and Run.as_recorded(later).spends_gifts(run.baseline.spent, none)
}

// For each gift, how much is withdrawn, and how much of that can fall on what its recipient still
// has at some point.
spec data Trim { withdrawn: [Int], cushion: [Int] }
  where withdrawn.size == cushion.size
    and (every mb in withdrawn { mb >= 0 })
    and every mb in cushion { mb >= 0 }

spec fn trim_at(run: Run, whole: Run, day: Int, next: Int) -> Trim {
  require whole.has_point(day, next) and whole.account.gifts == run.account.gifts

  numbers = range_list(0, run.account.gifts.size)
  Trim {
    withdrawn: numbers.map(number => run.withdrawn_mb(number)),
    cushion: numbers.map(number => whole.unspent_mb(number, day, next, none)),
  }
}

spec fn Trim.cut(self, parts: [Part]) -> Int {
  parts.sum(part => if part.source is :gift(number) and number < @withdrawn.size {
    part.loses(@withdrawn[number])
  } else {
    0
  })
}

// `trimmed` lacks what's withdrawn of each gift, as far as that falls on its cushion and on
// `parts`.
spec fn is_trimmed(trimmed: Book, whole: Book, trim: Trim, parts: [Part]) -> Bool {
  trimmed.differs_only_in_gifts(whole) and every at, allowance in whole.allowances {
    if allowance.source is :gift(number) {
      number < trim.withdrawn.size
        and whole.left[at] - trimmed.left[at] == min(
          trim.withdrawn[number],
          trim.cushion[number] + recorded_unspent(parts, allowance.source),
        )
    }
  }
}

spec fn has_each_gift_once(book: Book) -> Bool {
  every at, allowance in book.allowances {
    if allowance.source is :gift(_) {
      every other, each in book.allowances { other == at or each.source != allowance.source }
    }
  }
}

// `parts` are those of the draw. Only a gift has any that are unspent.
spec fn are_parts(parts: [Part], drawn: [Part], need: Need, trim: Trim) -> Bool {
  parts.size == drawn.size and every at, part in parts {
    part.source == drawn[at].source
      and part.mb == drawn[at].mb
      and part.unspent_mb <= part.mb
      and (part.unspent_mb == 0
        or (need.purpose is :gift(_)
          and if part.source is :gift(number) { trim.cushion.get(number) == part.cushion_mb }))
  }
}

spec fn holds_cushions(book: Book, trim: Trim) -> Bool {
  every at, allowance in book.allowances {
    if allowance.source is :gift(number) {
      number < trim.cushion.size and trim.cushion[number] <= book.left[at]
    }
  }
}

proof fn left_of_gift(book: Book, at: Int) {
  require has_each_gift_once(book) and 0 <= at < book.left.size
  require book.allowances[at].source is :gift(_)
  claim book.left_mb(book.allowances[at].source) == book.left[at]
}

proof fn draw_only_takes(book: Book, need: Need, mb: Mb) {
  decreases mb
  claim every at, left in book.draw(need, mb).book.left { left <= book.left[at] }

  if mb > 0 and book.first_among(need, book.allowances.size) is some(at) {
    part = min(mb, book.left[at])
    draw_only_takes(book.with_entry(need, at, part), need, mb - part)
  }
}

proof fn parts_are_bounded(parts: [Part], drawn: [Part], need: Need, trim: Trim, source: Source) {
  require are_parts(parts, drawn, need, trim)
  decreases parts.size
  claim 0 <= trim.cut(parts) <= drawn.sum(part => part.mb)
  claim 0 <= recorded_unspent(parts, source) <= chains.taken_from(drawn, source)

  if parts.size > 0 {
    parts_are_bounded(parts[1..], drawn[1..], need, trim, source)
  }
}

// Asked for less by just what's cut, the trimmed book gives each part less its own cut.
proof fn draws_the_rest(
  trimmed: Book,
  whole: Book,
  need: Need,
  mb: Mb,
  trim: Trim,
  parts: [Part],
  asked: Mb,
) {
  require has_each_gift_once(whole) and are_parts(parts, whole.parts(need, mb), need, trim)
  require is_trimmed(trimmed, whole, trim, parts)
    and holds_cushions(whole.draw(need, mb).book, trim)
  require asked == mb - trim.cut(parts)
  decreases mb
  claim is_trimmed(trimmed.draw(need, asked).book, whole.draw(need, mb).book, trim, [])
  claim trimmed.draw(need, asked).short_mb == whole.draw(need, mb).short_mb

  if mb == 0 { return }
  size = whole.allowances.size
  at = whole.first_among(need, size) else return
  part = parts[0]
  rest = parts[1..]
  next = whole.with_entry(need, at, part.mb)
  rest_mb = mb - part.mb
  prove part.mb == min(mb, whole.left[at]) and part.source == whole.allowances[at].source
  prove are_parts(rest, next.parts(need, rest_mb), need, trim)
  draw_only_takes(next, need, rest_mb)
  chains.draw_has_parts(next, need, rest_mb)
  chains.draw_takes_parts(next, need, rest_mb, part.source)
  parts_are_bounded(rest, next.parts(need, rest_mb), need, trim, part.source)

  // A draw doesn't come back to an allowance.
  if part.source is :gift(_) {
    left_of_gift(next, at)
    prove recorded_unspent(rest, part.source) == 0
  }

  cut = trim.cut([part])
  prove trim.cut(parts) == cut + trim.cut(rest)
  prove every source: Source {
    recorded_unspent(parts, source)
      == recorded_unspent(rest, source) + if source == part.source { part.unspent_mb } else { 0 }
  }

  kept = part.mb - cut
  prove min(asked, trimmed.left[at]) == kept
  if kept == 0 {
    skips_part(trimmed, whole, need, at, trim, parts)
    draws_the_rest(trimmed, next, need, rest_mb, trim, rest, asked)
  } else {
    prove trimmed.first_among(need, size) == at
    takes_part(trimmed, whole, need, at, trim, parts, kept)
    draws_the_rest(
      trimmed.with_entry(need, at, kept),
      next,
      need,
      rest_mb,
      trim,
      rest,
      asked - kept,
    )
  }
}

spec fn is_next_part(whole: Book, need: Need, at: Int, trim: Trim, parts: [Part]) -> Bool {
  has_each_gift_once(whole)
    and 0 <= at < whole.left.size
    and parts.first() is some(part)
    and part.source == whole.allowances[at].source
    and 0 < part.mb <= whole.left[at]
    and are_parts([part], [part], need, trim)
    and if part.source is :gift(_) { recorded_unspent(parts[1..], part.source) == 0 }
}

proof fn skips_part(trimmed: Book, whole: Book, need: Need, at: Int, trim: Trim, parts: [Part]) {
  require is_trimmed(trimmed, whole, trim, parts) and is_next_part(whole, need, at, trim, parts)
  require parts[0].mb == trim.cut([parts[0]])
  claim is_trimmed(trimmed, whole.with_entry(need, at, parts[0].mb), trim, parts[1..])
}

proof fn takes_part(
  trimmed: Book,
  whole: Book,
  need: Need,
  at: Int,
  trim: Trim,
  parts: [Part],
  kept: Mb,
) {
  require is_trimmed(trimmed, whole, trim, parts) and is_next_part(whole, need, at, trim, parts)
  require kept == parts[0].mb - trim.cut([parts[0]]) and kept <= trimmed.left[at]
  claim is_trimmed(
    trimmed.with_entry(need, at, kept),
    whole.with_entry(need, at, parts[0].mb),
    trim,
    parts[1..],
  )
}

proof fn whole_holds_cushions(run: Run, whole: Run, name: Str, day: Int, next: Int) {
  require whole.has_point(day, next) and whole.account.gifts == run.account.gifts
  require chains.is_recorded(whole) and whole.account.members.has(name)
  require day <= whole.account.today or next == 0

  spec book = whole.book(name, day, next)
  claim has_each_gift_once(book)
  claim holds_cushions(book, trim_at(run, whole, day, next))

  grants.has_only_recorded_allowances(whole, name, day, next)
  prove every at, allowance in book.allowances {
    if allowance.source is :gift(number) {
      whole.unspent_mb(number, day, next, none) <= book.left[at]
    }
  } by {
    if allowance.source is :gift(number) { chains.unspent_is_left(whole, number, day, next) }
  }
}

spec fn is_trimmed_at(run: Run, later: Account, name: Str, day: Int, next: Int) -> Bool {
  require is_bystander(run, later, name) and run.has_point(day, next)

  whole = Run.as_recorded(later)
  is_trimmed(
    run.book(name, day, next),
    whole.book(name, day, next),
    trim_at(run, whole, day, next),
    [],
  )
}

proof fn cut_is_of_parts(run: Run, trim: Trim, number: Int, count: Int) {
  require 0 <= number < run.account.gifts.size
    and 0 <= count <= run.baseline.spent[number].parts.size
  require trim.withdrawn.size == run.account.gifts.size
  require every earlier, mb in trim.withdrawn { mb == run.withdrawn_mb(earlier) }
  decreases count
  claim run.cut_among(number, count) == trim.cut(run.baseline.spent[number].parts[..count])

  if count > 0 { cut_is_of_parts(run, trim, number, count - 1) }
}

// The next three lemmas each take one step: the member makes a gift, someone else does, or the
// member uses data.
proof fn gives_the_rest(run: Run, later: Account, name: Str, day: Int, number: Int) {
  require is_bystander(run, later, name) and 0 <= number < run.account.gifts.size
  require run.account.gifts[number].day == day and run.account.gifts[number].from == name
  require is_trimmed_at(run, later, name, day, number)
  claim run.gift_draw(number).short_mb == 0
  claim is_trimmed_at(run, later, name, day, number + 1)

  whole = Run.as_recorded(later)
  trim = trim_at(run, whole, day, number + 1)
  parts = run.baseline.spent[number].parts
  need = run.gift_need(number)
  mb = run.account.gifts[number].mb
  whole_holds_cushions(run, whole, name, day, number)
  whole_holds_cushions(run, whole, name, day, number + 1)
  prove whole.spends_gift(number, run.baseline.spent[number], none)
  chains.sums_unspent(whole, number, run.baseline.spent[number])
  cut_is_of_parts(run, trim, number, parts.size)
  prove whole.book(name, day, number + 1) == whole.book(name, day, number).draw(need, mb).book
  prove are_parts(parts, whole.gift_parts(number), need, trim)
  prove is_trimmed(run.book(name, day, number), whole.book(name, day, number), trim, parts)
  draws_the_rest(
    run.book(name, day, number),
    whole.book(name, day, number),
    need,
    mb,
    trim,
    parts,
    mb - run.cut_mb(number),
  )
  prove run.gift_draw(number).short_mb == 0
  prove run.book(name, day, number + 1) == run.gift_draw(number).book
}

proof fn watches_gift(run: Run, later: Account, name: Str, day: Int, number: Int) {
  require is_bystander(run, later, name) and 0 <= number < run.account.gifts.size
  require run.account.gifts[number].day == day and run.account.gifts[number].from != name
  require is_trimmed_at(run, later, name, day, number)
  claim is_trimmed_at(run, later, name, day, number + 1)

  whole = Run.as_recorded(later)
  grants.has_only_recorded_allowances(whole, name, day, number)
  chains.draws_on_earlier_gifts(whole, number)
  prove every allowance in whole.book(name, day, number).allowances {
    if allowance.source is :gift(held) {
      whole.unspent_mb(held, day, number, none) == whole.unspent_mb(held, day, number + 1, none)
    }
  }

  trim = trim_at(run, whole, day, number + 1)
  prove is_trimmed(run.book(name, day, number), whole.book(name, day, number), trim, [])
  prove whole.spends_gift(number, run.baseline.spent[number], none)
  prove run.withdrawn_mb(number) <= whole.unspent_mb(number, day, number + 1, none)
  prove whole.withdrawn_mb(number) == 0
}

proof fn uses_the_same(run: Run, later: Account, name: Str, day: Day) {
  require is_bystander(run, later, name) and day <= run.account.today
  require is_trimmed_at(run, later, name, day, run.account.gifts.size)
  claim is_trimmed_at(run, later, name, day + 1, 0)

  whole = Run.as_recorded(later)
  count = run.account.gifts.size
  trim = trim_at(run, whole, day + 1, 0)
  book = whole.book(name, day, count)
  need = Need { purpose: :usage, day, until: day }
  mb = run.account.members[name].usage[day - 1]
  parts = book.parts(need, mb)
  prove later.members[name].usage[day - 1] == mb
  whole_holds_cushions(run, whole, name, day, count)
  whole_holds_cushions(run, whole, name, day + 1, 0)
  chains.draw_has_parts(book, need, mb)
  prove every source: Source { recorded_unspent(parts, source) == 0 }
  prove is_trimmed(run.book(name, day, count), book, trim, parts)
  draws_the_rest(run.book(name, day, count), book, need, mb, trim, parts, mb)
}

proof fn is_only_trimmed(run: Run, later: Account, name: Str, day: Int, next: Int) {
  require is_bystander(run, later, name) and run.has_point(day, next)
  require day <= run.account.today or next == 0
  decreases (day, next)
  claim is_trimmed_at(run, later, name, day, next)

  if next > 0 {
    number = next - 1
    gift = run.account.gifts[number]
    is_only_trimmed(run, later, name, day, number)
    if gift.day == day and gift.from == name {
      gives_the_rest(run, later, name, day, number)
    } else if gift.day == day {
      watches_gift(run, later, name, day, number)
    }
  } else if day > 1 {
    is_only_trimmed(run, later, name, day - 1, run.account.gifts.size)
    uses_the_same(run, later, name, day - 1)
  } else {
    forecasts.has_same_past(run.account, later, name, 1, 0)
    grants.has_only_recorded_allowances(run, name, 1, 0)
    prove run.book(name, 1, 0) == Run.as_recorded(run.account).book(name, 1, 0)
  }
}

// The member's usage, bills and own data are those of the recorded month.
pub proof fn is_unaffected(run: Run, later: Account, name: Str) {
  require is_bystander(run, later, name)
  claim run.final_book(name).differs_only_in_gifts(Run.as_recorded(run.account).final_book(name))

  is_only_trimmed(run, later, name, run.account.today + 1, 0)
  forecasts.has_same_past(run.account, later, name, run.account.today + 1, 0)
}

// Their gifts are backed, apart from what's cut.
pub proof fn gift_is_only_cut(run: Run, later: Account, number: Size, month: Replay) {
  require number < run.account.gifts.size
    and is_bystander(run, later, run.account.gifts[number].from)
  require month.follows(run, run.account.today + 1, 0)
  require month.settles_gifts(run.account, run.baseline, run.account.today + 1, 0)
  claim month.is_only_cut(number, run.baseline)

  gift = run.account.gifts[number]
  is_only_trimmed(run, later, gift.from, gift.day, number)
  gives_the_rest(run, later, gift.from, gift.day, number)
  chains.cut_is_as_replayed(run, number, run.baseline.spent[number].parts.size, month.backings)
}

proof fn has_same_totals(trimmed: Book, whole: Book, source: Source) {
  require trimmed.differs_only_in_gifts(whole) and source is not :gift(_)
  claim trimmed.granted_mb(source) == whole.granted_mb(source)
  claim trimmed.left_mb(source) == whole.left_mb(source)
}

// Excess depends only on the entries that are billed.
proof fn has_same_excess(book: Book, other: Book, schedule: Schedule) {
  require book.usage_and_bills() == other.usage_and_bills()
  claim book.entries.sum(entry => if entry.allowance is none { entry.mb } else { 0 })
    == other.entries.sum(entry => if entry.allowance is none { entry.mb } else { 0 })
  claim excess_cents(book.entries, schedule) == excess_cents(other.entries, schedule)

  prove every each in [book, other] {
    each.entries.sum(entry => millicents(entry, schedule))
        == each.usage_and_bills().sum(entry => millicents(entry, schedule))
      and each.entries.sum(entry => if entry.allowance is none { entry.mb } else { 0 })
        == each.usage_and_bills().sum(entry => if entry.allowance is none { entry.mb } else { 0 })
  }
}

// So any statement of theirs is the recorded month's too.
pub proof fn has_recorded_statement(run: Run, later: Account, name: Str, statement: Statement) {
  require is_bystander(run, later, name)
    and run.has_statement(name, statement, gifts_roll_over: false)
  claim Run.as_recorded(run.account).has_statement(name, statement, gifts_roll_over: false)

  is_unaffected(run, later, name)
  trimmed = run.final_book(name)
  whole = Run.as_recorded(run.account).final_book(name)
  has_same_totals(trimmed, whole, :old_plan)
  has_same_totals(trimmed, whole, :new_plan)
  has_same_totals(trimmed, whole, :loan)
  has_same_excess(trimmed, whole, run.account.plans_of(name, none))
}
