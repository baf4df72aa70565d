// For claims only: what a ledger has to hold after each step. Nothing here is built.
import ./ledger { Allowance, Entry, Need, Origin, Source, from_plan, from_rollover_or_loan }
import ./spending { Part, Spent }
import ./units { Day, Mb }

// A ledger's contents, with no limit on their size.
pub spec data Book { allowances: [Allowance] = [], left: [Mb] = [], entries: [Entry] = [] }
  where left.size == allowances.size

pub spec fn Book.unused(allowances: [Allowance]) -> Book {
  Book { allowances, left: allowances.map(each => each.mb) }
}

pub spec fn Book.with_grant(self, allowance: Allowance) -> Book {
  Book { allowances: @allowances + [allowance], left: @left + [allowance.mb], entries: @entries }
}

pub spec fn Book.with_bill(self, need: Need, mb: Mb) -> Book {
  if mb == 0 { return self }
  Book { ..self, entries: @entries + [Entry { need, mb, allowance: none }] }
}

// `short_mb` is what the allowances couldn't give.
pub spec data Draw { book: Book, short_mb: Mb }

// Empties each allowance in its turn, until there's enough or there are no more.
pub spec fn Book.draw(self, need: Need, mb: Mb) -> Draw {
  decreases mb
  claim result.short_mb <= mb and result.book.allowances == @allowances

  if mb == 0 { return Draw { book: self, short_mb: 0 } }
  at = @first_among(need, @allowances.size) else return Draw { book: self, short_mb: mb }
  part = min(mb, @left[at])
  @with_entry(need, at, part).draw(need, mb - part)
}

// What that takes from each allowance, in order.
pub spec fn Book.parts(self, need: Need, mb: Mb) -> [Part] {
  decreases mb

  if mb == 0 { return [] }
  at = @first_among(need, @allowances.size) else return []
  part = Part { source: @allowances[at].source, mb: min(mb, @left[at]) }
  [part] + @with_entry(need, at, part.mb).parts(need, mb - part.mb)
}

pub spec fn Book.with_entry(self, need: Need, at: Int, mb: Mb) -> Book {
  require 0 <= at < @left.size and mb <= @left[at]

  // Every position in a real ledger is a Size, so only a Book that no ledger equals gets the 0.
  Book {
    allowances: @allowances,
    left: @left.with_item_at(at, @left[at] - mb),
    entries: @entries + [Entry { need, mb, allowance: Size.of(at) else 0 }],
  }
}

pub spec fn Book.with_cover(self, need: Need, mb: Mb) -> Book {
  drawn = @draw(need, mb)
  drawn.book.with_bill(need, drawn.short_mb)
}

// Of the first `count` allowances, the one whose turn it is.
pub spec fn Book.first_among(self, need: Need, count: Int) -> Int? {
  require 0 <= count <= @allowances.size
  claim if result is none {
    every at in 0..count { not @can_give(at, need) }
  }

  claim if result is some(first) {
    0 <= first < count and @can_give(first, need) and every at in 0..count {
      at == first or not @can_give(at, need) or @comes_before(first, at)
    }
  }

  if count == 0 { return none }
  last = count - 1
  earlier = @first_among(need, last)
  if not @can_give(last, need) { return earlier }
  if earlier is some(rival) and @comes_before(rival, last) { rival } else { last }
}

pub spec fn Book.can_give(self, at: Int, need: Need) -> Bool {
  0 <= at < @allowances.size
    and @left[at] > 0
    and @allowances[at].granted <= need.day
    and need.until <= @allowances[at].expires
}

pub spec fn Book.has_rollover(self, at: Int, mb: Mb) -> Bool {
  0 <= at < @allowances.size and @allowances[at].source is :rollover and mb <= @left[at]
}

// The data that expires soonest is drawn first. Ties go by the kind of data, and then by its age.
pub spec fn Book.comes_before(self, first: Int, second: Int) -> Bool {
  require 0 <= first < @allowances.size and 0 <= second < @allowances.size

  a = @allowances[first]
  b = @allowances[second]
  if a.expires != b.expires { return a.expires < b.expires }
  if turn(a.source) != turn(b.source) { return turn(a.source) < turn(b.source) }
  if a.granted != b.granted { return a.granted < b.granted }
  first < second
}

spec fn turn(source: Source) -> Int {
  match source {
    :rollover => 1
    :gift(_) => 2
    :old_plan => 3
    :new_plan => 4
    :loan => 5
  }
}

pub spec fn Book.granted_mb(self, source: Source) -> Int {
  @allowances.sum(allowance => if allowance.source == source { allowance.mb } else { 0 })
}

pub spec fn Book.left_mb(self, source: Source) -> Int {
  range_list(0, @left.size).sum(at => if @allowances[at].source == source { @left[at] } else { 0 })
}

// What's left, and with `through`, what usage took after that day too.
pub spec fn Book.unused_mb(self, source: Source, through: Day?) -> Int {
  claim result >= 0

  @left_mb(source) + if through is some(day) { @used_after(source, day) } else { 0 }
}

pub spec fn Book.used_after(self, source: Source, day: Day) -> Int {
  @entries.sum(
    entry => if entry.need.purpose is :usage
        and entry.need.day > day
        and @source_of(entry) == source {
      entry.mb
    } else {
      0
    }
  )
}

pub spec fn Book.plans_left_mb(self) -> Int { @left_mb(:old_plan) + @left_mb(:new_plan) }

// What's left of the gifts that last through `last_day`.
pub spec fn Book.held_mb(self, last_day: Day) -> Int {
  range_list(0, @left.size)
    .sum(at => if @allowances[at].source is :gift(_) and @allowances[at].expires == last_day {
      @left[at]
    } else {
      0
    })
}

// What the member's gifts drew from their own allowances of this origin.
pub spec fn Book.drawn_for_gifts(self, origin: Origin) -> Int {
  @entries.sum(
    entry => if entry.need.purpose is :gift(_)
        and @source_of(entry) is some(source)
        and origin_of(source) == origin {
      entry.mb
    } else {
      0
    }
  )
}

// A gift has no origin of its own, since its data began in the allowances that backed it.
pub spec fn origin_of(source: Source) -> Origin? {
  match source {
    :old_plan | :new_plan => from_plan
    :rollover | :loan => from_rollover_or_loan
    :gift(_) => none
  }
}

// All that usage takes from allowances of this source.
pub spec fn Book.used_mb(self, source: Source) -> Int {
  @entries.sum(entry => if entry.need.purpose is :usage and @source_of(entry) == source {
    entry.mb
  } else {
    0
  })
}

pub spec fn Book.source_of(self, entry: Entry) -> Source? {
  @allowances.get(try entry.allowance)?.source
}

// What the entries for a gift have drawn, in order.
pub spec fn Book.parts_of(self, number: Int) -> [Part] {
  parts_among(@entries, @allowances, number)
}

pub spec fn parts_among(entries: [Entry], allowances: [Allowance], number: Int) -> [Part] {
  entry = entries.last() else return []
  earlier = parts_among(entries[..entries.size - 1], allowances, number)
  if entry.need.purpose is :gift(given)
      and given == number
      and entry.allowance is some(at)
      and at < allowances.size {
    earlier + [Part { source: allowances[at].source, mb: entry.mb }]
  } else {
    earlier
  }
}

// No more is used of any gift than `spent` says.
pub spec fn Book.uses_at_most(self, spent: [Spent]) -> Bool {
  every number, each in spent { @used_mb(:gift(number)) <= each.mb }
}

// The usage and the bills are the same, and so is what's left of the member's own data.
pub spec fn Book.differs_only_in_gifts(self, other: Book) -> Bool {
  @usage_and_bills() == other.usage_and_bills()
    and @allowances.size == other.allowances.size
    and every at, allowance in @allowances {
      was = other.allowances[at]
      allowance == Allowance { ..was, mb: allowance.mb }
        and (was.source is :gift(_) or (allowance.mb == was.mb and @left[at] == other.left[at]))
    }
}

// All the entries but those that back a gift.
pub spec fn Book.usage_and_bills(self) -> [Entry] {
  @entries.filter(entry => entry.need.purpose is not :gift(_) or entry.allowance is none)
}

pub spec fn Book.repaid_mb(self) -> Int {
  @entries.sum(entry => if entry.need.purpose is :repayment { entry.mb } else { 0 })
}

// Whatever was billed, no data is left that could have paid for it.
pub spec fn Book.bills_only_without_data(self) -> Bool {
  every entry in @entries {
    entry.allowance is not none or every at, allowance in @allowances {
      not @can_give(at, entry.need) or arrives_later_that_day(allowance, entry.need)
    }
  }
}

// A day's gifts are made in the order listed, after a repayment and before that day's usage.
spec fn arrives_later_that_day(allowance: Allowance, need: Need) -> Bool {
  allowance.source is :gift(received) and allowance.granted == need.day and match need.purpose {
    :repayment => true
    :gift(given) => given < received
    :usage => false
  }
}
