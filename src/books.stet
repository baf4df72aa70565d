// For claims only: what a ledger has to hold after each step. Nothing here is built.
import ./ledger { Allowance, Entry, Need, Source }
import ./units { Mb }

// A ledger's contents, with no limit on their size.
pub spec data Book { allowances: [Allowance] = [], left: [Mb] = [], entries: [Entry] = [] }
  where left.size == allowances.size

pub spec fn Book.unused(allowances: [Allowance]) -> Book {
  Book { allowances, left: allowances.map(each => each.mb) }
}

pub spec fn Book.with_grant(self, allowance: Allowance) -> Book {
  Book { allowances: @allowances + [allowance], left: @left + [allowance.mb], entries: @entries }
}

pub spec fn Book.with_bill(self, need: Need, mb: Mb) -> Book {
  if mb == 0 { return self }
  Book { ..self, entries: @entries + [Entry { need, mb, allowance: none }] }
}

// `short_mb` is what the allowances couldn't give.
pub spec data Draw { book: Book, short_mb: Mb }

// Empties each allowance in its turn, until there's enough or there are no more.
pub spec fn Book.draw(self, need: Need, mb: Mb) -> Draw {
  decreases mb
  claim result.short_mb <= mb and result.book.allowances == @allowances

  if mb == 0 { return Draw { book: self, short_mb: 0 } }
  at = @first_among(need, @allowances.size) else return Draw { book: self, short_mb: mb }
  part = min(mb, @left[at])
  @with_entry(need, at, part).draw(need, mb - part)
}

pub spec fn Book.with_entry(self, need: Need, at: Int, mb: Mb) -> Book {
  require 0 <= at < @left.size and mb <= @left[at]

  // Every position in a real ledger is a Size, so only a Book that no ledger equals gets the 0.
  Book {
    allowances: @allowances,
    left: @left.with_item_at(at, @left[at] - mb),
    entries: @entries + [Entry { need, mb, allowance: Size.of(at) else 0 }],
  }
}

pub spec fn Book.with_cover(self, need: Need, mb: Mb) -> Book {
  drawn = @draw(need, mb)
  drawn.book.with_bill(need, drawn.short_mb)
}

// Of the first `count` allowances, the one whose turn it is.
pub spec fn Book.first_among(self, need: Need, count: Int) -> Int? {
  require 0 <= count <= @allowances.size
  claim if result is none {
    every at in 0..count { not @can_give(at, need) }
  }

  claim if result is some(first) {
    0 <= first < count and @can_give(first, need) and every at in 0..count {
      at == first or not @can_give(at, need) or @comes_before(first, at)
    }
  }

  if count == 0 { return none }
  last = count - 1
  earlier = @first_among(need, last)
  if not @can_give(last, need) { return earlier }
  if earlier is some(rival) and @comes_before(rival, last) { rival } else { last }
}

pub spec fn Book.can_give(self, at: Int, need: Need) -> Bool {
  0 <= at < @allowances.size
    and @left[at] > 0
    and @allowances[at].granted <= need.day
    and need.until <= @allowances[at].expires
}

// The data that expires soonest is drawn first. Ties go by the kind of data, and then by its age.
pub spec fn Book.comes_before(self, first: Int, second: Int) -> Bool {
  require 0 <= first < @allowances.size and 0 <= second < @allowances.size

  a = @allowances[first]
  b = @allowances[second]
  if a.expires != b.expires { return a.expires < b.expires }
  if turn(a.source) != turn(b.source) { return turn(a.source) < turn(b.source) }
  if a.granted != b.granted { return a.granted < b.granted }
  first < second
}

spec fn turn(source: Source) -> Int {
  match source {
    :rollover => 1
    :gift(_) => 2
    :old_plan => 3
    :new_plan => 4
    :loan => 5
  }
}

pub spec fn Book.granted_mb(self, source: Source) -> Int {
  @allowances.sum(allowance => if allowance.source == source { allowance.mb } else { 0 })
}

pub spec fn Book.left_mb(self, source: Source) -> Int {
  range_list(0, @left.size).sum(at => if @allowances[at].source == source { @left[at] } else { 0 })
}

// All that the entries take from allowances of this source.
pub spec fn Book.drawn_from(self, source: Source) -> Int {
  @entries.sum(entry => if entry.allowance is some(at) and @allowances.get(at)?.source == source {
    entry.mb
  } else {
    0
  })
}

// No more is gone from any gift than `spent` says.
pub spec fn Book.spends_at_most(self, spent: [Mb]) -> Bool {
  every at, allowance in @allowances {
    if allowance.source is :gift(number) {
      spent.get(number) is some(mb) and allowance.mb - @left[at] <= mb
    }
  }
}

pub spec fn Book.repaid_mb(self) -> Int {
  @entries.sum(entry => if entry.need.purpose is :repayment { entry.mb } else { 0 })
}

// Whatever was billed, no data is left that could have paid for it.
pub spec fn Book.bills_only_without_data(self) -> Bool {
  every entry in @entries {
    entry.allowance is not none or every at, allowance in @allowances {
      not @can_give(at, entry.need) or arrives_later_that_day(allowance, entry.need)
    }
  }
}

// A day's gifts are made in the order listed, after a repayment and before that day's usage.
spec fn arrives_later_that_day(allowance: Allowance, need: Need) -> Bool {
  allowance.source is :gift(received) and allowance.granted == need.day and match need.purpose {
    :repayment => true
    :gift(given) => given < received
    :usage => false
  }
}
