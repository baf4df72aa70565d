// One member's allowances for the month, and where each megabyte that they needed came from.
import json { Json }
import ./books { Book }
import ./units { Day, Mb }

// A gift is named by its position in the account's list.
pub type Source = rollover | gift(Size) | old_plan | new_plan | loan

// Where data began, before any gifts. Only a plan's data can roll over. Keep this a record: as a
// variant, it passes the proofs here but not in a caller of `look_ahead`, which can't be released.
pub data Origin { is_plan: Bool }

pub const from_plan = Origin { is_plan: true }
pub const from_rollover_or_loan = Origin { is_plan: false }

// Data that can be drawn from the start of the day `granted` to the end of the day `expires`.
pub data Allowance { source: Source, mb: Mb, granted: Day, expires: Day }

pub type Purpose = usage | gift(Size) | repayment

// A reason to draw data on `day`. The data has to stay valid through the day `until`.
pub data Need { purpose: Purpose, day: Day, until: Day } where day <= until

// `allowance` is a position in the ledger's allowances, or none for data that's billed as excess.
pub data Entry { need: Need, mb: Mb, allowance: Size? }

pub type Ledger {
  pub readonly allowances: List<Allowance> = [],
  pub readonly left: List<Mb> = [],  // What remains of each allowance.
  pub readonly entries: List<Entry> = [],
}
  claim @left.size == @allowances.size

  // Data is never drawn before it was granted or after it expired.
  claim every entry in @entries {
    if entry.allowance is some(at) {
      at < @allowances.size
        and @allowances[at].granted <= entry.need.day
        and entry.need.until <= @allowances[at].expires
    }
  }

  // No allowance gives out more than it holds, and none loses data without an entry.
  // allow(slow-guard): ledgers are written as JSON, and never read from it
  claim every at, allowance in @allowances {
    @entries.sum(entry => if entry.allowance == at { entry.mb } else { 0 }) + @left[at]
      == allowance.mb
  }

pub Ledger is Json

internal spec fn Ledger.book(self) -> Book {
  Book { allowances: @allowances, left: @left, entries: @entries }
}

// Both needs are for the same usage, gift or repayment. `until` is left out so that all of a gift's
// entries count toward it, including those from spare rollover, which end with their own lots.
internal spec fn Need.has_same_cause(self, other: Need) -> Bool {
  @purpose == other.purpose and @day == other.day
}

// All that has been drawn or billed for a need.
internal spec fn Ledger.covered(self, need: Need) -> Int {
  @entries.sum(entry => if entry.need.has_same_cause(need) { entry.mb } else { 0 })
}

// The part of that which was billed.
internal spec fn Ledger.billed(self, need: Need) -> Int {
  @entries.sum(entry => if entry.need.has_same_cause(need) and entry.allowance is none {
    entry.mb
  } else {
    0
  })
}

internal spec fn Ledger.has_data_for(self, need: Need) -> Bool {
  any at, allowance in @allowances {
    @left[at] > 0 and allowance.granted <= need.day and need.until <= allowance.expires
  }
}

internal fn Ledger.new() -> Ledger { Ledger {} }

internal fn Ledger.grant(edit self, allowance: Allowance) {
  claim @allowances == old @allowances + [allowance] and @entries == old @entries
  claim @book() == (old self).book().with_grant(allowance)

  @allowances.push(allowance)
  @left.push(allowance.mb)
}

// Among allowances that expire on the same day, data that can't be kept for next month goes first,
// and a loan goes last, since only what's drawn of it is owed.
// Gifts have to rank before the plans: then a switch can't change what a gift's data is drawn for.
table Source.rank(self) -> Int {
  :rollover => 0
  :gift(_)  => 1
  :old_plan => 2
  :new_plan => 3
  :loan     => 4
}

// Returns the position of the allowance to draw on next, which is the one that expires soonest.
fn Ledger.next_for(self, need: Need) -> Size? {
  claim result == @book().first_among(need, @allowances.size)
  claim (result is not none) == @has_data_for(need)
  claim if result is some(at) {
    at < @allowances.size
      and @left[at] > 0
      and @allowances[at].granted <= need.day
      and need.until <= @allowances[at].expires
  }

  var best: Size? = none
  for at, allowance in @allowances {
    invariant best == @book().first_among(need, at)

    if @left[at] == 0 or need.day < allowance.granted or allowance.expires < need.until { continue }
    if best is some(rival) and not allowance.goes_before(@allowances[rival]) { continue }
    best = at
  }

  best
}

fn Allowance.goes_before(self, other: Allowance) -> Bool {
  (@expires, @source.rank(), @granted) < (other.expires, other.source.rank(), other.granted)
}

// Draws as much of `mb` as the allowances can give, and returns how much that was.
internal fn Ledger.draw(edit self, need: Need, mb: Mb) -> Mb {
  spec expected = (old self).book().draw(need, mb)
  claim @book() == expected.book and result == mb - expected.short_mb
  claim result <= mb and @allowances == old @allowances
  claim if result < mb { not @has_data_for(need) }
  claim every other: Need {
    @covered(other)
      == (old self).covered(other) + if other.has_same_cause(need) { result } else { 0 }
  }

  claim every other: Need { @billed(other) == (old self).billed(other) }

  var drawn: Mb = 0
  while drawn < mb {
    invariant @book().draw(need, mb - drawn) == expected

    at = @next_for(need) else break
    part = min(mb - drawn, @left[at])
    @left[at] -= part
    @entries.push(Entry { need, mb: part, allowance: at })
    drawn += part
  }

  drawn
}

// Draws `mb` from the rollover at position `at`, out of its turn.
internal fn Ledger.draw_rollover(edit self, at: Size, need: Need, mb: Mb) {
  require at < @allowances.size and @allowances[at].source is :rollover and mb <= @left[at]
  require @allowances[at].granted <= need.day and need.until <= @allowances[at].expires
  claim @book() == (old self).book().with_entry(need, at, mb)
  claim @allowances == old @allowances
  claim every other: Need {
    @covered(other) == (old self).covered(other) + if other.has_same_cause(need) { mb } else { 0 }
  }

  claim every other: Need { @billed(other) == (old self).billed(other) }
  claim every other: Need { (old self).has_data_for(other) or not @has_data_for(other) }

  @left[at] -= mb
  @entries.push(Entry { need, mb, allowance: at })
}

// Bills data as excess.
internal fn Ledger.bill(edit self, need: Need, mb: Mb) {
  // Nobody is billed while they have data that they could use.
  proved require mb == 0 or not @has_data_for(need)
  claim @book() == (old self).book().with_bill(need, mb)
  claim @allowances == old @allowances
  claim every other: Need {
    added = if other.has_same_cause(need) { mb } else { 0 }
    @covered(other) == (old self).covered(other) + added
      and @billed(other) == (old self).billed(other) + added
  }

  if mb > 0 { @entries.push(Entry { need, mb, allowance: none }) }
}

// Draws `mb`, and bills whatever the allowances can't give.
internal fn Ledger.cover(edit self, need: Need, mb: Mb) {
  claim @book() == (old self).book().with_cover(need, mb)
  claim @allowances == old @allowances
  claim every other: Need {
    @covered(other) == (old self).covered(other) + if other.has_same_cause(need) { mb } else { 0 }
  }

  claim every other: Need {
    other.has_same_cause(need) or @billed(other) == (old self).billed(other)
  }

  drawn = @draw(need, mb)
  @bill(need, mb - drawn)
}

internal fn Ledger.first_excess_day(self) -> Day? {
  @entries.filter(entry => entry.allowance is none).map(entry => entry.need.day).min()
}

pub fn usage_on(day: Day) -> Need { Need { purpose: :usage, day, until: day } }

// Last month's loans are repaid as the month opens, in data that would have lasted all month.
pub fn repayment(days: Day) -> Need { Need { purpose: :repayment, day: 1, until: days } }
