// Runs a family's month from its first day, as if the revised allowances had been granted all
// along.
import ./accounts { Account, Change }
import ./baselines { Baseline }
import ./books { Book }
import ./ledger { Allowance, Ledger, Need, Origin, Source, repayment, usage_on }
import ./loans
import ./proofs/chains
import ./proofs/grants
import ./proofs/needs
import ./runs { Run, can_open, can_replay, from_loans, from_rollover, opening_book, own_allowances }
import ./spares { Lot, back_gift }
import ./spending { Part }
import ./units { Day, Mb }

pub data Replay {
  ledgers: Map<Text, Ledger>,
  backings: List<Backing>,  // One for each of the account's gifts.
}

// How a gift's megabytes divide.
pub data Backing {
  backed_mb: Mb = 0,     // Drawn from the giver's allowances.
  billed_mb: Mb = 0,     // Not backed but already baseline, so the giver pays for it as excess.
  withdrawn_mb: Mb = 0,  // Neither backed nor baseline, so whoever holds it loses it.
}

// Assigns the gifts and usage of every recorded day. The baseline says how much of each gift its
// recipient keeps whatever happens, which of its parts can be cut, and what rollover is spare.
pub fn replay(account: Account, change: Change?, baseline: Baseline) -> Replay {
  proved require can_replay(account, change, baseline)
  spec run = Run { account, change, baseline }

  // Each ledger holds just what runs.stet says that it should.
  claim result.follows(run, account.today + 1, 0)

  // Every megabyte used comes from exactly one allowance or is billed as excess.
  claim result.covers_usage(account, account.today)

  // What was spent of a gift stays the recipient's, and any shortfall falls on the giver.
  claim result.settles_gifts(account, baseline, account.today + 1, 0)

  // Nobody has an allowance, or pays for anything, that the account doesn't record.
  claim result.grants_only_records(account, change) by {
    prove every name, ledger in result.ledgers {
      grants_only_records(ledger, account, name, change)
    } by {
      grants.has_only_recorded_allowances(run, name, account.today + 1, 0)
    }
  }

  claim result.bills_only_records(account) by {
    prove every name, ledger in result.ledgers { bills_only_records(ledger, account, name) } by {
      needs.has_only_recorded_needs(run, name, account.today + 1, 0)
    }
  }

  var month = open_month(account, change), spare = copy baseline.spare
  for day in 1..account.today + 1 {
    // Each day begins with the usage and the gifts of the earlier days assigned, and no others.
    invariant month.covers_usage(account, day - 1)
    invariant month.settles_gifts(account, baseline, day, 0)
    invariant month.follows(run, day, 0) and spare == run.spare_left(day, 0)

    for number, gift in account.gifts {
      invariant month.covers_usage(account, day - 1)
      invariant month.settles_gifts(account, baseline, day, number)
      invariant month.follows(run, day, number) and spare == run.spare_left(day, number)

      if gift.day == day { month.give(account, change, number, baseline, edit spare) }
    }

    month.use_data(account, day)
  }

  month
}

fn open_month(account: Account, change: Change?) -> Replay {
  proved require can_open(account, change)
  claim result.ledgers.keys() == account.members.keys()
  claim every name, _ in account.members {
    result.ledgers.get(name) is some(ledger)
      and ledger.book() == opening_book(account, name, change)
  }

  claim result.covers_usage(account, 0)
  claim result.backings.size == account.gifts.size
  claim every _, ledger in result.ledgers { is_unused(ledger) }

  var ledgers = Map<Text, Ledger>()
  for name, _ in account.members { ledgers[name] = opening_ledger(account, name, change) }
  Replay { ledgers, backings: List.filled(account.gifts.size, Backing {}) }
}

// Grants all of a member's own allowances, each with its dates, and repays last month's loans.
fn opening_ledger(account: Account, name: Str, change: Change?) -> Ledger {
  proved require can_open(account, change) and account.members.has(name)
  claim result.book() == opening_book(account, name, change)
  claim is_unused(result)
  claim result.covered(repayment(account.days)) == account.member(name).owed_mb

  member = account.member(name)
  schedule = account.schedule(name, change)
  var ledger = Ledger()
  for at, rollover in member.rollover {
    invariant ledger.book() == Book.unused(from_rollover(member.rollover[..at], account.days))

    expires = rollover.expires else account.days
    ledger.grant(Allowance { source: :rollover, mb: rollover.mb, granted: 1, expires })
  }

  shares = schedule.allowances()
  spec with_rollover = ledger.allowances
  for at, allowance in shares {
    invariant ledger.book() == Book.unused(with_rollover + shares[..at])

    ledger.grant(allowance)
  }

  honored = loans.within(member.loans, schedule.next_month().mb)
  spec with_plans = ledger.allowances
  for at, loan in honored {
    invariant ledger.book() == Book.unused(with_plans + from_loans(honored[..at], account.days))

    ledger.grant(Allowance { source: :loan, mb: loan.mb, granted: loan.day, expires: account.days })
  }

  prove ledger.book() == Book.unused(own_allowances(account, name, change))
  ledger.cover(repayment(account.days), member.owed_mb)
  ledger
}

// `spare` is what earlier gifts have left of the spare rollover of the member who switches.
fn Replay.give(
  edit self,
  account: Account,
  change: Change?,
  number: Size,
  baseline: Baseline,
  edit spare: List<Lot>,
) {
  require number < account.gifts.size and number < baseline.spent.size
  proved require can_replay(account, change, baseline)
  spec run = Run { account, change, baseline }
  spec day = account.gifts[number].day
  proved require @covers_usage(account, day - 1) and @settles_gifts(account, baseline, day, number)
  proved require @follows(run, day, number) and spare == run.spare_left(day, number)
  claim @covers_usage(account, day - 1)
  claim @settles_gifts(account, baseline, day, number + 1)
  claim @follows(run, day, number + 1)
  claim spare == run.spare_left(day, number + 1)

  gift = account.gifts[number]
  expires = gift.expires else account.days
  need = Need { purpose: :gift(number), day: gift.day, until: expires }

  // The giver doesn't make up what's cut. The gifts that it's cut from have shrunk by as much, so
  // this draws just what it would have from the rest of their data.
  cut_mb = cut_from(baseline.spent[number].parts, @backings)
  proof chains.cut_is_as_replayed(run, number, baseline.spent[number].parts.size, @backings)

  edit giver = @ledger(gift.from)
  var backed_mb = giver.draw(need, gift.mb - cut_mb)
  kept_mb = max(backed_mb, baseline.spent[number].mb)
  if backed_mb < kept_mb and change?.member == gift.from {
    backed_mb += back_gift(edit giver, edit spare, number, gift.day, kept_mb - backed_mb)
  }

  billed_mb = kept_mb - backed_mb
  giver.bill(need, billed_mb)

  @ledger(gift.to)
    .grant(Allowance { source: :gift(number), mb: kept_mb, granted: gift.day, expires })
  @backings[number] = Backing { backed_mb, billed_mb, withdrawn_mb: gift.mb - kept_mb }
}

// Returns how much a gift loses because of what's withdrawn from the gifts that it was drawn from.
fn cut_from(parts: [Part], backings: [Backing]) -> Int {
  claim result == parts.sum(part => part.loses(withdrawn_from(part.source, backings)))
  claim 0 <= result <= parts.sum(part => part.unspent_mb)

  var cut_mb = 0
  for part in parts {
    if part.source is :gift(earlier) {
      cut_mb += (backings[earlier].withdrawn_mb - part.cushion_mb).clamp(0, part.unspent_mb)
    }
  }

  cut_mb
}

fn Replay.use_data(edit self, account: Account, day: Day) {
  proved require @covers_usage(account, day - 1)
  claim @covers_usage(account, day)
  claim @backings == old @backings
  claim @ledgers.keys() == (old @ledgers).keys()
  claim every name, member in account.members {
    @ledgers.get(name) is some(now)
      and (old @ledgers).get(name) is some(was)
      and now.book() == was.book().with_cover(usage_on(day), member.usage[day - 1])
  }

  claim every name: Text {
    differs_only_in_usage(@ledgers.get(name), (old @ledgers).get(name))
  }

  for name, member in account.members {
    invariant every other, each in account.members {
      @ledgers.get(other) is some(ledger)
        and covers(ledger, each.usage, if _rest.has(other) { day - 1 } else { day })
    }

    invariant every other: Text {
      differs_only_in_usage(@ledgers.get(other), (old @ledgers).get(other))
    }

    invariant @ledgers.keys() == (old @ledgers).keys()
    invariant every other, each in account.members {
      @ledgers.get(other) is some(now)
        and (old @ledgers).get(other) is some(was)
        and now.book()
          == if _rest.has(other) {
            was.book()
          } else {
            was.book().with_cover(usage_on(day), each.usage[day - 1])
          }
    }

    @ledger(name).cover(usage_on(day), member.usage[day - 1])
  }
}

internal fn Replay.ledger(self, name: Str) -> edit Ledger {
  @ledgers.get(name) else panic("every member has a ledger")
}

// The rest of this file defines the terms that the claims use.

// At this point of the run, the members have the ledgers that it gives them, and nobody else has
// one.
internal spec fn Replay.follows(self, run: Run, day: Int, next: Int) -> Bool {
  run.has_point(day, next)
    and @ledgers.keys() == run.account.members.keys()
    and @backings.size == run.account.gifts.size
    and (every name, _ in run.account.members {
      @ledgers.get(name) is some(ledger) and ledger.book() == run.book(name, day, next)
    })
    and every number, _ in run.account.gifts {
      if run.is_made(number, day, next) {
        @backings[number].backed_mb == run.lasting_mb(number) + run.from_spare_mb(number)
          and @backings[number].withdrawn_mb == run.withdrawn_mb(number)
      }
    }
}

// What the family's gifts drew from their givers' own allowances of this origin.
internal spec fn Replay.drawn_for_gifts(self, origin: Origin) -> Int {
  @ledgers.values().sum(ledger => ledger.book().drawn_for_gifts(origin))
}

internal spec fn Replay.grants_only_records(self, account: Account, change: Change?) -> Bool {
  every name, ledger in @ledgers { grants_only_records(ledger, account, name, change) }
}

// The member has their own allowances, and then nothing but gifts to them, with none twice.
spec fn grants_only_records(ledger: Ledger, account: Account, name: Str, change: Change?) -> Bool {
  if not can_open(account, change) or not account.members.has(name) { return false }
  own = own_allowances(account, name, change)
  own.is_prefix_of(ledger.allowances) and every at in own.size..ledger.allowances.size {
    ledger.allowances[at].source is :gift(number)
      and account.gifts.get(number) is some(gift)
      and gift.to == name
      and every earlier in 0..at { ledger.allowances[earlier].source != :gift(number) }
  }
}

internal spec fn Replay.bills_only_records(self, account: Account) -> Bool {
  every name, ledger in @ledgers { bills_only_records(ledger, account, name) }
}

// The member repays what they owe, pays for nothing that isn't recorded, and is billed only for
// what no data of theirs could cover.
spec fn bills_only_records(ledger: Ledger, account: Account, name: Str) -> Bool {
  account.members.get(name) is some(member)
    and ledger.book().repaid_mb() == member.owed_mb
    and ledger.book().bills_only_without_data()
    and every entry in ledger.entries {
      account.records(name, entry.need, ledger.book().source_of(entry))
    }
}

internal spec fn Replay.covers_usage(self, account: Account, last_day: Int) -> Bool {
  every name, member in account.members {
    @ledgers.get(name) is some(ledger) and covers(ledger, member.usage, last_day)
  }
}

// The entries for each day add up to its usage through `last_day`, and to nothing after that.
spec fn covers(ledger: Ledger, usage: [Mb], last_day: Int) -> Bool {
  last_day <= usage.size and every day: Day {
    ledger.covered(usage_on(day)) == if day <= last_day { usage[day - 1] } else { 0 }
  }
}

// The gifts before `day` are settled, and so are that day's before position `next`. The rest
// haven't touched their givers' ledgers.
internal spec fn Replay.settles_gifts(
  self,
  account: Account,
  baseline: Baseline,
  day: Int,
  next: Int,
) -> Bool {
  @backings.size == account.gifts.size and every number, gift in account.gifts {
    if gift.day < day or (gift.day == day and number < next) {
      @is_settled(account, number, baseline)
    } else {
      @has_cost(account, number, Backing {})
    }
  }
}

spec fn Replay.is_settled(self, account: Account, number: Size, baseline: Baseline) -> Bool {
  if number >= account.gifts.size or number >= @backings.size or number >= baseline.spent.size {
    return false
  }

  gift = account.gifts[number]
  backing = @backings[number]
  kept = backing.backed_mb + backing.billed_mb
  kept + backing.withdrawn_mb == gift.mb
    and kept >= baseline.spent[number].mb
    and (backing.billed_mb == 0 or kept == baseline.spent[number].mb)
    and @has_cost(account, number, backing)
    and @ledgers.get(gift.to) is some(recipient)
    and any allowance in recipient.allowances {
      allowance.source == :gift(number)
        and allowance.mb == kept
        and allowance.granted == gift.day
        and allowance.expires == (gift.expires else account.days)
    }
}

// Everyone but `member` has the usage, the bills and the data of their own that they really had.
internal spec fn Replay.keeps_own_data(self, account: Account, member: Str) -> Bool {
  account.is_valid() and every name, ledger in @ledgers {
    name == member
      or (account.members.has(name)
        and ledger.book().differs_only_in_gifts(Run.as_recorded(account).final_book(name)))
  }
}

// The gifts of everyone but `member` lose only what's cut from them.
internal spec fn Replay.only_cuts_gifts(
  self,
  account: Account,
  member: Str,
  baseline: Baseline,
) -> Bool {
  every number, gift in account.gifts { gift.from == member or @is_only_cut(number, baseline) }
}

// Nothing is billed for the gift, and all that's withdrawn from it is what its parts lost.
internal spec fn Replay.is_only_cut(self, number: Size, baseline: Baseline) -> Bool {
  @backings.get(number) is some(backing)
    and baseline.spent.get(number) is some(gift)
    and backing.billed_mb == 0
    and backing.withdrawn_mb
      == gift.parts.sum(part => part.loses(withdrawn_from(part.source, @backings)))
}

// Nothing is withdrawn from a member's own data.
pub spec fn withdrawn_from(source: Source, backings: [Backing]) -> Int {
  :gift(number) = source else return 0
  backings.get(number)?.withdrawn_mb else 0
}

// The giver's ledger has these amounts for the gift. Nothing is said of a gift that
// `Account.check` would refuse for its giver or its expiry.
spec fn Replay.has_cost(self, account: Account, number: Size, backing: Backing) -> Bool {
  if number >= account.gifts.size { return false }
  gift = account.gifts[number]
  until = gift.expires else account.days
  giver = @ledgers.get(gift.from) else return true
  if until < gift.day { return true }
  need = Need { purpose: :gift(number), day: gift.day, until }
  giver.covered(need) == backing.backed_mb + backing.billed_mb
    and giver.billed(need) == backing.billed_mb
}

// Nothing has been used or given away yet.
spec fn is_unused(ledger: Ledger) -> Bool {
  every need: Need {
    need.purpose is :repayment or (ledger.covered(need) == 0 and ledger.billed(need) == 0)
  }
}

// The allowances are the same, and so are the entries for anything but usage.
spec fn differs_only_in_usage(after: Ledger?, before: Ledger?) -> Bool {
  now = after else return before is none
  was = before else return false
  now.allowances == was.allowances and every need: Need {
    need.purpose is :usage
      or (now.covered(need) == was.covered(need) and now.billed(need) == was.billed(need))
  }
}
