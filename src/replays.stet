// Runs a family's month from its first day, as if the revised allowances had been granted all
// along.
import ./accounts { Account, Change }
import ./ledger { Allowance, Ledger, usage_on }
import ./units { Day, Mb }

pub data Replay { ledgers: Map<Text, Ledger> }

// Assigns the usage of every recorded day. The account and the change must have been checked.
pub fn replay(account: Account, change: Change?) -> Replay {
  // Every megabyte used comes from exactly one allowance or is billed as excess.
  claim result.covers_usage(account, account.today)

  var month = open_month(account, change)
  for day in 1..account.today + 1 {
    invariant month.covers_usage(account, day - 1)

    month.use_data(account, day)
  }

  month
}

pub spec fn Replay.covers_usage(self, account: Account, last_day: Int) -> Bool {
  every name, member in account.members {
    @ledgers.get(name) is some(ledger) and covers(ledger, member.usage, last_day)
  }
}

// The entries for each day add up to its usage through `last_day`, and to nothing after that.
spec fn covers(ledger: Ledger, usage: [Mb], last_day: Int) -> Bool {
  last_day <= usage.size and every day: Day {
    ledger.covered(usage_on(day)) == if day <= last_day { usage[day - 1] } else { 0 }
  }
}

fn open_month(account: Account, change: Change?) -> Replay {
  claim result.covers_usage(account, 0)

  var ledgers = Map<Text, Ledger>()
  for name, _ in account.members { ledgers[name] = opening_ledger(account, name, change) }
  Replay { ledgers }
}

fn opening_ledger(account: Account, name: Str, change: Change?) -> Ledger {
  claim result.entries.is_empty()

  var ledger = Ledger()
  for rollover in account.member(name).rollover {
    expires = rollover.expires else account.days
    ledger.grant(Allowance { source: :rollover, mb: rollover.mb, granted: 1, expires })
  }

  for allowance in account.schedule(name, change).allowances() { ledger.grant(allowance) }
  ledger
}

fn Replay.use_data(edit self, account: Account, day: Day) {
  proved require @covers_usage(account, day - 1)
  claim @covers_usage(account, day)

  for name, member in account.members {
    invariant every other, each in account.members {
      @ledgers.get(other) is some(ledger)
        and covers(ledger, each.usage, if _rest.has(other) { day - 1 } else { day })
    }

    @ledger(name).cover(usage_on(day), member.usage[day - 1])
  }
}

pub fn Replay.ledger(self, name: Str) -> edit Ledger {
  @ledgers.get(name) else panic("every member has a ledger")
}
