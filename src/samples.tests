// Short ways to write a family and to read its ledgers, for the other tests.
import ./accounts { Account, Change, Gift, Member }
import ./loans { Loan }
import ./plans { Plan }
import ./replays { Replay }
import ./units { Day, Mb }

pub fn gift(day: Day, from: Str, to: Str, mb: Mb) -> Gift { Gift { day, from, to, mb } }

// Adds usage to an account. Each item has a member, a day, and what they used on it.
pub fn with_usage(take account: Account, usage: [(Str, Day, Mb)]) -> Account {
  for (name, day, mb) in usage { account.members[name].usage[day - 1] = mb }
  account
}

// In a month of 30 days, these come to 100 MB and 1.00 a day, and to 20 MB and 0.50 a day.
pub const large = Plan { mb: 3_000, fee: 30, excess_per_gb: 10 }
pub const small = Plan { mb: 600, fee: 15, excess_per_gb: 20 }

// A member on the large plan, with usage on the listed days through day 20, and on no others.
pub fn using(days: [(Day, Mb)]) -> Member {
  var usage = List<Mb>.filled(20, 0)
  for (day, mb) in days { usage[day - 1] = mb }
  Member { plan: large, usage }
}

// A family on day 20 of 30.
pub fn family(ann: Member, ben: Member = using([]), cy: Member = using([])) -> Account {
  Account { days: 30, today: 20, members: Map.of_pairs([("Ann", ann), ("Ben", ben), ("Cy", cy)]) }
}

// Ann moves to the small plan.
pub fn downgrade(day: Day) -> Change { Change { member: "Ann", plan: small, day } }

// The plans of the families on day 10, below. In a month of 30 days, the first two come to 300 MB
// and to 100 MB a day.
pub const roomy = Plan { mb: 9_000, fee: 40, excess_per_gb: 10 }
pub const modest = Plan { mb: 3_000, fee: 20, excess_per_gb: 10 }
pub const tiny = Plan { mb: 1_000, fee: 10, excess_per_gb: 10 }

// A family on day 10 of 30, who each use the same every day. Ann is on the roomy plan, and any
// others are on the tiny one.
pub fn steady(daily_mb: [Mb]) -> Account {
  var account = Account { days: 30, today: 10, members: Map() }
  for at, mb in daily_mb {
    account.members[["Ann", "Ben", "Cy"][at]] = Member {
      plan: if at == 0 { roomy } else { tiny },
      usage: List.filled(10, mb),
    }
  }

  account
}

// A steady family who have used only what's listed, and expect to use no more.
pub fn idle_family(usage: [(Str, Day, Mb)] = [], members: Size = 2) -> Account {
  var account = steady(List.filled(members, 0))
  for _, edit member in account.members { member.expected_daily_mb = 0 }
  with_usage(account, usage)
}

// A steady family whose gifts roll over.
pub fn rolling(daily_mb: [Mb], gifts: List<Gift>) -> Account {
  Account { ..steady(daily_mb), gifts, gifts_roll_over: true }
}

pub const to_modest = Change { member: "Ann", plan: modest, day: 10 }

// Ann borrowed 5,000 MB on day 1, used it and all of her plan, and has used nothing since.
pub fn in_debt() -> Account {
  var account = steady([0])
  edit ann = account.members["Ann"]
  ann.usage[0] = 14_000
  ann.loans = [Loan { day: 1, mb: 5_000 }]
  ann.expected_daily_mb = 0
  account
}

pub const to_dearer_excess = Change { ..to_modest, plan: Plan { ..modest, excess_per_gb: 12 } }

// A line for each of a member's entries.
pub fn story(month: Replay, name: Str) -> List<Text> {
  ledger = month.ledgers[name]
  ledger.entries.map(entry => {
    source = if entry.allowance is some(at) { "{ledger.allowances[at].source}" } else { "excess" }
    "day {entry.need.day}: {entry.mb} of {source} for {entry.need.purpose}"
  })
}
