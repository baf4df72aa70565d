// Short ways to write a family, for the other tests.
import ./accounts { Account, Change, Member }
import ./plans { Plan }
import ./units { Day, Mb }

// In a month of 30 days, these come to 100 MB and 1.00 a day, and to 20 MB and 0.50 a day.
pub const large = Plan { mb: 3_000, fee: 30, excess_per_gb: 10 }
pub const small = Plan { mb: 600, fee: 15, excess_per_gb: 20 }

// A member on the large plan, with usage on the listed days through day 20, and on no others.
pub fn using(days: [(Day, Mb)]) -> Member {
  var usage = List<Mb>.filled(20, 0)
  for (day, mb) in days { usage[day - 1] = mb }
  Member { plan: large, usage }
}

// A family on day 20 of 30.
pub fn family(ann: Member, ben: Member = using([]), cy: Member = using([])) -> Account {
  Account { days: 30, today: 20, members: Map.of_pairs([("Ann", ann), ("Ben", ben), ("Cy", cy)]) }
}

// Ann moves to the small plan.
pub fn downgrade(day: Day) -> Change { Change { member: "Ann", plan: small, day } }
