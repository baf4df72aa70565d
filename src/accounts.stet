// What the carrier has recorded of a family's month, and the change that they're asking about.
import ./plans { Plan, Schedule, Switch }
import ./units { Day, Mb }

pub data Account {
  days: Day,  // The length of the billing month.
  today: Day,
  members: Map<Text, Member>,  // By name.
}

pub data Member {
  plan: Plan,
  usage: List<Mb>,  // One figure for each day, from the first through today.
  rollover: List<Rollover> = [],
}

// Data that's left from earlier months. Without `expires`, it lasts through this one.
pub data Rollover { mb: Mb, expires: Day? = none }

// `day` is the first day on the new plan, and may be in the past.
pub data Change { member: Text, plan: Plan, day: Day }

// Why an account or a change can't be true.
pub type Refusal =
  | outside_month(what: Text, day: Day, days: Day)
  | wrong_usage_count(member: Text, count: Size, today: Day)
  | unknown_member(Text)

pub Refusal is Shown {
  fn text(self) -> Text {
    match self {
      :outside_month(what, day, days) => "{what} is day {day}, but the month ends on day {days}"
      :wrong_usage_count(member, count, today) =>
        "{member}'s usage needs a figure for each day through day {today}, but has {count}"
      :unknown_member(name) => "{name} isn't a member of the family"
    }
  }
}

// Fails with a Refusal if the account's parts don't fit together.
pub fn Account.check(self) {
  @check_in_month("today", @today)
  for name, member in @members {
    if member.usage.size != @today {
      fail Refusal.wrong_usage_count(name, member.usage.size, @today)
    }

    for rollover in member.rollover {
      @check_in_month("the expiry of {name}'s rollover", rollover.expires else @days)
    }
  }
}

pub fn Account.check_change(self, change: Change) {
  @check_member(change.member)
  @check_in_month("the switch", change.day)
}

fn Account.check_in_month(self, what: Str, day: Day) {
  if day > @days { fail Refusal.outside_month(what, day, @days) }
}

fn Account.check_member(self, name: Str) {
  if not @members.has(name) { fail Refusal.unknown_member(name) }
}

pub fn Account.member(self, name: Str) -> read Member {
  @members.get(name) else panic("the account was checked")
}

// The plans that a member is on if the change is made.
pub fn Account.schedule(self, name: Str, change: Change?) -> Schedule {
  unchanged = Schedule { days: @days, plan: @member(name).plan }
  if change is some(asked) and asked.member == name {
    Schedule { ..unchanged, switch: Switch { plan: asked.plan, day: asked.day } }
  } else {
    unchanged
  }
}
