// What the carrier has recorded of a family's month, and the change that they're asking about.
import json { Json }
import ./ledger { Need, Source }
import ./loans { Loan }
import ./plans { Plan, Schedule, Switch }
import ./units { Day, Mb }

pub data Account {
  days: Day,  // The length of the billing month.
  today: Day,
  members: Map<Text, Member>,     // By name.
  gifts: List<Gift> = [],         // Those on the same day are made in this order.
  gifts_roll_over: Bool = false,  // Whether what's left of a gift rolls over for its holder.
}

pub data Member {
  plan: Plan,
  usage: List<Mb>,  // One figure for each day, from the first through today.
  rollover: List<Rollover> = [],
  loans: List<Loan> = [],
  owed_mb: Mb = 0,                // What was borrowed from this month during the last one.
  expected_daily_mb: Mb? = none,  // For the days after today.
}

// Data that's left from earlier months. Without `expires`, it lasts through this one.
pub data Rollover { mb: Mb, expires: Day? = none }

// Without `expires`, a gift lasts through the month. It's backed by data that lasts as long, or
// after a switch by its giver's spare rollover, as far as it was spent before that expired.
pub data Gift is Json { day: Day, from: Text, to: Text, mb: Mb, expires: Day? = none }

// `day` is the first day on the new plan, and may be in the past.
pub data Change { member: Text, plan: Plan, day: Day }

// Why a change can't be quoted.
pub type Refusal =
  | outside_month(what: Text, day: Day, days: Day)
  | wrong_usage_count(member: Text, count: Size, today: Day)
  | unknown_member(Text)
  | after_today(what: Text, day: Day)
  | borrowed_too_much(member: Text, plan_mb: Mb)
  | gift_to_self(Gift)
  | gift_expires_early(Gift)
  | gift_never_backed(gift: Gift, available_mb: Mb)
  | bill_too_large

pub Gift is Shown {
  fn text(self) -> Text { "{@from}'s gift of {@mb} MB to {@to} on day {@day}" }
}

pub Refusal is Shown {
  fn text(self) -> Text {
    match self {
      :outside_month(what, day, days) => "{what} is day {day}, but the month ends on day {days}"
      :wrong_usage_count(member, count, today) =>
        "{member}'s usage needs a figure for each day through day {today}, but has {count}"
      :unknown_member(name) => "{name} isn't a member of the family"
      :after_today(what, day) => "{what} is dated day {day}, which is after today"
      :borrowed_too_much(member, plan_mb) =>
        "{member}'s loans come to more than the {plan_mb} MB of next month's allowance"
      :gift_to_self(gift) => "{gift} needs two different members"
      :gift_expires_early(gift) => "{gift} expires before it's made"
      :gift_never_backed(gift, available_mb) =>
        "{gift} was impossible on the old plan too: only {available_mb} MB would last as long as it"
      :bill_too_large => "the bill is too large to work out"
    }
  }
}

// Fails with a Refusal if the account's parts don't fit together.
internal fn Account.check(self) {
  claim succeeds == @is_valid()

  @check_in_month("today", @today)
  for name, member in @members { @check_records(name, member) }
  for gift in @gifts { @check_gift(gift) }
}

fn Account.check_records(self, name: Str, member: Member) {
  claim succeeds == @has_valid_records(member)

  if member.usage.size != @today {
    fail Refusal.wrong_usage_count(name, member.usage.size, @today)
  }

  for rollover in member.rollover {
    @check_in_month("the expiry of {name}'s rollover", rollover.expires else @days)
  }

  for loan in member.loans {
    if loan.day > @today { fail Refusal.after_today("{name}'s loan", loan.day) }
  }

  if member.loans.sum(loan => loan.mb) > member.plan.mb {
    fail Refusal.borrowed_too_much(name, member.plan.mb)
  }
}

fn Account.check_gift(self, gift: Gift) {
  claim succeeds == @is_valid_gift(gift)

  @check_member(gift.from)
  @check_member(gift.to)
  if gift.from == gift.to { fail Refusal.gift_to_self(gift) }
  if gift.day > @today {
    fail Refusal.after_today("{gift.from}'s gift to {gift.to}", gift.day)
  }

  expires = gift.expires else @days
  @check_in_month("the expiry of {gift}", expires)
  if expires < gift.day { fail Refusal.gift_expires_early(gift) }
}

internal fn Account.check_change(self, change: Change) {
  claim succeeds == (@members.has(change.member) and change.day <= @days)

  @check_member(change.member)
  @check_in_month("the switch", change.day)
}

fn Account.check_in_month(self, what: Str, day: Day) {
  if day > @days { fail Refusal.outside_month(what, day, @days) }
}

fn Account.check_member(self, name: Str) {
  if not @members.has(name) { fail Refusal.unknown_member(name) }
}

internal fn Account.member(self, name: Str) -> read Member {
  @members.get(name) else panic("the account was checked")
}

// The plans that a member is on if the change is made.
internal fn Account.schedule(self, name: Str, change: Change?) -> Schedule {
  claim result == @plans_of(name, change)

  unchanged = Schedule { days: @days, plan: @member(name).plan }
  if change is some(asked) and asked.member == name {
    Schedule { ..unchanged, switch: Switch { plan: asked.plan, day: asked.day } }
  } else {
    unchanged
  }
}

// Without a figure of their own, a member is expected to keep to their average, rounded up.
internal fn Member.daily_forecast(self) -> Mb {
  claim @expects_daily(result)

  @expected_daily_mb else @usage.sum().ceil_div(@usage.size)
}

// The account as it's expected to be at the end of `day`, with no more gifts or loans.
internal fn Account.as_of(self, day: Day) -> Account {
  proved require @is_valid() and @today <= day <= @days
  claim result.is_valid()
  claim result.days == @days and result.today == day and result.gifts == @gifts
  claim result.members.keys() == @members.keys() and result.gifts_roll_over == @gifts_roll_over
  claim every name, member in @members {
    result.members.get(name) is some(later) and later.is_forecast_of(member)
  }

  var members = @members
  for _, edit member in members { member.usage.grow_to(day, member.daily_forecast()) }
  Account { ..self, today: day, members }
}

internal fn Account.at_month_end(self) -> Account {
  proved require @is_valid()
  claim identical(result, @as_of(@days))

  @as_of(@days)
}

// The rest of this file defines the terms that the claims use.

internal spec fn Account.is_valid(self) -> Bool {
  @today <= @days
    and (every _, member in @members { @has_valid_records(member) })
    and (every gift in @gifts { @is_valid_gift(gift) })
}

internal spec fn Account.has_valid_records(self, member: Member) -> Bool {
  member.usage.size == @today
    and (every rollover in member.rollover { (rollover.expires else @days) <= @days })
    and (every loan in member.loans { loan.day <= @today })
    and member.loans.sum(loan => loan.mb) <= member.plan.mb
}

internal spec fn Account.is_valid_gift(self, gift: Gift) -> Bool {
  @members.has(gift.from)
    and @members.has(gift.to)
    and gift.from != gift.to
    and gift.day <= @today
    and gift.day <= (gift.expires else @days) <= @days
}

// Only the member who asked switches, to the plan and on the day that they asked for.
internal spec fn Account.plans_of(self, name: Str, change: Change?) -> Schedule {
  require @members.has(name)
  require if change is some(asked) and asked.member == name { asked.day <= @days }

  plan = @members[name].plan
  asked = change else return Schedule { days: @days, plan }
  if asked.member != name { return Schedule { days: @days, plan } }
  Schedule { days: @days, plan, switch: Switch { plan: asked.plan, day: asked.day } }
}

// The need is for a recorded day's usage, a gift that this member made, or last month's loans.
// Only rollover can back a gift without lasting as long.
internal spec fn Account.records(self, name: Str, need: Need, source: Source?) -> Bool {
  match need.purpose {
    :usage => need.until == need.day <= @today
    :gift(number) => @gifts.get(number) is some(gift)
      and gift.from == name
      and need.day == gift.day
      and (need.until == (gift.expires else @days) or source == :rollover)
    :repayment => need.day == 1 and need.until == @days
  }
}

// `mb` is the member's own figure, or else the least that's no lower than their average.
internal spec fn Member.expects_daily(self, mb: Int) -> Bool {
  if @expected_daily_mb is some(given) { return mb == given }
  (mb - 1) * @usage.size < @usage.sum() <= mb * @usage.size
}

// The records are the same, and each day that's been added has the expected usage.
internal spec fn Member.is_forecast_of(self, recorded: Member) -> Bool {
  self == Member { ..recorded, usage: @usage }
    and recorded.usage.is_prefix_of(@usage)
    and every at in recorded.usage.size..@usage.size { recorded.expects_daily(@usage[at]) }
}
