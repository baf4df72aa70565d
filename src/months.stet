// The billing months after this one, and the account that each of them is expected to have.
import json { Json }
import ./accounts { Account, Change, Gift, Member, Rollover }
import ./runs { can_open }
import ./statements { Statement }
import ./units { Day, Mb, max_mb }

const max_months = 12

pub data Ahead {
  months: List<Day>,              // The length of each billing month after this one.
  gifts: List<RegularGift> = [],  // Those that fall on the same day are made in this order.
}

// It's made in every month ahead, on `day` or else on the last day of a shorter month.
pub data RegularGift is Json { day: Day, from: Text, to: Text, mb: Mb }

// Why the months ahead can't be shown. These aren't cases of Refusal, since a new case there would
// break the `match` of a caller who never looks ahead.
pub type AheadRefusal =
  | wrong_month_count(Size)
  | unknown_member(gift: RegularGift, name: Text)
  | gift_to_self(RegularGift)
  | total_too_large

pub RegularGift is Shown {
  fn text(self) -> Text { "{@from}'s regular gift of {@mb} MB to {@to} on day {@day}" }
}

pub AheadRefusal is Shown {
  fn text(self) -> Text {
    match self {
      :wrong_month_count(count) =>
        "there must be 1 to {max_months} months ahead, but there are {count}"
      :unknown_member(gift, name) => "{gift} names {name}, who isn't a member of the family"
      :gift_to_self(gift) => "{gift} needs two different members"
      :total_too_large => "the total for the months ahead is too large to work out"
    }
  }
}

// Fails with an AheadRefusal if the months or the gifts don't make sense for this family.
internal fn Ahead.check(self, account: Account) {
  claim succeeds == @suits(account)

  if not (1 <= @months.size <= max_months) { fail AheadRefusal.wrong_month_count(@months.size) }

  for gift in @gifts {
    if not account.members.has(gift.from) { fail AheadRefusal.unknown_member(gift, gift.from) }
    if not account.members.has(gift.to) { fail AheadRefusal.unknown_member(gift, gift.to) }
    if gift.from == gift.to { fail AheadRefusal.gift_to_self(gift) }
  }
}

// The account as it's expected to be at the end of a month ahead that has `days` days. `before` has
// the statements of the month before it, and any `change` has been made by then.
internal fn Ahead.account_for(
  self,
  days: Day,
  before: Map<Text, Statement>,
  account: Account,
  change: Change?,
) -> Account {
  proved require can_open(account, change) and @suits(account)
  claim result.is_valid() and result.days == days and result.today == days
  claim result.members.keys() == account.members.keys()
  claim result.gifts_roll_over == account.gifts_roll_over

  // Each member begins with exactly the rollover and the debt that they were left with.
  claim every name, member in result.members {
    before.get(name) is some(left) and begins_with(member, left)
  }

  // Only the member who switched has a new plan, and everyone uses their daily figure.
  claim every name, recorded in account.members {
    result.members.get(name) is some(member)
      and member.plan
        == (if change is some(made) and made.member == name { made.plan } else { recorded.plan })
      and every mb in member.usage { recorded.expects_daily(mb) }
  }

  claim result.gifts.size == @gifts.size and every number, gift in result.gifts {
    regular = @gifts[number]
    gift == Gift {
      day: if regular.day <= days { regular.day } else { days },
      from: regular.from,
      to: regular.to,
      mb: regular.mb,
    }
  }

  var members = Map<Text, Member>()
  for name, member in account.members {
    members[name] = Member {
      plan: account.schedule(name, change).next_month(),
      usage: List.filled(days, member.daily_forecast()),
      rollover: as_rollover(before[name].rollover_mb),
      owed_mb: before[name].owed_mb,
    }
  }

  Account {
    days,
    today: days,
    members,
    gifts: @gifts.map(gift => gift.in_month_of(days)),
    gifts_roll_over: account.gifts_roll_over,
  }
}

// With gifts from several plans, a member can roll over more than one allowance can hold.
fn as_rollover(mb: Int) -> List<Rollover> {
  claim result.sum(piece => piece.mb) == mb
  claim every piece in result { piece.expires is none }

  var pieces = List<Rollover>(), rest = mb
  while rest > max_mb {
    invariant pieces.sum(piece => piece.mb) + rest == mb

    pieces.push(Rollover { mb: max_mb })
    rest -= max_mb
  }

  pieces.push(Rollover { mb: rest })
  pieces
}

fn RegularGift.in_month_of(self, days: Day) -> Gift {
  Gift { day: min(@day, days), from: @from, to: @to, mb: @mb }
}

// The rest of this file defines the terms that the claims use.

internal spec fn Ahead.suits(self, account: Account) -> Bool {
  1 <= @months.size <= 12 and every gift in @gifts {
    account.members.has(gift.from) and account.members.has(gift.to) and gift.from != gift.to
  }
}

// The rollover lasts through the month, and nothing is borrowed.
pub spec fn begins_with(member: Member, left: Statement) -> Bool {
  member.rollover.sum(piece => piece.mb) == left.rollover_mb
    and (every piece in member.rollover { piece.expires is none })
    and member.owed_mb == left.owed_mb
    and member.loans.is_empty()
}
