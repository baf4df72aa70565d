// Makes random families and months ahead. coverage.tests checks that they're varied enough.
import random
import ./accounts { Account, Change, Gift, Member, Rollover }
import ./loans { Loan }
import ./model { as_recorded }
import ./months { Ahead, RegularGift }
import ./plans { Plan }
import ./quotes { quote }
import ./units { Day, Money }

// These aren't in alphabetical order, so that nothing can rely on that.
const all_names: List<Text> = ["Cy", "Ann", "Gus", "Ben", "Flo", "Di", "Hal", "Eve"]

// The limits of a random family.
pub data Shape {
  members: Int where 1 <= it <= 8 = 3,
  max_days: Day = 7,
  max_gifts: Int where 0 <= it <= 24 = 6,
  max_daily_mb: Int where 0 <= it <= 5 = 5,
  gifts_roll_over: Bool = false,
  // The member who switches downgrades, has used little, gives most, and has more rollover.
  has_spare: Bool = false,
}

// Gives families of every size in turn.
pub fn any_size(seed: Int) -> Shape {
  members = 1 + seed % all_names.size
  Shape { members, max_gifts: 3 * members }
}

// Gives families who make many gifts and use little data, so that it's passed on unspent.
pub fn generous(seed: Int) -> Shape {
  Shape { members: 2 + seed % 3, max_gifts: 20, max_daily_mb: seed / 3 % 4 }
}

// Gives families of both kinds, whose gifts roll over.
pub fn with_gift_rollover(seed: Int) -> Shape {
  Shape { ..if seed % 5 == 0 { any_size(seed) } else { generous(seed) }, gifts_roll_over: true }
}

// Gives families who make many gifts, and whose member who switches has rollover to spare.
pub fn with_spare(seed: Int) -> Shape {
  Shape {
    members: 2 + seed % 2,
    max_days: 10,
    max_gifts: 16,
    gifts_roll_over: seed % 5 < 2,
    has_spare: true,
  }
}

// Gifts come in any order, and may be passed on or given back. One that the model finds
// impossible on the old plan has to be refused, and is then left out.
pub fn random_case(seed: Int, shape: Shape) -> (Account, Change) {
  var rng = random.new(seed)
  names = all_names[..shape.members]
  days = 1 + rng.below(shape.max_days)
  today = 1 + if shape.has_spare { max(rng.below(days), rng.below(days)) } else { rng.below(days) }
  var change = Change {
    member: names[rng.below(names.size)],
    plan: random_plan(edit rng),
    day: 1 + rng.below(days),
  }

  var account = Account { days, today, members: Map(), gifts_roll_over: shape.gifts_roll_over }
  for name in names {
    account.members[name] = random_member(edit rng, days, today, shape)
  }

  if shape.has_spare {
    edit member = account.members[change.member]
    for edit mb in member.usage { mb /= 5 }
    member.expected_daily_mb = rng.below(8)
    for _ in 0..3 {
      member.rollover.push(Rollover { mb: rng.below(7), expires: 1 + rng.below(days) })
    }

    change.plan.mb /= 8
    change.day = min(change.day, 1 + rng.below(days))
  }

  if names.size == 1 { return (account, change) }

  for _ in 0..rng.below(shape.max_gifts + 1) {
    day = 1 + rng.below(today)
    giver = if shape.has_spare and rng.below(2) == 0 {
      names.find(change.member) else panic("it's one of them")
    } else {
      rng.below(names.size)
    }

    account.gifts.push(Gift {
      day,
      from: names[giver],
      to: names[(giver + 1 + rng.below(names.size - 1)) % names.size],
      mb: rng.below(10),
      expires: if rng.below(2) == 0 { day + rng.below(days - day + 1) } else { none },
    })

    if as_recorded(account).backings.any((_, backing) => backing.withdrawn_mb > 0) {
      expect quote(account, change) fails :gift_never_backed(_, _)
      _ = account.gifts.pop()
    }
  }

  (account, change)
}

fn random_member(edit rng: random.Rng, days: Int, today: Int, shape: Shape) -> Member {
  plan = random_plan(edit rng)
  Member {
    plan,
    usage: List.filled_by(today, _ => rng.below(shape.max_daily_mb + 1)),
    rollover: List.filled_by(rng.below(3), _ => Rollover {
      mb: rng.below(5),
      expires: if rng.below(4) == 0 { none } else { 1 + rng.below(days) },
    }),
    loans: List.filled_by(rng.below(3), _ => Loan {
      day: 1 + rng.below(today),
      mb: rng.below(plan.mb / 2 + 1),
    }),
    owed_mb: if rng.below(3) == 0 { rng.below(5) } else { 0 },
    expected_daily_mb: if rng.below(2) == 0 { rng.below(shape.max_daily_mb + 1) } else { none },
  }
}

fn random_plan(edit rng: random.Rng) -> Plan {
  Plan {
    mb: rng.below(25),
    fee: Money.units(rng.below(300)),
    excess_per_gb: Money.units(rng.below(40_000)),
  }
}

// Regular gifts come in any order, and may be dated after a month's end.
pub fn random_ahead(seed: Int, account: Account, max_days: Day = 7) -> Ahead {
  var rng = random.new(~seed)
  names = account.members.keys()
  count = 1 + rng.below(if rng.below(8) == 0 { 12 } else { 3 })
  var ahead = Ahead { months: List.filled_by(count, _ => 1 + rng.below(max_days)) }
  if names.size == 1 { return ahead }

  for _ in 0..rng.below(6) {
    giver = rng.below(names.size)
    ahead.gifts.push(RegularGift {
      day: 1 + rng.below(max_days),
      from: names[giver],
      to: names[(giver + 1 + rng.below(names.size - 1)) % names.size],
      mb: rng.below(25),
    })
  }

  ahead
}
