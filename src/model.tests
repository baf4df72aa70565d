// A slow model of the rules, which handles one megabyte at a time. agreement.tests compares it with
// the library. So that no slip can be in both, it imports only types, and calls none of their
// methods.
import ../allowance {
  Account, Ahead, Backing, Change, Choice, Day, DayAhead, Gift, Mb, Member, Money, Month, Plan,
  Projection, RegularGift, Rollover, ShortGift, Statement,
}

// In the order of use, among megabytes that expire together.
pub type Kind = rollover | gift | plan | loan

pub data Megabyte { owner: Text, kind: Kind, granted: Int, expires: Int, gift: Int? = none }

pub data Model {
  account: Account,
  change: Change?,
  granted: List<Megabyte> = [],
  unused: List<Megabyte> = [],
  used: List<Megabyte> = [],
  excess: List<(Text, Int)> = [],  // The payer and the day of each megabyte.
  backings: Map<Int, Backing> = Map(),
  drawn: List<Given> = [],  // In the order drawn.
  cut: Set<Given> = Set(),
  spare: List<Megabyte> = [],  // The spare rollover that hasn't backed a gift yet.
}

// The `nth` megabyte of a gift, and the earlier gift that it came from, if any.
pub data Given { gift: Int, nth: Int, from: Int?, kind: Kind }

// What became of the gifts and the rollover by the end of `day`, when nobody switched.
pub data History {
  day: Int,
  held: List<Int>,
  spent: List<Int>,
  drawn: List<Given>,
  spare: List<Megabyte>,
}

// This month, from its first day.

// Goes through the month to `last_day`. With no history, what a giver can't back is withdrawn.
pub fn run(account: Account, change: Change?, history: History?, last_day: Int) -> Model {
  var model = Model { account, change, spare: history?.spare else [] }
  for name, member in account.members { model.open(name, member) }
  for day in 1..=last_day {
    for number, gift in account.gifts {
      if gift.day == day { model.give(number, gift, history) }
    }

    for name, member in account.members {
      average = member.usage.sum().ceil_div(account.today)
      model.use(
        name,
        member.usage.get(day - 1) else member.expected_daily_mb else average,
        day,
        until: day,
      )
    }
  }

  model
}

pub fn as_recorded(account: Account) -> Model { run(account, none, none, account.today) }

fn Model.open(edit self, name: Str, member: Member) {
  days = @account.days
  base = Megabyte { owner: name, kind: :plan, granted: 1, expires: days }
  for rollover in member.rollover {
    @add(rollover.mb, Megabyte { ..base, kind: :rollover, expires: rollover.expires else days })
  }

  if @change is some(change) and change.member == name {
    first_day = change.day
    new_mb = (change.plan.mb * (days - first_day + 1)).ceil_div(days)
    @add(member.plan.mb * (first_day - 1) / days, base)
    @add(new_mb, Megabyte { ..base, granted: first_day })
  } else {
    @add(member.plan.mb, base)
  }

  borrowed = member.loans.flat_map(loan => List.filled(loan.mb, Int(loan.day))).sorted()
  for day in borrowed.first_items(@plan(name, days).mb) {
    @add(1, Megabyte { ..base, kind: :loan, granted: day })
  }

  @use(name, member.owed_mb, 1, until: days)
}

fn Model.plan(self, name: Str, day: Int) -> Plan {
  if @change is some(change) and change.member == name and day >= change.day { return change.plan }
  @account.members[name].plan
}

fn Model.add(edit self, count: Int, megabyte: Megabyte) {
  for _ in 0..count {
    @granted.push(megabyte)
    @unused.push(megabyte)
  }
}

fn Model.use(edit self, name: Str, count: Int, day: Int, until: Int) {
  for _ in 0..count {
    if @take_one(name, day, until) is some(mb) { @used.push(mb) } else { @excess.push((name, day)) }
  }
}

fn Model.take_one(edit self, name: Str, day: Int, until: Int, like: Given? = none) -> Megabyte? {
  @unused.sort_by(mb => (mb.expires, Int(mb.kind), mb.granted))
  at = try @unused.find_where(
    mb => mb.owner == name
      and mb.granted <= day
      and until <= mb.expires
      and if like is some(given) { mb.gift == given.from } else { true }
  )
  @unused.remove(at)
}

// Each megabyte that was passed on comes from the same gift as with no switch, unless it's cut.
fn Model.give(edit self, number: Int, gift: Gift, history: History?) {
  expires = gift.expires else @account.days
  var backing = Backing {}, from_spare = 0
  for nth in 0..gift.mb {
    given = history?.drawn.first_where(each => each.gift == number and each.nth == nth)
    is_cut = given is some(each) and @cut.has(each)
    if not is_cut and @take_one(gift.from, gift.day, expires, like: given) is some(taken) {
      backing.backed_mb += 1
      @drawn.push(Given { gift: number, nth, from: taken.gift, kind: taken.kind })
    } else if not is_cut and history is some(past) and nth < past.spent[number] {
      if @take_spare(number, from_spare, past) {
        from_spare += 1
        backing.backed_mb += 1
        @drawn.push(Given { gift: number, nth, from: none, kind: :rollover })
      } else {
        backing.billed_mb += 1
        @excess.push((gift.from, gift.day))
      }
    } else {
      backing.withdrawn_mb += 1
      continue
    }

    @add(1, Megabyte { owner: gift.to, kind: :gift, granted: gift.day, expires, gift: number })
  }

  @backings[number] = backing
  if history is some(past) {
    for _ in past.held[number]..backing.withdrawn_mb { @cut_one(number, past) }
  }
}

// Takes the giver's spare megabyte that expires soonest, among those by whose last day more of the
// gift was spent than the `taken` that spare rollover already backs.
fn Model.take_spare(edit self, number: Int, taken: Int, history: History) -> Bool {
  spare = @spare
      .filter(mb => mb.owner == @account.gifts[number].from)
      .sorted_by(mb => mb.expires)
      .first_where(mb => taken < spent_by(@account, number, min(mb.expires, history.day)))
    else return false

  _ = @spare.remove(@spare.find(spare) else panic("it was just found"))
  _ = @unused.remove(@unused.find(spare) else panic("a switch leaves spare rollover unused"))
  true
}

// Withdraws the last megabyte of a gift that was passed on and isn't spent.
fn Model.cut_one(edit self, number: Int, history: History) {
  given = history.drawn.last_where(
    each => each.from == number and each.nth >= history.spent[each.gift] and not @cut.has(each)
  ) else panic("only what's unspent is withdrawn")
  @cut.add(given)
}

// What's spent of the gifts.

// What has become of each gift at the end of `day`, if nobody has switched.
pub fn spent_through(account: Account, day: Int) -> History {
  model = run(account, none, none, day)
  History {
    day,
    held: List.filled_by(account.gifts.size, at => model.unused.count(mb => mb.gift == at)),
    spent: List.filled_by(account.gifts.size, at => model.spent(at)),
    drawn: model.drawn,
    spare: model.unused.filter(mb => mb.kind is :rollover),
  }
}

pub fn spent_by(account: Account, number: Int, day: Int) -> Int {
  run(account, none, none, day).spent(number)
}

// What the recipient used, and what they passed on among the megabytes that are spent.
fn Model.spent(self, number: Int) -> Int {
  var spent = @used.count(mb => mb.gift == number)
  for onward, _ in @account.gifts {
    passed = @drawn.filter(each => each.gift == onward and each.from == number)
    if passed.is_empty() { continue }
    spent_onward = @spent(onward)
    spent += passed.count(each => @place(each) < spent_onward)
  }

  spent
}

// How many of the gift's megabytes were drawn before this one. That leaves out any that were cut.
fn Model.place(self, given: Given) -> Int {
  @drawn.count(each => each.gift == given.gift and each.nth < given.nth)
}

// What a month comes to.

pub fn Model.statement(self, name: Str) -> Statement {
  days = @account.days
  excess = @excess.filter(((payer, _)) => payer == name)
  fees = List.filled_by(days, at => @plan(name, at + 1).fee.units).sum()
  charges = excess.sum(((_, day)) => @plan(name, day).excess_per_gb.units)
  borrowed_mb = @granted.count(mb => mb.owner == name and mb.kind is :loan)
  Statement {
    plan_mb: @granted.count(mb => mb.owner == name and mb.kind is :plan),
    borrowed_mb,
    excess_mb: excess.size,
    rollover_mb: @unused.count(mb => mb.owner == name and mb.kind is :plan),
    owed_mb: borrowed_mb - @unused.count(mb => mb.owner == name and mb.kind is :loan),
    fee: Money.units(fees).div(days, :half_up),
    excess_charge: Money.units(charges).div(1_000, :half_up),
  }
}

// The same at the month's end, when what's left of the member's gifts may roll over too.
pub fn Model.closing_statement(self, name: Str) -> Statement {
  var statement = @statement(name)
  if not @account.gifts_roll_over { return statement }

  for number, _ in @account.gifts {
    held =
      @unused.count(mb => mb.owner == name and mb.gift == number and mb.expires == @account.days)
    kinds = @drawn.filter(each => each.gift == number).last_items(held).map(each => @origin(each))
    statement.rollover_mb += kinds.count(kind => kind is :plan)
  }

  statement
}

// Where an unspent megabyte of a gift began. In an earlier gift, it comes after all that's spent,
// and after the unspent megabytes that were passed on before it.
pub fn Model.origin(self, given: Given) -> Kind {
  earlier = given.from else return given.kind
  passed = @drawn.filter(each => each.from == earlier and @place(each) >= @spent(each.gift))
  place = @spent(earlier) + (passed.find(given) else panic("it's unspent"))
  @origin(@drawn.filter(each => each.gift == earlier)[place])
}

pub fn Model.cost(self) -> Money {
  @account.members.keys().sum(name => @statement(name).fee + @statement(name).excess_charge)
}

fn Model.month(self) -> Month {
  Month {
    bill: @cost(),
    members: Map.of(@account.members.keys(), name => (name, @closing_statement(name))),
  }
}

// The months ahead.

pub fn modeled(account: Account, change: Change, ahead: Ahead, choice: Choice) -> Projection {
  var model = if choice is :switch_on(day) {
    run(
      account,
      Change { ..change, day },
      spent_through(account, max(account.today, day)),
      account.days,
    )
  } else {
    run(account, none, none, account.days)
  }

  var projection = Projection {
    choice,
    total: model.cost(),
    months: [model.month()],
    runs_out: Map(),
    short_gifts: [],
  }

  for days in ahead.months {
    month = projection.months.size
    model =
      model.next_month(account, if choice is :no_switch { none } else { change }, days, ahead.gifts)
    projection.months.push(model.month())
    projection.total += model.cost()
    for (name, day) in model.excess {
      _ = projection.runs_out.get_or_insert(name, DayAhead { month, day })
    }

    for number, gift in ahead.gifts {
      missing_mb = model.backings[number].withdrawn_mb
      if missing_mb > 0 {
        projection.short_gifts.push(ShortGift { month, gift, given_mb: gift.mb - missing_mb })
      }
    }
  }

  projection
}

// The month after this one. With no history, nobody is billed for a gift that they can't back.
fn Model.next_month(
  self,
  first: Account,
  change: Change?,
  days: Day,
  gifts: [RegularGift],
) -> Model {
  var account = Account { days, today: 1, members: Map(), gifts_roll_over: first.gifts_roll_over }
  for name, member in first.members {
    daily_mb: Mb = member.expected_daily_mb else member.usage.sum().ceil_div(first.today)
    account.members[name] = Member {
      plan: if change is some(made) and made.member == name { made.plan } else { member.plan },
      usage: [daily_mb],
      rollover: [Rollover { mb: @closing_statement(name).rollover_mb, expires: days }],
      owed_mb: @statement(name).owed_mb,
    }
  }

  for gift in gifts {
    day = if gift.day > days { days } else { gift.day }
    account.gifts.push(Gift { day, from: gift.from, to: gift.to, mb: gift.mb, expires: days })
  }

  run(account, none, none, days)
}
