// Random families, checked against a slow model and against the harms in NOTES.md. The model
// handles one megabyte at a time, and calls nothing of the library's.
import random
import ./accounts { Account, Change, Gift, Member, Rollover }
import ./baselines { Baseline }
import ./ledger { Entry, Ledger, Purpose }
import ./loans { Loan }
import ./months { Ahead, RegularGift }
import ./outlooks { PricedChoice, look_ahead }
import ./plans { Plan }
import ./projections { Choice, DayAhead, Month, Projection, ShortGift }
import ./quotes { Comparison, UnbackedGift, quote }
import ./replays { Backing, Replay, replay }
import ./spending { Spent }
import ./statements { Statement }
import ./units { Day, Mb, Money }

// In the order of use, among megabytes that expire together.
type Kind = rollover | gift | plan | loan

data Megabyte { owner: Text, kind: Kind, granted: Int, expires: Int, gift: Int? = none }

data Model {
  account: Account,
  change: Change?,
  granted: List<Megabyte> = [],
  unused: List<Megabyte> = [],
  used: List<Megabyte> = [],
  excess: List<(Text, Int)> = [],  // The payer and the day of each megabyte.
  backings: Map<Int, Backing> = Map(),
  drawn: List<Given> = [],  // In the order drawn.
  cut: Set<Given> = Set(),
  spare: List<Megabyte> = [],  // The spare rollover that hasn't backed a gift yet.
}

// The `nth` megabyte of a gift, and the earlier gift that it came from, if any.
data Given { gift: Int, nth: Int, from: Int?, kind: Kind }

// What became of the gifts and the rollover by the end of `day`, when nobody switched.
data History {
  day: Int,
  held: List<Int>,
  spent: List<Int>,
  drawn: List<Given>,
  spare: List<Megabyte>,
}

fn Model.plan(self, name: Str, day: Int) -> Plan {
  if @change is some(change) and change.member == name and day >= change.day { return change.plan }
  @account.members[name].plan
}

fn Model.add(edit self, count: Int, megabyte: Megabyte) {
  for _ in 0..count {
    @granted.push(megabyte)
    @unused.push(megabyte)
  }
}

fn Model.take_one(edit self, name: Str, day: Int, until: Int, like: Given? = none) -> Megabyte? {
  @unused.sort_by(mb => (mb.expires, Int(mb.kind), mb.granted))
  at = try @unused.find_where(
    mb => mb.owner == name
      and mb.granted <= day
      and until <= mb.expires
      and if like is some(given) { mb.gift == given.from } else { true }
  )
  @unused.remove(at)
}

fn Model.use(edit self, name: Str, count: Int, day: Int, until: Int) {
  for _ in 0..count {
    if @take_one(name, day, until) is some(mb) { @used.push(mb) } else { @excess.push((name, day)) }
  }
}

fn Model.open(edit self, name: Str, member: Member) {
  days = @account.days
  base = Megabyte { owner: name, kind: :plan, granted: 1, expires: days }
  for rollover in member.rollover {
    @add(rollover.mb, Megabyte { ..base, kind: :rollover, expires: rollover.expires else days })
  }

  if @change is some(change) and change.member == name {
    first_day = change.day
    new_mb = (change.plan.mb * (days - first_day + 1)).ceil_div(days)
    @add(member.plan.mb * (first_day - 1) / days, base)
    @add(new_mb, Megabyte { ..base, granted: first_day })
  } else {
    @add(member.plan.mb, base)
  }

  borrowed = member.loans.flat_map(loan => List.filled(loan.mb, Int(loan.day))).sorted()
  for day in borrowed.first_items(@plan(name, days).mb) {
    @add(1, Megabyte { ..base, kind: :loan, granted: day })
  }

  @use(name, member.owed_mb, 1, until: days)
}

// Each megabyte that was passed on comes from the same gift as with no switch, unless it's cut.
fn Model.give(edit self, number: Int, gift: Gift, history: History?) {
  expires = gift.expires else @account.days
  var backing = Backing {}, from_spare = 0
  for nth in 0..gift.mb {
    given = history?.drawn.first_where(each => each.gift == number and each.nth == nth)
    is_cut = given is some(each) and @cut.has(each)
    if not is_cut and @take_one(gift.from, gift.day, expires, like: given) is some(taken) {
      backing.backed_mb += 1
      @drawn.push(Given { gift: number, nth, from: taken.gift, kind: taken.kind })
    } else if not is_cut and history is some(past) and nth < past.spent[number] {
      if @take_spare(number, from_spare, past) {
        from_spare += 1
        backing.backed_mb += 1
        @drawn.push(Given { gift: number, nth, from: none, kind: :rollover })
      } else {
        backing.billed_mb += 1
        @excess.push((gift.from, gift.day))
      }
    } else {
      backing.withdrawn_mb += 1
      continue
    }

    @add(1, Megabyte { owner: gift.to, kind: :gift, granted: gift.day, expires, gift: number })
  }

  @backings[number] = backing
  if history is some(past) {
    for _ in past.held[number]..backing.withdrawn_mb { @cut_one(number, past) }
  }
}

// Takes the giver's spare megabyte that expires soonest, among those by whose last day more of the
// gift was spent than the `taken` that spare rollover already backs.
fn Model.take_spare(edit self, number: Int, taken: Int, history: History) -> Bool {
  spare = @spare
      .filter(mb => mb.owner == @account.gifts[number].from)
      .sorted_by(mb => mb.expires)
      .first_where(mb => taken < spent_by(@account, number, min(mb.expires, history.day)))
    else return false

  _ = @spare.remove(@spare.find(spare) else panic("it was just found"))
  _ = @unused.remove(@unused.find(spare) else panic("a switch leaves spare rollover unused"))
  true
}

// Withdraws the last megabyte of a gift that was passed on and isn't spent.
fn Model.cut_one(edit self, number: Int, history: History) {
  given = history.drawn.last_where(
    each => each.from == number and each.nth >= history.spent[each.gift] and not @cut.has(each)
  ) else panic("only what's unspent is withdrawn")
  @cut.add(given)
}

fn run(account: Account, change: Change?, history: History?, last_day: Int) -> Model {
  var model = Model { account, change, spare: history?.spare else [] }
  for name, member in account.members { model.open(name, member) }
  for day in 1..=last_day {
    for number, gift in account.gifts {
      if gift.day == day { model.give(number, gift, history) }
    }

    for name, member in account.members {
      average = member.usage.sum().ceil_div(account.today)
      model.use(
        name,
        member.usage.get(day - 1) else member.expected_daily_mb else average,
        day,
        until: day,
      )
    }
  }

  model
}

fn as_recorded(account: Account) -> Model { run(account, none, none, account.today) }

// What has become of each gift at the end of `day`, if nobody has switched.
fn spent_through(account: Account, day: Int) -> History {
  model = run(account, none, none, day)
  History {
    day,
    held: List.filled_by(account.gifts.size, at => model.unused.count(mb => mb.gift == at)),
    spent: List.filled_by(account.gifts.size, at => model.spent(at)),
    drawn: model.drawn,
    spare: model.unused.filter(mb => mb.kind is :rollover),
  }
}

fn spent_by(account: Account, number: Int, day: Int) -> Int {
  run(account, none, none, day).spent(number)
}

// What the recipient used, and what they passed on among the megabytes that are spent.
fn Model.spent(self, number: Int) -> Int {
  var spent = @used.count(mb => mb.gift == number)
  for onward, _ in @account.gifts {
    passed = @drawn.filter(each => each.gift == onward and each.from == number)
    if passed.is_empty() { continue }
    spent_onward = @spent(onward)
    spent += passed.count(each => @place(each) < spent_onward)
  }

  spent
}

// How many of the gift's megabytes were drawn before this one. That leaves out any that were cut.
fn Model.place(self, given: Given) -> Int {
  @drawn.count(each => each.gift == given.gift and each.nth < given.nth)
}

fn Model.statement(self, name: Str) -> Statement {
  days = @account.days
  excess = @excess.filter(((payer, _)) => payer == name)
  fees = List.filled_by(days, at => @plan(name, at + 1).fee.units).sum()
  charges = excess.sum(((_, day)) => @plan(name, day).excess_per_gb.units)
  borrowed_mb = @granted.count(mb => mb.owner == name and mb.kind is :loan)
  Statement {
    plan_mb: @granted.count(mb => mb.owner == name and mb.kind is :plan),
    borrowed_mb,
    excess_mb: excess.size,
    rollover_mb: @unused.count(mb => mb.owner == name and mb.kind is :plan),
    owed_mb: borrowed_mb - @unused.count(mb => mb.owner == name and mb.kind is :loan),
    fee: Money.units(fees).div(days, :half_up),
    excess_charge: Money.units(charges).div(1_000, :half_up),
  }
}

// The same at the month's end, when what's left of the member's gifts may roll over too.
fn Model.closing_statement(self, name: Str) -> Statement {
  var statement = @statement(name)
  if not @account.gifts_roll_over { return statement }

  for number, _ in @account.gifts {
    held =
      @unused.count(mb => mb.owner == name and mb.gift == number and mb.expires == @account.days)
    kinds = @drawn.filter(each => each.gift == number).last_items(held).map(each => @origin(each))
    statement.rollover_mb += kinds.count(kind => kind is :plan)
  }

  statement
}

// Where an unspent megabyte of a gift began. In an earlier gift, it comes after all that's spent,
// and after the unspent megabytes that were passed on before it.
fn Model.origin(self, given: Given) -> Kind {
  earlier = given.from else return given.kind
  passed = @drawn.filter(each => each.from == earlier and @place(each) >= @spent(each.gift))
  place = @spent(earlier) + (passed.find(given) else panic("it's unspent"))
  @origin(@drawn.filter(each => each.gift == earlier)[place])
}

fn Model.cost(self) -> Money {
  @account.members.keys().sum(name => @statement(name).fee + @statement(name).excess_charge)
}

// These aren't in alphabetical order, so that nothing can rely on that.
const all_names: List<Text> = ["Cy", "Ann", "Gus", "Ben", "Flo", "Di", "Hal", "Eve"]

// The limits of a random family.
data Shape {
  members: Int where 1 <= it <= 8 = 3,
  max_days: Day = 7,
  max_gifts: Int where 0 <= it <= 24 = 6,
  max_daily_mb: Int where 0 <= it <= 5 = 5,
  gifts_roll_over: Bool = false,
  // The member who switches downgrades, has used little, gives most, and has more rollover.
  has_spare: Bool = false,
}

// Gives families of every size in turn.
fn any_size(seed: Int) -> Shape {
  members = 1 + seed % all_names.size
  Shape { members, max_gifts: 3 * members }
}

// Gives families who make many gifts and use little data, so that it's passed on unspent.
fn generous(seed: Int) -> Shape {
  Shape { members: 2 + seed % 3, max_gifts: 20, max_daily_mb: seed / 3 % 4 }
}

fn random_plan(edit rng: random.Rng) -> Plan {
  Plan {
    mb: rng.below(25),
    fee: Money.units(rng.below(300)),
    excess_per_gb: Money.units(rng.below(40_000)),
  }
}

fn random_member(edit rng: random.Rng, days: Int, today: Int, shape: Shape) -> Member {
  plan = random_plan(edit rng)
  Member {
    plan,
    usage: List.filled_by(today, _ => rng.below(shape.max_daily_mb + 1)),
    rollover: List.filled_by(rng.below(3), _ => Rollover {
      mb: rng.below(5),
      expires: if rng.below(4) == 0 { none } else { 1 + rng.below(days) },
    }),
    loans: List.filled_by(rng.below(3), _ => Loan {
      day: 1 + rng.below(today),
      mb: rng.below(plan.mb / 2 + 1),
    }),
    owed_mb: if rng.below(3) == 0 { rng.below(5) } else { 0 },
    expected_daily_mb: if rng.below(2) == 0 { rng.below(shape.max_daily_mb + 1) } else { none },
  }
}

// Gifts come in any order, and may be passed on or given back. One that the model finds
// impossible on the old plan has to be refused, and is then left out.
fn random_case(seed: Int, shape: Shape) -> (Account, Change) {
  var rng = random.new(seed)
  names = all_names[..shape.members]
  days = 1 + rng.below(shape.max_days)
  today = 1 + if shape.has_spare { max(rng.below(days), rng.below(days)) } else { rng.below(days) }
  var change = Change {
    member: names[rng.below(names.size)],
    plan: random_plan(edit rng),
    day: 1 + rng.below(days),
  }

  var account = Account { days, today, members: Map(), gifts_roll_over: shape.gifts_roll_over }
  for name in names {
    account.members[name] = random_member(edit rng, days, today, shape)
  }

  if shape.has_spare {
    edit member = account.members[change.member]
    for edit mb in member.usage { mb /= 5 }
    member.expected_daily_mb = rng.below(8)
    for _ in 0..3 {
      member.rollover.push(Rollover { mb: rng.below(7), expires: 1 + rng.below(days) })
    }

    change.plan.mb /= 8
    change.day = min(change.day, 1 + rng.below(days))
  }

  if names.size == 1 { return (account, change) }

  for _ in 0..rng.below(shape.max_gifts + 1) {
    day = 1 + rng.below(today)
    giver = if shape.has_spare and rng.below(2) == 0 {
      names.find(change.member) else panic("it's one of them")
    } else {
      rng.below(names.size)
    }

    account.gifts.push(Gift {
      day,
      from: names[giver],
      to: names[(giver + 1 + rng.below(names.size - 1)) % names.size],
      mb: rng.below(10),
      expires: if rng.below(2) == 0 { day + rng.below(days - day + 1) } else { none },
    })

    if as_recorded(account).backings.any((_, backing) => backing.withdrawn_mb > 0) {
      expect quote(account, change) fails :gift_never_backed(_, _)
      _ = account.gifts.pop()
    }
  }

  (account, change)
}

fn expect_same(comparison: Comparison, before: Model, after: Model, is_month_end: Bool) {
  expect comparison.members.keys() == before.account.members.keys()
  expect comparison.cost_before == before.cost() and comparison.cost_after == after.cost()
  for name, impact in comparison.members {
    if is_month_end {
      expect impact.before == before.closing_statement(name)
      expect impact.after == after.closing_statement(name)
    } else {
      expect impact.before == before.statement(name)
      expect impact.after == after.statement(name)
    }

    expect impact.new_excess_charge
      == after.statement(name).excess_charge - before.statement(name).excess_charge
  }
}

// What's left in a ledger, in the model's terms.
fn unused_in(ledger: Ledger, owner: Str) -> List<Megabyte> {
  var unused = List<Megabyte>()
  for at, allowance in ledger.allowances {
    base = Megabyte { owner, kind: :plan, granted: allowance.granted, expires: allowance.expires }
    unused.grow_by(ledger.left[at], match allowance.source {
      :rollover => Megabyte { ..base, kind: :rollover }
      :gift(number) => Megabyte { ..base, kind: :gift, gift: number }
      :old_plan | :new_plan => base
      :loan => Megabyte { ..base, kind: :loan }
    })
  }

  unused
}

fn in_order(megabytes: [Megabyte]) -> List<Megabyte> {
  megabytes.sorted_by(mb => (mb.expires, Int(mb.kind), mb.granted, mb.gift else -1))
}

fn expect_agreement(account: Account, change: Change) {
  answer = quote(account, change)

  recorded = as_recorded(account)
  spent = spent_through(account, max(account.today, change.day))
  revised = run(account, change, spent, account.today)
  expect_same(answer.so_far, recorded, revised, is_month_end: false)
  for name, ledger in answer.revised.ledgers {
    expect in_order(unused_in(ledger, name))
      == in_order(revised.unused.filter(mb => mb.owner == name))
  }

  gifts = List.filled_by(account.gifts.size, at => UnbackedGift {
    gift: account.gifts[at],
    backing: revised.backings[at],
  })

  expect answer.revised.backings == gifts.map(each => each.backing)
  expect answer.unbacked_gifts
    == gifts.filter(each => each.backing.billed_mb + each.backing.withdrawn_mb > 0)

  expect_same(
    answer.month_end,
    run(account, none, spent, account.days),
    run(account, change, spent, account.days),
    is_month_end: true,
  )
  for option in answer.remaining_days {
    expect option.cost
      == run(
        account,
        Change { ..change, day: option.day },
        spent_through(account, option.day),
        account.days,
      ).cost()
  }
}

test "a quote agrees with the model" {
  (account, change) = random_case(each(0..1_000), Shape {})
  expect_agreement(account, change)
}

test "a quote agrees with the model, for a family who pass their gifts on" {
  seed = each(6_000..7_000)
  (account, change) = random_case(seed, generous(seed))
  expect_agreement(account, change)
}

test "a quote agrees with the model, for a family of any size and a month of any length" (
  seed: Int,
  shape: Shape,
) {
  (account, change) = random_case(seed, shape)
  expect_agreement(account, change)
}

// All the entries but those that take one gift's data for another.
fn not_passed_on(ledger: Ledger) -> List<Entry> {
  ledger.entries.filter(
    entry => not (entry.need.purpose is :gift(_)
      and entry.allowance is some(at)
      and ledger.allowances[at].source is :gift(_))
  )
}

test "nobody else pays for a change, and nobody is billed for usage while they have data" {
  seed = each(1_000..2_000)
  (account, change) = random_case(seed, each(any_size(seed), generous(seed)))
  answer = quote(account, change)
  unchanged = without_switch(account)
  for name, impact in answer.so_far.members {
    if name == change.member { continue }
    expect impact.after == impact.before
    expect not_passed_on(answer.revised.ledgers[name]) == not_passed_on(unchanged.ledgers[name])
  }

  // Another member's gift loses only data that was passed on, from a gift that's withdrawn.
  backings = answer.revised.backings
  for number, gift in account.gifts {
    if gift.from == change.member { continue }
    at_risk = drawn_from_gifts(unchanged)
      .filter(((from, purpose, _)) => purpose == :gift(number) and backings[from].withdrawn_mb > 0)
    expect backings[number].billed_mb == 0
    expect backings[number].withdrawn_mb <= at_risk.sum(((_, _, mb)) => mb)
  }

  for _, ledger in answer.revised.ledgers {
    for entry in ledger.entries.filter(
      each => each.allowance is none and each.need.purpose is :usage
    ) {
      for at, allowance in ledger.allowances {
        if allowance.granted <= entry.need.day <= allowance.expires { expect ledger.left[at] == 0 }
      }
    }
  }
}

test "the family's data adds up: what came in or was billed is either used or left" {
  seed = each(2_000..3_000)
  (account, change) = random_case(seed, each(any_size(seed), generous(seed)))
  answer = quote(account, change)
  var supplied = 0, accounted_for = 0
  for name, member in account.members {
    after = answer.so_far.members[name].after
    supplied += member.rollover.sum(each => each.mb)
      + after.plan_mb
      + after.borrowed_mb
      + after.excess_mb
    accounted_for += member.owed_mb + member.usage.sum() + answer.revised.ledgers[name].left.sum()
  }

  expect supplied == accounted_for
}

// The account one day later, if everyone has used just what they were expected to.
fn next_day(account: Account) -> Account {
  var later = Account { ..account, today: account.today + 1 }
  for _, edit member in later.members {
    mb: Mb = member.expected_daily_mb else member.usage.sum().ceil_div(account.today)
    member.usage.push(mb)
    member.expected_daily_mb = mb
  }

  later
}

test "a family that uses just what was expected is told the same when they come back" {
  seed = each(3_000..4_000)
  (account, change) = random_case(seed, each(any_size(seed), generous(seed)))
  first = quote(account, change)
  var later = account
  while later.today < later.days {
    later = next_day(later)
    again = quote(later, change)
    expect again.remaining_days == first.remaining_days[later.today - account.today..]
    if later.today <= change.day {
      expect again.month_end == first.month_end
      expect again.unbacked_gifts == first.unbacked_gifts
    }
  }
}

// The account on the day of a later switch, if everyone has used just what they were expected to.
fn when_switching(account: Account, change: Change) -> Account {
  var later = account
  while later.today < change.day { later = next_day(later) }
  later
}

fn without_switch(account: Account) -> Replay {
  replay(account, none, Baseline { spent: account.gifts.map(gift => Spent { mb: gift.mb }) })
}

// Each entry that draws on a gift: the gift's number, what it's drawn for, and how much.
fn drawn_from_gifts(month: Replay) -> List<(Size, Purpose, Mb)> {
  month.ledgers.values().flat_map(ledger => ledger.entries.filter_map(entry => {
    :gift(number) = ledger.allowances[try entry.allowance].source else return none
    (number, entry.need.purpose, entry.mb)
  }))
}

fn used_of_gifts(month: Replay) -> List<(Size, Purpose, Mb)> {
  drawn_from_gifts(month).filter(((_, purpose, _)) => purpose is :usage)
}

// A gift, and all those that its data may have gone into.
fn reached_by(month: Replay, first: Size) -> Set<Size> {
  var reached = Set.of([first])
  for _ in month.backings {
    for (number, purpose, _) in drawn_from_gifts(month) {
      if reached.has(number) and purpose is :gift(onward) { reached.add(onward) }
    }
  }

  reached
}

test "no more is billed for gifts than was used of them, however often they changed hands" {
  seed = each(4_000..5_000)
  (account, change) = random_case(seed, generous(seed))
  backings = quote(account, change).revised.backings
  month = without_switch(when_switching(account, change))
  used = used_of_gifts(month)
  expect backings.sum(backing => backing.billed_mb) <= used.sum(((_, _, mb)) => mb)
  for first, _ in backings {
    reached = reached_by(month, first)
    expect reached.keys().sum(number => backings[number].billed_mb)
      <= used.sum(((number, _, mb)) => if reached.has(number) { mb } else { 0 })
  }
}

test "what anyone has used of a gift still comes from that gift, wherever the gift came from" {
  seed = each(5_000..6_000)
  (account, change) = random_case(seed, generous(seed))
  later = when_switching(account, change)
  expect used_of_gifts(quote(later, change).revised) == used_of_gifts(without_switch(later))
}

test "the random families reach the cases that matter" {
  is_any_size = each(false, true)
  var billed = 0, withdrawn = 0, loans_cut = 0, waits = 0
  for seed in 0..1_000 {
    (account, change) = random_case(seed, if is_any_size { any_size(seed) } else { Shape {} })
    answer = quote(account, change)
    impact = answer.so_far.members[change.member]
    billed += answer.unbacked_gifts.count(each => each.backing.billed_mb > 0)
    withdrawn += answer.unbacked_gifts.count(each => each.backing.withdrawn_mb > 0)
    if impact.after.borrowed_mb < impact.before.borrowed_mb { loans_cut += 1 }
    if account.today < answer.cheapest.day < account.days { waits += 1 }
  }

  expect [billed, withdrawn, loans_cut, waits].all(count => count >= 30)
}

test "the generous families reach the chains that matter" {
  var cut = 0, partly_cut = 0, cut_twice = 0, came_back = 0, billed_for_others = 0
  for seed in 6_000..7_000 {
    (account, change) = random_case(seed, generous(seed))
    backings = quote(account, change).revised.backings
    for (from, purpose, _) in drawn_from_gifts(without_switch(account)) {
      :gift(onward) = purpose else continue
      if backings[from].billed_mb > 0 { billed_for_others += 1 }
      if backings[from].withdrawn_mb == 0 or backings[onward].withdrawn_mb == 0 { continue }
      cut += 1
      if backings[onward].backed_mb > 0 { partly_cut += 1 }
      if account.gifts[from].from != change.member { cut_twice += 1 }
      if account.gifts[onward].from == change.member { came_back += 1 }
    }
  }

  expect [cut, partly_cut, cut_twice, came_back, billed_for_others].all(count => count >= 30)
}

// The month after this one. With no history, nobody is billed for a gift that they can't back.
fn Model.next_month(
  self,
  first: Account,
  change: Change?,
  days: Day,
  gifts: [RegularGift],
) -> Model {
  var account = Account { days, today: 1, members: Map(), gifts_roll_over: first.gifts_roll_over }
  for name, member in first.members {
    daily_mb: Mb = member.expected_daily_mb else member.usage.sum().ceil_div(first.today)
    account.members[name] = Member {
      plan: if change is some(made) and made.member == name { made.plan } else { member.plan },
      usage: [daily_mb],
      rollover: [Rollover { mb: @closing_statement(name).rollover_mb, expires: days }],
      owed_mb: @statement(name).owed_mb,
    }
  }

  for gift in gifts {
    day = if gift.day > days { days } else { gift.day }
    account.gifts.push(Gift { day, from: gift.from, to: gift.to, mb: gift.mb, expires: days })
  }

  run(account, none, none, days)
}

fn Model.month(self) -> Month {
  Month {
    bill: @cost(),
    members: Map.of(@account.members.keys(), name => (name, @closing_statement(name))),
  }
}

fn modeled(account: Account, change: Change, ahead: Ahead, choice: Choice) -> Projection {
  var model = if choice is :switch_on(day) {
    run(
      account,
      Change { ..change, day },
      spent_through(account, max(account.today, day)),
      account.days,
    )
  } else {
    run(account, none, none, account.days)
  }

  var projection = Projection {
    choice,
    total: model.cost(),
    months: [model.month()],
    runs_out: Map(),
    short_gifts: [],
  }

  for days in ahead.months {
    month = projection.months.size
    model =
      model.next_month(account, if choice is :no_switch { none } else { change }, days, ahead.gifts)
    projection.months.push(model.month())
    projection.total += model.cost()
    for (name, day) in model.excess {
      _ = projection.runs_out.get_or_insert(name, DayAhead { month, day })
    }

    for number, gift in ahead.gifts {
      missing_mb = model.backings[number].withdrawn_mb
      if missing_mb > 0 {
        projection.short_gifts.push(ShortGift { month, gift, given_mb: gift.mb - missing_mb })
      }
    }
  }

  projection
}

// Regular gifts come in any order, and may be dated after a month's end.
fn random_ahead(seed: Int, account: Account, max_days: Day = 7) -> Ahead {
  var rng = random.new(~seed)
  names = account.members.keys()
  count = 1 + rng.below(if rng.below(8) == 0 { 12 } else { 3 })
  var ahead = Ahead { months: List.filled_by(count, _ => 1 + rng.below(max_days)) }
  if names.size == 1 { return ahead }

  for _ in 0..rng.below(6) {
    giver = rng.below(names.size)
    ahead.gifts.push(RegularGift {
      day: 1 + rng.below(max_days),
      from: names[giver],
      to: names[(giver + 1 + rng.below(names.size - 1)) % names.size],
      mb: rng.below(25),
    })
  }

  ahead
}

fn expect_same_outlook(account: Account, change: Change, ahead: Ahead) {
  outlook = look_ahead(account, change, ahead)
  switches =
    List<Choice>.filled_by(account.days - account.today + 1, at => :switch_on(account.today + at))
  choices = (switches + [Choice.wait, Choice.no_switch]).map(choice => PricedChoice {
    choice,
    total: modeled(account, change, ahead, choice).total,
  })

  expect outlook.choices == choices
  expect outlook.advice
    == choices.first_where(one => choices.all(other => one.total <= other.total))
  expect outlook.no_switch == modeled(account, change, ahead, :no_switch)
  expect outlook.as_asked == modeled(account, change, ahead, :switch_on(change.day))
  expect outlook.advised == modeled(account, change, ahead, outlook.advice.choice)
}

test "the months ahead agree with the model" {
  seed = each(7_000..8_000)
  (account, change) = random_case(seed, if seed % 2 == 0 { Shape {} } else { generous(seed) })
  expect_same_outlook(account, change, random_ahead(seed, account))
}

test "the months ahead agree with the model, for a family of any size and months of any length" {
  seed = each(8_000..8_040)
  (account, change) = random_case(seed, Shape { ..any_size(seed), max_days: 31 })
  expect_same_outlook(account, change, random_ahead(seed, account, max_days: 31))
}

test "with no gifts, each member's data adds up in every month ahead" {
  seed = each(9_000..10_000)
  (account, change) = random_case(seed, Shape {})
  ahead = Ahead { ..random_ahead(seed, account), gifts: [] }
  outlook = look_ahead(account, change, ahead)
  for projection in [outlook.no_switch, outlook.as_asked, outlook.advised] {
    for name, member in account.members {
      daily_mb = member.expected_daily_mb else member.usage.sum().ceil_div(account.today)
      for at, days in ahead.months {
        before = projection.months[at].members[name]
        after = projection.months[at + 1].members[name]
        needed_mb = before.owed_mb + days * daily_mb
        lapsed_mb = max(before.rollover_mb - needed_mb, 0)
        expect before.rollover_mb + after.plan_mb + after.excess_mb
          == needed_mb + lapsed_mb + after.rollover_mb
        expect after.rollover_mb <= after.plan_mb and after.owed_mb == 0
        expect after.rollover_mb == 0 or after.excess_mb == 0
      }
    }
  }
}

test "this month's figures are the quote's, and a day later the family is told the same" {
  seed = each(10_000..11_000)
  (account, change) = random_case(seed, generous(seed))
  ahead = random_ahead(seed, account)
  outlook = look_ahead(account, change, ahead)
  answer = quote(account, change)
  for name, impact in answer.month_end.members {
    expect outlook.no_switch.months[0].members[name] == impact.before
    expect outlook.as_asked.months[0].members[name] == impact.after
  }

  if outlook.advice.choice is :switch_on(day) {
    expect outlook.advised.months[0].bill == answer.remaining_days[day - account.today].cost
  }

  if account.today < account.days {
    expect look_ahead(next_day(account), change, ahead).choices == outlook.choices[1..]
  }
}

test "the random months ahead reach the cases that matter" {
  var switches = 0, waits = 0, stays = 0, debts = 0, late_excess = 0, partly_given = 0
  for seed in 7_000..8_000 {
    (account, change) = random_case(seed, if seed % 2 == 0 { Shape {} } else { generous(seed) })
    outlook = look_ahead(account, change, random_ahead(seed, account))
    match outlook.advice.choice {
      :switch_on(_) => switches += 1
      :wait => waits += 1
      :no_switch => stays += 1
    }

    asked = outlook.as_asked
    if asked.months[0].members.any((_, statement) => statement.owed_mb > 0) { debts += 1 }
    if asked.runs_out.any((_, first) => first.month > 1) { late_excess += 1 }
    if asked.short_gifts.any(short => short.given_mb > 0) { partly_given += 1 }
  }

  expect [switches, waits, stays, debts, late_excess, partly_given].all(count => count >= 30)
}

// Gives families of both kinds, whose gifts roll over.
fn rolling(seed: Int) -> Shape {
  Shape { ..if seed % 5 == 0 { any_size(seed) } else { generous(seed) }, gifts_roll_over: true }
}

test "a quote agrees with the model when gifts roll over" {
  seed = each(11_000..12_000)
  (account, change) = random_case(seed, rolling(seed))
  expect_agreement(account, change)
}

test "the months ahead agree with the model when gifts roll over" {
  seed = each(12_000..12_500)
  (account, change) = random_case(seed, rolling(seed))
  expect_same_outlook(account, change, random_ahead(seed, account))
}

test "the option changes nothing in a quote but the expected rollover, and never lowers that" {
  seed = each(13_000..14_000)
  (account, change) = random_case(seed, rolling(seed))
  off = quote(Account { ..account, gifts_roll_over: false }, change)
  var on = quote(account, change)
  for name, edit impact in on.month_end.members {
    was = off.month_end.members[name]
    expect impact.before.rollover_mb >= was.before.rollover_mb
    expect impact.after.rollover_mb >= was.after.rollover_mb
    impact.before.rollover_mb = was.before.rollover_mb
    impact.after.rollover_mb = was.after.rollover_mb
  }

  expect on == off
}

test "a family who use nothing roll over just what their plans granted, whatever they give" {
  seed = each(14_000..15_000)
  (given, change) = random_case(seed, Shape { ..rolling(seed), max_daily_mb: 0 })

  // Nothing is owed or borrowed, and gifts last all month, as far as they can still be made.
  var account = given
  for _, edit member in account.members { member = Member { ..member, owed_mb: 0, loans: [] } }
  for edit gift in account.gifts { gift.expires = none }
  while as_recorded(account).backings.any((_, backing) => backing.withdrawn_mb > 0) {
    _ = account.gifts.pop()
  }

  outlook = look_ahead(account, change, random_ahead(seed, account))
  for month in outlook.no_switch.months + outlook.as_asked.months {
    statements = month.members.values()
    expect statements.sum(each => each.rollover_mb) == statements.sum(each => each.plan_mb)
  }
}

test "the families whose gifts roll over reach the cases that matter" {
  var origins = Map<(Kind, Bool), Int>(), changed_by_switch = 0
  for seed in 11_000..12_000 {
    (account, change) = random_case(seed, rolling(seed))
    history = spent_through(account, max(account.today, change.day))
    model = run(account, change, history, account.days)
    for number, _ in account.gifts {
      held = model.unused.count(mb => mb.gift == number and mb.expires == account.days)
      last = model.drawn.last_where(each => each.gift == number) else continue
      if held > 0 { origins.increment((model.origin(last), last.kind is :gift)) }
    }

    if quote(account, change).month_end.members.any(
      (name, impact) => name != change.member
        and impact.after.rollover_mb != impact.before.rollover_mb
    ) {
      changed_by_switch += 1
    }
  }

  // Rollover, plans and loans are each held at first hand, and after being passed on.
  expect origins.size == 6 and origins.all((_, count) => count >= 30) and changed_by_switch >= 30
}

// Gives families who make many gifts, and whose member who switches has rollover to spare.
fn with_spare(seed: Int) -> Shape {
  Shape {
    members: 2 + seed % 2,
    max_days: 10,
    max_gifts: 16,
    gifts_roll_over: seed % 5 < 2,
    has_spare: true,
  }
}

test "a quote agrees with the model when the giver has spare rollover" {
  seed = each(20_000..22_000)
  (account, change) = random_case(seed, with_spare(seed))
  expect_agreement(account, change)
}

test "the months ahead agree with the model when the giver has spare rollover" {
  seed = each(16_000..16_300)
  (account, change) = random_case(seed, with_spare(seed))
  expect_same_outlook(account, change, random_ahead(seed, account))
}

// What a gift has drawn from data that expires by the end of `day`.
fn expiring_by(ledger: Ledger, number: Size, day: Int) -> Int {
  ledger.entries.sum(
    entry => if entry.need.purpose == :gift(number)
        and entry.allowance is some(at)
        and ledger.allowances[at].expires <= day {
      entry.mb
    } else {
      0
    }
  )
}

test "nobody is billed for a gift while rollover that could have backed it goes unused" {
  seed = each(17_000..18_000)
  (account, change) = random_case(seed, with_spare(seed))
  later = when_switching(account, change)
  month = quote(later, change).revised
  for number, gift in account.gifts {
    if month.backings[number].billed_mb == 0 { continue }
    ledger = month.ledgers[gift.from]
    for at, allowance in ledger.allowances {
      if allowance.source is not :rollover or ledger.left[at] == 0 { continue }
      expect expiring_by(ledger, number, allowance.expires)
        == spent_by(later, number, min(allowance.expires, later.today))
    }
  }
}

test "nothing backs gift data that was spent after it expired, or that's still unspent" {
  seed = each(18_000..19_000)
  (account, change) = random_case(seed, with_spare(seed))
  month = quote(account, change).revised
  last_day = max(account.today, change.day)
  for number, gift in account.gifts {
    for day in 1..(gift.expires else account.days) {
      backed_mb = expiring_by(month.ledgers[gift.from], number, day)
      expect backed_mb == 0 or backed_mb <= spent_by(account, number, min(day, last_day))
    }
  }
}

test "spare rollover changes nothing that's withdrawn, and nobody else's statement" {
  seed = each(15_000..16_000)
  (account, change) = random_case(seed, with_spare(seed))
  answer = quote(account, change)
  history = History { ..spent_through(account, max(account.today, change.day)), spare: [] }
  without = run(account, change, history, account.days)
  for number, backing in answer.revised.backings {
    expect backing.withdrawn_mb == without.backings[number].withdrawn_mb
    expect backing.billed_mb <= without.backings[number].billed_mb
  }

  for name, impact in answer.month_end.members {
    expect name == change.member or impact.after == without.closing_statement(name)
  }
}

test "the families with spare rollover reach the cases that matter" {
  var saved = 0, still_billed = 0, too_late = 0, shared = 0, passed_on = 0, used_later = 0
  for seed in 20_000..22_000 {
    (account, change) = random_case(seed, with_spare(seed))
    history = spent_through(account, max(account.today, change.day))
    model = run(account, change, history, account.days)
    without = run(account, change, History { ..history, spare: [] }, account.days)
    helped = without.backings.keys()
      .filter(number => model.backings[number].billed_mb < without.backings[number].billed_mb)
    if helped.is_empty() { continue }

    saved += 1
    if helped.any(number => model.backings[number].billed_mb > 0) {
      still_billed += 1
      if model.spare.any(mb => mb.owner == change.member) { too_late += 1 }
    }

    if helped.size > 1 { shared += 1 }
    if helped.any(number => history.drawn.any(each => each.from == number)) { passed_on += 1 }
    if model.used != without.used { used_later += 1 }
  }

  expect [saved, still_billed, too_late, shared, passed_on, used_later].all(count => count >= 30)
}
