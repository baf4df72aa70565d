// The library gives the slow model's answers, on random families.
import ./accounts { Account, Change }
import ./ledger { Ledger }
import ./model { Megabyte, Model, as_recorded, modeled, run, spent_through }
import ./months { Ahead }
import ./outlooks { PricedChoice, look_ahead }
import ./projections { Choice }
import ./quotes { Comparison, UnbackedGift, quote }
import ./random_cases {
  Shape, any_size, generous, random_ahead, random_case, with_gift_rollover, with_spare,
}

fn expect_agreement(account: Account, change: Change) {
  answer = quote(account, change)

  recorded = as_recorded(account)
  spent = spent_through(account, max(account.today, change.day))
  revised = run(account, change, spent, account.today)
  expect_same(answer.so_far, recorded, revised, is_month_end: false)
  for name, ledger in answer.revised.ledgers {
    expect in_order(unused_in(ledger, name))
      == in_order(revised.unused.filter(mb => mb.owner == name))
  }

  gifts = List.filled_by(account.gifts.size, at => UnbackedGift {
    gift: account.gifts[at],
    backing: revised.backings[at],
  })

  expect answer.revised.backings == gifts.map(each => each.backing)
  expect answer.unbacked_gifts
    == gifts.filter(each => each.backing.billed_mb + each.backing.withdrawn_mb > 0)

  expect_same(
    answer.month_end,
    run(account, none, spent, account.days),
    run(account, change, spent, account.days),
    is_month_end: true,
  )
  for option in answer.remaining_days {
    expect option.cost
      == run(
        account,
        Change { ..change, day: option.day },
        spent_through(account, option.day),
        account.days,
      ).cost()
  }
}

fn expect_same(comparison: Comparison, before: Model, after: Model, is_month_end: Bool) {
  expect comparison.members.keys() == before.account.members.keys()
  expect comparison.cost_before == before.cost() and comparison.cost_after == after.cost()
  for name, impact in comparison.members {
    if is_month_end {
      expect impact.before == before.closing_statement(name)
      expect impact.after == after.closing_statement(name)
    } else {
      expect impact.before == before.statement(name)
      expect impact.after == after.statement(name)
    }

    expect impact.new_excess_charge
      == after.statement(name).excess_charge - before.statement(name).excess_charge
  }
}

// What's left in a ledger, in the model's terms.
fn unused_in(ledger: Ledger, owner: Str) -> List<Megabyte> {
  var unused = List<Megabyte>()
  for at, allowance in ledger.allowances {
    base = Megabyte { owner, kind: :plan, granted: allowance.granted, expires: allowance.expires }
    unused.grow_by(ledger.left[at], match allowance.source {
      :rollover => Megabyte { ..base, kind: :rollover }
      :gift(number) => Megabyte { ..base, kind: :gift, gift: number }
      :old_plan | :new_plan => base
      :loan => Megabyte { ..base, kind: :loan }
    })
  }

  unused
}

fn in_order(megabytes: [Megabyte]) -> List<Megabyte> {
  megabytes.sorted_by(mb => (mb.expires, Int(mb.kind), mb.granted, mb.gift else -1))
}

test "a quote agrees with the model" {
  (account, change) = random_case(each(0..1_000), Shape {})
  expect_agreement(account, change)
}

test "a quote agrees with the model, for a family who pass their gifts on" {
  seed = each(6_000..7_000)
  (account, change) = random_case(seed, generous(seed))
  expect_agreement(account, change)
}

test "a quote agrees with the model, for a family of any size and a month of any length" (
  seed: Int,
  shape: Shape,
) {
  (account, change) = random_case(seed, shape)
  expect_agreement(account, change)
}

test "a quote agrees with the model when gifts roll over" {
  seed = each(11_000..12_000)
  (account, change) = random_case(seed, with_gift_rollover(seed))
  expect_agreement(account, change)
}

test "a quote agrees with the model when the giver has spare rollover" {
  seed = each(20_000..22_000)
  (account, change) = random_case(seed, with_spare(seed))
  expect_agreement(account, change)
}

fn expect_same_outlook(account: Account, change: Change, ahead: Ahead) {
  outlook = look_ahead(account, change, ahead)
  switches =
    List<Choice>.filled_by(account.days - account.today + 1, at => :switch_on(account.today + at))
  choices = (switches + [Choice.wait, Choice.no_switch]).map(choice => PricedChoice {
    choice,
    total: modeled(account, change, ahead, choice).total,
  })

  expect outlook.choices == choices
  expect outlook.advice
    == choices.first_where(one => choices.all(other => one.total <= other.total))
  expect outlook.no_switch == modeled(account, change, ahead, :no_switch)
  expect outlook.as_asked == modeled(account, change, ahead, :switch_on(change.day))
  expect outlook.advised == modeled(account, change, ahead, outlook.advice.choice)
}

test "the months ahead agree with the model" {
  seed = each(7_000..8_000)
  (account, change) = random_case(seed, if seed % 2 == 0 { Shape {} } else { generous(seed) })
  expect_same_outlook(account, change, random_ahead(seed, account))
}

test "the months ahead agree with the model, for a family of any size and months of any length" {
  seed = each(8_000..8_040)
  (account, change) = random_case(seed, Shape { ..any_size(seed), max_days: 31 })
  expect_same_outlook(account, change, random_ahead(seed, account, max_days: 31))
}

test "the months ahead agree with the model when gifts roll over" {
  seed = each(12_000..12_500)
  (account, change) = random_case(seed, with_gift_rollover(seed))
  expect_same_outlook(account, change, random_ahead(seed, account))
}

test "the months ahead agree with the model when the giver has spare rollover" {
  seed = each(16_000..16_300)
  (account, change) = random_case(seed, with_spare(seed))
  expect_same_outlook(account, change, random_ahead(seed, account))
}
