// Why expected usage changes nothing about the recorded days, and can only spend more of a gift.
import ../accounts { Account }
import ../runs { Run, own_allowances }

// `later` has the same records, and perhaps more days of usage.
pub spec fn continues(later: Account, account: Account) -> Bool {
  account.is_valid()
    and later.is_valid()
    and later.days == account.days
    and later.today >= account.today
    and later.gifts == account.gifts
    and every name, member in account.members {
      later.members.get(name) is some(expected) and expected.is_forecast_of(member)
    }
}

pub proof fn backs_the_same(account: Account, later: Account) {
  require continues(later, account)

  spec recorded = Run.as_recorded(account)
  spec expected = Run.as_recorded(later)
  claim expected.backs_every_gift() == recorded.backs_every_gift()

  prove every number, gift in account.gifts {
    expected.gift_draw(number) == recorded.gift_draw(number)
  } by {
    has_same_past(account, later, gift.from, gift.day, number)
  }
}

pub proof fn has_same_past(account: Account, later: Account, name: Str, day: Int, next: Int) {
  require continues(later, account) and account.members.has(name)
  require Run.as_recorded(account).has_point(day, next)
  decreases (day, next)
  claim Run.as_recorded(later).book(name, day, next)
    == Run.as_recorded(account).book(name, day, next)

  if next > 0 {
    has_same_past(account, later, name, day, next - 1)
    has_same_past(account, later, account.gifts[next - 1].from, day, next - 1)
  } else if day > 1 {
    has_same_past(account, later, name, day - 1, account.gifts.size)
  } else {
    prove own_allowances(later, name, none) == own_allowances(account, name, none)
  }
}
