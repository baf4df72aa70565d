// Why expected usage changes nothing about the recorded days, and can only spend more of a gift.
import ../accounts { Account }
import ../ledger { Need }
import ../runs { Run, own_allowances }
import ../units { Mb }
import ./others

// `later` has the same records, and perhaps more days of usage.
pub spec fn continues(later: Account, account: Account) -> Bool {
  account.is_valid()
    and later.is_valid()
    and later.days == account.days
    and later.today >= account.today
    and later.gifts == account.gifts
    and every name, member in account.members {
      later.members.get(name) is some(expected) and expected.is_forecast_of(member)
    }
}

pub proof fn backs_the_same(account: Account, later: Account) {
  require continues(later, account)

  spec recorded = Run.as_recorded(account)
  spec expected = Run.as_recorded(later)
  claim expected.backs_every_gift() == recorded.backs_every_gift()

  prove every number, gift in account.gifts {
    expected.gift_draw(number) == recorded.gift_draw(number)
  } by {
    has_same_past(account, later, gift.from, gift.day, number)
  }
}

pub proof fn spends_no_less(account: Account, later: Account, name: Str, spent: [Mb]) {
  require continues(later, account) and account.members.has(name)
  require Run.as_recorded(later).final_book(name).spends_at_most(spent)
  claim Run.as_recorded(account).final_book(name).spends_at_most(spent)

  has_same_past(account, later, name, account.today + 1, 0)
  had_spent_no_more(Run.as_recorded(later), name, account.today + 1, 0, spent)
}

proof fn has_same_past(account: Account, later: Account, name: Str, day: Int, next: Int) {
  require continues(later, account) and account.members.has(name)
  require Run.as_recorded(account).has_point(day, next)
  decreases (day, next)
  claim Run.as_recorded(later).book(name, day, next)
    == Run.as_recorded(account).book(name, day, next)

  if next > 0 {
    has_same_past(account, later, name, day, next - 1)
    has_same_past(account, later, account.gifts[next - 1].from, day, next - 1)
  } else if day > 1 {
    has_same_past(account, later, name, day - 1, account.gifts.size)
  } else {
    prove own_allowances(later, name, none) == own_allowances(account, name, none)
  }
}

proof fn had_spent_no_more(run: Run, name: Str, day: Int, next: Int, spent: [Mb]) {
  require run.account.members.has(name) and run.has_point(day, next)
  require run.final_book(name).spends_at_most(spent)
  require day <= run.account.today or next == 0
  decreases (run.account.today + 1 - day, run.account.gifts.size - next)
  claim run.book(name, day, next).spends_at_most(spent)

  account = run.account
  if day > account.today { return }
  book = run.book(name, day, next)
  if next < account.gifts.size {
    had_spent_no_more(run, name, day, next + 1, spent)
    gift = account.gifts[next]
    if gift.day == day and gift.from == name {
      others.draw_only_spends(book, run.gift_need(next), gift.mb, spent)
    }
  } else {
    had_spent_no_more(run, name, day + 1, 0, spent)
    need = Need { purpose: :usage, day, until: day }
    others.draw_only_spends(book, need, account.members[name].usage[day - 1], spent)
  }
}
