// Why a member has the allowances that the account records, and no others.
import ../runs { Run, own_allowances }

pub proof fn has_only_recorded_allowances(run: Run, name: Str, day: Int, next: Int) {
  require run.account.members.has(name) and run.has_point(day, next)
  decreases (day, next)

  spec allowances = run.book(name, day, next).allowances
  spec own = own_allowances(run.account, name, run.change)
  claim own.is_prefix_of(allowances)
  claim every at, allowance in allowances { (allowance.source is :gift(_)) == (at >= own.size) }
  claim every allowance in allowances {
    if allowance.source is :gift(number) {
      run.is_made(number, day, next)
        and run.account.gifts[number].to == name
        and allowance == run.gift_allowance(number)
    }
  }

  claim every at, allowance in allowances {
    every earlier in own.size..at { allowances[earlier].source != allowance.source }
  }

  if next > 0 {
    has_only_recorded_allowances(run, name, day, next - 1)
  } else if day > 1 {
    has_only_recorded_allowances(run, name, day - 1, run.account.gifts.size)
  }
}

// The most items that any List can hold. That's the only limit on an account's lists.
const max_list_size = 1 << 48

// A book has no limit on its size, but an entry can name every allowance in one of a run's. The
// bound only has to fit in a Size, so it's loose. It allows a full list each for the member's
// rollover, plans and loans, and one for each earlier day's gifts.
pub proof fn has_few_allowances(run: Run, name: Str, day: Int, next: Int) {
  require run.account.members.has(name) and run.has_point(day, next)
  decreases (day, next)

  spec size = run.book(name, day, next).allowances.size
  claim size <= (day + 2) * max_list_size + next
  claim Size.of(size) is not none

  if next > 0 {
    has_few_allowances(run, name, day, next - 1)
  } else if day > 1 {
    has_few_allowances(run, name, day - 1, run.account.gifts.size)
  }
}
