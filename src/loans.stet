// Data that's borrowed from next month's allowance.
import ./units { Day, Mb }

pub data Loan { day: Day, mb: Mb }

// Returns the loans in order of their days, with the latest cut until next month can repay them.
pub fn within(loans: [Loan], next_month_mb: Mb) -> List<Loan> {
  claim result.sum(loan => loan.mb) == min(loans.sum(loan => loan.mb), next_month_mb)

  in_order = loans.sorted_by(loan => loan.day)
  var honored = List<Loan>(), room = next_month_mb
  for at, loan in in_order {
    invariant honored.sum(each => each.mb) == next_month_mb - room
    invariant room == max(next_month_mb - in_order[..at].sum(each => each.mb), 0)

    mb = min(loan.mb, room)
    honored.push(Loan { ..loan, mb })
    room -= mb
  }

  honored
}

test "the latest loans are cut first" {
  loans = [Loan { day: 9, mb: 50 }, Loan { day: 2, mb: 70 }, Loan { day: 5, mb: 40 }]
  expect within(loans, 100)
    == [Loan { day: 2, mb: 70 }, Loan { day: 5, mb: 30 }, Loan { day: 9, mb: 0 }]
}
