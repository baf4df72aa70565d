// Data that's borrowed from next month's allowance.
import ./units { Day, Mb }

pub data Loan { day: Day, mb: Mb }

// Returns the loans in order of their days, with the latest cut until next month can repay them.
pub fn within(loans: [Loan], next_month_mb: Mb) -> List<Loan> {
  claim result == cut_to(loans.sorted_by(loan => loan.day), next_month_mb)
  claim result.sum(loan => loan.mb) == min(loans.sum(loan => loan.mb), next_month_mb)

  in_order = loans.sorted_by(loan => loan.day)

  // This is the claim's order. Keep the step: without it, the proof is found in this project but
  // not in a caller's, which then can't be released.
  proof stable_sorts_agree(
    in_order,
    loans.sorted_by(loan => loan.day),
    loans,
    (a, b) => a.day < b.day,
  )

  var honored = List<Loan>(), room = next_month_mb
  for at, loan in in_order {
    // The loans so far are cut as the claim says.
    invariant honored == cut_to(in_order[..at], next_month_mb)
    invariant honored.sum(each => each.mb) == next_month_mb - room
    invariant room == max(next_month_mb - in_order[..at].sum(each => each.mb), 0)

    mb = min(loan.mb, room)
    honored.push(Loan { ..loan, mb })
    room -= mb
  }

  honored
}

// Each loan keeps its day, and as much of its size as the loans before it leave room for.
pub spec fn cut_to(loans: [Loan], limit: Mb) -> [Loan] {
  claim result.size == loans.size

  last = loans.last() else return []
  earlier = loans[..loans.size - 1]
  room = max(limit - earlier.sum(loan => loan.mb), 0)
  cut_to(earlier, limit) + [Loan { day: last.day, mb: min(last.mb, room) }]
}

test "the latest loans are cut first" {
  loans = [Loan { day: 9, mb: 50 }, Loan { day: 2, mb: 70 }, Loan { day: 5, mb: 40 }]
  expect within(loans, 100)
    == [Loan { day: 2, mb: 70 }, Loan { day: 5, mb: 30 }, Loan { day: 9, mb: 0 }]
}
