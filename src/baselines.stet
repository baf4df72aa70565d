// What would become of the gifts and the rollover if nobody switched. A switch is judged by that.
import ./accounts { Account, Refusal }
import ./proofs/chains
import ./proofs/forecasts
import ./replays { Replay, replay }
import ./runs { Run, can_replay, fits_gift }
import ./spares { Lot, spare_lots }
import ./spending { Spent, follow_gifts, is_as_recorded }
import ./units { Day }

pub data Baseline {
  spent: List<Spent>,     // One for each of the account's gifts. A switch can't take this back.
  spare: List<Lot> = [],  // The rollover that the member who switches would leave unused.
}

// Returns the baseline for the member's switch on `day`. It goes by today, or for a later switch,
// by what's expected through its day. Fails with a Refusal if a gift was impossible.
pub fn baseline_for(account: Account, member: Str, day: Day) -> Baseline {
  proved require account.is_valid() and day <= account.days
  spec recorded = Run.as_recorded(account)
  claim if recorded.backs_every_gift() { succeeds } else { fails :gift_never_backed(_, _) }
  claim if succeeds { can_replay(account, none, result) }
  claim if succeeds {
    run = Run.as_recorded(account.as_of(max(account.today, day)))
    run.spends_gifts(result.spent, none) and run.leaves_spare(member, result.spare)
  }

  // Whatever is expected, what has really been used stays.
  claim if succeeds {
    every name, _ in account.members { recorded.final_book(name).uses_at_most(result.spent) }
  }

  later = account.as_of(max(account.today, day))
  proof forecasts.backs_the_same(account, later)
  month = replay_as_recorded(later)
  spent = follow_gifts(later, month)
  prove every number, each in spent { fits_gift(later, number, each) } by {
    chains.spent_fits(Run.as_recorded(later), number, each)
  }

  prove every name, _ in account.members { recorded.final_book(name).uses_at_most(spent) } by {
    forecasts.has_same_past(account, later, name, account.today + 1, 0)
    chains.used_is_spent(Run.as_recorded(later), name, account.today + 1, spent)
  }

  Baseline { spent, spare: spare_lots(later, month, member) }
}

// Replays the month with no switch, and refuses a gift that its giver couldn't have backed.
fn replay_as_recorded(account: Account) -> Replay {
  proved require account.is_valid()
  spec run = Run.as_recorded(account)
  claim if run.backs_every_gift() { succeeds } else { fails :gift_never_backed(_, _) }
  claim if succeeds { is_as_recorded(result, account) }

  // With every gift counted as spent, nothing is withdrawn, so whatever lacks backing is billed.
  month =
    replay(account, none, Baseline { spent: account.gifts.map(gift => Spent { mb: gift.mb }) })
  for number, backing in month.backings {
    // Carrying on would show a charge that comes from a wrong record, and not from the switch.
    if backing.billed_mb > 0 {
      fail Refusal.gift_never_backed(account.gifts[number], backing.backed_mb)
    }
  }

  month
}
