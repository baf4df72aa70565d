// Why a quote bills no gift that nobody used, and costs the other members nothing so far. In both,
// `later` is the account as of the day that the baseline goes by.
import ../accounts { Account, Change }
import ../baselines { Baseline }
import ../quotes { Comparison }
import ../replays { Replay }
import ../runs { Run, can_replay }
import ./chains
import ./forecasts
import ./others

pub proof fn spends_no_unused_gift(later: Account, baseline: Baseline) {
  require later.is_valid() and Run.as_recorded(later).spends_gifts(baseline.spent, none)
  claim if Run.as_recorded(later).uses_no_gift() {
    every each in baseline.spent { each.mb == 0 }
  }

  if Run.as_recorded(later).uses_no_gift() {
    chains.unused_is_unspent(Run.as_recorded(later), 1, 0)
  }
}

pub proof fn leaves_the_others_alone(
  account: Account,
  change: Change,
  baseline: Baseline,
  later: Account,
  revised: Replay,
  so_far: Comparison,
) {
  require can_replay(account, change, baseline) and forecasts.continues(later, account)
  require Run.as_recorded(account).backs_every_gift()
  require Run.as_recorded(later).spends_gifts(baseline.spent, none)

  spec run = Run { account, change, baseline }

  require revised.follows(run, account.today + 1, 0)
  require revised.settles_gifts(account, baseline, account.today + 1, 0)
  require so_far.describes(account, change, baseline, gifts_roll_over: false)

  claim revised.keeps_own_data(account, change.member)
  claim revised.only_cuts_gifts(account, change.member, baseline)
  claim so_far.changes_only(change.member)

  forecasts.backs_the_same(account, later)
  prove every name, _ in account.members {
    if name != change.member {
      run.final_book(name).differs_only_in_gifts(Run.as_recorded(account).final_book(name))
    }
  } by {
    others.is_unaffected(run, later, name)
  }

  prove every number, gift in account.gifts {
    if gift.from != change.member { revised.is_only_cut(number, baseline) }
  } by {
    others.gift_is_only_cut(run, later, number, revised)
  }

  prove every name, impact in so_far.members {
    if name != change.member { impact.after == impact.before }
  } by {
    others.has_recorded_statement(run, later, name, impact.after)
    others.has_recorded_statement(
      Run { account, change: none, baseline },
      later,
      name,
      impact.before,
    )
  }
}
