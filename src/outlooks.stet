// `look_ahead` says what each choice would cost over this month and the months ahead, and changes
// nothing.
import json { Json }
import ./accounts { Account, Change }
import ./months { Ahead }
import ./projections { Choice, Projection, project }
import ./quotes { makes_sense }
import ./units { Price }

pub data Outlook is Json {
  choices: List<PricedChoice>,  // Each remaining day, then waiting, and then not switching.
  advice: PricedChoice,
  no_switch: Projection,
  as_asked: Projection,  // If it's backdated, it isn't one of the choices.
  advised: Projection,
}

pub data PricedChoice { choice: Choice, total: Price }

// Fails with a Refusal or an AheadRefusal if the question doesn't make sense.
pub fn look_ahead(account: Account, change: Change, ahead: Ahead) -> Outlook {
  claim terminates
  claim if succeeds { makes_sense(account, change) and ahead.suits(account) }
  claim if makes_sense(account, change) and ahead.suits(account) and fails {
    fails :bill_too_large or fails :total_too_large
  }

  // Every choice is listed, with its own total.
  claim if succeeds {
    lists_every_choice(result.choices.map(each => each.choice), account)
  }

  claim if succeeds {
    every each in result.choices {
      each.total == project(account, change, ahead, each.choice).total
    }
  }

  // No choice has a lower total than the one advised, and none before it in the list ties.
  claim if succeeds {
    result.choices.has(result.advice) and every each in result.choices {
      (result.advice.total, rank(result.advice.choice)) <= (each.total, rank(each.choice))
    }
  }

  claim if succeeds {
    identical(result.no_switch, project(account, change, ahead, :no_switch))
      and identical(result.as_asked, project(account, change, ahead, :switch_on(change.day)))
      and identical(result.advised, project(account, change, ahead, result.advice.choice))
  }

  // Taking the advice never costs more than doing nothing, or than switching on a remaining day
  // that was asked for.
  claim if succeeds {
    result.advised.total == result.advice.total
      and result.advised.total <= result.no_switch.total
      and (change.day < account.today or result.advised.total <= result.as_asked.total)
  }

  account.check()
  account.check_change(change)
  ahead.check(account)

  choices = choices_for(account)
    .map(choice => PricedChoice { choice, total: project(account, change, ahead, choice).total })
  prove if change.day >= account.today {
    choices[change.day - account.today].choice == :switch_on(change.day)
  }

  advice = choices.min_by(each => each.total) else panic("waiting is always a choice")
  Outlook {
    choices,
    advice,
    no_switch: project(account, change, ahead, :no_switch),
    as_asked: project(account, change, ahead, :switch_on(change.day)),
    advised: project(account, change, ahead, advice.choice),
  }
}

// Of two choices with the same total, the one that comes first here is advised.
fn choices_for(account: Account) -> List<Choice> {
  require account.today <= account.days
  claim lists_every_choice(result, account)

  var choices = List<Choice>()
  for day in account.today..account.days + 1 { choices.push(:switch_on(day)) }
  choices.push(:wait)
  choices.push(:no_switch)
  choices
}

// The rest of this file defines the terms that the claims use.

pub spec fn lists_every_choice(choices: [Choice], account: Account) -> Bool {
  remaining = account.days - account.today + 1
  choices.size == remaining + 2 and every at, choice in choices {
    match choice {
      :switch_on(day) => at < remaining and day == account.today + at
      :wait => at == remaining
      :no_switch => at == remaining + 1
    }
  }
}

// On a tie the earliest switch wins, waiting comes next, and not switching comes last.
spec fn rank(choice: Choice) -> Int {
  match choice {
    :switch_on(day) => day
    :wait => 32
    :no_switch => 33
  }
}
