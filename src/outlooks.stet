// `look_ahead` says what each choice would cost over this month and the months ahead, and changes
// nothing.
import json { Json }
import ./accounts { Account, Change }
import ./months { Ahead }
import ./projections { Choice, Projection, project }
import ./units { Price }

pub data Outlook is Json {
  choices: List<PricedChoice>,  // Each remaining day, then waiting, and then not switching.
  advice: PricedChoice,
  no_switch: Projection,
  as_asked: Projection,  // If it's backdated, it isn't one of the choices.
  advised: Projection,
}

pub data PricedChoice { choice: Choice, total: Price }

// Fails with a Refusal or an AheadRefusal if the question doesn't make sense.
pub fn look_ahead(account: Account, change: Change, ahead: Ahead) -> Outlook {
  account.check()
  account.check_change(change)
  ahead.check(account)

  choices = choices_for(account)
    .map(choice => PricedChoice { choice, total: project(account, change, ahead, choice).total })
  advice = choices.min_by(each => each.total) else panic("waiting is always a choice")
  Outlook {
    choices,
    advice,
    no_switch: project(account, change, ahead, :no_switch),
    as_asked: project(account, change, ahead, :switch_on(change.day)),
    advised: project(account, change, ahead, advice.choice),
  }
}

// Of two choices with the same total, the one that comes first here is advised.
fn choices_for(account: Account) -> List<Choice> {
  var choices = List<Choice>()
  for day in account.today..account.days + 1 { choices.push(:switch_on(day)) }
  choices.push(:wait)
  choices.push(:no_switch)
  choices
}
