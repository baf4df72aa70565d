import ./accounts { Member, Rollover }
import ./samples { downgrade, family, using }

// A line for each of a member's entries.
fn Replay.story(self, name: Str) -> List<Text> {
  ledger = @ledger(name)
  ledger.entries.map(entry => {
    source = if entry.allowance is some(at) { "{ledger.allowances[at].source}" } else { "excess" }
    "day {entry.need.day}: {entry.mb} of {source} for {entry.need.purpose}"
  })
}

test "data that's already used becomes excess, and the new plan can't pay for it" {
  account = family(using([(5, 2_000), (16, 100)]))
  expect replay(account, none).story("Ann")
    == ["day 5: 2000 of old_plan for usage", "day 16: 100 of old_plan for usage"]
  expect replay(account, downgrade(16)).story("Ann") == [
    "day 5: 1500 of old_plan for usage",
    "day 5: 500 of excess for usage",
    "day 16: 100 of new_plan for usage",
  ]
}

test "what's left of the old allowance can be used after the switch" {
  expect replay(family(using([(20, 1_600)])), downgrade(16)).story("Ann")
    == ["day 20: 1500 of old_plan for usage", "day 20: 100 of new_plan for usage"]
}

test "rollover goes first, isn't shrunk, and is lost when it expires" {
  rollover = [Rollover { mb: 300 }, Rollover { mb: 500, expires: 3 }]
  account = family(Member { ..using([(3, 100), (4, 400)]), rollover })
  expect replay(account, downgrade(16)).story("Ann") == [
    "day 3: 100 of rollover for usage",
    "day 4: 300 of rollover for usage",
    "day 4: 100 of old_plan for usage",
  ]
}

test "the other members keep their plans" {
  expect replay(family(using([]), using([(1, 3_000)])), downgrade(2)).story("Ben")
    == ["day 1: 3000 of old_plan for usage"]
}
