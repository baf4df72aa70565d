# Data allowance after a downgrade

Changing a phone plan partway through the month shrinks the old allowance to the days it covered, even if that data is already spent. This library replays a family's month against the revised allowances. It shows the new excess charges, the gifts that now lack backing, and the cheapest remaining day to switch. [NOTES.md](NOTES.md) has the rules that it follows, and the questions that the spec leaves open.

## The command

    stet build
    tmp/main examples/family.json             # the report
    tmp/main examples/family.json --day 17    # try another day
    tmp/main examples/family.json --ledger    # also list where each megabyte comes from
    tmp/main --json < examples/family.json    # the whole quote, with every remaining day's cost

Here is part of the report. [examples/family.txt](examples/family.txt) has all of it.

    Gifts that lack backing
      Gift                  Given    Backed  Billed to giver  Withdrawn
      Ann to Ben, day 9  2,500 MB  2,150 MB           150 MB     200 MB

    The family's expected bill
      Choice                                         Bill
      No switch                                     60.00
      Switch on day 12, as asked                    59.20
      Switch on day 17, the cheapest remaining day  46.00

It exits with 1 if the input is refused, 2 for a bad option or a file that can't be read, and 3 if the output can't be written.

## The input

The input has an `account` and a `change`, as in [examples/family.json](examples/family.json). Days count from 1 in the billing month, and data is in whole megabytes. Fields marked `?` are optional.

| Part | Fields |
|-|-|
| account | `days` in the month, `today`, `members` by name, `gifts`? |
| member | `plan`, `usage` for each day through today, `rollover`?, `loans`?, `owed_mb`? for last month's loans, `expected_daily_mb`? for the days after today |
| plan | `mb` and `fee` for a whole month, `excess_per_gb` |
| rollover | `mb`, `expires`? (its last day, or else the month's) |
| loan | `day`, `mb` borrowed from next month |
| gift | `day`, `from`, `to`, `mb`, `expires`? (likewise) |
| change | `member`, the new `plan`, and its first `day`, which may be in the past |

## The library

Call `quote` in src/quotes.stet. It does no input or output, and fails with a `Refusal` if the records contradict each other. From a file in src/:

```stet
import ./accounts { Account, Change, Member }
import ./plans { Plan }
import ./quotes { quote }

test "Ann should wait until day 21" {
  large = Plan { mb: 3_000, fee: 30, excess_per_gb: 10 }
  small = Plan { mb: 600, fee: 15, excess_per_gb: 10 }
  ann = Member { plan: large, usage: [1_500, 500], expected_daily_mb: 0 }
  account = Account { days: 30, today: 2, members: Map.of_pairs([("Ann", ann)]) }

  answer = quote(account, Change { member: "Ann", plan: small, day: 3 })
  expect answer.so_far.members["Ann"].new_excess_charge == 18
  expect answer.cheapest.day == 21
}
```

## What's proved, and what's tested

These are proved for every quote that's returned:

- Every megabyte of recorded usage comes from exactly one allowance or is billed as excess, and no allowance gives out more than it holds.
- Nothing is drawn from an allowance before it's granted or after it expires, and a gift is backed only by data that lasts as long as the gift does.
- A recipient keeps at least what was spent of a gift. The part of that which lacks backing is billed to the giver, and no more. Working out how much was spent is only tested.
- Excess is billed only when the member has no data that could cover it at that point.
- Each plan's share of the month is right to within a megabyte, and loans add up to what was borrowed or to next month's allowance, whichever is less. Putting those and the rollover into the right member's ledger is only tested.
- Every remaining day has a cost, and the day that's named is the earliest of the cheapest. The costs themselves are only tested.

The rest is tested. On a thousand random families, the backing of gifts, the statements, the forecast and each day's cost are compared with a model that handles one megabyte at a time. Other random families check that nobody else pays for a member's change on the recorded days, and that the family's data adds up. Refusals, the report and the command have example tests.

A family of 100 with 10,000 gifts takes about 0.2 seconds. The time grows with the square of one member's gifts.
