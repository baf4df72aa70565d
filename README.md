# Data allowance after a downgrade

Changing a phone plan partway through the month shrinks the old plan's data to the days it covered, even if that data has already been used or given away. This library, and the small command that drives it, show a carrier's clerk the consequences first: the new excess charges, the gifts that now lack backing, and the cheapest remaining day to switch. They can also follow the switch into the months ahead, and advise on when to switch, if at all.

## An example

On day 4, Ann asks to move from a plan of 9,000 MB to one of 3,000 MB. She has used 500 MB, and has given Ben 1,000 MB, of which he has used 700 MB. This input is in [examples/small.json](examples/small.json).

```json
{
  "account": {
    "days": 30,
    "today": 4,
    "members": {
      "Ann": {"plan": {"mb": 9000, "fee": 40, "excess_per_gb": 10}, "usage": [500, 0, 0, 0], "expected_daily_mb": 50},
      "Ben": {"plan": {"mb": 1000, "fee": 10, "excess_per_gb": 10}, "usage": [0, 400, 300, 0], "expected_daily_mb": 0}
    },
    "gifts": [{"day": 2, "from": "Ann", "to": "Ben", "mb": 1000}]
  },
  "change": {"member": "Ann", "plan": {"mb": 3000, "fee": 20, "excess_per_gb": 10}, "day": 4}
}
```

Build the command, and give it that file.

    stet build
    tmp/main examples/small.json

```text
Ann switches plans on day 4 of 30.
This month's allowance goes from 9,000 MB to 3,600 MB.

Excess so far, through day 4
  Member  Without switch  With switch  New charge
  Ann               0 MB       300 MB        3.00
  Ben               0 MB         0 MB        0.00

Gifts that lack backing
  Gift                  Given  Backed  Billed to giver  Withdrawn
  Ann to Ben, day 2  1,000 MB  400 MB           300 MB     300 MB

Excess expected by day 30
  Member  Without switch  With switch  New charge
  Ann               0 MB       300 MB        3.00
  Ben               0 MB         0 MB        0.00

Expected to carry into next month
  Member       Without switch          With switch
  Ann     6,200 MB rolls over  1,400 MB rolls over
  Ben     1,000 MB rolls over  1,000 MB rolls over

The family's expected bill
  Choice                                        Bill
  No switch                                    50.00
  Switch on day 4, as asked                    35.00
  Switch on day 5, the cheapest remaining day  32.67
```

The three days on her old plan leave Ann 900 MB of it. She had used 500 MB, so only 400 MB of her gift is still backed. Ben keeps all that he has used, so Ann is billed for 300 MB, and the 300 MB that he hasn't used is withdrawn. If she waits until day 5, she's billed for no excess.

## The terms

- An **allowance** is some data that a member can use between two days. It's their share of a plan, rollover, a loan or a gift.
- **Rollover** is data that's left from an earlier month, and a **loan** is data that's borrowed from the next one.
- **Excess** is data that no allowance covers, and it's billed by the megabyte.
- A gift is **backed** as far as its giver's allowances cover it, and **spent** as far as somebody has used it. The giver is billed for a spent part that isn't backed. An unspent part that isn't backed is **withdrawn**, and nobody pays for it.
- A member's **ledger** lists their allowances, and where each megabyte that they used or gave came from.
- A **quote** is the whole answer for this month. An **outlook** is the answer for the months ahead.

[NOTES.md](NOTES.md) has the rules that this page doesn't give, such as the order in which allowances are used.

## The command

The command reads the file that it's given, or else standard input.

| Option | What it does |
|-|-|
| `--day 17` | It tries that day for the switch, in place of the input's. |
| `--ledger` | It also lists where each megabyte comes from, as [examples/family.txt](examples/family.txt) does for [examples/family.json](examples/family.json). |
| `--json` | It prints the whole quote as JSON, with every remaining day's cost. |

The cheapest remaining day goes by this month alone. To look further, add `ahead` to the input, as in [examples/ahead.json](examples/ahead.json). This month's figures are the same, but the JSON gains an `ahead`, and the report ends with each month's bill, who runs out of data, and the choice with the lowest total. [examples/ahead.txt](examples/ahead.txt) shows that report.

The command exits with 1 if the input is refused, 2 for a bad option or a file that can't be read, and 3 if the output can't be written.

## The input

The input has an `account` and a `change`, and may have `ahead`. Days count from 1 in the billing month, and data is in whole megabytes. Fields marked `?` are optional.

| Part | Fields |
|-|-|
| account | `days` in the month, `today`, `members` by name, `gifts`?, `gifts_roll_over`? |
| member | `plan`, `usage` for each day through today, `rollover`?, `loans`?, `owed_mb`? for last month's loans, `expected_daily_mb`? for the days after today |
| plan | `mb` and `fee` for a whole month, `excess_per_gb` |
| rollover | `mb`, `expires`? (its last day, or else the month's) |
| loan | `day`, `mb` borrowed from next month |
| gift | `day`, `from`, `to`, `mb`, `expires`? (likewise) |
| change | `member`, the new `plan`, and its first `day`, which may be in the past |
| ahead | `months`, the lengths of the next 1 to 12 billing months, and `gifts`?, the regular gifts |
| regular gift | `day`, `from`, `to`, `mb` |

### Gifts and spare rollover

A gift is backed by data that lasts as long as it does. If a switch leaves too little of that, what the giver would be billed is first backed by their spare rollover. That's rollover that they'd leave unused with no switch, through today or through the day of a later switch, even if it has lapsed.

If Ann's gift of 4,000 MB is all spent and her old plan's share is 2,700 MB, rollover that expired on day 9 backs the other 1,300 MB, so long as that much of the gift was spent by day 9. If only 500 MB was, she's billed for 800 MB. The rollover never backs what would be withdrawn.

What was spent in time is judged gift by gift. If a gift comes back and is given again, the same early usage counts for both, so more rollover can be drawn than the family had used by its last day.

Only rollover serves in this way. A gift that the giver received, and that expires sooner than their own, doesn't, so they can be billed while it lapses unused.

### Gifts that roll over

What's left of a gift is lost when the month ends, unless the account has `"gifts_roll_over": true`. It's false if it's left out, and any value but true or false is refused.

With the option, what's left of a gift rolls over for the member who holds it, even if it was passed on to them. It's counted in their expected rollover, which is `rollover_mb` under `month_end` and in the months ahead, and next month it's rollover like the rest. That goes for regular gifts too, so the totals and the advice can change. This month's bills and the figures for the days so far don't.

A gift rolls over on the same terms as other data, so these don't:

- A gift that expires before the month's last day, and anything that was withdrawn.
- The part of a gift that came from somebody's rollover or from a loan, since only a plan's data rolls over, and only once. A gift is drawn from the giver's rollover before their plan, so a family can lose data by being generous.

If Ann gives Ben 500 MB of her rollover and 2,000 MB of her plan, and he uses 300 MB of the gift, 2,000 MB of it rolls over. If he uses 1,300 MB, the other 1,200 MB does.

## The library

Add the library to your project with `stet add DIR carrier/allowance`, where DIR is this folder, and call `quote`. It does no input or output, and fails with a `Refusal` if the records contradict each other. [allowance.stet](allowance.stet) lists the types. This program prints `day 21`.

```stet
import carrier/allowance { Account, Change, Member, Plan, quote }

fn main() {
  large = Plan { mb: 3_000, fee: 30, excess_per_gb: 10 }
  small = Plan { mb: 600, fee: 15, excess_per_gb: 10 }
  ann = Member { plan: large, usage: [1_500, 500], expected_daily_mb: 0 }
  account = Account { days: 30, today: 2, members: Map.of_pairs([("Ann", ann)]) }

  answer = quote(account, Change { member: "Ann", plan: small, day: 3 })
  Console.print("day {answer.cheapest.day}")
}
```

Your first `stet prove` or `stet release` proves the claims that your calls rely on, which can take a minute.

To follow the switch into the months ahead, call `look_ahead(account, change, Ahead { months: [31, 30] })`. It fails with a `Refusal` as `quote` does, or with an `AheadRefusal` if the months or the regular gifts make no sense, or a total is too large. It returns an `Outlook`, which is also the JSON's `ahead`:

| Part | Fields |
|-|-|
| outlook | `choices` and the `advice`, each a `choice` with its `total`, and three projections: `no_switch`, `as_asked` and `advised` |
| choice | `{"switch_on": DAY}`, `"wait"` or `"no_switch"` |
| projection | `choice`, `total`, `months` from this one, which is month 0, `runs_out` by name, `short_gifts` |
| month | the family's `bill`, and each of the `members`' statements |
| runs out | `month` and `day` of the first excess ahead. A member who has none is left out |
| short gift | `month`, the regular `gift`, `given_mb` |

## What's proved

The compiler proves these for every answer that the library returns, for a family of any size. Start from the claims on `quote` in src/quotes.stet, and on `look_ahead` in src/outlooks.stet.

- Every megabyte that's used comes from exactly one allowance or is billed as excess. Nobody has an allowance that the account doesn't record, and none gives out more than it holds, or is drawn on outside its dates.
- A member pays only for their own usage, gifts and debt, and only when they have no data that could cover it at that moment.
- What's spent of a gift stays with its recipient, and its giver is billed for just the spent part that isn't backed. If nobody uses any gift by today, or by the day of a later switch, no gift is billed.
- Nobody is billed for a gift while their spare rollover could back more of it, and that rollover backs no more of a gift than was spent of it in time.
- One member's switch changes no other member's bill, own data or debt for the days so far. The days to come can cost the others more, since a gift to them may be withdrawn.
- The figures in a quote are those of the ledgers and the plans. Every gift that lacks backing is listed, and no remaining day is cheaper than the one that's named.
- `gifts_roll_over` doesn't change the family's expected bill for this month.
- Each month ahead begins with exactly the rollover and the debt that the month before left, and the family rolls over no more than that month's plans granted. No choice has a lower total than the one advised.
- Input that contradicts itself is always refused. Any other is refused only with the reason that a bill or a total is too large.

The proofs rely on written definitions of what a ledger should hold, mostly in src/books.stet and src/runs.stet, and those could misstate a rule. So tests also compare the answers with src/model.tests, a separate model that handles one megabyte at a time, on thousands of small random families.

It isn't proved that the library never panics. Some sums and lookups are checked on every call instead, and so are two rules: that spare rollover is still there to be drawn after the switch, and that all of a gift's data is traced to where it began.

## What's only tested

These are tested by examples, or on random families.

- The command is only tested, including how it reads JSON, what it prints and its exit codes. So is the reason that's given for refusing bad input.
- A family who use just what was expected are told the same on a later day.
- When gifts are passed on, no megabyte is billed twice. If a gift comes back to the member who switches, their usage draws on it as before, and they don't make up what's withdrawn from it.
- Spare rollover changes nothing that's withdrawn, and nobody else's expected bill.
- With `gifts_roll_over`, rollover or a loan that was given away never rolls over, and what's left of a plan's data in a gift that lasts the month does. The proofs give only limits, which allow a wrong figure once any gift comes from rollover or a loan, and the bills ahead depend on that figure.
- That option changes nothing else in a quote, such as each member's share of the bill.
- An outlook names the right members as running out and the right gifts as falling short, and isn't refused as too large when its totals would fit.
- A program that calls the library can be released. Each caller proves the library's claims again, so test/release.sh tries three in fresh projects.

To run all of the proofs and tests, use `stet prove --thorough` and then `stet test --thorough --scripts`.

## Speed

A family of 100 with 10,000 gifts takes about half a second at most, even with spare rollover that expires on every day of the month. The time grows with the square of one member's gifts, so 20,000 between two members take about 3 seconds. Looking 12 months ahead with as many regular gifts takes a second or two for that family of 100, and from 15 seconds to about a minute for those two members.
