# Data allowance after a downgrade

Changing a phone plan partway through the month shrinks the old allowance to the days it covered, even if that data is already spent. This library replays a family's month against the revised allowances. It shows the new excess charges, the gifts that now lack backing, and the cheapest remaining day to switch. It can also follow the switch into the months ahead, and advise on when to switch, if at all. [NOTES.md](NOTES.md) has the rules that it follows.

## The command

    stet build
    tmp/main examples/family.json             # the report
    tmp/main examples/family.json --day 17    # try another day
    tmp/main examples/family.json --ledger    # also list where each megabyte comes from
    tmp/main --json < examples/family.json    # the whole quote, with every remaining day's cost
    tmp/main examples/ahead.json              # the report, and the months ahead

Here is part of the report. [examples/family.txt](examples/family.txt) has all of it.

    Gifts that lack backing
      Gift                  Given    Backed  Billed to giver  Withdrawn
      Ann to Ben, day 9  2,500 MB  2,150 MB           150 MB     200 MB

    The family's expected bill
      Choice                                         Bill
      No switch                                     60.00
      Switch on day 12, as asked                    59.20
      Switch on day 17, the cheapest remaining day  46.00

The cheapest remaining day goes by this month alone. If the input has `ahead`, this month's figures are the same, the JSON gains an `ahead` too, and the report ends with a section like this one, from [examples/ahead.txt](examples/ahead.txt).

    The months ahead
      The family's bill  No switch  As asked: day 10  Advised: day 21
      This month             70.00             56.00            63.33
      Month 1                54.00             36.00            34.00
      Month 2                54.00             50.00            34.00
      Total                 178.00            142.00           131.33

      Runs out of data        No switch  As asked: day 10  Advised: day 21
      Ann                            no   month 1, day 29               no
      Ben               month 1, day 11   month 1, day 11  month 1, day 11

      Gift that falls short  Choice            Month   Planned     Given
      Ann to Ben, day 15     As asked: day 10      2  2,000 MB  1,600 MB

      The cheapest remaining day, day 10, goes by this month alone.
      Over this month and 2 months ahead, Ann should switch on day 21, for a total of 131.33.

It exits with 1 if the input is refused, 2 for a bad option or a file that can't be read, and 3 if the output can't be written.

## The input

The input has an `account` and a `change`, as in [examples/family.json](examples/family.json), and may have `ahead`, as in [examples/ahead.json](examples/ahead.json). Days count from 1 in the billing month, and data is in whole megabytes. Fields marked `?` are optional.

| Part | Fields |
|-|-|
| account | `days` in the month, `today`, `members` by name, `gifts`?, `gifts_roll_over`? |
| member | `plan`, `usage` for each day through today, `rollover`?, `loans`?, `owed_mb`? for last month's loans, `expected_daily_mb`? for the days after today |
| plan | `mb` and `fee` for a whole month, `excess_per_gb` |
| rollover | `mb`, `expires`? (its last day, or else the month's) |
| loan | `day`, `mb` borrowed from next month |
| gift | `day`, `from`, `to`, `mb`, `expires`? (likewise) |
| change | `member`, the new `plan`, and its first `day`, which may be in the past |
| ahead | `months`, the lengths of the next 1 to 12 billing months, and `gifts`?, the regular gifts |
| regular gift | `day`, `from`, `to`, `mb` |

### Gifts and spare rollover

A gift is backed by data that lasts as long as it does. If a switch leaves too little of that, the giver is billed for what was spent, and the rest is withdrawn at no cost. But what the giver would be billed is first backed by their spare rollover. That's rollover that they'd leave unused through today, or through the day of a later switch, even if it has lapsed.

If Ann's gift of 4,000 MB is all spent and her old plan's share is 2,700 MB, rollover that expired on day 9 backs the other 1,300 MB, so long as that much of the gift was spent by day 9. If only 500 MB was, she's billed for 800 MB. The rollover never backs what would be withdrawn.

That limit goes gift by gift. If a gift comes back and is given again, the same early usage counts for both, so more rollover can be drawn than the family had used by its last day.

Only rollover serves in this way. A gift that the giver received, and that expires sooner than their own, doesn't, so they can be billed while it lapses unused.

### Gifts that roll over

What's left of a gift is lost when the month ends, unless the account has `"gifts_roll_over": true`. It's false if it's left out, and any value but true or false is refused.

With the option, what's left of a gift rolls over for the member who holds it, even if it was passed on to them. It's counted in their expected rollover, which is `rollover_mb` under `month_end` and in the months ahead, and next month it's rollover like the rest. That goes for regular gifts too, so the totals and the advice can change. This month's bills and the figures for the days so far don't.

A gift rolls over on the same terms as other data, so these don't:

- A gift that expires before the month's last day, and anything that was withdrawn.
- The part of a gift that came from somebody's rollover or from a loan, since only a plan's data rolls over, and only once. A gift is drawn from the giver's rollover before their plan.

If Ann gives Ben 500 MB of her rollover and 2,000 MB of her plan, and he uses 300 MB of the gift, 2,000 MB of it rolls over. If he uses 1,300 MB, the other 1,200 MB does.

## The library

Add it to your project with `stet add DIR carrier/allowance`, where DIR is this folder, and call `quote`. [allowance.stet](allowance.stet) lists the types. `quote` does no input or output, and fails with a `Refusal` if the records contradict each other. Your first `stet prove` or `stet release` proves the claims that your calls rely on, which can take a minute.

```stet
import carrier/allowance { Account, Change, Member, Plan, quote }

test "Ann should wait until day 21" {
  large = Plan { mb: 3_000, fee: 30, excess_per_gb: 10 }
  small = Plan { mb: 600, fee: 15, excess_per_gb: 10 }
  ann = Member { plan: large, usage: [1_500, 500], expected_daily_mb: 0 }
  account = Account { days: 30, today: 2, members: Map.of_pairs([("Ann", ann)]) }

  answer = quote(account, Change { member: "Ann", plan: small, day: 3 })
  expect answer.so_far.members["Ann"].new_excess_charge == 18
  expect answer.cheapest.day == 21
}
```

To follow the switch into the months ahead, call `look_ahead(account, change, Ahead { months: [31, 30] })`. It fails with a `Refusal` as `quote` does, or with an `AheadRefusal` if the months or the regular gifts make no sense, or a total is too large. It returns an `Outlook`, which is also the JSON's `ahead`:

| Part | Fields |
|-|-|
| outlook | `choices` and the `advice`, each a `choice` with its `total`, and three projections: `no_switch`, `as_asked` and `advised` |
| choice | `{"switch_on": DAY}`, `"wait"` or `"no_switch"` |
| projection | `choice`, `total`, `months` from this one, which is month 0, `runs_out` by name, `short_gifts` |
| month | the family's `bill`, and each of the `members`' statements |
| runs out | `month` and `day` of the first excess ahead. A member who has none is left out |
| short gift | `month`, the regular `gift`, `given_mb` |

## What's proved, and what's tested

These are proved for every quote that's returned, for a family of any size. The claims are at the top of `quote` in src/quotes.stet, and on the functions and types that it uses.

**The data,** in the recorded month and in each forecast:

- Every megabyte of usage comes from exactly one allowance or is billed as excess, and no allowance gives out more than it holds.
- A member's allowances are their recorded rollover, their share of each plan, their loans as far as next month's plan can repay them, and the gifts made to them. Each has the size and dates that NOTES.md gives it, and there are no others.
- Nothing is drawn from an allowance before it's granted or after it expires, and a gift is backed only by data that lasts as long as the gift does, or by spare rollover. Allowances are drawn in the order that NOTES.md gives.
- A member pays only for their own usage, their own gifts and what they owe from last month. They're billed only when they have no data that's good at that point and lasts as long as it's needed. A gift that arrives later on the same day doesn't count.
- The member who switches isn't billed for a gift while their spare rollover could back more of it. No lot, together with those drawn before it, backs more than had been spent of that gift by the lot's last day. Those claims are on `back_gift` in src/spares.stet. That a spare lot is still there to be drawn after the switch is checked on every call, which panics if it isn't.
- A recipient keeps the part of a gift that's spent, which is never less than they have really used. The giver is billed for as much of that part as lacks backing, and no more.
- All of a gift counts as spent except what's still unused, whether its recipient holds it or passed it on. That's judged as if nobody switched, through today or through the day of a later switch. If nobody uses any gift's data by then, no gift is billed.
- If withdrawn data had been passed on, it's cut from those later gifts too, in the order that NOTES.md gives.

**The other members:** for the recorded days, their statements are the same with the change as without it. Their usage comes from the same allowances, and they have as much of their own data left. Their gifts are never billed, and lose only what's cut because an earlier gift was withdrawn. The days to come can cost them more, since the unspent part of a gift to them may be withdrawn.

**The figures in the `Quote`:**

- Each member's data, excess, fee and charge, with the change and without it, are those of their own ledger and plans. The new charge is the difference, and the family's cost is the sum.
- A member's rollover is what's left of their plans. With `gifts_roll_over`, their expected rollover may also count gifts, but never more than they hold of those that last through the month.
- With that option, the family as a whole rolls over no more gift data than was given from plans. If every gift came from plans, all that's left of the gifts that last through the month rolls over. Otherwise, no more of it lapses than was given from rollover and loans. These limits rest on tracing each gift's data to where it began. That none of it is missed is checked on every call, which panics if any is.
- `gifts_roll_over` doesn't change the family's expected bill for this month: with no switch, as asked, or on any remaining day. That claim is in src/proofs/bills.stet.
- The gifts that are listed as lacking backing are all of those that do, and no others.
- The forecast keeps the records, and fills each later day with the member's own figure or their average, rounded up.
- Every remaining day has the family's expected cost for a switch on that day, and the day that's named is the earliest of the cheapest.

**Refusals:** records that contradict each other are always refused. Any others are refused only if the family's bill is too large to hold, with no switch or with the switch on some day of the month.

**The months ahead,** for every `Outlook` that's returned. The claims are on `look_ahead` in src/outlooks.stet, and in src/projections.stet and src/months.stet.

- This month's statements and bill are those of the same forecast that a quote uses: with the switch on the choice's day, or with no switch for waiting and for not switching.
- Each month ahead begins with exactly the rollover and the debt in the statements of the month before, and no loans. Everyone uses their daily figure, only the member who switched or waited has the new plan, and each regular gift is on its day or the month's last.
- Each month ahead follows the rules for data above, except that a giver who has too little gives what they have, and nobody is billed for the rest. A debt is repaid or billed exactly once.
- The family rolls over no more than that month's plans granted. Without `gifts_roll_over`, that goes for each member too.
- Every choice is listed with the sum of its bills. No choice has a lower total than the one advised, and a tie goes to the earliest switch, and then to waiting.
- A question that makes no sense is always refused. Any other can be refused only with the reason that a bill or a total is too large.

### Where the proofs stop

- **They start at the `Account` and end at the `Quote` or the `Outlook`.** Reading JSON, the options, the printed report, the `--ledger` listing, the JSON output, the exit codes and the reason that's given for refusing bad input are only tested, by examples.
- **They cover the calls that return.** `quote` and `look_ahead` are proved to end, but it isn't proved that they never panic. The indexes, sums and lookups that the compiler can't prove safe are checked at run time. Tests try damaged input, and a family with the largest amounts of data.
- **They're about one quote.** That a family who use just what was expected are told the same on a later day is only tested, on two thousand random families, and on a thousand for the months ahead.
- **Two rules about passing gifts on are only tested,** each on a thousand or more random families. One is that no more is billed for gifts than was used of them, so no megabyte is billed twice. The other is about a gift that came back to the member who switches: their usage draws on it just as before, and they don't make up what's cut from it with their own data.
- **It's only tested that spare rollover changes nothing that's withdrawn,** and nobody else's expected bill, on a thousand random families.
- **Three things about the months ahead are only tested.** Who runs out and when, and which gifts fall short, are compared with the model below on over a thousand random families. Examples test that an outlook isn't refused as too large when its bills and totals would fit.
- **With `gifts_roll_over`, it's only tested that rollover or a loan that was given away never rolls over.** Once any gift comes from either, the limits above leave room for a wrong figure: a megabyte could roll over twice, or a plan's data could lapse. The bills ahead and the advice depend on that figure. It's compared with the model below on 1,500 random families.
- **It's only tested that `gifts_roll_over` changes nothing else in a quote,** such as each member's share of the bill, on a thousand random families.
- **They rely on definitions** of what a ledger should hold, in src/books.stet and src/runs.stet, and at the ends of the other modules. Those could misstate a rule. So tests also compare quotes with a separate model that handles one megabyte at a time, on over four thousand random families. Most have two to four members and a month of up to 10 days, and the rest have up to eight members and 31 days.
- **That a caller can be released is only tested,** by test/release.sh, with three programs in fresh projects. Each caller proves the library's claims again, and could miss a proof that's found here.

A family of 100 with 10,000 gifts takes under half a second, even with spare rollover that expires on every day of the month. The time grows with the square of one member's gifts: 20,000 between two members take about 3 seconds. Looking 12 months ahead with as many regular gifts takes a second or two for that family of 100, and from 15 seconds to about a minute for those two members, whether or not gifts roll over.
