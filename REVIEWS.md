# Reviews

## 2027-01-09, at 52c8a4f
**No bug found.**

### What was tried
- About 143,000 random families of two to five, through the built command, against a separate model of NOTES.md's rules. They had chains of gifts, gifts given back, early expiry, loans, debts, past and later switches, and months ahead, and most had `gifts_roll_over`. Every statement, backing, day's cost, total, first excess and short gift agreed, and nothing panicked.
- On the same families: no more was billed for gifts than was used of them, gift data that was used stayed used, and coming back on a later day gave the same forecast. Switching to the same plan on day 1 changed nothing. The option changed no bill for this month, and raised no total.
- Odd input: repeated members and fields, misspelled fields, nulls, fractions, huge and negative numbers, a byte order mark, a file cut short or given twice, the command's own output, and bad options. Each was read correctly, or refused with a reason and the right exit code. Names that are empty, aren't Latin or have control characters print safely.
- README.md's library example, from another project, and both example reports.
- Size: six members with 200 gifts and 12 months ahead take 0.01 seconds, and 100 members with 10,000 take under 2. Two members with 20,000 gifts a month took 65 seconds, but no real family has that many.

### For the owner to decide
Each of these follows NOTES.md, and could hurt a family. The month has 30 days, and today is day 10. Ann has 9,000 MB for 40.00, and switches on day 10 to 3,000 MB for 20.00. Ben has 1,000 MB for 10.00. Excess costs 10.00 a gigabyte, and nobody uses data unless it's said.

1. **Should a switch put a giver in debt for a gift that nobody used?** Ann borrows 2,000 MB on day 1, and never needs it. She gives Ben 4,000 MB of her plan on day 5, and expects to use 100 MB a day from now on. The switch backs 1,300 MB of the gift with her loan, so no gift is listed as lacking backing, and she owes 1,300 MB. With `months` of [30], that costs her 12.00 of excess in month 1. Without the loan, the 1,300 MB is withdrawn and she pays nothing. Ben can't roll that part over, even with the option. Rule 9 forbids billing a gift that nobody used, and this has the same effect a month later.
2. **With `gifts_roll_over`, should a family lose data because a gift was made early in the month?** This is NOTES.md's open question, and it reaches ordinary regular gifts. In the ticket's case 7, with no switch, the family rolls over 7,000 MB from month 1, just as with no gift. Move the gift from day 20 to day 5, and they roll over 6,200 MB. The gift is then drawn from rollover that Ann would have used herself, so it lapses, and she uses her plan in its place. The ticket says that a family "loses no data by being generous", and the report gives no sign of the loss.
3. **Should a gift that expired unused keep its backing while its giver is billed?** Ann gives Ben 2,700 MB on day 1, and it expires unused on day 2. She uses 2,000 MB on day 5, and expects to use no more. The switch bills her 20.00, though withdrawing the gift would have cost Ben nothing. The owner has settled that an early gift keeps its backing, but that question didn't mention one that has already expired.

The owner has already settled two others, which work as NOTES.md says: an upgrade can make earlier usage excess, and the cheapest day puts no price on a debt.

## 2027-01-09, at aadc843
**One bug found:** a program that uses the library can't be released. No wrong figure was found.

### Bugs
1. **`stet release` fails in a project that calls the library.**
   - **Input:** run `stet new shop tool empty`, and in that project `stet add DIR carrier/allowance`, as README.md says. Put this in src/main.stet, which is README.md's example as a program, and run `stet release`.

     ```stet
     import carrier/allowance { Account, Change, Member, Plan, quote }

     fn main() {
       large = Plan { mb: 3_000, fee: 30, excess_per_gb: 10 }
       small = Plan { mb: 600, fee: 15, excess_per_gb: 10 }
       ann = Member { plan: large, usage: [1_500, 500], expected_daily_mb: 0 }
       account = Account { days: 30, today: 2, members: Map.of_pairs([("Ann", ann)]) }

       answer = quote(account, Change { member: "Ann", plan: small, day: 3 })
       Console.print("day {answer.cheapest.day}")
     }
     ```
   - **The right answer:** a released out/main that prints `day 21`. SPEC.md asks for a library, README.md tells other projects to add it, and a release is how a Stet program ships. The caller has no claims of its own.
   - **What it did:** it built nothing, exited with 1, and ended with `release: FAILED: the claim at deps/carrier.allowance/src/loans.stet:8 isn't proved.` The caller's `stet prove` and `stet prove --thorough` fail on the same claim.
   - **Also seen:** the release fails with `--fresh`, with `--no-tests`, after `stet prove deps` has passed, and for a caller of `look_ahead`. It passes if the library is added but never imported. `stet run` and `stet build` work in the caller, and this project's own release passes, so the gate doesn't show the fault. It isn't new: it also fails with the library at a93970d, the first commit that could be imported.

### What was tried
The last review compared answers with a model of NOTES.md, so this one changed the question and compared the answers, and used the library as a caller would.
- From another project: tests with a family of four and 12 months ahead, telling the two kinds of refusal apart, and saving and reading back an account, a quote and an outlook as JSON. All of that works.
- 12,000 random families of one to four, in months of 28 to 31 days. With `gifts_roll_over` off, the report and the JSON match those of ff5f14f byte for byte. Without `ahead` too, they match 9e466f1. Each month ahead gives the same statements when it's entered as a real account. The report's excess, rollover, debts and totals match the JSON, and the ledger's listing adds up to the usage.
- On the same families, no figure changed when members, loans, rollover or different days' gifts were reordered, or when a loan or rollover was split. Using less never added excess, and nor did a larger new plan in this month. Splitting a gift mattered only where gifts were passed on or given back (question 2). More rollover added excess in this month for one family, whose gifts went back and forth in the same way. More rollover or a larger new plan raised the total ahead in under 1 family in 200. In the two that were cut down, the giver's extra rollover went into a gift and lapsed, as in the last review's question 2.
- Prices with exponents, in quotes or with too many digits, keys repeated by way of escapes, other encodings, deep nesting, and names with line separators or a right-to-left override. Input through links, a slow pipe and a closed stream. Each was read correctly, or refused with a reason.
- Size, with 12 months ahead: 10,000 members take 7 seconds. One member with 1,000 loans and 1,000 lots of rollover takes 0.2, and with 10,000 of each takes 15.

### For the owner to decide
Each of these follows NOTES.md, and could hurt a family. Ann, Ben, the dates and the prices are as in the last review's questions, and nobody expects to use more data.

1. **Should Ann be billed for her own usage because a gift was given back?** She gives Ben 4,000 MB on day 2, and he gives it all back on day 3. She uses 4,000 MB on day 10, the day of the switch. She's billed 13.00, while all 2,100 MB of her new plan goes unused. Without the two gifts she's billed nothing. Her usage draws on the returned gift before her new plan, so the first gift counts as spent.
2. **Should giving data in two lots cost more than giving it in one?** Ann gives Ben 4,000 MB on day 2. He gives 2,700 MB back on day 3, and uses 1,000 MB on day 5. She's billed nothing. If her gift is recorded as two of 2,000 MB on the same day, she's billed 3.00, though the family used only 1,000 MB and her old plan's share is 2,700 MB. The owner has settled that an early gift keeps its backing, but here the early gift has come back unused.
3. **Should a giver be billed for a spent gift while her own rollover lapses?** Ann has 2,000 MB of rollover that expires on day 9. She gives Ben 4,000 MB on day 5, and he uses it all on day 6. She's billed 13.00, and the rollover lapses unused, though it was good on both days. If the gift is marked as expiring on day 9, she's billed nothing.
