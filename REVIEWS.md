# Reviews

## 2027-01-09, at 52c8a4f
**No bug found.**

### What was tried
- About 143,000 random families of two to five, through the built command, against a separate model of NOTES.md's rules. They had chains of gifts, gifts given back, early expiry, loans, debts, past and later switches, and months ahead, and most had `gifts_roll_over`. Every statement, backing, day's cost, total, first excess and short gift agreed, and nothing panicked.
- On the same families: no more was billed for gifts than was used of them, gift data that was used stayed used, and coming back on a later day gave the same forecast. Switching to the same plan on day 1 changed nothing. The option changed no bill for this month, and raised no total.
- Odd input: repeated members and fields, misspelled fields, nulls, fractions, huge and negative numbers, a byte order mark, a file cut short or given twice, the command's own output, and bad options. Each was read correctly, or refused with a reason and the right exit code. Names that are empty, aren't Latin or have control characters print safely.
- README.md's library example, from another project, and both example reports.
- Size: six members with 200 gifts and 12 months ahead take 0.01 seconds, and 100 members with 10,000 take under 2. Two members with 20,000 gifts a month took 65 seconds, but no real family has that many.

### For the owner to decide
Each of these follows NOTES.md, and could hurt a family. The month has 30 days, and today is day 10. Ann has 9,000 MB for 40.00, and switches on day 10 to 3,000 MB for 20.00. Ben has 1,000 MB for 10.00. Excess costs 10.00 a gigabyte, and nobody uses data unless it's said.

1. **Should a switch put a giver in debt for a gift that nobody used?** Ann borrows 2,000 MB on day 1, and never needs it. She gives Ben 4,000 MB of her plan on day 5, and expects to use 100 MB a day from now on. The switch backs 1,300 MB of the gift with her loan, so no gift is listed as lacking backing, and she owes 1,300 MB. With `months` of [30], that costs her 12.00 of excess in month 1. Without the loan, the 1,300 MB is withdrawn and she pays nothing. Ben can't roll that part over, even with the option. Rule 9 forbids billing a gift that nobody used, and this has the same effect a month later.
2. **With `gifts_roll_over`, should a family lose data because a gift was made early in the month?** This is NOTES.md's open question, and it reaches ordinary regular gifts. In the ticket's case 7, with no switch, the family rolls over 7,000 MB from month 1, just as with no gift. Move the gift from day 20 to day 5, and they roll over 6,200 MB. The gift is then drawn from rollover that Ann would have used herself, so it lapses, and she uses her plan in its place. The ticket says that a family "loses no data by being generous", and the report gives no sign of the loss.
3. **Should a gift that expired unused keep its backing while its giver is billed?** Ann gives Ben 2,700 MB on day 1, and it expires unused on day 2. She uses 2,000 MB on day 5, and expects to use no more. The switch bills her 20.00, though withdrawing the gift would have cost Ben nothing. The owner has settled that an early gift keeps its backing, but that question didn't mention one that has already expired.

The owner has already settled two others, which work as NOTES.md says: an upgrade can make earlier usage excess, and the cheapest day puts no price on a debt.
