# Notes
README.md explains the terms, and has the main rules for spare rollover and for gifts that roll over.

## Rules that must always hold
1. Every megabyte that I use comes from exactly one allowance or is billed as excess, and no allowance gives out more than it holds.
2. Data is never drawn before it was granted or after it expired, and giving it away doesn't make it last longer. So spare rollover backs no more of a gift than had been spent of that gift by the rollover's last day. That limit goes gift by gift: if a gift comes back and is given again, the same early usage counts for both.
3. What I've already spent of a gift stays mine, wherever the gift came from, and any shortfall falls on the giver.
4. Somebody else's plan change never changes my bill, my own data or my debt for the days that have passed, even if I passed their gift on.
5. I'm never billed for excess while I have data that could cover it at that moment. For usage, that's any data of mine that's good on that day. For last month's loans, it's data that lasts the whole month. For a gift, it's data that lasts as long as the gift, and my spare rollover as far as rule 2 allows.
6. No gift is billed for data that nobody has used, or is expected to use by the day of the switch, and no megabyte is billed twice, however often it changed hands.
7. A switch leaves me each plan's share of data for the days that it covers.
8. No remaining day is cheaper for this month than the one that the clerk is shown, and no choice has a lower total than the one advised.
9. If we use just what was expected, a day costs what we were told when it comes, and the same people pay.
10. Each month ahead begins with exactly what the month before left. No megabyte rolls over twice, and a debt is repaid or billed exactly once.
11. A program that only calls the library can be released.

## Plans, loans and bills
- A quote covers one change, by one member, in one month. Everyone has been on their present plan since the month began, and a change that's backdated into an earlier month isn't followed into this one.
- The old plan's share is rounded down, and what's left of it can be used until the month ends. The new plan's is rounded up, and granted on the day of the switch. So even an upgrade, or a plan of the same size, can make earlier usage excess.
- What rolled in from last month is never shrunk. Only the plans' unused data rolls on, so a switch does shrink that.
- If more was borrowed than the new plan grants next month, loans are cut to fit, the latest first, and the usage that they covered is reassigned. Only what was drawn of a loan is owed.
- The data that expires soonest is drawn first. On a tie the order is rollover, gifts, the old plan, the new plan and loans, and then the oldest first.
- Within a day, allowances and loans arrive first. On day 1, last month's loans are repaid next, and what can't be repaid is excess. Then gifts are made in the order listed, and then usage is drawn. So a gift can't cover that day's repayment or an earlier gift, and a member can be billed on a day when they receive enough data.
- Excess costs the price of the plan that's in force on its day, pro rata, with 1,000 MB to the gigabyte. A gift's shortfall is dated on the day of the gift.
- Fees are shared by the day. A member's fee and excess charge are each rounded once to the cent, with a half going up.
- The cheapest day goes by the family's fees and excess charges, and on a tie it's the earliest. It puts no price on rollover or on borrowed data.
- Today's usage counts as the whole day's, and today is a remaining day. Later days are expected to match the member's average, rounded up, unless `expected_daily_mb` is given.

## Gifts
- A gift is backed on the day that it's made, from any of the giver's data that lasts as long, including loans and other gifts. A loan can back a gift that nobody has used, and is then owed.
- Of a gift and its giver's own usage, whichever came later loses its backing first. So an early gift keeps its backing even if it's unspent, expired unused or came back, and the giver's later usage, or a later gift that was spent, is billed.
- Gifts are never merged, so one that's recorded as two can cost more.
- A gift is spent as far as somebody has used it by today, with no switch: its recipient, or anyone that it reached through further gifts, even its own giver. Passing it on or giving it back doesn't spend it. A gift that's drawn from several allowances has a part from each, and they count as spent in the order in which they were drawn.
- A later switch withdraws gift data on its own day. So the usage that's expected through that day spends a gift too, and the giver's excess so far includes that shortfall.
- What's withdrawn from a gift comes first from what its recipient neither spent nor passed on. Then it comes from the unspent parts that they passed on, the latest gift first, and on one day the last listed first. It's withdrawn from those gifts in the same way, to the end of the chain. That can raise anyone's expected bill for the days to come.
- Whoever passed the data on isn't billed for what's withdrawn, doesn't make it up, and loses no part that came from their own data on that account. That goes for the member who switches too, if a gift came back to them. The gift that they made is listed as lacking backing, with the cut as withdrawn, and data that an earlier giver was billed for counts as backed in it.

## Spare rollover
- Earlier gifts are served first, each from the lot of rollover that expires soonest. On a tie, the gift or the lot that's listed first goes first. Rule 2's limit is on a lot together with those that the gift drew before it in this way.
- What it covers counts as backed, and changes only the giver's own bill for this month. The ledger shows it on the day of the gift, after the gift's other parts, and in the JSON its `need.until` is the lot's last day. The giver has that much less rollover for the days to come.

## Gifts that roll over
- A loan that was given away lapses, and is still owed.
- To tell what came from a plan, a gift's megabytes are taken in the order in which they were drawn. The first are those that anyone has used by the month's end. The next are the unspent ones that its recipient passed on, the earliest gift first, and the last are those that the recipient still holds. Each choice of switch is judged by its own ledgers.
- The rollover for the days so far never counts a gift, even on the month's last day.

## The months ahead
- Each member uses the daily figure that this month's forecast uses, and nobody borrows. A plan grants its whole data and costs its whole fee, whatever the month's length.
- Rollover lasts through the month that it rolls into, and then lapses, even if it was given away.
- A regular gift is made in every month ahead, and not in this one. It's made on its day, or on the last day of a shorter month, and lasts through that month. Gifts that fall on one day are made in the order listed.
- A giver who has too little at that moment gives all that they have, and nobody is billed for the rest. The giver's later usage may then be excess, and that includes the same day's.
- The choices are to switch on a remaining day of this month, to wait, or not to switch. With waiting, this month goes as with no switch, so no loan is cut, and the new plan starts on day 1 of month 1. A debt that can't be repaid then is excess at the new plan's price.
- A choice's total is the family's bills for this month and all the months ahead. What's left at the end has no price. On a tie the earliest switch is advised, then waiting, and then not switching.
- A backdated switch is followed into the months ahead, but it isn't a choice. So it's never advised, and its total can be lower than the advice's.
- A member runs out on the first day ahead on which they have any excess, even if it costs nothing. A debt that can't be repaid counts, on day 1.
- The gifts that fall short are listed by month, and then in the order of the input.
- With `--ledger`, the listing comes after the report's section on the months ahead.

## What's refused
- An account is refused if a gift or a loan is dated after today, or was impossible even on the old plan without spare rollover.
- A gift or a regular gift has to be between two different members.
- No single amount of data in the input may be over 1,000,000,000 MB. A member's expected rollover can be, if gifts roll over, and all of it is carried into the next month.
- A bill that's over 92,233,720,368,547,758.07 is too large to hold, and the question is then refused. So is looking ahead, if the total of any choice or of the switch as asked is over that.
