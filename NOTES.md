# Notes

## Open questions
SPEC.md doesn't settle these. Each says what the program does today.

1. **What happens to the unspent part of a gift that lacks backing?** It's withdrawn from the recipient, and nobody pays for it. The giver is billed only for what was spent. The other reading of "any shortfall falls on the giver" would bill the giver for all of it.
2. **Which loses its backing first, a gift or the giver's own usage?** Whichever came later. So an early gift keeps its backing even if it's still unspent, and the giver's later usage is billed.
3. **Can a change shrink data that has "already rolled over"?** The program works on one month. What rolled in from last month is never shrunk, and what would roll on to next month is. A change that's backdated into an earlier month isn't followed into this one.
4. **Does the shrunken allowance end on the day of the switch?** No. It's paid for, so what's left of it can be used until the month ends.
5. **What if more was borrowed than the new plan grants next month?** Loans are cut to fit, the latest first, and the usage that they covered is reassigned.
6. **What does "cheapest" count?** The family's fees and excess charges for this month. It puts no price on rollover or on borrowed data.

## Rules that must always hold
1. Every megabyte that I use comes from exactly one allowance or is billed as excess, and no allowance gives out more than it holds.
2. Data is never drawn before it was granted or after it expired, and giving it away doesn't make it last longer.
3. What I've already spent of a gift stays mine, and any shortfall falls on the giver.
4. Somebody else's plan change never costs me anything for the days that have passed.
5. I'm never billed for excess while I have data that I could use.
6. A switch leaves me each plan's share of data for the days that it covers.
7. No remaining day is cheaper than the one that the clerk is shown.
