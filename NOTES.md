# Notes

## Open questions
- **What is a "count"?** The spec says that an offer "at least as good on every count" is never refused. That could mean each of the trader's needs, or each term of the offer. The game keeps the rule under both readings.
- **Does a trader "have" money that isn't in the market today?** Here a buyer's savings are theirs, but can only be promised for the day they arrive, or later. What the broker lends can be paid today, if the buyer's own money is enough to repay it.

## Rules that must always hold
1. A trader's needs are fixed before I sit down. Nothing that I say or offer changes what they'll accept.
2. If a trader accepted an offer, they never refuse one that's at least as good for them on every count.
3. No deal promises more animals or money than its giver has, and that includes me.
4. A deal is closed only when both traders have accepted those very terms.
5. A trader who refuses has a real need that the offer leaves unmet, and that's the reason I hear.
6. The stated terms can't both be met, but there's always a deal that suits both, and questions can uncover every need.
