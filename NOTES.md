# Notes

## Open questions
- **Should `pay $300 for 6 goats` and `lend 4 goats for $50` be turned away in tale 1?** Both still have Warsame give the goats and pay. They name nobody and sell nothing before the "for", and in `sell the camel and lend 4 goats for $550` the price is rightly his.

## Rules that must always hold
1. A trader's needs are fixed before I sit down. Nothing that I say or offer changes what they'll accept.
2. If a trader accepted an offer, they never refuse one that's at least as good for them on every count. A count is each of their needs, and also each term of the offer.
3. No deal promises more animals or money than its giver has, and that includes me.
4. A deal is closed only when both traders have accepted those very terms.
5. A trader who refuses has a real need that the offer leaves unmet, and that's the reason I hear.
6. In every tale and morning, the stated terms can't both be met, but some deal that I can type suits both, and questions can uncover every need.
7. Each animal and each sum that I name in a line of terms reaches the slate with the count and days that I gave it, or else the line is turned away and the slate is as it was.
8. A line that only drops things never adds a promise, or changes one that it leaves.
9. What a trader tells me of their terms and needs is what they judge by.
10. The slate says just what's in the deal, and my notes say just what each trader needs and has.
11. Naming a price for an animal that's already sold on the slate never changes its count or day, unless I give a new one.
12. What I ask a trader to do is never written down as someone else's doing.
13. The ending never tells of a buyer nursing a camel that they hadn't yet been handed.
14. A morning's number alone fixes what its traders need and have, and they tell me just that.
15. The ending never credits my deal with a sale, loan, lift or guarantee that it didn't have.
16. The ending tells of just the fee that was on the slate, and of who paid it.
17. When my line says who gives, gets or pays something, the slate never has it the other way round.
18. What my line lends is never written as a gift or a payment.

## Other rules
- There's no limit on questions or offers, and a trader never loses patience.
- Terms that promise more than someone has are stopped at the slate, so no trader hears them, however good they'd be. If any part of a line is stopped or can't be understood, none of it is written.
- "For the camel", "for her camels", "for 2 of Hodan's camels" and "for Subax" mean the sale of that kind that the slate has from that giver. So does each such animal listed after it, and one that comes before its price, as in "offer the camel for $400" and "sell the camel for $400", or the same with "buy", "give", "trade" or "take". With no such sale, they write one, as "for a camel" does. Vouching for the camel writes no sale.
- The thing after "for" comes from the trader who gets the thing before it, and is turned away if it's said to be the other's. The exception is a payment, a loan or a lift that's the buyer's only because the line names nobody.
- So does each animal, sum or lift that's listed after it. But unless the verb is "sell", "buy" or "trade", the buyer may be adding to a payment, or to a thing that names nobody, as in "pay $550 for the camel and 6 goats", and those go by who has them. After just a comma, a sum, a lift or a thing that says whose it is starts a term of its own.
- A priced animal needn't say its kind or its giver if just one sale on the slate fits it. If two do, the line is asked which.
- An animal with no verb of its own is turned away after any guarantee, as in "vouch for the young camel and the milk camel", and so is a sum after the broker's guarantee. So is "I lend $100 for the camel".
- "Lend", "borrow" and "a loan of" cover the animals and the lorry that are listed after them, but for an animal that's "for good". After just a comma, a sum is a payment, and an animal isn't part of the broker's own loan. "On loan" covers only the thing before it. Money "in advance" is paid today, and "an advance" is the broker's loan.
- A verb such as "pays", "also pays" or "will pay" that has no name before it takes the name from the verb before, as in "Jama sells a camel and vouches".
- An offer goes to the trader whose name follows "offer", or follows "to" before any verb, as in "offer the camel to Warsame". Any other name is part of the terms, and the trader beside the broker hears them.
- What's offered to that trader goes to them, as far as the first part that has a verb or belongs to a trade with "for". A sum is still the price, and a fee the buyer's. "Elmi, offer a lift" offers it to nobody in particular.
- "Would you…" is an offer if it names an amount or a whole trade. "A goat", "a lift" and "a guarantee" are amounts. Otherwise it's a question.
- In such an offer, the trader's verb covers each thing listed after it, but for a sum after "sell", "buy" or "vouch", which is the price. To "trade" a thing is to give it.
- A later verb is that trader's too if "and" joins it, or ends its list, as in "would you sell a camel, lend 3 goats and vouch?" One that only follows a comma starts an ordinary term, and another subject ends what's asked.
- A trader who is named as a verb's subject is treated as one who is asked, with three differences. After just a comma, a sum, a lift or a thing that says whose it is starts an ordinary term. So does "pay", even in a list that "and" ends, so the buyer pays in "Hodan, sell the camel, pay me $20". And after a verb such as "sells", a comma and another verb end what's said of that trader.
- A thing "to" or "for" a trader goes to them, but a fee "for" a trader is paid by them. A name straight after the verb covers the list, as in "give Jama $400 and a lift". After "to" or "from" it covers just its own thing.
- A seller who is asked to take a guarantee gets the broker's, and a buyer gets the seller's vouching.
- Terms that have a sign such as % or &, or "milk" with no animal, are turned away.
- In a list after `drop`, a word that could be a noun or a verb, such as a bare "guarantee" or "lift", is a thing to drop. "Drop the payment for the camel" is turned away, since it could mean one thing or both. "Drop a goat" names one goat, and "drop the goat" any number.
- A loan "over 30 days", or just "30 days", is turned away, since that could be its length or its first day. So is one "for now" or "for day 20".
- An animal can be promised once: sold, lent, or kept as a replacement. Vouching keeps back one of each kind that's sold. A trader can't lend on an animal that they get in the same deal.
- A lift is one trip home, so one that's given a last day, or a day after tomorrow, is turned away. Lending the lorry is giving a lift, and it can't be sold.
- Only the buyer pays the other trader, once today and once on a later day. Only the broker lends money or guarantees it, and one purse has to cover both.
- A deal has one fee at most, which either trader pays the broker today. The buyer pays if nobody is named. A later line replaces it whoever pays, and a fee of $0 removes it.
- The payer counts a fee as money gone, from every kind of cash and at market prices. It changes nothing for the other trader, the broker's purse, or who had the better of the bargain. Both traders still have to accept the slate again when it changes.
- The buyer's fee is gone from their pocket, so it can be why a later payment is held up.
- A seller has no money but today's payment, so "drop the payment" is stopped at the slate while they owe a fee.
- The buyer pays after "Hodan, my fee is $20", since it asks nothing of her.
- A fee is money, and stands by itself. "Pay me 2 goats", "pay Hodan a fee of $5", "pay me $20 for the camel" and "lend 2 goats for a fee of $5" are turned away. So is an animal or a sum with no verb of its own after a fee, as in "pay me $20 and $30 on day 40".
- "Drop Hodan's fee" is turned away if the fee is Warsame's.
- A sold animal is the receiver's from the day of the sale. A loan includes its first and last days, and lasts through day 90 unless an end is given. Its length counts from its first day, and a loan that would run past day 90 is turned away.
- A buyer's savings can be promised only from the day that they arrive. What the broker lends can be paid today, if the buyer's own money is enough to repay it.
- A trader remembers only their latest yes, so earlier terms have to be offered again before a handshake.
- Money that a trader needs on some day is spent then, so it can't be promised for later.
- A need that's given with no last day lasts until the rains. Amina names no day for her vouched camel, and needs it by day 3, when the resin starts.
- Some buyers in numbered mornings have to keep cash that isn't borrowed. That's the buyer's own money less what they've paid, so the broker's loan adds nothing to it. It's kept from its first day until the rains.
- Every trader has a limit on what they'll lose at market prices. Loans, lifts, guarantees and delays have no price.
- Each trader has one private need, which they tell only after tea and a question about their family.
- Whenever either trader hears a slate on which the seller neither sells nor lends an animal, a line says so just before the reply. The reply is the same, so the seller may accept a gift.
- A refusal spells out each unmet need that the broker knows, and hints at the first that they don't.
- The season's luck is drawn when a tale begins, and the news always foretells it truly. It changes the ending, and never what's accepted.
- The cough strikes only if the buyer has bought a camel that's handed over by day 60. Otherwise the ending says nothing of a sick camel, vouched for or not.
- `quit`, or the end of the input, stops the game with no ending, and exits with 0.

## Numbered mornings
- A number gives the same traders, belongings, needs and speeches under any seed. Playing a morning never changes the luck of a tale that's played after it.
- Each trader has a limit on loss from $0 to $100, and one to three other needs of different kinds. No story or cue comes twice in a morning, and no two mornings have the same needs and belongings.
- Each trader would accept their own stated terms, and giving in to either leaves a need of the other's unmet. Neither is content with no deal.
- No plain sale settles a morning. As in the tales, that's any deal in which the buyer gives only money, and the seller lends nothing and gives no lift.
- Each of these is essential in 50 to 500 mornings: a lent animal, an animal that the buyer gives for good, a later payment, a lift, vouching, the broker's loan and the broker's guarantee.
- Some deal suits both and hurts neither in any season that can follow. So the cough comes only where the seller has a spare camel to vouch with.
- Since a lift is one trip, a trader who needs carriage until the rains never meets one who has a lorry.
- The season's outcomes don't say how a need was met. The ending tells of loans, lifts and guarantees in sentences of their own.
- The advice names no sum or day. Only `leave` shows a deal, and that deal closes at most 50 other mornings.
