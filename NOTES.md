# Notes

## Open questions
None.

## Rules that must always hold
Comments in the code refer to these by number. "I" is the player.

1. A trader's needs are fixed before I sit down. Nothing that I say or offer changes what they'll accept.
2. If a trader accepted an offer, they never refuse one that's at least as good for them on every count. A count is each of their needs, and also each term of the offer.
3. No deal promises more animals or money than its giver has, and that includes me.
4. A deal is closed only when both traders have accepted those very terms.
5. A trader who refuses has a real need that the offer leaves unmet, and that's the reason I hear.
6. In every tale and morning, the stated terms can't both be met, but some deal that I can type suits both, and questions can uncover every need.
7. Each animal and each sum that I name in a term reaches the slate with the count and days that I gave it, or else the line is turned away and the slate is as it was. README.md has the one known exception, "for one season".
8. A line that only drops things never adds a promise, or changes one that it leaves.
9. What I'm told is so. Traders judge by the terms and needs that they tell me, the slate says just what's in the deal, and my notes say just what each trader needs and has. A need that's told or noted with one day lasts from then until the rains.
10. Naming a price for an animal that's already sold on the slate never changes its count or day, unless I give a new one.
11. When a term says who gives, gets or pays something, or asks it of a trader, the slate never has it as someone else's doing.
12. What my line lends is never written as a gift or a payment.
13. The ending fits my deal. It never credits it with a sale, loan, lift or guarantee that it didn't have, or tells of a buyer nursing a camel that they hadn't yet been handed. It tells of just the fee that was on the slate, and of who paid it.
14. A morning's number alone fixes what its traders need and have.

## Other rules
These are the ones that neither SPEC.md nor README.md gives.

### Talking and offering
- Each trader has one private need, which they tell only after tea and a question about their family. Any question that leads to a family matter, such as Hodan's twins, counts as asking after the family.
- A trader remembers only their latest yes, so earlier terms have to be offered again before a handshake.
- Whenever either trader hears a slate on which the seller neither sells nor lends an animal, a line says so just before the reply. The seller may accept such a gift.
- An offer goes to the trader whose name follows "offer", or follows "to" before any verb, as in "offer the camel to Warsame". Any other name is part of the terms, and the trader beside the broker hears them.
- To offer "the slate", "the deal", "the terms" or "these terms" is to offer what's already written.
- "Would you…" is an offer if it names an amount or a whole trade, and is otherwise a question. "A goat", "a lift" and "a guarantee" are amounts. "Will you", "could you" and "can you" are the same.
- A line is turned away if it has a trader do what they can't, give what they haven't got, or get what can't go to them. Nobody hears an offer that's turned away.

### Who gives what
- A trader's verb covers each thing listed after it, but for a sum after "sell", "buy" or "vouch", which is the price. To "trade" a thing is to give it.
- After "would you", a later verb is that trader's too if "and" joins it, or ends its list, as in "would you sell a camel, lend 3 goats and vouch?" One that only follows a comma starts an ordinary term, and another subject ends what's asked.
- A trader who is named as a verb's subject is treated as one who is asked, with three differences. After just a comma, a sum, a lift or a thing that says whose it is starts an ordinary term. So does "pay", even in a list that "and" ends, so the buyer pays in "Hodan, sell the camel, pay me $20". And after a verb such as "sells", a comma and another verb end what's said of that trader.
- A verb such as "pays", "also pays" or "will pay" that has no name before it takes the name from the verb before, as in "Jama sells a camel and vouches".
- A name and a comma ask nothing of that trader if the terms have their own subject, as in "Warsame, I lend $100", or only state a fee. So the buyer pays after "Hodan, my fee is $20".
- The thing after "for" comes from the trader who gets the thing before it, and is turned away if it's said to be the other's. The exception is a payment, a loan or a lift that's the buyer's only because the line names nobody. One price for things that come from both traders is turned away too.
- Each animal, sum or lift that's listed after that thing is part of the price. But unless the verb is "sell", "buy" or "trade", the buyer may be adding to a payment, or to a thing that names nobody, as in "pay $550 for the camel and 6 goats", and those go by who has them. After just a comma, a sum, a lift or a thing that says whose it is starts a term of its own.
- A thing "to" or "for" a trader goes to them, but a fee "for" a trader is paid by them. A name straight after the verb covers the list, so Jama gets both in "give Jama $400 and a lift". After "to" or "from" it covers just its own thing.
- A list that would go both ways is turned away, as "give a camel and $400 to Jama" and "give Jama $400 and Amina a camel" are.
- What's offered to a trader by name goes to them as far as the first part that has a verb, or belongs to a trade with "for". From there the name says only who hears it, as in "offer Hodan the camel for $550". A sum is the price and a fee is the buyer's, whoever hears them. "Elmi, offer a lift" offers it to nobody in particular.
- A seller who is asked to take a guarantee gets the broker's, and a buyer gets the seller's vouching.
- In "she pays", "give her a lift", "to her", "her fee" and the like, the pronoun is a trader. Between two women or two men, the line is turned away unless that part names one. Any other "his" or "her", as in "her 2 goats", says nothing of who gives or gets.

### Wording a term
- Each part of a line does one thing, with one first day and one last day. Terms that have a sign such as % or &, or "milk" with no animal, are turned away.
- An "until" needs its day. Once a line has named a later day, a part that's dated by "then" or "10 days later" is turned away.
- "For the camel", "for her camels", "for 2 of Hodan's camels" and "for Subax" mean the sale of that kind that the slate has from that giver. So does each such animal listed after it, and one that comes before its price, as in "offer the camel for $400", or the same with "sell", "buy", "give", "trade" or "take". With no such sale, they write one. Vouching for the camel writes no sale.
- A priced animal needn't say its kind or its giver if just one sale on the slate fits it. If two do, the line is asked which.
- "Lend", "borrow" and "a loan of" cover the animals and the lorry that are listed after them, but for an animal that's "for good". After just a comma, a sum is a payment, and an animal isn't part of the broker's own loan. "On loan" covers only the thing before it. Money "in advance" is paid today, and "an advance" is the broker's loan.
- A loan "over 30 days", or just "30 days", is turned away, since that could be its length or its first day. So is one "for now" or "for day 20".
- Any animal, sum or day that's named in a guarantee has to match the sale or the later payment that it covers.
- An animal with no verb of its own is turned away after any guarantee, as in "vouch for the young camel and the milk camel", and so is a sum after the broker's guarantee. So is "I lend $100 for the camel".
- A fee is money, and stands by itself. "Pay me 2 goats", "pay Hodan a fee of $5", "pay me $20 for the camel" and "lend 2 goats for a fee of $5" are turned away. So is an animal or a sum with no verb of its own after a fee, as in "pay me $20 and $30 on day 40".

### Dropping a term
- "Drop" covers each thing listed after it, until a part has a verb of its own. There a word that could be a noun or a verb, such as a bare "guarantee" or "lift", is a thing to drop.
- A sale, a loan, a payment or a fee is dropped only if it has the amount and the day that are named, and a fee only if it has the payer that's named. Otherwise the line is turned away. "Drop a goat" names one goat, and "drop the goat" any number.
- "Drop the payment for the camel" is turned away, since it could mean one thing or both. So is a line that sets a term and then drops it.

### What a deal can promise
- An animal can be promised once: sold, lent, or kept as a replacement. Vouching keeps back one of each kind that's sold. A trader can't lend on an animal that they get in the same deal.
- A sold animal is the receiver's from the day of the sale. A loan includes its first and last days, and lasts through day 90 unless an end is given. Its length counts from its first day, and a loan that would run past day 90 is turned away.
- A lift is one trip home, so one that's given a last day, or a day after tomorrow, is turned away. Lending the lorry is giving a lift, and it can't be sold.
- Only the broker lends money or guarantees it, and one purse has to cover both.
- A buyer's savings can be promised only from the day that they arrive. What the broker lends can be paid today, if the buyer's own money is enough to repay it.
- A later fee replaces the one on the slate, whoever pays, and a fee of $0 removes it. Both traders have to accept the slate again when it changes.
- A seller can pay a fee only out of today's payment, which can't be dropped while they owe one.

### Needs and the season
- Money that a trader needs on some day is spent then, so it can't be promised for later.
- Amina names no day for her vouched camel, and needs it by day 3, when the resin starts.
- Every trader has a limit on what they'll lose at market prices. Loans, lifts, guarantees and delays have no price.
- The season's luck is drawn when a tale begins, and the news always foretells it truly. It changes the ending, and never what's accepted.
- If no camel that the buyer bought is handed over by day 60, the ending says nothing of a sick camel, vouched for or not.
- A fee adds nothing to the broker's purse. One that the buyer pays can be why a later payment is held up.

### Numbered mornings
- Playing a morning never changes the luck of a tale that's played after it.
- Each trader has a limit on loss from $0 to $100, and one to three other needs of different kinds. Neither is content with no deal.
- No story or cue comes twice in a morning, and no two mornings have the same needs and belongings.
- Some buyers have to keep cash that isn't borrowed, from a given day until the rains. That's their own money less what they've paid, so the broker's loan adds nothing to it.
- The cough comes only where the seller has a spare camel to vouch with.
- Since a lift is one trip, a trader who needs carriage until the rains never meets one who has a lorry.
- The season's outcomes don't say how a need was met. The ending tells of loans, lifts and guarantees in sentences of their own.
- The advice names no sum or day, and only `leave` shows a deal.
