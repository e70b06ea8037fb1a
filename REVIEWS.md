# Reviews

## 2027-01-09: after the fee was added
**Tried,** on the built program at b2440b6:
- About 400 hand-written lines of fees, drops, lists and requests, in the four tales and in mornings where both traders have goats, a lorry or an animal to vouch for.
- About 8,000 deals with a fee, across all 999 mornings, against a separate model that was built from the printed notes. It agreed on what can be written, on each trader's answer, and on the fee in the ending.
- 300,000 jumbled lines, lines of up to 5 MB, bytes that aren't text, and input that ends early. Nothing panicked or was slow.

All the bugs are in how a line is read. In each, the slate is read back as it really is, but nothing says that it differs from what was typed.

### Bugs, worst first
1. **A fee that's put on the seller is charged to the buyer.** The ticket lets a line name either trader as the payer.
   - Tale 1: `sell the camel for $550 and 8 goats`, then `Hodan's fee is $20`. Hodan should pay, as she does after `the seller's fee is $20` and `Hodan's fee of $20`, and both would accept. The slate says "Warsame pays you a fee of $20 today.", and Warsame refuses. If the fee was already Hodan's, that line moves it to him.
   - Tale 1: `Hodan sells the camel for $500 and 8 goats and also pays me $20`. Hodan should pay, and refuse, as she does without "also". Warsame is charged, both accept, and the ending says "Warsame paid you $20 for your trouble." He's also charged after `and will pay me $20` and `and she pays me $20`.
2. **An animal that's lent is given away for good,** if a lorry or a sum comes between it and the verb. NOTES.md says that "lend" covers the animals listed after it, and see rule 7.
   - `morning 2`: `Sagal lends the lorry and a pack camel`, or `would you lend your lorry and a pack camel?` That should be a lift and a loan. The slate has the lift, and "Sagal gives 1 pack camel today, for good."
   - Tale 4: `Ifrah`, then `would you borrow $150 and a milk camel?` The camel should be lent. The slate says "Dualeh gives 1 milk camel today, for good."
3. **What one trader is told to do is written as the other's doing,** if it's the second thing. By rule 12 it should be theirs, or be turned away. With `would you`, the first two are read rightly.
   - `morning 32`: `sell a milk camel for $550`, then `Hirsi, give a young camel and vouch for it`. Hirsi should vouch. The slate says "Sagal vouches for what's sold". `Hirsi will give a young camel and vouch for it` does the same.
   - `morning 11`: `Zamzam, pay $490 and give a lift`. Zamzam should drive. The slate says "Elmi drives Zamzam and the loads home by lorry."
   - Tale 4: `Ifrah, lend a pack camel and 2 goats`. She has no goats, so it should be turned away. The slate says "Dualeh lends 2 goats".
4. **Money that's lent to the buyer becomes money that the buyer pays,** if it's second in a list. By rule 7 it should be a loan, or be turned away.
   - Tale 4: `lend Ifrah a milk camel and $150`, or `Ifrah borrows a milk camel and $150`. The slate has the loan of the camel, and "Ifrah pays $150 today."
   - Tale 1: `I lend $100 today and $50 on day 20`. The slate has the $100 loan, and "Warsame pays $50 on day 20."
5. **A drop takes what it didn't name.**
   - Tale 1: `sell the camel for $550 and 8 goats, Warsame pays me $20`, then `drop the broker's payment` or `drop my payment`. That should drop the fee, or be turned away. It drops Warsame's $550 to Hodan, and keeps the fee.
   - Tale 3: `pay $200 on day 45, guarantee`, then `drop $100 of the guarantee`. README.md says that a drop takes only terms with the amount and the day that are named, so it should be turned away, as `drop $100 of the payment` is. The whole guarantee is dropped. So is one that's named with the wrong day.
6. **Animals that are "for" a trader are taken from that trader.** `morning 49`: `3 goats for Yusuf`. Roble should give them, as he does after `3 goats to Yusuf` and `give 3 goats for Yusuf`. The slate says "Yusuf gives 3 goats today, for good."

### For the owner to decide
The first three are the open questions in NOTES.md, and each does as it says there.
- **A seller's fee blocks `drop the payment`.** Tale 1: after `sell the camel for $550 and 8 goats, Hodan pays me $20`, it's turned away, though the ticket says that it leaves the fee. Nor can `Hodan pays me $20` be written before a payment is.
- **A comma changes who pays.** `Hodan, sell the camel for $550 and pay me $20` charges Hodan, and `Hodan, sell the camel for $550, pay me $20` charges Warsame.
- **The buyer's fee can hurt the seller,** though the ticket says that it makes no difference to the other trader. With `--seed 1`, tale 1, `sell the camel for $500 and 6 goats, pay $50 on day 40` hurts nobody. Add `my fee is $10`, and the ending says that Hodan "had to keep coming back".
- **The broker's guarantee grows with the payment, unasked.** Tale 3: `pay $200 on day 45, guarantee`, `Guled`, then `would you pay $500 on day 45?` leaves the broker guaranteeing $500. README.md called it proved that such a request changes none of the broker's promises.
- **A name before a drop can make it do nothing.** Tale 1: `Hodan, drop the goats` leaves Warsame's goats on the slate, which is read back with no reason given.

## 2027-01-09: a second look, at offers, questions and endings
**Tried,** on the built program at 7bffc5a, whose code is the same as above. The bugs above aren't repeated.
- 9,990 closed deals with no fee, ten in each morning, varied at random from the one that `leave` shows. A separate model, built from the printed notes, agreed with every ending: that the news foretold the season, who was hurt or protected, the loans, lifts and payments, and who had the better of it.
- Every topic, three times over, with both traders of all 999 mornings. Each question was answered, and each need was uncovered.
- The menu, odd seeds, a real terminal with Ctrl-D, and Windows line ends. Nothing panicked.
- About 100 hand-written offers, trades and questions, which found the bugs below.

In bugs 1 to 4, the slate is read back as it really is, but nothing says that it differs from what was typed.

### Bugs, worst first
1. **The price of a sale is paid by the one who sells,** when the other trader can't give it. What follows "for" is given in return, so each of these should be turned away.
   - Tale 3: `sell a milk camel for $400 and 2 goats`, which is the first example in `help` with a lower sum. Guled has no goats. The slate says "Sahra gives 1 milk camel today, for good. Sahra gives 2 goats today, for good." She also gives the goats in `Guled buys a camel for $400 and 4 goats`.
   - Tale 4: `would you sell a young camel for $300 and 2 goats?` Dualeh is made to give the goats, and hears the offer. Without `$300 and`, it's rightly turned away with "Ifrah has no goats."
   - Tale 1: `sell the camel for $550`, then `Warsame sells 6 goats for $300`, or `Hodan buys 6 goats for $300`. Only the buyer pays the other trader. The slate has Warsame giving the goats and paying the $300 too, in place of his $550. `would you sell 6 goats for $200?`, put to him, is rightly turned away.
2. **What's offered to a trader is taken from them, or goes to the other.** It should go to the trader who is named, as it does with `give`, or be turned away.
   - Tale 2: `sell a camel for $400, pay $150 on day 50, lift`, then `offer Amina a guarantee`. Jama should vouch, as he does after `give Amina a guarantee` and `would you take a guarantee?`, and she'd accept. The broker's purse is staked on her payment to Jama, and she refuses for want of the vouching.
   - `morning 11`, where both have a lorry: `offer Elmi a lift`, or `offer a lift to Elmi`. The slate says "Elmi drives Zamzam and the loads home by lorry."
   - Tale 4: `offer Dualeh 2 goats` writes "Dualeh gives 2 goats today, for good." `offer Dualeh a loan of $100` writes "You lend Ifrah $100 until day 90."
3. **A loan "for one season" replaces the later payment with $1.** Tale 4: `pay $200 on day 80`, then `lend a milk camel for one season`, or `for 1 season`. It should be a loan until the rains, as `for the season` is, or be turned away, as `for a season` is. The slate has the loan, and "Ifrah pays $1 on day 90." The $200 is gone.
4. **A loan of money and goats gives the goats for good.** Tale 4: `Ifrah`, then `would you take a loan of $100 and 2 goats?` The goats should be lent, or the line turned away. The slate says "Dualeh gives 2 goats today, for good." This may be bug 2 of the review above, in other words.
5. **A trader denies having been asked about their family.** Tale 2: `Amina`, `tea`, `how is your family today?`, `rope`, `rope`. She should tell her private need, as she does without "today". She answers the question with the resin, and then says "You haven't so much as asked after my family".

### For the owner to decide
- **A private need can be had with no question about family.** Tale 1: `tea`, `price`, `money`, `money`, and Hodan tells of Nimco's fees. NOTES.md says that it takes one. A test has talk of the twins count as asking, but here she only hinted at them, in answer to a question on price.
- **The notes give one day for a need that lasts until the rains.** `morning 27`: `tea`, `family`, `vow`, `vow` notes that "Zamzam needs to own 1 she-camel on day 24", and her story names no other day. After `Zamzam gives a milk camel on day 26, Roble gives 3 goats, pay $420` and `offer`, she objects that "I'd have no she-camel on day 26". NOTES.md has the rule, but the game doesn't tell the player.
- **The news warns of a cough "this month", but it strikes through day 60.** With `--seed 2`, `morning 28`, close `Ubah gives a young camel on day 60, Sagal gives a lift, pay $190, pay $170 on day 79`. The camel sickens, and the ending says that "the news had warned of it".
- **A common word can outweigh the subject of a question.** Tale 1: `how much milk do the twins need until the rains?` gets the news, and Warsame answers `what other animals do you have?` with gossip about Hodan.
