# The Camel Broker's Tea
A game of conversation, for the terminal. You're a broker at the livestock market in Hargeisa, between two traders whose stated terms can't both be met. Sit with each over tea, find out what they really need, and word a deal out of animals, timing, loans and guarantees. A season later, you hear how it worked out. There are four tales and 999 numbered mornings, and nothing is saved.

    stet build
    tmp/main

`tmp/main --seed 7` gives the same luck each time.

## Playing
At the menu, `5` draws a numbered morning, and `morning 417` plays that one. A number always gives the same traders, belongings, needs and speeches. Only the season's luck comes from the seed. If you `leave` a numbered morning, it ends with a deal that you might have written, which you can type just as it's printed.

Type `help` in a tale or a morning for everything that you can say, or `hint` if you're stuck. These lines make a start on the first tale:

    1
    tea
    why is your price so high?
    tell me about the twins
    any news?
    Warsame
    what animals do you have?
    sell the camel for $550 and 2 goats
    offer Hodan
    notes

Questions are understood by their key words. Terms go on your slate, where they stay until you rewrite or `drop` them. `drop` covers each thing listed after it, until a part has a verb of its own, as in `drop the goats and the camel, pay $500`. `offer` reads the slate to one trader, and `shake` closes the deal once both have accepted it. `offer the slate to Warsame` works too, as do `the deal`, `the terms` and `these terms`. A name and a comma seat you with that trader, and `Warsame, give 6 goats` is then read as if it had no comma. Terms that have their own subject keep it, as in `Warsame, I lend $100`. A trader who is named as doing something also does what "and" joins to it, as in `Amina, pay $400 and give a lift`, or else the line is turned away. Begin the other's part with their name.

A line of terms has some limits. If it breaks one, it's turned away with the reason, and the slate stays as it was.
- It can set each term once, so `pay $300 and $200` and `give 2 goats today and 4 goats on day 20` are turned away. So is a line that sets a term and then drops it. A later line replaces an earlier term. A sale and a loan are different terms, and so are today's payment and the later one.
- An "until" needs its day, as in `until day 30` or `until the rains`. `until then` is turned away.
- Days count from today. Once a line has named a later day, a part that's dated by "then" or "10 days later" is turned away, as in `lend 4 goats until day 29, then sell the camel`.
- Each part does one thing, with one first day and one last day. Join parts with "and", "for" or a comma, and not with a full stop.
- A price goes the other way from what's sold. In `sell a camel for $400 and 2 goats`, the sum and the goats both come from the trader who gets the camel. Only the buyer can pay, so `sell 6 goats for $300` is turned away if the goats are the buyer's. So is one price for things that come from both traders. After a payment, only the first thing after "for" goes the other way, so the buyer gives the goats in `Warsame pays $550 for the camel and 6 goats`.
- `she pays`, `give her a lift`, `to her` and `her fee` mean the woman, and `he` and `his fee` the man. Between two women or two men, the line is turned away unless that part names a trader. Any other "his" or "her", as in `her 2 goats`, says nothing of who gives or gets them.
- A loan covers the animals that are listed with it, as in `Sagal lends the lorry and a pack camel`. A sum that "and" joins to a loan needs its own verb, so `lend a milk camel and $150` is turned away. Write `and I lend $150`, `and pay $150` or `for $150`. After just a comma, a sum is a payment. "On loan" covers only the thing before it.
- A list goes one way. In `give Jama $400 and a lift`, he gets both. `give a camel and $400 to Jama` is turned away, since the camel is his, and so is `give Jama $400 and Amina a camel`. Give each trader's part its own verb. A name after "to" doesn't cover the things that follow it.
- A drop takes whole terms, and only those with the amount and the day that you name. To go from 6 goats to 4, write `give 4 goats`, since `drop 2 goats` is turned away.
- Any animal, sum or day that you name in a guarantee has to match the sale or the later payment that it covers.

Haggling keeps a sale. Once the camel is sold on day 30, `pay $400 for the camel` and `sell the camel for $400` leave her count and her day alone, unless you give a new one beside her. `a camel`, `2 camels`, and `sell the camel` with no price, write the sale afresh. If the slate sells just one kind of camel, `for the camels` needn't say which.

An animal, lift, loan or guarantee that you offer to a trader by name goes to them, as in `offer Jama a lift` or `offer a guarantee to Amina`. If it can't, the line is turned away, and nobody hears an offer. A sum is still the price. Before a trade with "for", or terms with their own verb, the name says only who hears them, as in `offer Hodan the camel for $550`.

In an offer that begins `would you`, `will you`, `could you` or `can you`, "you" and "your" are the trader who is asked, as in `would you take $550 for your camel?` If they can't do it or haven't got it, the line is turned away, and nobody hears an offer.

You can charge one fee, which is paid today. `Hodan pays me $20` and `Hodan's fee is $20` name its payer, and with `pay me $20` or `my fee is $20` the buyer pays. But a trader whom you ask, as in `would you pay me $20?` or `Hodan, pay me $20`, pays it themselves. The payer counts it as money gone, and a seller can pay it only out of today's payment. A later fee replaces it, and `drop my fee` or a fee of $0 removes it.

A day belongs only to the term that it stands beside. In `lend a camel and 2 goats until day 30`, the goats come back on day 30, and the camel at the rains.

## What's proved
The proofs are about deals and needs. None is about the words that are printed, or about how yours are read. Where one speaks of a need, working out how much milk, carriage or cash a deal leaves a trader with is only tested.

How traders answer:
- Nothing that you type changes a trader's needs. A trader accepts an offer exactly when it meets all of their own needs, on every day that they cover. The other's needs play no part.
- A trader who accepts one offer accepts any that leaves them at least as much of each thing they need. They also accept any that's no worse for them on each term: animals, money, days, loans, lifts, guarantees and their own fee.
- Every refusal has a reason, and every reason is true: the need is that trader's, and it's unmet on that day, by that much. The reasons include each unmet need that you know, and a hint at the first that you don't.
- The deal that you shake on is the one on the slate, and both traders have accepted those very terms.

The slate:
- Once a line has been read as a deal, it goes on the slate exactly when nobody in it, including you, promises more animals or money than they have. If not, the slate stays as it was, and the promise that's blamed is one that can't be kept.
- No trader hands over an animal that they haven't got. Neither the buyer nor a fee's payer is ever overdrawn. That counts your loan as the buyer's to spend, and takes their savings to arrive on time.
- Whenever the slate changes, the new deal is read back. It never has a day, a payer or a guarantee that belongs to no promise.
- A fee comes off its payer's cash of every kind, and adds to their loss at market prices, by just its amount. It changes nothing else that either trader judges by. Every promise on the slate could be kept without it.

Tales and mornings:
- No deal meets both traders' stated terms, and one that meets either's leaves a need of the other's unmet. To meet them is to be no worse for that trader on each term.
- No deal that can be kept suits both if the buyer gives only money, and the seller lends nothing and gives no lift.
- There's a deal that can be kept, suits both, and hurts neither in any season that can follow. What counts as being hurt is only tested.
- Those three points are proved outright for the four tales. A numbered morning is drawn again until it passes a check. It's proved that they hold for any draw that passes, and that each trader in it would accept their own stated terms. That every number finds such a draw, and that the game is set up from just that draw, is tested on all 999.
- A morning's number is all that goes into making it: never the seed, the clock or other input. The line that `leave` shows is only put together on a turn that ends the game.
- In the four tales, however the talk has gone, you uncover a need with tea, a question on family, and two on the word that its hint has in brackets. In numbered mornings, it's only tested that those words lead to the right need. No question makes you lose a need that you've uncovered.
- The cough touches only the buyer. In its season, it does so exactly when a camel that they bought is handed over by day 60.

What each part of a line does, once it's been read. Whether it's understood at all, what kind of part it's taken for, and whom and what it's taken to name, are only tested.
- A line that's all drops adds no promise, and changes none that it leaves. Dropping the right thing is only tested.
- A priced animal, like the camel in `$400 for the camel`, leaves each sale's count and day as they were, unless it gives a new one.
- Something that the asked trader gives changes nobody else's promises, with two exceptions. Their fee replaces any other, and your guarantee follows the later payment, so it grows if the buyer is asked to pay more then. What they're asked to take is only tested.
- A part that's read as a loan changes no sale and no payment between the traders. Whether a thing in a list is read as lent is only tested.
- A giver that was read in a part itself is never changed by the rest of the line. Which giver the rest of the line implies is only tested.
- A fee writes the sum and the payer that were read, with the buyer if there was none, and changes nothing else. Adding any other term leaves the fee alone.

## What's only tested
- How much milk, carriage or cash a deal leaves a trader with, and the whole of each reply. Both are compared with a model that walks through the season.
- That traders say what they judge by. The numbers in each demand and reason are read out of the speech, and compared with the stated terms or the need. A sum, a day or an amount of milk or animals in any other line of a tale has to be checked too. What the words around a number mean is written down by hand, in the tests.
- That the slate and the notes say what's so. A separate reader turns their sentences back into deals, needs and belongings. Generated games check that the terms last read out are the ones that are judged and closed.
- Reading your words as questions and terms, and finding whom an offer is for and what it asks of them. That each animal and sum reaches the slate with its giver, count and days, or else the line is turned away, is tested on generated lines. They can't cover every wording, so check the slate when it's read back.
- Who gives a price, a thing that's offered, or the second thing in a list. The tests put each kind of thing in each of those places, for both traders, in the four tales and in mornings where both have goats or a lorry.
- That each trader in the four tales would accept their own stated terms, that each tale's solution can be typed, and that `hint` leads to every need.
- What else the season's luck does to a deal, and how the ending tells it.
- That the ending tells of just the fee that was on the slate, and reckons the bargain without it.
- On all 999 mornings: that `hint` leads to every need, that the advice fits, that the line from `leave` closes the deal and hurts nobody, and that the deal suits at most 50 other mornings. So are the numbers, belongings and pronouns in each speech, and that the ending tells only of the loans, lifts and guarantees that the deal had, for a few deals each. The fixed lines are checked against lists of words that they mustn't have, and what they mean was read by hand.
- That a lent animal, the buyer's animal, a later payment, a lift, vouching, your loan and your guarantee are each essential in 50 to 500 mornings. The tests count the mornings that have a reason which is proved to make it essential, and those with a deal that does without it.

## The code
| In src/ | What it has |
|-|-|
| deal, means, needs, bargain | The rules, and their proofs |
| tale, tales/ | The traders, their needs and their lines |
| tales.stet | The list of tales, their solutions, and the proof that each is fair |
| draft, plot, device | Drawing a numbered morning's needs and belongings, and the proof that they're fair |
| morning, mornings/ | Giving them traders, stories and advice |
| words, part, pronoun, clause | Reading each part of what you type |
| reader, request, lending, trade, recipient | Filling in who gives each thing, and what's lent, from the rest of the line |
| terms | Writing the parts into a deal |
| talk, reply, slate, wording, page | Answering it |
| fortune, season | The ending |
| game, main | Commands, input and output |
| player.tests, tales/listener.tests, mornings/proofreader.tests | The tests' own readers, for what's printed and what's spoken |
