# The Camel Broker's Tea
A game of conversation, for the terminal. You're a broker at the livestock market in Hargeisa, between two traders whose stated terms can't both be met. Sit with each over tea, find out what they really need, and word a deal out of animals, timing, loans and guarantees. A season later, you hear how it worked out. There are four tales, and nothing is saved.

    stet build
    tmp/main

`tmp/main --seed 7` gives the same luck each time.

## Playing
Type `help` in a tale for everything that you can say, or `hint` if you're stuck. These lines make a start on the first tale:

    1
    tea
    why is your price so high?
    tell me about the twins
    any news?
    Warsame
    what animals do you have?
    sell the camel for $550 and 2 goats
    offer Hodan
    notes

Questions are understood by their key words. Terms go on your slate, where they stay until you rewrite or `drop` them. `drop` covers each thing listed after it, until a part has a verb of its own, as in `drop the goats and the camel, pay $500`. `offer` reads the slate to one trader, and `shake` closes the deal once both have accepted it.

A line of terms has some limits. If it breaks one, it's turned away with the reason, and the slate stays as it was.
- It can set each term once, so `pay $300 and $200` and `give 2 goats today and 4 goats on day 20` are turned away. So is a line that sets a term and then drops it. A later line replaces an earlier term. A sale and a loan are different terms, and so are today's payment and the later one.
- An "until" needs its day, as in `until day 30` or `until the rains`. `until then` is turned away.
- Each part holds one thing, with one first day and one last day. Join parts with "and", "for" or a comma.
- Any animal, sum or day that you name in a guarantee has to match the sale or the later payment that it covers.

A day belongs only to the term that it stands beside. In `lend a camel and 2 goats until day 30`, the goats come back on day 30, and the camel at the rains.

## What's proved
- Nothing that you type in a tale changes a trader's needs, and a trader accepts an offer exactly when it meets all of them on every day that they cover.
- A trader who accepts one offer accepts any that leaves them at least as much of each thing they need. They also accept any that's no worse for them on each term: animals, money, days, loans, lifts and guarantees.
- A deal goes on the slate exactly when nobody in it, including you, promises more animals or money than they have. The buyer is never overdrawn on any day.
- The deal that you shake on is the one on the slate, and both traders have accepted those very terms.
- A line in which every part is read as a drop adds no promise, and changes none that it leaves. Reading a part as a drop is only tested.

## What's only tested
- How much milk, carriage or cash a deal leaves a trader with, and that the reasons they give are true. Both are compared with a model that walks through the season.
- Reading your words as questions and terms, and wording the slate and the replies. That each animal and sum reaches the slate with its count and days, or else the line is turned away, is tested on generated lines.
- In each tale, each trader refuses the other's stated terms, questions can uncover every need, and some deal suits both and comes through any season unharmed.
- What the season's luck does to a deal.

## The code
| In src/ | What it has |
|-|-|
| deal, means, needs, bargain | The rules, and their proofs |
| tale, tales/ | The traders, their needs and their lines |
| words, clause, terms | Reading what you type |
| talk, reply, slate, wording, page | Answering it |
| fortune, season | The ending |
| game, main | Commands, input and output |
