# The Camel Broker's Tea
This is a game of conversation for the terminal. You're a broker at the livestock market in Hargeisa, between a seller and a buyer whose stated terms can't both be met. You sit with each over tea, find out what they really need, and word a deal out of animals, timing, loans and guarantees. A season later, you hear how it worked out.

The game has four written tales and 999 numbered mornings, and it saves nothing. To build it and play, run these commands.

    stet build
    tmp/main

## Playing a tale
Start the game with `tmp/main --seed 7`, which gives the same luck each time, and type `1` for the first tale. Hodan wants $1,000 for her milk camel, and won't part with it until day 60. Warsame will pay $550, and wants it today. You begin at Hodan's table. Below, what you type comes after the prompt, and the rest is the game's reply.

First pour some tea, and ask questions in your own words. A word in brackets is worth asking about.

```
with Hodan> tea
You pour from a height, so that it froths.

Hodan: "Cardamom, and not too mean with the sugar. Somebody raised you
properly."

with Hodan> why is your price so high?
Hodan: "If it were only me, he could take her now. But I have the [twins]
staying."

with Hodan> tell me about the twins
Hodan: "My son's boys, two years old. Their mother is in the hospital at
Borama, and she comes for them on day 60. Until then they and I get through
four litres a day. Camel's or goat's, they don't care, so long as it's warm."

(Noted: Hodan needs 4 litres of milk a day from today through day 59.)
```

So it's milk that she needs, and not the camel. Type the other trader's name to go and sit with him.

```
with Hodan> Warsame
You take the stool beside Warsame.

with Warsame> what animals do you have?
Warsame: "Goats, all in milk, and worth $50 each. I'd part with any of them,
but who'd ask?"

(Noted: Warsame has 8 goats.)
```

Now write some terms on your slate, and offer them. A trader who refuses gives you a reason, or a hint at one.

```
with Warsame> sell the camel for $550 and 2 goats
Your slate says:
  - Hodan gives 1 milk camel today, for good.
  - Warsame gives 2 goats today, for good.
  - Warsame pays $550 today.

with Warsame> offer Hodan
You take the stool beside Hodan.

Hodan: "I'd have 2 litres of milk today, and I need 4 litres of milk for the
twins."

Something hasn't been said. You wait.

Hodan: "Whatever I get for her, my [sister] will know it by sunset."

(Hodan refuses these terms.)
```

A term stays on the slate until you rewrite it or drop it, so you need only change the goats. Then offer the slate to each of them.

```
with Hodan> give 6 goats
Your slate says:
  - Hodan gives 1 milk camel today, for good.
  - Warsame gives 6 goats today, for good.
  - Warsame pays $550 today.

with Hodan> offer
Hodan: "There's milk enough for the twins. Yes. I could sleep on that, and I
haven't been sleeping."

(Hodan accepts these terms.)

with Hodan> offer Warsame
You take the stool beside Warsame.

Warsame: "Yes! Yes. Quickly, before somebody thinks of something."

(Warsame accepts these terms.)

Both have accepted. Type shake to close the deal, or keep working on it.

with Warsame> shake
You bring Hodan and Warsame to one table, and say the terms aloud. Under a
shawl, as it's always done, each presses your fingers. It's a deal.

A SEASON LATER
```

The game goes on to tell what became of them, and which of their needs you never found out.

You can ask and offer as often as you like, since a trader never loses patience. Type `help` to see everything that you can say, `notes` to see what you've learned, or `hint` if you're stuck. To give up on a tale, type `leave`. Typing `quit` or `exit`, or ending the input, stops the game with no ending, and it exits with 0.

At the menu, `5` draws a numbered morning, and `morning 417` plays that one. A number always gives the same traders, belongings, needs and speeches, and only the season's luck comes from the seed. If you leave a numbered morning, it shows a deal that you might have written, which you can type just as it's printed.

## Fine points of wording
If any part of a line can't be understood, or promises more than someone has, the whole line is turned away with a reason, and the slate stays as it was. NOTES.md has the rest of the rules.

- **Lines.** Join terms with "and", "for" or a comma, and not with a full stop. A line can set each term once. A sale and a loan are different terms, and so are today's payment and the later one.
- **Days.** Days count from today, which is day 0, to the rains on day 90. A day belongs only to the term beside it, so in `lend a camel and 2 goats until day 30`, the camel is lent until the rains.
- **Prices.** What follows "for" goes the other way from what's sold. Only the buyer pays the other trader, once today and once on a later day.
- **Haggling.** Once a camel is sold, `pay $400 for the camel` keeps its count and its day. You write the sale afresh with `a camel`, `2 camels`, or `sell the camel` with no price.
- **Names.** `Amina, pay $400 and give a lift` seats you with Amina, and has her do both. `offer Jama a lift` gives the lift to Jama. "She" and "he" mean the woman and the man.
- **Requests.** `would you take $550 for your camel?` is an offer, in which "you" and "your" mean the trader beside you.
- **Loans.** A loan covers the animals that are listed with it, but a sum needs its own verb, as in `lend a milk camel and pay $150`.
- **Drops.** `drop the goats and the camel` takes whole terms off the slate. To go from 6 goats to 4, write `give 4 goats`.
- **Your fee.** You can charge one fee, which is paid today. The buyer pays after `pay me $20`, unless you name or ask the seller, as in `Hodan pays me $20`. `drop my fee` removes it.

## Known limits
The game goes by key words, and it can mistake you, so check the slate when it's read back.

- `drop my payment` and `drop the broker's payment` drop the buyer's payment, and keep your fee.
- A drop takes the whole guarantee, whatever sum or day it names. The same goes for vouching and for a lift.
- `Hodan, drop the goats` means only her goats, so it leaves Warsame's on the slate.
- `lend a milk camel for one season` also writes a later payment of $1, in place of any other. Say `for the season` instead.
- In the first tale, `pay $300 for 6 goats` and `lend 4 goats for $50` name nobody, so each thing comes from whoever has it. Warsame then gives both the goats and the money.
- A line that begins with "he" or "she" is taken for a question.
- A common word can outweigh a question's subject, so `how is your family today?` doesn't count as asking Amina about her family.
- A need that's noted with one day lasts from that day until the rains, though the notes don't say so.

## What's proved
`stet prove` checks these for every input. The proofs are about deals and needs. None is about the words that are printed, or about how yours are read. Where one speaks of a need, working out how much milk, carriage or cash a deal leaves a trader with is only tested.

These things are proved of how traders answer.
- Nothing that you type changes a trader's needs. A trader accepts an offer exactly when it meets all of their own needs, on every day that they cover. The other's needs play no part.
- A trader who accepts one offer accepts any that leaves them at least as much of each thing they need. They also accept any that's no worse for them on each term: animals, money, days, loans, lifts, guarantees and their own fee.
- Every refusal has a reason, and every reason is true: the need is that trader's, and it's unmet on that day, by that much. The reasons include each unmet need that you know, and a hint at the first that you don't.
- The deal that you shake on is the one on the slate, and both traders have accepted those very terms.

These are proved of the slate.
- Once a line has been read as a deal, it goes on the slate exactly when nobody in it, including you, promises more animals or money than they have. If not, the slate stays as it was, and the promise that's blamed is one that can't be kept.
- No trader hands over an animal that they haven't got. Neither the buyer nor a fee's payer is ever overdrawn. That counts your loan as the buyer's to spend, and takes their savings to arrive on time.
- Whenever the slate changes, the new deal is read back. It never has a day, a payer or a guarantee that belongs to no promise.
- A fee comes off its payer's cash of every kind, and adds to their loss at market prices, by just its amount. It changes nothing else that either trader judges by. Every promise on the slate could be kept without it.

These are proved of the tales and the mornings.
- No deal meets both traders' stated terms, and one that meets either's leaves a need of the other's unmet. To meet them is to be no worse for that trader on each term.
- No deal that can be kept suits both if the buyer gives only money, and the seller lends nothing and gives no lift.
- There's a deal that can be kept, suits both, and hurts neither in any season that can follow. What counts as being hurt is only tested.
- Those three points are proved outright for the four tales. A numbered morning is drawn again until it passes a check. It's proved that they hold for any draw that passes, and that each trader in it would accept their own stated terms. That every number finds such a draw, and that the game is set up from just that draw, is tested on all 999.
- A morning's number is all that goes into making it: never the seed, the clock or other input. The line that `leave` shows is only put together on a turn that ends the game.
- In the four tales, however the talk has gone, you uncover a need by pouring tea, asking `family`, and then twice asking the word that its hint has in brackets. In numbered mornings, it's only tested that those words lead to the right need. No question makes you lose a need that you've uncovered.
- The cough touches only the buyer. In its season, it does so exactly when a camel that they bought is handed over by day 60.

The rest are about what each part of a line does, once it's been read. Whether it's understood at all, what kind of part it's taken for, and whom and what it's taken to name, are only tested.
- A line that's all drops adds no promise, and changes none that it leaves. Dropping the right thing is only tested.
- A priced animal, like the camel in `$400 for the camel`, leaves each sale's count and day as they were, unless it gives a new one.
- Something that the asked trader gives changes nobody else's promises, with two exceptions. Their fee replaces any other, and your guarantee follows the later payment, so it grows if the buyer is asked to pay more then. What they're asked to take is only tested.
- A part that's read as a loan changes no sale and no payment between the traders. Whether a thing in a list is read as lent is only tested.
- A giver that was read in a part itself is never changed by the rest of the line. Which giver the rest of the line implies is only tested.
- A fee writes the sum and the payer that were read, with the buyer if there was none, and changes nothing else. Adding any other term leaves the fee alone.

## What's only tested
`stet test --scripts` tries these on many inputs, but not on all.

- A model that walks through the season checks how much milk, carriage or cash a deal leaves a trader with, and the whole of each reply.
- The numbers in each demand and reason are read out of the speech, and compared with the stated terms or the need. So is any sum, day or amount of milk or animals in a tale's other lines. What the words around a number mean is written down by hand, in the tests.
- A separate reader turns the sentences of the slate and the notes back into deals, needs and belongings. Generated games check that the terms last read out are the ones that are judged and closed.
- How your words are read is only tested. That includes telling questions from terms, and finding whom an offer is for and what it asks of them. Generated lines check that each animal and sum reaches the slate with its giver, count and days, or else that the line is turned away, but they can't cover every wording.
- To check who gives a price, a thing that's offered or the second thing in a list, the tests put each kind of thing in each of those places. They do so for both traders, in the four tales and in mornings where both have goats or a lorry.
- In the four tales, tests check that each trader would accept their own stated terms, that the solution can be typed, and that `hint` leads to every need.
- Tests check what else the season's luck does to a deal, and how the ending tells it. They check that it tells of just the fee that was on the slate, and reckons the bargain without it.
- On all 999 mornings, tests check that `hint` leads to every need and that the advice fits. They check that the line from `leave` closes the deal, hurts nobody, and suits at most 50 other mornings.
- They also check the numbers, belongings and pronouns in each morning's speeches, and, for a few deals each, that the ending tells only of the loans, lifts and guarantees that the deal had. The fixed lines are checked against lists of words that they mustn't have, and what they mean was read by hand.
- A lent animal, an animal that the buyer gives for good, a later payment, a lift, vouching, your loan and your guarantee are each essential in 50 to 500 mornings. The tests count the mornings that have a reason which is proved to make it essential, and those with a deal that does without it.

## The code
A line goes from `words` to `game`, which asks `intent` what it means. If it has terms, `reading/` splits it into parts and reads each as a clause, and `terms` writes those into a deal. The top of src/reading/reader.stet says how the giver of each thing is settled.

| In src/ | What it has |
|-|-|
| deal, means, needs, bargain | The rules, and their proofs |
| tale, tales/ | The traders, their needs and their lines, and each tale's solution |
| tales.stet | The list of tales, and the proof that each is fair |
| draft, plot, device | Drawing a numbered morning's needs and belongings, and the proof that they're fair |
| morning, mornings/ | Giving them traders, stories and advice |
| words, intent, reading/address | Telling terms, offers and questions apart, and whom they're said to |
| reading/: vocabulary, phrases, grammar, pronoun | The words of a term, and how they go together |
| reading/: part, clause, checks, muddle | Reading each part of a line, or saying why it can't be read |
| reading/: reader, subject, listing, giver | Filling in who gives each thing, and what's lent, from the rest of the line |
| terms, terms/ | Writing terms into a deal, checking guarantees and carrying out drops |
| talk, reply, slate, wording, page | Answering a line |
| fortune, season | The ending |
| game, main | Commands, input and output |
| lines/ | The tests of what a typed line does, with a file for each subject. Their helpers are in broker, written and favours |
| player.tests, tales/listener.tests, mornings/proofreader.tests | The tests' own readers, for what's printed and what's spoken |
