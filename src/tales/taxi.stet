// The third tale, which turns on timing, and on money that has to be certain.
import /src/deal { Deal, Loan, Pledge, Sale }
import /src/means { Means, Stock }
import /src/needs { Need }
import /src/tale { Concern, Tale, Trader }

pub const story = Tale {
  title: "The Old Man's Camel",
  opening: """
    A taxi has been parked across the market gate for an hour, and the donkey carts are backed up
    to the mosque. Its driver won't move until he has bought a camel. The dairywoman won't sell him
    one. It's the cart drivers who send for you.
    """,
  advice: """
    The camel can change hands later, if something else is lent until then. And Sahra would trust
    your word, where she won't trust his.
    """,
  means: Means {
    seller: Stock { milk_camels: 2, goats: 5 },
    buyer: Stock {},
    cash: 400,
    savings: 500,
    savings_day: 45,
    purse: 500,
  },
  fortunes: [:kind, :dry, :cough, :late_money],
  seller: sahra,
  buyer: guled,
  solution: Deal {
    seller: Pledge { vouches: true },
    paid_today: 400,
    paid_later: 500,
    due: 45,
    is_guaranteed: true,
  }.with_sale(:seller, :milk_camel, Sale { count: 1, day: 30 })
    .with_loan(:seller, :goat, Loan { count: 4, last: 29 }),
}

const one_camel = Sale { count: 1 }
const next_month = Sale { count: 1, day: 30 }

const sahra = Trader {
  name: "Sahra",
  gender: :woman,
  look: "a dairywoman with forearms like a wrestler's, who writes everything down",
  demand: "Eleven hundred for a milk camel, all of it today. He collects her on day 30.",
  stated_terms: Deal { paid_today: 1100 }.with_sale(:seller, :milk_camel, next_month),
  over_tea: "That's my milk in it, you know. I can tell. She's been at the acacia again.",
  assent: "Yes. Wait while I write it down.",
  concerns: [
    Concern {
      need: Need { count: :milk, at_least: 12, first: 0, last: 29 },
      purpose: "for the hotel",
      topics: [:price, :milk, :time],
      cues: ["hotel", "contract"],
      hint: "I'm not being difficult about the date. I have the [hotel] to think of.",
      reason: """
        Twelve litres at their kitchen door, every dawn through day 29. It's in the contract. I
        haven't been short once in four years, and I won't start in the last month. Anything over
        the twelve, I can spare.
        """,
      outcome: "The hotel got its twelve litres to the last dawn, and has begged Sahra to sign again.",
    },
    Concern {
      need: Need { count: :sure_cash, at_least: 850, first: 60, last: 90 },
      purpose: "for the cooler",
      topics: [:money, :trust],
      cues: ["cousin", "cooler", "page"],
      is_private: true,
      hint: "I don't give credit. I gave it once, to a [cousin].",
      reason: """
        My own aunt's son. Three camels, on his word, and he's in Nairobi now. That was the money for
        a solar cooler, and I've ordered another: $850 on day 60. I can wait that long, but I count
        no promise unless somebody I can find stands behind it.
        """,
      outcome: "Her cooler hums all night. She goes out sometimes just to listen to it.",
    },
    Concern {
      need: Need { count: :gain, at_least: -50, first: 90, last: 90 },
      purpose: "with the other milk sellers watching",
      topics: [:price],
      cues: ["women", "sellers"],
      hint: "And I can't be seen to go low. Not by the other [women].",
      reason: """
        Thirty of us sell milk on this side of town, and what I take today is what they'll be offered
        tomorrow. She's a $900 camel. The rest was for the blocked gate. I can go $50 under, no more.
        """,
      outcome: "The price of a milk camel has held, and the other women know whom to thank.",
    },
  ],
  answers: [
    (
      :herd,
      "Two camels, and five goats that I keep out of habit. Seventeen litres a day, all told.",
    ),
    (
      :family,
      "Six children, and every one can milk. The youngest does it to spite me. It's good of you to ask.",
    ),
    (:road, "My yard is ten minutes off. It would be five, if someone moved his taxi."),
  ],
  gossip: """
    He asked if I had one with a white ear. Who buys a camel by the ear? And whenever I mention his
    [taxi], he looks as if I'd caught him stealing.
    """,
  without_deal: """
    Sahra had to cancel the cooler. In the hot weeks she poured away a third of her milk, and wrote
    down every litre.
    """,
}

const guled = Trader {
  name: "Guled",
  gender: :man,
  look: "a taxi driver of fifty, who has plainly slept in his shirt",
  demand: "I need her today. Eight hundred: half now, and half on day 60. My word is good.",
  stated_terms: Deal { paid_today: 400, paid_later: 400, due: 60 }.with_sale(
    :seller, :milk_camel, one_camel,
  ),
  over_tea: "God reward you. I've been awake since Thursday. What's today?",
  assent: "Yes. Oh, that's a weight off. I'll even move the car.",
  concerns: [
    Concern {
      need: Need { count: :milk, at_least: 3, first: 0, last: 90 },
      purpose: "for the old man",
      topics: [:price, :milk, :time, :family],
      cues: ["father", "fever"],
      hint: "Day 30 is no use to me. You haven't seen my [father].",
      reason: """
        He's had a fever, and he'll keep down nothing but milk, warm from the animal. Three litres a
        day, starting tonight, and until the rains. He says that he can tell camel's from goat's, but
        I've tried him, and he can't.
        """,
      outcome: "Guled's father has his strength back, and is using it to find fault.",
    },
    Concern {
      need: Need { count: :she_camels, at_least: 1, first: 45, last: 90 },
      purpose: "before the old man is up",
      topics: [:herd, :road],
      cues: ["taxi", "car", "ear"],
      is_private: true,
      hint: "Animals? We had... we have one. In the country. I drive a [taxi], I'm no herdsman.",
      reason: """
        He gave me his last she-camel to look after, and I sold her to buy the car. Six years I've
        told him that she's out at pasture. The doctor says he'll be walking by day 45, and he wants
        to see her. It has to be one that's ours. I can't lie to him twice.
        """,
      outcome: """
        The old man walked out to the yard, and looked at the camel for a long time. "Her ear has
        changed colour," he said. "It's a good taxi, though."
        """,
    },
    Concern {
      need: Need { count: :gain, at_least: -50, first: 90, last: 90 },
      purpose: "with tyres to buy",
      topics: [:price, :money],
      cues: ["tyres", "tires"],
      hint: "I'm not hiding any money. Go and look at my [tyres].",
      reason: """
        You can read through them. I have $400, and my turn in the drivers' savings circle brings $500
        on day 45. I'll pay what a thing is worth, or $50 over, but beyond that I'm driving on the rims.
        """,
      outcome: "Guled has bought two tyres, and has hopes of the others.",
    },
  ],
  answers: [
    (:trust, "Ask anyone on the airport road. But she doesn't know me, and why should she?"),
  ],
  gossip: """
    I said that I'd pay the rest later, and you'd think I had spat. There's a page in her book with
    a line through it so hard that it tore. A [cousin], somebody said.
    """,
  without_deal: """
    Guled drove out of town for milk every dawn, and lost the morning fares. His father got up in the
    end, and asked to see his camel. They aren't speaking.
    """,
}
