// The second tale, which takes a lift, a trader's guarantee and the broker's own money.
import /src/deal { Deal, Pledge, Sale }
import /src/means { Means, Stock }
import /src/needs { Need }
import /src/tale { Concern, Tale, Trader }

pub const story = Tale {
  title: "The Road Home",
  opening: """
    The wind is getting up, and the goat sellers have turned their backs to it. By the water trough
    a man with two pack camels is refusing, very politely, to sell one of them to a woman who has
    stopped being polite.
    """,
  advice: """
    A lorry can give a lift, and a second camel can stand behind the first. As for the cash, you have
    a purse of your own.
    """,
  means: Means {
    seller: Stock { pack_camels: 2 },
    buyer: Stock { has_lorry: true },
    cash: 400,
    savings: 300,
    savings_day: 30,
    purse: 300,
  },
  fortunes: [:kind, :cough, :late_money],
  seller: jama,
  buyer: amina,
  solution: Deal {
    seller: Pledge { vouches: true },
    buyer: Pledge { gives_lift: true },
    paid_today: 550,
    advance: 150,
  }.with_sale(:seller, :pack_camel, Sale { count: 1 }),
}

const one_camel = Sale { count: 1 }

const jama = Trader {
  name: "Jama",
  gender: :man,
  look: "a herder from the Haud, long and quiet, with a stick across his shoulders",
  demand: "Eight hundred dollars for a pack camel, today. She can send for him on day 14.",
  stated_terms: Deal { paid_today: 800 }.with_sale(:seller, :pack_camel, Sale {
    ..one_camel,
    day: 14,
  }),
  over_tea: "Town tea. It tastes of the kettle and not of the smoke. But it's kindly poured.",
  assent: "That is a straight path. I'll walk it.",
  concerns: [
    Concern {
      need: Need { count: :loads, at_least: 2, first: 1, last: 13 },
      purpose: "for the journey home",
      topics: [:price, :time, :road, :family],
      cues: ["mother", "hip", "sorghum", "grain"],
      hint: "Two camels came to town, and two must go back. I didn't come alone. I brought my [mother].",
      reason: """
        The doctors have pinned her hip, and she wants to be home. That's one camel for her and one
        for the season's sorghum, from tomorrow through day 13, at the pace she can bear. I've no
        love for the walk. Show me another way to move two loads.
        """,
      outcome: """
        Jama's mother rode home in the cab, and has told everyone in the Haud how fast it went.
        """,
    },
    Concern {
      need: Need { count: :cash, at_least: 550, first: 10, last: 90 },
      purpose: "for the cistern",
      topics: [:money],
      cues: ["cistern", "crack", "water", "mason", "cement"],
      is_private: true,
      hint: "A man doesn't sell a camel for pleasure. There is a matter of a [cistern].",
      reason: """
        Nine families drink from it, and I was left to watch it. I saw the crack and thought that it
        would keep. It hasn't. The mason comes on day 10 and wants $550 in his hand, and I mean to
        pay it before the others know why.
        """,
      outcome: "The cistern was mended, and it's full to the lip. In the end Jama told the others why.",
    },
    Concern {
      need: Need { count: :gain, at_least: -50, first: 90, last: 90 },
      purpose: "with three brothers to answer to",
      topics: [:price, :trust],
      cues: ["brothers", "brother"],
      hint: "I hold the rope, but it's my [brothers] who will ask what I got.",
      reason: """
        The herd belongs to the four of us. A pack camel is $600, as any child knows. They'd forgive
        me $50. I asked for eight hundred because I was told that's what one does in town.
        """,
      outcome: "His brothers heard the price, and grunted, which in that family is applause.",
    },
  ],
  answers: [
    (:herd, "Two geldings, from the same dam, and neither has had a sick day. I'd swear to it."),
    (:milk, "There's milk at home. It's getting home that's hard."),
  ],
  gossip: """
    She looked in his mouth four times, and made him trot. She has a length of [rope] on her
    dashboard with nothing tied to it. I wondered about that.
    """,
  without_deal: """
    Jama walked home with both camels and no money. The cistern emptied in the sixth week, and nine
    families have been buying water from a tanker.
    """,
}

const amina = Trader {
  name: "Amina",
  gender: :woman,
  look: "a frankincense dealer in sunglasses, who spins her keys around one finger",
  demand: "Four hundred, and I take him today. And the man swears to the beast before witnesses.",
  stated_terms: Deal { seller: Pledge { vouches: true }, paid_today: 400 }.with_sale(
    :seller, :pack_camel, one_camel,
  ),
  over_tea: "No milk in mine. Well. It's the first thing today that I haven't had to argue for.",
  assent: "Done. Why couldn't he have said that himself?",
  concerns: [
    Concern {
      need: Need { count: :loads, at_least: 1, first: 3, last: 90 },
      purpose: "for the resin",
      topics: [:price, :time],
      cues: ["resin", "frankincense", "cliffs", "tappers"],
      hint: "Day 14! Does he think that the [resin] will sit and wait for him?",
      reason: """
        My tappers start bringing it off the cliffs on day 3, and go on until the rains. No wheel can
        get up that track. Without a camel on it every day, they'll sell to the first man who has one.
        """,
      outcome: "Amina's resin came down the cliff track all season, and some of it has reached Marseille.",
    },
    Concern {
      need: Need { count: :vouched_camels, at_least: 1, first: 3, last: 90 },
      purpose: "after last year",
      topics: [:trust],
      cues: ["rope", "dashboard"],
      is_private: true,
      hint: "I trust nobody who sells camels. Last year I was left holding a [rope]. Leave it there.",
      reason: """
        I bought a beauty, with no broker, because I knew best. He'd been dosed to look lively, and
        he was dead in nine days. I told people that he was stolen. This time the camel is my own,
        and the seller vouches for him, with a second one standing by.
        """,
      outcome: "She has taken the old rope off her dashboard.",
    },
    Concern {
      need: Need { count: :gain, at_least: -50, first: 90, last: 90 },
      purpose: "with a partner reading the books",
      topics: [:price, :money],
      cues: ["partner", "books"],
      hint: "Four hundred is what's in my bag. And whatever I spend, my [partner] reads the books.",
      reason: """
        She's in Dubai, and has never smelled a camel, but she knows that one costs $600. I can
        explain $50 over. There's $300 more coming from her on day 30, and not an hour sooner.
        """,
      outcome: "Her partner had no questions about the books, for the first time in six years.",
    },
  ],
  answers: [
    (
      :road,
      "I have the lorry outside. It goes south to the Haud tomorrow for charcoal, quite empty.",
    ),
    (:herd, "I don't keep animals. I keep a lorry, which eats more."),
    (
      :family,
      "Two daughters, both cleverer than me, and a husband who has the sense to cook. Thank you for asking.",
    ),
    (:milk, "It comes in a tin. Next question."),
  ],
  gossip: """
    He says ten words an hour. But I heard him at the builder's yard, asking how much cement it
    takes to line a [cistern], and he was whispering.
    """,
  without_deal: """
    Amina's tappers waited a week, and then sold to a man from Bosaso. She has been carrying other
    people's charcoal.
    """,
}
