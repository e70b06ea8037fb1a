// The last tale, in which each trader has to lend the other something that isn't for sale.
import /src/deal { Deal, Loan, Pledge, Sale }
import /src/means { Means, Stock }
import /src/needs { Need }
import /src/tale { Concern, Tale, Trader }

pub const story = Tale {
  title: "What the Drought Left",
  opening: """
    It's nearly noon, and the other brokers have given this one up. She wants the animals that he
    won't sell. He wants the one that she won't. They've been sitting ten paces apart since dawn,
    each waiting for the other to go home.
    """,
  advice: """
    What Ifrah owns and what she milks needn't be the same camels, and her pack camel is idle until
    day 20. You may have to lend something yourself.
    """,
  means: Means {
    seller: Stock { milk_camels: 2, young_camels: 3, goats: 2 },
    buyer: Stock { pack_camels: 1 },
    cash: 450,
    savings: 400,
    savings_day: 60,
    purse: 300,
  },
  fortunes: [:dry, :cough, :late_money],
  seller: dualeh,
  buyer: ifrah,
  solution: Deal {
    seller: Pledge { vouches: true },
    paid_today: 600,
    paid_later: 200,
    due: 80,
    advance: 150,
  }.with_sale(:seller, :young_camel, Sale { count: 2 })
    .with_loan(:seller, :milk_camel, Loan { count: 1 })
    .with_loan(:seller, :goat, Loan { count: 1 })
    .with_loan(:buyer, :pack_camel, Loan { count: 1, last: 9 }),
}

const pair = Sale { count: 2 }

const dualeh = Trader {
  name: "Dualeh",
  gender: :man,
  look: "an elder with a hennaed beard, who is known for his proverbs",
  demand: "Two young camels, for a thousand dollars today and her pack camel. No milker is for sale.",
  stated_terms: Deal { paid_today: 1000 }
    .with_sale(:seller, :young_camel, pair)
    .with_sale(:buyer, :pack_camel, Sale { count: 1 }),
  over_tea: "The first glass is for thirst, and the second is for truth. We'll see how you pour.",
  assent: "There will be a proverb about this. I shall see to it myself.",
  concerns: [
    Concern {
      need: Need { count: :loads, at_least: 1, first: 1, last: 9 },
      purpose: "for the ride home",
      topics: [:price, :road],
      cues: ["knees", "knee"],
      hint: "What do I want with her pack camel? Ask my [knees].",
      reason: """
        They walked me here, and they've informed me that they won't walk me back. I need something
        to ride, from tomorrow through day 9. That's counting the days for my grandson to lead it back
        to town, if anyone wanted it. At home it would only eat.
        """,
      outcome: "Dualeh rode home like a sultan, and composed forty lines on the way.",
    },
    Concern {
      need: Need { count: :milk, at_least: 6, first: 0, last: 90 },
      purpose: "for the pupils",
      topics: [:milk, :family],
      cues: ["pupils", "school", "boys"],
      hint: "My own children are grey. But there are the [pupils], and they're always hungry.",
      reason: """
        Nine of them, learning the Quran under my tree, and their parents pay in thanks. They drink six
        litres a day. I have fourteen, it's true. But a milker who's sold is gone for ever, and a
        milker who's visiting comes home.
        """,
      outcome: "All nine pupils stayed the season, and two of them can now be trusted with the ink.",
    },
    Concern {
      need: Need { count: :cash, at_least: 600, first: 14, last: 90 },
      purpose: "for the shopkeeper",
      topics: [:money, :time],
      cues: ["shopkeeper", "shop", "debt"],
      is_private: true,
      hint: "Haste is from the devil. It's only that I'd rather not pass a certain [shopkeeper].",
      reason: """
        Fifty years I've told people that debt is a hyena in the hut. Then came the drought, and I fed
        the school on credit. He wants $600 by day 14, or he takes it to the council of elders. I chair
        the council of elders.
        """,
      outcome: "The shopkeeper was paid, and the council never heard of it. The hyena proverb has been retired.",
    },
    Concern {
      need: Need { count: :gain, at_least: -50, first: 90, last: 90 },
      purpose: "with a name to keep up",
      topics: [:price, :trust],
      cues: ["judge"],
      hint: "I'd help her if I could. But who would consult a [judge] of camels who sold cheap?",
      reason: """
        A young camel is $400. I can let $50 fall from my sleeve, and no more. Lending is another
        thing: a man who lends a milker to a widow loses nothing, and is spoken of.
        """,
      outcome: "He's still consulted about camels, at length.",
    },
  ],
  answers: [
    (
      :herd,
      "Two milkers, three young ones who'll calve in a year or two, and some goats that I don't discuss.",
    ),
  ],
  gossip: """
    Her husband had sixty head, and I knew every one. She still carries his [brand] in her bundle.
    That's a heavy iron to carry, with nothing to put it on.
    """,
  without_deal: """
    The shopkeeper went to the council, and Dualeh had to give up the chair to hear the case. He was
    carried home on a charcoal cart, and hasn't made a proverb since.
    """,
}

const ifrah = Trader {
  name: "Ifrah",
  gender: :woman,
  look: "a widow from the east, who stands very straight beside one thin pack camel",
  demand: "Two milk camels, today. I'll pay $450 now and $400 on day 60. My pack camel stays with me.",
  stated_terms: Deal { paid_today: 450, paid_later: 400, due: 60 }.with_sale(
    :seller, :milk_camel, pair,
  ),
  over_tea: "I can pay for my own. No? Then thank you. It's a while since I was a guest.",
  assent: "Yes. That's a bargain and not alms, and I'll put my hand to it.",
  concerns: [
    Concern {
      need: Need { count: :milk, at_least: 6, first: 0, last: 90 },
      purpose: "for the children",
      topics: [:price, :milk, :family],
      cues: ["children", "orphans"],
      hint: "Young camels! And what do the [children] drink, while those grow up?",
      reason: """
        Four of mine and three of my sister's. Six litres a day, from now until the rains. After that
        there's grass, and my brother's herd comes back within reach, and we'll manage.
        """,
      outcome: "Ifrah brought all seven children through to the rains.",
    },
    Concern {
      need: Need { count: :loads, at_least: 1, first: 20, last: 90 },
      purpose: "for moving the camp",
      topics: [:road, :time],
      cues: ["camp", "hut", "well"],
      hint: "He can stop looking at my pack camel. Who would move the [camp]?",
      reason: """
        Our well will last until day 20. From then on we follow the water, with the whole house on his
        back. Until then he only stands about, looking wronged.
        """,
      outcome: "They moved four times, with the house on the old pack camel.",
    },
    Concern {
      need: Need { count: :she_camels, at_least: 2, first: 90, last: 90 },
      purpose: "for the brand",
      topics: [:herd],
      cues: ["brand", "iron", "husband"],
      is_private: true,
      hint: "One camel isn't a herd. It has to be two. There's a [brand] that... It has to be two.",
      reason: """
        If there's no herd to bear my husband's mark by the rains, his brothers will take it, and take
        my sons to herd for them. Two she-camels of my own make a herd. Nobody said that they had to be
        in milk. I only thought that one pair must do for everything.
        """,
      outcome: """
        On the first wet morning she heated the iron, with her husband's brothers looking on, and
        marked her herd. Her sons are staying.
        """,
    },
    Concern {
      need: Need { count: :gain, at_least: -50, first: 90, last: 90 },
      purpose: "with nothing left to sell",
      topics: [:price, :money],
      cues: ["gold", "bangles"],
      hint: "I know what two milkers cost. I offered what my [gold] came to.",
      reason: """
        My wedding bangles. The goldsmith gave me $450, and owes $400 on day 60. There's nothing behind
        that, so I must have its worth in animals, to within $50.
        """,
      outcome: "She says that she never liked the bangles.",
    },
  ],
  answers: [
    (:trust, "He's vain, but he's never been called a cheat. I'd lend to him, and I'd borrow."),
  ],
  gossip: """
    For all his proverbs, he came in by the back lane this morning. He went a long way round, on those
    legs, so as not to meet a [shopkeeper].
    """,
  without_deal: """
    Ifrah took the children to the camp for the displaced, on the edge of town. Her sons have gone to
    herd for their uncles. She has kept the iron.
    """,
}
