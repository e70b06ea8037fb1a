// The first tale, which can be settled with animals and money alone.
import /src/deal { Deal, Sale }
import /src/means { Means, Stock }
import /src/needs { Need }
import /src/tale { Concern, Tale, Trader }

pub const story = Tale {
  title: "The Wedding Camel",
  opening: """
    The dry season has begun, and the dust of the Hargeisa livestock market is already in the tea.
    A milk camel called Subax stands between two people who have stopped speaking to each other.
    Both have sent for you.
    """,
  advice: "Warsame has more than money. What else gives milk, and what is it worth?",
  means: Means {
    seller: Stock { milk_camels: 1 },
    buyer: Stock { goats: 8 },
    cash: 650,
    savings: 300,
    savings_day: 40,
    purse: 300,
  },
  fortunes: [:kind, :dry, :late_money],
  seller: hodan,
  buyer: warsame,
  solution: Deal { paid_today: 550 }
    .with_sale(:seller, :milk_camel, Sale { count: 1 })
    .with_sale(:buyer, :goat, Sale { count: 6 }),
  pet: ("subax", :milk_camel),
}

const hodan = Trader {
  name: "Hodan",
  gender: :woman,
  look: "a grandmother in an indigo shawl, with one hand always on the halter",
  demand: "A thousand dollars for my milk camel, today. And she doesn't leave my yard until day 60.",
  stated_terms: Deal { paid_today: 1000 }.with_sale(:seller, :milk_camel, Sale {
    count: 1,
    day: 60,
  }),
  over_tea: "Cardamom, and not too mean with the sugar. Somebody raised you properly.",
  assent: "Yes. I could sleep on that, and I haven't been sleeping.",
  concerns: [
    Concern {
      need: Need { count: :milk, at_least: 4, first: 0, last: 59 },
      purpose: "for the twins",
      topics: [:price, :milk, :family, :time],
      cues: ["twins", "twin", "grandchildren", "grandsons", "babies"],
      hint: "If it were only me, he could take her now. But I have the [twins] staying.",
      reason: """
        My son's boys, two years old. Their mother is in the hospital at Borama, and she comes for
        them on day 60. Until then they and I get through four litres a day. Camel's or goat's,
        they don't care, so long as it's warm.
        """,
      outcome: """
        The twins went home to their mother so round that she pretended not to know them.
        """,
    },
    Concern {
      need: Need { count: :cash, at_least: 500, first: 7, last: 90 },
      purpose: "for Nimco's fees",
      topics: [:money],
      cues: ["letter", "college", "fees", "nimco"],
      is_private: true,
      hint: "I wouldn't be selling at all, except that a [letter] came. Never mind that.",
      reason: """
        I can't read, so I carried it about for a month and told nobody. It says that my Nimco has
        a place at the midwives' college, and loses it unless $500 is paid by day 7. A month, I sat
        on it! The rest of the price could wait, or come on four legs.
        """,
      outcome: """
        Nimco's fees were paid in time. She has seen eleven births, fainted at one, and is teaching
        her mother the alphabet.
        """,
    },
    Concern {
      need: Need { count: :gain, at_least: -50, first: 90, last: 90 },
      purpose: "with a sister counting every dollar",
      topics: [:price, :trust],
      cues: ["sister"],
      hint: "Whatever I get for her, my [sister] will know it by sunset.",
      reason: """
        She says that a widow always gets robbed. Subax is worth $900, and I said a thousand to
        leave room. Count it in money or in animals, but if I'm more than $50 short I'll hear about
        it until one of us is buried.
        """,
      outcome: "Hodan's sister went over the price three times, and had to talk about the weather.",
    },
  ],
  answers: [
    (
      :herd,
      "Only Subax. I named her for the morning, because she complains as soon as it's light.",
    ),
    (:road, "I live behind the market. I could throw a sandal home from here, and I have."),
  ],
  gossip: """
    Warsame? A decent boy. But he's been to the cook's stall three times to ask the price of a
    [feast], and he comes away grey.
    """,
  without_deal: """
    Hodan sold Subax in a hurry to a butcher's agent, for little more than half her worth. Nimco
    has her place at the college, but the twins spent the dry season on thin tea.
    """,
}

const warsame = Trader {
  name: "Warsame",
  gender: :man,
  look: "a young goatherd in a borrowed jacket, who keeps counting something on his fingers",
  demand: "Five hundred and fifty dollars, not one more. And I lead her away today.",
  stated_terms: Deal { paid_today: 550 }.with_sale(:seller, :milk_camel, Sale { count: 1 }),
  over_tea: "Thank you. I walked in before dawn, and I forgot to eat. Is there more?",
  assent: "Yes! Yes. Quickly, before somebody thinks of something.",
  concerns: [
    Concern {
      need: Need { count: :she_camels, at_least: 1, first: 20, last: 90 },
      purpose: "for Ayaan's father",
      topics: [:price, :time, :family],
      cues: ["ayaan", "wedding", "bride", "marriage"],
      hint: "It isn't for me that I want a camel. There's a girl. There's [Ayaan].",
      reason: """
        We marry on day 20, if I come to her father with a she-camel. My own, not borrowed: he'll
        ask. I offered him goats and he looked at the horizon. I only said today because I can't
        sleep until it's settled.
        """,
      outcome: """
        Warsame led Subax to the wedding in a new halter. Ayaan's father looked in her mouth, looked
        again, and called him son.
        """,
    },
    Concern {
      need: Need { count: :cash, at_least: 100, first: 20, last: 90 },
      purpose: "for the feast",
      topics: [:money],
      cues: ["feast", "cook", "guests"],
      is_private: true,
      hint: "I have a little more than I offered. But there's the [feast], and... no, it's nothing.",
      reason: """
        I told her people that the feast was paid for. It isn't. I have to keep $100 back for the
        cook on day 20, or sixty guests find out what I am. I've $300 more coming on day 40, for
        sheep that I sent to Berbera, but nobody can eat that in time.
        """,
      outcome: "There was rice for sixty, and eighty came. Nobody knows how near a thing it was.",
    },
    Concern {
      need: Need { count: :gain, at_least: -50, first: 90, last: 90 },
      purpose: "with a household to start",
      topics: [:price, :trust],
      cues: ["fool"],
      hint: "I know that she's worth more than I said. I only don't want to be the market's [fool].",
      reason: """
        Everyone can smell a bridegroom, and they put up their prices. I'll give what she's worth,
        one way or another, and $50 over if I must. Any more and we start married life poor.
        """,
      outcome: "In Warsame's village they say that he bought well, for a man in love.",
    },
  ],
  answers: [
    (:herd, "Goats, all in milk, and worth $50 each. I'd part with any of them, but who'd ask?"),
    (
      :milk,
      "Milk? My goats give a litre a day each, and I pour half of it out for the neighbours.",
    ),
    (
      :road,
      "Half a day's walk, toward Arabsiyo. With a camel beside me I'd hardly touch the ground.",
    ),
  ],
  gossip: """
    She frightens me. But I saw her take a [letter] to the scribe by the gate, and when he'd read
    it out she sat down in the dust.
    """,
  without_deal: """
    Warsame came to Ayaan's father with eight goats and a speech. The wedding has been put off
    until after the rains, and a shopkeeper from Gabiley has started calling.
    """,
}
