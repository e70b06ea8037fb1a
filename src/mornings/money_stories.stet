// Why a trader needs money, and why they can lose only so much.
import ./story { Story }

pub const all: List<Story> = cash + sure_cash + unborrowed_cash + limits

// A seller has to raise the sum and a buyer has to keep it back, so these suit either.
const cash: List<Story> = [
  Story {
    count: :cash,
    purpose: "for the dentist",
    cues: ["dentist"],
    hint: "Money is on my mind, yes. Or a little below it. I've been seeing a [dentist].",
    reason: """
      These aren't all my own. I've let people admire them, and say that it runs in the family. The
      balance is <amount>, in my hand <day>, or the man comes to take them back. At lunch, I was
      told.
      """,
    outcome: "The dentist has been paid, and <name> smiles in photographs now, whatever the occasion.",
    rumour: "A [dentist] passed by just now, and <he> shut <his> mouth in the middle of a word.",
    regret: "The dentist called at lunchtime. <name> has become known as a person of few words.",
  },
  Story {
    count: :cash,
    purpose: "for the landlord",
    cues: ["landlord"],
    hint: "Not all the money that I handle is mine to play with. There's such a thing as a [landlord].",
    reason: """
      My family thinks that we own the house. I meant to tell them, and then they planted a lemon tree.
      I need <amount> in hand <day>, or they'll learn it from a man with a padlock.
      """,
    outcome: """
      The landlord was paid, and has gone back to being an old friend who calls every quarter.
      <name>'s lemon tree is in flower.
      """,
    rumour: "<He> calls a certain man an old friend, but I know a [landlord] when I see the keys.",
    regret: "The landlord came with the padlock. <name>'s family dug up their lemon tree, and took it along.",
  },
  Story {
    count: :cash,
    purpose: "for the window",
    cues: ["window"],
    hint: "I've an expense coming that I hadn't planned on. It concerns a [window].",
    reason: """
      The governor's, and some things that were behind it. Everyone is blaming the boys who play
      football there. But the ball rolled up to me, and I felt young. If I bring <amount> <day>, the
      boys hear no more of it.
      """,
    outcome: """
      The governor has a new window, and the boys have their pitch back. They've asked <name> to play
      in goal.
      """,
    rumour: "<He> has been limping ever since the governor's [window] was broken. I say no more.",
    regret: "The window was never paid for, and football is banned in that street. <name> can't meet the boys' eyes.",
  },
  Story {
    count: :cash,
    purpose: "for the customs",
    cues: ["customs"],
    hint: "Some of my money is spoken for before I've seen it. Have you had dealings with the [customs]?",
    reason: """
      There's a crate at Berbera with a wheelchair in it. My neighbour's boy has never been past the
      end of our lane, and I went and promised. They want <amount> <day>, or it goes to auction.
      """,
    outcome: """
      The customs gave up the crate. The neighbour's boy has been all over town, much too fast, with
      <name> running behind.
      """,
    rumour: "<He> has a yellow form from the [customs], worn soft with folding and unfolding.",
    regret: "The customs auctioned the crate. <name> carries the neighbour's boy to the corner on Fridays.",
  },
  Story {
    count: :cash,
    purpose: "for the surgeon",
    cues: ["surgeon"],
    hint: "I can't be vague about money just now. There's a [surgeon] coming from Addis.",
    reason: """
      For my sister's eyes. My sister won't take help from me, so I've said that it's a foreign
      charity, and I've had a rubber stamp made. The charity has to find <amount>, in cash, <day>.
      """,
    outcome: """
      The surgeon did both eyes. The first thing that <name>'s sister read was the rubber stamp, which
      is misspelled. Nothing has been said.
      """,
    rumour: "<He> stood a whole hour outside the place where the eye [surgeon] comes, and <he> sees fine.",
    regret: "The surgeon came and went. <name> reads aloud to <his> sister in the evenings.",
  },
]

const sure_cash: List<Story> = [
  Story {
    count: :sure_cash,
    purpose: "after the cheque",
    cues: ["cheque"],
    hint: "Promises are all very fine. I have a beautiful [cheque] at home.",
    reason: """
      It has a lion on it, and the bank turned out not to exist. I'd already ordered a headstone for my
      father on the strength of it. The carver needs <amount> <day>. I'll count what's paid on the
      spot, or what you guarantee yourself, and nothing else.
      """,
    outcome: "The headstone is up, and well cut. <name> uses the cheque to steady a table.",
    rumour: "Somebody mentioned a [cheque] in <his> hearing, and <he> bent a teaspoon.",
    regret: "The carver has used the stone for somebody else's father. <name> still has the cheque.",
  },
  Story {
    count: :sure_cash,
    purpose: "for the deed",
    cues: ["deed", "deeds"],
    hint: "I can wait for money, but I can't wonder about it. Not with the [deed] where it is.",
    reason: """
      I pawned the paper to our field, and my brothers and sisters think that it's under my mattress.
      It's <amount> <day> to get it back, and there's no second chance. Whatever isn't paid at once has
      to have your guarantee on it.
      """,
    outcome: "The deed is back under <name>'s mattress. <He> sleeps badly on it, and very happily.",
    rumour: "The pawnbroker has a [deed] in the safe, and <he> goes in to visit it.",
    regret: "The pawnbroker kept the deed. <name>'s family found out when the fence went up.",
  },
  Story {
    count: :sure_cash,
    purpose: "for the pump",
    cues: ["pump"],
    hint: "If it were only my own risk, I might take a stranger's word. But there's the [pump].",
    reason: """
      The whole street gave me their money to hold for a new pump, and I lent it to a friend for a
      week. That was last year. The fitter wants <amount> <day>. I've finished with people's word: I
      count it paid down, or guaranteed by you.
      """,
    outcome: """
      The pump is in, and the street turned out to watch it run. They've asked <name> to hold the
      money for the drains, and <he> has said no.
      """,
    rumour: "<His> neighbours keep asking <him> when the [pump] is coming, and <he> keeps having a cough.",
    regret: "No pump came, and the street has had a meeting. <name> wasn't asked to it.",
  },
]

const unborrowed_cash: List<Story> = [
  Story {
    count: :unborrowed_cash,
    purpose: "for the visa",
    cues: ["visa"],
    hint: "I can't run my pockets dry, and your money wouldn't help. It's to do with a [visa].",
    reason: """
      There's somebody in Nairobi that I should have gone to see years ago. The consulate may call me
      in on any day <period>, and I must show <amount> of my own. They can smell a loan. Lend me what
      you like, and it wouldn't count.
      """,
    outcome: "The visa came with the rains. <name> has packed, and unpacked, and packed.",
    rumour: "<He> has had <his> picture taken for a [visa], and combed <his> eyebrows for it.",
  },
  Story {
    count: :unborrowed_cash,
    purpose: "for the bail",
    cues: ["bail"],
    hint: "Some of what I have has to stay where it is. Do you know how [bail] works?",
    reason: """
      My nephew borrowed a minister's car, briefly. I've sworn to hold <amount> ready for the judge,
      <period>, and sworn that it's my own. If I had it only by a loan of yours, we'd be sharing a cell.
      """,
    outcome: """
      The bail was never called for. <name>'s nephew got off with a lecture, and is now the minister's
      chauffeur.
      """,
    rumour: "I saw <him> on the steps of the police station, with a shawl held up, asking about [bail].",
  },
  Story {
    count: :unborrowed_cash,
    purpose: "for the licence",
    cues: ["licence", "license"],
    hint: "Don't think that a loan would loosen my fist. There's a [licence] at stake.",
    reason: """
      I want to open a bookshop. I haven't told a soul, since they'd only be kind about it. The inspector
      can look in my cash box on any day <period>, and has to find <amount> there that I owe to nobody.
      """,
    outcome: """
      The licence is framed and on the wall. <name>'s bookshop has had a customer, who came in out of
      the rain.
      """,
    rumour: "<He> was in the queue for a trading [licence], and told me that it was the queue for the bus.",
  },
]

// <amount> may be the word "nothing" here.
const limits: List<Story> = [
  Story {
    count: :gain,
    purpose: "with the barber listening",
    cues: ["barber"],
    hint: "Whatever figure we end on, the [barber] will have it by noon.",
    reason: """
      And by evening so will everyone with a head. That man knows the market price of everything. What I
      can drop against it, and keep my name, is <amount>. Any more, and I'm a story that goes with a shave.
      """,
    outcome: "The barber tried the story of <name>'s bargain on a few customers, but it had no ending.",
  },
  Story {
    count: :gain,
    purpose: "with the ledger to face",
    cues: ["ledger"],
    hint: "I named a figure with room in it. But there's no room in the [ledger].",
    reason: """
      My father kept it, and my father's father, and I enter everything at the market's price. I've
      worked out what I can afford to write in red this year, and it's <amount>. Favours don't go in it.
      """,
    outcome: "The ledger balanced, and <name> ruled the page off with some ceremony.",
  },
  Story {
    count: :gain,
    purpose: "with the radio giving out prices",
    cues: ["radio"],
    hint: "In the old days you could be robbed in private. Now there's the [radio].",
    reason: """
      They read out the livestock prices every evening, and my whole household turns round and looks
      at me. The most that I can be down, in animals and money together, and still bear that look, is
      <amount>. Past that, I eat outside.
      """,
    outcome: "When the radio gives the prices, <name> turns it up.",
  },
  Story {
    count: :gain,
    purpose: "with a rival waiting to laugh",
    cues: ["rival"],
    hint: "I'd be easier to deal with if I didn't have a [rival]. Don't look round.",
    reason: """
      By the pillar, pretending to eat a banana. We were at school together. At market prices I can
      lose <amount>, and pass it off. Any more, and I'll be sent a note of sympathy.
      """,
    outcome: "<name>'s rival has had to fall back on remarks about <his> shoes.",
  },
  Story {
    count: :gain,
    purpose: "with a wager riding on it",
    cues: ["wager", "bet"],
    hint: "It isn't greed, you know. It's more in the nature of a [wager].",
    reason: """
      My cousin says that I couldn't get through a morning here without being skinned. We've agreed on
      what I'm allowed to lose, by the market's reckoning, and it's <amount>. The loser carries the
      winner's slippers for a year.
      """,
    outcome: "<name> won the wager, and has been finding reasons to go barefoot.",
  },
  Story {
    count: :gain,
    purpose: "after a lean year",
    cues: ["locusts", "locust"],
    hint: "Last year I could have been handsome about it. Then we had the [locusts].",
    reason: """
      They ate the crop, and the thatch, and a shirt that I was fond of. I'll give fair value and take
      it, in coin or on the hoof. But what I have left over for being generous is <amount>.
      """,
    outcome: "The locusts went to Yemen this year, and <name> has a new shirt.",
  },
]
