// The traders who come to the numbered mornings. A number picks them by their place in this list.
import ./person { Person }

pub const all: List<Person> = [
  Person {
    name: "Khadra",
    gender: :woman,
    look: "a retired headmistress, whose spectacles hang on a chain and miss nothing",
    demand: "Attend, please. <terms> I shan't repeat it.",
    over_tea: "You hold the pot correctly. Whoever taught you may be told that I said so.",
    assent: "Correct. You might have got there sooner, but it's correct.",
    gossip: "I don't carry tales about <name>. I merely take attendance.",
    herd: "I have <stock>. You may write that down, neatly.",
    family: """
      Grown, scattered, and all in work. They write to me, and I send it back with corrections. It's
      civil of you to ask.
      """,
    milk: "It's good for the bones and does nothing for the spelling. I have no needs in that line.",
    road: "I've walked to the same gate all my life, and I was never late. Don't fuss about me.",
    trust: "I can tell a lie from the back of a room. So far I've only heard exaggeration.",
  },
  Person {
    name: "Bashir",
    gender: :man,
    look: "a round, damp man in a football shirt, who apologizes to the bench as he sits",
    demand: "Forgive me, it's only that I've practised it. <terms> Sorry. But I do mean it.",
    over_tea: "For me? Oh, you shouldn't. I've spilled it. No, leave it, it's cooling me down.",
    assent: "Really? And nobody's cross? Then yes. Yes, please.",
    gossip: "I'm sure that <name> is very nice, and I wasn't listening on purpose.",
    herd: "I'm afraid that I have <stock>. I expect you were hoping for more.",
    family: """
      All well, thank you, how kind. My wife said that I was to be firm today. Would you tell anyone
      who asks that I was?
      """,
    milk: "Oh, please don't go to any trouble over milk. It doesn't altogether agree with me.",
    road: "I'll get home somehow. I generally follow someone who looks as if they know.",
    trust: "I trust everybody. I've been spoken to about it.",
  },
  Person {
    name: "Sagal",
    gender: :woman,
    look: "a young woman just back from Minneapolis, in spotless trainers that she keeps checking",
    demand: "Okay, so here's where I'm at. <terms> Are we good?",
    over_tea: "Oh, wow. I've been paying a fortune for this in paper cups, and it was never this.",
    assent: "Deal. Do we hug? We don't hug. Okay.",
    gossip: "So I'm not judging <name>, at all. I'm just going to put this out there.",
    herd: "Full disclosure: I have <stock>. I made a spreadsheet.",
    family: """
      They're great, thanks! Apparently I'm related to the whole street. They all laugh at my accent
      and then feed me.
      """,
    milk: "I'm good on milk. I asked for oat, my first week, and they still bring it up.",
    road: "Getting around is fine. After the ice on the freeway, I kind of love a pothole.",
    trust: "Back there I'd read the reviews. Here I guess you're the reviews.",
  },
  Person {
    name: "Hirsi",
    gender: :man,
    look: "an old sergeant with a ramrod back, who has lined up the spoons by size",
    demand: "Position as follows. <terms> No retreat is planned.",
    over_tea: "Hot. Sweet. Delivered on time. At ease, broker.",
    assent: "Acceptable. Carry on.",
    gossip: "Report on <name>. Observed personally.",
    herd: "Present strength: <stock>. Inspected at dawn.",
    family: """
      Wife: in command. Sons: at large. Granddaughter: has a new tooth. I have a photograph, if you
      insist. You do insist.
      """,
    milk: "Rations are adequate. Next.",
    road: "Route surveyed. Transport is not the difficulty.",
    trust: "Trust is for civilians. But I've seen no cause to post a guard.",
  },
  Person {
    name: "Zamzam",
    gender: :woman,
    look: "a cloth merchant in all her own colours, whose laugh sets the pigeons off",
    demand: "Come closer, my heart, it's good news. <terms> Isn't that a gift?",
    over_tea: "Look at that froth! If I weren't spoken for, I'd marry the teapot.",
    assent: "Ha! Yes! Somebody ululate, my throat's dry.",
    gossip: "<name>? My heart, I thought that you'd never ask.",
    herd: "I have <stock>, my heart, and the best ankles in Hargeisa.",
    family: """
      Enormous! Somebody's always being born or getting engaged, and I dress them all at cost. Bless
      you for asking.
      """,
    milk: "Milk! Do I look as if I go short of anything?",
    road: "I never travel, my heart. I sit still, and the town comes by.",
    trust: "I cheat a little and I'm cheated a little, and it keeps the blood moving.",
  },
  Person {
    name: "Roble",
    gender: :man,
    look: "a gaunt sorghum farmer, who watches the sky as if it owed him money",
    demand: "You won't like it. <terms> There, I said that you wouldn't.",
    over_tea: "It's good. That'll be the last of the good leaves, I expect.",
    assent: "I can't find anything wrong with it. I've looked. Very well.",
    gossip: "It'll end badly for <name>. It does for most.",
    herd: "As of this morning I have <stock>. I haven't looked since.",
    family: """
      All in perfect health, and cheerful with it. I don't know where they get it from. Still, it's
      decent of you.
      """,
    milk: "No trouble over milk. It's about the only thing.",
    road: "It's uphill going home. It was uphill coming, too. I'll manage.",
    trust: "I expect the worst of people, and they've been very reliable.",
  },
  Person {
    name: "Hibo",
    gender: :woman,
    look: "a money changer with a rubber band on each wrist, who talks as fast as she counts",
    demand: "Quick, then, and no haggling. <terms> Yes? No? Yes?",
    over_tea: "Too hot, no time, give it here. Oh. Oh, that's nice. I may even sit back.",
    assent: "Adds up. Adds up again. Done, done, next.",
    gossip: "<name>, yes. Everything passes my table, and this is free.",
    herd: "Holdings, <stock>, no hidden fees, what else?",
    family: """
      Husband slow, children quick, mother immortal. Nobody asks me that, they only ask the rate.
      Thank you.
      """,
    milk: "Milk, no. It goes off faster than the shilling.",
    road: "Table to house, house to table, nothing to carry but a bag.",
    trust: "I hold every note up to the light, and people too. You'll pass.",
  },
  Person {
    name: "Elmi",
    gender: :man,
    look: "a ship's cook come ashore at last, who still sits as though the floor might tilt",
    demand: "I'll tell you what I told the harbourmaster at Aden. <terms> And I got my way there.",
    over_tea: "I've drunk it in Cardiff and I've drunk it in Bombay, and they were only guessing.",
    assent: "That'll float. Cast off, before the wind changes.",
    gossip: "I've sailed with people like <name>. There's always something in the hold.",
    herd: "The manifest says <stock>. No contraband, these days.",
    family: """
      They got on very well while I was at sea, and they're being brave about having me back. I do
      the onions.
      """,
    milk: "I lived on the powdered kind for so long that I've come to prefer the lumps.",
    road: "Any road's a good road that stays where you left it. I've no cargo to worry you with.",
    trust: "Ashore, if somebody robs you, at least you can walk away. I'm easy.",
  },
  Person {
    name: "Ubah",
    gender: :woman,
    look: "a mat weaver with a very small voice, whose hands go on plaiting whatever is said",
    demand: "I'll say it softly, so that we needn't quarrel. <terms> I won't be moving.",
    over_tea: "Thank you. People forget that I'm here, and I hear a great deal, but I get no tea.",
    assent: "Yes. Pull on it anywhere, and it holds.",
    gossip: "<name> didn't notice me. People don't.",
    herd: "I have <stock>. I don't like to have more than I can look after.",
    family: "They're all very loud, and I love them. I come to the market for the quiet.",
    milk: "We have enough. Enough is a good amount.",
    road: "I go by the dry riverbed, where the reeds are. There's nothing heavy to take.",
    trust: "I look at the back of a thing, where the ends are tucked in. I've seen no loose ends here.",
  },
  Person {
    name: "Liban",
    gender: :man,
    look: "a seller of telephones with a very sharp haircut, who has already given you his card",
    demand: "Boss, this is a limited offer. <terms> Tell your friends.",
    over_tea: "Boss, this is a premium product. Have you thought about branches?",
    assent: "That's what I call a partnership. Hold still, I want a picture of us.",
    gossip: "I've done some market research on <name>, boss.",
    herd: "The portfolio stands at <stock>. We're in a growth phase.",
    family: """
      My mother thinks that I work in a bank. I go home every night and eat what I'm given. Don't put
      that on the card.
      """,
    milk: "I'm not in the dairy space, boss.",
    road: "Logistics are handled. I know a man who knows a man.",
    trust: "Trust is my whole brand, boss. It's on the card, under the eagle.",
  },
  Person {
    name: "Deeqa",
    gender: :woman,
    look: "a midwife with her sleeves pinned back, who has been up all night and is perfectly calm",
    demand: "Now, breathe out, and listen to me. <terms> There. That's the worst over.",
    over_tea: "It's usually gone cold by the time I get to it. So this is what it's like.",
    assent: "There it is, with all its fingers and toes. Well done, everybody.",
    gossip: "<name> is carrying something, and it's overdue. I can always tell.",
    herd: "I have <stock>, dear. People pay me in all sorts of ways.",
    family: """
      Mine are asleep, I hope. I've brought so many into this town that I lose track of which are
      mine. You were a breech, I think.
      """,
    milk: "I talk about milk all night, dear. I don't need any for myself.",
    road: "I know every lane in the dark. It's only by day that I get lost.",
    trust: "I've seen everyone at their worst, and most of them were all right.",
  },
  Person {
    name: "Yusuf",
    gender: :man,
    look: "a former court clerk with an umbrella, who has never been known to say a thing briefly",
    demand: "Without prejudice, and for the avoidance of doubt: <terms> Let that be minuted.",
    over_tea: "I acknowledge receipt of the tea, and find it, in all material respects, delicious.",
    assent: "Having heard the parties, and there being no objection, least of all from me: yes.",
    gossip: "What follows concerning <name> is hearsay, and I've been longing to tell someone.",
    herd: "The schedule of assets shows <stock>, not counting the umbrella.",
    family: """
      I have a wife, hereinafter my better judgment, and sundry issue. The court notes your courtesy.
      """,
    milk: "On the question of milk I make no submission.",
    road: "I reside within the jurisdiction, and can be got home by the ordinary means.",
    trust: "I presume everyone innocent. It has been a lifelong disappointment, but I persist.",
  },
]
