// Why a trader needs milk, carriage or camels.
import ./story { Story }

pub const all: List<Story> = milk + carriage + she_camels + vouched_camels

const milk: List<Story> = [
  Story {
    count: :milk,
    ends_early: true,
    purpose: "for the diggers",
    cues: ["diggers", "digger"],
    hint: "I could go without milk. But try saying that down a hole, to the [diggers].",
    reason: """
      I told the village that I knew where the water was. They're a long way down now, and it's still
      dust. They'll go on as long as they get their milk: <amount> a day, <period>. They don't ask
      what it came out of.
      """,
    outcome: """
      The diggers struck water on their very last afternoon. <name> says that <he> never doubted it,
      and was seen to sit down rather suddenly.
      """,
    rumour: "Some [diggers] came asking for <him>, grey with dust, and <he> hid behind a post.",
    regret: "The diggers climbed out and went home. The hole has been named after <name>.",
  },
  Story {
    count: :milk,
    ends_early: true,
    purpose: "for the measles ward",
    cues: ["ward", "measles"],
    hint: "I don't want milk for my own table. Have you ever been inside the measles [ward]?",
    reason: """
      I was in it as a child, and somebody sent milk, and I never learned who. So now I send it, and
      they don't know who. It takes <amount> a day, <period>, when the relief comes. Any kind will do.
      """,
    outcome: """
      The measles ward is empty, and has been whitewashed. The nurses have a theory about who sent
      the milk, and it isn't <name>.
      """,
    rumour: "I've seen <him> at the back door of the measles [ward], before it's light.",
    regret: "The measles ward made do with sugar water. <name> goes round by another street now.",
  },
  Story {
    count: :milk,
    ends_early: true,
    purpose: "for the mourners",
    cues: ["mourners", "mourner"],
    hint: "Ordinarily a cupful would do me. But ordinarily I haven't got the [mourners].",
    reason: """
      A cousin died, whom nobody liked, and they've come from as far as Jigjiga to be sure. They drink
      <amount> a day, <period>, and after that even they will have to go. God forgive me, I've been
      marking it off on the wall.
      """,
    outcome: """
      The mourners left at last, noticeably stouter. They say that <name> keeps the best house of
      grief in the district, and they hope to come again.
      """,
    rumour: "<His> house is full of [mourners], and <he> looks the most bereaved when they eat.",
    regret: "<name> gave the mourners black tea, and it will be mentioned at <his> own funeral.",
  },
  Story {
    count: :milk,
    purpose: "for the stall",
    cues: ["stall"],
    hint: "It isn't a question of what I drink. There's a [stall] by the bus stand.",
    reason: """
      It's my sister's, and it's all that's left of a bad marriage. I said that I had a cheap supplier.
      I'm the supplier. It needs <amount> a day, <period>, and once the sugar's in, nobody can tell
      what animal it's from.
      """,
    outcome: """
      The stall by the bus stand has a second bench now. <name>'s sister would like to thank the
      supplier, who is always away.
      """,
    rumour: "<He> walks past a certain [stall] every day, counting the customers, and never stops.",
    regret: "The stall by the bus stand has closed, and <name>'s sister is taking in washing.",
  },
  Story {
    count: :milk,
    purpose: "for the nieces",
    cues: ["nieces", "niece"],
    hint: "I never used to think about milk. That was before the [nieces].",
    reason: """
      My brother went north to find a boat, and there's been no word. The girls think that the
      messages are from their father. I write them. What I can't make up is <amount> a day, <period>,
      of whatever will stand still to be milked.
      """,
    outcome: """
      The nieces have outgrown their sandals. In the first week of the rains a message came from
      Palermo, and <name> hadn't written it.
      """,
    rumour: "<He> was pricing little dresses, for some [nieces], and <he> had to go and look at a wall.",
    regret: "The nieces have been shared out among the relatives. <name> still writes to them all.",
  },
  Story {
    count: :milk,
    purpose: "for the lodgers",
    cues: ["lodgers", "lodger"],
    hint: "Somebody once told me that there was easy money in [lodgers].",
    reason: """
      Students from the country, and I promised their mothers fresh milk. I took the whole term's rent,
      and I've spent it. So it's <amount> a day, <period>, or I face the mothers. The boys would drink
      it from anything.
      """,
    outcome: """
      The lodgers all passed, even the tall boy. Their mothers have sent <name> a jar of ghee, and
      some younger brothers.
      """,
    rumour: "<He> has taken in [lodgers], and I hear that <he> waters the soup and weeps about it.",
    regret: "The lodgers wrote home, and their mothers came in a body. <name> is repaying the rent.",
  },
]

const carriage: List<Story> = [
  Story {
    count: :loads,
    ends_early: true,
    purpose: "for the roof",
    cues: ["roof"],
    hint: "I can't just stroll out of here with my hands behind me. I've got a [roof] to move.",
    reason: """
      Iron sheets, for the village mosque. Everybody gave, and I was so pleased with the price that I
      spent the carriage money on more sheets. It comes to <amount>, <period> at a walking pace. I
      don't care what carries it.
      """,
    outcome: """
      The roof is on, and when the rain came nobody could hear the sermon. <name> has been thanked
      for this by several people.
      """,
    rumour: "There's a whole [roof] stacked behind the latrines, and <he> keeps going to look at it.",
    regret: "The roof is still behind the market, rusting. <name>'s village prays in the wet.",
  },
  Story {
    count: :loads,
    ends_early: true,
    purpose: "for the trunks",
    cues: ["trunks", "trunk"],
    hint: "Getting myself out of town is nothing. It's the [trunks].",
    reason: """
      My old teacher left me a lifetime of notebooks, and I swore to take them to the village. That
      was last spring, and the mice have reached the love songs. I make it <amount>, <period> on
      foot, though I'd not say no to anything quicker.
      """,
    outcome: """
      The trunks reached the village, where the children are copying out the notebooks. <name> has
      found <his> own name in them, with a remark.
      """,
    rumour: "<He> pays the watchman to sleep on some [trunks], and won't say what's in them.",
    regret: "The trunks stayed in town, and the mice have finished them. <name> remembers some of it.",
  },
  Story {
    count: :loads,
    ends_early: true,
    purpose: "for the seedlings",
    cues: ["seedlings", "seedling"],
    hint: "Every hour that I sit here, I can hear the [seedlings] wilting.",
    reason: """
      Mangoes. Everyone says that they won't grow on our land, so I've told nobody, and I mean to
      have them in before I'm laughed at. I need carriage for <amount>, <period> if it's walked. Legs
      or wheels, it's all the same to a mango.
      """,
    outcome: """
      Most of the seedlings have taken. They won't fruit for years, but <name> has already decided
      who isn't getting any.
      """,
    rumour: "I caught <him> giving <his> drinking water to some [seedlings], and talking to them.",
    regret: "The seedlings died in their tins, behind the market. <name> has gone off mangoes.",
  },
  Story {
    count: :loads,
    purpose: "for the salt",
    cues: ["salt"],
    hint: "There's heavy work ahead of me, and no getting out of it. I've signed for [salt].",
    reason: """
      I put my thumb to a paper without having it read over. It says that I bring the salt up from the
      pans, <amount> at a time, <period>, over a crust that won't bear a wheel. If I miss a day, they
      have my house.
      """,
    outcome: """
      The salt came up from the pans all season, and <name> still has <his> house. <He> reads
      everything now, even the backs of matchboxes.
      """,
    rumour: "A [salt] merchant wished <him> good morning, and <he> turned the colour of the goods.",
    regret: "The salt stayed at the pans, and the merchant is living in <name>'s front room.",
  },
  Story {
    count: :loads,
    purpose: "for the jerrycans",
    cues: ["jerrycans", "jerrycan"],
    hint: "There's carrying to be done where I come from. Somebody has to think of the [jerrycans].",
    reason: """
      There's a hamlet above ours with only old people left in it. My family drove theirs off the good
      spring, long ago, and nobody speaks of it. So I mean to take their water up, by a path
      too steep for wheels: <amount> a day, <period>.
      """,
    outcome: """
      The jerrycans went up the hill all season. The oldest man there has told <name> that it was
      never a very good spring.
      """,
    rumour: "<He> has been buying [jerrycans], far more than any household could want.",
    regret: "The jerrycans stayed empty, and the old people have left their hill. <name> can see it from bed.",
  },
  Story {
    count: :loads,
    purpose: "for the hives",
    cues: ["hives", "hive", "bees"],
    hint: "Some things can't stay in the same place for long. Have you ever kept [hives]?",
    reason: """
      I put all that I had into bees, and I'm terrified of them. They have to follow the acacia blossom,
      where there's no road. That's <amount>, <period>, on something that doesn't mind being stung.
      """,
    outcome: """
      The hives followed the blossom to the end, and the honey is nearly black. <name> can now stand
      quite close to them.
      """,
    rumour: "Look at the lumps on <his> neck. That's [hives], the kind with wings, and <he> denies it.",
    regret: "The hives stood still, and the bees left without them. <name> is ruined, and a little relieved.",
  },
]

const she_camels: List<Story> = [
  Story {
    count: :she_camels,
    purpose: "for the grazing",
    cues: ["grazing"],
    hint: "It's less the animals than what goes with them. They're sharing out the [grazing].",
    reason: """
      My family has had the valley since before there were maps, and I'm the fool who let the herd run
      down. To keep our share I must own <amount> <day>, when the elders count, and from then on. In
      milk or not, but nothing borrowed.
      """,
    outcome: """
      The elders counted, and counted again, and the grazing stays in <name>'s family. The valley is
      green to the knee.
      """,
    rumour: "<He> has been asking, ever so casually, what happens to [grazing] that isn't used.",
    regret: "The elders counted, and gave <name>'s grazing to a man who owns a petrol station.",
  },
  Story {
    count: :she_camels,
    purpose: "for the vow",
    cues: ["vow"],
    hint: "It isn't altogether up to me what I keep. There was a [vow].",
    reason: """
      I was in the riverbed when the flood came down, and I said some things from the top of a tree. I
      said that I'd own <amount>, and give all that they ever bore to the poor. The year is up <day>.
      Young will do, but a borrowed animal won't.
      """,
    outcome: """
      <name> has kept <his> vow. When the riverbed ran again <he> went down to look at the tree, and
      nodded to it.
      """,
    rumour: "<He> asked the sheikh whether a [vow] counts if it's made while screaming.",
    regret: "<name>'s vow fell due, and wasn't kept. <He> goes a long way round to avoid the riverbed.",
  },
  Story {
    count: :she_camels,
    purpose: "on account of the poem",
    cues: ["poem"],
    hint: "I was content with what I had. And then somebody made a [poem].",
    reason: """
      It says that my family's pen is so empty that the wind goes there to be alone. It scans, too.
      The poet is coming to dinner <day>, and from then on I mean to own <amount>. Young will do, but
      not borrowed. Poets check.
      """,
    outcome: """
      The poet came to dinner, and was shown the pen before the food. The poem has a new last verse,
      which <name> recites to strangers.
      """,
    rumour: "The porters were humming a [poem] as <he> went by, and <his> ears went dark.",
    regret: "The poem about <name>'s pen has been set to music, and is doing well in Djibouti.",
  },
]

const vouched_camels: List<Story> = [
  Story {
    count: :vouched_camels,
    purpose: "after the dye",
    cues: ["dye"],
    hint: "I like to see an animal in the wet before I believe in it. Don't ask me about [dye].",
    reason: """
      I once led home a glossy young beast, and it rained, and by evening I had a grandmother. My
      neighbours still say "nice colour" when they pass. So I want <amount> vouched for and mine <day>,
      with another standing by.
      """,
    outcome: "<name> stood outside through the first downpour, watching for dye. There wasn't any.",
    rumour: "<He> spat on a rag and rubbed every hide in the row. Looking for [dye], I'd say.",
  },
  Story {
    count: :vouched_camels,
    purpose: "for the cooperative",
    cues: ["cooperative"],
    hint: "I might take a seller's nod for it. The [cooperative] won't.",
    reason: """
      No member may buy unless the seller swears to replace what sickens. I wrote that rule, and I had
      my best friend expelled under it. They inspect <day>, and I need <amount> vouched for and in my
      yard by then.
      """,
    outcome: """
      The cooperative found everything in order. <name> has moved that <his> best friend be let back
      in.
      """,
    rumour: "<He> keeps taking out the rule book of some [cooperative], and groaning.",
  },
  Story {
    count: :vouched_camels,
    purpose: "because of the dream",
    cues: ["dream", "dreams"],
    hint: "I'm not a superstitious person. It was only a [dream].",
    reason: """
      Night after night I lead a beast home, and it lies down at my gate and asks for a doctor. I know
      how it sounds. But I must have <amount> vouched for and handed over <day> at the latest, or I'll
      never sleep again.
      """,
    outcome: "The dream has stopped. <name> now has a different dream, about an examination.",
    rumour: "<He> dozed off by the trough, and woke up shouting for a doctor. Some [dream], that.",
  },
]
