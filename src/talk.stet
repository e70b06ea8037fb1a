// Questions over tea, and what the broker learns from them. None of this affects whether an offer
// is accepted.
import ./deal { Side }
import ./page { Page }
import ./tale { Tale, Topic, Trader }
import ./wording
import ./words { mention }

pub type Grasp = unheard | hinted | known

// What has passed between the broker and one trader.
pub type Rapport {
  pub readonly grasp: List<Grasp>,  // One for each of the trader's concerns.
  pub readonly has_tea: Bool = false,
  pub readonly has_chatted: Bool = false,
  pub readonly has_told_stock: Bool = false,
  pub readonly has_told_money: Bool = false,
  // The concern that they last hinted at, which is what a bare "why" asks about.
  open_hint: Int? = none,
}
  // What has been learned stays learned.
  claim every method { @keeps(old self) }

spec fn Rapport.keeps(self, earlier: Rapport) -> Bool {
  (if earlier.has_tea { @has_tea })
    and (if earlier.has_chatted { @has_chatted })
    and @grasp.size == earlier.grasp.size
    and every index, grasp in earlier.grasp { Int(@grasp[index]) >= Int(grasp) }
}

// Says whether a question on this concern got its hint, or its reason if that was due.
spec fn Rapport.advances(self, earlier: Rapport, index: Int) -> Bool {
  0 <= index < earlier.grasp.size
    and @grasp.size == earlier.grasp.size
    and @grasp[index] != :unheard
    and if earlier.has_tea and earlier.has_chatted and earlier.grasp[index] != :unheard {
      @grasp[index] == :known
    }
}

pub type Talk { seller: Rapport, buyer: Rapport }

pub fn Talk.new(tale: Tale) -> Talk {
  claim every side: Side {
    result.rapport(side).grasp.size == tale.trader(side).concerns.size
  }

  Talk {
    seller: Rapport { grasp: List.filled(tale.seller.concerns.size, Grasp.unheard) },
    buyer: Rapport { grasp: List.filled(tale.buyer.concerns.size, Grasp.unheard) },
  }
}

pub fn Talk.rapport(self, side: Side) -> edit Rapport {
  match side {
    :seller => @seller
    :buyer => @buyer
  }
}

table keywords(topic: Topic) -> Str {
  :milk   => "milk litres liters drink"
  :time   => "time when today day days hurry wait soon deadline timing urgent"
  :money  => "money cash dollars debt debts owe savings pay afford credit"
  :trust  => "trust past cheated worry worries worried afraid fear guarantee risk fair"
  :family => "family children child wife husband household mother father people who yourself son daughter kin"
  :road   => "road home travel journey transport lorry truck carry far live where village"
  :price  => "price terms demand demands want need needs much cheap expensive sell selling buy buying less lower high low reasons"
  :herd   => "herd animal animals camel camels goat goats livestock own have offer spare"
}

type Question = cue(Int) | topic(Topic) | gossip | others_business | greeting | why

fn find_cue(trader: Trader, words: [Text]) -> Int? {
  trader.concerns.find_where(concern => concern.cues.any(cue => words.has(cue)))
}

// The most particular subject wins, so "why do you need the money" is about money.
fn read_question(tale: Tale, side: Side, words: [Text]) -> Question? {
  other = tale.trader(side.other())
  if find_cue(tale.trader(side), words) is some(index) { return :cue(index) }
  if mention(words, "gossip other {other.name.lower_ascii()} {side.other().name}") {
    return :gossip
  }

  if Topic.all.first_where(topic => mention(words, keywords(topic))) is some(topic) {
    return :topic(topic)
  }

  if find_cue(other, words) is not none { return :others_business }
  if words is ["how", "are", "you", ..] { return :topic(:family) }
  if mention(words, "hello hi salaam salam greetings morning peace nabad thanks thank") {
    return :greeting
  }

  if mention(words, "why more on explain reason continue how") { :why } else { none }
}

// Suggests the next thing to ask one trader, or returns none if all their needs are known.
pub fn Rapport.next_step(self, trader: Trader) -> Text? {
  index = try @grasp.find_where(grasp => grasp != :known)
  concern = trader.concerns[index]
  if not @has_tea { return "Pour {trader.name} some tea." }
  subject = if concern.is_private and not @has_chatted {
    "family"
  } else if @grasp[index] == :hinted {
    concern.cues[0]
  } else {
    "{concern.topics[0].name}"
  }

  "{trader.name} has more to tell. Try the word \"{subject}\"."
}

pub fn Talk.pour(edit self, tale: Tale, side: Side, edit page: Page) {
  claim @rapport(side).has_tea

  trader = tale.trader(side)
  if @rapport(side).has_tea {
    page.tell("You top up the glass. {trader.name} nods, and waits for your question.")
    return
  }

  @rapport(side).has_tea = true
  page.tell("You pour from a height, so that it froths.")
  page.speak(trader.name, trader.over_tea)
}

// Returns false, and does nothing, if the words aren't a question that the trader can follow.
pub fn Talk.ask(edit self, tale: Tale, side: Side, words: [Text], edit page: Page) -> Bool {
  claim @seller.keeps(old @seller) and @buyer.keeps(old @buyer)
  claim if read_question(tale, side, words) == :topic(:family) { @rapport(side).has_chatted }
  claim if read_question(tale, side, words) is some(:cue(index)) {
    @rapport(side).advances((old self).rapport(side), index)
  }

  trader = tale.trader(side)
  question = read_question(tale, side, words) else return false
  match question {
    :cue(index) => @rapport(side).probe(trader, index, edit page)
    :topic(topic) => @ask_about(tale, side, topic, edit page)
    :gossip => @gossip(tale, side, edit page)
    :others_business =>
      page.speak(trader.name, "That's {tale.trader(side.other()).name}'s affair. Ask there.")
    :greeting => page.speak(trader.name, "Peace be with you, broker. Ask what you came to ask.")
    :why => if @rapport(side).open_hint is some(index) {
      @rapport(side).probe(trader, index, edit page)
    } else {
      @ask_about(tale, side, :price, edit page)
    }
  }

  true
}

fn Talk.ask_about(edit self, tale: Tale, side: Side, topic: Topic, edit page: Page) {
  trader = tale.trader(side)
  edit rapport = @rapport(side)
  if topic == :family { rapport.has_chatted = true }
  if rapport.concern_behind(trader, topic) is some(index) {
    rapport.probe(trader, index, edit page)
  } else {
    answer = trader.answers.first_where(answer => answer.0 == topic)
      else panic("every topic has a concern or an answer")
    page.speak(trader.name, answer.1)
  }

  if topic == :herd {
    rapport.has_told_stock = true
    page.tell("(Noted: {trader.name} has {wording.stock(tale.means, side)}.)")
  } else if topic == :money and side == :buyer and not rapport.has_told_money {
    rapport.has_told_money = true
    page.tell("(Noted: {trader.name} has {wording.buyer_money(tale.means)}.)")
  }
}

// A topic leads to each of its concerns in turn, and then repeats the last.
fn Rapport.concern_behind(self, trader: Trader, topic: Topic) -> Int? {
  for index, concern in trader.concerns {
    if concern.topics.has(topic) and @grasp[index] != :known { return index }
  }

  trader.concerns.find_last_where(concern => concern.topics.has(topic))
}

fn Talk.gossip(edit self, tale: Tale, side: Side, edit page: Page) {
  page.speak(tale.trader(side).name, tale.trader(side).gossip)
  for index, concern in tale.trader(side.other()).concerns {
    if concern.is_private { @rapport(side.other()).hear_hint(index) }
  }
}

fn Rapport.hear_hint(edit self, index: Int) {
  if @grasp[index] == :unheard { @grasp[index] = :hinted }
}

// Has the trader hint at a concern that the broker doesn't yet know.
pub fn Rapport.drop_hint(edit self, trader: Trader, index: Int, edit page: Page) {
  @hear_hint(index)
  @open_hint = index
  page.speak(trader.name, trader.concerns[index].hint)
}

// The first question on a concern gets its hint, and the next gets its reason.
fn Rapport.probe(edit self, trader: Trader, index: Int, edit page: Page) {
  claim @advances(old self, index)

  concern = trader.concerns[index]
  if concern.topics.has(:family) { @has_chatted = true }
  if @grasp[index] == :unheard {
    @drop_hint(trader, index, edit page)
  } else if concern.is_private and @rebuke() is some(rebuke) {
    @open_hint = index
    page.speak(trader.name, rebuke)
  } else {
    is_repeat = @grasp[index] == :known
    page.speak(
      trader.name,
      if is_repeat { "It's as I told you. Nothing has changed." } else { concern.reason },
    )
    @grasp[index] = :known
    @open_hint = none
    page.tell("(Noted: {trader.name} needs {wording.need(concern.need)}.)")
  }
}

// Returns what a trader says when it's too soon for a private question.
fn Rapport.rebuke(self) -> Text? {
  if not @has_tea {
    return "That's a thing to ask over tea, and my glass is dry."
  }

  if not @has_chatted {
    return "You haven't so much as asked after my family, and you ask me that?"
  }

  none
}

// Says whether "family", and the cue that each hint shows, are understood as they're meant.
pub fn can_be_asked(tale: Tale, side: Side) -> Bool {
  read_question(tale, side, ["family"]) == :topic(:family)
    and every index, concern in tale.trader(side).concerns {
      read_question(tale, side, [concern.cues[0]]) == :cue(index)
    }
}

// Rule 6: however the talk has gone so far, tea and three questions uncover a concern. This is
// here to be proved, and the game never calls it.
pub fn uncovers(take talk: Talk, tale: Tale, side: Side, index: Size) -> Bool {
  claim if can_be_asked(tale, side) { result }

  cue = tale.trader(side).concerns[index].cues[0]
  var page = Page()
  talk.pour(tale, side, edit page)
  _ = talk.ask(tale, side, ["family"], edit page)
  _ = talk.ask(tale, side, [cue], edit page)
  _ = talk.ask(tale, side, [cue], edit page)
  talk.rapport(side).grasp[index] == :known
}
