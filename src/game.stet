// Plays one tale, a line at a time.
import ./deal { Side }
import ./page { Page }
import ./tale { Tale }
import ./talk { Talk }
import ./wording
import ./words { is_among, mention }

pub type Game {
  tale: Tale,
  talk: Talk,
  table: Side = :seller,  // Whose table the broker is sitting at.
}

pub fn Game.start(take tale: Tale, edit page: Page) -> Game {
  page.tell(tale.title.upper_ascii())
  page.tell(tale.opening)
  for side in Side.all {
    trader = tale.trader(side)
    page.tell("The {side.name} is {trader.name}, {trader.look}.")
    page.speak(trader.name, trader.demand)
  }

  page.tell("""
    You seat them at opposite ends of the tea shop, and sit down with {tale.seller.name}. You might
    pour some tea, and ask why. (Type help to see what you can say.)
    """)
  Game { talk: Talk.new(tale), tale }
}

// Returns the name of the trader whom the broker is sitting with.
pub fn Game.companion(self) -> Str { @tale.trader(@table).name }

pub fn Game.play(edit self, line: [Text], edit page: Page) {
  match line {
    [] => {}
    ["help"] => help(@tale, edit page)
    ["notes"] => @show_notes(edit page)
    else => @converse(line, edit page)
  }
}

fn Game.converse(edit self, line: [Text], edit page: Page) {
  if addressee(@tale, line) is some((side, rest)) {
    if side != @table or rest.is_empty() { @sit_with(side, edit page) }
    if not rest.is_empty() { @say(rest, edit page) }
  } else {
    @say(line, edit page)
  }
}

// Reads an opening such as "Hodan," or "go to Hodan", and returns the words after it as well.
fn addressee(tale: Tale, line: [Text]) -> (Side, [Text])? {
  from line

  at = try line.find_where(
    word => not is_among(word, "ask talk speak sit go visit see to with the")
  )
  side = try tale.side_named(line[at])
  rest = line[at + 1..]
  (side, if rest is [",", ..] { rest[1..] } else { rest })
}

fn Game.sit_with(edit self, side: Side, edit page: Page) {
  @table = side
  page.tell("You take the stool beside {@companion()}.")
}

fn Game.say(edit self, line: [Text], edit page: Page) {
  if mention(line, "tea pour shaah") {
    @talk.pour(@tale, @table, edit page)
  } else if not @talk.ask(@tale, @table, line, edit page) {
    page.tell("""
      {@companion()} doesn't follow you. Try asking about the price, family, money, milk, the herd,
      the road, time or trust, or type help.
      """)
  }
}

fn Game.show_notes(self, edit page: Page) {
  for side in Side.all {
    (trader, rapport) = (@tale.trader(side), @talk.rapport(side))
    page.tell("{trader.name}, the {side.name}")
    page.item("says: \"{trader.demand}\"")
    if rapport.has_told_stock { page.item("has {wording.stock(@tale.means, side)}") }
    if rapport.has_told_money { page.item("has {wording.buyer_money(@tale.means)}") }
    for index, concern in trader.concerns {
      match rapport.grasp[index] {
        :unheard => {}
        :hinted => page.item("might say more about [{concern.cues[0]}]")
        :known => page.item("needs {wording.need(concern.need)}, {concern.purpose}")
      }
    }
  }
}

fn help(tale: Tale, edit page: Page) {
  page.tell("Talking")
  page.item("{tale.seller.name}, or {tale.buyer.name}: go and sit with them")
  page.item("tea: pour a glass")
  page.item("""
    Ask in your own words, or in one word, about the price, family, money, milk, the herd, the road,
    time, trust or the other trader.
    """)
  page.item("Follow up a word in [brackets] by asking about it, or just ask why.")
  page.tell("Also")
  page.item("notes: what you've learned")
  page.item("quit: stop playing")
}
