// Plays one tale, a line at a time.
import ./bargain { Bargain }
import ./deal { Deal, Side, is_tidy }
import ./fortune { Fortune }
import ./intent { Utterance, utterance_of }
import ./means { is_backed }
import ./page { Page }
import ./reading/address { Address }
import ./reply
import ./season
import ./slate
import ./tale { Tale }
import ./talk { Talk }
import ./terms
import ./wording

pub type Game {
  pub readonly tale: Tale,
  fortune: Fortune,
  talk: Talk,
  pub readonly bargain: Bargain,
  pub readonly table: Side = :seller,  // Whose table the broker is sitting at.
  pub readonly is_over: Bool = false,
}
  // Rule 1: offers are judged by the tale's own needs, whatever is said.
  claim @bargain.facts == @tale.facts()
  claim every method { @tale == old @tale }
  // Rule 4: there's nothing in the terms that isn't read out with them.
  claim is_tidy(@bargain.slate)

pub fn Game.start(take tale: Tale, fortune: Fortune, edit page: Page) -> Game {
  page.tell(tale.title.upper_ascii())
  page.tell(tale.opening)
  for side in Side.all {
    trader = tale.trader(side)
    page.tell("The {side.name} is {trader.name}, {trader.look}.")
    page.speak(trader.name, trader.demand)
  }

  page.tell("""
    You seat them at opposite ends of the tea shop, and sit down with {tale.seller.name}. You might
    pour some tea, and ask why. (Type help to see what you can say.)
    """)
  Game { talk: Talk.new(tale), bargain: Bargain.new(tale.facts()), tale, fortune }
}

// Returns the name of the trader whom the broker is sitting with.
pub fn Game.companion(self) -> Str { @tale.trader(@table).name }

pub fn Game.play(edit self, line: [Text], edit page: Page) {
  // Rule 4: the deal that's played out is the one that both accepted.
  claim before season.tell(deal: closed) { last Bargain.agreement returned some(closed) }

  // The slate never changes without being read back.
  claim @bargain.slate == old @bargain.slate or slate.show(deal: @bargain.slate) called

  // A morning's solution is never spelled out while it could still be used.
  claim if slate.as_typed called { @is_over }

  match line {
    [] => {}
    ["help"] => help(@tale, edit page)
    ["notes"] => @show_notes(edit page)
    ["hint"] => page.tell(@hint())
    ["prices"] => slate.show_prices(@tale, edit page)
    ["slate"] => slate.show(@tale, @bargain.slate, edit page)
    ["clear"] => _ = @write(Deal {}, edit page)
    ["shake"] | ["shake", "hands"] | ["shake", "on", "it"] => @shake(edit page)
    ["leave"] | ["give", "up"] => @leave(edit page)
    else => @say(utterance_of(@tale, @bargain.slate, @table, line), edit page)
  }
}

fn Game.say(edit self, utterance: Utterance, edit page: Page) {
  if utterance.listener is some(side) and (side != @table or utterance.intent is :sit) {
    @sit_with(side, edit page)
  }

  match utterance.intent {
    :sit => {}
    :write(words) => _ = @amend(words, edit page)
    :offer(new_terms, address) => @offer(new_terms, address, edit page)
    :pour => @talk.pour(@tale, @table, edit page)
    :news => page.speak(@companion(), @fortune.omen())
    :ask(question) => @ask(question, edit page)
  }
}

fn Game.ask(edit self, question: [Text], edit page: Page) {
  if not @talk.ask(@tale, @table, question, edit page) {
    page.tell("""
      {@companion()} doesn't follow you. Try asking about the price, family, money, milk, the herd,
      the road, time, trust or the news, or type help.
      """)
  }
}

// Returns false, and leaves the slate alone, if anyone would be promising more than they have.
fn Game.write(edit self, deal: Deal, edit page: Page) -> Bool {
  proved require is_tidy(deal)

  // Rules 3 and 7: the slate takes the whole deal if it can be kept, or else is left as it was.
  claim result == is_backed(@tale.means, deal)
  claim @bargain.slate == if result { deal } else { old @bargain.slate }

  @bargain.write(deal) catch overreach {
    page.tell("{slate.excuse(@tale, deal, overreach)} You leave the slate as it was.")
    return false
  }

  slate.show(@tale, @bargain.slate, edit page)
  true
}

fn Game.amend(edit self, line: [Text], edit page: Page, address: Address? = none) -> Bool {
  claim result or @bargain.slate == old @bargain.slate

  // Rule 7: the deal that the line was read as is the one that's written, if it can be kept.
  claim after terms.amend(_, _, _, _) returned _ { Game.write called }
  claim before Game.write(deal: written) { last terms.amend returned written }

  deal = terms.amend(@tale, @bargain.slate, line, address) catch muddle {
    page.tell("{muddle.message} You leave the slate as it was.")
    return false
  }

  @write(deal, edit page)
}

// Writes any new terms on the slate, and reads it to the trader that it's offered to, or else to
// the one beside the broker.
fn Game.offer(edit self, new_terms: [Text], address: Address?, edit page: Page) {
  if address is some(:offered(side)) and side != @table { @sit_with(side, edit page) }
  if not new_terms.is_empty() and not @amend(new_terms, edit page, address) { return }
  if @bargain.slate == Deal {} {
    page.tell("There's nothing to offer yet. Write some terms first, or type help for examples.")
    return
  }

  reply.hear_offer(@tale, @table, edit @bargain, edit @talk.rapport(@table), edit page)
  if @bargain.agreement() is not none {
    page.tell("Both have accepted. Type shake to close the deal, or keep working on it.")
  }
}

fn Game.shake(edit self, edit page: Page) {
  deal = @bargain.agreement() else {
    waiting = Side.all.filter(side => not @bargain.has_accepted(side))
    names = wording.listed(waiting.map(side => @tale.trader(side).name))
    page.tell("Not yet. {names} must first hear these very terms, and accept them.")
    return
  }

  page.tell("""
    You bring {@tale.seller.name} and {@tale.buyer.name} to one table, and say the terms aloud. Under
    a shawl, as it's always done, each presses your fingers. It's a deal.
    """)
  season.tell(@tale, @fortune, deal, @talk, edit page)
  @is_over = true
}

fn Game.leave(edit self, edit page: Page) {
  page.tell("You pay for the tea, and tell them both that it can't be done.")
  season.tell_without_deal(@tale, @fortune, edit page)
  if @tale.shows_solution {
    page.tell("You might have written:")
    page.unbroken(slate.as_typed(@tale, @tale.solution))
  }

  @is_over = true
}

fn Game.sit_with(edit self, side: Side, edit page: Page) {
  @table = side
  page.tell("You take the stool beside {@companion()}.")
}

fn Game.hint(self) -> Text {
  if @talk.rapport(@table).next_step(@tale.trader(@table)) is some(step) { return step }
  other = @tale.trader(@table.other())
  if @talk.rapport(@table.other()).next_step(other) is none { return @tale.advice }
  "You know all that {@companion()} needs. Go and sit with {other.name}."
}

fn Game.show_notes(self, edit page: Page) {
  for side in Side.all {
    (trader, rapport) = (@tale.trader(side), @talk.rapport(side))
    page.tell("{trader.name}, the {side.name}")
    page.item("says: \"{trader.demand}\"")
    if rapport.has_told_stock { page.item("has {wording.stock(@tale.means, side)}") }
    if rapport.has_told_money { page.item("has {wording.buyer_money(@tale.means)}") }
    for index, concern in trader.concerns {
      match rapport.grasp[index] {
        :unheard => {}
        :hinted => page.item("might say more about [{concern.cues[0]}]")
        :known => page.item("needs {wording.need(concern.need)}, {concern.purpose}")
      }
    }
  }
}

fn help(tale: Tale, edit page: Page) {
  page.tell("Talking")
  page.item("{tale.seller.name}, or {tale.buyer.name}: go and sit with them")
  page.item("tea: pour a glass")
  page.item("""
    Ask in your own words, or in one word, about the price, family, money, milk, the herd, the road,
    time, trust, the news or the other trader.
    """)
  page.item("Follow up a word in [brackets] by asking about it, or just ask why.")
  page.tell("Writing terms on your slate, one at a time or joined by commas")
  page.item("sell a milk camel for $500 and 2 goats")
  page.item("give 2 young camels on day 20")
  page.item("lend 3 goats, or lend a pack camel from day 5 until day 30")
  page.item("pay $300 today, or pay $300 on day 40")
  page.item("I lend $100: the buyer can spend it today, and repays you at the rains")
  page.item("I guarantee the payment: you stand behind the later payment")
  page.item("{tale.seller.name} vouches: an animal that sickens will be replaced")
  page.item("lift: a trader with a lorry drives the other home")
  page.item("pay me $20, or {tale.seller.name} pays me $20: your fee, which is paid today")
  page.item(
    "A term stays until you rewrite it or drop it, as in drop the goats. Clear wipes the slate."
  )
  page.tell("Dealing")
  page.item("offer: read the slate to the trader beside you. You can add a name, or new terms.")
  page.item("shake: close the deal, once both have accepted the same terms")
  page.item("leave: give up, and hear what became of them")
  page.tell("Also")
  page.item("slate: the terms so far")
  page.item("prices: what things are worth")
  page.item("notes: what you've learned")
  page.item("hint: what to try next")
  page.item("quit: stop playing")
}
