// Tells how a bargain worked out, a season later.
import ./deal { Animal, Deal, Side, last_day }
import ./fortune { Fortune, delay }
import ./needs { gain }
import ./page { Page }
import ./tale { Tale }
import ./talk { Talk }
import ./wording { animals, dollars, listed }

table weather(fortune: Fortune) -> Str {
  :kind       => "The rains have come, after as gentle a dry season as anyone remembers."
  :dry        => "The rains have come at last, after a season that shrank every well and udder."
  :cough      => "The rains have come, and have washed out the cough that went through the herds."
  :late_money => "The rains have come, and so, in the end, has everybody's money."
}

pub fn tell_without_deal(tale: Tale, fortune: Fortune, edit page: Page) {
  page.tell("A SEASON LATER")
  page.tell(weather(fortune))
  for side in Side.all { page.tell(tale.trader(side).without_deal) }
  page.tell("There was a deal to be made that morning. You still think about it when you pour.")
}

pub fn tell(tale: Tale, fortune: Fortune, deal: Deal, talk: Talk, edit page: Page) {
  page.tell("A SEASON LATER")
  page.tell(weather(fortune))
  var hurt = List<Text>(), missed = List<Text>()
  for side in Side.all {
    trader = tale.trader(side)
    page.tell(trader.concerns.map(concern => concern.outcome).join(" "))
    luck = fortune.luck(tale.facts(), deal, side)
    if luck != :untouched {
      page.tell(mishap(tale, fortune, deal, side, luck == :protected))
    }

    if luck == :hurt { hurt.push(trader.name) }
    for index, concern in trader.concerns {
      if talk.rapport(side).grasp[index] != :known {
        missed.push("{trader.name} needed {wording.need(concern.need)}, {concern.purpose}.")
      }
    }
  }

  page.tell(settlement(tale, deal).join(" "))
  if not missed.is_empty() { page.tell("Only now do you hear what you never found out:") }
  for need in missed { page.item(need) }
  page.tell(reputation(hurt, missed.is_empty()))
}

fn mishap(tale: Tale, fortune: Fortune, deal: Deal, side: Side, is_protected: Bool) -> Text {
  (name, other) = (tale.trader(side).name, tale.trader(side.other()).name)
  match (fortune, is_protected) {
    (:dry, true) =>
      "When the milk dropped, the litre that you'd left {name} to spare was just enough."
    (:dry, false) => """
      But the milk dropped, and your deal had left {name} none to spare. It had to be bought in
      town, by the cup, at drought prices.
      """
    (:cough, true) => """
      One camel that {name} bought caught the cough. {other} had vouched for it, and sent a sound
      one the same week, and nursed the other back to health.
      """
    (:cough, false) => """
      But a camel that {name} bought caught the cough, and nobody had vouched for it. It lived,
      after a month of sleepless nights and borrowed medicine.
      """
    (:late_money, true) => """
      {other}'s money was {delay} days late. On day {deal.due} you counted
      {dollars(deal.paid_later)} out of your own purse for {name}, and were paid back when it came.
      """
    (:late_money, false) => """
      But {other}'s money was {delay} days late, and nobody had guaranteed it. {name} came for
      {dollars(deal.paid_later)} on day {deal.due}, and had to keep coming back.
      """
    (:kind, _) => panic("a kind season touches nobody")
  }
}

// Returns a sentence for each promise that outlasted the morning, for any fee, and on who did
// better.
fn settlement(tale: Tale, deal: Deal) -> List<Text> {
  var sentences = List<Text>()
  for side in Side.all {
    (name, other) = (tale.trader(side).name, tale.trader(side.other()).name)
    pledge = deal.pledge(side)
    for animal in Animal.all {
      loan = pledge.lot(animal).loan
      if loan.count == 0 { continue }
      lent = if loan.count == 1 { "{animal.noun}" } else { animals(loan.count, animal) }
      when = if loan.last == last_day { "with the first rain" } else { "after day {loan.last}" }
      sentences.push("{other} sent back {name}'s {lent} {when}.")
    }

    if pledge.gives_lift {
      sentences.push("{name}'s lorry made the trip, with one puncture.")
    }
  }

  buyer = tale.buyer.name
  if deal.paid_later > 0 {
    sentences.push("{buyer} has paid the last {dollars(deal.paid_later)}.")
  }

  if deal.advance > 0 {
    sentences.push("Your {dollars(deal.advance)} came back, wrapped in a cloth.")
  }

  if deal.fee.amount > 0 {
    payer = tale.trader(deal.fee.payer).name
    sentences.push("{payer} paid you {dollars(deal.fee.amount)} for your trouble.")
  }

  seller_gain = gain(deal, :seller)
  winner = if seller_gain > 0 { tale.seller.name } else { buyer }
  sentences.push(
    if seller_gain == 0 {
      "The market reckons that the bargain was even, to the dollar."
    } else {
      "The market reckons that {winner} had the better of it, by {dollars(seller_gain.abs())}."
    }
  )
  sentences
}

fn reputation(hurt: [Text], has_learned_all: Bool) -> Text {
  if not hurt.is_empty() {
    "The bargain held. But it cost {listed(hurt)} more than it had to, and the news had warned of it."
  } else if has_learned_all {
    "They both send their cousins to you now. \"That one listens,\" they say, and they bring the tea."
  } else {
    "They both speak well of you. You know that some of it was luck."
  }
}
