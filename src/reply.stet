// A trader's reasons for accepting or refusing an offer.
import ./bargain { Bargain }
import ./deal { Side }
import ./needs { Shortfall, shortfall }
import ./page { Page }
import ./tale { Concern, Tale }
import ./talk { Rapport }
import ./wording { amount, dollars, on_day }

fn approval(concern: Concern) -> Text {
  match concern.need.count {
    :milk => "There's milk enough {concern.purpose}."
    :loads => "There's carriage enough {concern.purpose}."
    :she_camels => "I'd own what I must {concern.purpose}."
    :vouched_camels => "I'd have a guarantee {concern.purpose}."
    :cash => "The money is there in time {concern.purpose}."
    :sure_cash => "The money is safe {concern.purpose}."
    :gain => "The price is one that I can live with."
  }
}

fn objection(concern: Concern, short: Shortfall) -> Text {
  need = concern.need
  if need.count == :gain {
    return "I come out {dollars(-short.level)} behind, and I can't lose more than "
      + "{dollars(-need.at_least)}, {concern.purpose}."
  }

  if need.count == :cash and short.day > need.first {
    return "Once I've put down {dollars(need.at_least)} {concern.purpose}, I'm "
      + "{dollars(need.at_least - short.level)} short {on_day(short.day)}."
  }

  "I'd have {amount(need.count, short.level)} {on_day(short.day)}, and I need "
    + "{amount(need.count, need.at_least)} {concern.purpose}."
}

// Reads the slate to a trader. They speak plainly of the needs that the broker knows, and hint at
// one other that's unmet.
pub fn hear_offer(
  tale: Tale,
  side: Side,
  edit bargain: Bargain,
  edit rapport: Rapport,
  edit page: Page,
) {
  if bargain.slate.seller.lots.all(lot => lot.sale.count == 0 and lot.loan.count == 0) {
    page.tell("(None of {tale.seller.name}'s animals is on the slate.)")
  }

  trader = tale.trader(side)
  is_accepted = bargain.offer(side)
  var approvals = List<Text>(), objections = List<Text>(), unspoken = List<Int>()
  for index, concern in trader.concerns {
    is_known = rapport.grasp[index] == :known
    match shortfall(tale.means, bargain.slate, side, concern.need) {
      some(short) if is_known => objections.push(objection(concern, short))
      some(_) => unspoken.push(index)
      none => if is_known { approvals.push(approval(concern)) }
    }
  }

  if is_accepted {
    page.speak(trader.name, (approvals + [trader.assent]).join(" "))
    page.tell("({trader.name} accepts these terms.)")
    return
  }

  if objections.is_empty() { objections.push("It won't do.") }
  if not approvals.is_empty() { approvals.push("But no.") }
  page.speak(trader.name, (approvals + objections).join(" "))
  if unspoken.first() is some(index) {
    page.tell("Something hasn't been said. You wait.")
    rapport.drop_hint(trader, index, edit page)
  }

  page.tell("({trader.name} refuses these terms.)")
}
