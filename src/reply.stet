// A trader's reasons for accepting or refusing an offer.
import ./bargain { Bargain }
import ./deal { Deal, Side }
import ./means { Means }
import ./needs { Need, Shortfall, is_met, level, shortfall }
import ./page { Page }
import ./tale { Concern, Tale, Trader }
import ./talk { Grasp, Rapport }
import ./wording { amount, dollars, on_day }

fn approval(concern: Concern) -> Text {
  match concern.need.count {
    :milk => "There's milk enough {concern.purpose}."
    :loads => "There's carriage enough {concern.purpose}."
    :she_camels => "I'd own what I must {concern.purpose}."
    :vouched_camels => "I'd have a guarantee {concern.purpose}."
    :cash => "The money is there in time {concern.purpose}."
    :sure_cash => "The money is safe {concern.purpose}."
    :unborrowed_cash => "I'd have enough of my own {concern.purpose}."
    :gain => "The price is one that I can live with."
  }
}

fn objection(concern: Concern, short: Shortfall) -> Text {
  need = concern.need
  if need.count == :gain {
    return "I come out {dollars(-short.level)} behind, and I can't lose more than "
      + "{dollars(-need.at_least)}, {concern.purpose}."
  }

  if need.count == :cash and short.day > need.first {
    return "Once I've put down {dollars(need.at_least)} {concern.purpose}, I'm "
      + "{dollars(need.at_least - short.level)} short {on_day(short.day)}."
  }

  "I'd have {amount(need.count, short.level)} {on_day(short.day)}, and I need "
    + "{amount(need.count, need.at_least)} {concern.purpose}."
}

// What a trader has to say about an offer. Each Size is a position among their concerns.
data Reasons {
  approved: List<Size> = [],
  objections: List<(Size, Shortfall)> = [],
  hinted: Size? = none,
}

// Says whether the need really is unmet on that day, with just that much.
spec fn falls_short(means: Means, deal: Deal, side: Side, need: Need, short: Shortfall) -> Bool {
  need.first <= short.day <= need.last
    and short.level == level(means, deal, side, need.count, short.day)
    and short.level < need.at_least
}

// Says whether the concern at this position is spelled out, if it's known. If it isn't, the hint
// has to be about it or an earlier one.
spec fn Reasons.cover(self, index: Int, grasp: Grasp) -> Bool {
  if grasp == :known {
    any objection in @objections { objection.0 == index }
  } else {
    @hinted is some(first) and first <= index
  }
}

// A trader speaks plainly of the needs that the broker knows, and hints at one other that's unmet.
fn reasons_for(tale: Tale, deal: Deal, side: Side, grasp: [Grasp]) -> Reasons {
  spec concerns = tale.trader(side).concerns

  // Rule 5: every reason is true, and no need is spelled out before it has been uncovered.
  claim every index in result.approved {
    grasp[index] == :known and is_met(tale.means, deal, side, concerns[index].need)
  }

  claim every (index, short) in result.objections {
    index < concerns.size
      and grasp[index] == :known
      and falls_short(tale.means, deal, side, concerns[index].need, short)
  }

  claim if result.hinted is some(index) {
    grasp[index] != :known and not is_met(tale.means, deal, side, concerns[index].need)
  }

  // No unmet need is passed over.
  claim every index, concern in concerns {
    is_met(tale.means, deal, side, concern.need) or result.cover(index, grasp[index])
  }

  var reasons = Reasons {}
  for index, concern in tale.trader(side).concerns {
    invariant if reasons.hinted is some(first) { first < index }

    // No unmet need so far has been passed over.
    invariant every done in 0..index {
      is_met(tale.means, deal, side, concerns[done].need) or reasons.cover(done, grasp[done])
    }

    is_known = grasp[index] == :known
    match shortfall(tale.means, deal, side, concern.need) {
      some(short) if is_known => reasons.objections.push((index, short))
      some(_) => if reasons.hinted is none { reasons.hinted = index }
      none => if is_known { reasons.approved.push(index) }
    }
  }

  reasons
}

fn accept(trader: Trader, reasons: Reasons, edit page: Page) {
  approvals = reasons.approved.map(index => approval(trader.concerns[index]))
  page.speak(trader.name, (approvals + [trader.assent]).join(" "))
  page.tell("({trader.name} accepts these terms.)")
}

fn refuse(trader: Trader, reasons: Reasons, edit rapport: Rapport, edit page: Page) {
  var sentences = reasons.approved.map(index => approval(trader.concerns[index]))
  if not sentences.is_empty() { sentences.push("But no.") }
  for (index, short) in reasons.objections {
    sentences.push(objection(trader.concerns[index], short))
  }

  if reasons.objections.is_empty() { sentences.push("It won't do.") }
  page.speak(trader.name, sentences.join(" "))
  if reasons.hinted is some(index) {
    page.tell("Something hasn't been said. You wait.")
    rapport.drop_hint(trader, index, edit page)
  }

  page.tell("({trader.name} refuses these terms.)")
}

// Reads the slate to a trader, who answers with their reasons.
pub fn hear_offer(
  tale: Tale,
  side: Side,
  edit bargain: Bargain,
  edit rapport: Rapport,
  edit page: Page,
) {
  proved require bargain.facts == tale.facts()

  // Rule 5: there's one answer, which is a yes only if all of this trader's needs are met, and a no
  // only with a true reason.
  claim accept.calls.size + refuse.calls.size == 1
  claim before accept(trader, _, _) {
    trader == tale.trader(side) and every concern in trader.concerns {
      is_met(tale.means, old bargain.slate, side, concern.need)
    }
  }

  claim before refuse(trader, reasons, _, _) {
    trader == tale.trader(side)
      and reasons == reasons_for(tale, old bargain.slate, side, old rapport.grasp)
      and (reasons.objections.size > 0 or reasons.hinted is not none)
  }

  // The answer that's spoken is the one that counts toward closing the deal.
  claim bargain.has_accepted(side) == accept called

  if bargain.slate.seller.lots.all(lot => lot.sale.count == 0 and lot.loan.count == 0) {
    page.tell("(None of {tale.seller.name}'s animals is on the slate.)")
  }

  reasons = reasons_for(tale, bargain.slate, side, rapport.grasp)
  if bargain.offer(side) {
    accept(tale.trader(side), reasons, edit page)
  } else {
    refuse(tale.trader(side), reasons, edit rapport, edit page)
  }
}
