// What every tale has to get right, which is mostly rule 6.
import ./tale { Topic }

test "each tale has a deal that can be kept, suits both and hurts neither in any season" {
  tale = all[each(0..all.size)]
  facts = tale.facts()
  expect facts.means.overreach(tale.solution) is none
  side = each(Side.all)
  expect facts.suits(side, tale.solution)
  expect tale.fortunes.all(fortune => fortune.luck(facts, tale.solution, side) != :hurt)
}

test "each trader would accept their own stated terms, and the other wouldn't" {
  (tale, side) = (all[each(0..all.size)], each(Side.all))
  expect tale.facts().suits(side, tale.trader(side).stated_terms)
  expect not tale.facts().suits(side.other(), tale.trader(side).stated_terms)
}

test "the seller asks for more than the buyer offers" {
  tale = all[each(0..all.size)]
  expect tale.seller.stated_terms.paid_by(0) > tale.buyer.stated_terms.paid_by(90)
}

test "haggling over the price and the day settles no tale" {
  tale = all[each(0..all.size)]
  facts = tale.facts()
  for price in 0..=2500 by 25 {
    for day in 0..=90 {
      var deal = Deal { seller: tale.seller.stated_terms.seller, paid_today: price }
      for edit lot in deal.seller.lots { lot.sale.day = day }
      expect not (facts.suits(:seller, deal) and facts.suits(:buyer, deal))
    }
  }
}

test "neither trader is content with no deal at all" {
  expect not all[each(0..all.size)].facts().suits(each(Side.all), Deal {})
}

test "every topic has either concerns or one answer" {
  trader = all[each(0..all.size)].trader(each(Side.all))
  for topic in Topic.all {
    has_concern = trader.concerns.any(concern => concern.topics.has(topic))
    expect trader.answers.count(answer => answer.0 == topic) == if has_concern { 0 } else { 1 }
  }
}

test "a hint shows its cue, and gossip shows the cue of the other's one private concern" {
  (tale, side) = (all[each(0..all.size)], each(Side.all))
  concerns = tale.trader(side).concerns
  expect concerns.count(concern => concern.is_private) == 1
  for concern in concerns {
    cue = "[{concern.cues[0]}]"
    expect concern.hint.lower_ascii().contains(cue)
    expect tale.trader(side.other()).gossip.lower_ascii().contains(cue) == concern.is_private
  }
}
