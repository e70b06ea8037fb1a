// The bare facts of a numbered morning, and the check that they make as fair a puzzle as a tale.
import ./bargain { Facts }
import ./deal { Animal, Day, Deal, Dollars, Head, Lot, Pledge, Sale, Side, last_day }
import ./fortune { Fortune }
import ./means { is_backed }
import ./needs { Count, gain, is_as_good, level }

pub data Plot { facts: Facts, seller_terms: Deal, buyer_terms: Deal, solution: Deal }

pub fn Plot.stated_terms(self, side: Side) -> edit Deal {
  match side {
    :seller => @seller_terms
    :buyer => @buyer_terms
  }
}

// Returns the seasons that may follow, which are those in which the solution hurts nobody.
pub fn Plot.fortunes(self) -> List<Fortune> {
  claim result.has(:kind)
  claim every fortune in result {
    every side: Side { fortune.luck(@facts, @solution, side) != :hurt }
  }

  Fortune.all.filter(fortune => {
    Side.all.all(side => fortune.luck(@facts, @solution, side) != :hurt)
  })
}

pub fn Plot.is_fair(self) -> Bool {
  @facts.means.overreach(@solution) is none
    and @is_fair_to(:seller)
    and @is_fair_to(:buyer)
    and defeats_plain_sales(@facts)
}

fn Plot.is_fair_to(self, side: Side) -> Bool {
  @facts.suits(side, @solution)
    and @facts.suits(side, @stated_terms(side))
    and not @facts.suits(side, Deal {})
    and loses_too_much(@facts, side, gain(@stated_terms(side.other()), side))
}

fn loses_too_much(facts: Facts, side: Side, gained: Int) -> Bool {
  facts.needs(side).any(need => {
    need.count == :gain and need.first <= need.last and gained < need.at_least
  })
}

// Rule 6: each trader would accept their own stated terms, no deal meets both sets, and giving in
// to either leaves a need of the other's unmet. Yet there's a deal that suits both.
pub proof fn a_fair_plot_takes_listening(plot: Plot, side: Side, deal: Deal) {
  require plot.is_fair()

  claim plot.facts.suits(side, plot.stated_terms(side))
  claim if is_as_good(side, deal, plot.stated_terms(side)) {
    not plot.facts.suits(side.other(), deal)
      and not is_as_good(side.other(), deal, plot.stated_terms(side.other()))
  }

  claim is_backed(plot.facts.means, plot.solution) and plot.facts.suits(side, plot.solution)
}

// Says whether every sale of the seller's animals either costs too much, or leaves someone short.
fn defeats_plain_sales(facts: Facts) -> Bool {
  stock = facts.means.seller
  every milk in 0..=stock.milk_camels {
    every young in 0..=stock.young_camels {
      every pack in 0..=stock.pack_camels {
        every goats in 0..=stock.goats { defeats_sale(facts, milk, young, pack, goats) }
      }
    }
  }
}

// How many there are of each Animal, in order.
type Herd = [Head; 4]

fn defeats_sale(facts: Facts, milk: Head, young: Head, pack: Head, goats: Head) -> Bool {
  sold = [milk, young, pack, goats]
  is_too_dear(facts, sold)
    or facts.seller_needs.any(need => leaves_someone_short(facts, sold, need.first))
    or facts.buyer_needs.any(need => leaves_someone_short(facts, sold, need.first))
}

fn sale_of(herd: Herd) -> Deal {
  var deal = Deal {}
  for kind in 0..4 { deal.seller.lots[kind].sale = Sale { count: herd[kind] } }
  deal
}

// Says whether the seller would lose too much, even if the buyer paid all that they could spare.
fn is_too_dear(facts: Facts, sold: Herd) -> Bool {
  at_best = gain(sale_of(sold), :seller) + facts.means.cash + facts.means.savings
  loses_too_much(facts, :seller, at_best) or facts.buyer_needs.any(kept => {
    kept.count is :cash | :unborrowed_cash
      and kept.last == last_day
      and Dollars.of(kept.at_least) is some(sum)
      and loses_too_much(facts, :seller, at_best - sum)
  })
}

// Says whether someone lacks animals on this day, whichever kinds have been handed over by then.
fn leaves_someone_short(facts: Facts, sold: Herd, day: Day) -> Bool {
  [0, sold[0]].all(milk => {
    [0, sold[1]].all(young => {
      [0, sold[2]].all(pack => {
        [0, sold[3]].all(goats => lacks_animals(facts, [milk, young, pack, goats], day))
      })
    })
  })
}

fn lacks_animals(facts: Facts, handed_over: Herd, day: Day) -> Bool {
  deal = sale_of(handed_over)
  Side.all.any(side => {
    facts.needs(side).any(need => {
      need.count is :milk | :loads | :she_camels
        and need.first <= day <= need.last
        and level(facts.means, deal, side, need.count, day) < need.at_least
    })
  })
}

spec fn is_plain_sale(deal: Deal) -> Bool {
  deal.buyer == Pledge {}
    and not deal.seller.gives_lift
    and every lot in deal.seller.lots { lot.loan.count == 0 }
}

spec fn suits_both(facts: Facts, deal: Deal) -> Bool {
  facts.suits(:seller, deal) and facts.suits(:buyer, deal)
}

spec fn count_by(lot: Lot, day: Day) -> Head {
  if lot.sale.day <= day { lot.sale.count } else { 0 }
}

// What the seller has handed over by this day.
spec fn sold_by(deal: Deal, day: Day) -> Herd {
  lots = deal.seller.lots
  [count_by(lots[0], day), count_by(lots[1], day), count_by(lots[2], day), count_by(lots[3], day)]
}

proof fn every_sale_is_tried(facts: Facts, milk: Head, young: Head, pack: Head, goats: Head) {
  require defeats_plain_sales(facts)
  require milk <= facts.means.seller.milk_camels, young <= facts.means.seller.young_camels
  require pack <= facts.means.seller.pack_camels, goats <= facts.means.seller.goats

  claim defeats_sale(facts, milk, young, pack, goats)
}

proof fn a_dear_sale_fails(facts: Facts, deal: Deal) {
  require is_plain_sale(deal), is_backed(facts.means, deal)
  require is_too_dear(facts, sold_by(deal, last_day))

  claim not suits_both(facts, deal)
}

proof fn a_short_sale_fails(facts: Facts, deal: Deal, day: Day) {
  require is_plain_sale(deal), leaves_someone_short(facts, sold_by(deal, last_day), day)

  claim not suits_both(facts, deal)

  prove lacks_animals(facts, sold_by(deal, day), day)
  prove every side: Side {
    every count in [Count.milk, Count.loads, Count.she_camels] {
      level(facts.means, deal, side, count, day)
        == level(facts.means, sale_of(sold_by(deal, day)), side, count, day)
    }
  }
}

// No fair plot is settled by haggling, whatever is sold, for whatever sums and on whatever days.
pub proof fn selling_for_money_settles_no_fair_plot(plot: Plot, deal: Deal) {
  require plot.is_fair(), is_plain_sale(deal), is_backed(plot.facts.means, deal)

  claim not suits_both(plot.facts, deal)

  spec sold = sold_by(deal, last_day)
  every_sale_is_tried(plot.facts, sold[0], sold[1], sold[2], sold[3])
  if is_too_dear(plot.facts, sold) { a_dear_sale_fails(plot.facts, deal) }
  prove every day: Day {
    if leaves_someone_short(plot.facts, sold, day) { not suits_both(plot.facts, deal) }
  } by {
    if leaves_someone_short(plot.facts, sold, day) { a_short_sale_fails(plot.facts, deal, day) }
  }
}
