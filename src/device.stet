// The things that a deal can have beyond a sale for cash, and when no deal can do without one.
import ./bargain { Facts }
import ./deal { Deal, Side }
import ./means { is_backed }
import ./needs { Count, Need }

pub type Device =
  | lent_animal
  | buyers_animal  // One that the buyer gives for good.
  | later_payment
  | lift
  | vouching
  | advance
  | guarantee

pub fn Device.is_in(self, deal: Deal) -> Bool {
  match self {
    :lent_animal => deal.seller.lots.any(lot => lot.loan.count > 0)
      or deal.buyer.lots.any(lot => lot.loan.count > 0)
    :buyers_animal => deal.buyer.lots.any(lot => lot.sale.count > 0)
    :later_payment => deal.paid_later > 0
    :lift => deal.seller.gives_lift or deal.buyer.gives_lift
    :vouching => deal.seller.vouches or deal.buyer.vouches
    :advance => deal.advance > 0
    :guarantee => deal.is_guaranteed
  }
}

// Says whether the facts have a simple reason that no deal suits both without this. They may have
// a subtler one. This is here for the tests to count with, and the game never calls it.
pub fn Device.is_forced_by(self, facts: Facts) -> Bool {
  means = facts.means
  (sellers, buyers) = (facts.seller_needs, facts.buyer_needs)
  match self {
    :lent_animal => not (means.seller.has_lorry or means.buyer.has_lorry)
      and (must_take_turns(facts, :seller) or must_take_turns(facts, :buyer))
    :buyers_animal => sellers.any(need => {
      is_over(need, :she_camels, means.seller.milk_camels + means.seller.young_camels)
    })
    :later_payment =>
      means.savings_day > 0 and sellers.any(need => is_over(need, :cash, means.cash + means.purse))
    :lift => sellers.any(one => buyers.any(other => share_too_few_camels(facts, one, other)))
    :vouching => buyers.any(need => is_over(need, :vouched_camels, 0))
    :advance => sellers.any(need => {
      is_over(need, :cash, means.cash) and need.first < means.savings_day
    })
    :guarantee => buyers.any(kept => {
      is_over(kept, :unborrowed_cash, 0)
        and kept.first < means.savings_day
        and sellers.any(need => is_over(need, :sure_cash, means.cash - kept.at_least))
    })
  }
}

// Says whether this is a need for more than that much of the count.
fn is_over(need: Need, count: Count, amount: Int) -> Bool {
  need.count == count and need.first <= need.last and need.at_least > amount
}

// Says whether one trader needs a pack camel that the other needs back afterward.
fn must_take_turns(facts: Facts, borrower: Side) -> Bool {
  means = facts.means
  facts.needs(borrower).any(trip => {
    is_over(trip, :loads, means.stock(borrower).pack_camels)
      and means.stock(borrower).pack_camels == 0
      and facts.needs(borrower.other()).any(work => {
        is_over(work, :loads, means.stock(borrower.other()).pack_camels - 1)
          and trip.first <= work.last
      })
  })
}

fn share_too_few_camels(facts: Facts, one: Need, other: Need) -> Bool {
  camels = facts.means.seller.pack_camels + facts.means.buyer.pack_camels
  is_over(other, :loads, 0)
    and is_over(one, :loads, camels - other.at_least)
    and max(one.first, other.first) <= min(one.last, other.last)
}

pub proof fn a_forced_device_is_essential(facts: Facts, device: Device, deal: Deal) {
  require device.is_forced_by(facts), is_backed(facts.means, deal)
  require facts.suits(:seller, deal), facts.suits(:buyer, deal)

  claim device.is_in(deal) by { cases device }
}
