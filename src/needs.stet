// What a trader needs, which is all that they judge an offer by.
import ./deal { Animal, Day, Deal, Fee, Pledge, Side }
import ./means { Means, is_backed }

// A lorry carries as much as this many pack camels.
const lorry_loads = 3

// The things that a trader may need enough of.
pub type Count =
  | milk             // Litres a day, from the animals in their care.
  | loads            // What their pack camels can carry, with any lift that they're given.
  | she_camels       // Milk camels and young camels that are their own, and not borrowed.
  | vouched_camels   // Camels that they've bought under a guarantee.
  | cash             // Dollars in hand.
  | sure_cash        // The same, but leaving out any payment that isn't guaranteed.
  | unborrowed_cash  // Dollars in hand, leaving out what the broker has lent.
  // What they get less what they give and any fee, at market prices. Loans and lifts are free.
  | gain

// The trader needs at least this much on every day from the first through the last.
pub data Need { count: Count, at_least: Int, first: Day, last: Day }

// A day on which a need isn't met, and what the trader would have then.
pub data Shortfall { day: Day, level: Int }

fn sold_by(pledge: Pledge, animal: Animal, day: Day) -> Int {
  sale = pledge.lot(animal).sale
  if sale.day <= day { sale.count } else { 0 }
}

fn on_loan(pledge: Pledge, animal: Animal, day: Day) -> Int {
  loan = pledge.lot(animal).loan
  if loan.first <= day <= loan.last { loan.count } else { 0 }
}

fn owned(means: Means, deal: Deal, side: Side, animal: Animal, day: Day) -> Int {
  bought = sold_by(deal.pledge(side.other()), animal, day)
  means.stock(side).count(animal) + bought - sold_by(deal.pledge(side), animal, day)
}

fn in_care(means: Means, deal: Deal, side: Side, animal: Animal, day: Day) -> Int {
  borrowed = on_loan(deal.pledge(side.other()), animal, day)
  owned(means, deal, side, animal, day) + borrowed - on_loan(deal.pledge(side), animal, day)
}

fn sale_worth(pledge: Pledge, animal: Animal) -> Int {
  pledge.lot(animal).sale.count * animal.worth
}

fn worth(pledge: Pledge) -> Int {
  sale_worth(pledge, :milk_camel)
    + sale_worth(pledge, :young_camel)
    + sale_worth(pledge, :pack_camel)
    + sale_worth(pledge, :goat)
}

// Counts only what passes between the traders, and so no fee.
pub fn gain(deal: Deal, side: Side) -> Int {
  seller_gain = deal.paid_today + deal.paid_later + worth(deal.buyer) - worth(deal.seller)
  if side == :seller { seller_gain } else { -seller_gain }
}

// Returns how much of this count the trader would have on this day.
pub fn level(means: Means, deal: Deal, side: Side, count: Count, day: Day) -> Int {
  (theirs, fee) = (deal.pledge(side.other()), deal.fee_from(side))
  match count {
    :milk => in_care(means, deal, side, :milk_camel, day) * Animal.milk_camel.litres
      + in_care(means, deal, side, :goat, day) * Animal.goat.litres
    :loads => in_care(means, deal, side, :pack_camel, day)
      + if theirs.gives_lift { lorry_loads } else { 0 }
    :she_camels =>
      owned(means, deal, side, :milk_camel, day) + owned(means, deal, side, :young_camel, day)
    :vouched_camels if theirs.vouches => sold_by(theirs, :milk_camel, day)
      + sold_by(theirs, :young_camel, day)
      + sold_by(theirs, :pack_camel, day)
    :vouched_camels => 0
    :cash | :sure_cash if side == :buyer => means.buyer_balance(deal, day)
    :unborrowed_cash if side == :buyer => means.buyer_balance(Deal { ..deal, advance: 0 }, day)
    :cash | :unborrowed_cash => deal.paid_by(day) - fee
    :sure_cash => (if deal.is_guaranteed { deal.paid_by(day) } else { deal.paid_today }) - fee
    :gain => gain(deal, side) - fee
  }
}

// The harm that rule 3 is there to prevent, for animals: on no day is one handed over that its
// giver hasn't got, and none is ever made or lost.
pub proof fn no_animal_comes_from_nowhere(means: Means, deal: Deal, animal: Animal, day: Day) {
  require is_backed(means, deal)

  claim every side: Side { in_care(means, deal, side, animal, day) >= 0 }
  claim in_care(means, deal, :seller, animal, day) + in_care(means, deal, :buyer, animal, day)
    == means.seller.count(animal) + means.buyer.count(animal)
}

// A fee comes off its payer's cash of every kind, and their gain, on every day. It changes nothing
// else, for either trader.
pub proof fn a_fee_costs_only_its_payer(
  means: Means,
  deal: Deal,
  side: Side,
  count: Count,
  day: Day,
) {
  spec is_money = count is :cash | :sure_cash | :unborrowed_cash | :gain

  claim level(means, deal, side, count, day)
    == level(means, Deal { ..deal, fee: Fee {} }, side, count, day)
      - if is_money and side == deal.fee.payer { deal.fee.amount } else { 0 }
}

// The harm would be a broker who is paid with money that nobody has.
pub proof fn no_fee_leaves_its_payer_in_debt(means: Means, deal: Deal, day: Day) {
  require is_backed(means, deal)

  claim level(means, deal, deal.fee.payer, :cash, day) >= 0
}

// Nor can a fee pay for a promise, such as a loan that's beyond the broker's purse.
pub proof fn a_fee_backs_no_promise(means: Means, deal: Deal) {
  require is_backed(means, deal)

  claim is_backed(means, Deal { ..deal, fee: Fee {} })
}

pub spec fn is_met(means: Means, deal: Deal, side: Side, need: Need) -> Bool {
  every day in need.first..=need.last { level(means, deal, side, need.count, day) >= need.at_least }
}

// Returns the first day on which the deal leaves the need unmet.
pub fn shortfall(means: Means, deal: Deal, side: Side, need: Need) -> Shortfall? {
  claim (result is none) == is_met(means, deal, side, need)
  claim if result is some(short) {
    need.first <= short.day <= need.last
      and short.level == level(means, deal, side, need.count, short.day)
      and short.level < need.at_least
  }

  for day in need.first..=need.last {
    had = level(means, deal, side, need.count, day)
    if had < need.at_least { return Shortfall { day, level: had } }
  }

  none
}

pub fn accepts(means: Means, deal: Deal, side: Side, needs: [Need]) -> Bool {
  claim result == every need in needs { is_met(means, deal, side, need) }

  needs.all(need => shortfall(means, deal, side, need) is none)
}

// Rule 2, where the counts are the trader's needs.
pub proof fn no_less_of_any_need_is_accepted(
  means: Means,
  side: Side,
  needs: [Need],
  accepted: Deal,
  offer: Deal,
) {
  require accepts(means, accepted, side, needs)
  require every need in needs {
    every day in need.first..=need.last {
      level(means, offer, side, need.count, day) >= level(means, accepted, side, need.count, day)
    }
  }

  claim accepts(means, offer, side, needs)
}

// No fewer animals, no later, lent for no shorter, and with any lift or guarantee that `less` has.
spec fn is_as_generous(more: Pledge, less: Pledge) -> Bool {
  (more.gives_lift or not less.gives_lift)
    and (more.vouches or not less.vouches)
    and every kind in 0..4 {
      (big, small) = (more.lots[kind], less.lots[kind])
      big.sale.count >= small.sale.count
        and (small.sale.count == 0 or big.sale.day <= small.sale.day)
        and big.loan.count >= small.loan.count
        and (small.loan.count == 0
          or big.loan.first <= small.loan.first and big.loan.last >= small.loan.last)
    }
}

// No less today, no less in all, and no later.
spec fn pays_as_well(more: Deal, less: Deal) -> Bool {
  more.paid_today >= less.paid_today
    and more.paid_today + more.paid_later >= less.paid_today + less.paid_later
    and (less.paid_later == 0 or more.paid_later == 0 or more.due <= less.due)
}

// Says whether each term of `offer` is at least as good for this side as that term of `other`.
pub spec fn is_as_good(side: Side, offer: Deal, other: Deal) -> Bool {
  offer.fee_from(side) <= other.fee_from(side) and match side {
    :seller => is_as_generous(offer.buyer, other.buyer)
      and is_as_generous(other.seller, offer.seller)
      and pays_as_well(offer, other)
      and (offer.is_guaranteed or not other.is_guaranteed or offer.paid_later == 0)
    :buyer => is_as_generous(offer.seller, other.seller)
      and is_as_generous(other.buyer, offer.buyer)
      and pays_as_well(other, offer)
      and offer.advance >= other.advance
  }
}

proof fn better_terms_lower_no_level(means: Means, side: Side, offer: Deal, other: Deal) {
  require is_as_good(side, offer, other)

  claim every count: Count {
    every day: Day {
      level(means, offer, side, count, day) >= level(means, other, side, count, day)
    }
  }
}

// Rule 2, where the counts are the terms of the offer.
pub proof fn no_worse_on_any_term_is_accepted(
  means: Means,
  side: Side,
  needs: [Need],
  accepted: Deal,
  offer: Deal,
) {
  require accepts(means, accepted, side, needs), is_as_good(side, offer, accepted)

  claim accepts(means, offer, side, needs)

  better_terms_lower_no_level(means, side, offer, accepted)
}

// Why there's a need for unborrowed cash. For every other need, the broker can do as well by
// lending the buyer a guaranteed sum, to be paid today. So only that need makes a guarantee
// essential.
pub proof fn a_loan_can_replace_a_guarantee(means: Means, deal: Deal, lent: Deal) {
  require is_backed(means, deal), deal.is_guaranteed
  require lent.seller == deal.seller, lent.buyer == deal.buyer, lent.fee == deal.fee
  require lent.paid_later == 0, not lent.is_guaranteed
  require lent.paid_today == deal.paid_today + deal.paid_later
  require lent.advance == deal.advance + deal.paid_later

  claim is_backed(means, lent)
  claim every side: Side {
    every count: Count {
      count == :unborrowed_cash or every day: Day {
        level(means, lent, side, count, day) >= level(means, deal, side, count, day)
      }
    }
  }
}
