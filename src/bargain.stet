// The broker's slate, and who has accepted what's on it. Every offer goes through this module.
import ./deal { Deal, Side }
import ./means { Means, is_backed }
import ./needs { Need, accepts, is_as_good, is_met, no_worse_on_any_term_is_accepted }

// All that decides a trader's answer, apart from the offer.
pub data Facts { means: Means, seller_needs: List<Need>, buyer_needs: List<Need> }

pub fn Facts.needs(self, side: Side) -> edit List<Need> {
  match side {
    :seller => @seller_needs
    :buyer => @buyer_needs
  }
}

pub fn Facts.suits(self, side: Side, deal: Deal) -> Bool {
  // Each trader judges by all of their own needs, and by none of the other's.
  claim if side == :seller {
    result == every need in @seller_needs { is_met(@means, deal, :seller, need) }
  }

  claim if side == :buyer {
    result == every need in @buyer_needs { is_met(@means, deal, :buyer, need) }
  }

  match side {
    :seller => accepts(@means, deal, :seller, @seller_needs)
    :buyer => accepts(@means, deal, :buyer, @buyer_needs)
  }
}

// Rule 2, for the very judgment that an offer gets.
pub proof fn a_better_offer_still_suits(facts: Facts, side: Side, accepted: Deal, offer: Deal) {
  require facts.suits(side, accepted), is_as_good(side, offer, accepted)

  claim facts.suits(side, offer)

  match side {
    :seller =>
      no_worse_on_any_term_is_accepted(facts.means, side, facts.seller_needs, accepted, offer)
    :buyer =>
      no_worse_on_any_term_is_accepted(facts.means, side, facts.buyer_needs, accepted, offer)
  }
}

pub type Bargain {
  pub readonly facts: Facts,
  pub readonly slate: Deal = Deal {},
  // The latest offer that each trader accepted.
  seller_accepted: Deal? = none,
  buyer_accepted: Deal? = none,
}
  // Rule 1.
  claim every method { @facts == old @facts }
  // Rule 3.
  claim is_backed(@facts.means, @slate)
  claim if @seller_accepted is some(deal) { @facts.suits(:seller, deal) }
  claim if @buyer_accepted is some(deal) { @facts.suits(:buyer, deal) }

pub fn Bargain.new(take facts: Facts) -> Bargain {
  claim result.facts == old facts
  claim result.seller_accepted is none and result.buyer_accepted is none

  Bargain { facts }
}

// Puts a deal on the slate, or fails with the promise that couldn't be kept.
pub fn Bargain.write(edit self, deal: Deal) {
  claim succeeds == is_backed(@facts.means, deal)
  claim self == Bargain { ..old self, slate: if succeeds { deal } else { old @slate } }

  if @facts.means.overreach(deal) is some(overreach) { fail overreach }
  @slate = deal
}

// Reads the slate to one trader, and returns whether they accept it.
pub fn Bargain.offer(edit self, side: Side) -> Bool {
  claim result == @facts.suits(side, @slate) and @slate == old @slate
  claim @has_accepted(side) == result
  claim @has_accepted(side.other()) == (old self).has_accepted(side.other())

  if not @facts.suits(side, @slate) { return false }
  match side {
    :seller => @seller_accepted = @slate
    :buyer => @buyer_accepted = @slate
  }

  true
}

// Returns whether the trader has accepted exactly what's on the slate now.
pub fn Bargain.has_accepted(self, side: Side) -> Bool {
  match side {
    :seller => @seller_accepted == @slate
    :buyer => @buyer_accepted == @slate
  }
}

// Returns the deal that can be closed now, if there is one.
pub fn Bargain.agreement(self) -> Deal? {
  // Rule 4.
  claim (result is not none) == (@seller_accepted == @slate and @buyer_accepted == @slate)
  claim if result is some(deal) {
    deal == @slate
      and is_backed(@facts.means, deal)
      and @facts.suits(:seller, deal)
      and @facts.suits(:buyer, deal)
  }

  if @has_accepted(:seller) and @has_accepted(:buyer) { @slate } else { none }
}
