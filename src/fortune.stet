// The season's luck. It's drawn before the talk begins, and a broker who asks for news is warned.
import ./bargain { Facts }
import ./deal { Animal, Deal, Side, last_day }
import ./means { Means }
import ./needs { Need, shortfall }

pub type Fortune = kind | dry | cough | late_money

// In a season of late money, the buyer's savings arrive this many days late.
pub const delay = 20

// A camel that's handed over after this day can't be nursed for a month before the rains.
const last_cough_day = 60

pub fn Fortune.omen(self) -> Text {
  match self {
    :kind =>
      "The wells are holding, the ships are sailing and no herd is sick. It makes me nervous."
    :dry => """
      The wells at Oodweyne are low already. Every animal will give less before the rains. Anyone
      who depends on milk should have a litre a day to spare.
      """
    :cough => """
      There's a cough going through the camels in the east. I wouldn't buy one this month unless
      the seller vouched for it.
      """
    :late_money => """
      The transfer office has a queue around the block. They say that money will be {delay} days
      late this season. I'd want a guarantee on any payment that was waiting for it.
      """
  }
}

// What a season's luck does to one trader.
pub type Luck = untouched | protected | hurt

pub fn Fortune.luck(self, facts: Facts, deal: Deal, side: Side) -> Luck {
  // Rule 13: the cough touches only a buyer, and just when they've had a camel for the last month.
  claim if self == :cough {
    (result != :untouched) == (side == :buyer and has_had_a_camel_for_a_month(deal))
  }

  match self {
    :kind => :untouched
    :dry => drought_luck(facts, deal, side)
    :cough if side == :buyer and sells_camels_early(deal) => if deal.seller.vouches {
      :protected
    } else {
      :hurt
    }
    :late_money if side == :seller and is_held_up(facts, deal) => if deal.is_guaranteed {
      :protected
    } else {
      :hurt
    }
    :cough | :late_money => :untouched
  }
}

spec fn has_had_a_camel_for_a_month(deal: Deal) -> Bool {
  any kind in [Animal.milk_camel, Animal.young_camel, Animal.pack_camel] {
    sale = deal.seller.lots[Int(kind)].sale
    sale.count > 0 and sale.day + 30 <= last_day
  }
}

fn drought_luck(facts: Facts, deal: Deal, side: Side) -> Luck {
  milk = facts.needs(side).first_where(need => need.count == :milk) else return :untouched
  with_spare = Need { ..milk, at_least: milk.at_least + 1 }
  if shortfall(facts.means, deal, side, with_spare) is none { :protected } else { :hurt }
}

fn sells_camels_early(deal: Deal) -> Bool {
  Animal.all.any(animal => {
    sale = deal.seller.lot(animal).sale
    animal != :goat and sale.count > 0 and sale.day <= last_cough_day
  })
}

// Says whether the buyer can't pay on time, or only by going without, when the savings are late.
fn is_held_up(facts: Facts, deal: Deal) -> Bool {
  late = Facts {
    ..facts,
    means: Means { ..facts.means, savings_day: facts.means.savings_day + delay },
  }

  deal.paid_later > 0 and (late.means.overreach(deal) is not none or not late.suits(:buyer, deal))
}
