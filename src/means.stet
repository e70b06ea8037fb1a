// What everyone has, and the rule that nobody promises more.
import ./deal { Animal, Day, Deal, Dollars, Head, Pledge, Side, last_day }

pub data Stock {
  milk_camels: Head = 0,
  young_camels: Head = 0,
  pack_camels: Head = 0,
  goats: Head = 0,
  has_lorry: Bool = false,
}

pub fn Stock.count(self, animal: Animal) -> Head {
  match animal {
    :milk_camel => @milk_camels
    :young_camel => @young_camels
    :pack_camel => @pack_camels
    :goat => @goats
  }
}

pub data Means {
  seller: Stock,
  buyer: Stock,
  cash: Dollars,     // What the buyer has in hand.
  savings: Dollars,  // The rest of the buyer's money, which is out of reach until `savings_day`.
  savings_day: Day,
  purse: Dollars,  // The broker's own money.
}

pub fn Means.stock(self, side: Side) -> edit Stock {
  match side {
    :seller => @seller
    :buyer => @buyer
  }
}

// Returns what the buyer is left with at the end of this day, which is negative if it's too little.
pub fn Means.buyer_balance(self, deal: Deal, day: Day) -> Int {
  arrived = if @savings_day <= day { @savings } else { 0 }
  borrowed = if day < last_day { deal.advance } else { 0 }
  @cash + arrived + borrowed - deal.paid_by(day) - deal.fee_from(:buyer)
}

// A promise that its giver couldn't keep.
pub type Overreach = animals(Side, Animal) | lorry(Side) | money(Day) | sellers_fee | purse

// Rule 3, written without the helpers that the check below uses.
pub spec fn is_backed(means: Means, deal: Deal) -> Bool {
  spent_today = deal.paid_today + if deal.fee.payer == :buyer { deal.fee.amount } else { 0 }
  total = spent_today + deal.paid_later
  guaranteed = if deal.is_guaranteed { deal.paid_later } else { 0 }
  owns_pledge(means.seller, deal.seller)
    and owns_pledge(means.buyer, deal.buyer)
    and total <= means.cash + means.savings
    and (if means.savings_day > 0 { spent_today <= means.cash + deal.advance })
    and (if means.savings_day > deal.due { total <= means.cash + deal.advance })
    and (if deal.fee.payer == :seller { deal.fee.amount <= deal.paid_today })
    and deal.advance + guaranteed <= means.purse
}

spec fn owns_pledge(stock: Stock, pledge: Pledge) -> Bool {
  owned = [stock.milk_camels, stock.young_camels, stock.pack_camels, stock.goats]
  (stock.has_lorry or not pledge.gives_lift) and every kind in 0..4 {
    lot = pledge.lots[kind]
    spare = if pledge.vouches and lot.sale.count > 0 { 1 } else { 0 }
    lot.sale.count + lot.loan.count + spare <= owned[kind]
  }
}

// Vouching for animals promises one more of each kind, as the replacement.
pub fn promised(pledge: Pledge, animal: Animal) -> Int {
  lot = pledge.lot(animal)
  lot.sale.count + lot.loan.count + if pledge.vouches { min(lot.sale.count, 1) } else { 0 }
}

fn stock_overreach(stock: Stock, pledge: Pledge, side: Side) -> Overreach? {
  claim (result is none) == owns_pledge(stock, pledge)

  for animal in Animal.all {
    if promised(pledge, animal) > stock.count(animal) { return :animals(side, animal) }
  }

  if pledge.gives_lift and not stock.has_lorry { :lorry(side) } else { none }
}

pub fn Means.overreach(self, deal: Deal) -> Overreach? {
  claim (result is none) == is_backed(self, deal)

  // The promise that the player is told of is one that really can't be kept.
  claim match result {
    some(:animals(side, animal)) => promised(deal.pledge(side), animal) > @stock(side).count(animal)
    some(:lorry(side)) => deal.pledge(side).gives_lift and not @stock(side).has_lorry
    some(:money(day)) => @buyer_balance(deal, day) < 0
    some(:sellers_fee) => deal.fee.payer == :seller and deal.fee.amount > deal.paid_today
    some(:purse) => deal.advance + (if deal.is_guaranteed { deal.paid_later } else { 0 }) > @purse
    none => true
  }

  if stock_overreach(@seller, deal.seller, :seller) is some(found) { return found }
  if stock_overreach(@buyer, deal.buyer, :buyer) is some(found) { return found }

  // The buyer's money only goes out on these days.
  if @buyer_balance(deal, 0) < 0 { return :money(0) }
  if @buyer_balance(deal, deal.due) < 0 { return :money(deal.due) }
  if @buyer_balance(deal, last_day) < 0 { return :money(last_day) }

  // The seller has no money but what the buyer pays.
  if deal.fee_from(:seller) > deal.paid_today { return :sellers_fee }

  guaranteed = if deal.is_guaranteed { deal.paid_later } else { 0 }
  if deal.advance + guaranteed > @purse { :purse } else { none }
}

// The harm that rule 3 is there to prevent.
pub proof fn buyer_is_never_overdrawn(means: Means, deal: Deal, day: Day) {
  require is_backed(means, deal)

  claim means.buyer_balance(deal, day) >= 0
}
