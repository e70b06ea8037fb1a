// What a deal can say. Whether anyone can afford it, or wants it, is decided elsewhere.

// Day 0 is today, and the season ends on this day.
pub const last_day = 90

pub type Day = Int where 0 <= it <= last_day

// Both ranges are far beyond what anyone in the market owns.
pub type Head = Int where 0 <= it <= 10_000
pub type Dollars = Int where 0 <= it <= 10_000_000

pub type Side = seller | buyer

pub table Side.other(self) -> Side {
  :seller => :buyer
  :buyer  => :seller
}

claim every side: Side { side.other() != side }

// `litres` is the milk that one gives in a day, and `worth` is its price in the open market.
pub table Animal | noun: Str     | worth: Dollars | litres: u8 {
  milk_camel     | "milk camel"  | 900            | 6
  young_camel    | "young camel" | 400            | 0
  pack_camel     | "pack camel"  | 600            | 0
  goat           | "goat"        | 50             | 1
}

// Animals that change hands for good.
pub data Sale { count: Head = 0, day: Day = 0 }

// Animals that the borrower has from the first of these days through the last.
pub data Loan { count: Head = 0, first: Day = 0, last: Day = last_day }

// What a trader promises of one kind of animal.
pub data Lot { sale: Sale = Sale {}, loan: Loan = Loan {} }

// What one trader promises the other, apart from money.
pub data Pledge {
  lots: [Lot; 4] = [Lot {}; 4],  // One for each Animal, in order.
  gives_lift: Bool = false,
  vouches: Bool = false,  // If an animal that was sold falls sick, a sound one replaces it.
}

// What one trader pays the broker today.
pub data Fee { amount: Dollars = 0, payer: Side = :buyer }

// Between the traders, money only ever goes from the buyer to the seller.
pub data Deal {
  seller: Pledge = Pledge {},
  buyer: Pledge = Pledge {},
  paid_today: Dollars = 0,
  paid_later: Dollars = 0,
  due: Day = 0,  // The day of the later payment.
  is_guaranteed: Bool = false,  // The broker makes the later payment if the buyer doesn't.
  advance: Dollars = 0,  // The broker lends this to the buyer, who repays it on the last day.
  fee: Fee = Fee {},
}

// Says whether the deal holds nothing that the slate would leave out or misword: no day or payer
// for a promise that wasn't made, no guarantee of nothing, and no later payment that's due today.
pub spec fn is_tidy(deal: Deal) -> Bool {
  is_pledge_tidy(deal.seller)
    and is_pledge_tidy(deal.buyer)
    and (deal.paid_later > 0) == (deal.due > 0)
    and (if deal.is_guaranteed { deal.paid_later > 0 })
    and (deal.fee.amount > 0 or deal.fee == Fee {})
}

spec fn is_pledge_tidy(pledge: Pledge) -> Bool {
  (if pledge.vouches {
    any lot in pledge.lots { lot.sale.count > 0 }
  })
    and every lot in pledge.lots {
      (lot.sale.count > 0 or lot.sale == Sale {}) and (lot.loan.count > 0 or lot.loan == Loan {})
    }
}

pub fn Deal.pledge(self, side: Side) -> edit Pledge {
  match side {
    :seller => @seller
    :buyer => @buyer
  }
}

pub fn Pledge.lot(self, animal: Animal) -> Lot { @lots[Int(animal)] }

// Returns all that the seller has been paid by the end of this day.
pub fn Deal.paid_by(self, day: Day) -> Int {
  @paid_today + if @due <= day { @paid_later } else { 0 }
}

pub fn Deal.fee_from(self, side: Side) -> Dollars {
  if @fee.payer == side { @fee.amount } else { 0 }
}

pub fn Deal.with_sale(take self, side: Side, animal: Animal, sale: Sale) -> Deal {
  @pledge(side).lots[Int(animal)].sale = sale
  self
}

pub fn Deal.with_loan(take self, side: Side, animal: Animal, loan: Loan) -> Deal {
  @pledge(side).lots[Int(animal)].loan = loan
  self
}
