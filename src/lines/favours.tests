// A model of the things that a line can have one trader give the other.
import /src/deal { Animal, Deal, Side }

// Something that one trader can be asked to give, or to take.
pub type Favour = sale(Animal) | loan(Animal) | money | money_loan | lift

pub const favours: List<Favour> = Animal.all.flat_map(kind => [
  Favour.sale(kind),
  Favour.loan(kind),
]) + [Favour.money, Favour.money_loan, Favour.lift]

pub fn Favour.phrase(self) -> Text {
  match self {
    :sale(animal) => "a {animal.noun}"
    :loan(animal) => "a loan of 1 {animal.noun}"
    :money => "$50 on day 70"
    :money_loan => "a loan of $50"
    :lift => "a lift"
  }
}

// Returns the deal in which this trader does the favour, or none if no deal can say so.
pub fn Favour.done(self, take deal: Deal, giver: Side, asked: Side) -> Deal? {
  match self {
    :sale(animal) => deal.pledge(giver).lots[Int(animal)].sale.count = 1
    :loan(animal) => deal.pledge(giver).lots[Int(animal)].loan.count = 1
    :lift => deal.pledge(giver).gives_lift = true
    :money if giver == :buyer => deal = Deal { ..deal, paid_later: 50, due: 70 }
    // The buyer can take a loan of money, which comes from the broker.
    :money_loan if asked == :buyer and giver != asked => deal.advance = 50
    :money | :money_loan => return none
  }

  deal
}

// Returns the deal in which `giver` does each of the favours, or none if no deal can say so.
// `named` is the trader whom the line speaks of.
pub fn with_favours(giver: Side, named: Side, deeds: [Favour], take deal: Deal = Deal {}) -> Deal? {
  for deed in deeds { deal = try deed.done(deal, giver, named) }
  deal
}
