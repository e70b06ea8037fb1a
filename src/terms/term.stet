// The terms that a deal is made of.
import /src/deal { Animal, Side }

// A place on the slate, which holds one promise.
pub type Term =
  | sale(Side, Animal)
  | loan(Side, Animal)
  | payment_today
  | later_payment
  | advance
  | guarantee
  | vouching(Side)
  | lift(Side)
  | fee

pub fn Term.title(self) -> Text {
  match self {
    :sale(_, animal) => "the sale of {animal.noun}s"
    :loan(_, animal) => "the loan of {animal.noun}s"
    :payment_today => "today's payment"
    :later_payment => "the later payment"
    :advance => "your loan"
    :guarantee => "your guarantee"
    :vouching(_) => "the vouching"
    :lift(_) => "the lift"
    :fee => "your fee"
  }
}

pub fn Term.has_day(self) -> Bool {
  self is :sale(_, _) | :loan(_, _) | :payment_today | :later_payment | :fee
}

// Returns the trader who gets what's promised, or none if the broker does.
pub fn Term.receiver(self) -> Side? {
  match self {
    :sale(giver, _) | :loan(giver, _) | :vouching(giver) | :lift(giver) => giver.other()
    :payment_today | :later_payment | :guarantee => :seller
    :advance => :buyer
    :fee => none
  }
}
