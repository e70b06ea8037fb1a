// Turns a line such as "sell a milk camel for $600 and 5 goats" into changes to a deal.
import ./deal { Animal, Day, Deal, Dollars, Fee, Head, Loan, Pledge, Sale, Side, is_tidy, last_day }
import ./reading/clause { Clause }
import ./reading/muddle { Muddle, mixed_terms, unjoined_drops, which_day }
import ./reading/part { Part, is_separator, parts_of }
import ./reading/phrases { begins_with_fee }
import ./reading/reader { Reader }
import ./reading/request { Address }
import ./reading/vocabulary { is_drop, is_lift, number_of, verb_of }
import ./tale { Tale }
import ./words { is_among }

// A place on the slate, which holds one promise.
type Term =
  | sale(Side, Animal)
  | loan(Side, Animal)
  | payment_today
  | later_payment
  | advance
  | guarantee
  | vouching(Side)
  | lift(Side)
  | fee

fn Term.title(self) -> Text {
  match self {
    :sale(_, animal) => "the sale of {animal.noun}s"
    :loan(_, animal) => "the loan of {animal.noun}s"
    :payment_today => "today's payment"
    :later_payment => "the later payment"
    :advance => "your loan"
    :guarantee => "your guarantee"
    :vouching(_) => "the vouching"
    :lift(_) => "the lift"
    :fee => "your fee"
  }
}

fn Term.has_day(self) -> Bool {
  self is :sale(_, _) | :loan(_, _) | :payment_today | :later_payment | :fee
}

// Returns the trader who gets what's promised, or none if the broker does.
fn Term.receiver(self) -> Side? {
  match self {
    :sale(giver, _) | :loan(giver, _) | :vouching(giver) | :lift(giver) => giver.other()
    :payment_today | :later_payment | :guarantee => :seller
    :advance => :buyer
    :fee => none
  }
}

// Tells terms from questions, by the first word after any subject.
pub fn are_terms(tale: Tale, line: [Text]) -> Bool {
  at = line.find_where(word => {
    tale.side_named(word) is none and not is_among(word, "i ll will a the ,")
  }) else return false

  first = line[at]
  verb_of(first) is not none
    or number_of(first) is not none
    or first == "$"
    or is_drop(first)
    or is_lift(first)
    or begins_with_fee(tale, line[at..])
}

// Returns the deal with these terms added. Each replaces any earlier line's term on the same thing,
// but no part of the line may undo another.
pub fn amend(tale: Tale, slate: Deal, line: [Text], address: Address? = none) -> Deal {
  claim if succeeds and add never called { is_left_of(result, slate) }
  claim if succeeds and is_tidy(slate) { is_tidy(result) }

  parts = parts_of(tale, line)
  var deal = slate
  var reader = Reader(parts, address)
  var written = List<Term>()
  var guarantees = List<Clause>()
  var has_later_day = false
  for index, part in parts {
    invariant if add never called { is_left_of(deal, slate) }

    // This is the one part of being tidy that `tidy` can't restore.
    invariant if is_tidy(slate) and deal.paid_later > 0 { deal.due > 0 }

    clause = reader.read(tale, parts, index)
    if clause.is_dropped {
      for term in matching(dropped_terms(tale, clause), clause, deal) {
        if written.has(term) {
          fail Muddle("That line sets {term.title()}, and then drops it.")
        }

        strike(term, edit deal)
      }
    } else {
      term = add(tale, clause, edit deal)
      if written.has(term) { fail set_twice(term) }
      written.push(term)
      if term.receiver() is some(side) { reader.note(clause, side) }
      if term is :guarantee | :vouching(_) { guarantees.push(clause) }
      if has_later_day and term.has_day() and points_back(clause, part) { fail which_day() }

      if (clause.day else 0) > 0 or (clause.until else 0) > 0 { has_later_day = true }
    }
  }

  // A later part of the line may have changed what's guaranteed.
  for clause in guarantees {
    if clause.is_about_animals() {
      check_vouching(clause, deal)
    } else {
      check_guarantee(clause, deal)
    }
  }

  tidy(deal)
}

// Says whether a clause is dated by an earlier one, as "then pay $5" and "pay $5 10 days later"
// are.
fn points_back(clause: Clause, part: Part) -> Bool {
  is_beside_then = part.before is [.., "then"] | [.., "then", ","] or part.after is ["then", ..]
  clause.is_day_relative or clause.day is none and is_beside_then
}

// Says whether the line is a whole trade, as "the goat for the camel" is and "less for it" isn't.
pub fn is_trade(tale: Tale, slate: Deal, line: [Text]) -> Bool {
  at = line.find_where(word => word == "for") else return false
  _ = amend(tale, slate, line, :on_trial) catch _ { return false }
  is_separator(tale, line, at) catch _ { false }
}

fn set_twice(term: Term) -> Muddle {
  if term == :later_payment {
    return Muddle("A deal has one payment today, and one on a later day.")
  }

  Muddle("That line sets {term.title()} twice.")
}

// Writes one clause into the deal, and returns the term that it set.
fn add(tale: Tale, clause: Clause, edit deal: Deal) -> Term {
  claim if old deal.paid_later == 0 or old deal.due > 0 { deal.paid_later == 0 or deal.due > 0 }

  // Rule 10: a price leaves each sale's count and day, unless the clause gives a new one.
  claim if clause.keeps_sale {
    keeps_sales(clause, deal.seller, (old deal).seller)
      and keeps_sales(clause, deal.buyer, (old deal).buyer)
  }

  // Rule 11: what's read as one trader's doing is never written as anyone else's.
  claim if clause.giver is some(side) and not clause.is_by_broker and not clause.is_fee {
    binds_only(side, deal, old deal)
  }

  // Rule 12: what's read as a loan is never written as a gift or a payment.
  claim if clause.verb == :lend { has_same_transfers(deal, old deal) }

  // A fee is that trader's too, or else the buyer's. It replaces any other fee, and nothing else.
  claim if clause.is_fee {
    deal == Deal { ..old deal, fee: deal.fee }
      and if succeeds {
        deal.fee.payer == (clause.giver else :buyer) and clause.number == Int(deal.fee.amount)
      } else {
        deal.fee == (old deal).fee
      }
  } else {
    deal.fee == (old deal).fee
  }

  if clause.is_fee {
    add_fee(clause, edit deal)
  } else if clause.is_guarantee() {
    add_guarantee(clause, edit deal)
  } else if clause.has_lift {
    add_lift(tale, clause, edit deal)
  } else if clause.names_animal() {
    add_animals(tale, clause, edit deal)
  } else if clause.verb == :lend {
    add_advance(clause, edit deal)
  } else {
    add_payment(clause, edit deal)
  }
}

spec fn keeps_sales(clause: Clause, pledge: Pledge, before: Pledge) -> Bool {
  every kind in 0..4 {
    (sale, was) = (pledge.lots[kind].sale, before.lots[kind].sale)
    if was.count > 0 {
      (sale.count == was.count or clause.number == Int(sale.count))
        and (sale.day == was.day or clause.day == sale.day)
    }
  }
}

// Says whether the same animals and money pass between the traders for good in both deals.
spec fn has_same_transfers(deal: Deal, before: Deal) -> Bool {
  (deal.paid_today, deal.paid_later, deal.due) == (before.paid_today, before.paid_later, before.due)
    and every kind in 0..4 {
      deal.seller.lots[kind].sale == before.seller.lots[kind].sale
        and deal.buyer.lots[kind].sale == before.buyer.lots[kind].sale
    }
}

// Says whether the two deals differ only in what this trader promises.
spec fn binds_only(side: Side, deal: Deal, before: Deal) -> Bool {
  match side {
    :seller => deal == Deal { ..before, seller: deal.seller }
    :buyer => deal.seller == before.seller
      and deal.advance == before.advance
      and deal.is_guaranteed == before.is_guaranteed
      and deal.fee == before.fee
  }
}

fn add_lift(tale: Tale, clause: Clause, edit deal: Deal) -> Term {
  if clause.is_by_broker {
    fail Muddle("You have no lorry of your own. Name the trader.")
  }

  if clause.is_lorry_itself and clause.verb != :lend {
    fail Muddle("A lorry isn't for sale, but its owner can give a lift.")
  }

  is_put_off = (clause.day else 0) > 1 or clause.lacks_later_day()
  if (clause.number else 1) != 1 or is_put_off or clause.until is not none {
    fail Muddle("A lift is one trip home, right away. Just say \"give a lift\".")
  }

  side = clause.giver else if tale.means.seller.has_lorry { Side.seller } else { Side.buyer }
  deal.pledge(side).gives_lift = true
  :lift(side)
}

fn add_guarantee(clause: Clause, edit deal: Deal) -> Term {
  if clause.is_about_animals() {
    if clause.is_by_broker { fail Muddle("Only a trader can vouch for an animal.") }
    side = clause.giver else :seller
    edit pledge = deal.pledge(side)
    if pledge.lots.all(lot => lot.sale.count == 0) {
      fail Muddle("A trader can only vouch for animals that they sell. Write the sale first.")
    }

    pledge.vouches = true
    return :vouching(side)
  }

  if clause.giver is not none and not clause.is_by_broker {
    fail Muddle("Only you can guarantee a payment. Say \"I guarantee the payment\".")
  }

  if deal.paid_later == 0 {
    fail Muddle("There's no later payment to guarantee. Write that first.")
  }

  deal.is_guaranteed = true
  :guarantee
}

// Says whether any day in a guarantee is this one. In "I guarantee it today" or "vouch for the
// camel now", the day is the promise's.
fn agrees_on_day(clause: Clause, day: Day) -> Bool {
  dates_promise = clause.number is none and (clause.is_now or not clause.names_thing())
  (clause.day else day) == day or clause.day == 0 and dates_promise
}

// The slate only notes that there's a guarantee, so any sum or day in it has to be the payment's.
fn check_guarantee(clause: Clause, deal: Deal) {
  if deal.paid_later == 0 or (clause.number else deal.paid_later) != deal.paid_later {
    fail Muddle("A guarantee covers the whole of the later payment.")
  }

  if not agrees_on_day(clause, deal.due) or (clause.until else last_day) < deal.due {
    fail Muddle("A guarantee covers the later payment, which is on day {deal.due}.")
  }
}

// In the same way, any animal, count or day that's vouched for has to be a sale's.
fn check_vouching(clause: Clause, deal: Deal) {
  pledge = deal.pledge(clause.giver else :seller)
  sales = Animal.all
    .filter(
      animal => animal == (clause.animal else animal) and not (clause.has_camel and animal == :goat)
    )
    .map(animal => pledge.lot(animal).sale)
    .filter(sale => sale.count > 0)
  count = sales.sum(sale => Int(sale.count))
  if count == 0
      or (clause.number else count) != count
      or not sales.all(sale => agrees_on_day(clause, sale.day))
      or (clause.until else last_day) != last_day {
    fail Muddle("Vouching covers just what that trader sells on the slate, for the whole season.")
  }
}

fn animal_in(tale: Tale, clause: Clause) -> Animal {
  if clause.animal is some(animal) { return animal }
  kinds = Animal.all.filter(animal => {
    animal != :goat and owners(tale, animal).any(side => side == (clause.giver else side))
  })

  [kind] = kinds else fail Muddle("Which kind of camel: milk, young or pack?")
  kind
}

fn owners(tale: Tale, animal: Animal) -> List<Side> {
  Side.all.filter(side => tale.means.stock(side).count(animal) > 0)
}

fn giver_in(tale: Tale, clause: Clause, animal: Animal) -> Side {
  if clause.giver is some(side) { return side }
  match owners(tale, animal) {
    [] => fail Muddle("Neither of them has a {animal.noun}.")
    [owner] => owner
    else => fail Muddle("Whose {animal.noun}s? Put the giver's name first.")
  }
}

// Returns the giver and the kind of the sale that a price is named for, if just one sale fits.
fn priced_sale(tale: Tale, clause: Clause, deal: Deal) -> (Side, Animal)? {
  claim if result is some((side, _)) { side == (clause.giver else side) }

  if not clause.keeps_sale or clause.verb == :lend { return none }
  var found: (Side, Animal)? = none
  for animal in Animal.all {
    if not clause.can_mean(animal) { continue }
    for side in owners(tale, animal) {
      if side != (clause.giver else side) or deal.pledge(side).lot(animal).sale.count == 0 {
        continue
      }

      if found is not none { return none }
      found = (side, animal)
    }
  }

  found
}

fn add_animals(tale: Tale, clause: Clause, edit deal: Deal) -> Term {
  if clause.is_by_broker {
    fail Muddle("You have no animals of your own. Name the trader.")
  }

  if clause.has_money and clause.verb != :pay or clause.lacks_later_day() { fail mixed_terms() }

  (side, animal) = priced_sale(tale, clause, deal) else {
    kind = animal_in(tale, clause)
    (giver_in(tale, clause, kind), kind)
  }

  sale = deal.pledge(side).lot(animal).sale
  is_kept = clause.keeps_sale and clause.verb != :lend and sale.count > 0
  if clause.is_plural and clause.number is none and not is_kept {
    fail Muddle("How many {animal.noun}s?")
  }

  implied = if is_kept { sale } else { Sale { count: 1, day: 0 } }
  count = Head.of(clause.number else implied.count)
    else fail Muddle("Nobody has that many {animal.noun}s.")
  first = clause.day else implied.day
  if clause.verb == :lend {
    if clause.is_for_good {
      fail Muddle("A loan comes back. Give an animal that's to stay.")
    }

    if clause.is_day_vague {
      fail Muddle(
        "Give a loan's days as in \"from day 10\", \"for 30 days\" or \"for the season\"."
      )
    }

    last = clause.until else last_day
    if last < first { fail Muddle("A loan can't end before it begins.") }
    deal = deal.with_loan(side, animal, Loan { count, first, last })
    :loan(side, animal)
  } else {
    if clause.until is not none {
      fail Muddle("A sale is for good. Lend an animal that's to come back.")
    }

    deal = deal.with_sale(side, animal, Sale { count, day: first })
    :sale(side, animal)
  }
}

fn dollars_in(clause: Clause) -> Dollars {
  number = clause.number else fail Muddle("How much, or how many of what? Type help for examples.")
  Dollars.of(number) else fail Muddle("Nobody has that many dollars.")
}

fn add_advance(clause: Clause, edit deal: Deal) -> Term {
  amount = dollars_in(clause)

  // A loan to the buyer reads as if the seller gave it, so the broker has to be named as well.
  if clause.giver == :buyer or clause.giver == :seller and not clause.is_by_broker {
    fail Muddle("Only you lend money, and only to the buyer, as in \"I lend $100\".")
  }

  if (clause.day else 0) != 0
      or clause.lacks_later_day()
      or (clause.until else last_day) != last_day {
    fail Muddle("Your loan is always made today, and repaid on day {last_day}.")
  }

  deal.advance = amount
  :advance
}

fn add_payment(clause: Clause, edit deal: Deal) -> Term {
  amount = dollars_in(clause)
  if clause.giver == :seller or clause.is_by_broker { fail Muddle("It's the buyer who pays.") }
  if clause.until is not none or clause.lacks_later_day() {
    fail Muddle("Give the day of the payment, as in \"pay $300 on day 40\".")
  }

  day = clause.day else 0
  if day == 0 {
    deal.paid_today = amount
    :payment_today
  } else {
    deal.paid_later = amount
    deal.due = day
    :later_payment
  }
}

fn add_fee(clause: Clause, edit deal: Deal) -> Term {
  amount = dollars_in(clause)
  is_put_off = (clause.day else 0) != 0 or clause.lacks_later_day()
  if is_put_off or clause.until is not none { fail Muddle("Your fee is always paid today.") }
  deal.fee = Fee { amount, payer: clause.giver else :buyer }
  :fee
}

fn dropped_terms(tale: Tale, clause: Clause) -> List<Term> {
  if clause.has_money and (clause.names_animal() or clause.has_lift) { fail unjoined_drops() }
  sides = Side.all.filter(side => side == (clause.giver else side))
  var terms = List<Term>()
  if clause.is_fee {
    terms.push(:fee)
  } else if clause.is_guarantee() {
    if clause.is_about_animals() {
      for side in sides { terms.push(:vouching(side)) }
    } else {
      terms.push(:guarantee)
    }
  } else if clause.has_lift {
    for side in sides { terms.push(:lift(side)) }
  } else if clause.names_animal() {
    animal = animal_in(tale, clause)
    for side in sides {
      if clause.verb != :lend { terms.push(:sale(side, animal)) }
      if clause.verb != :give { terms.push(:loan(side, animal)) }
    }
  } else if clause.verb == :lend and (clause.is_by_broker or clause.has_money) {
    terms.push(:advance)
  } else if clause.has_money {
    if not clause.is_later and (clause.day else 0) == 0 { terms.push(:payment_today) }
    if clause.day != 0 { terms.push(:later_payment) }
  } else {
    fail Muddle(
      "Drop what? Name an animal, the payment, my loan, my fee, the lift, the guarantee or the vouching."
    )
  }

  terms
}

// A term's count or sum on the slate, its days, and who pays it if either trader might.
data Figures { amount: Int, first: Day = 0, last: Day? = none, payer: Side? = none }

// Returns none for a term that has no figures of its own.
fn Term.figures(self, deal: Deal) -> Figures? {
  match self {
    :sale(side, animal) => {
      sale = deal.pledge(side).lot(animal).sale
      Figures { amount: sale.count, first: sale.day }
    }
    :loan(side, animal) => {
      loan = deal.pledge(side).lot(animal).loan
      Figures { amount: loan.count, first: loan.first, last: loan.last }
    }
    :payment_today => Figures { amount: deal.paid_today }
    :later_payment => Figures { amount: deal.paid_later, first: deal.due }
    :advance => Figures { amount: deal.advance, last: last_day }
    :fee => Figures { amount: deal.fee.amount, payer: deal.fee.payer }
    :guarantee | :vouching(_) | :lift(_) => none
  }
}

fn Figures.agree_with(self, clause: Clause) -> Bool {
  (clause.number else if clause.is_single { 1 } else { @amount }) == @amount
    and (clause.day else @first) == @first
    and (clause.until is none or clause.until == @last)
    and (clause.giver is none or @payer is none or clause.giver == @payer)
}

// Keeps the terms that have any amount and days that a drop names. Fails if that leaves out all
// that's on the slate, as "drop $50" would when it's meant to lower a price.
fn matching(terms: [Term], clause: Clause, deal: Deal) -> List<Term> {
  found = terms.filter(term => term.figures(deal)?.agree_with(clause) else true)
  written = terms.filter(term => (term.figures(deal)?.amount else 0) > 0)
  if not written.is_empty() and not written.any(term => found.has(term)) {
    fail Muddle(
      "The slate has no such term to drop. To change an amount or a day, write the term again."
    )
  }

  found
}

// Rule 8: each promise in `left` is in `deal`, with the same count and days.
spec fn is_left_of(left: Deal, deal: Deal) -> Bool {
  is_pledge_left_of(left.seller, deal.seller)
    and is_pledge_left_of(left.buyer, deal.buyer)
    and (left.paid_today == 0 or left.paid_today == deal.paid_today)
    and (left.paid_later == 0 or left.paid_later == deal.paid_later and left.due == deal.due)
    and (if left.is_guaranteed { deal.is_guaranteed })
    and (left.advance == 0 or left.advance == deal.advance)
    and (left.fee.amount == 0 or left.fee == deal.fee)
}

spec fn is_pledge_left_of(left: Pledge, pledge: Pledge) -> Bool {
  (if left.gives_lift { pledge.gives_lift })
    and (if left.vouches { pledge.vouches })
    and every kind in 0..4 {
      (lot, original) = (left.lots[kind], pledge.lots[kind])
      (lot.sale.count == 0 or lot.sale == original.sale)
        and (lot.loan.count == 0 or lot.loan == original.loan)
    }
}

fn strike(term: Term, edit deal: Deal) {
  claim is_left_of(deal, old deal)

  match term {
    :sale(side, animal) => deal = deal.with_sale(side, animal, Sale {})
    :loan(side, animal) => deal = deal.with_loan(side, animal, Loan {})
    :payment_today => deal.paid_today = 0
    :later_payment => deal.paid_later = 0
    :advance => deal.advance = 0
    :guarantee => deal.is_guaranteed = false
    :vouching(side) => deal.pledge(side).vouches = false
    :lift(side) => deal.pledge(side).gives_lift = false
    :fee => deal.fee = Fee {}
  }
}

// Clears what's left over from terms that now promise nothing, so that two deals that read alike
// are equal.
fn tidy(take deal: Deal) -> Deal {
  claim is_left_of(result, old deal)
  claim if old deal.paid_later == 0 or old deal.due > 0 { is_tidy(result) }

  if deal.paid_later == 0 { deal = Deal { ..deal, due: 0, is_guaranteed: false } }
  if deal.fee.amount == 0 { deal.fee = Fee {} }
  for side in Side.all {
    edit pledge = deal.pledge(side)
    for edit lot in pledge.lots {
      if lot.sale.count == 0 { lot.sale = Sale {} }
      if lot.loan.count == 0 { lot.loan = Loan {} }
    }

    if pledge.lots.all(lot => lot.sale.count == 0) { pledge.vouches = false }
  }

  deal
}
