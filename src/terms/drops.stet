// Finds the terms that a drop names, and takes them off the slate.
import /src/deal { Day, Deal, Fee, Loan, Pledge, Sale, Side, last_day }
import /src/reading/clause { Clause }
import /src/reading/muddle { Muddle, unjoined_drops }
import /src/tale { Tale }
import ./term { Term }
import ./writing { animal_in }

// Returns the terms that a drop takes from this deal.
pub fn dropped_terms(tale: Tale, clause: Clause, deal: Deal) -> List<Term> {
  matching(named_terms(tale, clause), clause, deal)
}

fn named_terms(tale: Tale, clause: Clause) -> List<Term> {
  if clause.has_money and (clause.names_animal() or clause.has_lift) { fail unjoined_drops() }
  sides = Side.all.filter(side => side == (clause.giver else side))
  var terms = List<Term>()
  if clause.is_fee {
    terms.push(:fee)
  } else if clause.is_guarantee() {
    if clause.is_about_animals() {
      for side in sides { terms.push(:vouching(side)) }
    } else {
      terms.push(:guarantee)
    }
  } else if clause.has_lift {
    for side in sides { terms.push(:lift(side)) }
  } else if clause.names_animal() {
    animal = animal_in(tale, clause)
    for side in sides {
      if clause.verb != :lend { terms.push(:sale(side, animal)) }
      if clause.verb != :give { terms.push(:loan(side, animal)) }
    }
  } else if clause.verb == :lend and (clause.is_by_broker or clause.has_money) {
    terms.push(:advance)
  } else if clause.has_money {
    if not clause.is_later and (clause.day else 0) == 0 { terms.push(:payment_today) }
    if clause.day != 0 { terms.push(:later_payment) }
  } else {
    fail Muddle(
      "Drop what? Name an animal, the payment, my loan, my fee, the lift, the guarantee or the vouching."
    )
  }

  terms
}

// Keeps the terms that have any amount and days that a drop names. Fails if that leaves out all
// that's on the slate, as "drop $50" would when it's meant to lower a price.
fn matching(terms: [Term], clause: Clause, deal: Deal) -> List<Term> {
  found = terms.filter(term => figures_of(term, deal)?.agree_with(clause) else true)
  written = terms.filter(term => (figures_of(term, deal)?.amount else 0) > 0)
  if not written.is_empty() and not written.any(term => found.has(term)) {
    fail Muddle(
      "The slate has no such term to drop. To change an amount or a day, write the term again."
    )
  }

  found
}

// A term's count or sum on the slate, its days, and who pays it if either trader might.
data Figures { amount: Int, first: Day = 0, last: Day? = none, payer: Side? = none }

// Returns none for a term that has no figures of its own.
fn figures_of(term: Term, deal: Deal) -> Figures? {
  match term {
    :sale(side, animal) => {
      sale = deal.pledge(side).lot(animal).sale
      Figures { amount: sale.count, first: sale.day }
    }
    :loan(side, animal) => {
      loan = deal.pledge(side).lot(animal).loan
      Figures { amount: loan.count, first: loan.first, last: loan.last }
    }
    :payment_today => Figures { amount: deal.paid_today }
    :later_payment => Figures { amount: deal.paid_later, first: deal.due }
    :advance => Figures { amount: deal.advance, last: last_day }
    :fee => Figures { amount: deal.fee.amount, payer: deal.fee.payer }
    :guarantee | :vouching(_) | :lift(_) => none
  }
}

fn Figures.agree_with(self, clause: Clause) -> Bool {
  (clause.number else if clause.is_single { 1 } else { @amount }) == @amount
    and (clause.day else @first) == @first
    and (clause.until is none or clause.until == @last)
    and (clause.giver is none or @payer is none or clause.giver == @payer)
}

pub fn strike(term: Term, edit deal: Deal) {
  claim is_left_of(deal, old deal)

  match term {
    :sale(side, animal) => deal = deal.with_sale(side, animal, Sale {})
    :loan(side, animal) => deal = deal.with_loan(side, animal, Loan {})
    :payment_today => deal.paid_today = 0
    :later_payment => deal.paid_later = 0
    :advance => deal.advance = 0
    :guarantee => deal.is_guaranteed = false
    :vouching(side) => deal.pledge(side).vouches = false
    :lift(side) => deal.pledge(side).gives_lift = false
    :fee => deal.fee = Fee {}
  }
}

// Rule 8: each promise in `left` is in `deal`, with the same count and days.
pub spec fn is_left_of(left: Deal, deal: Deal) -> Bool {
  is_pledge_left_of(left.seller, deal.seller)
    and is_pledge_left_of(left.buyer, deal.buyer)
    and (left.paid_today == 0 or left.paid_today == deal.paid_today)
    and (left.paid_later == 0 or left.paid_later == deal.paid_later and left.due == deal.due)
    and (if left.is_guaranteed { deal.is_guaranteed })
    and (left.advance == 0 or left.advance == deal.advance)
    and (left.fee.amount == 0 or left.fee == deal.fee)
}

spec fn is_pledge_left_of(left: Pledge, pledge: Pledge) -> Bool {
  (if left.gives_lift { pledge.gives_lift })
    and (if left.vouches { pledge.vouches })
    and every kind in 0..4 {
      (lot, original) = (left.lots[kind], pledge.lots[kind])
      (lot.sale.count == 0 or lot.sale == original.sale)
        and (lot.loan.count == 0 or lot.loan == original.loan)
    }
}
