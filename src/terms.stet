// Turns a line such as "sell a milk camel for $600 and 5 goats" into changes to a deal.
import ./deal { Animal, Day, Deal, Fee, Loan, Pledge, Sale, Side, is_tidy, last_day }
import ./reading/clause { Clause }
import ./reading/muddle { Muddle, unjoined_drops, which_day }
import ./reading/part { Part, is_separator, parts_of }
import ./reading/phrases { begins_with_fee }
import ./reading/reader { Reader }
import ./reading/request { Address }
import ./reading/vocabulary { is_drop, is_lift, number_of, verb_of }
import ./tale { Tale }
import ./terms/term { Term }
import ./terms/writing { add, animal_in }
import ./words { is_among }

// Tells terms from questions, by the first word after any subject.
pub fn are_terms(tale: Tale, line: [Text]) -> Bool {
  at = line.find_where(word => {
    tale.side_named(word) is none and not is_among(word, "i ll will a the ,")
  }) else return false

  first = line[at]
  verb_of(first) is not none
    or number_of(first) is not none
    or first == "$"
    or is_drop(first)
    or is_lift(first)
    or begins_with_fee(tale, line[at..])
}

// Returns the deal with these terms added. Each replaces any earlier line's term on the same thing,
// but no part of the line may undo another.
pub fn amend(tale: Tale, slate: Deal, line: [Text], address: Address? = none) -> Deal {
  claim if succeeds and add never called { is_left_of(result, slate) }
  claim if succeeds and is_tidy(slate) { is_tidy(result) }

  parts = parts_of(tale, line)
  var deal = slate
  var reader = Reader(parts, address)
  var written = List<Term>()
  var guarantees = List<Clause>()
  var has_later_day = false
  for index, part in parts {
    invariant if add never called { is_left_of(deal, slate) }

    // This is the one part of being tidy that `tidy` can't restore.
    invariant if is_tidy(slate) and deal.paid_later > 0 { deal.due > 0 }

    clause = reader.read(tale, parts, index)
    if clause.is_dropped {
      for term in matching(dropped_terms(tale, clause), clause, deal) {
        if written.has(term) {
          fail Muddle("That line sets {term.title()}, and then drops it.")
        }

        strike(term, edit deal)
      }
    } else {
      term = add(tale, clause, edit deal)
      if written.has(term) { fail set_twice(term) }
      written.push(term)
      if term.receiver() is some(side) { reader.note(clause, side) }
      if term is :guarantee | :vouching(_) { guarantees.push(clause) }
      if has_later_day and term.has_day() and points_back(clause, part) { fail which_day() }

      if (clause.day else 0) > 0 or (clause.until else 0) > 0 { has_later_day = true }
    }
  }

  // A later part of the line may have changed what's guaranteed.
  for clause in guarantees {
    if clause.is_about_animals() {
      check_vouching(clause, deal)
    } else {
      check_guarantee(clause, deal)
    }
  }

  tidy(deal)
}

// Says whether a clause is dated by an earlier one, as "then pay $5" and "pay $5 10 days later"
// are.
fn points_back(clause: Clause, part: Part) -> Bool {
  is_beside_then = part.before is [.., "then"] | [.., "then", ","] or part.after is ["then", ..]
  clause.is_day_relative or clause.day is none and is_beside_then
}

// Says whether the line is a whole trade, as "the goat for the camel" is and "less for it" isn't.
pub fn is_trade(tale: Tale, slate: Deal, line: [Text]) -> Bool {
  at = line.find_where(word => word == "for") else return false
  _ = amend(tale, slate, line, :on_trial) catch _ { return false }
  is_separator(tale, line, at) catch _ { false }
}

fn set_twice(term: Term) -> Muddle {
  if term == :later_payment {
    return Muddle("A deal has one payment today, and one on a later day.")
  }

  Muddle("That line sets {term.title()} twice.")
}

// Says whether any day in a guarantee is this one. In "I guarantee it today" or "vouch for the
// camel now", the day is the promise's.
fn agrees_on_day(clause: Clause, day: Day) -> Bool {
  dates_promise = clause.number is none and (clause.is_now or not clause.names_thing())
  (clause.day else day) == day or clause.day == 0 and dates_promise
}

// The slate only notes that there's a guarantee, so any sum or day in it has to be the payment's.
fn check_guarantee(clause: Clause, deal: Deal) {
  if deal.paid_later == 0 or (clause.number else deal.paid_later) != deal.paid_later {
    fail Muddle("A guarantee covers the whole of the later payment.")
  }

  if not agrees_on_day(clause, deal.due) or (clause.until else last_day) < deal.due {
    fail Muddle("A guarantee covers the later payment, which is on day {deal.due}.")
  }
}

// In the same way, any animal, count or day that's vouched for has to be a sale's.
fn check_vouching(clause: Clause, deal: Deal) {
  pledge = deal.pledge(clause.giver else :seller)
  sales = Animal.all
    .filter(
      animal => animal == (clause.animal else animal) and not (clause.has_camel and animal == :goat)
    )
    .map(animal => pledge.lot(animal).sale)
    .filter(sale => sale.count > 0)
  count = sales.sum(sale => Int(sale.count))
  if count == 0
      or (clause.number else count) != count
      or not sales.all(sale => agrees_on_day(clause, sale.day))
      or (clause.until else last_day) != last_day {
    fail Muddle("Vouching covers just what that trader sells on the slate, for the whole season.")
  }
}

fn dropped_terms(tale: Tale, clause: Clause) -> List<Term> {
  if clause.has_money and (clause.names_animal() or clause.has_lift) { fail unjoined_drops() }
  sides = Side.all.filter(side => side == (clause.giver else side))
  var terms = List<Term>()
  if clause.is_fee {
    terms.push(:fee)
  } else if clause.is_guarantee() {
    if clause.is_about_animals() {
      for side in sides { terms.push(:vouching(side)) }
    } else {
      terms.push(:guarantee)
    }
  } else if clause.has_lift {
    for side in sides { terms.push(:lift(side)) }
  } else if clause.names_animal() {
    animal = animal_in(tale, clause)
    for side in sides {
      if clause.verb != :lend { terms.push(:sale(side, animal)) }
      if clause.verb != :give { terms.push(:loan(side, animal)) }
    }
  } else if clause.verb == :lend and (clause.is_by_broker or clause.has_money) {
    terms.push(:advance)
  } else if clause.has_money {
    if not clause.is_later and (clause.day else 0) == 0 { terms.push(:payment_today) }
    if clause.day != 0 { terms.push(:later_payment) }
  } else {
    fail Muddle(
      "Drop what? Name an animal, the payment, my loan, my fee, the lift, the guarantee or the vouching."
    )
  }

  terms
}

// A term's count or sum on the slate, its days, and who pays it if either trader might.
data Figures { amount: Int, first: Day = 0, last: Day? = none, payer: Side? = none }

// Returns none for a term that has no figures of its own.
fn figures_of(term: Term, deal: Deal) -> Figures? {
  match term {
    :sale(side, animal) => {
      sale = deal.pledge(side).lot(animal).sale
      Figures { amount: sale.count, first: sale.day }
    }
    :loan(side, animal) => {
      loan = deal.pledge(side).lot(animal).loan
      Figures { amount: loan.count, first: loan.first, last: loan.last }
    }
    :payment_today => Figures { amount: deal.paid_today }
    :later_payment => Figures { amount: deal.paid_later, first: deal.due }
    :advance => Figures { amount: deal.advance, last: last_day }
    :fee => Figures { amount: deal.fee.amount, payer: deal.fee.payer }
    :guarantee | :vouching(_) | :lift(_) => none
  }
}

fn Figures.agree_with(self, clause: Clause) -> Bool {
  (clause.number else if clause.is_single { 1 } else { @amount }) == @amount
    and (clause.day else @first) == @first
    and (clause.until is none or clause.until == @last)
    and (clause.giver is none or @payer is none or clause.giver == @payer)
}

// Keeps the terms that have any amount and days that a drop names. Fails if that leaves out all
// that's on the slate, as "drop $50" would when it's meant to lower a price.
fn matching(terms: [Term], clause: Clause, deal: Deal) -> List<Term> {
  found = terms.filter(term => figures_of(term, deal)?.agree_with(clause) else true)
  written = terms.filter(term => (figures_of(term, deal)?.amount else 0) > 0)
  if not written.is_empty() and not written.any(term => found.has(term)) {
    fail Muddle(
      "The slate has no such term to drop. To change an amount or a day, write the term again."
    )
  }

  found
}

// Rule 8: each promise in `left` is in `deal`, with the same count and days.
spec fn is_left_of(left: Deal, deal: Deal) -> Bool {
  is_pledge_left_of(left.seller, deal.seller)
    and is_pledge_left_of(left.buyer, deal.buyer)
    and (left.paid_today == 0 or left.paid_today == deal.paid_today)
    and (left.paid_later == 0 or left.paid_later == deal.paid_later and left.due == deal.due)
    and (if left.is_guaranteed { deal.is_guaranteed })
    and (left.advance == 0 or left.advance == deal.advance)
    and (left.fee.amount == 0 or left.fee == deal.fee)
}

spec fn is_pledge_left_of(left: Pledge, pledge: Pledge) -> Bool {
  (if left.gives_lift { pledge.gives_lift })
    and (if left.vouches { pledge.vouches })
    and every kind in 0..4 {
      (lot, original) = (left.lots[kind], pledge.lots[kind])
      (lot.sale.count == 0 or lot.sale == original.sale)
        and (lot.loan.count == 0 or lot.loan == original.loan)
    }
}

fn strike(term: Term, edit deal: Deal) {
  claim is_left_of(deal, old deal)

  match term {
    :sale(side, animal) => deal = deal.with_sale(side, animal, Sale {})
    :loan(side, animal) => deal = deal.with_loan(side, animal, Loan {})
    :payment_today => deal.paid_today = 0
    :later_payment => deal.paid_later = 0
    :advance => deal.advance = 0
    :guarantee => deal.is_guaranteed = false
    :vouching(side) => deal.pledge(side).vouches = false
    :lift(side) => deal.pledge(side).gives_lift = false
    :fee => deal.fee = Fee {}
  }
}

// Clears what's left over from terms that now promise nothing, so that two deals that read alike
// are equal.
fn tidy(take deal: Deal) -> Deal {
  claim is_left_of(result, old deal)
  claim if old deal.paid_later == 0 or old deal.due > 0 { is_tidy(result) }

  if deal.paid_later == 0 { deal = Deal { ..deal, due: 0, is_guaranteed: false } }
  if deal.fee.amount == 0 { deal.fee = Fee {} }
  for side in Side.all {
    edit pledge = deal.pledge(side)
    for edit lot in pledge.lots {
      if lot.sale.count == 0 { lot.sale = Sale {} }
      if lot.loan.count == 0 { lot.loan = Loan {} }
    }

    if pledge.lots.all(lot => lot.sale.count == 0) { pledge.vouches = false }
  }

  deal
}
