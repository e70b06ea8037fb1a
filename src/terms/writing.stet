// Writes one clause into a deal, as the term that it sets.
import /src/deal { Animal, Deal, Dollars, Fee, Head, Loan, Pledge, Sale, Side, last_day }
import /src/reading/clause { Clause }
import /src/reading/muddle { Muddle, mixed_terms }
import /src/tale { Tale }
import ./term { Term }

// Writes one clause into the deal, and returns the term that it set.
pub fn add(tale: Tale, clause: Clause, edit deal: Deal) -> Term {
  claim if old deal.paid_later == 0 or old deal.due > 0 { deal.paid_later == 0 or deal.due > 0 }

  // Rule 10: a price leaves each sale's count and day, unless the clause gives a new one.
  claim if clause.keeps_sale {
    keeps_sales(clause, deal.seller, (old deal).seller)
      and keeps_sales(clause, deal.buyer, (old deal).buyer)
  }

  // Rule 11: what's read as one trader's doing is never written as anyone else's.
  claim if clause.giver is some(side) and not clause.is_by_broker and not clause.is_fee {
    binds_only(side, deal, old deal)
  }

  // Rule 12: what's read as a loan is never written as a gift or a payment.
  claim if clause.verb == :lend { has_same_transfers(deal, old deal) }

  // A fee is that trader's too, or else the buyer's. It replaces any other fee, and nothing else.
  claim if clause.is_fee {
    deal == Deal { ..old deal, fee: deal.fee }
      and if succeeds {
        deal.fee.payer == (clause.giver else :buyer) and clause.number == Int(deal.fee.amount)
      } else {
        deal.fee == (old deal).fee
      }
  } else {
    deal.fee == (old deal).fee
  }

  if clause.is_fee {
    add_fee(clause, edit deal)
  } else if clause.is_guarantee() {
    add_guarantee(clause, edit deal)
  } else if clause.has_lift {
    add_lift(tale, clause, edit deal)
  } else if clause.names_animal() {
    add_animals(tale, clause, edit deal)
  } else if clause.verb == :lend {
    add_advance(clause, edit deal)
  } else {
    add_payment(clause, edit deal)
  }
}

spec fn keeps_sales(clause: Clause, pledge: Pledge, before: Pledge) -> Bool {
  every kind in 0..4 {
    (sale, was) = (pledge.lots[kind].sale, before.lots[kind].sale)
    if was.count > 0 {
      (sale.count == was.count or clause.number == Int(sale.count))
        and (sale.day == was.day or clause.day == sale.day)
    }
  }
}

// Says whether the same animals and money pass between the traders for good in both deals.
spec fn has_same_transfers(deal: Deal, before: Deal) -> Bool {
  (deal.paid_today, deal.paid_later, deal.due) == (before.paid_today, before.paid_later, before.due)
    and every kind in 0..4 {
      deal.seller.lots[kind].sale == before.seller.lots[kind].sale
        and deal.buyer.lots[kind].sale == before.buyer.lots[kind].sale
    }
}

// Says whether the two deals differ only in what this trader promises.
spec fn binds_only(side: Side, deal: Deal, before: Deal) -> Bool {
  match side {
    :seller => deal == Deal { ..before, seller: deal.seller }
    :buyer => deal.seller == before.seller
      and deal.advance == before.advance
      and deal.is_guaranteed == before.is_guaranteed
      and deal.fee == before.fee
  }
}

fn add_lift(tale: Tale, clause: Clause, edit deal: Deal) -> Term {
  if clause.is_by_broker {
    fail Muddle("You have no lorry of your own. Name the trader.")
  }

  if clause.is_lorry_itself and clause.verb != :lend {
    fail Muddle("A lorry isn't for sale, but its owner can give a lift.")
  }

  is_put_off = (clause.day else 0) > 1 or clause.lacks_later_day()
  if (clause.number else 1) != 1 or is_put_off or clause.until is not none {
    fail Muddle("A lift is one trip home, right away. Just say \"give a lift\".")
  }

  side = clause.giver else if tale.means.seller.has_lorry { Side.seller } else { Side.buyer }
  deal.pledge(side).gives_lift = true
  :lift(side)
}

fn add_guarantee(clause: Clause, edit deal: Deal) -> Term {
  if clause.is_about_animals() {
    if clause.is_by_broker { fail Muddle("Only a trader can vouch for an animal.") }
    side = clause.giver else :seller
    edit pledge = deal.pledge(side)
    if pledge.lots.all(lot => lot.sale.count == 0) {
      fail Muddle("A trader can only vouch for animals that they sell. Write the sale first.")
    }

    pledge.vouches = true
    return :vouching(side)
  }

  if clause.giver is not none and not clause.is_by_broker {
    fail Muddle("Only you can guarantee a payment. Say \"I guarantee the payment\".")
  }

  if deal.paid_later == 0 {
    fail Muddle("There's no later payment to guarantee. Write that first.")
  }

  deal.is_guaranteed = true
  :guarantee
}

fn add_animals(tale: Tale, clause: Clause, edit deal: Deal) -> Term {
  if clause.is_by_broker {
    fail Muddle("You have no animals of your own. Name the trader.")
  }

  if clause.has_money and clause.verb != :pay or clause.lacks_later_day() { fail mixed_terms() }

  (side, animal) = priced_sale(tale, clause, deal) else {
    kind = animal_in(tale, clause)
    (giver_in(tale, clause, kind), kind)
  }

  sale = deal.pledge(side).lot(animal).sale
  is_kept = clause.keeps_sale and clause.verb != :lend and sale.count > 0
  if clause.is_plural and clause.number is none and not is_kept {
    fail Muddle("How many {animal.noun}s?")
  }

  implied = if is_kept { sale } else { Sale { count: 1, day: 0 } }
  count = Head.of(clause.number else implied.count)
    else fail Muddle("Nobody has that many {animal.noun}s.")
  first = clause.day else implied.day
  if clause.verb == :lend {
    if clause.is_for_good {
      fail Muddle("A loan comes back. Give an animal that's to stay.")
    }

    if clause.is_day_vague {
      fail Muddle(
        "Give a loan's days as in \"from day 10\", \"for 30 days\" or \"for the season\"."
      )
    }

    last = clause.until else last_day
    if last < first { fail Muddle("A loan can't end before it begins.") }
    deal = deal.with_loan(side, animal, Loan { count, first, last })
    :loan(side, animal)
  } else {
    if clause.until is not none {
      fail Muddle("A sale is for good. Lend an animal that's to come back.")
    }

    deal = deal.with_sale(side, animal, Sale { count, day: first })
    :sale(side, animal)
  }
}

// Returns the giver and the kind of the sale that a price is named for, if just one sale fits.
fn priced_sale(tale: Tale, clause: Clause, deal: Deal) -> (Side, Animal)? {
  claim if result is some((side, _)) { side == (clause.giver else side) }

  if not clause.keeps_sale or clause.verb == :lend { return none }
  var found: (Side, Animal)? = none
  for animal in Animal.all {
    if not clause.can_mean(animal) { continue }
    for side in owners(tale, animal) {
      if side != (clause.giver else side) or deal.pledge(side).lot(animal).sale.count == 0 {
        continue
      }

      if found is not none { return none }
      found = (side, animal)
    }
  }

  found
}

pub fn animal_in(tale: Tale, clause: Clause) -> Animal {
  if clause.animal is some(animal) { return animal }
  kinds = Animal.all.filter(animal => {
    animal != :goat and owners(tale, animal).any(side => side == (clause.giver else side))
  })

  [kind] = kinds else fail Muddle("Which kind of camel: milk, young or pack?")
  kind
}

fn giver_in(tale: Tale, clause: Clause, animal: Animal) -> Side {
  if clause.giver is some(side) { return side }
  match owners(tale, animal) {
    [] => fail Muddle("Neither of them has a {animal.noun}.")
    [owner] => owner
    else => fail Muddle("Whose {animal.noun}s? Put the giver's name first.")
  }
}

fn owners(tale: Tale, animal: Animal) -> List<Side> {
  Side.all.filter(side => tale.means.stock(side).count(animal) > 0)
}

fn add_advance(clause: Clause, edit deal: Deal) -> Term {
  amount = dollars_in(clause)

  // A loan to the buyer reads as if the seller gave it, so the broker has to be named as well.
  if clause.giver == :buyer or clause.giver == :seller and not clause.is_by_broker {
    fail Muddle("Only you lend money, and only to the buyer, as in \"I lend $100\".")
  }

  if (clause.day else 0) != 0
      or clause.lacks_later_day()
      or (clause.until else last_day) != last_day {
    fail Muddle("Your loan is always made today, and repaid on day {last_day}.")
  }

  deal.advance = amount
  :advance
}

fn add_payment(clause: Clause, edit deal: Deal) -> Term {
  amount = dollars_in(clause)
  if clause.giver == :seller or clause.is_by_broker { fail Muddle("It's the buyer who pays.") }
  if clause.until is not none or clause.lacks_later_day() {
    fail Muddle("Give the day of the payment, as in \"pay $300 on day 40\".")
  }

  day = clause.day else 0
  if day == 0 {
    deal.paid_today = amount
    :payment_today
  } else {
    deal.paid_later = amount
    deal.due = day
    :later_payment
  }
}

fn add_fee(clause: Clause, edit deal: Deal) -> Term {
  amount = dollars_in(clause)
  is_put_off = (clause.day else 0) != 0 or clause.lacks_later_day()
  if is_put_off or clause.until is not none { fail Muddle("Your fee is always paid today.") }
  deal.fee = Fee { amount, payer: clause.giver else :buyer }
  :fee
}

fn dollars_in(clause: Clause) -> Dollars {
  number = clause.number else fail Muddle("How much, or how many of what? Type help for examples.")
  Dollars.of(number) else fail Muddle("Nobody has that many dollars.")
}
