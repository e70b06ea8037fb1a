// Checks that a guarantee names just what it covers. The slate only notes that there is one, so any
// other detail would be lost.
import /src/deal { Animal, Day, Deal, last_day }
import /src/reading/clause { Clause }
import /src/reading/muddle { Muddle }

// Fails if the guarantee or the vouching in this clause doesn't fit the deal.
pub fn check_cover(clause: Clause, deal: Deal) {
  if clause.is_about_animals() {
    check_vouching(clause, deal)
  } else {
    check_guarantee(clause, deal)
  }
}

// Any sum or day in the broker's guarantee has to be the later payment's.
fn check_guarantee(clause: Clause, deal: Deal) {
  if deal.paid_later == 0 or (clause.number else deal.paid_later) != deal.paid_later {
    fail Muddle("A guarantee covers the whole of the later payment.")
  }

  if not agrees_on_day(clause, deal.due) or (clause.until else last_day) < deal.due {
    fail Muddle("A guarantee covers the later payment, which is on day {deal.due}.")
  }
}

// Any animal, count or day that's vouched for has to be a sale's.
fn check_vouching(clause: Clause, deal: Deal) {
  pledge = deal.pledge(clause.giver else :seller)
  sales = Animal.all
    .filter(
      animal => animal == (clause.animal else animal) and not (clause.has_camel and animal == :goat)
    )
    .map(animal => pledge.lot(animal).sale)
    .filter(sale => sale.count > 0)
  count = sales.sum(sale => Int(sale.count))
  if count == 0
      or (clause.number else count) != count
      or not sales.all(sale => agrees_on_day(clause, sale.day))
      or (clause.until else last_day) != last_day {
    fail Muddle("Vouching covers just what that trader sells on the slate, for the whole season.")
  }
}

// Says whether any day in a guarantee is this one. In "I guarantee it today" or "vouch for the
// camel now", the day is the promise's.
fn agrees_on_day(clause: Clause, day: Day) -> Bool {
  dates_promise = clause.number is none and (clause.is_now or not clause.names_thing())
  (clause.day else day) == day or clause.day == 0 and dates_promise
}
