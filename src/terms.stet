// Turns a line such as "sell a milk camel for $600 and 5 goats" into changes to a deal.
import ./deal { Deal, Fee, Loan, Sale, Side, is_tidy }
import ./reading/address { Address }
import ./reading/clause { Clause }
import ./reading/muddle { Muddle, which_day }
import ./reading/part { Part, is_separator, parts_of }
import ./reading/reader { Reader }
import ./tale { Tale }
import ./terms/drops { dropped_terms, is_left_of, strike }
import ./terms/guarantees { check_cover }
import ./terms/term { Term }
import ./terms/writing { add }

// Returns the deal with these terms added. Each replaces any earlier line's term on the same thing,
// but no part of the line may undo another.
pub fn amend(tale: Tale, slate: Deal, line: [Text], address: Address? = none) -> Deal {
  claim if succeeds and add never called { is_left_of(result, slate) }
  claim if succeeds and is_tidy(slate) { is_tidy(result) }

  parts = parts_of(tale, line)
  write_parts(tale, slate, parts, Reader(parts, address))
}

// Says whether the line is a whole trade, as "the goat for the camel" is and "less for it" isn't.
pub fn is_trade(tale: Tale, slate: Deal, line: [Text]) -> Bool {
  at = line.find_where(word => word == "for") else return false
  parts = parts_of(tale, line) catch _ { return false }

  // This is a dry run. A trade that goes the wrong way is still a trade.
  _ = write_parts(tale, slate, parts, Reader.literal(parts)) catch _ { return false }
  is_separator(tale, line, at) catch _ { false }
}

fn write_parts(tale: Tale, slate: Deal, parts: [Part], take reader: Reader) -> Deal {
  claim if succeeds and add never called { is_left_of(result, slate) }
  claim if succeeds and is_tidy(slate) { is_tidy(result) }

  var deal = slate
  var written = List<Term>()
  var guarantees = List<Clause>()
  var has_later_day = false
  for index, part in parts {
    invariant if add never called { is_left_of(deal, slate) }

    // This is the one part of being tidy that `tidy` can't restore.
    invariant if is_tidy(slate) and deal.paid_later > 0 { deal.due > 0 }

    clause = reader.read(tale, parts, index)
    if clause.is_dropped {
      for term in dropped_terms(tale, clause, deal) {
        if written.has(term) {
          fail Muddle("That line sets {term.title()}, and then drops it.")
        }

        strike(term, edit deal)
      }
    } else {
      term = add(tale, clause, edit deal)
      if written.has(term) { fail set_twice(term) }
      written.push(term)
      if term.receiver() is some(side) { reader.note(clause, side) }
      if term is :guarantee | :vouching(_) { guarantees.push(clause) }
      if has_later_day and term.has_day() and points_back(clause, part) { fail which_day() }

      if (clause.day else 0) > 0 or (clause.until else 0) > 0 { has_later_day = true }
    }
  }

  // A later part of the line may have changed what's guaranteed.
  for clause in guarantees { check_cover(clause, deal) }

  tidy(deal)
}

// Says whether a clause is dated by an earlier one, as "then pay $5" and "pay $5 10 days later"
// are.
fn points_back(clause: Clause, part: Part) -> Bool {
  is_beside_then = part.before is [.., "then"] | [.., "then", ","] or part.after is ["then", ..]
  clause.is_day_relative or clause.day is none and is_beside_then
}

fn set_twice(term: Term) -> Muddle {
  if term == :later_payment {
    return Muddle("A deal has one payment today, and one on a later day.")
  }

  Muddle("That line sets {term.title()} twice.")
}

// Clears what's left over from terms that now promise nothing, so that two deals that read alike
// are equal.
fn tidy(take deal: Deal) -> Deal {
  claim is_left_of(result, old deal)
  claim if old deal.paid_later == 0 or old deal.due > 0 { is_tidy(result) }

  if deal.paid_later == 0 { deal = Deal { ..deal, due: 0, is_guaranteed: false } }
  if deal.fee.amount == 0 { deal.fee = Fee {} }
  for side in Side.all {
    edit pledge = deal.pledge(side)
    for edit lot in pledge.lots {
      if lot.sale.count == 0 { lot.sale = Sale {} }
      if lot.loan.count == 0 { lot.loan = Loan {} }
    }

    if pledge.lots.all(lot => lot.sale.count == 0) { pledge.vouches = false }
  }

  deal
}
