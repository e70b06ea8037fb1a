// Carries a loan over to the things that are listed with it, as in "lend 2 goats and a camel".
import ./clause { Clause }
import ./muddle { Muddle }
import ./part { Part }

// Follows one line, a part at a time. `loan` is the clause that began the list.
pub type Lending { loan: Clause? = none }

pub fn Lending.new() -> Lending { Lending {} }

// Returns the clause as a loan, if it's listed with one. Fails if it's a sum, since that may as
// well be a price, and a loan of money can come only from the broker.
pub fn Lending.carry(edit self, take clause: Clause, part: Part) -> Clause {
  if not @continues(clause, part) { @loan = none }
  if clause.verb == :lend and not (clause.is_on_loan or clause.is_dropped) { @loan = clause }
  loan = @loan else return clause
  if clause.verb == :lend or clause.is_for_good and clause.names_animal() { return clause }
  if clause.has_lift and not clause.is_lorry_itself { return clause }
  if not (clause.names_animal() or clause.has_lift) {
    fail Muddle("Is that sum lent or paid? Give it a verb, as in \"I lend $100\" or \"pay $100\".")
  }

  Clause { ..clause, verb: :lend, is_by_broker: clause.is_by_broker or loan.is_by_broker }
}

fn Lending.continues(self, clause: Clause, part: Part) -> Bool {
  if clause.is_dropped or clause.is_fee or (clause.verb else :lend) != :lend { return false }
  match part.link {
    :in_return => false
    :comma if not clause.names_animal() or @loan?.is_by_broker == true => false
    :comma | :list | :joiner => not part.has_verb
  }
}
