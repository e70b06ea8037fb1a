// Fills in who gives a thing, once the rest of its line has said which way it goes. A giver that's
// already known is never changed, and the line is turned away if the two disagree.
import /src/deal { Animal, Side }
import /src/tale { Tale }
import ./clause { Clause }
import ./muddle { Muddle, not_a_fee }

// Returns the clause as something that this trader gives.
pub fn given_by(tale: Tale, take clause: Clause, giver: Side) -> Clause {
  // Rule 11: what a trader is to give is theirs alone.
  claim if succeeds { result.giver == giver and not result.is_by_broker }

  if clause.giver == giver.other() or clause.is_by_broker {
    fail Muddle("You can't ask {tale.trader(giver).name} to give what's someone else's.")
  }

  if clause.giver is none {
    clause.giver = giver
    check_is_owned(tale, clause)
  }

  clause
}

// Returns the clause as something that this trader gets, from the other or from the broker.
pub fn given_to(tale: Tale, take clause: Clause, receiver: Side) -> Clause {
  // Rule 11: what a trader is to get isn't from them.
  claim if succeeds { result.giver != receiver }

  if clause.is_fee { fail not_a_fee() }
  if clause.giver == receiver {
    fail Muddle("You can't ask {tale.trader(receiver).name} to take what's already theirs.")
  }

  if clause.giver is none and not comes_from_broker(clause, receiver) {
    clause.giver = receiver.other()
    check_is_owned(tale, clause)
  }

  clause
}

// The broker lends money to the buyer, and guarantees money to the seller.
fn comes_from_broker(clause: Clause, receiver: Side) -> Bool {
  if clause.names_animal() or clause.has_lift { return false }
  match receiver {
    :buyer => clause.verb == :lend
    :seller => clause.verb == :guarantee
  }
}

// Fails if the clause's giver has no animal of the kind that it names.
pub fn check_is_owned(tale: Tale, clause: Clause) {
  giver = clause.giver else return
  if not clause.names_animal() { return }
  kinds = Animal.all.filter(kind => clause.can_mean(kind))
  if kinds.all(kind => tale.means.stock(giver).count(kind) == 0) {
    noun = clause.animal?.noun else "camel"
    fail Muddle("{tale.trader(giver).name} has no {noun}s.")
  }
}
