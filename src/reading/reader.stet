// Reads each part of a line, and fills in what it takes from the rest of the line.
//
// Who gives a thing is settled by the first of these that says so:
// 1. The part itself, as in "a goat from Warsame".
// 2. The trader that the line is offered to, as in "offer Hodan a goat".
// 3. The subject, as in "Warsame gives a lift and a goat".
// 4. The list that it's in, as in "give Hodan $5 and a goat" or "sell the camel for a goat".
//
// After the part itself, they go from what's said of the whole line to what's said of a few things.
// A later one never overrules an earlier. If it disagrees, the line is turned away, or the thing is
// left out of its list if it follows just a comma. If none says, the term's writer goes by who has
// the thing.
import /src/deal { Side }
import /src/tale { Tale }
import /src/words { is_among, mention }
import ./address { Address, count_offered, without_listener }
import ./clause { Clause }
import ./giver { given_to }
import ./grammar { count_actions }
import ./listing { Listing }
import ./muddle { Muddle, unjoined_drops }
import ./part { Part, has_own_verb }
import ./pronoun { with_names }
import ./subject { Subject }
import ./vocabulary { animal_nouns, animal_of, verb_of }

pub type Reader {
  address: Address?,
  offered_count: Int,
  implies_givers: Bool = true,
  subject: Subject,
  list: Listing = Listing(),
  previous: Clause = Clause {},
  is_traded: Bool,  // The clause is on one side of a "for".
}

pub fn Reader.new(parts: [Part], address: Address?) -> Reader {
  Reader {
    address,
    offered_count: count_offered(parts),
    subject: Subject(address),
    is_traded: opens_with_trade(parts),
  }
}

// Returns a reader that leaves each part's giver as the part has it, and so never objects to which
// way a thing goes.
pub fn Reader.literal(parts: [Part]) -> Reader {
  Reader { ..Reader(parts, none), implies_givers: false }
}

// The parts have to be read in order.
pub fn Reader.read(edit self, tale: Tale, parts: [Part], index: Size) -> Clause {
  typed = parts[index]
  words = with_names(tale, @subject.restored_in(without_listener(tale, typed.words)))
  has_verb = typed.has_verb or words != typed.words and count_actions(tale, words) > 0
  part = Part { ..typed, words, has_verb }
  follows_for = part.link == :in_return

  var clause = @as_offered(tale, read_after(tale, @previous, words, follows_for), index)
  @list.advance(tale, clause, part, is_named: @subject.is_named())

  // This comes first, since a thing in the broker's loan is no trader's to give.
  clause = @list.with_loan(clause)
  if @implies_givers { clause = @assign(tale, clause, part) }

  @is_traded = follows_for
    or @is_traded and clause.verb is none
    or clause.verb == :give and opens_with_trade(parts[index + 1..])
  clause.keeps_sale = @is_traded and names_known_animal(tale, clause, words)
  @subject.note(tale, clause, part, typed.words)
  @previous = clause
  clause
}

// Returns the clause as something that goes to the trader that it's offered to, if it is. A sum is
// the price or a fee, whoever hears it.
fn Reader.as_offered(self, tale: Tale, take clause: Clause, index: Size) -> Clause {
  // Rule 11: an offer never overrules a part's own giver, and changes nothing else.
  claim if succeeds and (old clause).giver is not none { result.giver == (old clause).giver }
  claim if succeeds { result == Clause { ..old clause, giver: result.giver } }

  if @address is some(:offered(side)) and index < @offered_count and not clause.is_sum() {
    given_to(tale, clause, side)
  } else {
    clause
  }
}

// Returns the clause with any giver that its subject or its list implies.
fn Reader.assign(edit self, tale: Tale, take clause: Clause, part: Part) -> Clause {
  // Rule 11: neither overrules a giver that's already known, or changes anything else.
  claim if succeeds and (old clause).giver is not none { result.giver == (old clause).giver }
  claim if succeeds { result == Clause { ..old clause, giver: result.giver } }

  clause = @subject.assign(tale, clause, part, edit @list.deed)
  @list.assign(tale, clause, part)
}

// Takes note of a clause that's been written, and of who gets what it promises.
pub fn Reader.note(edit self, clause: Clause, receiver: Side) { @list.note(clause, receiver) }

// Reads a clause, and carries a "drop" over to it from the one before.
fn read_after(tale: Tale, previous: Clause, words: [Text], follows_for: Bool) -> Clause {
  var clause = Clause.read(tale, words)
  if previous.is_dropped and not clause.is_dropped and not has_own_verb(tale, words) {
    if follows_for { fail unjoined_drops() }
    clause.is_dropped = true
  }

  if not previous.is_dropped and may_only_explain(previous, clause, follows_for) {
    fail Muddle(
      "A guarantee or a loan of yours needn't say what it's for. Start any other term with a verb."
    )
  }

  if not previous.is_dropped { check_fee_stands_alone(previous, clause, follows_for) }
  clause
}

// Says whether a clause may not be a term at all. The camel isn't one in "I guarantee the payment
// for the camel", "vouch for the goats and the camel" or "I lend $100 for the camel".
fn may_only_explain(previous: Clause, clause: Clause, follows_for: Bool) -> Bool {
  if clause.verb is not none or clause.is_dropped or clause.has_lift { return false }
  if previous.is_guarantee() {
    return clause.names_animal() or not previous.is_about_animals()
  }

  follows_for and previous.verb == :lend and not previous.names_animal() and not previous.has_lift
}

// "Lend a goat for a fee of $5" may mean rent, and "pay me $5 and 2 goats" is no gift to a trader.
fn check_fee_stands_alone(previous: Clause, clause: Clause, follows_for: Bool) {
  is_listed = clause.verb is none and not (clause.is_dropped or clause.has_lift)
  if follows_for and (previous.is_fee or clause.is_fee) or previous.is_fee and is_listed {
    fail Muddle("Your fee is one sum, and stands by itself. Start any other term with a verb.")
  }
}

// Says whether a "for" brings in a price before any verb, as in "the camel and the goats for $900".
fn opens_with_trade(parts: [Part]) -> Bool {
  for part in parts {
    if part.link == :in_return { return true }
    if part.words.any(word => verb_of(word) is not none) { return false }
  }

  false
}

// Tells "the camels", "2 of her goats" and "Subax" from "a camel", "2 camels" and "goats".
fn names_known_animal(tale: Tale, clause: Clause, words: [Text]) -> Bool {
  if tale.pet is some((name, _)) and words.has(name) { return true }
  at = words.find_where(word => is_among(word, animal_nouns) or animal_of(tale, word) is not none)
    else return false
  mention(words[..at], "the his her their that s")
    or not (mention(words[..at], "a an") or clause.is_plural or clause.number is not none)
}
