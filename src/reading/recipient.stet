// Makes all of a list go to the trader who is named at one end, as in "give Jama $5 and a lift".
import /src/deal { Side }
import /src/tale { Tale }
import /src/words { is_among }
import ./clause { Clause }
import ./giver { given_to }
import ./grammar { leading_person }
import ./muddle { Muddle }
import ./part { Part }
import ./vocabulary { can_be_verb, is_selling, verb_of }

// Follows the things that have been listed since the last verb or "for".
pub type Recipient {
  named: Side? = none,
  is_sale: Bool = false,     // A sum in the list is then a price.
  is_price: Bool = false,    // The list follows "for", and so is left to Trade.
  guessed: List<Side> = [],  // Who gets each thing whose giver the line didn't say.
}

pub fn Recipient.new() -> Recipient { Recipient {} }

// Returns the clause with the giver that its list implies. Fails if the list goes both ways.
pub fn Recipient.assign(edit self, tale: Tale, take clause: Clause, part: Part) -> Clause {
  if part.link == :in_return {
    self = Recipient { is_price: true }
  } else if part.has_verb {
    self = Recipient { is_sale: part.words.any(word => is_selling(word)) }
    if begins_with_party(tale, part.words) and not clause.is_by_broker {
      @named = clause.giver?.other()
    }
  } else if part.link == :comma and not clause.is_listed_by_comma() {
    self = Recipient {}
  } else if not (@is_price or clause.is_dropped or @is_sale and clause.is_sum()) {
    return @follow(tale, clause, part.words)
  }

  clause
}

fn Recipient.follow(self, tale: Tale, take clause: Clause, words: [Text]) -> Clause {
  if clause.is_fee or clause.is_by_broker { return clause }
  giver = clause.giver else {
    return if @named is some(side) { given_to(tale, clause, side) } else { clause }
  }

  // "Give Jama $5 and Amina a lift", or "give a camel and $5 to Jama".
  if @named is not none and leading_person(tale, words) is not none
      or @guessed.has(giver) and ends_with_party(tale, words) {
    fail Muddle("Who gives what? Give each trader's part its own verb.")
  }

  clause
}

// Takes note of a clause that's been written, and of who gets what it promises.
pub fn Recipient.note(edit self, clause: Clause, receiver: Side) {
  if clause.giver is none and not clause.is_by_broker { @guessed.push(receiver) }
}

// Recognizes "lend Ifrah a camel" and "borrow from the seller a camel".
fn begins_with_party(tale: Tale, words: [Text]) -> Bool {
  verb = words.find_where(word => can_be_verb(word)) else return false
  rest = words[verb + 1..]
  at = rest.find_where(word => not is_among(word, "to from the")) else return false
  verb_of(words[verb]) is some(:give | :lend | :pay) and is_party(tale, rest[at..])
}

// Recognizes "a camel to Ifrah" and "a camel from the seller today".
fn ends_with_party(tale: Tale, words: [Text]) -> Bool {
  any at, word in words { word is "to" | "from" and is_party(tale, words[at + 1..]) }
}

// Says whether the words begin with a trader, and not with something of theirs.
fn is_party(tale: Tale, words: [Text]) -> Bool { leading_person(tale, words) is some(:trader(_)) }
