// Follows a list, which is the things that come after one verb or one "for". What's said at its
// head carries over to the rest: a loan, a trader's verb, who gets them, or that they're a price.
import /src/deal { Side }
import /src/tale { Tale }
import /src/words { is_among }
import ./clause { Clause }
import ./giver { given_by, given_to }
import ./grammar { leading_person }
import ./muddle { Muddle }
import ./part { Part }
import ./phrases { states_fee }
import ./vocabulary { can_be_verb, is_exchanging, is_receiving, is_selling, verb_of }

type Lender = trader | broker

// The things after a "for", which go the other way from those before it.
data Price {
  payer: Side,
  is_open_ended: Bool,    // What's listed after the first thing may not be part of it.
  has_two_sellers: Bool,  // What it pays for comes from both traders.
}

pub type Listing {
  // What carries over to the next thing.
  pub deed: Text? = none,   // The subject's verb, as in "Hodan gives a goat and a lift".
  lender: Lender? = none,   // "Lend 2 goats and a camel".
  recipient: Side? = none,  // "Give Jama $5 and a lift".
  price: Price? = none,     // "For $5 and a goat", if it's known who pays.

  // What the list began with.
  follows_for: Bool = false,
  is_sale: Bool = false,
  is_exchange: Bool = false,
  is_taken: Bool = false,  // The verb is one such as "buy", whose subject then gives the price.

  // What has been written of it.
  receivers: List<Side> = [],
  guessed: List<Side> = [],   // Who gets each thing whose giver the line didn't say.
  next_price: Price? = none,  // What a "for" would bring in now.
}

pub fn Listing.new() -> Listing { Listing {} }

// Moves on to the next part, and decides how much of the list reaches it. `is_named` says whether
// the list's subject was named, and not just asked by "would you".
pub fn Listing.advance(edit self, tale: Tale, clause: Clause, part: Part, is_named: Bool) {
  // A "for" or a verb ends the list, and begins another.
  if part.link == :in_return {
    is_taken = @is_taken and @next_price is not none
    self = Listing { follows_for: true, price: @next_price, is_taken }
  } else if part.has_verb {
    self = Listing { ..headed_by(tale, clause, part.words), deed: @deed }
  }

  // Something that stands aside ends a named trader's deeds, unless it's the broker's own.
  is_interrupted = is_named and stands_aside(clause, part) and not clause.is_by_broker
  if is_interrupted or not can_be_deed(clause, part) { @deed = none }

  // A loan says nothing of who gives, so past just a comma it covers anyone's animals, but nothing
  // else. The broker has no animals to lend.
  is_past_loan = part.link == :comma and (not clause.names_animal() or @lender == :broker)
  if is_past_loan or clause.is_dropped or clause.is_fee or (clause.verb else :lend) != :lend {
    @lender = none
  }

  if clause.verb == :lend and not (clause.is_on_loan or clause.is_dropped) {
    @lender = if clause.is_by_broker { :broker } else { :trader }
  }
}

// Says whether a thing can be a term by itself. After just a comma, all can but an animal that's
// not yet known to be anyone's.
fn stands_aside(clause: Clause, part: Part) -> Bool {
  part.link == :comma and not (clause.names_animal() and clause.giver is none)
}

// A price, a drop and "my fee is $5" aren't things that the subject does.
pub fn can_be_deed(clause: Clause, part: Part) -> Bool {
  not (part.link == :in_return or clause.is_dropped or states_fee(part.words))
}

fn headed_by(tale: Tale, clause: Clause, words: [Text]) -> Listing {
  names_party = begins_with_party(tale, words) and not clause.is_by_broker
  Listing {
    recipient: if names_party { clause.giver?.other() } else { none },
    is_sale: words.any(word => is_selling(word)),
    is_exchange: words.any(word => is_exchanging(word)),
    is_taken: words.any(word => is_receiving(word)),
  }
}

// Returns the clause as a loan, if it's listed with one. Fails if it's a sum, since that may as
// well be a price, and a loan of money can come only from the broker.
pub fn Listing.with_loan(self, take clause: Clause) -> Clause {
  // Rule 11: being lent never changes who gives a thing.
  claim if succeeds { result.giver == (old clause).giver }

  lender = @lender else return clause
  if clause.verb == :lend or clause.is_for_good and clause.names_animal() { return clause }
  if clause.has_lift and not clause.is_lorry_itself { return clause }
  if not (clause.names_animal() or clause.has_lift) {
    fail Muddle("Is that sum lent or paid? Give it a verb, as in \"I lend $100\" or \"pay $100\".")
  }

  Clause { ..clause, verb: :lend, is_by_broker: clause.is_by_broker or lender == :broker }
}

// Returns the clause with the giver that its list implies. A list has a price or a recipient, and
// never both. Fails if it would go both ways.
pub fn Listing.assign(edit self, tale: Tale, take clause: Clause, part: Part) -> Clause {
  if part.link == :in_return { return @as_price(tale, clause) }
  if part.has_verb { return clause }

  // This is asked again here, since the subject may just have said whose the thing is. A price goes
  // on past what stands aside, but a recipient's list stops.
  if stands_aside(clause, part) {
    @recipient = none
    return clause
  }

  if clause.is_fee or clause.is_by_broker { return clause }
  if @follows_for {
    if @price?.is_open_ended == true or clause.is_guarantee() { return clause }
    return @as_price(tale, clause)
  }

  if clause.is_dropped or @is_sale and clause.is_sum() { return clause }
  @as_received(tale, clause, part.words)
}

fn Listing.as_price(self, tale: Tale, take clause: Clause) -> Clause {
  price = @price else return clause
  if price.has_two_sellers {
    fail Muddle("Who is selling? Put what the other trader gives after \"for\".")
  }

  // Unless the payer is the one who is spoken of, a loan or a guarantee may come from the broker.
  if @is_taken {
    given_by(tale, clause, price.payer)
  } else {
    given_to(tale, clause, price.payer.other())
  }
}

fn Listing.as_received(self, tale: Tale, take clause: Clause, words: [Text]) -> Clause {
  giver = clause.giver else {
    return if @recipient is some(side) { given_to(tale, clause, side) } else { clause }
  }

  // "Give Jama $5 and Amina a lift", or "give a camel and $5 to Jama".
  if @recipient is not none and leading_person(tale, words) is not none
      or @guessed.has(giver) and ends_with_party(tale, words) {
    fail Muddle("Who gives what? Give each trader's part its own verb.")
  }

  clause
}

// Takes note of a clause that's been written, and of who gets what it promises.
pub fn Listing.note(edit self, clause: Clause, receiver: Side) {
  @receivers.push(receiver)
  if clause.giver is none and not clause.is_by_broker { @guessed.push(receiver) }

  // In "sell the camel and give a lift for $550", the price needn't be for the buyer's lift.
  is_sold = clause.names_animal() and clause.verb != :lend
  if receiver == :seller and clause.giver is none and not (is_sold or clause.is_guarantee()) {
    @next_price = none
    return
  }

  // The buyer may be adding to what they give, as in "pay $300 for the camel and $200 on day 40".
  is_open_ended =
    receiver == :seller and not @is_exchange and (clause.giver is none or clause.is_sum())
  has_two_sellers = @is_exchange and @receivers.has(receiver.other())
  @next_price = Price { payer: receiver, is_open_ended, has_two_sellers }
}

// Recognizes "lend Ifrah a camel" and "borrow from the seller a camel".
fn begins_with_party(tale: Tale, words: [Text]) -> Bool {
  verb = words.find_where(word => can_be_verb(word)) else return false
  rest = words[verb + 1..]
  at = rest.find_where(word => not is_among(word, "to from the")) else return false
  verb_of(words[verb]) is some(:give | :lend | :pay) and is_party(tale, rest[at..])
}

// Recognizes "a camel to Ifrah" and "a camel from the seller today".
fn ends_with_party(tale: Tale, words: [Text]) -> Bool {
  any at, word in words { word is "to" | "from" and is_party(tale, words[at + 1..]) }
}

// Says whether the words begin with a trader, and not with something of theirs.
fn is_party(tale: Tale, words: [Text]) -> Bool { leading_person(tale, words) is some(:trader(_)) }
