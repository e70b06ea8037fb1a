// Says who gives each thing in terms that are put to a trader, or that name one as doing something.
import /src/deal { Side }
import /src/tale { Tale }
import /src/words { is_among }
import ./address { Address }
import ./clause { Clause }
import ./giver { check_is_owned, given_by, given_to }
import ./grammar { subject_of }
import ./part { Part, has_own_verb }
import ./phrases { states_fee }
import ./vocabulary { can_be_verb, is_receiving, is_selling, needs_subject }

// "Would you sell it", "Hodan, sell it" and "Hodan sells it".
type Manner = asked | told | said

// Follows one line, a part at a time.
pub type Request {
  is_question: Bool,
  doer: Side?,  // The trader whose deeds are being listed.
  manner: Manner = :asked,
  verb: Text? = none,  // The doer's verb, while the things after it are being listed.
}

pub fn Request.new(address: Address?) -> Request {
  asked = if address is some(:asked(side)) { side } else { none }
  Request { is_question: asked is not none, doer: asked }
}

// Returns the clause with the giver that the line implies. Fails if it's something that the trader
// can't do, or hasn't got.
pub fn Request.assign(edit self, tale: Tale, take clause: Clause, part: Part) -> Clause {
  // "Hodan sells it, pay $5 and give a goat" stops being about Hodan at the comma.
  if @manner == :said and part.link is :comma | :list and part.has_verb { @doer = none }

  if part.link == :in_return or clause.is_dropped or states_fee(part.words) {
    @verb = none
  } else if @is_question and part.before.is_empty() {
    @verb = part.words.first_where(word => can_be_verb(word))
  } else if own_verb_at(tale, part.words) is some(at) {
    @follow_verb(tale, part, at)
  } else if @manner != :asked {
    if clause.is_by_broker { return clause }
    @follow_thing(tale, clause, part)
  }

  if @doer is some(side) and @verb is some(verb) { clause = as_deed(tale, clause, side, verb) }
  if @is_question { check_is_owned(tale, clause) }
  clause
}

// Takes note of a drop that a trader is told to make, as in "Hodan, drop the goats and pay me $5".
pub fn Request.note_drop(edit self, tale: Tale, words: [Text]) {
  if subject_of(tale, words) is some(name) {
    self = Request { ..self, doer: tale.side_named(name), manner: :told }
  }
}

// A verb is its subject's. One with no subject is the doer's, if it's joined to theirs.
fn Request.follow_verb(edit self, tale: Tale, part: Part, at: Size) {
  (lead, verb) = (part.words[..at], part.words[at])
  @verb = none
  if lead is [.., "is" | "be"] { return }
  if subject_in(tale, lead) is some(name) {
    @doer = tale.side_named(name)
    @manner = if needs_subject(verb) { :said } else { :told }
    @verb = verb
  } else if @is_joined(part, verb) {
    @verb = verb
  }
}

// A trader who is told to do a list of things isn't the one who pays after just a comma.
fn Request.is_joined(self, part: Part, verb: Str) -> Bool {
  if part.link != :list { return part.link == :joiner }
  @manner == :asked or verb != "pay"
}

// Follows a thing with no verb of its own, in the list of a trader who was named.
fn Request.follow_thing(edit self, tale: Tale, clause: Clause, part: Part) {
  if part.link == :comma and not clause.is_listed_by_comma() { @verb = none }

  // "Jama sells a camel and Amina a lift" leaves out Amina's verb.
  if @verb is some(verb) and subject_of(tale, part.words) is some(name) {
    @doer = tale.side_named(name)
    if not is_receiving(verb) { @verb = "give" }
  }
}

// Returns where the verb is in "pay $5" and "Hodan is to pay", and none for "the payment".
fn own_verb_at(tale: Tale, words: [Text]) -> Size? {
  at = try words.find_where(word => can_be_verb(word))
  lead = if words[..at] is [.., "to"] { words[..at - 1] } else { words[..at] }
  if has_own_verb(tale, lead + words[at..]) { at } else { none }
}

// Returns the last word for someone who may be doing the verb that these words lead up to.
fn subject_in(tale: Tale, lead: [Text]) -> Text? {
  for at, word in reverse lead {
    is_person = tale.side_named(word) is not none or is_among(word, "i he she broker")
    if not is_person or lead[at + 1..] is ["s", ..] { continue }
    if lead[..at].last_where(other => other != "the") is not some("to" | "for" | "from") {
      return word
    }
  }

  none
}

// Returns the clause as something that's done with this trader's verb.
fn as_deed(tale: Tale, take clause: Clause, doer: Side, verb: Str) -> Clause {
  is_bare_sum = clause.verb is none and clause.is_sum()
  is_price = is_bare_sum and is_selling(verb)

  // Nobody vouches for a sum, and a fee is no part of a price.
  if is_bare_sum and verb is "vouch" | "vouches" or is_price and clause.is_fee { return clause }
  if is_receiving(verb) == is_price {
    given_by(tale, clause, doer)
  } else {
    given_to(tale, clause, doer)
  }
}
