// Says who gives each thing in an offer that's put to a trader, as "would you lend 2 goats?" is.
import ./clause {
  Clause, Muddle, begins_with_verb, can_be_verb, has_own_verb, is_receiving, is_word_joiner,
  not_a_fee, states_fee,
}
import ./deal { Animal, Side }
import ./part { Part, has_verb }
import ./tale { Tale }
import ./words { is_among }

// How a line of terms is put to a trader: by "would you", or by "offer" and their name.
pub type Address = asked(Side) | offered(Side)

// Returns how many of the parts after "offer Hodan" are things for her to have. Those are the ones
// before any verb, and before any trade, such as "a camel and a goat for $5".
pub fn count_offered(tale: Tale, parts: [Part]) -> Int {
  var list_start = 0
  for index, part in parts {
    if part.link == :in_return { return list_start }

    // "2 goats to borrow" only says how they're offered.
    if has_verb(tale, part.words) and part.words is not [_, .., "to", _] { return index }
    if part.link == :comma { list_start = index }
  }

  parts.size
}

// Returns the clause as something that goes to this trader, unless it's the price or a fee.
pub fn as_offered(tale: Tale, take clause: Clause, receiver: Side) -> Clause {
  if clause.is_sum() { clause } else { with_giver(tale, clause, receiver, false) }
}

// Spells out each "your" as this trader's.
pub fn with_owner(line: [Text], owner: Side) -> List<Text> {
  line.flat_map<Text>(word => if word == "your" { [owner.name, "s"] } else { [word] })
}

// Follows one offer, a clause at a time.
pub type Request {
  asked: Side,
  // Where "and" last joins a verb. In "sell it, lend 2 goats and vouch", all three are asked for.
  last_joiner: Int,
  has_had_verb: Bool = false,
  has_new_subject: Bool = false,
  verb: Text? = none,  // The asked trader's verb, while the things after it are being listed.
}

pub fn Request.new(tale: Tale, asked: Side, line: [Text]) -> Request {
  var last_joiner = 0
  for at, word in line {
    if is_word_joiner(word) and begins_with_verb(tale, line[at + 1..]) { last_joiner = at }
  }

  Request { asked, last_joiner }
}

// Returns the clause with the giver that the offer implies. `words` are its own, and `before` are
// all that came before it. Fails if it's something that the trader can't do, or hasn't got.
pub fn Request.assign(
  edit self,
  tale: Tale,
  take clause: Clause,
  words: [Text],
  before: [Text],
) -> Clause {
  if before is [.., "for"] {
    @verb = none  // What's given in return is left to Trade.
  } else {
    @follow_verb(tale, clause, words, before)
    if @verb is some(verb) { clause = as_deed(tale, clause, @asked, verb) }
  }

  check_is_owned(tale, clause)
  clause
}

// The first verb is the asked trader's, and so is a later one that shares its "you".
fn Request.follow_verb(edit self, tale: Tale, clause: Clause, words: [Text], before: [Text]) {
  if clause.is_dropped or states_fee(words) {
    @verb = none
    @has_had_verb = true
    return
  }

  at = words.find_where(word => can_be_verb(word)) else return
  if not @has_had_verb {
    @verb = words[at]
    @has_had_verb = true
  } else if has_own_verb(tale, words) {
    if words[..at].any(word => tale.side_named(word) is not none or is_among(word, subjects)) {
      @has_new_subject = true
    }

    is_joined = before.size <= @last_joiner
      or before.last_where(word => word != ",") is some(word) and is_word_joiner(word)
    is_asked = is_joined and not @has_new_subject and not words[..at].has("is")
    @verb = if is_asked { words[at] } else { none }
  }
}

const subjects = "i he she broker"

// Returns the clause as something that's done with this trader's verb.
fn as_deed(tale: Tale, take clause: Clause, doer: Side, verb: Str) -> Clause {
  // Money isn't bought or sold, so the sum in "sell the camel, $500 today" is her price.
  is_price = is_among(verb, "sell buy vouch")
    and clause.verb is none
    and not (clause.names_animal() or clause.has_lift)
  if is_price and (clause.is_fee or verb == "vouch") { return clause }
  with_giver(tale, clause, doer, is_receiving(verb) == is_price)
}

// Returns the clause as something that this trader gives, or else receives.
pub fn with_giver(tale: Tale, take clause: Clause, asked: Side, gives: Bool) -> Clause {
  // Rule 12: what the trader is asked to give is theirs alone, and what they take isn't from them.
  claim if succeeds and gives { result.giver == asked and not result.is_by_broker }
  claim if succeeds and not gives { result.giver != asked }

  if clause.is_fee and not gives { fail not_a_fee() }
  giver = if gives { asked } else { asked.other() }
  if (clause.giver else giver) != giver or gives and clause.is_by_broker {
    deed = if gives { "give what's someone else's" } else { "take what's already theirs" }
    fail Muddle {
      message: "You can't ask {tale.trader(asked).name} to {deed}.",
      is_wrong_way: true,
    }
  }

  if clause.giver is none and (gives or not comes_from_broker(clause, asked)) {
    clause.giver = giver
    check_is_owned(tale, clause)
  }

  clause
}

// The broker lends money to the buyer, and guarantees money to the seller.
fn comes_from_broker(clause: Clause, receiver: Side) -> Bool {
  if clause.names_animal() or clause.has_lift { return false }
  match receiver {
    :buyer => clause.verb == :lend
    :seller => clause.verb == :guarantee
  }
}

fn check_is_owned(tale: Tale, clause: Clause) {
  giver = clause.giver else return
  if not clause.names_animal() { return }
  kinds = Animal.all.filter(kind => clause.can_mean(kind))
  if kinds.all(kind => tale.means.stock(giver).count(kind) == 0) {
    noun = clause.animal?.noun else "camel"
    fail Muddle { message: "{tale.trader(giver).name} has no {noun}s.", is_wrong_way: true }
  }
}
