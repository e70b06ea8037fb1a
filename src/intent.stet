// Works out what the player means by a line that isn't a command, and whom it's said to.
import ./deal { Deal, Side }
import ./reading/address { Address, hearer, opening_of }
import ./reading/grammar { leading_person }
import ./reading/phrases { begins_with_fee, names_amount }
import ./reading/vocabulary { is_drop, is_lift, number_of, verb_of }
import ./tale { Tale }
import ./terms
import ./words { is_among, mention }

pub type Intent =
  | sit  // The line has nothing but a name.
  | write(terms: List<Text>)
  | offer(new_terms: List<Text>, Address?)
  | pour
  | news
  | ask(question: [Text])

// `listener` is the trader whom the broker goes to first, if the line opens by calling on one.
pub data Utterance { listener: Side?, intent: Intent }

// `table` is the trader whom the broker is sitting with.
pub fn utterance_of(tale: Tale, slate: Deal, table: Side, line: [Text]) -> Utterance {
  from line

  if are_terms(tale, line) { return dictation(tale, line) }
  opening = opening_of(tale, line)
  words = opening?.rest else line
  Utterance {
    listener: opening?.side,
    intent: intent_of(tale, slate, opening?.side else table, words),
  }
}

// An opening such as "Hodan," or "the seller," calls on that trader, who is the subject of the
// terms too, unless they have one of their own.
fn dictation(tale: Tale, line: [Text]) -> Utterance {
  from line

  if opening_of(tale, line) is some(opening) and opening.has_comma and opening.lead.size <= 1 {
    (side, rest) = (opening.side, opening.rest)
    has_subject = leading_person(tale, rest) is not none
    Utterance { listener: side, intent: :write(if has_subject { rest } else { ["{side}"] + rest }) }
  } else {
    Utterance { listener: none, intent: :write(line) }
  }
}

fn intent_of(tale: Tale, slate: Deal, listener: Side, words: [Text]) -> Intent {
  from words

  if words.is_empty() {
    :sit
  } else if words is ["offer" | "propose" | "suggest", ..] {
    (side, offered) = hearer(tale, words[1..]) else return :offer(new_terms(words[1..]), none)
    :offer(new_terms(offered), :offered(side))
  } else if is_suggestion(tale, words) {
    :offer(words[2..], none)
  } else if is_request(tale, slate, words) {
    :offer(with_owner(words[2..], listener), :asked(listener))
  } else if mention(words, "tea pour shaah") {
    :pour
  } else if mention(words, "news rain rains weather") {
    :news
  } else {
    :ask(words)
  }
}

// Returns no words for an offer that only names the slate.
fn new_terms(take offered: List<Text>) -> List<Text> {
  match offered[..] {
    ["it" | "this"] | ["the", "slate" | "deal" | "terms"] | ["these", "terms"] => []
    else => offered
  }
}

// Tells terms from questions, by the first word after any subject.
pub fn are_terms(tale: Tale, line: [Text]) -> Bool {
  at = line.find_where(word => {
    tale.side_named(word) is none and not is_among(word, "i ll will a the ,")
  }) else return false

  first = line[at]
  verb_of(first) is not none
    or number_of(first) is not none
    or first == "$"
    or is_drop(first)
    or is_lift(first)
    or begins_with_fee(tale, line[at..])
}

// Recognizes an offer that's put as a question, as in "what if Warsame pays $800?"
fn is_suggestion(tale: Tale, line: [Text]) -> Bool {
  line is ["what", "if", ..] | ["how", "about", ..] and are_terms(tale, line[2..])
}

// Recognizes one that asks something of the trader, as in "would you take $800?" A trade is an
// offer whoever is asked, so that the wrong trader gets it turned away with a reason.
fn is_request(tale: Tale, deal: Deal, line: [Text]) -> Bool {
  line is ["would" | "will" | "could" | "can", "you", ..]
    and are_terms(tale, line[2..])
    and (names_amount(tale, line)
      or Side.all.any(side => terms.is_trade(tale, deal, with_owner(line[2..], side))))
}

// Spells out each "your" as this trader's.
fn with_owner(line: [Text], owner: Side) -> List<Text> {
  line.flat_map<Text>(word => if word == "your" { [owner.name, "s"] } else { [word] })
}
