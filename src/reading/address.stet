// Finds whom a line is said to.
import /src/deal { Side }
import /src/tale { Tale }
import /src/words { is_among }
import ./grammar { count_actions }
import ./part { Part }
import ./phrases { begins_with_fee, states_fee }
import ./vocabulary { is_drop, needs_subject }

// How a line of terms is put to one trader.
pub type Address =
  | asked(Side)    // By "would you".
  | offered(Side)  // By "offer" and a name.

// A trader's name at the start of some words, as in "Hodan, why?" or "go to the buyer".
pub data Opening { lead: [Text], side: Side, has_comma: Bool, rest: [Text] }

// The name may turn out to be the subject of the rest, which is for the caller to judge.
pub fn opening_of(tale: Tale, words: [Text]) -> Opening? {
  from words

  at = try words.find_where(
    word => not is_among(word, "ask talk speak sit go visit see to with the")
  )
  side = try tale.side_named(words[at])
  has_comma = words[at + 1..] is [",", ..]
  Opening { lead: words[..at], side, has_comma, rest: words[at + if has_comma { 2 } else { 1 }..] }
}

// Returns the trader that an offer is made to, and its terms. `line` is what followed the word
// "offer", as in "Hodan $500" or "$500 to Hodan". The names in "Hodan sells it to Warsame" are
// part of the terms.
pub fn hearer(tale: Tale, line: [Text]) -> (Side, List<Text>)? {
  if opening_of(tale, line) is some(opening) {
    is_subject = opening.rest is [word, ..] and (word is "s" | "ll" | "will" or needs_subject(word))
    if not is_subject { return (opening.side, opening.rest) }
  }

  var found: (Side, List<Text>)? = none
  for at, word in line {
    if word != "to" { continue }
    name = if line[at + 1..] is ["the", ..] { at + 2 } else { at + 1 }
    side = tale.side_named(line.get(name) else "") else continue
    if found is not none or count_actions(tale, line[..at]) > 0 { return none }
    found = (side, line[..at] + line[name + 1..])
  }

  found
}

// The name in "Hodan, my fee is $20" and "Hodan, drop my fee" only says who is spoken to. The one
// in "Hodan's fee is $20" says who pays.
pub fn without_listener(tale: Tale, words: [Text]) -> [Text] {
  from words

  if not words.has("fee") { return words }
  opening = opening_of(tale, words) else return words
  rest = opening.rest
  asks_no_payment = rest is not ["s", ..] and states_fee(rest) and begins_with_fee(tale, rest)
    or rest is [verb, ..] and is_drop(verb)
  if opening.lead.is_empty() and asks_no_payment { rest } else { words }
}

// Returns how many of the parts after "offer Hodan" are things for her to have. Those are the ones
// before any verb, and before any trade, such as "a camel and a goat for $5".
pub fn count_offered(parts: [Part]) -> Int {
  var list_start = 0
  for index, part in parts {
    if part.link == :in_return { return list_start }

    // "2 goats to borrow" only says how they're offered.
    if part.has_verb and part.words is not [_, .., "to", _] { return index }
    if part.link == :comma { list_start = index }
  }

  parts.size
}
