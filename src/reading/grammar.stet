// Finds the verbs among some words, and the people who do or receive them.
import /src/deal { Side }
import /src/tale { Tale }
import /src/words { is_among }
import ./phrases { states_fee }
import ./vocabulary { can_be_verb, determiners, is_drop, needs_subject, verb_of }

pub type Person =
  | trader(Side)
  | broker
  | someone  // A "he" or a "she" that hasn't been given a name.

pub fn Person.side(self) -> Side? {
  if self is :trader(side) { side } else { none }
}

// Returns the trader or the broker that the words begin with. "Hodan's camel" begins with nobody.
pub fn leading_person(tale: Tale, words: [Text]) -> Person? {
  rest = if words is ["the", ..] { words[1..] } else { words }
  word = try rest.first()
  if rest is [_, "s", ..] { return none }
  if word is "i" | "broker" { :broker } else { :trader(try tale.side_named(word)) }
}

// Returns who does the verb that these words lead up to. That's the last person among them who
// isn't the object of a word such as "to".
pub fn subject_of(tale: Tale, lead: [Text]) -> Person? {
  for at, word in reverse lead {
    is_pronoun = word is "he" | "she" and lead[at + 1..] is not ["s", ..]
    person = if is_pronoun {
      Person.someone
    } else {
      leading_person(tale, lead[at..]) else continue
    }

    if lead[..at].last_where(other => other != "the") is not some("to" | "for" | "from") {
      return person
    }
  }

  none
}

// Says whether a trader who is named between these words is the one who receives. `by_default` is
// the answer if no word beside the name gives one.
pub fn is_receiver(before: [Text], after: [Text], by_default: Bool, is_fee: Bool) -> Bool {
  if after is ["s", ..] { return false }
  match if before is [.., "the"] { before[..before.size - 1] } else { before } {
    [.., "from" | "by"] => false
    [.., "to"] => true
    // Hodan gives in "my fee for Hodan" and "a camel for Hodan to lend".
    [.., "for"] if not is_fee and not (after is ["to", verb, ..] and can_be_verb(verb)) => true
    else => by_default
  }
}

// Recognizes "Jama will ride home".
pub fn is_rider_named(tale: Tale, words: [Text]) -> Bool {
  at = words.find_where(word => word == "ride") else return false
  words[..at].last() is some(word)
    and (tale.side_named(word) is not none or is_among(word, "will would ll"))
}

pub fn is_used_as_verb(tale: Tale, before: [Text], word: Str, after: [Text]) -> Bool {
  if before is [.., "is" | "be"] { return true }
  if is_among(word, "guaranteed vouched") { return false }
  if before.last() is some(last) {
    if is_among(last, determiners) or is_among(last, "on in as") or is_drop(last) { return false }
    if is_among(last, "i ll will would") { return true }
    is_subject = tale.side_named(last) is not none or is_among(last, "broker he she")
    if is_subject and needs_subject(word) { return true }
  }

  // With no subject, a word that can be a noun is a verb only if it has an object.
  not is_among(word, "loan loans advance advances guarantee guarantees lift ride")
    or after.first() is some(next)
      and not is_among(next, "of on for to from by until home today tomorrow now")
}

pub fn begins_with_verb(tale: Tale, words: [Text]) -> Bool {
  words is [word, ..] and can_be_verb(word) and is_used_as_verb(tale, [], word, words[1..])
}

// Returns how many things the words say to do, which is two in "pay $5 drop my loan".
pub fn count_actions(tale: Tale, words: [Text]) -> Int {
  var count = if states_fee(words) { 1 } else { 0 }
  for at, word in words {
    (before, after) = (words[..at], words[at + 1..])
    is_verb = is_drop(word) or can_be_verb(word) and is_used_as_verb(tale, before, word, after)
    if is_verb and not (count > 0 and only_describes(tale, before, word, after)) { count += 1 }
  }

  count
}

// Recognizes the last verb in "drop the camel that Hodan sells to him" or "I guarantee he'll pay".
fn only_describes(tale: Tale, before: [Text], verb: Str, after: [Text]) -> Bool {
  lead = before.last_where(word => {
    tale.side_named(word) is none and not is_among(word, "the i he she broker ll will would is be")
  })

  lead is some("that") or after.is_empty() and verb_of(verb) is some(:give | :lend | :pay)
}
