// The words that terms can have, and what each means by itself.
import /src/deal { Animal, Day, last_day }
import /src/tale { Tale }
import /src/words { is_among }

pub type Verb = give | lend | pay | guarantee | vouch

pub fn verb_of(word: Str) -> Verb? {
  if is_among(
    word,
    "give gives sell sells trade trades hand hands buy buys get gets take takes accept",
  ) {
    return :give
  }

  if is_among(word, "lend lends loan loans borrow borrows advance advances") { return :lend }
  if is_among(word, "pay pays payment payments") { return :pay }
  if is_among(word, "guarantee guarantees guaranteed") { return :guarantee }
  if is_among(word, "vouch vouches vouching vouched") { :vouch } else { none }
}

pub fn can_be_verb(word: Str) -> Bool {
  (verb_of(word) is not none or is_lift(word)) and not is_among(word, "payment payments vouching")
}

// Recognizes a verb such as "pays" or "vouches", which has to have a subject.
pub fn needs_subject(word: Str) -> Bool { can_be_verb(word) and word.ends_with("s") }

// The subject of these verbs receives, and doesn't give.
pub const receiving_verbs = "buy buys get gets take takes borrow borrows accept"

// Whoever rides is given the lift.
pub fn is_receiving(verb: Str) -> Bool { is_among(verb, receiving_verbs) or verb == "ride" }

// Money isn't bought or sold, so a sum that's listed after one of these verbs is the price.
pub fn is_selling(verb: Str) -> Bool { is_among(verb, "sell sells buy buys") }

// These verbs put all that comes before "for" on one side, and all that follows on the other. Money
// can be traded like anything else, which is why "trade" isn't a way of selling.
pub fn is_exchanging(verb: Str) -> Bool { is_selling(verb) or verb is "trade" | "trades" }

pub fn is_drop(word: Str) -> Bool { is_among(word, "drop remove") }

pub fn is_lift(word: Str) -> Bool { is_among(word, "lift ride drive drives") }

pub fn is_word_joiner(word: Str) -> Bool { is_among(word, "and plus but then") }

pub const money_words = "$ dollar dollars money cash"

pub const animal_nouns = "camel camels goat goats"

pub fn is_kind(word: Str) -> Bool { is_among(word, "milk milking young pack") }

pub fn animal_of(tale: Tale, word: Str) -> Animal? {
  if tale.pet is some((name, animal)) and name == word { return animal }
  match word {
    "milk" | "milking" => :milk_camel
    "young" => :young_camel
    "pack" => :pack_camel
    "goat" | "goats" => :goat
    else => none
  }
}

const small_numbers: List<Text> = [
  "zero", "one", "two", "three", "four", "five", "six", "seven", "eight", "nine", "ten",
]

pub fn number_of(word: Str) -> Int? {
  word.to_int() else small_numbers.find_where(name => name == word)
}

// Returns the day that a word such as "tomorrow" stands for.
pub table day_named(word: Str) -> Day? {
  "today" or "now"    => 0
  "tomorrow"          => 1
  "rains" or "season" => last_day
  else                => none
}

pub const determiners = "a an the his her their my that s"

pub const fillers = "a an the his her their s ll will would to from by on in at for of as also "
  + "until till through it that is be she he home over good health day days"
