// Recognizes the phrases for animals, amounts, days and fees.
import /src/tale { Tale }
import /src/words { is_among, mention }
import ./vocabulary { animal_nouns, animal_of, day_named, determiners, is_kind, is_lift, number_of }

// Returns the words after any opening such as "the", "her" or "Hodan's".
pub fn without_determiners(tale: Tale, words: [Text]) -> [Text] {
  from words

  for at, word in words {
    is_owner = tale.side_named(word) is not none and words[at + 1..] is ["s", ..]
    if not is_owner and not is_among(word, determiners) { return words[at..] }
  }

  words[words.size..]
}

// Says whether these words begin as "the camel", "her 2 young camels" and "Subax" do.
pub fn begins_with_animal(tale: Tale, words: [Text]) -> Bool {
  noun = without_determiners(tale, words)
    .first_where(word => number_of(word) is none and not is_kind(word) and word != "good")
  noun is some(word) and (is_among(word, animal_nouns) or animal_of(tale, word) is not none)
}

// Says whether these words begin as "a goat" and "a good milk camel" do.
pub fn is_one_animal(tale: Tale, words: [Text]) -> Bool {
  words is ["a", ..] and begins_with_animal(tale, words.first_items(5))
}

// Says whether the words have a number, or an "a" that counts something, as it does in "a goat" and
// doesn't in "a lower price".
pub fn names_amount(tale: Tale, words: [Text]) -> Bool {
  any at, word in words {
    number_of(word) is not none or is_one_animal(tale, words[at..]) or match words[at..] {
      ["a", "loan", "of", ..] => true
      ["a", next, ..] => is_lift(next) or is_among(next, "lorry guarantee")
      else => false
    }
  }
}

// These two say what a number is, by the words on each side of it.
pub fn is_day(before: [Text], after: [Text]) -> Bool {
  before is [.., "day"] or after is ["day" | "days", ..]
}

pub fn is_count(tale: Tale, before: [Text], after: [Text]) -> Bool {
  if before.last() is some(word) and is_among(word, animal_nouns) { return true }
  match after {
    [] | ["a" | "an" | "the", ..] => false
    ["of", ..] => begins_with_animal(tale, after[1..])
    [next, ..] => is_kind(next) or is_lift(next) or begins_with_animal(tale, after)
  }
}

pub fn begins_with_day(words: [Text]) -> Bool {
  match words {
    ["day", number, ..] | [number, "day" | "days", ..] => number_of(number) is not none
    [word, ..] => day_named(word) is not none
    [] => false
  }
}

// The word that leads up to a day says whether it's a beginning or an end.
pub fn leads_to_end(before: [Text]) -> Bool {
  lead = before.last_where(word => not is_among(word, "day the"))
  lead is some(word) and is_among(word, "until till through to for")
}

// Recognizes the words after the first number in "10 days from day 20".
pub fn counts_from_later_day(words: [Text]) -> Bool {
  words is ["day" | "days", "from", next, ..]
    and day_named(next) != 0
    and begins_with_day(words[2..])
}

// Recognizes "my fee is $20", which needs no other verb. "The fee that is $20" and "the fee Hodan
// is to pay" only describe one.
pub fn states_fee(words: [Text]) -> Bool {
  words.has("fee") and mention(words, "is be") and not mention(words, "that pay")
}

// Says whether the words begin as "my fee" and "the fee is $20" do, and "the fee for college"
// doesn't.
pub fn begins_with_fee(tale: Tale, words: [Text]) -> Bool {
  words is ["my", "fee", ..]
    or without_determiners(tale, words) is ["fee", "is" | "of", sum, ..]
      and (sum == "$" or number_of(sum) is not none)
}
