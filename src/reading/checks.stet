// Turns away a clause that says more, or less, than one term can hold.
import /src/tale { Tale }
import /src/words { is_among, mention }
import ./clause { Clause }
import ./muddle { Muddle, mixed_terms, not_a_fee, run_on }
import ./phrases { begins_with_day, is_count, is_day }
import ./vocabulary { animal_nouns, animal_of, is_kind, money_words, number_of, verb_of }

// Fails if the words lead up to a day and never give it, as "until then" and "on that day" do.
pub fn check_days_are_given(words: [Text]) {
  if words.find_last_where(word => is_among(word, "until till through")) is some(at) {
    after = words[at + 1..]
    gap = after.find_where(word => not is_among(word, "to the")) else after.size
    if not begins_with_day(after[gap..]) {
      fail Muddle("Until when? Give the day, as in \"until day 30\".")
    }
  }

  for at, word in words {
    is_missing = match word {
      "day" | "days" =>
        not begins_with_day(words[at..]) and not (at > 0 and number_of(words[at - 1]) is not none)
      "from" | "to" | "by" => at == words.size - 1
      else => false
    }

    if is_missing {
      fail Muddle("Give the day as a number, as in \"on day 30\" or \"for 1 day\".")
    }
  }
}

// Fails if a fee is anything but money, or goes anywhere but from one trader to the broker.
pub fn check_is_just_a_fee(tale: Tale, clause: Clause, words: [Text]) {
  is_more = clause.names_animal() or clause.has_lift or mention(words, "payment payments money")
  has_other_party = any at, word in words {
    (tale.side_named(word) else clause.giver) != clause.giver
      or word is "i" | "broker" and words[at + 1..] is not ["s", ..]
  }

  if is_more or has_other_party or (clause.verb else :pay) != :pay { fail not_a_fee() }
}

// Fails if the clause names things that no one term can hold.
pub fn check_fits_a_term(tale: Tale, clause: Clause, words: [Text]) {
  if clause.names_animal() and mention(words, money_words) { fail mixed_terms() }
  if clause.names_animal() or clause.has_lift { check_is_one_thing(tale, clause, words) }
  if clause.is_guarantee() and (clause.has_lift or words.any(word => verb_of(word) == :lend)) {
    fail Muddle("Only a sale or the later payment can be guaranteed.")
  }

  if is_just_milk(tale, clause, words) {
    fail Muddle("Milk comes with an animal. Give or lend a milk camel, or goats.")
  }
}

// "A milk" and "2 milk" are short for milk camels, but "milk" and "the milk" aren't.
fn is_just_milk(tale: Tale, clause: Clause, words: [Text]) -> Bool {
  at = words.find_where(word => word == "milk") else return false
  names_pet = tale.pet is some((name, _)) and words.has(name)
  clause.number is none
    and words[..at] is not [.., "a"]
    and not (names_pet or mention(words, animal_nouns))
}

// A clause about an animal or a lift has no room for a second thing, or for a number that isn't a
// count or a day.
fn check_is_one_thing(tale: Tale, clause: Clause, words: [Text]) {
  if clause.has_lift and (clause.names_animal() or mention(words, money_words)) { fail run_on() }
  if words.count(word => is_among(word, animal_nouns)) > 1 { fail run_on() }
  for at, word in words {
    (before, after) = (words[..at], words[at + 1..])
    is_adjective = is_kind(word)
      and after.first() is some(next)
      and (is_kind(next) or is_among(next, "goat goats"))
    if animal_of(tale, word) is some(animal) and animal != clause.animal and not is_adjective {
      fail run_on()
    }

    if number_of(word) is not none
        and not is_day(before, after)
        and not is_count(tale, before, after) {
      fail run_on()
    }
  }
}
