// A clause is what one part of a line says, such as "Hodan lends 2 goats until day 30", with a
// field for each of its details.
import /src/deal { Animal, Day, Side, last_day }
import /src/tale { Tale }
import /src/words { is_among, mention }
import ./checks { check_days_are_given, check_fits_a_term, check_is_just_a_fee }
import ./grammar { count_actions, is_receiver, is_rider_named }
import ./muddle { Muddle, run_on, which_day }
import ./phrases { counts_from_later_day, is_day, is_one_animal, leads_to_end, states_fee }
import ./vocabulary {
  Verb, animal_of, day_named, fillers, is_drop, is_lift, money_words, number_of, receiving_verbs,
  verb_of,
}

pub data Clause {
  verb: Verb? = none,
  is_dropped: Bool = false,
  giver: Side? = none,
  is_by_broker: Bool = false,
  number: Int? = none,
  animal: Animal? = none,
  has_camel: Bool = false,  // The word is there, with or without its kind.
  is_plural: Bool = false,
  is_single: Bool = false,  // It's "a goat", and not "the goat".
  is_for_good: Bool = false,
  keeps_sale: Bool = false,  // As in "$400 for the camel", it means any sale that's on the slate.
  // The loan comes after the thing, and so says nothing of the next one.
  is_on_loan: Bool = false,
  has_money: Bool = false,
  is_fee: Bool = false,  // The money goes to the broker.
  has_lift: Bool = false,
  is_lorry_itself: Bool = false,  // The lorry is named, but no ride in it is.
  is_later: Bool = false,
  is_now: Bool = false,
  day: Day? = none,
  is_day_vague: Bool = false,     // As in "over 30 days", it may be meant as a length.
  is_day_relative: Bool = false,  // As in "10 days later", it may be counted from an earlier part.
  until: Day? = none,
}

pub fn Clause.is_guarantee(self) -> Bool { @verb is some(:guarantee | :vouch) }

// A trader vouches for animals, and the broker guarantees money.
pub fn Clause.is_about_animals(self) -> Bool {
  if @has_money or @is_by_broker { return @names_animal() }
  @names_animal() or @verb == :vouch or @giver is not none
}

pub fn Clause.names_animal(self) -> Bool { @animal is not none or @has_camel }

// A camel whose kind isn't given can be of any kind.
pub fn Clause.can_mean(self, kind: Animal) -> Bool {
  kind == @animal or @animal is none and kind != :goat
}

pub fn Clause.names_thing(self) -> Bool { @names_animal() or @has_money or @has_lift }

// Says whether it's put off until "later", without saying when.
pub fn Clause.lacks_later_day(self) -> Bool { @is_later and @day is none }

// Says whether it's money that's to be paid, and not lent or guaranteed.
pub fn Clause.is_sum(self) -> Bool {
  not (@names_animal() or @has_lift or @is_guarantee() or @verb == :lend)
}

pub fn Clause.read(tale: Tale, words: [Text]) -> Clause {
  check_days_are_given(words)
  if count_actions(tale, words) > 1 { fail run_on() }
  var clause = Clause {}, lengths = List<Int>()
  subject_receives = mention(words, receiving_verbs) or is_rider_named(tale, words)
  is_fee = words.has("fee")
  for at, word in words {
    (before, after) = (words[..at], words[at + 1..])
    if tale.side_named(word) is some(side) {
      follows_verb = clause.verb is not none or clause.has_lift
      clause.giver = if is_receiver(before, after, follows_verb or subject_receives, is_fee) {
        side.other()
      } else {
        side
      }
    } else if number_of(word) is some(number) {
      is_length = before is [.., "for"] | [.., "for", "the"] and after is ["day" | "days", ..]
      if is_length { lengths.push(number) } else { clause.add_number(number, before, after) }
    } else if word == "advance" and (before is [.., "in"] or after is ["payment", ..]) {
      clause.add_day(0, before)
    } else if verb_of(word) is some(verb) {
      clause.add_verb(verb)
      if word is "advance" | "advances" { clause.has_money = true }
    } else if animal_of(tale, word) is some(animal) {
      clause.animal = animal
    } else {
      clause.add_word(word, before)
    }

    if word is "goats" | "camels" { clause.is_plural = true }
    if is_one_animal(tale, words[at..]) { clause.is_single = true }
    if word == "now" { clause.is_now = true }
    if word == "good" and before is [.., "for"] { clause.is_for_good = true }
  }

  // A length counts from the first day, which may have come after it.
  for length in lengths { clause.add_length(length) }
  clause.is_lorry_itself = clause.has_lift and not words.any(word => is_lift(word))
  if clause.is_fee {
    check_is_just_a_fee(tale, clause, words)
    clause.is_by_broker = false  // The "my" of "my fee" isn't its giver.
    if states_fee(words) { clause.verb = :pay }
  }

  check_fits_a_term(tale, clause, words)
  clause
}

// In "guarantee the payment", the payment is what's guaranteed, and to give a loan is to lend.
fn Clause.add_verb(edit self, verb: Verb) {
  if verb == :lend and @verb == :pay {
    fail Muddle("A payment isn't a loan. Say either \"pay\" or \"lend\".")
  }

  if verb == :pay { @has_money = true }
  if verb == :lend and (@names_thing() or @number is not none) { @is_on_loan = true }
  if @verb is none or verb is :guarantee | :vouch or verb == :lend and @verb == :give {
    @verb = verb
  }
}

fn Clause.add_number(edit self, number: Int, before: [Text], after: [Text]) {
  if is_day(before, after) {
    is_relative = after is ["day" | "days", "later", ..]
    if is_relative and leads_to_end(before) or counts_from_later_day(after) { fail which_day() }
    @add_day(to_day(number), before)
    if is_relative { @is_day_relative = true }
    is_clear = before is [.., "day" | "in" | "from"] or after is [_, "later", ..]
    if not is_clear and not leads_to_end(before) or before is [.., "for", "day"] {
      @is_day_vague = true
    }
  } else if @number is none {
    @number = number
  } else {
    fail run_on()
  }
}

fn Clause.add_length(edit self, days: Int) {
  if days < 1 { fail Muddle("A loan has to last at least a day.") }

  settle(edit @until, to_day((@day else 0) + to_day(days - 1)))
}

fn Clause.add_day(edit self, day: Day, before: [Text]) {
  if leads_to_end(before) { settle(edit @until, day) } else { settle(edit @day, day) }
}

fn to_day(number: Int) -> Day {
  Day.of(number) else fail Muddle("The season runs from today, day 0, to day {last_day}.")
}

// A day may be repeated, but not changed.
fn settle(edit known: Day?, day: Day) {
  if known is some(other) and other != day {
    fail Muddle("That gives one term both day {other} and day {day}. Choose one.")
  }

  known = day
}

fn Clause.add_word(edit self, word: Str, before: [Text]) {
  match word {
    "i" | "my" | "broker" => @is_by_broker = true
    "camel" | "camels" => @has_camel = true
    "later" => @is_later = true
    "me" if @verb == :pay and before is [.., "pay" | "pays" | "to"] => @is_fee = true
    "fee" => {
      @is_fee = true
      @has_money = true
    }
    _ if is_among(word, money_words) => @has_money = true
    _ if day_named(word) is some(day) => {
      @add_day(day, before)
      if word == "season" and not leads_to_end(before) { @is_day_vague = true }
      if word is "now" | "tomorrow" and before is [.., "for"] { @is_day_vague = true }
    }
    _ if is_drop(word) => {
      if @number is not none or @names_thing() { fail run_on() }
      @is_dropped = true
    }
    _ if is_lift(word) or word == "lorry" => @has_lift = true
    _ if is_among(word, fillers) => {}
    else => fail Muddle("You can't write \"{word}\" into a deal. Type help for examples.")
  }
}
