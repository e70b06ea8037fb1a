// Follows whom a line is speaking of, and has that trader do the things that their verb covers.
import /src/deal { Side }
import /src/tale { Tale }
import /src/words { is_among }
import ./address { Address }
import ./clause { Clause }
import ./giver { check_is_owned, given_by, given_to }
import ./grammar { Person, leading_person, subject_of }
import ./listing { can_be_deed }
import ./part { Part, has_own_verb }
import ./vocabulary { can_be_verb, is_receiving, is_selling, needs_subject, number_of }

// "Would you sell it", "Hodan, sell it" and "Hodan sells it".
type Manner = asked | told | said

// Follows one line, a part at a time.
pub type Subject {
  is_question: Bool,
  manner: Manner = :asked,
  // The trader who does a verb that "and" joins to theirs, as in "Hodan, sell it and vouch".
  doer: Side?,
  // Whose name goes before a verb that can't do without one, as in "Hodan sells it and vouches".
  // That's whoever opened the last part with a verb, even if another doer has been named since.
  opener: Person? = none,
}

pub fn Subject.new(address: Address?) -> Subject {
  asked = if address is some(:asked(side)) { side } else { none }
  Subject { is_question: asked is not none, doer: asked }
}

pub fn Subject.is_named(self) -> Bool { @manner != :asked }

// Returns a part's words with the name that they leave out, as "vouches", "will also vouch" and "on
// day 5 gives a goat" do.
pub fn Subject.restored_in(self, words: [Text]) -> List<Text> {
  opener = @opener else return words
  lead = words.first_where(word => {
    not is_among(word, "also today tomorrow now on day") and number_of(word) is none
  })

  lacks_name = lead is some(first) and (needs_subject(first) or is_among(first, "will would"))
  if lacks_name { ["{opener.side()?.name else "broker"}"] + words } else { words }
}

// Takes note of a part that's been read. `typed` is its words as the player gave them.
pub fn Subject.note(edit self, tale: Tale, clause: Clause, part: Part, typed: [Text]) {
  if part.has_verb { @opener = leading_person(tale, part.words) }

  // A drop has no giver, but it can say who is to do the rest: "Hodan, drop my fee and pay me $5".
  if clause.is_dropped and leading_person(tale, typed) is some(person) {
    @doer = person.side()
    @manner = :told
  }
}

// Returns the clause with the giver that its subject implies. Fails if it's something that the
// trader can't do, or hasn't got. `deed` is the doer's verb, if their list reaches this part.
pub fn Subject.assign(
  edit self,
  tale: Tale,
  take clause: Clause,
  part: Part,
  edit deed: Text?,
) -> Clause {
  // "Hodan sells it, pay $5 and give a goat" stops being about Hodan at the comma.
  if @manner == :said and part.link is :comma | :list and part.has_verb { @doer = none }

  if can_be_deed(clause, part) {
    if @is_question and part.before.is_empty() {
      deed = part.words.first_where(word => can_be_verb(word))
    } else if own_verb_at(tale, part.words) is some(at) {
      deed = @follow_verb(tale, part, at)
    } else if @is_named() and clause.is_by_broker {
      return clause
    } else if @is_named()
        and deed is some(verb)
        and leading_person(tale, part.words) is some(person) {
      // "Jama sells a camel and Amina a lift" leaves out Amina's verb.
      @doer = person.side()
      if not is_receiving(verb) { deed = "give" }
    }
  }

  if @doer is some(side) and deed is some(verb) { clause = as_deed(tale, clause, side, verb) }
  if @is_question { check_is_owned(tale, clause) }
  clause
}

// Returns the verb at `at` if it's the doer's. It is if it has a subject, who becomes the doer, or
// if it's joined to the doer's last verb.
fn Subject.follow_verb(edit self, tale: Tale, part: Part, at: Size) -> Text? {
  (lead, verb) = (part.words[..at], part.words[at])
  if lead is [.., "is" | "be"] { return none }
  if subject_of(tale, lead) is some(person) {
    @doer = person.side()
    @manner = if needs_subject(verb) { :said } else { :told }
    return verb
  }

  if @is_joined(part, verb) { verb } else { none }
}

// A trader who is told to do a list of things isn't the one who pays after just a comma.
fn Subject.is_joined(self, part: Part, verb: Str) -> Bool {
  if part.link != :list { return part.link == :joiner }
  @manner == :asked or verb != "pay"
}

// Returns where the verb is in "pay $5" and "Hodan is to pay", and none for "the payment".
fn own_verb_at(tale: Tale, words: [Text]) -> Size? {
  at = try words.find_where(word => can_be_verb(word))
  lead = if words[..at] is [.., "to"] { words[..at - 1] } else { words[..at] }
  if has_own_verb(tale, lead + words[at..]) { at } else { none }
}

// Returns the clause as something that's done with this trader's verb.
fn as_deed(tale: Tale, take clause: Clause, doer: Side, verb: Str) -> Clause {
  is_bare_sum = clause.verb is none and clause.is_sum()
  is_price = is_bare_sum and is_selling(verb)

  // Nobody vouches for a sum, and a fee is no part of a price.
  if is_bare_sum and verb is "vouch" | "vouches" or is_price and clause.is_fee { return clause }
  if is_receiving(verb) == is_price {
    given_by(tale, clause, doer)
  } else {
    given_to(tale, clause, doer)
  }
}
