// Splits a line of terms into parts, each of which does one thing.
import /src/tale { Tale }
import ./clause { Clause }
import ./grammar { begins_with_verb, count_actions, is_used_as_verb, leading_person }
import ./phrases { begins_with_animal, states_fee, without_determiners }
import ./vocabulary { can_be_verb, is_lift, is_word_joiner, number_of, verb_of }

// What ties a part to the one before it.
pub type Link =
  | comma      // The first part has this too.
  | list       // A comma, in a list that "and" ends, as in "a goat, a lift and $5".
  | joiner     // "And", or a word like it.
  | in_return  // "For".

// `before` and `after` are all the rest of the line.
pub data Part { link: Link, before: [Text], words: [Text], after: [Text], has_verb: Bool }

pub fn parts_of(tale: Tale, line: [Text]) -> List<Part> {
  from line

  var parts = List<Part>(), start = 0, link = Link.comma
  for end in 0..=line.size {
    if end < line.size and not is_separator(tale, line[start..], end - start) { continue }
    if end > start {
      words = line[start..end]
      has_verb = count_actions(tale, words) > 0
      parts.push(Part { link, before: line[..start], words, after: line[end..], has_verb })
      link = :comma
    }

    if line.get(end) is some(word) and word is not "," | ";" {
      link = if word == "for" { :in_return } else { :joiner }
    }

    start = end + 1
  }

  mark_lists(tale, edit parts)
  parts
}

// A list is of things, or of verbs that have no subjects of their own.
fn mark_lists(tale: Tale, edit parts: List<Part>) {
  var are_things_joined = false, are_verbs_joined = false
  for index in reverse 0..parts.size {
    edit part = parts[index]
    is_thing = not part.has_verb
    is_joined = if is_thing { are_things_joined } else { are_verbs_joined }
    if index > 0 and is_joined and part.link == :comma { part.link = :list }
    are_things_joined = is_thing and part.link is :joiner | :list

    words = if part.words is ["also", ..] { part.words[1..] } else { part.words }
    if leading_person(tale, words) is not none or words is ["he" | "she", ..] {
      are_verbs_joined = false
    } else if part.link == :joiner and begins_with_verb(tale, words) {
      are_verbs_joined = true
    }
  }
}

// Says whether the word at `at` ends the clause that `words` begin with. "For" does in "a camel for
// $900" and "$900 for the camel", but not in "for 30 days" or "vouch for the camel".
pub fn is_separator(tale: Tale, words: [Text], at: Size) -> Bool {
  if words[at] != "for" { return words[at] is "," | ";" or is_word_joiner(words[at]) }
  (before, after) = (words[..at], words[at + 1..])
  if before.last() is some(word) and verb_of(word) == :vouch { return false }
  is_thing = begins_with_animal(tale, after) or match without_determiners(tale, after) {
    ["day" | "days", ..] | [_, "day" | "days", ..] | [] => return false
    [next, ..] => next == "$" or number_of(next) is not none or is_lift(next)
  }

  if is_thing { not lacks_object(tale, before) } else { after is ["a", ..] | ["the", "loan", ..] }
}

// Recognizes a guarantee or a loan that has yet to say what it's for, as in "Jama gives a
// guarantee".
fn lacks_object(tale: Tale, words: [Text]) -> Bool {
  clause = Clause.read(tale, words)
  (clause.is_guarantee() or words is [.., "loan"])
    and clause.number is none
    and not clause.names_thing()
}

// Tells a clause such as "pay $5" or "I guarantee it" from one that only names a thing, such as
// "the payment", "my loan" or "the camel that Hodan sells".
pub fn has_own_verb(tale: Tale, words: [Text]) -> Bool {
  if states_fee(words) { return true }
  at = words.find_where(word => can_be_verb(word)) else return false
  (before, word, after) = (words[..at], words[at], words[at + 1..])
  is_used_as_verb(tale, before, word, after)
    and (before is [.., "is" | "be"] or not Clause.read(tale, before).names_thing())
}
