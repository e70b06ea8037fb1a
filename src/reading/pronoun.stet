// Puts a trader's name in place of a pronoun that says who gives or gets something.
import /src/deal { Side }
import /src/tale { Tale }
import ./muddle { Muddle }
import ./vocabulary { can_be_verb, is_drop }

// `words` are one part of a line. Fails if a pronoun that matters could be either trader, or
// neither.
pub fn with_names(tale: Tale, words: [Text]) -> List<Text> {
  if words.any(word => tale.side_named(word) is not none or is_drop(word)) { return words }
  verb_at = words.find_where(word => can_be_verb(word) and not word.ends_with("ed")) else 0
  is_fee = words.has("fee")
  var named = List<Text>()
  for at, word in words {
    match words[at..] {
      ["she", "camel" | "camels", ..] => named.push(word)
      ["he" | "she", ..] if at < verb_at and words[..at] is not [.., "that"] =>
        named.push(meant_by(tale, word))
      ["her", "a" | "an" | "the", ..] => named.push(meant_by(tale, word))
      ["her"] if words is [.., "to" | "from", _] => named.push(meant_by(tale, word))
      ["his" | "her", ..] if is_fee => named.extend([meant_by(tale, word), "s"])
      else => named.push(word)
    }
  }

  named
}

fn meant_by(tale: Tale, pronoun: Str) -> Text {
  sides = Side.all.filter(side => {
    gender = tale.trader(side).gender
    pronoun == gender.he or pronoun == gender.his
  })

  [side] = sides else fail Muddle("Who is meant by \"{pronoun}\"? Name the trader.")
  side.name
}
