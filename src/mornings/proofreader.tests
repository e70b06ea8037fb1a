// What can't be said in a line that has to be true of any trader, on any morning.
import /src/words { is_among, split }

const numbers = """
  zero one two three four five six seven eight nine ten eleven twelve thirteen fourteen fifteen
  sixteen seventeen eighteen nineteen twenty thirty forty fifty sixty seventy eighty ninety hundred
  thousand dozen half twice pair $
  """

pub const belongings = "camel camels goat goats milker milkers calf calves lorry truck cab"

pub const pronouns = "he him his himself she her hers herself"

// Returns the words of a line, leaving out its <slots>.
pub fn fixed_words(line: Str) -> List<Text> {
  words = split(line)
  var fixed = List<Text>()
  for at, word in words {
    if word is not "<" | ">" and words[..at] is not [.., "<"] { fixed.push(word) }
  }

  fixed
}

// Returns each word of the line that's a number, or is among the banned ones.
pub fn slips(line: Str, banned: Str) -> List<Text> {
  fixed_words(line).filter(word => {
    word.chars.any(char => char.is_digit()) or is_among(word, numbers) or is_among(word, banned)
  })
}

expect slips("<He> has her 2 goats, and six more for <him>.", "{pronouns} {belongings}")
  == ["her", "2", "goats", "six"]
