// Splits what the player types into lower-case words.

// A comma, a semicolon and a sign such as $ or % are words of their own, and other punctuation is
// dropped.
// A number keeps its sign and its decimal point, so that -5 and 2.5 aren't mistaken for 5.
pub fn split(line: Str) -> List<Text> {
  chars = line.char_list()
  var words = List<Text>(), word = ""
  for at, char in chars {
    follows_digit = at > 0 and chars[at - 1].is_digit()
    if char == ',' and follows_digit and leading_digits(chars[at + 1..]) == 3 { continue }
    if is_in_word(char) or (char is '-' | '.' and leading_digits(chars[at + 1..]) > 0) {
      word.push_char(char.lower_ascii())
      continue
    }

    if not word.is_empty() { words.push(replace(edit word, "")) }
    is_sign = char is '$' | '%' | '&' | '+' | '/' | '<' | '=' | '>' or chars[at..] is ['-', '$', ..]
    if is_sign or char is ',' | ';' { words.push("{char}") }
  }

  if not word.is_empty() { words.push(word) }
  words
}

fn leading_digits(chars: [Char]) -> Int {
  chars.find_where(char => not char.is_digit()) else chars.size
}

fn is_in_word(char: Char) -> Bool {
  if char == '’' or char.is_space() or char.is_unsafe_to_print() { return false }
  char is 'a'..='z' | 'A'..='Z' | '0'..='9' or Int(char) > 127
}

// Returns whether `word` is one of the words in `choices`, which are separated by spaces.
pub fn is_among(word: Str, choices: Str) -> Bool { choices.words().any(choice => choice == word) }

pub fn mention(words: [Text], choices: Str) -> Bool { words.any(word => is_among(word, choices)) }

expect split("  Why, Hodan?") == ["why", ",", "hodan"]
expect split("pay $1,000, 2 goats.") == ["pay", "$", "1000", ",", "2", "goats"]
expect split("I’ll pay -5 or 2.5") == ["i", "ll", "pay", "-5", "or", "2.5"]
