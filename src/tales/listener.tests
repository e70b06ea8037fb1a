// Listens to a tale as a player would, and checks what's said against what the traders judge by.
// A test quotes the words, with N where a number is spoken, and says what they mean. So a number
// can be changed in both the speech and the need, but never in just one.
import /src/deal { Deal, Side }
import /src/needs { Need }
import /src/tale { Tale }
import /src/words { is_among, split }

const units = "zero one two three four five six seven eight nine ten eleven twelve thirteen "
  + "fourteen fifteen sixteen seventeen eighteen nineteen"

const tens = "twenty thirty forty fifty sixty seventy eighty ninety"

fn number_named(word: Str) -> Int? {
  units.words().list().find(word) else tens.words().list().find(word).map(at => 20 + 10 * at)
}

// Returns the words of the text, with each number in digits.
fn in_figures(text: Str) -> List<Text> {
  spoken = split(text)
  var words = List<Text>()
  for at, word in spoken {
    if word is "hundred" | "thousand" and words.pop() is some(times) {
      words.push("{(times.to_int() else 1) * if word == "hundred" { 100 } else { 1000 }}")
    } else if number_named(word) is some(number) {
      var total = number
      if spoken[..at] is [.., "hundred", "and"] {
        total += words[words.size - 2].to_int() else panic("the hundreds are in digits by now")
        words.truncate(words.size - 2)
      }

      words.push("{total}")
    } else {
      words.push(word)
    }
  }

  words
}

test "numbers are heard in words or in digits" {
  expect in_figures("Five hundred and fifty, a thousand, eleven hundred or $1,200 and six")
      .join(" ")
    == "550 , 1000 , 1100 or $ 1200 and 6"
}

const measures = "dollars litre litres load loads camel camels goat goats milkers geldings"

// Says whether this word is a sum, a day, or an amount of milk or animals.
fn is_figure(words: [Text], at: Int) -> Bool {
  number = words[at].to_int() else return false
  number >= 100
    or words[..at] is [.., "$" | "day"]
    or words.get(at + 1) is some(next) and is_among(next, measures)
}

fn find_quote(words: [Text], quote: [Text]) -> Int? {
  for start in 0..=words.size - quote.size {
    is_match = every at, word in quote {
      if word == "n" { words[start + at].to_int() is not none } else { words[start + at] == word }
    }

    if is_match { return start }
  }

  none
}

fn passages(tale: Tale) -> List<Text> {
  var texts: List<Text> = [tale.opening, tale.advice]
  for side in Side.all {
    trader = tale.trader(side)
    texts.extend([trader.look, trader.demand, trader.over_tea, trader.assent, trader.gossip])
    texts.push(trader.without_deal)
    texts.append(trader.answers.map(answer => answer.1))
    for concern in trader.concerns {
      texts.extend([concern.purpose, concern.hint, concern.reason, concern.outcome])
    }
  }

  texts
}

pub type Listener {
  tale: Tale,
  checked: Set<(Text, Int)> = Set(),  // The passage and the position of each word that was quoted.
  explained: List<Text> = [],         // The reasons whose needs have been checked.
}

pub fn Listener.new(take tale: Tale) -> Listener { Listener { tale } }

// Returns the numbers that the passage has where the quote has N. A quote may skip words with
// "...".
fn Listener.hear(edit self, passage: Str, quote: Str) -> List<Int> {
  words = in_figures(passage)
  var numbers = List<Int>()
  for piece in quote.split_text("...") {
    quoted = in_figures(piece)
    start = find_quote(words, quoted) else panic("\"{piece}\" isn't in \"{passage}\"")
    for at, word in quoted {
      @checked.add(("{passage}", start + at))
      if word == "n" {
        numbers.push(words[start + at].to_int() else panic("N is a number"))
      }
    }
  }

  numbers
}

// The trader's demand has these words, and they mean just the stated terms.
pub fn Listener.demand(edit self, side: Side, quote: Str, meaning: fn([Int]) -> Deal) {
  trader = copy @tale.trader(side)
  expect meaning(@hear(trader.demand, quote)) == trader.stated_terms
}

// One of the trader's reasons has these words, and they mean just the need behind it.
pub fn Listener.reason(edit self, side: Side, quote: Str, meaning: fn([Int]) -> Need) {
  opening = in_figures(quote.cut_text("...").0)
  concern = @tale.trader(side).concerns
      .first_where(concern => find_quote(in_figures(concern.reason), opening) is not none)
    else panic("no reason has \"{quote}\"")
  expect meaning(@hear(concern.reason, quote)) == concern.need
  @explained.push(concern.reason)
}

// These words are somewhere in the tale. The test fills in their numbers from the tale's facts.
pub fn Listener.remark(edit self, quote: Str) {
  passage = passages(@tale)
      .first_where(passage => find_quote(in_figures(passage), in_figures(quote)) is not none)
    else panic("nobody says \"{quote}\"")
  _ = @hear(passage, quote)
}

// Expects that no need, and no figure in any line of the tale, has been left unchecked.
pub fn Listener.finish(self) {
  var missed = List<Text>()
  for side in Side.all {
    for concern in @tale.trader(side).concerns {
      if not @explained.has(concern.reason) { missed.push("the need {concern.purpose}") }
    }
  }

  for passage in passages(@tale) {
    words = in_figures(passage)
    for at, word in words {
      if is_figure(words, at) and not @checked.has((passage, at)) {
        missed.push("{word} in: {passage}")
      }
    }
  }

  expect missed == []
}

// What a trader means who can lose this much at market prices, and no more.
pub fn loss_limit(dollars: Int) -> Need {
  Need { count: :gain, at_least: -dollars, first: 90, last: 90 }
}
