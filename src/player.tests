// Reads what the game prints as a player would, and turns it back into deals and needs. None of
// this uses the code that words them, so a slip there changes what's read here.
import ./deal { Deal, Fee, Loan, Sale }
import ./means { Stock }
import ./needs { Need }
import ./page { Page }
import ./tale { Tale }
import ./words { split }

pub fn single_spaced(text: Str) -> Text { text.words().list().join(" ") }

pub fn one_line(page: Page) -> Text { single_spaced(page.lines.join(" ")) }

// Returns the items of a list that's been joined into one line.
pub fn items(text: Str) -> List<Text> { text.split_text(" - ").list()[1..].map(item => "{item}") }

// Returns the words in lower case and in the singular, with N for each number, and the numbers too.
// "Today" and "the rains" count as days.
pub fn shape_of(sentence: Str) -> (Text, List<Int>) {
  dated = sentence
    .replace("from today", "from day 0")
    .replace("today", "on day 0")
    .replace("until the rains", "through day 90")
  words = split(dated)
  shape = words.map(word => match word {
    "camels" | "goats" | "litres" | "loads" => "{word.trim_suffix("s")}"
    else => if word.to_int() is none { word } else { "N" }
  })

  (shape.join(" "), words.filter_map(word => word.to_int()))
}

const nouns: List<Text> = ["milk camel", "young camel", "pack camel", "goat"]

// Returns the deal with one more of the slate's sentences in it.
fn with_promise(take deal: Deal, tale: Tale, sentence: Str) -> Deal {
  (shape, n) = shape_of(sentence)
  (seller, buyer) = (tale.seller.name.lower_ascii(), tale.buyer.name.lower_ascii())
  for (giver, taker) in [(seller, buyer), (buyer, seller)] {
    edit pledge = if giver == seller { deal.seller } else { deal.buyer }
    for kind, noun in nouns {
      if shape == "{giver} gives N {noun} on day N , for good" {
        pledge.lots[kind].sale = Sale { count: n[0], day: n[1] }
      } else if shape == "{giver} lends N {noun} from day N through day N" {
        pledge.lots[kind].loan = Loan { count: n[0], first: n[1], last: n[2] }
      }
    }

    if shape == "{giver} vouches for what s sold , and will replace an animal that sickens" {
      pledge.vouches = true
    } else if shape == "{giver} drives {taker} and the load home by lorry" {
      pledge.gives_lift = true
    }
  }

  if shape == "{buyer} pays $ N on day N" {
    if n[1] == 0 {
      deal.paid_today = n[0]
    } else {
      deal = Deal { ..deal, paid_later: n[0], due: n[1] }
    }
  } else if shape == "you lend {buyer} $ N until day N" and n[1] == 90 {
    deal.advance = n[0]
  } else if shape == "{seller} pays you a fee of $ N on day N" and n[1] == 0 {
    deal.fee = Fee { amount: n[0], payer: :seller }
  } else if shape == "{buyer} pays you a fee of $ N on day N" and n[1] == 0 {
    deal.fee = Fee { amount: n[0], payer: :buyer }
  }

  deal
}

// Returns the deal that a slate describes. Each of its sentences has to promise something new.
pub fn read_slate(tale: Tale, text: Str) -> Deal {
  var deal = Deal {}, follows_later_payment = false
  expect text == "Your slate is blank." or text.starts_with("Your slate says: - ")
  for sentence in items(text) {
    next = if follows_later_payment
        and sentence == "You guarantee that payment from your own purse." {
      Deal { ..deal, is_guaranteed: true }
    } else {
      with_promise(deal, tale, sentence)
    }

    if next == deal { panic("this promises nothing new: {sentence}") }
    follows_later_payment = next.paid_later != deal.paid_later
    deal = next
  }

  deal
}

// Returns the need in words such as "4 litres of milk a day from today through day 59". One that
// gives no last day lasts until the rains.
pub fn read_need(text: Str) -> Need {
  (shape, n) = shape_of(text)
  match shape {
    "N litre of milk a day from day N through day N" => Need {
      count: :milk,
      at_least: n[0],
      first: n[1],
      last: n[2],
    }
    "carriage for N load from day N through day N" => Need {
      count: :loads,
      at_least: n[0],
      first: n[1],
      last: n[2],
    }
    "to own N she camel on day N" => Need {
      count: :she_camels,
      at_least: n[0],
      first: n[1],
      last: 90,
    }
    "N camel vouched for by day N" => Need {
      count: :vouched_camels,
      at_least: n[0],
      first: n[1],
      last: 90,
    }
    "$ N in hand on day N" => Need { count: :cash, at_least: n[0], first: n[1], last: 90 }
    "$ N paid or guaranteed by day N" => Need {
      count: :sure_cash,
      at_least: n[0],
      first: n[1],
      last: 90,
    }
    "$ N in unborrowed cash from day N through day N" => Need {
      count: :unborrowed_cash,
      at_least: n[0],
      first: n[1],
      last: n[2],
    }
    "to lose no more than $ N at market prices" => Need {
      count: :gain,
      at_least: -n[0],
      first: 90,
      last: 90,
    }
    else => panic("this isn't a need: {text}")
  }
}

// Returns the belongings in words such as "2 milk camels, 5 goats and a lorry".
pub fn read_stock(text: Str) -> Stock {
  var stock = Stock {}
  for thing in text.replace(" and ", ", ").split_text(", ") {
    (shape, n) = shape_of(thing)
    match shape {
      "N milk camel" => stock.milk_camels += n[0]
      "N young camel" => stock.young_camels += n[0]
      "N pack camel" => stock.pack_camels += n[0]
      "N goat" => stock.goats += n[0]
      "a lorry" => stock.has_lorry = true
      else => expect text == "nothing"
    }
  }

  stock
}

// Returns what the text has after `opening`, as far as `closing`.
pub fn between(text: Str, opening: Str, closing: Str) -> Text {
  rest = text.cut_text(opening).1 else panic("\"{opening}\" isn't in: {text}")
  "{rest.cut_text(closing).0}"
}
