// Rule 7: a line is written whole or turned away, and no word that matters is passed over.
import /src/deal { Deal }
import /src/reading/muddle { Muddle }
import /src/tales
import ./broker { expect_turned_away, new_game, reply_to, slate_after }
import ./written { Thing, camel_sold, slate_without, written, written_or_none }

test "a later line replaces a term, and a sale and a loan are different terms" {
  expect slate_after(["pay $300", "pay $200", "give 3 goats, lend 2 goats"]) == [
    "Warsame gives 3 goats today, for good.",
    "Warsame lends 2 goats from today until the rains.",
    "Warsame pays $200 today.",
  ]
}

test "a line that would lose a part is turned away, with its reason" {
  (line, tale_number, reason) = each(
    ("give 2 goats today and 4 goats on day 20", 1, "That line sets the sale of goats twice."),
    ("pay $300 and $200", 1, "That line sets today's payment twice."),
    ("sell a camel on day 30 and lend 3 goats until then", 3, "Until when?"),
  )
  var game = new_game(tales.all[tale_number - 1])
  answer = reply_to(edit game, [line])
  expect game.bargain.slate == Deal {}
  expect answer.starts_with(reason) and answer.ends_with("You leave the slate as it was.")
}

test "a clause that says more than its term can hold is turned away" {
  line = each(
    "give 6 goats & the camel",
    "pay $5. Give a goat",
    "give a goat on 5",
    "pay $300 30 days from now",
    "lend 4 goats for 30 days until day 59",
    "lend 4 goats over 30 days",
  )
  var game = new_game()
  expect reply_to(edit game, [line]).ends_with("You leave the slate as it was.")
  expect game.bargain.slate == Deal {}
}

test "two things that run together are both written, or the line is turned away" {
  things = ["the camel", "Subax", "a goat", "3 goats", "$2", "$7 on day 9", "a lift"]
  glue = each("", "&", "to", "for", "for the", "as", "on", "by", "of", "also", ". Give", ". Pay")
  verb = each("give", "pay", "trade")
  for first in things {
    for second in things {
      if written_or_none("{verb} {first} {glue} {second}") is some(deal) {
        // Two names for one thing may be run together, as in "the camel Subax".
        is_one_thing = first is "a lift" | "Subax" and second == first
          or [first, second].sorted() == ["Subax", "the camel"]
        is_for_goats = glue.starts_with("for") and first.contains("goat") and second == "a lift"
        other = if is_for_goats { "Hodan gives a lift" } else { second }
        expect deal == written_or_none(if is_one_thing { first } else { "{first}, {other}" })
      }
    }
  }
}

test "words that describe an animal aren't a second one" {
  expect written(
    "give {each("2 young goats", "2 good milking goats", "goats: 2", "2 of his goats")}"
  ) == written("give 2 goats")
  expect written("sell {each("1 young milk camel", "the milk camel Subax")}") == camel_sold
}

test "two sentences aren't read as one drop, or one guarantee" {
  line = each(
    "Pay $500. Drop my loan.",
    "Drop my loan. Pay $500.",
    "Drop the payment. Give 2 goats.",
    "Pay $200. I guarantee it.",
    "drop the goats the payment",
  )
  expect_turned_away(["give 6 goats, I lend $100, pay $600, pay $200 on day 40", line])
}

const sentences: List<Text> = [
  "drop the camel",
  "drop the goats",
  "drop the payment",
  "drop the guarantee",
  "drop my loan",
  "drop the vouching",
  "remove the lift",
  "sell the camel",
  "give 2 goats",
  "lend 2 goats",
  "Warsame loans 3 goats",
  "pay $300",
  "pay 500",
  "the buyer pays $300 on day 40",
  "I lend $100",
  "advance $300",
  "I guarantee it",
  "guarantee the payment",
  "the payment is guaranteed",
  "vouch",
  "Hodan vouches for the camel",
  "give a lift",
  "Warsame drives",
  "drop my fee",
  "pay me $30",
  "Hodan pays me 30",
  "my fee is $20",
]

test "two sentences that run together do what both say, or the line is turned away" {
  slate = slate_without(each<List<Thing>>([], [:guarantee, :vouching, :lift, :advance]))
  gap = each(". ", " ")
  for first in sentences {
    for second in sentences {
      deal = written_or_none("{first}{gap}{second}", slate)
      expect deal is none or deal == written_or_none(second, written(first, slate))
    }
  }
}

test "a verb that only describes a thing isn't a second sentence" {
  (line, plain) = each(
    ("drop the goats Warsame lends", "drop the goats"),
    ("drop the camel that Hodan will sell to Warsame", "drop the camel"),
    ("drop vouch", "drop the vouching"),
    ("I guarantee Warsame will pay", "guarantee"),
    ("I guarantee that the buyer pays $300", "guarantee"),
    ("give 3 goats on loan to Hodan", "lend 3 goats"),
    ("give a $50 loan today", "I lend $50"),
  )
  slate = slate_without([:guarantee])
  expect written(line, slate) == written(plain, slate)
}

test "a verb can come after its thing" {
  expect written("4 goats to lend, $300 to pay Hodan") == written("lend 4 goats, pay $300")
}

test "an offer of milk doesn't sell the milk camel" {
  expect_turned_away(["would you take $550 and milk?"])
}

test "milk isn't an animal" {
  lead = each("give", "lend", "give the", "pay $5 and", "give 2 goats and their", "drop the")
  expect written("{lead} milk {each("", "today", "to Hodan", "until day 59")}") fails Muddle { .. }
  expect written("sell {each("a", "1")} milk") == camel_sold
}

test "a share of the price isn't read as dollars, and an ampersand isn't passed over" {
  line = each("pay 50% today", "pay -$50", "drop the goats & the vouching")
  expect_turned_away(["give 6 goats, Warsame vouches, pay $550", line])
}

test "punctuation is passed over, but a sign that means something turns the line away" {
  line = each("pay 50_", "pay _ 50", "give _2 goats", "drop the goats _ vouching")
  for mark in `!"'():?[]`.chars {
    expect written(line.replace("_", "{mark}")) == written(line.replace("_", " "))
  }

  for sign in "%&+/<=>£€×½".chars {
    expect written(line.replace("_", "{sign}")) fails Muddle { .. }
  }

  expect written("pay {each("-50", "-$50", "$-50")}") fails Muddle { .. }
}
