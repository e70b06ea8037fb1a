// What a guarantee or a trader's vouching can name, and that it changes nothing else.
import /src/deal { Deal, Pledge, Sale }
import /src/reading/muddle { Muddle }
import /src/tales
import ./broker { expect_turned_away, slate_after }
import ./written { herd_of, names_for, phrases_for, slate_without, written, written_or_none }

test "a guarantee covers just what's on the slate, in whatever order the line has them" {
  slate = written("sell 2 camels on day 20, pay $300 on day 40")
  (line, is_true) = each(
    ("vouch for 2 camels on day 20", true),
    ("vouch for 3 camels", false),
    ("vouch for the goats", false),
    ("vouch for the young camel", false),
    ("vouch for the camels on day 30", false),
    ("vouch for the camels until day 30", false),
    ("vouch for the camels $400", false),
    ("vouch for the camels, drop the camel", false),
    ("vouch for 2 camels, sell 1 camel", false),
    ("guarantee $300 on day 40", true),
    ("I guarantee the payment now until day 40", true),
    ("guarantee $300 on day 50", false),
    ("pay $300 today guaranteed", false),
    ("guarantee $300 until day 30", false),
    ("guarantee $300, pay $500 on day 40", false),
    ("guarantee $300, drop the later payment", false),
  )
  expect (written_or_none(line, slate) is not none) == is_true
}

test "only a sale or the later payment can be guaranteed" {
  slate = slate_without([:guarantee, :vouching])
  opening = each("I guarantee", "guarantee", "Hodan vouches for", "Hodan guarantees")
  others = phrases_for(:advance)
    + phrases_for(:lift)
    + ["today's payment", "the payment today", "the camel today", "the loan of the camel"]
  for thing in others {
    expect written("{opening} {thing}", slate) fails Muddle { .. }
  }

  expect written("I guarantee it {each("now", "today")}", slate) == slate_without([:vouching])
}

test "a guarantee isn't put on something other than what was named" {
  line = each(
    "I guarantee today's payment",
    "vouch for the camel today",
    "I guarantee the loan",
    "Jama vouches for the lift",
  )
  deal = "sell a camel on day 14, lift, I lend $100, pay $400, pay $200 on day 30"
  expect_turned_away([deal, line], tale_number: 2)
}

test "vouching for the camel and lending for the season aren't trades" {
  expect slate_after(["sell a camel for $400", "Jama vouches for the camel"], tale_number: 2) == [
    "Jama gives 1 pack camel today, for good.",
    "Jama vouches for what's sold, and will replace an animal that sickens.",
    "Amina pays $400 today.",
  ]
  expect slate_after(["lend 4 goats for the season"])
    == ["Warsame lends 4 goats from today until the rains."]
}

test "vouching for an animal leaves its sale alone, whatever it's called" {
  tale = tales.all[each(0..tales.all.size)]
  vouching = each("vouches", "vouches to the buyer", "gives a guarantee")
  for (side, animal) in herd_of(tale) {
    if side != :seller { continue }
    sold = Deal {}.with_sale(side, animal, Sale { count: 1, day: 20 })
    for name in names_for(tale, side, animal) {
      expect written("the seller {vouching} for {name}", sold, tale)
        == Deal { ..sold, seller: Pledge { ..sold.seller, vouches: true } }
    }
  }
}

test "a guarantee for a sum isn't a payment, and an unnamed thing isn't traded for one" {
  owed = Deal { paid_later: 300, due: 40 }
  expect written("I give a guarantee for {each("the $300", "$300")}", owed)
    == Deal { ..owed, is_guaranteed: true }
  expect written(
    "{each("lend her", "sell it")} for {each("2 goats", "the goat", "$50")}"
  ) fails Muddle { .. }
}

test "naming what's guaranteed or lent for doesn't rewrite it" {
  line = each(
    "I guarantee the payment for the camel",
    "I guarantee the payment for $300",
    "I lend $100 for the camel",
  )
  expect_turned_away(["sell a camel on day 30, pay $400, pay $300 on day 45", line], tale_number: 3)
}

test "vouching for a list doesn't sell what's in it" {
  expect_turned_away(
    ["sell a young camel", "vouch for the young camel and the milk camel"],
    tale_number: 4,
  )
}

test "a line that only guarantees things changes no other promise, whatever it names" {
  slate = slate_without([:guarantee, :vouching])
  opening = each("I guarantee", "guarantee", "Hodan vouches for", "I give a guarantee for")
  things = ["the camel", "Subax", "the goats", "a goat", "the payment", "it", "$300", "the 300"]
  joiner = each(" for ", " and ", ", ")
  for first in things {
    for second in things {
      // A sum after a trader's vouching is the price, as in "vouch for it for $300".
      is_price = second.contains("300") and (opening.contains("Hodan") or things[..4].has(first))
      if is_price { continue }
      deal = written_or_none("{opening} {first}{joiner}{second}", slate) else slate
      expect Deal { ..deal, is_guaranteed: false, seller: Pledge { ..deal.seller, vouches: false } }
        == slate
    }
  }
}
