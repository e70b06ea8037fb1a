// Rule 12: what's lent is written as a loan, and nothing else is.
import /src/deal { Deal, Loan }
import /src/morning
import /src/reading/muddle { Muddle }
import ./broker { camel_today, expect_turned_away, expect_written, new_game, reply_to, slate_after }
import ./favours { Favour, with_favours }
import ./written { slate_without, written, written_or_none }

test "giving a loan isn't a sale" {
  expect slate_after([each("give Hodan a loan of 2 goats", "give 2 goats on loan")])
    == ["Warsame lends 2 goats from today until the rains."]
}

test "a sale isn't taken for a loan, nor a loan for a sale" {
  line = each("lend 4 goats, and the camel for good", "give 4 goats on loan and the camel")
  expect slate_after([line]) == [camel_today, "Warsame lends 4 goats from today until the rains."]
  expect_turned_away([each("pay 4 goats on loan", "lend 4 goats for good")])
}

test "an animal is lent only if that's said of it, and sold only if it isn't" {
  lead = each("", "lend a camel and", "give a camel on loan and", "sell a camel and")
  verb = each("", "give", "pay", "lend", "Hodan gets")
  manner = each("", "on loan", "as loans", "to borrow", "for good")
  is_lent = verb == "lend"
    or manner is "on loan" | "as loans" | "to borrow"
    or (lead, verb, manner) == ("lend a camel and", "", "")
  deal = written_or_none("{lead} {verb} 4 goats {manner}")
  if deal is some(kept) {
    expect kept.buyer.lot(:goat).loan.count == if is_lent { 4 } else { 0 }
    expect kept.buyer.lot(:goat).sale.count == if is_lent { 0 } else { 4 }
  }

  // Only a part that's of two minds may be turned away, and one that contradicts itself must be.
  if verb == "lend" and manner == "for good" {
    expect deal is none
  } else if manner != "to borrow" and not (verb == "pay" and is_lent) {
    expect deal is not none
  }
}

test "lending carries over an and, but not over a for" {
  expect written("lend a camel and 2 goats").buyer.lot(:goat).loan.count == 2
  expect written("lend a camel for 2 goats").buyer.lot(:goat).sale.count == 2
}

test "part of a loan doesn't become a gift" {
  var game = new_game(morning.tale_of(2))
  line =
    each("Sagal lends the lorry and a pack camel", "would you lend your lorry and a pack camel?")
  _ = reply_to(edit game, [line])
  expect reply_to(edit game, ["slate"])
    == "Your slate says: - Sagal lends 1 pack camel from today until the rains. "
      + "- Sagal drives Ubah and the loads home by lorry."
}

const milker_lent = "Dualeh lends 1 milk camel from today until the rains."

test "what's borrowed along with money isn't given for good" {
  advance = "You lend Ifrah $100 until day 90."
  expect slate_after(["Ifrah", "would you borrow $100 and a milk camel?"], tale_number: 4)
    == [milker_lent, advance]
  expect slate_after(["Ifrah", "would you take a loan of $100 and 2 goats?"], tale_number: 4)
    == ["Dualeh lends 2 goats from today until the rains.", advance]
  expect_turned_away(["Ifrah", "I lend $100 and 2 goats"], "You have no animals", tale_number: 4)
}

// Sagal, the seller, has a milk camel, a pack camel and a lorry.
test "each thing in a list that's lent is written as a loan, or else the line is turned away" {
  var game = new_game(morning.tale_of(2))
  _ = reply_to(edit game, ["Ubah"])
  opening = each(
    each("lend", "loan", "I lend", "Sagal lends", "lend Ubah", "Ubah borrows", "would you borrow"),
    each("a loan of", "give a loan of", "would you take a loan of", "offer Ubah a loan of"),
  )
  things: List<(Text, Favour)> = [
    ("a milk camel", :loan(:milk_camel)),
    ("a pack camel", :loan(:pack_camel)),
    ("a pack camel for good", :sale(:pack_camel)),
    ("the lorry", :lift),
    ("$50", :money_loan),
  ]
  pairs = things.flat_map(a => things.filter(b => b != a).map(b => [a, b][..].map(x => x)))
  triples = pairs.flat_map(pair => things.filter(c => not pair.has(c)).map(c => pair + [c]))
  for list in pairs + triples {
    (phrases, last) = (list.map(thing => thing.0), list.size - 1)
    meant = with_favours(:seller, :buyer, list.map(thing => thing.1))
    for gap in [", ", " and "] {
      line = "{opening} {phrases[..last].join(gap)} and {phrases[last]}"
      var played = copy game
      _ = reply_to(edit played, [line])

      // The broker has only money, a trader lends none, and a loan isn't for good.
      is_plain = opening != "I lend" and not phrases.has("$50") and not phrases[0].contains("good")
      is_written = is_plain or played.bargain.slate != Deal {}
      _ = expect_written(game, line, if is_written { meant } else { none })
    }
  }
}

test "a loan doesn't cover what's set apart from it" {
  (line, plain) = each(
    ("I lend $100, 2 goats", "I lend $100, give 2 goats"),
    ("I lend $100 and 2 goats for good", "I lend $100, give 2 goats"),
    ("give a $100 loan and 2 goats", "I lend $100, give 2 goats"),
    ("lend a camel for $5 and 2 goats", "lend a camel, pay $5, give 2 goats"),
    ("lend a camel and a fee of $5", "lend a camel, pay me $5"),
    ("lend a camel, $5, 2 goats", "lend a camel, pay $5, give 2 goats"),
    ("drop the loan of goats and the $5", "drop the goats"),
  )
  expect written(line) == written(plain)
}

test "money that's lent doesn't become a payment" {
  line = each("lend Ifrah a milk camel and $150", "Ifrah borrows a milk camel and $150")
  expect_turned_away(["Ifrah", line], "Is that sum lent or paid?", tale_number: 4)
  expect_turned_away(["I lend $100 today and $50 on day 20"], "Is that sum lent or paid?")
}

test "money isn't lent by a trader, nor because it follows a loan of animals" {
  expect written("Hodan lends $50") fails Muddle { .. }
  expect written("lend 2 goats and $50") fails Muddle { .. }
  expect written("lend 2 goats{each(", $50", " and pay $50", " and a payment of $50")}")
    == Deal { paid_today: 50 }.with_loan(:buyer, :goat, Loan { count: 2 })
}

test "money that's paid in advance isn't lent by the broker" {
  expect slate_after(["sell the camel for $200 in advance and $300 on day 40"])
    == [camel_today, "Warsame pays $200 today.", "Warsame pays $300 on day 40."]
}

test "a payment never becomes the broker's loan, however it's worded" {
  lead = each("", "give", "Hodan gets", "drop the goats, give", "lend 0 goats and")
  payment = each("$200", "$200 in advance", "200 dollars in advance", "an advance payment of $200")
  may_be_lent = lead.starts_with("lend") and not payment.contains("payment")
  expect written_or_none("{lead} {payment}")
    == if may_be_lent { none } else { Deal { paid_today: 200 } }
}

test "a loan can still be paid for" {
  line = each("lend a milk camel for $150", "lend a milk camel and pay $150")
  expect slate_after(["Ifrah", line], tale_number: 4) == [milker_lent, "Ifrah pays $150 today."]
}

test "the loan of an animal can be paid for" {
  expect written("pay $50 for {each("a", "the")} loan of the camel")
    == Deal { paid_today: 50 }.with_loan(:seller, :milk_camel, Loan { count: 1 })
}

test "the broker's loan isn't one side of a trade" {
  slate = slate_without([])
  for thing in ["the camel", "Subax", "a goat", "$50"] {
    expect written("{each("I lend $100", "advance 100")} for {thing}", slate) fails Muddle { .. }
  }
}

test "a loan can be part of a price, but a sum can't follow it there" {
  loan = "a loan of the pack camel until day 9"
  expect slate_after(["sell 2 young camels for $450 and {loan}"], tale_number: 4) == [
    "Dualeh gives 2 young camels today, for good.",
    "Ifrah lends 1 pack camel from today through day 9.",
    "Ifrah pays $450 today.",
  ]
  expect_turned_away(["sell 2 young camels for {loan} and $450"], "Is that sum lent or paid?", 4)
}
