// What a drop takes off the slate, and what it leaves.
import /src/deal { Deal }
import /src/reading/muddle { Muddle }
import /src/tales
import ./broker { camel_later, expect_turned_away, slate_after }
import ./written {
  Thing, camel_sold, camel_swap, list_joiners, phrases_for, pick, slate_without, written,
  written_or_none,
}

test "dropping a term leaves no trace of it, or of its guarantee" {
  (added, dropped) = each(
    ("pay 300 on day 40, guarantee", each("drop the later payment", "pay 0 on day 9")),
    ("pay 300", each("drop the payment", "drop the money")),
    ("give 2 goats on day 3, Warsame vouches", each("drop the goats", "give 0 goats on day 3")),
    ("lend 2 goats", "drop the loan of goats"),
    ("I lend 50", each("drop my loan", "remove the advance")),
    ("vouch", "drop the vouching"),
    ("lift", "drop the lift"),
  )
  expect written(added, camel_sold) != camel_sold
  expect written(dropped, written(added, camel_sold)) == camel_sold
}

// Lines that each set one term in tale 4, and a drop that names that term and no other.
const single_terms: List<(Text, Text)> = [
  ("Dualeh gives 2 goats on day 3", "drop the goats that Dualeh gives"),
  ("Ifrah gives 3 goats on day 4", "drop the goats that Ifrah gives"),
  ("Dualeh lends 4 goats until day 5", "drop Dualeh's loan of goats"),
  ("Ifrah lends 5 goats until day 6", "drop Ifrah's loan of goats"),
  ("Dualeh vouches", "drop Dualeh's vouching"),
  ("Ifrah vouches", "drop Ifrah's vouching"),
  ("Dualeh gives a lift", "drop Dualeh's lift"),
  ("Ifrah gives a lift", "drop Ifrah's lift"),
  ("pay $1 today", "drop today's payment"),
  ("pay $1 on day 1", "drop the later payment"),
  ("I lend $7", "drop my loan"),
  ("Dualeh pays me $1", "drop my fee"),
]

test "a drop that names one term of one trader takes that away, and leaves all the others" {
  (tale, (term, drop)) = (tales.all[3], each(single_terms))
  terms = single_terms.map(pair => pair.0)
  full = written("{camel_swap}, {terms.join(", ")}", tale: tale)
  rest = written("{camel_swap}, {terms.filter(other => other != term).join(", ")}", tale: tale)
  expect rest != full and written(drop, full, tale) == rest
}

test "a line can't set and drop the same term, but can set one and drop any other" {
  tale = tales.all[3]
  swap = written(camel_swap, tale: tale)
  for (term, own_drop) in single_terms {
    for (_, drop) in single_terms {
      if drop == own_drop {
        expect written("{term}, {drop}", swap, tale) fails Muddle { .. }
      } else {
        expect written("{term}, {drop}", swap, tale) == written(term, swap, tale)
      }
    }
  }
}

test "a payment can be dropped by its day, and its guarantee by itself" {
  slate = written("pay $5, pay $1 on day 1, guarantee")
  expect written("drop the payment on day 1", slate) == Deal { paid_today: 5 }
  expect written("drop my guarantee", slate) == Deal { ..slate, is_guaranteed: false }
}

test "drop covers each thing in a list, until a part has a verb of its own" {
  deal = "sell the camel on day 20 for $550 and 6 goats"
  expect slate_after([deal, "drop the goats and the camel"]) == ["Warsame pays $550 today."]
  expect slate_after([deal, "drop the goats, the payment"]) == [camel_later]
  expect slate_after([deal, "drop the goats, pay $500"])
    == [camel_later, "Warsame pays $500 today."]
  expect slate_after(["give 6 goats and $550", "drop the goats and the camel"])
    == ["Warsame pays $550 today."]
}

test "a line of drops takes away just what it lists" (first: Thing, rest: List<(Thing, u8, u8)>) {
  var line = "drop {phrases_for(first)[0]}", gone: List<Thing> = [first]
  for (thing, phrase, joiner) in rest {
    line += pick(list_joiners, joiner) + pick(phrases_for(thing), phrase)
    gone.push(thing)
    expect written(line, slate_without([])) == slate_without(gone)
  }
}

test "a drop of any two things adds neither" {
  for first in Thing.all.flat_map(thing => phrases_for(thing)) {
    for second in Thing.all.flat_map(thing => phrases_for(thing)) {
      expect written("drop {first} and {second}") == Deal {}
    }
  }
}

test "a part with a verb of its own ends the drop" {
  terms = each(
    "pay $200 and 3 goats",
    "the buyer pays $200",
    "on day 9 give 3 goats",
    "Warsame loans 3 goats",
    "loan 3 goats",
    "advance $50",
    "the broker advances $50",
    "I guarantee",
    "guarantee it",
    "the payment is guaranteed",
    "vouch",
    "Hodan guarantees the camel",
    "give Hodan a lift",
    "Warsame drives",
    "pay me $5",
    "my fee is $5",
    "the fee will be $5",
  )
  slate = slate_without([:guarantee, :vouching, :lift])
  expect written("drop the goats, {terms}", slate)
    == written(terms, written("drop the goats", slate))
}

test "dropping one thing for another isn't guessed at" {
  expect written(each("drop the payment for the camel", "drop the goats for $300")) fails Muddle {
    ..,
  }
}

test "a drop heeds the amount and the day that it names" {
  deal = "give 6 goats, pay $550, pay $300 on day 40"
  expect slate_after([deal, "drop the $300"])
    == ["Warsame gives 6 goats today, for good.", "Warsame pays $550 today."]
  line = each(
    "would you drop $50?",
    "drop the payment to $500",
    "drop the payment on day 30",
    "drop 2 goats",
    "drop a goat",
  )
  expect_turned_away([deal, line])
}

test "a drop takes only what has the amount and the day that it names" {
  (n, day) = (each(1, 2), each(1, 2))
  (noun, terms) = each<(Text, List<(Text, Int, Int)>)>(
    ("goats", [("give 1 goat on day 1", 1, 1), ("lend {n} goats from day {day}", n, day)]),
    ("dollars", [("pay $1 today", 1, 0), ("pay ${n} on day {day}", n, day)]),
    ("dollars of my loan", [("I lend ${n}", n, 0)]),
  )
  (named_amount, named_day) = (each<Int?>(none, 1, 2, 3), each<Int?>(none, 0, 1, 2))
  var slate = Deal {}, left = Deal {}
  for (term, amount, first) in terms {
    slate = written(term, slate)
    is_named = (named_amount else amount) == amount and (named_day else first) == first
    if not is_named { left = written(term, left) }
  }

  which = named_amount.map(amount => "{amount}") else "the"
  when = named_day.map(first => "on day {first}") else ""
  expect written_or_none("drop {which} {noun} {when}", slate)
    == if left == slate { none } else { left }
}

test "a loan can be dropped by its last day, which a sale hasn't got" {
  slate = written("give 2 goats, lend 2 goats until day 9")
  expect written("drop the goats until day 9", slate) == written("give 2 goats")
  expect written("drop the goats until day 8", slate) fails Muddle { .. }
}
