// Rule 10: a price for an animal that's already sold leaves the sale as it is.
import /src/deal { Animal, Day, Deal, Head, Loan, Sale, Side }
import /src/reading/muddle { Muddle }
import /src/tale { Tale }
import /src/tales
import ./broker { camel_later, expect_turned_away, new_game, reply_to, slate_after, taxi_deal }
import ./written { herd_of, written }

test "naming the price that's on the slate leaves the sale alone" {
  var game = new_game(tales.all[2])
  read_back = reply_to(edit game, [taxi_deal])
  answer = reply_to(edit game, ["would you take $400 for the camel?"])
  expect answer.starts_with("{read_back} Sahra:")
    and answer.ends_with("(Sahra accepts these terms.)")
  expect reply_to(edit game, ["pay $400 for a camel"])
    == read_back.replace("1 milk camel on day 30", "1 milk camel today")
}

test "a number beside the sold camels changes only their count, and a day only their day" {
  var game = new_game(tales.all[3])
  _ = reply_to(edit game, ["sell 2 young camels on day 20"])
  for (line, sale, price) in [
    ("pay $450 for the young camels", "2 young camels on day 20", 450),
    ("pay $400 for the 3 young camels", "3 young camels on day 20", 400),
    ("pay $400 today for the young camels on day 5", "3 young camels on day 5", 400),
  ] {
    expect reply_to(edit game, [line])
      == "Your slate says: - Dualeh gives {sale}, for good. - Ifrah pays ${price} today."
  }

  expect reply_to(edit game, ["clear", "pay $450 for the young camels"])
    == "How many young camels? You leave the slate as it was."
}

test "a sale is kept when it's the price of another, and when the animal is called by name" {
  lines = ["give 6 goats on day 10", "sell the camel on day 20 for the goats", "pay $550 for Subax"]
  goats = "Warsame gives 6 goats on day 10, for good."
  expect slate_after(lines[..2]) == [camel_later, goats]
  expect slate_after(lines) == [camel_later, goats, "Warsame pays $550 today."]
}

test "a price keeps a sale after sell or buy, if the animal is the one that's sold" {
  (line, when) = each(
    ("would you sell your camel for $400?", "on day 30"),
    (each("buy the camel for $400", "sell the camel for $400"), "on day 30"),
    (each("Sahra sells her camel for $400", "Guled buys the camel for $400"), "on day 30"),
    ("sell the camel on day 10 for $400", "on day 10"),
    ("sell a camel for $400", "today"),
  )
  expect slate_after(["sell a camel on day 30", line], tale_number: 3)
    == ["Sahra gives 1 milk camel {when}, for good.", "Guled pays $400 today."]
  expect slate_after(["sell a camel on day 30", "sell the camel"], tale_number: 3)
    == ["Sahra gives 1 milk camel today, for good."]
}

// Returns the ways to speak of animals that are already known, with # where a count can go.
fn known_names(tale: Tale, side: Side, animal: Animal) -> List<Text> {
  var names = List<Text>()
  for lead in ["the", "his", "her", "their", "that", "{tale.trader(side).name}'s"] {
    names.extend(["{lead} # {animal.noun}", "{lead} # {animal.noun}s"])
  }

  if tale.pet is some((name, kind)) and kind == animal {
    names.extend([name, "the # camel", "camel"])
  }

  names
}

test "a price for a sold animal changes only the count or the day that's given with it" {
  tale = tales.all[each(0..tales.all.size)]
  wording = each(
    "pay $5 for NAME",
    "$5 for NAME",
    "NAME for $5",
    "{each("sell", "buy", "trade")} NAME for $5",
  )
  (count, day) = (each<Head?>(none, 1, 3), each<Day?>(none, 0, 5))
  (number, when) = (count.map(n => "{n}") else "", day.map(n => "on day {n}") else "")
  for (side, animal) in herd_of(tale) {
    slate = Deal {}.with_sale(side, animal, Sale { count: 2, day: 20 })
      .with_loan(side, animal, Loan { count: 4, first: 1, last: 9 })
    sale = Sale { count: count else 2, day: day else 20 }
    for name in known_names(tale, side, animal) {
      if count is not none and not name.contains("#") { continue }
      line = wording.replace("NAME", "{name.replace("#", number)} {when}")
      if side == :buyer and wording.ends_with("$5") {
        expect written(line, slate, tale) fails Muddle { message: "It's the buyer who pays.", .. }
      } else {
        expect written(line, slate, tale)
          == Deal { ..slate.with_sale(side, animal, sale), paid_today: 5 }
      }
    }
  }
}

test "one price for several sold animals leaves each sale alone" {
  tale = tales.all[3]
  slate =
    written("sell 2 young camels on day 20, a milk camel on day 9, 2 goats on day 3", tale: tale)
  herd = each(
    "the young camels and the milk camel",
    "his goats, his milk camel and his young camels",
    "2 of the young camels plus one of his milk camels",
  )
  line = each("pay $5 for {herd}", "{herd} for $5", "sell {herd} for $5")
  expect written(line, slate, tale) == Deal { ..slate, paid_today: 5 }
}

test "a sale is written afresh unless a price is named for that very sale" {
  (line, count) = each(
    (each("pay $5 for a camel", "a camel for $5", "pay $5 for 1 camel", "$5 for a milk"), 1),
    (each("sell a camel for $5", "the camel, pay $5", "the camel for good, pay $5"), 1),
    (each("sell the camel, pay $5", "sell the camel and pay $5 for 0 goats"), 1),
    (
      each("pay $5 for 0 goats, sell the camel", "$5 for 0 goats, Hodan gives 0 goats and Subax"),
      1,
    ),
    (each("drop the camel, pay $5 for the camel", "$5 and the camel"), 1),
    ("pay $5 for 3 camels", 3),
  )
  expect written(line, written("sell 2 camels on day 20"))
    == Deal { paid_today: 5 }.with_sale(:seller, :milk_camel, Sale { count })
}

test "a loan, another kind or another giver's sale isn't the sale that's priced" {
  slate = written(
    each(
      "lend 2 camels from day 5",
      "give 2 goats on day 5",
      "Warsame gives 2 milk camels on day 5",
    )
  )
  expect written("pay $5 for the camel", slate) == written("sell a camel, pay $5", slate)
  expect written("pay $5 for the camels", slate) fails Muddle { .. }
}

test "the camels are the ones that are sold, until two kinds are" {
  lines = ["sell 2 young camels on day 20", "pay $450 for the camels", "Ifrah gives a pack camel"]
  expect slate_after(lines[..2], tale_number: 4)
    == ["Dualeh gives 2 young camels on day 20, for good.", "Ifrah pays $450 today."]
  expect_turned_away(lines + ["pay $400 for the camels"], "Which kind of camel", tale_number: 4)
}

test "a priced camel needs no kind if the slate sells just one, whoever sells it" {
  tale = tales.all[3]
  line = each("pay $5 for NAME", "NAME for $5", "sell NAME for $5")
    .replace("NAME", each("the camel", "the camels"))
  others = written("give a goat, lend a milk camel, lend a young camel", tale: tale)
  camels = herd_of(tale).filter(((_, kind)) => kind != :goat)
  for (side, kind) in camels {
    slate = others.with_sale(side, kind, Sale { count: 2, day: 20 })
    if side == :buyer and line.ends_with("$5") {
      expect written(line, slate, tale) fails Muddle { message: "It's the buyer who pays.", .. }
    } else {
      expect written(line, slate, tale) == Deal { ..slate, paid_today: 5 }
    }

    for (owner, second) in camels {
      if second == kind { continue }
      both = slate.with_sale(owner, second, Sale { count: 1 })
      expect written(line, both, tale) fails Muddle { .. }
    }
  }

  expect written(line, others, tale) fails Muddle { .. }
}

test "only a price for the sold camels borrows their kind" {
  tale = tales.all[3]
  line = each("pay $5 for a camel", "sell the camel", "pay $5 for the loan of the camel")
  expect written(line, written("sell 2 young camels", tale: tale), tale) fails Muddle { .. }
}

test "a priced animal that both traders keep is the one that's sold, unless both sell it" {
  var tale = tales.all[3]
  tale.means.buyer.young_camels = 2
  slate = Deal {}.with_sale(each(Side.all), :young_camel, Sale { count: 2, day: 20 })
  line = each("pay $5 for the camels", "pay $5 for the young camels")
  expect written(line, slate, tale) == Deal { ..slate, paid_today: 5 }
  both = written("Dualeh gives a young camel, Ifrah gives 2 young camels on day 9", tale: tale)
  expect written(line, both, tale) fails Muddle { .. }
  expect written("pay $5 for Ifrah's camels", both, tale) == Deal { ..both, paid_today: 5 }
}
