// What follows "for", and who gives it.
import /src/deal { Animal, Deal, Loan, Pledge, Sale, Side }
import /src/reading/muddle { Muddle }
import /src/tale { Tale }
import /src/tales
import ./broker {
  camel_today, expect_turned_away, expect_written, markets, new_game, reply_to, slate_after,
}
import ./favours { Favour, favours, with_favours }
import ./written { herd_of, names_for, written }

test "paying for the camel buys it" {
  expect slate_after([each("Warsame pays $550 for the camel", "pay $550 for the camel")])
    == [camel_today, "Warsame pays $550 today."]
  expect slate_after(["give 6 goats for the camel"])
    == [camel_today, "Warsame gives 6 goats today, for good."]
  trade = "trade the pack camel for the milk camel"
  expect slate_after([each(trade, "Ifrah, would you {trade}?")], tale_number: 4)
    == ["Dualeh gives 1 milk camel today, for good.", "Ifrah gives 1 pack camel today, for good."]
}

test "both sides of a trade reach the slate, whatever the animal is called" {
  tale = tales.all[each(0..tales.all.size)]
  for (side, animal) in herd_of(tale) {
    var prices: List<(Text, Deal)> = [
      ("pay $550", Deal { paid_today: 550 }),
      ("pay 1", Deal { paid_today: 1 }),
      ("give $300 on day 40", Deal { paid_later: 300, due: 40 }),
      ("the buyer gives a lift", Deal { buyer: Pledge { gives_lift: true } }),
    ]
    for (owner, kind) in herd_of(tale) {
      if kind == animal { continue }
      prices.push(("trade the {kind.noun}", Deal {}.with_sale(owner, kind, Sale { count: 1 })))
      prices.push(
        (
          "lend 2 {kind.noun}s for 30 days",
          Deal {}.with_loan(owner, kind, Loan { count: 2, last: 29 }),
        )
      )
    }

    for (price, deal) in prices {
      // Nobody gives an animal in return for their own, or for a thing that they're said to give.
      own = deal.pledge(side)
      is_one_way = own.gives_lift
        or own.lots.any(lot => lot.sale.count > 0 or side == :seller and lot.loan.count > 0)
      for name in names_for(tale, side, animal) {
        if is_one_way {
          expect written("{price} for {name}", tale: tale) fails Muddle { .. }
          continue
        }

        expect written("{price} for {name}", tale: tale)
          == deal.with_sale(side, animal, Sale { count: 1 })
        expect written("{price} for {name} on day 20", tale: tale)
          == deal.with_sale(side, animal, Sale { count: 1, day: 20 })
      }
    }
  }
}

test "the one who sells doesn't pay the price" {
  taxi = each(
    "sell a milk camel for $400 and 2 goats",
    "Guled buys a camel for $400 and 4 goats",
    "sell a camel for 4 goats",
  )
  expect_turned_away([taxi], "Guled has no goats.", tale_number: 3)
  asking = "would you sell a young camel for $300 and 2 goats?"
  expect_turned_away([asking], "Ifrah has no goats.", tale_number: 4)
  wedding_line = each("Warsame sells 6 goats for $300", "Hodan buys 6 goats for $300")
  expect_turned_away(["sell the camel for $550", wedding_line], "It's the buyer who pays.")
}

test "goats before the for are sold, and goats after it are part of the price" {
  expect slate_after(["sell a camel and 4 goats for $400"], tale_number: 3) == [
    "Sahra gives 1 milk camel today, for good.",
    "Sahra gives 4 goats today, for good.",
    "Guled pays $400 today.",
  ]
  expect slate_after(["sell the camel for $550", "sell the camel for $550 and 6 goats"])
    == [camel_today, "Warsame gives 6 goats today, for good.", "Warsame pays $550 today."]
}

fn owns(tale: Tale, side: Side, animal: Animal) -> Bool { tale.means.stock(side).count(animal) > 0 }

test "the whole price of an animal comes from the trader who gets it, or the line is turned away" {
  (tale, giver) = (markets()[each(0..markets().size)], each(Side.all))
  (name, other) = (tale.trader(giver).name, tale.trader(giver.other()).name)
  var game = new_game(tale)
  _ = reply_to(edit game, [name])
  for kind in Animal.all.filter(kind => owns(tale, giver, kind)) {
    var sales: List<Text> = ["{name} sells", "{other} buys", "would you sell", "{name}, trade"]
    if not owns(tale, giver.other(), kind) { sales.extend(["sell", "buy"]) }
    sold = with_favours(giver, giver, [:sale(kind)]) else panic("anyone can sell")
    for sale in sales {
      named = if sale.contains("buy") { giver.other() } else { giver }
      for favour in favours {
        for price in [[favour][..], [Favour.money, favour][..], [Favour.lift, favour][..]] {
          if price is [first, second] and first == second { continue }
          line = "{sale} a {kind.noun} for {price.map(thing => thing.phrase()).join(" and ")}"
          _ = expect_written(game, line, with_favours(giver.other(), named, price, sold))
        }
      }
    }
  }
}

test "a named trader gets what follows for, whatever they give for it" {
  (tale, giver) = (markets()[each(0..markets().size)], each(Side.all))
  game = new_game(tale)
  for given in favours.filter(favour => favour != :money_loan) {
    for taken in favours {
      line = "the {giver} gives {given.phrase()} for {taken.phrase()}"
      half = with_favours(giver, giver, [given])
      meant = if half is some(deal) {
        with_favours(giver.other(), giver, [taken], deal)
      } else {
        none
      }

      _ = expect_written(game, line, meant)
    }
  }
}

test "a price isn't paid by a seller, however the sale is put" {
  (line, tale_number) = each(
    (each("trade", "give", "offer", "offer Guled") + " a camel for $400 and 2 goats", 3),
    (each("sell a camel for $400, 2 goats", "sell a camel for Sahra's 2 goats"), 3),
    (each("lend a camel for 2 goats", "would you sell the camel for the goat?"), 3),
    (each("sell 6 goats and the camel for $550", "sell the camel and 6 goats for $550"), 1),
    ("Warsame gives 6 goats for the camel and $300", 1),
    (each("6 goats for $300", "Warsame, would you sell 6 goats, $300 today?"), 1),
  )
  expect_turned_away([line], tale_number: tale_number)
}

test "what needn't be part of a price stays with whoever can give it" {
  (line, plain, tale_number) = each(
    ("Warsame pays $300 for the camel and $200 on day 40", "a camel, $300, $200 on day 40", 1),
    ("give 6 goats for the camel and $550", "a camel, $550, 6 goats", 1),
    ("pay $550 for the camel and 6 goats", "a camel, $550, 6 goats", 1),
    ("sell the camel for $550 and a fee of $5", "a camel, $550, pay me $5", 1),
    ("sell a camel and give a lift for $400", "a camel, lift, $400", 2),
    ("sell a camel for $400 and lend 2 goats", "a camel, $400, lend 2 goats", 3),
    ("sell a camel for $400, 2 goats from Sahra", "a camel, $400, 2 goats", 3),
  )
  expect slate_after([line], tale_number) == slate_after(["give {plain}"], tale_number)
  expect not slate_after([line], tale_number).is_empty()
}

test "two payments can be the price of a sale and a loan" {
  line = "Sahra sells a camel on day 30 and lends 4 goats until day 29 "
    + "for $400 today and $500 on day 45"
  expect slate_after([line], tale_number: 3) == [
    "Sahra gives 1 milk camel on day 30, for good.",
    "Sahra lends 4 goats from today through day 29.",
    "Guled pays $400 today.",
    "Guled pays $500 on day 45.",
  ]
}

test "one price isn't paid for things from both traders" {
  expect_turned_away(["sell the camel and 6 goats for $550"], "Who is selling?")
}
