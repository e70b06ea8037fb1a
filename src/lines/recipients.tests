// Rule 11: a trader who is named as getting something is the one who gets it.
import /src/deal { Deal, Sale, Side }
import /src/morning
import ./broker {
  camel_today, elmi_rides, expect_turned_away, expect_written, markets, new_game, reply_to,
  slate_after,
}
import ./favours { favours, with_favours }

test "a trader who is said to get a thing doesn't give it" {
  var goats = new_game(morning.tale_of(49)), lorries = new_game(morning.tale_of(11))
  expect reply_to(edit goats, [
    each("3 goats for Yusuf", "3 goats to the seller", "give 3 goats from the buyer"),
  ]) == "Your slate says: - Roble gives 3 goats today, for good."
  expect reply_to(edit lorries, [each("Elmi will ride home", "give Elmi $490 and a lift")])
    .contains(elmi_rides)
  expect_turned_away(["lend a pack camel and 2 goats to Ifrah"], tale_number: 4)
}

test "a thing goes the way that a name beside it says, or the line is turned away" {
  (tale, giver) = (markets()[each(0..markets().size)], each(Side.all))
  (from, to) = each(
    (tale.trader(giver).name, tale.trader(giver.other()).name),
    ("the {giver}", "the {giver.other()}"),
  )
  game = new_game(tale)
  for favour in favours.filter(favour => favour != :money_loan) {
    // A line that begins "a goat" is a question.
    thing = if favour is :sale(animal) { "1 {animal.noun}" } else { favour.phrase() }
    for verb in ["", "give", "get"] {
      for party in ["to {to}", "for {to}", "from {from}"] {
        _ = expect_written(game, "{verb} {thing} {party}", with_favours(giver, giver, [favour]))
      }
    }
  }
}

test "all of a list goes the way that a name at either end says, or the line is turned away" {
  (tale, giver) = (markets()[each(0..markets().size)], each(Side.all))
  (from, to) = (tale.trader(giver).name, tale.trader(giver.other()).name)
  game = new_game(tale)
  things = favours.filter(favour => favour is :sale(_) | :money | :lift)
  for first in things {
    for second in things.filter(thing => thing != first) {
      list = "{first.phrase()} and {second.phrase()}"
      meant = with_favours(giver, giver, [first, second])
      for line in ["give {to} {list}", "take from {from} {list}"] {
        _ = expect_written(game, line, meant)
      }

      // A name at the end comes too late to choose the first thing's giver.
      for line in ["give {list} to {to}", "take {list} from {from}"] {
        var alone = copy game
        _ = reply_to(edit alone, ["give {first.phrase()}"])
        is_clear = alone.bargain.slate == with_favours(giver, giver, [first])
        _ = expect_written(game, line, if is_clear { meant } else { none })
      }
    }
  }
}

test "a list isn't split between the traders by a second name" {
  _ = expect_written(new_game(morning.tale_of(49)), "give Yusuf $5 and Roble 2 goats", none)
}

test "a named trader doesn't get the price of what they buy, or what has its own verb" {
  line = each(
    "sell Warsame the camel and $550",
    "sell the camel and $550 to Hodan",
    "give Warsame the camel, $550",
    "give Warsame the camel and pay $550",
    "pay Hodan $550 for the camel",
    "give the camel to Warsame and $550 to Hodan",
  )
  expect slate_after([line]) == [camel_today, "Warsame pays $550 today."]
}

test "where both have goats, a name has to say which way they go" {
  game = new_game(morning.tale_of(49))
  expect expect_written(game, "give 3 goats", none)
    .starts_with("Whose goats? Put the giver's name first.")
  expect expect_written(game, "give Yusuf 3 goats", Deal {}.with_sale(:buyer, :goat, Sale {
    count: 3,
  })) == "Your slate says: - Roble gives 3 goats today, for good."
}
