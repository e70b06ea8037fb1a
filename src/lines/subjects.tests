// Rule 11: a trader who is named as doing something is the one who does it.
import /src/deal { Side }
import /src/morning
import /src/player { items }
import /src/tales
import ./broker {
  camel_today, elmi_rides, expect_turned_away, expect_written, markets, new_game, reply_to,
  slate_after,
}
import ./favours { favours, with_favours }
import ./written { camel_swap, written }

test "a name and a comma before terms seat the broker, and the terms are that trader's" {
  var game = new_game()
  expect reply_to(edit game, ["Warsame, give 6 goats"])
    == "You take the stool beside Warsame. Your slate says: - Warsame gives 6 goats today, for good."
  expect reply_to(edit game, ["Hodan, give 2 goats"])
    == "You take the stool beside Hodan. Hodan has 0 goats, and that would promise 2 in all. "
      + "You leave the slate as it was."
}

test "terms with no subject read as they do without the comma after a name, at that table" {
  (tale, table, side) = (tales.all[each(0..tales.all.size)], each(Side.all), each(Side.all))
  name = each(tale.trader(side).name, side.name, "the {side}")
  terms = each(
    "give 2 goats and $5",
    "sell a milk camel on day 9, pay $5",
    "pay $5 for the milk camel",
    "borrow a pack camel",
    "will take $5",
    "$5",
    "a lift",
    "drop the payment",
    "give 3 sheep",
    "pay me $1",
  )
  var game = new_game(tale), plain = new_game(tale)
  seating = if side == table { "" } else { "You take the stool beside {tale.trader(side).name}. " }
  expect reply_to(edit game, [table.name, "pay $1", "{name}, {terms}"])
    == seating + reply_to(edit plain, [table.name, "pay $1", "{name} {terms}"])
  expect game.table == side and plain.table == table and game.bargain.slate == plain.bargain.slate
}

test "the broker can lend, and the other trader can sell, after a name and a comma" {
  (line, term) = each(
    ("Warsame, I lend $100", "You lend Warsame $100 until day 90."),
    ("Warsame, Hodan sells the camel", camel_today),
  )
  var game = new_game()
  expect reply_to(edit game, [line])
    == "You take the stool beside Warsame. Your slate says: - {term}"
}

test "terms with a subject of their own read the same after any name and a comma" {
  (tale, side) = (tales.all[each(0..tales.all.size)], each(Side.all))
  terms = each(
    "I lend $5",
    "I'll lend $5 and guarantee it",
    "I pay $5",
    "the seller sells a milk camel and lends a goat",
    "{tale.seller.name} will take $5",
    "{tale.buyer.name} gives 2 goats",
    "the buyer borrows a pack camel",
    "my fee is $5",
    "the fee is $5",
  )
  var game = new_game(tale), plain = new_game(tale)
  expect reply_to(edit game, [
    side.other().name,
    "pay $1 on day 70",
    "{tale.trader(side).name}, {terms}",
  ])
    == "You take the stool beside {tale.trader(side).name}. "
      + reply_to(edit plain, ["pay $1 on day 70", terms])
  expect game.table == side and game.bargain.slate == plain.bargain.slate
}

test "a trader who accepts goats doesn't give them" {
  expect slate_after(["Hodan will accept 6 goats"]) == ["Warsame gives 6 goats today, for good."]
}

test "the subject of each verb of receiving is the one who receives" {
  verb = each("buy", "get", "take", "accept")
  expect written("Hodan will {verb} 2 goats") == written("Warsame gives 2 goats")
}

test "what a trader is said to do isn't put on someone else" {
  (line, tale_number) = each(
    ("Guled pays $500 on day 45 and guarantees it", 3),
    ("Amina pays $400 and lends $150", 2),
    ("Hodan sells the camel and pays $50", 1),
    ("sell 2 young camels, Ifrah gives her pack camel and vouches for it", 4),
  )
  expect_turned_away([line], tale_number: tale_number)
}

test "a verb that shares its subject with an earlier one reads as if the name were repeated" {
  (tale, subject) = (tales.all[3], each("Dualeh", "Ifrah", "the buyer", "the broker"))
  slate = written("{camel_swap}, pay $300 on day 60", tale: tale)
  deeds = [
    "gives a goat",
    "gets a young camel and $9",
    "lends a milk camel",
    "borrows 2 goats",
    "pays $5",
    "takes $5",
    "lends $5",
    "guarantees it",
    "vouches",
    "drives",
  ]
  for first in deeds {
    for second in deeds {
      shared = written("{subject} {first} and {second}", slate, tale) catch _ { slate }
      repeated = written("{subject} {first}, {subject} {second}", slate, tale) catch _ { slate }
      expect shared == repeated
    }
  }
}

test "the second thing that a trader is told to do isn't done by the other" {
  var lorries = new_game(morning.tale_of(11)), camels = new_game(morning.tale_of(32))
  expect reply_to(edit lorries, ["Zamzam, pay $490 and give a lift"])
    .ends_with("Your slate says: - {elmi_rides} - Zamzam pays $490 today.")
  line = "{each("Hirsi,", "Hirsi will")} give a young camel and vouch for it"
  expect reply_to(edit camels, ["sell a milk camel for $550", line]).ends_with(
    "Your slate says: - Sagal gives 1 milk camel today, for good. "
      + "- Hirsi gives 1 young camel today, for good. "
      + "- Hirsi vouches for what's sold, and will replace an animal that sickens. "
      + "- Hirsi pays $550 today."
  )
}

test "a trader who can't do the second thing has the line turned away" {
  line = "{each("Ifrah, lend", "Ifrah lends")} a pack camel and 2 goats"
  expect_turned_away(["Ifrah", line], "Ifrah has no goats.", tale_number: 4)
}

test "a trader who is named as giving or taking does so with all that and joins to it" {
  (tale, side) = (markets()[each(0..markets().size)], each(Side.all))
  (name, gives) = (tale.trader(side).name, each(true, false))
  (giver, verb) = if gives { (side, "give") } else { (side.other(), "take") }
  game = new_game(tale)
  for subject in ["{name} {verb}s", "{name}, {verb}", "the {side} will {verb}"] {
    for first in favours.filter(favour => favour is :sale(_) | :money | :lift) {
      before = with_favours(giver, side, [first]) else continue
      if tale.means.overreach(before) is not none { continue }
      for second in favours.filter(favour => favour != first) {
        for (joiner, is_theirs) in [("and", gives), ("and give", true), ("and also take", false)] {
          meant = second.done(before, if is_theirs { side } else { side.other() }, side)
          _ = expect_written(game, "{subject} {first.phrase()} {joiner} {second.phrase()}", meant)
        }
      }
    }
  }
}

test "telling a trader to do a list of things writes what asking them does" {
  (tale, side) = (tales.all[3], each(Side.all))
  deeds = [
    "give a young camel",
    "sell a pack camel for a milk camel",
    "borrow 2 goats",
    "lend a pack camel",
    "take $5",
    "vouch",
    "guarantee the payment",
    "drop the payment",
    "I lend $5",
    "Dualeh gives a goat",
  ]
  var game = new_game(tale)
  _ = reply_to(edit game, ["sell a young camel for a pack camel, pay $100 on day 70", side.name])
  for first in deeds[..5] {
    for second in deeds {
      for third in deeds[..] + ["pay $9", "pay me $1"] {
        list = "{first}, {second} and {third}"
        var told = copy game, asked = copy game
        _ = reply_to(edit told, ["the {side}, {list}"])
        _ = reply_to(edit asked, ["would you {list}?"])
        expect (list, told.bargain.slate) == (list, asked.bargain.slate)
      }
    }
  }
}

test "a part that has its own subject, or follows just a comma, isn't the named trader's" {
  (line, plain) = each(
    ("Jama sells a camel and Amina gives a lift and $400", "lift, pay $400"),
    ("Jama sells a camel and she pays $400 and gives a lift", "lift, pay $400"),
    ("Jama sells a camel and I lend $50 and pay $400", "I lend $50, pay $400"),
    ("Jama sells a camel and my loan of $50", "I lend $50"),
    ("Jama gives a camel and Amina $400", "pay $400"),
    ("Jama sells a camel and $400", "pay $400"),
    ("Jama gives a camel, $400, lift", "lift, pay $400"),
    ("Jama, sell a camel, give a lift", "lift"),
    ("Jama, sell a camel, pay $400 and vouch", "pay $400, vouch"),
    ("Jama sells a camel, pay $400 and give a lift", "lift, pay $400"),
  )
  slate = slate_after(["sell a camel, {plain}"], tale_number: 2)
  expect slate_after([line], tale_number: 2) == slate and slate.size > 1
}

test "a subject carries past a price, and the deal that it writes can be closed" {
  var game = new_game(tales.all[1])
  line = "Jama sells a camel for $550 and a lift and vouches, I lend $150"
  expect items(reply_to(edit game, [line])) == [
    "Jama gives 1 pack camel today, for good.",
    "Jama vouches for what's sold, and will replace an animal that sickens.",
    "Amina drives Jama and the loads home by lorry.",
    "Amina pays $550 today.",
    "You lend Amina $150 until day 90.",
  ]
  expect reply_to(edit game, ["offer Jama", "suggest it to Amina"]).contains("Both have accepted.")
  expect reply_to(edit game, [each("shake on it", "shake hands")]).contains("It's a deal.")
}

test "a seller who is said to sell doesn't pay, unless a comma ends what's said of her" {
  expect_turned_away(["Hodan sells the camel and pay $550"], "It's the buyer who pays.")
  expect slate_after(["Hodan sells the camel, pay $550"])
    == [camel_today, "Warsame pays $550 today."]
}

test "after a second name, a verb that needs a subject is still the first trader's" {
  line = "Dualeh gives a young camel and Ifrah a pack camel and"
  said = written("{line} vouches", tale: tales.all[3])
  told = written("{line} vouch", tale: tales.all[3])
  expect said.seller.vouches and not said.buyer.vouches
  expect told.buyer.vouches and not told.seller.vouches
}
