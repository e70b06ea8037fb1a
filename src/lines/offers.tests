// Lines that begin with "offer" or "what if": who hears them, and who gets what they name.
import /src/deal { Deal, Side }
import /src/morning
import /src/tales
import /src/tales/wedding
import ./broker {
  camel_today, elmi_rides, expect_turned_away, expect_written, markets, new_game, reply_to,
  slate_after, winning_lines,
}
import ./favours { favours }

test "an offer for an animal by its name can close the deal" {
  var game = new_game()
  answer = reply_to(edit game, ["offer $550 and 6 goats for Subax"])
  expect answer.starts_with(
    "Your slate says: - {camel_today} - Warsame gives 6 goats today, for good. "
      + "- Warsame pays $550 today. Hodan:"
  )
  expect answer.ends_with("(Hodan accepts these terms.)")
  expect reply_to(edit game, ["offer Warsame"]).contains("(Warsame accepts these terms.)")
  expect reply_to(edit game, ["shake"]).contains("It's a deal.") and game.is_over
}

test "an offer that can't be understood doesn't put the old slate to the trader" {
  var game = new_game()
  expect reply_to(edit game, [winning_lines[0], "offer 3 sheep"])
    .ends_with("You leave the slate as it was.")
  expect not game.bargain.has_accepted(:seller)
}

test "an offer that's put as a question keeps its first word" {
  opening = each("what if", "how about", "would you")
  expect slate_after(["Warsame", "{opening} lend 2 goats"])
    == ["Warsame lends 2 goats from today until the rains."]
}

test "the slate can be offered by name" {
  var game = new_game()
  expect reply_to(edit game, [
    "Warsame gives 6 goats",
    "sell the camel for $550",
    "offer the slate to Warsame",
  ]).ends_with("(Warsame accepts these terms.)")
  expect reply_to(edit game, ["offer the deal to Hodan"]).contains("(Hodan accepts these terms.)")
  expect reply_to(edit game, ["shake"]).contains("It's a deal.")
}

test "each name for the slate is offered just as \"it\" is, unless other terms are beside it" {
  name = each("the slate", "the deal", "the terms", "these terms")
  wording = each("offer IT", "offer IT to Warsame", "offer Warsame IT", "the buyer, propose IT")
  slate = each("clear", "sell the camel for $550")
  var game = new_game(), plain = new_game()
  expect reply_to(edit game, [slate, wording.replace("IT", name)])
    == reply_to(edit plain, [slate, wording.replace("IT", "it")])
  expect game.table == plain.table
  expect_turned_away([slate, "offer {name} and 2 goats"], "You can't write")
}

test "an offer to Warsame is heard by Warsame" {
  line = each(
    "offer the camel to Warsame for $550",
    "offer it to Warsame",
    "offer Warsame, pay $500",
    "offer Warsame: pay $500",
  )
  var game = new_game()
  expect reply_to(edit game, ["sell the camel for $550", line])
    .ends_with("(Warsame accepts these terms.)")
}

test "an offer is heard by the trader that it's made to, wherever the name comes" {
  (table, hearer) = (each(Side.all), each(Side.all))
  name = each(wedding.story.trader(hearer).name, "the {hearer}")
  lent = if hearer == :seller { "2 goats" } else { "a camel" }
  (wording, terms) = each<(Text, Text)>(
    (each("NAME", "to NAME", "it to NAME", "this to NAME", "NAME this"), "pay $1"),
    (each("NAME $5", "to NAME, $5", "$5 to NAME", "NAME, pay $5", "NAME: pay $5"), "pay $5"),
    (
      each("the camel to NAME for $5", "the camel for $5 to NAME", "NAME sell the camel for $5"),
      "sell the camel for $5",
    ),
    (each("a loan of {lent} to NAME", "NAME a loan of {lent}"), "lend {lent}"),
  )
  var game = new_game(), plain = new_game()
  expect reply_to(edit game, [table.name, "pay $1", "offer {wording.replace("NAME", name)}"])
    .ends_with(reply_to(edit plain, [hearer.name, "pay $1", terms, "offer"]))
  expect game.table == hearer and game.bargain.slate == plain.bargain.slate
}

test "a name that's part of the terms doesn't move the broker" {
  table = each(Side.all)
  terms = each(
    "Hodan sells the camel to Warsame",
    "Warsame pays $5 to Hodan",
    "Warsame will pay $5",
    "Hodan's camel",
    "sell the camel to Warsame",
    "the camel to Warsame and $5 to Hodan",
  )
  var game = new_game()
  expect reply_to(edit game, [table.name, "offer {terms}"]).ends_with("these terms.)")
  expect game.table == table
}

test "a trader who is offered a lift doesn't drive" {
  var game = new_game(morning.tale_of(11))
  answer = reply_to(edit game, [each("offer Elmi a lift", "offer a lift to Elmi")])
  expect answer.starts_with("Your slate says: - {elmi_rides} (None of")
  expect answer.contains("(Elmi ") and answer.ends_with("these terms.)")
}

test "what can't go to the trader that it's offered to is heard by nobody" {
  expect_turned_away(["offer Dualeh 2 goats"], "Ifrah has no goats.", tale_number: 4)
  expect_turned_away(["offer Dualeh a loan of $100"], "Only you lend money", tale_number: 4)
}

test "each thing that's offered to a trader goes to them and they hear it, or nobody does" {
  (tale, side) = (markets()[each(0..markets().size)], each(Side.all))
  var game = new_game(tale)
  _ = reply_to(edit game, [side.other().name])
  name = tale.trader(side).name
  for (wording, before) in [
    ("offer {name} THING", Deal {}),
    ("propose THING to the {side}", Deal {}),
    ("offer {name} $1 and THING", Deal { paid_today: 1 }),
    ("offer $1, THING to {name}", Deal { paid_today: 1 }),
    ("offer {name} THING and pay $1", Deal { paid_today: 1 }),
  ] {
    for favour in favours {
      // A sum is the price, whoever hears it.
      giver = if favour == :money { Side.buyer } else { side.other() }
      line = wording.replace("THING", favour.phrase())
      answer = expect_written(game, line, favour.done(before, giver, side))
      expect answer.contains("({name} ") == not answer.ends_with("You leave the slate as it was.")
    }
  }
}

test "a guarantee that's offered to a trader is one that protects them" {
  deal = "sell a camel for $400, pay $150 on day 50, lift"
  var game = new_game(tales.all[1])
  expect reply_to(edit game, [deal, "offer Amina a guarantee"])
    .ends_with("(Amina accepts these terms.)")
  expect game.bargain.slate.seller.vouches and not game.bargain.slate.is_guaranteed
  _ = reply_to(edit game, ["clear", deal, "offer Jama a guarantee"])
  expect game.bargain.slate.is_guaranteed and not game.bargain.slate.seller.vouches
}

test "offering a trader a guarantee is asking them to take it" {
  (tale, side) = (tales.all[3], each(Side.all))
  slate = "sell 2 young camels, pay $100 on day 70"
  thing = each("a guarantee", "a guarantee of $100", "a guarantee for 2 young camels")
  var game = new_game(tale), asked = new_game(tale)
  expect reply_to(edit game, [slate, side.name, "offer the {side} {thing}"])
    == reply_to(edit asked, [slate, side.name, "would you take {thing}?"])
}

test "before a trade or a sum, the name says only who hears it" {
  var game = new_game()
  sale = reply_to(edit game, ["offer Hodan the camel for $550"])
  expect sale.starts_with("Your slate says: - {camel_today} - Warsame pays $550 today. Hodan:")
  expect reply_to(edit game, ["offer Warsame $600"]).contains("- Warsame pays $600 today. Warsame:")
}

test "a trade, or terms with their own verb, are the same whoever they're offered to" {
  terms = each(
    each("a milk camel for $400", "a milk camel, 2 goats and a young camel for $400"),
    each("$400 and a pack camel for a milk camel", "a loan of 2 goats for $5"),
    each("give 2 goats", "lend a pack camel and 2 goats", "pay $5 and 2 goats", "I lend $5"),
  )
  slate = slate_after(["offer {terms}"], tale_number: 4)
  expect slate_after(["offer {each("Dualeh", "Ifrah")} {terms}"], tale_number: 4) == slate
  expect not slate.is_empty()
}

test "a thing to borrow, or one before a separate trade, still goes to the trader" {
  var game = new_game(morning.tale_of(11))
  expect reply_to(edit game, ["offer Elmi a lift, $400 for the camel"]).contains(elmi_rides)
  expect_turned_away(["offer Dualeh 2 goats to borrow"], "Ifrah has no goats.", tale_number: 4)
}
