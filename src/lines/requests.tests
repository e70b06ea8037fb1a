// Lines that begin with "would you": which are offers, and what they ask of the trader.
import /src/deal { Deal, Side }
import /src/tales
import ./broker { camel_today, expect_turned_away, new_game, reply_to, slate_after, taxi_deal }
import ./favours { favours }

test "an offer can be put as a question, if it names an amount" {
  var game = new_game()
  expect reply_to(edit game, ["Would you take less?"]).contains("[twins]")
  expect reply_to(edit game, ["Would you take $600 for a camel?"])
    .contains("Warsame pays $600 today.")
}

test "a question about the camel is an offer only if it says what's given for it" {
  var game = new_game()
  expect reply_to(edit game, ["would you take less for the camel?"]).contains("[twins]")
  answer = reply_to(edit game, ["would you take $600 for the camel?"])
  expect answer.starts_with("Your slate says: - {camel_today} - Warsame pays $600 today. Hodan:")
  expect answer.ends_with("(Hodan refuses these terms.)")
}

test "asking for a lower price is a question" {
  var game = new_game()
  expect reply_to(edit game, [
    each("Would you take a lower price?", "would you take a little less?"),
  ]).contains("[twins]")
}

test "a would-you with an a is an offer only if that's one of something that a deal can hold" {
  opening = each("would you take", "could you accept", "can you give")
  (thing, is_offer) = each(
    (each("a goat", "a good milk camel", "a lift", "a guarantee", "a loan of the camel"), true),
    (each("a lower price", "a bit less for the camel", "a glass of tea", "a risk"), false),
    (each("a later day", "a loan", "a payment in cash"), false),
  )

  // Each offer is put to the trader whom it fits. The guarantee that Hodan can give is her own.
  (gives, is_warsames) = (opening.ends_with("give"), thing is "a goat" | "a lift")
  seat = match thing {
    "a guarantee" => "Hodan"
    else => if gives == is_warsames { "Warsame" } else { "Hodan" }
  }

  plain = if gives and thing == "a guarantee" { "Hodan's guarantee" } else { thing }
  var game = new_game(), asked = new_game()
  answer = reply_to(edit game, [seat, "{opening} {thing}?"])
  expect answer
    == reply_to(edit asked, [seat, if is_offer { "offer {plain}" } else { "and {thing}?" }])
}

test "a question about what's yours stays a question" {
  question =
    each("sell your camel", "take less for your camel", "lend your goats", "give your word")
  var game = new_game(), asked = new_game()
  expect reply_to(edit game, ["would you {question}?"]) == reply_to(edit asked, ["and {question}?"])
}

test "a question about a price that names no amount stays a question" {
  (tale, question) = each(
    (tales.all[0], "sell your milk camel for goats"),
    (tales.all[2], "sell the camel for goats"),
    (tales.all[3], "sell your milk camel for pack camels"),
  )
  var game = new_game(tale), asked = new_game(tale)
  expect reply_to(edit game, ["would you {question}?"]) == reply_to(edit asked, ["and {question}?"])
}

test "a trade of animals that are already sold is an offer, though it names no count" {
  var game = new_game()
  read_back = reply_to(edit game, ["sell the camel for 6 goats on day 10"])
  expect reply_to(edit game, ["would you trade the camel for the goats?"])
    .starts_with("{read_back} Hodan:")
}

test "your camel is the camel of the trader who is asked, and her sale is kept" {
  var game = new_game(), taxi = new_game(tales.all[2])
  answer = reply_to(edit game, ["would you take $550 and 6 goats for your camel?"])
  expect answer.starts_with(
    "Your slate says: - {camel_today} - Warsame gives 6 goats today, for good. "
      + "- Warsame pays $550 today. Hodan:"
  )
  expect answer.ends_with("(Hodan accepts these terms.)")
  lowered = reply_to(edit taxi, [taxi_deal]).replace("$400", "$350")
  haggled = reply_to(edit taxi, ["would you take $350 for your camel?"])
  expect haggled.starts_with("{lowered} Sahra:")
  expect haggled.ends_with("(Sahra accepts these terms.)")
}

test "a trader can be asked to receive the broker's loan, or a lift" {
  var game = new_game()
  expect reply_to(edit game, ["Warsame", "would you borrow $100?"])
    .starts_with("Your slate says: - You lend Warsame $100 until day 90. (None of Hodan's")
  expect slate_after([each("would you take a lift?", "can you ride in a lorry?")], tale_number: 2)
    == ["Amina drives Jama and the loads home by lorry."]
}

test "a trader who is asked for a guarantee doesn't stake the broker's purse" {
  lines = ["sell a camel, pay $300 on day 30", "would you give a guarantee?"]
  expect slate_after(lines, tale_number: 2) == [
    "Jama gives 1 pack camel today, for good.",
    "Jama vouches for what's sold, and will replace an animal that sickens.",
    "Amina pays $300 on day 30.",
  ]
}

test "what a trader is asked to give or take is written as just that, or nobody hears it" {
  (tale, asked) = (tales.all[each(0..tales.all.size)], each(Side.all))
  (deal, deed) = (Deal { paid_today: 1 }, if asked == :buyer { "pay $1" } else { "take $1" })
  (wording, before, gives) = each<(Text, Deal, Bool)>(
    ("{each("would", "will", "could", "can")} you give THING", Deal {}, true),
    ("would you {each("take", "accept", "get")} THING", Deal {}, false),
    ("would you {deed}{each(" and", ",", ", plus")} THING", deal, asked == :buyer),
    ("would you {deed} {each("and", "but", "and also")} give THING", deal, true),
    ("would you {deed}, and take THING", deal, false),
    ("would you {deed} for THING", deal, asked == :seller),
  )
  for favour in favours {
    var game = new_game(tale)
    answer = reply_to(edit game, [asked.name, wording.replace("THING", favour.phrase())])
    meant = favour.done(before, if gives { asked } else { asked.other() }, asked)
    if meant is some(read_back) and tale.means.overreach(read_back) is none {
      expect game.bargain.slate == read_back
      expect answer.contains("({tale.trader(asked).name} ") and answer.ends_with("these terms.)")
    } else {
      expect game.bargain.slate == Deal {} and answer.ends_with("You leave the slate as it was.")
    }
  }
}

test "an offer that's put to a trader reads as it would with the giver named" {
  (name, asking, named) = each(
    ("Dualeh", "lend 2 goats and a milk camel", "Dualeh lends 2 goats and a milk camel"),
    ("Dualeh", "borrow a camel until day 9", "Ifrah lends a pack camel until day 9"),
    ("Ifrah", "lend a camel and take 2 goats", "Ifrah lends a camel, Dualeh gives 2 goats"),
    ("Ifrah", "buy a milk camel for your camel", "give a milk camel and a pack camel"),
    ("Dualeh", "trade your goat for the pack camel", "give a goat and a pack camel"),
    ("Dualeh", "take $5 for your young camels and your goat", "pay $5, give a goat"),
    ("Dualeh", "sell a goat for $5 and a pack camel", "give a goat, $5 and a pack camel"),
    ("Dualeh", "sell a goat, $5 today", "give a goat, pay $5"),
    ("Dualeh", "take $5 and vouch", "pay $5, Dualeh vouches"),
    ("Dualeh", "take $5, Ifrah gives a camel and $9 on day 70", "$5, a pack camel, $9 on day 70"),
    ("Dualeh", "take a guarantee", "I guarantee the payment"),
    ("Dualeh", "take $5 and the payment is guaranteed", "pay $5, I guarantee the payment"),
    ("Ifrah", "take a guarantee", "Dualeh vouches"),
    ("Ifrah", "accept my guarantee of $100", "I guarantee the payment"),
    ("Ifrah", "borrow $50 and pay $500", "I lend $50, pay $500"),
    ("Dualeh", "take $500 and I lend $50 and guarantee it", "pay $500, I lend $50, guarantee"),
    ("Dualeh", "give a goat, pay $5, lend a pack camel", "give a goat, $5, lend a pack camel"),
    ("Ifrah", "drop 2 young camels", "drop the young camels"),
    ("Dualeh", "drop your 2 young camels", "drop the young camels"),
  )
  slate = "sell 2 young camels on day 20, pay $100 on day 70"
  var game = new_game(tales.all[3]), plain = new_game(tales.all[3])
  expect reply_to(edit game, [slate, "{name}, would you {asking}?"])
    == reply_to(edit plain, [slate, "{name}, offer {named}"])
}

test "a trader who is asked for what they can't do hears no offer" {
  (name, line, reason) = each(
    ("Hodan", "would you lend $100?", "Only you lend money"),
    ("Hodan", "would you pay $550?", "It's the buyer who pays."),
    ("Hodan", "would you give 6 goats?", "Hodan has no goats."),
    ("Hodan", "would you lend my $100?", "You can't ask Hodan to give what's someone else's."),
    ("Warsame", "would you take your 2 goats?", "You can't ask Warsame to take what's already"),
    ("Warsame", "would you take $550?", "It's the buyer who pays."),
    ("Warsame", "would you pay $550 for your camel?", "Warsame has no camels."),
  )
  expect_turned_away([name, line], reason)
  expect_turned_away(["would you give a lift?"], "Jama has no lorry.", tale_number: 2)
}

test "a trader can't be asked for what's someone else's to do, however it's put" {
  (name, asking) = each(
    ("Dualeh", each("lend my $50", "borrow $50", "advance 50", "give $5 to Dualeh")),
    ("Dualeh", each("guarantee $100", "give my guarantee of $100", "give Ifrah's 1 camel")),
    ("Dualeh", each("take your 2 goats", "take a guarantee for the young camels")),
    ("Dualeh", each("sell a goat, lend $50 and vouch", "drop 2 young camels and pay $5")),
    ("Ifrah", each("lend Ifrah $50", "borrow $50 from Dualeh", "give a guarantee")),
    ("Ifrah", each("pay $5 on day 70 and guarantee it", "pay $5 for your young camels")),
    ("Ifrah", each("trade the pack camel for your goat", "trade your goat for the pack camel")),
    ("Ifrah", each("drop your 2 young camels", "pay $5 for a goat and your milk camel")),
  )
  slate = "sell 2 young camels on day 20, pay $100 on day 70"
  expect_turned_away([slate, name, "would you {asking}?"], tale_number: 4)
}
