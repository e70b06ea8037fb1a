// The broker's fee: how it's worded, who pays it, and what it changes.
import /src/deal { Deal, Fee, Side }
import /src/game { Game }
import /src/intent { are_terms }
import /src/morning
import /src/reading/muddle { Muddle }
import /src/tales
import /src/tales/wedding
import /src/words as typed
import /src/words { mention }
import ./broker {
  camel_today, expect_turned_away, expect_written, new_game, reply_to, slate_after, winning_lines,
}
import ./written { Thing, camel_sold, slate_without, written }

test "a fee can be worded in many ways, and the buyer pays if nobody is named" {
  (line, payer) = each(
    (each("pay me $20", "pay me 20 dollars today", "pay $20 to me", "pay my $20 fee"), Side.buyer),
    (each("my fee is $20", "the fee is 20", "a fee of $20", "Warsame pays me $20"), Side.buyer),
    (each("Hodan pays me $20", "the seller will pay me a fee of $20 now"), Side.seller),
    (each("Hodan pays the broker's fee of $20", "my fee is $20 from Hodan"), Side.seller),
  )
  slate = slate_without(each<List<Thing>>([], [:fee]))
  expect are_terms(wedding.story, typed.split(line))
  expect written(line, slate) == Deal { ..slate, fee: Fee { amount: 20, payer } }
}

test "a fee can follow any other term" {
  first = each("guarantee", "vouch", "I lend $5", "lend 2 goats", "lift", "$5 for the camel")
  slate = slate_without([:guarantee, :vouching, :lift])
  for fee in ["my fee is $5", "pay me $5", "Hodan pays me $5"] {
    expect written("{first}, {fee}", slate) == written(fee, written(first, slate))
  }
}

test "a fee on a later day is turned away" {
  fee = each("pay me $20", "Hodan pays me $20", "my fee is $20")
  when = each("on day 1", "tomorrow", "in 30 days", "later", "at the rains", "for 30 days")
  expect written("{fee} {when}") fails Muddle { .. }
  expect written("sell the camel on day 20, then {fee}") fails Muddle { .. }
}

test "nothing that's meant for the broker goes to a trader, or the other way round" {
  line = each(
    each("pay me 2 goats", "my fee is a goat", "pay me a lift", "pay me", "my fee is 5%"),
    each("give me 2 goats", "lend me $20", "give me a lift", "give $20 to me", "vouch for me"),
    each("pay me $20 and 2 goats", "pay me $20 and $30 on day 40", "my fee is $5, $5"),
    each("pay me $20 for the camel", "pay me $5 for a lift", "lend 2 goats for a fee of $5"),
    each("pay Hodan a fee of $5", "Hodan gets a fee of $5", "my fee is $5 to Hodan"),
    each("I pay a fee of $5", "the broker pays me $5", "Hodan pays me $5 from Warsame"),
    each("I guarantee my fee", "lend my $20 fee", "drop the payment my fee"),
  )
  expect written(line, slate_without([])) fails Muddle { .. }
}

test "help shows how to write a fee" {
  var game = new_game()
  expect reply_to(edit game, ["help"]).contains("- pay me $20, or Hodan pays me $20: your fee")
}

test "a question about Nimco's fees is still a question" {
  question = each("fees", "the fees are $500?", "the fee for college is due on day 7?")
  var game = new_game()
  expect reply_to(edit game, [question]).contains("[letter]")
}

const goats_today = "Warsame gives 8 goats today, for good."

test "a fee is read back last, and stays until it's replaced or dropped" {
  deal = "sell the camel for $500 and 8 goats, Warsame pays me $20"
  fee = "Warsame pays you a fee of $20 today."
  expect slate_after([deal, "I lend $5"]).last() == fee
  expect slate_after([deal, "pay $520"])
    == [camel_today, goats_today, "Warsame pays $520 today.", fee]
  expect slate_after([deal, "Hodan pays me $10"])[3..] == ["Hodan pays you a fee of $10 today."]
  expect_turned_away([deal, "pay $520", "pay me $30 on day 40"], "Your fee is always paid today.")
  expect_turned_away(
    [deal, "pay $520", "pay me $10, Hodan pays me $10"],
    "That line sets your fee twice.",
  )
  expect slate_after([deal, "pay $520", "drop the payment"]) == [camel_today, goats_today, fee]
  removal = each("drop my fee", "drop the fee", "my fee is $0")
  expect slate_after([deal, "pay $520", "drop the payment", removal]) == [camel_today, goats_today]
}

test "a fee of nothing removes the fee, whoever was to pay it" {
  slate = written("{each("Hodan", "Warsame")} pays me $20", camel_sold)
  line = each("my fee is $0", "pay me 0", "Hodan pays me $0", "Warsame pays me $0")
  expect written(line, slate) == camel_sold
}

test "a fee is dropped only if it has the payer, the sum and the day that are named" {
  line = each("drop Warsame's fee", "drop my fee of $5", "drop my fee on day 40")
  expect written(line, slate_without([])) fails Muddle { .. }
}

test "a dropped fee that someone is to pay is turned away, as a dropped payment is" {
  expect written(
    "drop the goats and the $20 {each("fee", "payment")} Warsame is to pay"
  ) fails Muddle { .. }
}

test "the fee can be dropped at either table" {
  expect slate_after(["pay me $20", "{each("Hodan", "Warsame")}, drop {each("my", "the")} fee"])
    == []
}

// Rule 11.
test "a trader who is asked for a fee is the one who pays it" {
  side = each(Side.all)
  deed = if side == :seller { "sell the camel" } else { "buy the camel" }
  line = each(
    each("pay me $20", "pay my fee of $20", "a fee of $20", "would you pay me $20?"),
    each("can you pay a fee of $20?", "would you {deed} for $500 and pay me $20?"),
    "drop my fee and pay me $20",
    each("{deed} for $500 and pay me $20", "{deed}, pay $500, and then pay my $20 fee"),
  )
  var game = new_game()
  _ = reply_to(edit game, ["pay $500, the {side.other()} pays me $5", "the {side}, {line}"])
  expect game.bargain.slate.fee == Fee { amount: 20, payer: side }
}

test "a fee that's asked of nobody is the buyer's, whoever is listening" {
  line = each(
    each("pay me $20", "offer Hodan, pay me $20", "what if my fee is $20?", "Hodan: my fee is $20"),
    each("would you lend a camel, my fee is $20", "would you take $500 and my fee is $20?"),
    each("Hodan, sell the camel, pay me $20", "Hodan, take $500, pay me $20 and sell Subax"),
    each("Hodan, sell the camel and my fee is $20", "Hodan, sell Subax, I lend $5 and pay me $20"),
  )
  var game = new_game()
  _ = reply_to(edit game, ["pay $500", line])
  expect game.bargain.slate.fee == Fee { amount: 20, payer: :buyer }
}

test "a verb that shares a trader's name makes the fee theirs" {
  expect slate_after(["Hodan sells the camel for $500 and {each("pays", "pay")} me $20"]).last()
    == "Hodan pays you a fee of $20 today."
}

test "a trader can't be asked to take a fee, or for the other's" {
  asking = each("accept a fee of $20", "take $500 and a fee of $20", "pay me $20 from Warsame")
  expect_turned_away(["pay $500", "would you {asking}?"])
}

// Offers the slate to the seller and then the buyer, and returns whether each accepts.
fn Game.verdicts(edit self) -> List<Bool> {
  Side.all.map(side => reply_to(edit self, ["offer {side}"]).contains("accepts these terms.)"))
}

test "the seller's fee isn't charged to the buyer" {
  fee = "Hodan pays you a fee of $20 today."
  var game = new_game()
  expect reply_to(edit game, ["sell the camel for $550 and 8 goats", "Hodan's fee is $20"])
    .ends_with(fee)
  expect game.verdicts() == [true, true]
  pays = each("also pays", "will pay", "she pays")
  expect reply_to(edit game, [
    "clear",
    "Hodan sells the camel for $500 and 8 goats and {pays} me $20",
  ]).ends_with(fee)
  expect game.verdicts() == [false, true]
}

const verb_joiners: List<Text> = [
  " and ", ", ", ", and ", "; ", " but ", " and then ", " and also ",
]

test "a fee is paid by the trader that the line gives it to, however they're spoken of" {
  (tale_index, side) = (each(0..tales.all.size), each(Side.all))
  tale = tales.all[tale_index]

  // The sellers of the four tales are a woman, a man, a woman and a man, and each buyer is the
  // other.
  (she, her) = if (tale_index % 2 == 0) == (side == :seller) {
    ("she", "her")
  } else {
    ("he", "his")
  }

  game = new_game(tale)
  meant = Deal { paid_today: 50, fee: Fee { amount: 20, payer: side } }
  deed = if side == :seller { "takes $50" } else { "pays $50" }
  for name in [tale.trader(side).name, "the {side}"] {
    var lines: List<Text> = ["{name}'s fee is $20, pay $50", "{her} fee is $20, pay $50"]
    for joiner in verb_joiners {
      for fee in [
        "{name}'s fee is",
        "{name}'s fee will be",
        "my fee for {name} is",
        "{her} fee is",
      ] {
        lines.push("pay $50{joiner}{fee} $20")
      }

      for verb in ["pays", "also pays", "will pay", "would also pay", "on day 0 pays"] {
        lines.push("{name} {deed}{joiner}{verb} me $20")
        for opening in ["{name} {deed}", "pay $50"] {
          for payer in [name, she] { lines.push("{opening}{joiner}{payer} {verb} me $20") }
        }
      }
    }

    for line in lines { _ = expect_written(game, line, meant) }
  }
}

test "a fee that's his isn't charged to the woman who is listening" {
  line = each("Hodan, his fee is $20", "Hodan, sell the camel and he pays me $20")
  expect slate_after(["pay $500", line]).last() == "Warsame pays you a fee of $20 today."
}

test "a fee is accepted as far as its payer has room, to the dollar" {
  (tale_number, deal, fee, verdicts) = each<(Int, Text, Text, List<Bool>)>(
    (1, "sell the camel for $500 and 8 goats", "my fee is", [true, false]),
    (1, "sell the camel for $550 and 8 goats", "Hodan pays me", [false, true]),
    (3, winning_lines[2], "Sahra pays me", [false, true]),
  )
  var game = new_game(tales.all[tale_number - 1])
  _ = reply_to(edit game, ["{deal}, {fee} $50"])
  expect game.verdicts() == [true, true]
  _ = reply_to(edit game, ["{fee} $51"])
  expect game.verdicts() == verdicts
}

test "a payer's reasons count the fee as money gone" {
  var game = new_game()
  _ = reply_to(edit game, ["tea", "family", "fees", "fees", "sister", "sister"])
  _ = reply_to(edit game, ["Warsame", "tea", "family", "feast", "feast"])
  expect reply_to(edit game, [
    "sell the camel for $550 and 8 goats, Hodan pays me $51",
    "offer Hodan",
  ]).contains("I'd have $499 on day 7, and I need $500 for Nimco's fees.")
  expect reply_to(edit game, [
    "sell the camel for $550 and 6 goats",
    "Hodan pays me $1",
    "offer Hodan",
  ]).contains("I come out $51 behind")
  expect reply_to(edit game, ["pay me $20"])
    .ends_with("- Warsame pays $550 today. - Warsame pays you a fee of $20 today.")
  expect game.verdicts() == [true, false]
  expect reply_to(edit game, ["offer Warsame"])
    .contains("I'd have $80 on day 20, and I need $100 for the feast.")
  _ = reply_to(edit game, ["I lend $20"])
  expect game.verdicts() == [true, true]
}

// Rule 3.
test "a fee that its payer hasn't got is stopped at the slate" {
  short = "Hodan can pay your fee only out of today's payment, and would be $"
  expect_turned_away(["offer Hodan pays me $20"], "{short}20 short.")
  expect_turned_away(["pay $550, Hodan pays me $20", "drop the payment"], "{short}20 short.")
  expect_turned_away(
    ["pay $550, Hodan pays me $20", "pay $19, pay $500 on day 1"],
    "{short}1 short.",
  )
  expect_turned_away(
    ["pay $650", "offer pay me $1"],
    "Warsame has $650 in hand, and $300 more on day 40, and would be $1 short today.",
  )
}

// Rule 4.
test "a fee can't be slipped in after a yes" {
  var game = new_game()
  _ = reply_to(edit game, ["sell the camel for $500 and 8 goats"])
  expect game.verdicts() == [true, true]
  expect reply_to(edit game, ["pay me $1", "shake"]).starts_with("Not yet. Hodan and Warsame must")
}

test "the ending tells of the fee, and reckons the bargain without it" {
  var game = new_game()
  expect reply_to(edit game, [
    "Hodan pays me $9, pay $9",
    "sell the camel for $500 and 8 goats, my fee is $50",
  ]).ends_with("Warsame pays you a fee of $50 today.")
  ending = reply_to(edit game, ["offer Hodan", "offer Warsame", "shake"])
  expect ending.count("paid you") == 1
    and ending.contains(
      "Warsame paid you $50 for your trouble. The market reckons that the bargain was even, to the dollar."
    )
}

test "a numbered morning can be closed with a fee, or without one" {
  var game = new_game(morning.tale_of(417))
  _ = reply_to(edit game, [
    "Yusuf gives 3 young camels today, Khadra lends 1 milk camel from today until the rains, "
      + "Khadra pays $1,220 today",
  ])
  has_fee = each(false, true)
  if has_fee { _ = reply_to(edit game, ["Yusuf pays me $10"]) }
  expect game.verdicts() == [true, true]
  ending = reply_to(edit game, ["shake"])
  expect ending.contains("Yusuf paid you $10 for your trouble.") == has_fee
  expect game.is_over and mention(typed.split(ending), "fee trouble") == has_fee
}
