// Tests of play, from the opening to the ending. How a line of terms is read is tested in lines/.
import ./lines/broker { new_game, reply_to, winning_lines }
import ./morning { every_morning }
import ./player { between, items, one_line, read_need, read_slate, read_stock, shape_of }
import ./tales
import ./tales/wedding

// ---- Talking, and what the broker learns ----

test "a tale opens with each trader's own demand" {
  tale = tales.all[each(0..tales.all.size)]
  var page = Page()
  _ = Game.start(tale, :kind, edit page)
  for (role, trader) in [("seller", tale.seller), ("buyer", tale.buyer)] {
    expect one_line(page)
      .contains("The {role} is {trader.name}, {trader.look}. {trader.name}: \"{trader.demand}\"")
  }
}

test "the broker moves between tables, and can ask a question on arriving" {
  var game = new_game()
  expect reply_to(edit game, [each("Warsame", "go to the buyer", "talk with warsame")])
    == "You take the stool beside Warsame."
  expect reply_to(edit game, ["Hodan, why?"]).contains("[twins]")
  expect reply_to(edit game, ["ask Warsame about Hodan"]).contains("[letter]")
  expect reply_to(edit game, ["ask about Hodan"]).contains("[letter]")
  expect game.companion() == "Warsame"
}

test "tea can be asked for in other words, and a second glass is only topped up" {
  var game = new_game()
  expect reply_to(edit game, ["shaah"]).starts_with("You pour from a height")
  expect reply_to(edit game, ["pour"])
    == "You top up the glass. Hodan nods, and waits for your question."
}

test "the notes have what's been learned, and nothing else" {
  var game = new_game()
  notes = reply_to(edit game, ["why", "why", "money", "herd", "notes"])
  expect notes.contains(
    "- has 1 milk camel - needs 4 litres of milk a day from today through day 59, for the twins "
      + "- might say more about [letter] Warsame, the buyer"
  )
  expect notes.ends_with("I lead her away today.\"")
}

test "what's noted, at the time and in the notes, is just what that trader judges by" {
  (tale, side) = (tales.all[each(0..tales.all.size)], each(Side.all))
  trader = tale.trader(side)
  var game = new_game(tale)
  _ = reply_to(edit game, [side.name, "tea", "family"])
  for concern in trader.concerns {
    told = reply_to(edit game, [concern.cues[0], concern.cues[0]])
    expect read_need(between(told, "(Noted: {trader.name} needs ", ".)")) == concern.need
  }

  notes = between(
    reply_to(edit game, ["notes"]),
    "{trader.name}, the {side.name}",
    " {tale.buyer.name}, the buyer",
  )
  listed = items(notes)
  expect listed.size == 1 + trader.concerns.size and listed[0] == "says: \"{trader.demand}\""
  for index, concern in trader.concerns {
    expect listed[index + 1].ends_with(", {concern.purpose}")
    expect read_need(between(listed[index + 1], "needs ", ", {concern.purpose}")) == concern.need
  }
}

test "what a trader is noted to have is what they can promise" {
  (tale, side) = (tales.all[each(0..tales.all.size)], each(Side.all))
  (name, means) = (tale.trader(side).name, tale.means)
  var game = new_game(tale)
  herd = between(reply_to(edit game, [side.name, "herd"]), "(Noted: {name} has ", ".)")
  expect read_stock(herd) == if side == :seller { means.seller } else { means.buyer }
  var noted: List<Text> = ["has {herd}"]
  about_money = reply_to(edit game, ["money"])
  if side == :buyer {
    money = between(about_money, "(Noted: {name} has ", ".)")
    expect shape_of(money)
      == ("$ N in hand , and $ N more on day N", [means.cash, means.savings, means.savings_day])
    noted.push("has {money}")
  } else {
    expect not about_money.contains("(Noted:")
  }

  notes = between(
    reply_to(edit game, ["notes"]),
    "{name}, the {side.name}",
    " {tale.buyer.name}, the buyer",
  )
  expect items(notes).filter(item => item.starts_with("has ")) == noted
}

// The proof starts at a question, so this checks that no cue is taken for a command or for terms.
test "typing any of a concern's cues uncovers it, and a private one only after tea and family" {
  (tale, side) = (tales.all[each(0..tales.all.size)], each(Side.all))
  courtesies = each<List<Str>>([], ["tea"], ["family"], ["tea", "family"], ["family", "tea"])
  for index, concern in tale.trader(side).concerns {
    for cue in concern.cues {
      var game = new_game(tale)
      _ = reply_to(edit game, [side.name] + courtesies + [cue, cue])
      expect (game.talk.rapport(side).grasp[index] == :known)
        == (courtesies.size == 2 or not concern.is_private)
    }
  }
}

test "in every morning, any cue uncovers its need, but a private one only after tea" {
  for tale in every_morning() {
    for side in Side.all {
      concerns = tale.trader(side).concerns
      cues = concerns.flat_map(concern => concern.cues.flat_map<Text>(cue => [cue, cue]))
      questions = [side.name, "family"] + cues.map(cue => cue[..]) + ["why", "offer $1", "why"]
      var game = new_game(tale)
      _ = reply_to(edit game, questions)
      expect game.talk.rapport(side).grasp.map(grasp => grasp != :known)
        == concerns.map(concern => concern.is_private)
      _ = reply_to(edit game, ["tea"] + questions)
      expect game.talk.rapport(side).grasp.all(grasp => grasp == :known)
    }
  }
}

// ---- Hints ----

fn Game.follow_hints(edit self) {
  for _ in 0..30 {
    hint = reply_to(edit self, ["hint"])
    if hint.starts_with("Pour") {
      _ = reply_to(edit self, ["tea"])
    } else if hint.contains("Go and sit") {
      _ = reply_to(edit self, [@table.other().name])
    } else if hint.split('"').get(1) is some(word) {
      _ = reply_to(edit self, [word])
    }
  }
}

test "following the hints uncovers every need in every tale" {
  tale = tales.all[each(0..tales.all.size)]
  var game = new_game(tale)
  game.follow_hints()
  expect game.hint() == tale.advice
  expect reply_to(edit game, ["notes"]).count("- needs")
    == tale.seller.concerns.size + tale.buyer.concerns.size
}

test "a hint sends the broker on to the other trader, and then names the cue to follow" {
  var game = new_game()
  expect reply_to(edit game, [
    "tea", "twins", "twins", "letter", "letter", "sister", "sister", "hint",
  ]) == "You know all that Hodan needs. Go and sit with Warsame."
  expect reply_to(edit game, ["Warsame", "tea", "hint"]).ends_with("Try the word \"price\".")
  expect reply_to(edit game, ["price", "hint"]).ends_with("Try the word \"ayaan\".")
}

const openings: List<Text> = [
  "seller", "buyer", "tea", "family", "money", "price", "herd", "trust", "why", "gossip",
  "offer $50",
]

test "the hints uncover every need, however the talk began" (picks: List<u8>) {
  for tale in tales.all {
    var game = new_game(tale)
    for pick in picks {
      _ = reply_to(edit game, [openings[Int(pick) % openings.size]])
    }

    game.follow_hints()
    expect game.hint() == tale.advice
  }
}

// Rule 6.
test "in every morning, the hints lead to every need, and the notes say just what it is" {
  for tale in every_morning() {
    var game = new_game(tale)
    game.follow_hints()
    expect game.hint() == tale.advice
    notes = reply_to(edit game, ["notes"]).replace(" {tale.buyer.name}, the buyer", "")
    var noted = items(notes).filter(item => item.starts_with("needs "))
    for concern in tale.seller.concerns + tale.buyer.concerns {
      expect read_need(between(noted.remove(0), "needs ", ", {concern.purpose}")) == concern.need
    }

    expect noted.is_empty()
  }
}

// ---- The slate, and replies to an offer ----

test "the slate reads back every promise" {
  var game = new_game()
  _ = reply_to(edit game, ["I lend 100, pay 700, pay 100 on day 40, guarantee"])
  expect reply_to(edit game, ["sell Subax on day 20 for 2 goats, lend 3 goats until day 59"])
    == "Your slate says: - Hodan gives 1 milk camel on day 20, for good. "
      + "- Warsame gives 2 goats today, for good. - Warsame lends 3 goats from today through day 59. "
      + "- Warsame pays $700 today. - Warsame pays $100 on day 40. "
      + "- You guarantee that payment from your own purse. - You lend Warsame $100 until day 90."
  expect reply_to(edit game, ["clear"]) == "Your slate is blank."
}

test "a promise that can't be kept is explained, and none of its line is written or offered" {
  (line, excuse) = each(
    ("give 5 goats, lend 4 goats", "Warsame has 8 goats, and that would promise 9 in all."),
    ("sell Subax, vouch", "would promise 2 in all, counting the replacement that vouching takes."),
    ("sell Subax for $700", "would be $50 short today."),
    ("I lend 300, pay 900, pay 100 on day 50", "$50 short on day 90, after repaying you."),
    ("I lend 301", "Your purse holds $300, to cover all that you lend and guarantee."),
    ("lift", "Warsame has no lorry."),
  )
  var game = new_game()
  expect reply_to(edit game, [each(line, "offer {line}")])
    .ends_with("{excuse} You leave the slate as it was.")
  expect game.bargain.slate == Deal {}
}

const jumble_words = """
  sell lend pay buys guarantee vouch drop lift offer i seller buyer to for and , $ 0 1 2 5 90 91 400
  -1 9223372036854775807 day days until from today later a milk young pack camel goats what if you
  would why tea money family notes hint clear shake me my fee is
  """

test "no jumble of words breaks the game" (lines: List<List<u8>>) {
  choices = jumble_words.words().list()
  for tale in tales.all {
    var game = new_game(tale)
    for line in lines {
      typed_line = line.map(pick => choices[Int(pick) % choices.size]).join(" ")
      expect reply_to(edit game, [typed_line]).is_empty() == line.is_empty()
    }
  }
}

test "an offer can be accepted by a trader whose needs aren't known" {
  var game = new_game()
  expect reply_to(edit game, ["offer Warsame a camel for $550"])
    .ends_with("(Warsame accepts these terms.)")
  expect reply_to(edit game, ["offer to Hodan"]).ends_with("(Hodan refuses these terms.)")
}

test "a refusal hints at a need that isn't known, and spells out one that is" {
  var game = new_game()
  vague = reply_to(edit game, ["offer a camel for $550 and 3 goats"])
  expect vague.contains("[twins]") and not vague.contains("litres")
  expect reply_to(edit game, ["why", "offer"]).starts_with(
    "Hodan: \"I'd have 3 litres of milk today, and I need 4 litres of milk for the twins.\""
  )
  expect reply_to(edit game, ["why", "what if Warsame gives 4 goats?"]).contains(
    "There's milk enough for the twins. But no. I come out $150 behind, and I can't lose more than $50"
  )
}

test "a trader who would have none of something says so" {
  var game = new_game()
  expect reply_to(edit game, ["why", "why", "offer a camel for $550"])
    .contains("I'd have no milk today")
}

test "money that's been spent on a need can't be promised again" {
  var game = new_game()
  _ = reply_to(edit game, ["Warsame", "tea", "how are you?", "money", "why"])
  expect reply_to(edit game, ["offer a camel for $550, pay 60 on day 30"])
    .contains("Once I've put down $100 for the feast, I'm $60 short on day 30.")
}

test "a yes to money alone comes with a warning that no animal is on the slate" {
  var game = new_game()
  expect reply_to(edit game, ["would you take $600?"])
    == "Your slate says: - Warsame pays $600 today. (None of Hodan's animals is on the slate.) "
      + "Hodan: \"{wedding.story.seller.assent}\" (Hodan accepts these terms.)"
  expect not reply_to(edit game, ["would you take $600 for the camel?"]).contains("None of")
}

test "in every morning, stated terms are stopped at the slate, or suit only their own side" {
  for tale in every_morning() {
    for side in Side.all {
      var game = new_game(tale)
      answer = reply_to(edit game, [slate.as_typed(tale, tale.trader(side).stated_terms)])
      if tale.means.overreach(tale.trader(side).stated_terms) is not none {
        expect answer.ends_with("You leave the slate as it was.")
      } else {
        expect reply_to(edit game, ["offer {side}"]).ends_with("accepts these terms.)")
        expect reply_to(edit game, ["offer {side.other()}"]).ends_with("refuses these terms.)")
      }
    }
  }
}

// ---- Closing a deal ----

test "hands are shaken only on terms that both have accepted" {
  var game = new_game()
  expect reply_to(edit game, ["shake"]).starts_with("Not yet. Hodan and Warsame must")
  expect reply_to(edit game, ["offer a camel for $550 and 7 goats", "shake"])
    .starts_with("Not yet. Warsame must")
  expect reply_to(edit game, ["offer Warsame give 6 goats", "shake"])
    .starts_with("Not yet. Hodan must")
  expect not game.is_over
  expect reply_to(edit game, ["offer Hodan"]).contains("Both have accepted.")
  expect reply_to(edit game, ["shake"]).contains("A SEASON LATER") and game.is_over
}

test "each tale's solution can be typed, accepted and closed" {
  index = each(0..tales.all.size)
  var game = new_game(tales.all[index])
  expect read_slate(tales.all[index], reply_to(edit game, [winning_lines[index]]))
    == tales.all[index].solution
  expect reply_to(edit game, ["offer seller", "offer buyer", "shake"]).contains("It's a deal.")
}

type Change =
  | win
  | pay_less
  | pay_too_much
  | lend_more
  | charge(Side)
  | drop_fee
  | drop_payment
  | muddle
  | clear

type Move = write(Change) | offer | offer_to(Side) | offer_both | sit(Side) | chat | shake

fn typed_for(change: Change, tale_index: Int) -> Text {
  match change {
    :win => winning_lines[tale_index]
    :pay_less => "pay $350"
    :pay_too_much => "sell 1 milk camel on day 3, pay $5000"
    :lend_more => "I lend $151"
    :charge(payer) => "the {payer} pays me $1"
    :drop_fee => "drop my fee"
    :drop_payment => "drop the payment"
    :muddle => "pay $1, give 3 sheep"
    :clear => "clear"
  }
}

// A player who knows only what the game has printed.
type Onlooker {
  slate: Deal = Deal {},
  table: Side = :seller,
  accepted: [Deal?; 2] = [none, none],  // The latest terms that each side said yes to.
}

fn Onlooker.offer(edit self, edit game: Game, line: Str) {
  answer = reply_to(edit game, [line])
  if @slate == Deal {} {
    expect answer.contains("There's nothing to offer yet.")
    return
  }

  suits = game.tale.facts().suits(@table, @slate)
  verdict =
    "({game.tale.trader(@table).name} {if suits { "accepts" } else { "refuses" }} these terms.)"
  if suits { @accepted[Int(@table)] = @slate }
  expect answer.ends_with(
    if @has_agreement() {
      "{verdict} Both have accepted. Type shake to close the deal, or keep working on it."
    } else {
      verdict
    }
  )
}

fn Onlooker.has_agreement(self) -> Bool { @accepted.all(deal => deal == @slate) }

test "the terms that were last read out are the ones that are judged and closed" (
  moves: List<Move>,
) {
  for index, tale in tales.all {
    var game = new_game(tale), onlooker = Onlooker {}
    for move in [Move.write(:win)] + moves + [Move.shake] {
      match move {
        :write(change) => {
          answer = reply_to(edit game, [typed_for(change, index)])
          if not answer.ends_with("You leave the slate as it was.") {
            onlooker.slate = read_slate(tale, answer)
          }
        }
        :offer => onlooker.offer(edit game, "offer")
        :offer_to(side) => {
          onlooker.table = side
          onlooker.offer(edit game, "offer {tale.trader(side).name}")
        }
        :offer_both => for side in Side.all {
          onlooker.table = side
          onlooker.offer(edit game, "{side}, offer it")
        }
        :sit(side) => {
          onlooker.table = side
          _ = reply_to(edit game, [side.name])
        }
        :chat => _ = reply_to(edit game, ["tea", "family", "money", "why", "news"])
        :shake => {
          ending = reply_to(edit game, ["shake"])
          expect ending.contains("It's a deal.") == onlooker.has_agreement()
          expect ending.contains("paid you") == (game.is_over and onlooker.slate.fee.amount > 0)
          expect game.is_over == onlooker.has_agreement()
          if game.is_over { break }
        }
      }

      expect read_slate(tale, reply_to(edit game, ["slate"])) == onlooker.slate
    }
  }
}

// ---- Endings ----

test "the season tells what the deal's own terms led to" {
  (fortune, omen, outcome) = each(
    (Fortune.kind, "The wells are holding", "They both speak well of you."),
    (Fortune.dry, "a litre a day to spare", "your deal had left Hodan none to spare"),
    (Fortune.cough, "a cough going through", "a camel that Warsame bought caught the cough"),
    (Fortune.late_money, "20 days late", "Hodan came for $300 on day 40"),
  )
  var game = new_game(fortune: fortune)
  expect reply_to(edit game, ["what's the news?"]).contains(omen)
  ending = reply_to(edit game, [
    "why",
    "why",
    "offer a camel for $550, pay 300 on day 40, lend 4 goats until day 59",
    "offer Warsame",
    "shake",
  ])
  expect ending.contains(outcome)
  expect ending.contains("Hodan sent back Warsame's 4 goats after day 59.")
  expect ending.contains("Warsame had the better of it, by $50.")
  expect ending.contains("Hodan needed $500") and not ending.contains("Hodan needed 4 litres")
}

test "the cough strikes only a camel that's handed over by day 60" {
  day = each(60, 61, 90)
  var game = new_game(tales.all[3], :cough)
  ending = reply_to(edit game, [
    "sell 2 young camels on day {day}, lend a milk camel, lend a pack camel until day 9, "
      + "pay $600 today, pay $200 on day 80, I lend $150",
    "offer Dualeh",
    "offer Ifrah",
    "shake",
  ])
  expect ending.contains("a camel that Ifrah bought caught the cough") == (day == 60)
  expect ending.ends_with("They both speak well of you. You know that some of it was luck.")
    == (day > 60)
}

test "a broker who gives up hears what became of them" {
  var game = new_game()
  expect reply_to(edit game, [each("leave", "give up")]).contains("The wedding has been put off")
    and game.is_over
}

test "leaving a tale shows no deal" {
  var game = new_game(tales.all[each(0..tales.all.size)])
  expect reply_to(edit game, ["leave"]).ends_with("You still think about it when you pour.")
}

// Gives up at once, and returns the line that the broker might have written.
fn line_after_leaving(tale: Tale) -> Text {
  var game = new_game(tale), page = Page()
  game.play(["leave"], edit page)
  [.., "You might have written:", line] = page.lines else panic("no deal is shown")
  line
}

// Rule 6.
test "the line that leave shows closes its morning, and hurts nobody in any season" {
  for tale in every_morning() {
    line = line_after_leaving(tale)
    for fortune in tale.fortunes {
      var game = new_game(tale, fortune)
      expect read_slate(tale, reply_to(edit game, [line])) == tale.solution
      expect reply_to(edit game, ["offer seller"])
        .ends_with("({tale.seller.name} accepts these terms.)")
      expect reply_to(edit game, ["offer buyer"])
        .contains("({tale.buyer.name} accepts these terms.)")
      ending = reply_to(edit game, ["shake"])
      expect game.is_over and not ending.contains("You might have written")
      expect not ending.contains("paid you")
      expect ending.ends_with("They both speak well of you. You know that some of it was luck.")
    }
  }
}
