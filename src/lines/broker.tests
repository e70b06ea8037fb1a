// Plays lines in a game, for the tests in this folder and in game.tests.
import /src/deal { Deal, Side }
import /src/fortune { Fortune }
import /src/game { Game }
import /src/morning
import /src/page { Page }
import /src/player { items, one_line }
import /src/slate
import /src/tale { Tale }
import /src/tales
import /src/tales/wedding
import /src/words as typed

pub fn new_game(tale: Tale = wedding.story, fortune: Fortune = :kind) -> Game {
  var page = Page()
  Game.start(tale, fortune, edit page)
}

// Both traders have a lorry in morning 11, and both have goats in morning 49.
pub fn markets() -> List<Tale> { tales.all + [morning.tale_of(11), morning.tale_of(49)] }

// Plays the lines, and returns the reply to the last of them as one line.
pub fn reply_to(edit game: Game, lines: [Str]) -> Text {
  var page = Page()
  for line in lines {
    page = Page()
    game.play(typed.split(line), edit page)
  }

  one_line(page)
}

// Plays the lines in a fresh tale, and returns the terms that are then on the slate.
pub fn slate_after(lines: [Str], tale_number: Int = 1) -> List<Text> {
  var game = new_game(tales.all[tale_number - 1])
  _ = reply_to(edit game, lines)
  items(reply_to(edit game, ["slate"]))
}

// Expects that the last line is turned away, with a reply that begins with this reason.
pub fn expect_turned_away(lines: [Str], reason: Str = "", tale_number: Int = 1) {
  var game = new_game(tales.all[tale_number - 1])
  _ = reply_to(edit game, lines[..lines.size - 1])
  expect expect_written(game, lines[lines.size - 1], none).starts_with(reason)
}

// Expects that a line leaves just this deal on the slate. If there's none, or it can't be kept, the
// line has to be turned away, with the slate as it was and no offer heard. Returns the reply.
pub fn expect_written(game: Game, line: Str, meant: Deal?) -> Text {
  (tale, before) = (game.tale, game.bargain)
  var played = copy game
  answer = reply_to(edit played, [line])
  backed = if meant is some(deal) and tale.means.overreach(deal) is none { meant } else { none }
  if played.bargain.slate != (backed else before.slate) {
    panic("\"{line}\" wrote \"{slate.as_typed(tale, played.bargain.slate)}\". {answer}")
  }

  expect answer.ends_with("You leave the slate as it was.") == (backed is none)
  if backed is none {
    expect Side.all.all(side => played.bargain.has_accepted(side) == before.has_accepted(side))
  }

  answer
}

// The solution to each tale, as a player would type it.
pub const winning_lines: List<Text> = [
  "sell Subax for $550 and 6 goats",
  "sell a camel for $550, I lend 150, Jama vouches, Amina gives Jama a lift",
  "sell a camel on day 30, vouch, lend 4 goats for 30 days, pay 400, pay 500 on day 45, guarantee",
  "sell 2 young camels, Dualeh vouches, lend a milk camel and a goat; "
    + "Ifrah lends her pack camel until day 9; I lend 150, pay 600 now and 200 on day 80",
]

// A deal that the seller accepts in tale 3.
pub const taxi_deal = "sell a camel on day 30, lend 3 goats until day 29, pay $400 today, "
  + "pay $500 on day 45, I guarantee the payment"

// What the slate says of some terms that many tests write.
pub const camel_today = "Hodan gives 1 milk camel today, for good."

pub const camel_later = "Hodan gives 1 milk camel on day 20, for good."

pub const elmi_rides = "Zamzam drives Elmi and the loads home by lorry."
