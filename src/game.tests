import ./tales/wedding
import ./words as typed

fn new_game(tale: Tale = wedding.story) -> Game {
  var page = Page()
  Game.start(tale, edit page)
}

// Plays the lines, and returns the reply to the last of them as one line.
fn Game.reply(edit self, lines: [Str]) -> Text {
  var page = Page()
  for line in lines {
    page = Page()
    @play(typed.split(line), edit page)
  }

  page.lines.join(" ").words().list().join(" ")
}

test "the broker moves between tables, and can ask a question on arriving" {
  var game = new_game()
  expect game.reply([each("Warsame", "go to the buyer", "talk with warsame")])
    == "You take the stool beside Warsame."
  expect game.reply(["Hodan, why?"]).contains("[twins]")
  expect game.reply(["ask Warsame about Hodan"]).contains("[letter]")
  expect game.reply(["ask about Hodan"]).contains("[letter]")
  expect game.companion() == "Warsame"
}

test "the notes have what's been learned, and nothing else" {
  var game = new_game()
  notes = game.reply(["why", "why", "money", "herd", "notes"])
  expect notes.contains(
    "- has 1 milk camel - needs 4 litres of milk a day from today through day 59, for the twins "
      + "- might say more about [letter] Warsame, the buyer"
  )
  expect notes.ends_with("I lead her away today.\"")
}
