// Reads the player's lines, and prints the game's.
import cli
import io
import random
import ./draft { MorningNumber, morning_count }
import ./fortune { Fortune }
import ./game { Game }
import ./morning
import ./page { Page }
import ./tale { Tale }
import ./tales
import ./words

// The Camel Broker's Tea: talk two traders into a deal that suits them both.
data Options {
  seed: Int?,  // play with the same luck each time
}

Options is cli.Cli

fn show(page: Page) {
  for line in page.lines { Console.print(line) }
  if not page.lines.is_empty() { Console.print("") }
}

// Returns the words of the next line, or none once the player quits or the input ends.
fn read_words(edit input: io.Reader, prompt: Str) -> List<Text>? {
  if Terminal.is_terminal(:input) { io.write_stdout("{prompt}> ") }
  line = words.split((try input.read_line()).utf8_lossy())
  if line is ["quit" | "exit"] { none } else { line }
}

// The menu's last number, which comes after the tales.
const another_morning = tales.all.size + 1

fn menu() -> Page {
  var page = Page()
  page.tell("THE CAMEL BROKER'S TEA")
  page.tell("""
    You're a broker at the livestock market in Hargeisa. People come to you when what they say they
    want can't be had. Which morning is it?
    """)
  for index, tale in tales.all { page.item("{index + 1}: {tale.title}") }
  page.item("{another_morning}: Another morning")
  page.tell("""
    Type a number, or quit. The first is the easiest. To go back to one of the other mornings, type
    morning and its number.
    """)
  page
}

// Each has its own generator, so that playing a morning never changes the luck of a tale.
data Dice { tales: random.Rng, mornings: random.Rng }

fn with_luck(take tale: Tale, edit rng: random.Rng) -> (Tale, Fortune) {
  fortune = rng.choice(tale.fortunes) else panic("every tale has a fortune")
  (tale, fortune)
}

// Returns none if the player quits.
fn choose_tale(edit input: io.Reader, edit dice: Dice) -> (Tale, Fortune)? {
  show(menu())
  loop {
    match try read_words(edit input, "which") {
      ["morning", word]
        if word.to_int() is some(given) and MorningNumber.of(given) is some(number) =>
          return with_luck(morning.tale_of(number), edit dice.mornings)
      ["morning", ..] => Console.print("Mornings run from 1 to {morning_count}.")
      [word] if word.to_int() == another_morning => {
        number = 1 + dice.mornings.below(morning_count)
        return with_luck(morning.tale_of(number), edit dice.mornings)
      }
      [word] if word.to_int() is some(number) and 1 <= number <= tales.all.size =>
        return with_luck(tales.all[number - 1], edit dice.tales)
      else => Console.print("Type a number from 1 to {another_morning}, or quit.")
    }
  }
}

fn play(seed: Int) {
  var input = io.stdin()
  var dice = Dice { tales: random.new(seed), mornings: random.stream(seed, 1) }
  while choose_tale(edit input, edit dice) is some((tale, fortune)) {
    var page = Page()
    var game = Game.start(tale, fortune, edit page)
    show(replace(edit page, Page()))
    while not game.is_over {
      line = read_words(edit input, "with {game.companion()}") else return
      game.play(line, edit page)
      show(replace(edit page, Page()))
    }

    // This keeps the menu from pushing the ending off the screen.
    Console.print("Press Enter for another morning, or type quit.")
    if read_words(edit input, "") is none { return }
  }
}

fn main() -> u8 {
  options = cli.read<Options>("camel-broker") catch e { return cli.report(e) }
  play(options.seed else Random.below(1 << 32)) catch e { return io.report(1, "camel-broker: {e}") }
  0
}
