// Reads the player's lines, and prints the game's.
import cli
import io
import random
import ./game { Game }
import ./page { Page }
import ./tale { Tale }
import ./tales
import ./words

// The Camel Broker's Tea: talk two traders into a deal that suits them both.
data Options {
  seed: Int?,  // play with the same luck each time
}

Options is cli.Cli

fn show(page: Page) {
  for line in page.lines { Console.print(line) }
  if not page.lines.is_empty() { Console.print("") }
}

// Returns the words of the next line, or none once the player quits or the input ends.
fn read_words(edit input: io.Reader, prompt: Str) -> List<Text>? {
  if Terminal.is_terminal(:input) { io.write_stdout("{prompt}> ") }
  line = words.split((try input.read_line()).utf8_lossy())
  if line is ["quit" | "exit"] { none } else { line }
}

fn menu() -> Page {
  var page = Page()
  page.tell("THE CAMEL BROKER'S TEA")
  page.tell("""
    You're a broker at the livestock market in Hargeisa. People come to you when what they say they
    want can't be had. Which morning is it?
    """)
  for index, tale in tales.all { page.item("{index + 1}: {tale.title}") }
  page.tell("Type a number, or quit. The first is the easiest.")
  page
}

// Returns none if the player quits.
fn choose_tale(edit input: io.Reader) -> Tale? {
  show(menu())
  loop {
    line = try read_words(edit input, "which")
    if line is [word] and word.to_int() is some(number) and 1 <= number <= tales.all.size {
      return tales.all[number - 1]
    }

    Console.print("Type a number from 1 to {tales.all.size}, or quit.")
  }
}

fn play(edit rng: random.Rng) {
  var input = io.stdin()
  while choose_tale(edit input) is some(tale) {
    fortune = rng.choice(tale.fortunes) else panic("every tale has a fortune")
    var page = Page()
    var game = Game.start(tale, fortune, edit page)
    show(replace(edit page, Page()))
    while not game.is_over {
      line = read_words(edit input, "with {game.companion()}") else return
      game.play(line, edit page)
      show(replace(edit page, Page()))
    }

    // This keeps the menu from pushing the ending off the screen.
    Console.print("Press Enter for another morning, or type quit.")
    if read_words(edit input, "") is none { return }
  }
}

fn main() -> u8 {
  options = cli.read<Options>("camel-broker") catch e { return cli.report(e) }
  var rng = random.new(options.seed else Random.below(1 << 32))
  play(edit rng) catch e { return io.report(1, "camel-broker: {e}") }
  0
}
