// Reads the player's lines, and prints the game's.
import cli
import io
import random
import ./game { Game }
import ./page { Page }
import ./tales
import ./words

// The Camel Broker's Tea: talk two traders into a deal that suits them both.
data Options {
  seed: Int?,  // play with the same luck each time
}

Options is cli.Cli

fn show(page: Page) {
  for line in page.lines { Console.print(line) }
  if not page.lines.is_empty() { Console.print("") }
}

// Returns the words of the next line, or none once the player quits or the input ends.
fn read_words(edit input: io.Reader, prompt: Str) -> List<Text>? {
  if Terminal.is_terminal(:input) { io.write_stdout("{prompt}> ") }
  line = words.split((try input.read_line()).utf8_lossy())
  if line is ["quit" | "exit"] { none } else { line }
}

fn play(edit rng: random.Rng) {
  var input = io.stdin(), page = Page()
  tale = tales.all[0]
  fortune = rng.choice(tale.fortunes) else panic("every tale has a fortune")
  var game = Game.start(tale, fortune, edit page)
  loop {
    show(replace(edit page, Page()))
    if game.is_over { return }
    line = read_words(edit input, "with {game.companion()}") else return
    game.play(line, edit page)
  }
}

fn main() -> u8 {
  options = cli.read<Options>("camel-broker") catch e { return cli.report(e) }
  var rng = random.new(options.seed else Random.below(1 << 32))
  play(edit rng) catch e { return io.report(1, "camel-broker: {e}") }
  0
}
