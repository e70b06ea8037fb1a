// These tests run the real main on a simulated machine.
import server/scenarios { becomes_true, run_command, start_command }
import ./player { between }

fn with_game(scene: fn()) { scenarios.run(main, autostart: false, scene) }

test "each line is answered before the next is read, until the player quits" with scenarios {
  with_game(() => {
    process = start_command("")
    expect becomes_true(1s, () => process.stdout().contains("1: The Wedding Camel"))
    process.type_text("1\n")
    expect becomes_true(1s, () => process.stdout().contains("THE WEDDING CAMEL"))
    process.type_text("tea\n")
    expect becomes_true(1s, () => process.stdout().contains("Cardamom"))
    process.type_text("quit\n")
    expect process.wait_for_exit(1s) == 0
  })
}

test "exit stops the game with no ending" with scenarios {
  with_game(() => {
    result = run_command("", input: "1\nexit\ntea\n")
    expect result.exit_code == 0 and result.stdout.ends_with("what you can say.)\n\n")
  })
}

test "bytes that aren't text are shrugged off, and so is the end of the input" with scenarios {
  with_game(() => {
    result = run_command("", input: ['1', '\n', 0xff, 0x1b, '\n', '\n'])
    expect result.exit_code == 0 and result.stderr == ""
    expect result.stdout.contains("doesn't follow you")
  })
}

test "the menu asks again after a wrong number, and comes back after a tale" with scenarios {
  with_game(() => {
    printed = run_command("", input: "0\n99\nsalaam\n1\nleave\n\n2\n").stdout
    expect printed.count("Type a number from 1 to") == 3
    expect printed.contains("A SEASON LATER") and printed.contains("THE ROAD HOME")
  })
}

test "a seed fixes the luck, and seeds differ" with scenarios {
  with_game(() => {
    var games = Set<Text>()
    for seed in 0..12 {
      first = run_command("--seed {seed}", input: "1\nnews\n")
      expect run_command("--seed {seed}", input: "1\nnews\n") == first
      games.add(first.stdout)
    }

    expect games.size == tales.all[0].fortunes.size
  })
}

test "each number on the menu starts the tale that it's listed with" with scenarios {
  with_game(() => {
    for index, tale in tales.all {
      printed = run_command("", input: "{index + 1}\n").stdout
      expect printed.contains("- {index + 1}: {tale.title}\n")
      expect printed.contains(tale.title.upper_ascii())
    }
  })
}

test "a morning that's out of range is turned away, and the menu goes on waiting" with scenarios {
  with_game(() => {
    wrong = "morning 0\nmorning 1000\nmorning x\nmorning\nmorning -1\nmorning 4 17\nmorning 2.5\n6"
    for number in [1, 999] {
      printed = run_command("", input: "{wrong}\nmorning {number}\n").stdout
      expect printed.contains("  - 5: Another morning\n")
      expect printed.count("Mornings run from 1 to 999") == 7
      expect printed.contains("Type a number from 1 to 5, or quit.\nMORNING {number}: ")
    }
  })
}

test "the seed draws a morning, which its number gives under any other seed" with scenarios {
  with_game(() => {
    drawn = run_command("--seed 3", input: "5\n")
    expect run_command("--seed 3", input: "5\n") == drawn
    number = between(drawn.stdout, "\nMORNING ", ":")
    expect run_command("--seed 4", input: "morning {number}\n") == drawn
    var numbers = Set<Text>()
    for seed in 1..=50 {
      numbers.add(between(run_command("--seed {seed}", input: "5\n").stdout, "\nMORNING ", ":"))
    }

    expect numbers.size >= 40
  })
}

// Rule 14.
test "a morning's traders say the same, whatever the seed and the earlier play" with scenarios {
  with_game(() => {
    questions = "tea\nfamily\ngossip\n" + "money\nherd\nmilk\nroad\ntrust\n".repeat(4)
    play = "morning 417\n{questions}buyer\n{questions}hint\nnotes\nprices\n"
    first = run_command("--seed 1", input: play).stdout.cut_text("MORNING 417").1 else ""
    expect first.contains(morning.tale_of(417).advice.first_bytes(40))
    expect run_command("--seed 2", input: "1\nleave\n\n{play}").stdout.ends_with(first)
  })
}

test "a morning's luck comes from the seed" with scenarios {
  with_game(() => {
    var games = Set<Text>()
    for seed in 0..20 {
      games.add(run_command("--seed {seed}", input: "morning 417\nnews\n").stdout)
    }

    expect games.size == morning.tale_of(417).fortunes.size
  })
}

test "the tales have the luck that each seed always gave them, even after a morning"
    with scenarios {
  with_game(() => {
    for seed in 0..6 {
      var rng = random.new(seed), input = "5\nleave\n\nmorning 7\nleave\n\n", omens = List<Text>()
      for index, tale in tales.all {
        input += "{index + 1}\nnews\nleave\n\n5\nleave\n\n"
        fortune = rng.choice(tale.fortunes) else panic("every tale has a fortune")
        omens.push("{tale.seller.name}: \"{fortune.omen().first_bytes(30)}")
      }

      printed = run_command("--seed {seed}", input: input).stdout
      expect omens.all(omen => printed.contains(omen))
    }
  })
}

const readme: [u8] = embed "../README.md"

test "the tale in the README runs as it's shown" with scenarios {
  var input = "1\n", replies = "", is_shown = false
  for line in readme.utf8_lossy().lines() {
    if line == "```" {
      if is_shown { replies += "\n" }
      is_shown = not is_shown
    } else if is_shown and line.starts_with("with ") {
      input += between(line, "> ", "\n") + "\n"
    } else if is_shown {
      replies += "{line}\n"
    }
  }

  expect input.ends_with("shake\n")
  with_game(() => {
    expect run_command("--seed 7", input: input).stdout.contains("what you can say.)\n\n{replies}")
  })
}
