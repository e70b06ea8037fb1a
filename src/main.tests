// These tests run the real main on a simulated machine.
import server/scenarios { becomes_true, run_command, start_command }

fn with_game(scene: fn()) { scenarios.run(main, autostart: false, scene) }

test "each line is answered before the next is read, until the player quits" with scenarios {
  with_game(() => {
    process = start_command("")
    expect becomes_true(1s, () => process.stdout().contains("1: The Wedding Camel"))
    process.type_text("1\n")
    expect becomes_true(1s, () => process.stdout().contains("THE WEDDING CAMEL"))
    process.type_text("tea\n")
    expect becomes_true(1s, () => process.stdout().contains("Cardamom"))
    process.type_text("quit\n")
    expect process.wait_for_exit(1s) == 0
  })
}

test "bytes that aren't text are shrugged off, and so is the end of the input" with scenarios {
  with_game(() => {
    result = run_command("", input: ['1', '\n', 0xff, 0x1b, '\n', '\n'])
    expect result.exit_code == 0 and result.stderr == ""
    expect result.stdout.contains("doesn't follow you")
  })
}

test "the menu asks again after a wrong number, and comes back after a tale" with scenarios {
  with_game(() => {
    printed = run_command("", input: "0\n99\nsalaam\n1\nleave\n\n2\n").stdout
    expect printed.count("Type a number from 1 to") == 3
    expect printed.contains("A SEASON LATER") and printed.contains("THE ROAD HOME")
  })
}

test "a seed fixes the luck, and seeds differ" with scenarios {
  with_game(() => {
    var games = Set<Text>()
    for seed in 0..12 {
      first = run_command("--seed {seed}", input: "1\nnews\n")
      expect run_command("--seed {seed}", input: "1\nnews\n") == first
      games.add(first.stdout)
    }

    expect games.size == tales.all[0].fortunes.size
  })
}

test "each number on the menu starts the tale that it's listed with" with scenarios {
  with_game(() => {
    for index, tale in tales.all {
      printed = run_command("", input: "{index + 1}\n").stdout
      expect printed.contains("- {index + 1}: {tale.title}\n")
      expect printed.contains(tale.title.upper_ascii())
    }
  })
}
