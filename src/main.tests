// These tests run the real main on a simulated machine.
import server/scenarios { run_command }

fn with_game(scene: fn()) { scenarios.run(main, autostart: false, scene) }

test "the program prints whole lines that fit the page, and stops at QUIT" with scenarios {
  with_game(() => {
    run = run_command("", input: "help\nx tin\nquit\nlook\n")
    expect (run.exit_code, run.stderr) == (0, "")
    expect run.stdout.starts_with("ONE BOOT IN THE MUD\n")
    expect run.stdout.ends_with("> quit\nYou are, for all anyone knows, still there.\n\n")
    expect run.stdout.lines().all(line => line.char_count() <= 78)
  })
}

test "the program stops quietly when its input ends, even in mid-line" with scenarios {
  with_game(() => {
    run = run_command("", input: "x church")
    expect run.exit_code == 0
    expect run.stdout.contains("The tower clock says 10:25.")
  })
}

test "control characters in the input don't reach the screen" with scenarios {
  with_game(() => {
    expect not run_command("", input: "x \u{1b}[2Jhat\n").stdout.has(0x1b)
  })
}

test "the program takes no operands" with scenarios {
  with_game(() => {
    expect run_command("--help").stdout.contains("usage")
    expect run_command("extra").exit_code == 2
  })
}

test "the weather is fair unless another is chosen" with scenarios {
  with_game(() => {
    expect run_command("", input: "weather\n") == run_command("--weather fair", input: "weather\n")
    expect run_command("--weather rain").stdout.contains("It's pouring.")
  })
}

test "an unknown weather is a usage error, and no game starts" with scenarios {
  with_game(() => {
    run = run_command(each("--weather snow", "--weather Gale", "--weather=", "--weather"))
    expect (run.exit_code, run.stdout) == (2, "")
    expect run.stderr.contains("weather")
  })
}

// Whole games as they're printed. Each file's name begins with its weather.
const transcripts = embed "transcripts/"

test "typing a transcript's commands prints that transcript" with scenarios {
  (name, bytes) = transcripts[each(0..transcripts.size)]
  transcript = bytes.utf8() else panic("a transcript is text")
  commands = transcript.lines().filter_map(line => "{try line.strip_prefix("> ")}\n")
  with_game(() => {
    run = run_command("--weather {name.cut('-').0}", input: commands.join(""))
    expect (run.exit_code, run.stdout) == (0, transcript)
  })
}
