// These tests run the real main on a simulated machine. They cover where a command's input and
// output go, how a deck is refused, and which files -o spares. What the commands print is in
// drawing.tests, listing.tests, report.tests and plain_draw.tests.
import file_details
import random
import server/scenarios {
  CommandResult, main_host, read_file, read_file_bytes, run_command, write_file,
}
import system { FakeDisk }
import ./random_inputs

const slope = "curve slope x=7F y=01 at=5,5 sweeps=4\n01 02 7F 00 00 000002\n"
pub const runaway = "curve runaway x=7F y=1C sweeps=99\n1C 04 7F 7F 00 00000D\n"
const spared = CommandResult { exit_code: 2, stderr: "dda: the drawing would replace a deck\n" }

pub fn with_decks(scene: fn()) {
  files = [("slope", slope.bytes), ("both", "{slope}{runaway}".bytes), ("old.svg", "old".bytes)]
  scenarios.run(main, autostart: false, files: files, scene)
}

// Input, output and exit codes

test "a drawing goes to standard output or to a file" with scenarios {
  with_decks(() => {
    printed = run_command("draw slope")
    expect printed.exit_code == 0 and printed.stderr == ""
    expect printed.stdout.contains("<path d=\"M5,-5 l0,0\n1,-1 1,0 1,-1 1,0\"/>")
    expect run_command("draw -", input: slope) == printed
    expect run_command("draw slope -o old.svg") == CommandResult {}
    expect read_file("old.svg") == printed.stdout
  })
}

test "bad input exits with 2, and lost output with 3" with scenarios {
  with_decks(() => {
    expect run_command("draw -", input: "{slope}02 02 03 00 00 000000")
      == CommandResult { exit_code: 2, stderr: "-:3: this curve has no integrator 03\n" }
    expect run_command("draw nowhere")
      == CommandResult { exit_code: 2, stderr: "dda: \"nowhere\": no such file or folder\n" }
    expect run_command("draw").exit_code == 2
    expect run_command("draw slope -o no/folder.svg").exit_code == 3
  })
}

test "a drawing that can't be saved says why" with scenarios {
  with_decks(() => {
    stderr = "dda: \"no/folder.svg\": no such file or folder\n"
    expect run_command("draw - -o no/folder.svg", input: "outline a\nline to=3,4\n")
      == CommandResult { exit_code: 3, stderr }
  })
}

test "a deck that can't be reached is bad input, with or without -o" with scenarios {
  with_decks(() => {
    main_host().edit_disk(disk => { disk.denied = ["slope"] })
    expect run_command(each("draw slope", "draw slope -o old.svg"))
      == CommandResult { exit_code: 2, stderr: "dda: \"slope\": access is denied\n" }
  })
}

// Mistakes in a deck

test "a mistake under a later card is found before anything runs or is printed" with scenarios {
  with_decks(() => {
    (later, stderr) = each(
      (
        "curve c x=00 y=00 sweeps=1\n01 02\n",
        "-:4: expected a curve's card, or a word of 16 hexadecimal digits\n",
      ),
      (
        "outline edge\nline to=100,0\n01 0A 7F 00 00 000001\n",
        "-:5: an instruction word can't be in an outline\n",
      ),
    )
    command = each("draw -", "draw - -o old.svg", "show -", "list -", "wire -")
    expect run_command(command, input: "{runaway}{later}") == CommandResult { exit_code: 2, stderr }
    expect read_file("old.svg") == "old"
  })
}

test "a number that's used twice is a mistake on the second word's line" with scenarios {
  with_decks(() => {
    input = "curve a x=01 y=00 sweeps=1\n01 04 7F 00 00 000001\n\n01 05 7F 00 00 000001\n"
    expect run_command("list -", input: input)
      == CommandResult { exit_code: 2, stderr: "-:4: this curve already has an integrator 01\n" }
  })
}

test "a missing second source or a third one is a mistake on the card's line" with scenarios {
  with_decks(() => {
    word = "01 02 7F 00 00 000001\n"
    missing = "curve base x=7F y=00 sweeps=10\ncurve ramp x=7F y=01+83 sweeps=8\n{word}"
    expect run_command("draw -", input: missing)
      == CommandResult { exit_code: 2, stderr: "-:2: this curve has no integrator 03\n" }

    third = "# one source too many\ncurve ramp x=7F+81+00 y=01 sweeps=8\n{word}"
    stderr = "-:2: x takes one source, or two that are joined by +\n"
    expect run_command("draw -", input: third) == CommandResult { exit_code: 2, stderr }
  })
}

test "a card that has closed where its name belongs is refused" with scenarios {
  with_decks(() => {
    figure = each(
      "outline closed\nline to=3,4\n",
      "curve closed x=7F y=00 sweeps=5\n",
      "curve closed x=7F y=00 sweeps=5 closed\n",
    )
    stderr = "-:2: the card needs a name, and it can't be \"closed\"\n"
    input = "curve base x=7F y=00 sweeps=5\n{figure}"
    expect run_command(each("draw -", "show -", "list -", "wire -"), input: input)
      == CommandResult { exit_code: 2, stderr }
  })
}

test "a name that's only like a setting is accepted" with scenarios {
  with_decks(() => {
    input = """
      curve Closed x=7F+7F y=00 sweeps=10 closed
      outline closed-1
      line to=3,4
      curve x x=7F y=00 sweeps=1
      """
    stderr = "-:1: Closed: misses closing by 20.00 steps (x +20, y 0), after 20 pen steps\n"
    expect run_command("draw - -o out.svg", input: input) == CommandResult { stderr }
    expect read_file("out.svg") == run_command("draw -", input: input).stdout
  })
}

// A drawing never replaces a deck

test "a deck isn't replaced by its own drawing" with scenarios {
  with_decks(() => {
    expect run_command("draw slope -o ./slope") == spared
    expect read_file("slope") == slope
  })
}

test "a deck that came on standard input isn't replaced by its drawing" with scenarios {
  with_decks(() => {
    expect run_command("draw - -o slope", input: slope) == spared
    expect read_file("slope") == slope
  })
}

test "a deck isn't replaced by the drawing of what wire made of it" with scenarios {
  with_decks(() => {
    part = "# a gusset\noutline part closed\nline to=30,0\nline to=30,30\nline to=0,0\n"
    write_file("part.dda", part)
    result = run_command("draw - -o part.dda", input: run_command("wire part.dda").stdout)
    expect read_file("part.dda") == part and result == spared
  })
}

test "another deck isn't replaced, whatever its name, even if it would overflow" with scenarios {
  with_decks(() => {
    ramp = "# a ramp\r\ncurve ramp x=0B y=FF sweeps=100\r\n0B 03 7F 7F 00 800002\r\n"
    write_file("ramp.svg", ramp)
    result = run_command(each("draw slope -o ramp.svg", "draw both -o ramp.svg"))
    expect read_file("ramp.svg") == ramp and result == spared
  })
}

test "a mistake in the deck being drawn is reported before -o's deck" with scenarios {
  with_decks(() => {
    expect run_command("draw - -o slope", input: "# nothing\n")
      == CommandResult { exit_code: 2, stderr: "-:1: the deck has no curves\n" }
  })
}

test "notes that only begin like a deck are replaced" with scenarios {
  with_decks(() => {
    write_file("notes.dda", "outline of the week's work\n")
    expect run_command("draw slope -o notes.dda") == CommandResult {}
    expect read_file("notes.dda") == run_command("draw slope").stdout
  })
}

test "-o spares just the files that list accepts, and replaces any other" (seed: u32)
    with scenarios {
  var rng = random.new(seed), files = List<List<u8>>()
  for _ in 0..4 {
    text = random_inputs.any_deck(edit rng).text
    files.push(copy text.bytes)
    files.push(copy random_inputs.damage(edit rng, text).bytes)
    files.push(copy text.bytes[..rng.below(text.size)])

    // The first card may come late, and after bytes that aren't UTF-8.
    files.push(concat(["#", List.filled(rng.below(10_000), u8(0xff)), "\n", text]))
  }

  with_decks(() => {
    drawing = run_command("draw slope").stdout
    for file in files {
      write_file("target", file)
      is_deck = run_command("list target").exit_code == 0
      result = run_command("draw slope -o target")
      expect read_file_bytes("target") == if is_deck { file } else { copy drawing.bytes }
      expect result == if is_deck { spared } else { CommandResult {} }
    }
  })
}

test "a large old drawing isn't read to its end"
    with Fs, Disk, FileInfo, FileControl = FakeDisk.new() {
  io.save("old.svg", "<svg {" ".repeat(1_000_000)}")
  expect not holds_deck("old.svg") and Disk.read_at_yielding.calls.size == 1
}

test "a file that may not be read is no deck, but a failing disk is an error"
    with Fs, Disk, FileInfo, FileControl = FakeDisk.new() {
  io.save("slope", slope)
  expect holds_deck("slope")

  Disk.read_at_yielding.answer_next(:failed(:busy))
  expect holds_deck("slope") fails io.Error { reason: :busy, .. }

  file_details.chmod("slope", 0o200)
  expect not holds_deck("slope")
}
