// These tests run the real main on a simulated machine.
import file_details
import random
import server/scenarios {
  CommandResult, main_host, read_file, read_file_bytes, remove_file, run_command, write_file,
}
import system { FakeDisk }
import ./drawn

const slope = "curve slope x=7F y=01 at=5,5 sweeps=4\n01 02 7F 00 00 000002\n"
const runaway = "curve runaway x=7F y=1C sweeps=99\n1C 04 7F 7F 00 00000D\n"
const spared = CommandResult { exit_code: 2, stderr: "dda: the drawing would replace a deck\n" }

pub fn with_decks(scene: fn()) {
  files = [("slope", slope.bytes), ("both", "{slope}{runaway}".bytes), ("old.svg", "old".bytes)]
  scenarios.run(main, autostart: false, files: files, scene)
}

test "a drawing goes to standard output or to a file" with scenarios {
  with_decks(() => {
    printed = run_command("draw slope")
    expect printed.exit_code == 0 and printed.stderr == ""
    expect printed.stdout.contains("<path d=\"M5,-5 l0,0\n1,-1 1,0 1,-1 1,0\"/>")
    expect run_command("draw -", input: slope) == printed
    expect run_command("draw slope -o old.svg") == CommandResult {}
    expect read_file("old.svg") == printed.stdout
  })
}

test "an overflow stops the run, names the integrator and draws nothing" with scenarios {
  with_decks(() => {
    stderr = "both:3: runaway: integrator 1C overflowed on sweep 3: "
      + "Y reached 16, but its 4-bit register holds up to ±15\n"
    expect run_command("draw both") == CommandResult { exit_code: 1, stderr }
    expect run_command("draw both -o old.svg") == CommandResult { exit_code: 1, stderr }
    expect read_file("old.svg") == "old"
  })
}

test "bad input exits with 2, and lost output with 3" with scenarios {
  with_decks(() => {
    expect run_command("draw -", input: "{slope}02 02 03 00 00 000000")
      == CommandResult { exit_code: 2, stderr: "-:3: this curve has no integrator 03\n" }
    expect run_command("draw nowhere")
      == CommandResult { exit_code: 2, stderr: "dda: \"nowhere\": no such file or folder\n" }
    expect run_command("draw slope -o ./slope") == spared
    expect run_command("draw").exit_code == 2
    expect run_command("draw slope -o no/folder.svg").exit_code == 3
  })
}

test "a deck that can't be reached is bad input, with or without -o" with scenarios {
  with_decks(() => {
    main_host().edit_disk(disk => { disk.denied = ["slope"] })
    expect run_command(each("draw slope", "draw slope -o old.svg"))
      == CommandResult { exit_code: 2, stderr: "dda: \"slope\": access is denied\n" }
  })
}

test "a deck that came on standard input isn't replaced by its drawing" with scenarios {
  with_decks(() => {
    expect run_command("draw - -o slope", input: slope) == spared
    expect read_file("slope") == slope
  })
}

test "a deck isn't replaced by the drawing of what wire made of it" with scenarios {
  with_decks(() => {
    part = "# a gusset\noutline part closed\nline to=30,0\nline to=30,30\nline to=0,0\n"
    write_file("part.dda", part)
    result = run_command("draw - -o part.dda", input: run_command("wire part.dda").stdout)
    expect read_file("part.dda") == part and result == spared
  })
}

test "another deck isn't replaced, whatever its name, even if it would overflow" with scenarios {
  with_decks(() => {
    ramp = "# a ramp\r\ncurve ramp x=0B y=FF sweeps=100\r\n0B 03 7F 7F 00 800002\r\n"
    write_file("ramp.svg", ramp)
    result = run_command(each("draw slope -o ramp.svg", "draw both -o ramp.svg"))
    expect read_file("ramp.svg") == ramp and result == spared
  })
}

test "a mistake in the deck being drawn is reported before -o's deck" with scenarios {
  with_decks(() => {
    expect run_command("draw - -o slope", input: "# nothing\n")
      == CommandResult { exit_code: 2, stderr: "-:1: the deck has no curves\n" }
  })
}

test "-o spares just the files that list accepts, and replaces any other" (seed: u32)
    with scenarios {
  var rng = random.new(seed), files = List<List<u8>>()
  for _ in 0..4 {
    text = drawn.any_deck(edit rng).text
    files.push(copy text.bytes)
    files.push(copy drawn.damage(edit rng, text).bytes)
    files.push(copy text.bytes[..rng.below(text.size)])

    // The first card may come late, and after bytes that aren't UTF-8.
    files.push(concat(["#", List.filled(rng.below(10_000), u8(0xff)), "\n", text]))
  }

  with_decks(() => {
    drawing = run_command("draw slope").stdout
    for file in files {
      write_file("target", file)
      is_deck = run_command("list target").exit_code == 0
      result = run_command("draw slope -o target")
      expect read_file_bytes("target") == if is_deck { file } else { copy drawing.bytes }
      expect result == if is_deck { spared } else { CommandResult {} }
    }
  })
}

test "a large old drawing isn't read to its end"
    with Fs, Disk, FileInfo, FileControl = FakeDisk.new() {
  io.save("old.svg", "<svg {" ".repeat(1_000_000)}")
  expect not holds_deck("old.svg") and Disk.read_at_yielding.calls.size == 1
}

test "a file that may not be read is no deck, but a failing disk is an error"
    with Fs, Disk, FileInfo, FileControl = FakeDisk.new() {
  io.save("slope", slope)
  expect holds_deck("slope")

  Disk.read_at_yielding.answer_next(:failed(:busy))
  expect holds_deck("slope") fails io.Error { reason: :busy, .. }

  file_details.chmod("slope", 0o200)
  expect not holds_deck("slope")
}

test "only a closed curve's miss is measured, from its own start" with scenarios {
  with_decks(() => {
    input = """
      curve open x=7F y=7F sweeps=9
      curve ajar x=FF y=01 at=70,-9 sweeps=4 closed
      01 02 7F 00 00 000003
      # Y falls from 5 to -5, so the pen goes out and comes back.
      curve shut x=01 y=00 at=3,3 sweeps=11 closed
      01 03 7F FF 00 000006
      """
    result = run_command("draw -", input: input)
    expect result.exit_code == 0
    expect result.stderr.lines() == [
      "-:2: ajar: misses closing by 5.00 steps (x -4, y +3), after 4 pen steps",
      "-:5: shut: closes exactly, after 4 pen steps",
    ]
  })
}

test "poor scaling is warned of, and the words' order changes nothing" with scenarios {
  with_decks(() => {
    card = "curve c x=0A y=03 sweeps=60"
    words = ["0A 09 7F 7F 00 000000", "02 17 7F 00 00 000001", "03 06 7F 7F 00 000003"]
    result = run_command("draw -", input: "{card}\n{words.join("\n")}")
    expect run_command("draw -", input: "{card}\n{words.reversed().join("\n")}") == result
    expect result.exit_code == 0 and result.stdout.ends_with("</svg>\n")
    expect result.stderr.lines() == [
      "-:1: c: warning: integrator 02 never emitted a pulse: "
        + "Y peaked at 1, and its 23-bit register holds up to ±8388607",
      "-:1: c: warning: integrator 03 nearly overflowed: "
        + "Y peaked at 63, and its 6-bit register holds up to ±63",
      "-:1: c: warning: integrator 0A never used its top 3 bits: "
        + "Y peaked at 60, and its 9-bit register holds up to ±511",
    ]
  })
}

test "list decodes the words, even of a deck that would overflow" with scenarios {
  with_decks(() => {
    input = """
      curve c x=8A y=80 at=-1,2 sweeps=9 closed
      0A 17 FF 7F 81 FFFFFF
      01 01 00 80 00 000001
      curve dot x=00 y=7F sweeps=1
      """
    stdout = """
      c: 9 sweeps from (-1, 2), pen x -0A, y none, closed
        01  Y 1/2               dx none    dy none
        0A  Y -8388607/8388608  dx -clock  dy +clock -01
      dot: 1 sweep from (0, 0), pen x none, y +clock

      """
    expect run_command("list -", input: input) == CommandResult { stdout }
    expect run_command("list both").exit_code == 0
  })
}

test "wire prints a hand-wired curve in one spelling, without running it" with scenarios {
  with_decks(() => {
    input = """
      # two curves
      curve rim closed sweeps=6434 y=02 at=+800,0 x=01
      020a7f0100000320
      01 0a 7f 82 00 000000  # holds -y

      curve ramp x=0b y=ff sweeps=100
      0B 03 7F 7F 00 800002
      """
    stdout = """
      curve rim x=01 y=02 at=800,0 sweeps=6434 closed
      01 0A 7F 82 00 000000
      02 0A 7F 01 00 000320
      curve ramp x=0B y=FF at=0,0 sweeps=100
      0B 03 7F 7F 00 800002

      """
    expect run_command("wire -", input: input) == CommandResult { stdout }
  })
}

test "show sketches the drawing, unless the run overflows" with scenarios {
  with_decks(() => {
    expect run_command("show slope") == CommandResult { stdout: "⠔⠊⠁\n" }
    expect run_command("show both") == run_command("draw both")
  })
}

test "a mistake in a later curve is found before an earlier one runs" with scenarios {
  with_decks(() => {
    command = each("draw -", "draw - -o old.svg", "show -", "list -", "wire -")
    stderr = "-:4: expected a curve's card, or a word of 16 hexadecimal digits\n"
    expect run_command(command, input: "{runaway}curve c x=00 y=00 sweeps=1\n01 02\n")
      == CommandResult { exit_code: 2, stderr }
    expect read_file("old.svg") == "old"
  })
}

test "an outline is one stroke, among the curves in the deck's order" with scenarios {
  with_decks(() => {
    input = """
      curve base x=7F y=00 sweeps=120
      outline gable closed at=10,20
      line to=110,20
      line to=110,60
      line to=46,124
      line to=10,88
      line to=10,20
      curve post x=00 y=7F at=120,0 sweeps=30
      """
    stdout = """
      <svg xmlns="http://www.w3.org/2000/svg" width="22.0mm" height="22.4mm" viewBox="-50 -174 220 224">
      <rect x="-50" y="-174" width="220" height="224" fill="white"/>
      <g fill="none" stroke="black" stroke-width="3" stroke-linecap="round" stroke-linejoin="round">
      <path d="M0,0 l0,0
      120,0"/>
      <path d="M10,-20 l0,0
      100,0 0,-40 -64,-64 -36,36 0,68"/>
      <path d="M120,0 l0,0
      0,-30"/>
      </g>
      </svg>

      """
    stderr = "-:2: gable: closes exactly, after 308 pen steps\n"
    expect run_command("draw -", input: input) == CommandResult { stdout, stderr }
  })
}

test "a closed outline's miss is measured, and no line is added to close it" with scenarios {
  with_decks(() => {
    input = "outline sector closed\nline to=100,0\narc to=0,103 around=0,0 ccw\nline to=3,-4\n"
    result = run_command("draw - -o out.svg", input: input)
    expect result.exit_code == 0 and result.stdout == ""
    expect result.stderr.starts_with(
      "-:1: sector: misses closing by 5.00 steps (x +3, y -4), after"
    )
  })
}

test "a curve that overflows after an outline leaves no drawing" with scenarios {
  with_decks(() => {
    input = "outline edge\nline to=100,37\ncurve ramp x=0B y=FF sweeps=100\n0B 03 7F 7F 00 800002\n"
    stderr = "-:3: ramp: integrator 0B overflowed on sweep 10: "
      + "Y reached 8, but its 3-bit register holds up to ±7\n"
    expect run_command("draw -", input: input) == CommandResult { exit_code: 1, stderr }
  })
}

test "a mistake in a later outline is found before anything runs or is printed" with scenarios {
  with_decks(() => {
    input = "{runaway}outline edge\nline to=100,0\n01 0A 7F 00 00 000001\n"
    expect run_command(each("draw -", "show -", "list -", "wire -"), input: input)
      == CommandResult { exit_code: 2, stderr: "-:5: an instruction word can't be in an outline\n" }
  })
}

test "a motor stands still in a sweep where its sources cancel" with scenarios {
  with_decks(() => {
    input = """
      curve stairs x=7F+81 y=01 sweeps=8
      01 02 7F 00 00 000001
      """
    stdout = """
      <svg xmlns="http://www.w3.org/2000/svg" width="10.6mm" height="10.2mm" viewBox="-50 -52 106 102">
      <rect x="-50" y="-52" width="106" height="102" fill="white"/>
      <g fill="none" stroke="black" stroke-width="3" stroke-linecap="round" stroke-linejoin="round">
      <path d="M0,0 l0,0
      1,0 0,-1 3,0 0,-1 2,0"/>
      </g>
      </svg>

      """
    expect run_command("draw -", input: input) == CommandResult { stdout }
  })
}

test "a motor takes a step for a pulse of either source" with scenarios {
  with_decks(() => {
    input = """
      curve lean x=01+02 y=00+FF at=10,20 sweeps=16 closed
      01 02 7F 00 00 000001  # pulses in sweeps 2, 6, 10 and 14
      02 03 7F 00 00 000001  # in sweeps 4 and 12
      """
    stdout = """
      <svg xmlns="http://www.w3.org/2000/svg" width="10.6mm" height="11.6mm" viewBox="-40 -70 106 116">
      <rect x="-40" y="-70" width="106" height="116" fill="white"/>
      <g fill="none" stroke="black" stroke-width="3" stroke-linecap="round" stroke-linejoin="round">
      <path d="M10,-20 l0,0
      0,1 1,1 0,1 1,1 0,1 1,1 0,3 1,1 0,1 1,1 0,1 1,1 0,2"/>
      </g>
      </svg>

      """
    stderr = "-:1: lean: misses closing by 17.09 steps (x +6, y -16), after 16 pen steps\n"
    expect run_command("draw -", input: input) == CommandResult { stdout, stderr }
  })
}

test "motors whose sources always cancel leave a dot" with scenarios {
  with_decks(() => {
    input = """
      curve still x=81+01 y=7F+FF at=3,4 sweeps=50 closed
      01 03 7F 00 00 000005
      """
    stdout = """
      <svg xmlns="http://www.w3.org/2000/svg" width="10.0mm" height="10.0mm" viewBox="-47 -54 100 100">
      <rect x="-47" y="-54" width="100" height="100" fill="white"/>
      <g fill="none" stroke="black" stroke-width="3" stroke-linecap="round" stroke-linejoin="round">
      <path d="M3,-4 l0,0"/>
      </g>
      </svg>

      """
    stderr = "-:1: still: closes exactly, after 0 pen steps\n"
    expect run_command("draw -", input: input) == CommandResult { stdout, stderr }
  })
}

test "a cycloid's miss has every pulse of its roll and its wheel, in either order" with scenarios {
  with_decks(() => {
    x = each("03+81", "81+03")
    words = "01 08 7F 02 00 000064\n02 08 7F 81 00 000000\n03 08 7F 00 00 000064\n"
    flank = "curve flank x={x} y=82 sweeps=400 closed\n{words}"
    stderr = "-:1: flank: misses closing by 113.74 steps (x +56, y +99), after 208 pen steps\n"
    expect run_command("draw - -o flank.svg", input: flank) == CommandResult { stderr }

    // In a whole arch, the wheel rolls 2π × 100 steps. Both sources pulse +1 in 92 of its sweeps.
    arch = "curve arch x={x} y=82 sweeps=1608 closed\n{words}"
    expect run_command("draw -", input: arch).stderr.contains("(x +628, y ")
  })
}

test "list shows a motor's sources as it does a word's dy" with scenarios {
  with_decks(() => {
    input = """
      curve flank x=03+81 y=82 sweeps=400 closed
      01 08 7F 02 00 000064
      02 08 7F 81 00 000000
      03 08 7F 00 00 000064
      curve post x=00+80 y=00+FF at=5,5 sweeps=9
      """
    stdout = """
      flank: 400 sweeps from (0, 0), pen x +03 -01, y -02, closed
        01  Y 100/256           dx +clock  dy +02
        02  Y 0/256             dx +clock  dy -01
        03  Y 100/256           dx +clock  dy none
      post: 9 sweeps from (5, 5), pen x none, y -clock

      """
    expect run_command("list -", input: input) == CommandResult { stdout }
  })
}

test "wire prints both of a motor's sources in order, even if one is none" with scenarios {
  with_decks(() => {
    input = """
      curve ramp y=0b+00 x=ff+0b sweeps=40
      0b 03 7f 00 00 000003
      outline base
      line to=-25,0
      """
    stdout = """
      curve ramp x=FF+0B y=0B+00 at=0,0 sweeps=40
      0B 03 7F 00 00 000003
      curve base-1 x=FF y=00 at=0,0 sweeps=25

      """
    expect run_command("wire -", input: input) == CommandResult { stdout }
  })
}

test "a missing second source or a third one is a mistake on the card's line" with scenarios {
  with_decks(() => {
    word = "01 02 7F 00 00 000001\n"
    missing = "curve base x=7F y=00 sweeps=10\ncurve ramp x=7F y=01+83 sweeps=8\n{word}"
    expect run_command("draw -", input: missing)
      == CommandResult { exit_code: 2, stderr: "-:2: this curve has no integrator 03\n" }

    third = "# one source too many\ncurve ramp x=7F+81+00 y=01 sweeps=8\n{word}"
    stderr = "-:2: x takes one source, or two that are joined by +\n"
    expect run_command("draw -", input: third) == CommandResult { exit_code: 2, stderr }
  })
}

test "a card that has closed where its name belongs is refused" with scenarios {
  with_decks(() => {
    figure = each(
      "outline closed\nline to=3,4\n",
      "curve closed x=7F y=00 sweeps=5\n",
      "curve closed x=7F y=00 sweeps=5 closed\n",
    )
    stderr = "-:2: the card needs a name, and it can't be \"closed\"\n"
    input = "curve base x=7F y=00 sweeps=5\n{figure}"
    expect run_command(each("draw -", "show -", "list -", "wire -"), input: input)
      == CommandResult { exit_code: 2, stderr }
  })
}

test "names that are like a setting stay, and notes that aren't a deck are replaced"
    with scenarios {
  with_decks(() => {
    input = """
      curve Closed x=7F+7F y=00 sweeps=10 closed
      outline closed-1
      line to=3,4
      curve x x=7F y=00 sweeps=1
      """
    write_file("notes.dda", "outline of the week's work\n")
    stderr = "-:1: Closed: misses closing by 20.00 steps (x +20, y 0), after 20 pen steps\n"
    expect run_command("draw - -o notes.dda", input: input) == CommandResult { stderr }
    expect read_file("notes.dda") == run_command("draw -", input: input).stdout
  })
}

test "a colour code in a deck or in its file's name is shown escaped" with scenarios {
  with_decks(() => {
    expect run_command("wire -", input: "outline a\nline to=5,0 \u{1b}[8m\n")
      == CommandResult { exit_code: 2, stderr: "-:2: a line has no setting \"\\x1b[8m\"\n" }

    write_file("\u{1b}[8m.dda", "curve dot x=00 y=00 sweeps=0 closed")
    expect run_command("draw '\u{1b}[8m.dda' -o dot.svg")
      == CommandResult { stderr: "\\x1b[8m.dda:1: dot: closes exactly, after 0 pen steps\n" }
  })
}

test "no control character from a deck or its file's name is in any message" with scenarios {
  // Between them, these decks get a warning, both kinds of miss, an overflow and a mistake.
  decks: List<Text> = [
    "curve idle x=00 y=00 sweeps=1\n01 02 00 00 00 000000\n",
    "curve dot x=00 y=00 sweeps=1 closed\n",
    "outline edge closed\nline to=3,4\n",
    runaway,
    "outline edge\nline to=5,0 colour",
  ]
  with_decks(
    () => for code in 1..=0x9f {
      if 0x20 <= code < 0x7f { continue }

      // Each is followed by what would make a colour code of an escape.
      odd = "{Char.of(u32(code)) else panic("it's a character")}[8m"
      for text in decks {
        write_file(odd, if text.ends_with("\n") { text } else { text + odd })
        message = run_command("draw '{odd}' -o out.svg").stderr.trim_suffix("\n")
        expect message.starts_with("\\x")
          and not message.char_list().any(c => c.is_unsafe_to_print())
      }

      remove_file(odd)
      missing = run_command("draw '{odd}'").stderr.trim_suffix("\n")
      expect not missing.char_list().any(c => c.is_unsafe_to_print())
    }
  )
}

test "the rest of a file's name is shown as it is" with scenarios {
  with_decks(() => {
    name = each("é ±.dda", "a\\x1b", "\{\"a\"}")
    write_file(name, "")
    expect run_command("list '{name}'").stderr == "{name}:1: the deck has no curves\n"
  })
}
