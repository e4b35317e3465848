// What the operator is told about a run, and how a message shows a control character.
import server/scenarios { CommandResult, read_file, remove_file, run_command, write_file }
import ./main { runaway, with_decks }

// Overflows

test "an overflow stops the run, names the integrator and draws nothing" with scenarios {
  with_decks(() => {
    stderr = "both:3: runaway: integrator 1C overflowed on sweep 3: "
      + "Y reached 16, but its 4-bit register holds up to ±15\n"
    expect run_command("draw both") == CommandResult { exit_code: 1, stderr }
    expect run_command("draw both -o old.svg") == CommandResult { exit_code: 1, stderr }
    expect read_file("old.svg") == "old"
  })
}

test "a curve that overflows after an outline leaves no drawing" with scenarios {
  with_decks(() => {
    input = "outline edge\nline to=100,37\ncurve ramp x=0B y=FF sweeps=100\n0B 03 7F 7F 00 800002\n"
    stderr = "-:3: ramp: integrator 0B overflowed on sweep 10: "
      + "Y reached 8, but its 3-bit register holds up to ±7\n"
    expect run_command("draw -", input: input) == CommandResult { exit_code: 1, stderr }
  })
}

test "of two overflows the lower number is named, after an earlier curve's miss" with scenarios {
  with_decks(() => {
    input = """
      curve first x=7F y=00 sweeps=3 closed
      curve twin x=7F y=00 sweeps=9
      09 03 00 7F 00 000004
      05 03 00 FF FF 800001
      """
    stderr = "-:1: first: misses closing by 3.00 steps (x +3, y 0), after 3 pen steps\n"
      + "-:2: twin: integrator 05 overflowed on sweep 4: "
      + "Y reached -9, but its 3-bit register holds up to ±7\n"
    expect run_command("show -", input: input) == CommandResult { exit_code: 1, stderr }
  })
}

// Warnings

test "poor scaling is warned of, and the words' order changes nothing" with scenarios {
  with_decks(() => {
    card = "curve c x=0A y=03 sweeps=60"
    words = ["0A 09 7F 7F 00 000000", "02 17 7F 00 00 000001", "03 06 7F 7F 00 000003"]
    result = run_command("draw -", input: "{card}\n{words.join("\n")}")
    expect run_command("draw -", input: "{card}\n{words.reversed().join("\n")}") == result
    expect result.exit_code == 0 and result.stdout.ends_with("</svg>\n")
    expect result.stderr.lines() == [
      "-:1: c: warning: integrator 02 never emitted a pulse: "
        + "Y peaked at 1, and its 23-bit register holds up to ±8388607",
      "-:1: c: warning: integrator 03 nearly overflowed: "
        + "Y peaked at 63, and its 6-bit register holds up to ±63",
      "-:1: c: warning: integrator 0A never used its top 3 bits: "
        + "Y peaked at 60, and its 9-bit register holds up to ±511",
    ]
  })
}

test "one peak gets each warning, by the register's length and its pulses" with scenarios {
  with_decks(() => {
    input = """
      curve c x=0A y=03 sweeps=31
      0A 08 7F 7F 00 000000
      04 05 00 00 00 00001F
      03 05 7F 7F 00 000000
      """
    stderr = "-:1: c: warning: integrator 03 nearly overflowed: "
      + "Y peaked at 31, and its 5-bit register holds up to ±31\n"
      + "-:1: c: warning: integrator 04 never emitted a pulse: "
      + "Y peaked at 31, and its 5-bit register holds up to ±31\n"
      + "-:1: c: warning: integrator 0A never used its top 3 bits: "
      + "Y peaked at 31, and its 8-bit register holds up to ±255\n"
    expect run_command("draw - -o c.svg", input: input) == CommandResult { stderr }
  })
}

// Misses

test "only a closed curve's miss is measured, from its own start" with scenarios {
  with_decks(() => {
    input = """
      curve open x=7F y=7F sweeps=9
      curve ajar x=FF y=01 at=70,-9 sweeps=4 closed
      01 02 7F 00 00 000003
      # Y falls from 5 to -5, so the pen goes out and comes back.
      curve shut x=01 y=00 at=3,3 sweeps=11 closed
      01 03 7F FF 00 000006
      """
    result = run_command("draw -", input: input)
    expect result.exit_code == 0
    expect result.stderr.lines() == [
      "-:2: ajar: misses closing by 5.00 steps (x -4, y +3), after 4 pen steps",
      "-:5: shut: closes exactly, after 4 pen steps",
    ]
  })
}

test "a closed outline's miss is measured, and no line is added to close it" with scenarios {
  with_decks(() => {
    input = "outline sector closed\nline to=100,0\narc to=0,103 around=0,0 ccw\nline to=3,-4\n"
    result = run_command("draw - -o out.svg", input: input)
    expect result.exit_code == 0 and result.stdout == ""
    expect result.stderr.starts_with(
      "-:1: sector: misses closing by 5.00 steps (x +3, y -4), after"
    )
  })
}

test "a cycloid's miss has every pulse of its roll and its wheel, in either order" with scenarios {
  with_decks(() => {
    x = each("03+81", "81+03")
    words = "01 08 7F 02 00 000064\n02 08 7F 81 00 000000\n03 08 7F 00 00 000064\n"
    flank = "curve flank x={x} y=82 sweeps=400 closed\n{words}"
    stderr = "-:1: flank: misses closing by 113.74 steps (x +56, y +99), after 208 pen steps\n"
    expect run_command("draw - -o flank.svg", input: flank) == CommandResult { stderr }

    // In a whole arch, the wheel rolls 2π × 100 steps. Both sources pulse +1 in 92 of its sweeps.
    arch = "curve arch x={x} y=82 sweeps=1608 closed\n{words}"
    expect run_command("draw -", input: arch).stderr.contains("(x +628, y ")
  })
}

// Control characters

test "a colour code in a deck or in its file's name is shown escaped" with scenarios {
  with_decks(() => {
    expect run_command("wire -", input: "outline a\nline to=5,0 \u{1b}[8m\n")
      == CommandResult { exit_code: 2, stderr: "-:2: a line has no setting \"\\x1b[8m\"\n" }

    write_file("\u{1b}[8m.dda", "curve dot x=00 y=00 sweeps=0 closed")
    expect run_command("draw '\u{1b}[8m.dda' -o dot.svg")
      == CommandResult { stderr: "\\x1b[8m.dda:1: dot: closes exactly, after 0 pen steps\n" }
  })
}

test "no control character from a deck or its file's name is in any message" with scenarios {
  // Between them, these decks get a warning, both kinds of miss, an overflow and a mistake.
  decks: List<Text> = [
    "curve idle x=00 y=00 sweeps=1\n01 02 00 00 00 000000\n",
    "curve dot x=00 y=00 sweeps=1 closed\n",
    "outline edge closed\nline to=3,4\n",
    runaway,
    "outline edge\nline to=5,0 colour",
  ]
  with_decks(
    () => for code in 1..=0x9f {
      if 0x20 <= code < 0x7f { continue }

      // Each is followed by what would make a colour code of an escape.
      odd = "{Char.of(u32(code)) else panic("it's a character")}[8m"
      for text in decks {
        write_file(odd, if text.ends_with("\n") { text } else { text + odd })
        message = run_command("draw '{odd}' -o out.svg").stderr.trim_suffix("\n")
        expect message.starts_with("\\x")
          and not message.char_list().any(c => c.is_unsafe_to_print())
      }

      remove_file(odd)
      missing = run_command("draw '{odd}'").stderr.trim_suffix("\n")
      expect not missing.char_list().any(c => c.is_unsafe_to_print())
    }
  )
}

test "the rest of a file's name is shown as it is" with scenarios {
  with_decks(() => {
    name = each("é ±.dda", "a\\x1b", "\{\"a\"}")
    write_file(name, "")
    expect run_command("list '{name}'").stderr == "{name}:1: the deck has no curves\n"
  })
}
