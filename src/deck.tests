const card = "curve c x=7F y=00 sweeps=1"

// Returns the line and the message for a deck that's refused.
fn complaint(text: Str) -> Text {
  _ = parse(text) catch e { return "{e.line}: {e.problem.message()}" }
  "accepted"
}

test "a deck with every part of the format" {
  curves = parse("""
    # Two curves.
    curve rim closed sweeps=6434 x=01 y=82 at=-800,15  # in any order

    02 0a 7f 01 00 000320#x
      010A7F8200800001\r
    curve rule_2-b x=7F y=ff sweeps=4294967295
    """)
  [rim, rule] = curves else panic("expected two curves")

  expect rim.name == "rim" and rim.line == 2 and rim.is_closed
  expect rim.panel == Panel { x: 0x01, y: 0x82, start: Point { x: -800, y: 15 }, sweeps: 6434 }
  expect rim.network.integrators.map(each => each.instruction) == [
    Instruction { number: 1, length: 10, dx: 0x7f, dy: [0x82, 0], y: -1 },
    Instruction { number: 2, length: 10, dx: 0x7f, dy: [0x01, 0], y: 800 },
  ]

  expect rule.name == "rule_2-b" and not rule.is_closed and rule.network.integrators.is_empty()
  expect rule.panel == Panel { x: 0x7f, y: 0xff, start: Point { x: 0, y: 0 }, sweeps: 0xffff_ffff }
}

test "a mistake in a word is refused, with its line" {
  expect complaint("# nothing\n") == "1: the deck has no curves"
  expect complaint("\n01 0A 7F 00 00 000000\n{card}")
    == "2: an instruction word must come after a curve's card"

  not_a_word = "expected a curve's card, or a word of 16 hexadecimal digits"
  for text in ["010A7F000000000", "010A7F00000000000", "010A7F000000000G", "+10A7F0000000000"] {
    expect complaint("{card}\n{text}") == "2: {not_a_word}"
  }

  expect complaint("crve c") == "1: {not_a_word}"
  expect complaint("{card}\nFF0A7F0000000000") == "2: an integrator's number must be from 01 to 7E"
  expect complaint("{card}\n010A7F0000000000\n\n010B7F0000000000")
    == "4: this curve already has an integrator 01"
}

test "a curve can only hear its own integrators" {
  before = "{card}\n1B0A7F0000000000\n"
  expect complaint("{before}{card}\n010A9B0000000000") == "4: this curve has no integrator 1B"
  expect complaint("{before}curve d x=1B y=00 sweeps=1") == "3: this curve has no integrator 1B"
  expect complaint("{before}curve d x=00 y=9B sweeps=1") == "3: this curve has no integrator 1B"
}

test "a mistake on a card is refused" {
  for text in ["curve", "curve x=01 y=02 sweeps=1", "curve <b> x=00 y=00 sweeps=1"] {
    expect parse(text) fails Mistake { line: 1, problem: :bad_name }
  }

  expect complaint("{card} colour=red") == "1: a card has no setting \"colour\""
  expect complaint("{card} x=00") == "1: the card sets x twice"
  expect complaint("{card} closed=no") == "1: expected closed, with no value"
  expect complaint("curve c x=00 sweeps=1")
    == "1: the card needs y=SOURCE, with two hexadecimal digits"
  expect parse("curve c x=00 y=00") fails Mistake { problem: :missing_setting(:sweeps), .. }

  for setting in [
    "x", "x=1", "y=100", "y=0g", "at=1", "at=1,2,3", "at=0,2147483648", "sweeps=-1",
    "sweeps=4294967296",
  ] {
    expect parse("curve c {setting}") fails Mistake { problem: :bad_setting(_), .. }
  }
}
