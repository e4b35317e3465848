import random
import ./drawn { slips }
import ./plain_reader { Card, Fault }

const card = "curve c x=7F y=00 sweeps=1"

// Returns the line and the message for a deck that's refused.
fn complaint(text: Str) -> Text {
  _ = parse(text) catch e { return "{e.line}: {e.problem.message()}" }
  "accepted"
}

test "a deck with every part of the format" {
  curves = parse("""
    # Two curves.
    curve rim closed sweeps=6434 x=01 y=82 at=-800,15  # in any order

    02 0a 7f 01 00 000320#x
      010A7F8200800001\r
    curve rule_2-b x=7F y=ff sweeps=4294967295
    """)
  [rim, rule] = curves else panic("expected two curves")

  expect rim.name == "rim" and rim.line == 2 and rim.is_closed
  expect rim.panel == Panel { x: 0x01, y: 0x82, start: Point { x: -800, y: 15 }, sweeps: 6434 }
  expect rim.network.integrators.map(each => each.instruction) == [
    Instruction { number: 1, length: 10, dx: 0x7f, dy: [0x82, 0], y: -1 },
    Instruction { number: 2, length: 10, dx: 0x7f, dy: [0x01, 0], y: 800 },
  ]

  expect rule.name == "rule_2-b" and not rule.is_closed and rule.network.integrators.is_empty()
  expect rule.panel == Panel { x: 0x7f, y: 0xff, start: Point { x: 0, y: 0 }, sweeps: 0xffff_ffff }
}

test "a mistake in a word is refused, with its line" {
  expect complaint("# nothing\n") == "1: the deck has no curves"
  expect complaint("\n01 0A 7F 00 00 000000\n{card}")
    == "2: an instruction word must come after a curve's card"

  not_a_word = "expected a curve's card, or a word of 16 hexadecimal digits"
  for text in ["010A7F000000000", "010A7F00000000000", "010A7F000000000G", "+10A7F0000000000"] {
    expect complaint("{card}\n{text}") == "2: {not_a_word}"
  }

  expect complaint("crve c") == "1: {not_a_word}"
  expect complaint("{card}\nFF0A7F0000000000") == "2: an integrator's number must be from 01 to 7E"
  expect complaint("{card}\n010A7F0000000000\n\n010B7F0000000000")
    == "4: this curve already has an integrator 01"
}

test "a curve can only hear its own integrators" {
  before = "{card}\n1B0A7F0000000000\n"
  expect complaint("{before}{card}\n010A9B0000000000") == "4: this curve has no integrator 1B"
  expect complaint("{before}curve d x=1B y=00 sweeps=1") == "3: this curve has no integrator 1B"
  expect complaint("{before}curve d x=00 y=9B sweeps=1") == "3: this curve has no integrator 1B"
}

test "a comment ends at a bare CR, and hides no later curve" {
  curves = parse("curve top x=7F y=00 sweeps=9 # first\rcurve side x=00 y=7F sweeps=9\r")
  expect curves.map(each => "{each.line}: {each.name}") == ["1: top", "2: side"]
}

test "a mistake on a card is refused" {
  for text in ["curve", "curve x=01 y=02 sweeps=1", "curve <b> x=00 y=00 sweeps=1"] {
    expect parse(text) fails Mistake { line: 1, problem: :bad_name }
  }

  expect complaint("curve") == "1: expected the curve's name, made of letters, digits, - and _"
  expect complaint("{card} colour=red") == "1: a card has no setting \"colour\""
  expect complaint("{card} x=00") == "1: the card sets x twice"
  expect complaint("{card} closed=no") == "1: expected closed, with no value"
  expect complaint("curve c x=00 sweeps=1")
    == "1: the card needs y=SOURCE, with two hexadecimal digits"
  expect parse("curve c x=00 y=00") fails Mistake { problem: :missing_setting(:sweeps), .. }

  for setting in [
    "x", "x=1", "y=100", "y=0g", "at=1", "at=1,2,3", "at=0,2147483648", "sweeps=-1",
    "sweeps=4294967296",
  ] {
    expect parse("curve c {setting}") fails Mistake { problem: :bad_setting(_), .. }
  }
}

fn as_card(read: Curve) -> Card {
  words = read.network.integrators.map(each => {
    unit = each.instruction
    var bits = 0
    for byte in [unit.number, unit.length, unit.dx, unit.dy[0], unit.dy[1]] {
      bits = bits * 256 + byte
    }

    u64(bits * 0x100_0000 + if unit.y < 0 { 0x80_0000 - unit.y } else { unit.y })
  })

  panel = read.panel
  Card {
    name: read.name,
    line: read.line,
    x: panel.x,
    y: panel.y,
    at: (panel.start.x, panel.start.y),
    sweeps: panel.sweeps,
    is_closed: read.is_closed,
    words,
  }
}

fn as_fault(problem: Problem) -> Fault {
  match problem {
    :no_curves => :empty_deck
    :word_before_card => :stray_word
    :not_a_word | :bad_word(_) => :wrong_word
    :miswired(:repeated(number)) => :repeated(number)
    :miswired(:missing(number)) => :missing(number)
    :bad_name
      | :unknown_setting(_)
      | :missing_setting(_)
      | :repeated_setting(_)
      | :bad_setting(_) => :wrong_card
  }
}

// The deck has to be read as it says, or else refused for a mistake that's really on that line.
fn is_read_rightly(text: Str) -> Bool {
  expected = plain_reader.read(text)
  curves = parse(text) catch e { return expected.faults.has((e.line, as_fault(e.problem))) }
  expected.faults.is_empty() and curves.map(each => as_card(each)) == expected.cards
}

// Its values are at their limits, or one slip away from them.
const sample = """
  # A sample
  curve a-Z_9 x=01 y=fE at=-2147483648,+2147483647 sweeps=4294967295 closed
  7E 17 81 7F 00 FFFFFF #y

  01017e80ff000001
  curve b sweeps=0 at=2147483647,-2147483648 y=7F x=83
  03 0A 02 03 82 8003FF
  02 04 00 00 00 800000
  """

test "a deck with any one slip is read as it says, or refused at a line that's wrong" {
  expect plain_reader.read(sample).faults == [] and is_read_rightly(sample)

  var misread = List<Text>()
  for at in 0..=sample.size {
    (before, rest, later) = (sample[..at], sample[at..], sample[min(at + 1, sample.size)..])
    var damaged: List<Text> = [before, rest, "{before}{later}"]
    for slip in slips.chars { damaged += ["{before}{slip}{rest}", "{before}{slip}{later}"] }
    misread += damaged.filter(text => not is_read_rightly(text))
  }

  expect misread.first_items(3) == []
}

test "a drawn deck is read as it was written" (seed: u32) {
  var rng = random.new(seed)
  deck = drawn.any_deck(edit rng)
  expect parse(deck.text).map(each => as_card(each)) == deck.cards
}

test "a curve that's spelled out again says what it did" (seed: u32) {
  var rng = random.new(seed)
  deck = drawn.any_deck(edit rng)
  for i, each in parse(deck.text) {
    reading = plain_reader.read(each.spell())
    expect reading.faults == [] and reading.cards == [Card { ..deck.cards[i], line: 1 }]
  }
}

test "a deck says the same whichever line ends it's saved with" (seed: u32) {
  var rng = random.new(seed)
  deck = drawn.any_deck(edit rng)
  for line_end in ["\n", "\r\n", "\r"] {
    expect parse(deck.lines.join(line_end)).map(each => as_card(each)) == deck.cards
  }
}

test "a damaged deck is read as it says, or refused at a line that's wrong" (seed: u32) {
  var rng = random.new(seed)
  for _ in 0..10 {
    var text = drawn.any_deck(edit rng).text
    for _ in 0..4 {
      text = drawn.damage(edit rng, text)
      expect is_read_rightly(text)
    }
  }
}

test "any text at all is read as it says, or refused at a line that's wrong" (text: Text) {
  expect is_read_rightly(text)
    and is_read_rightly("{card} {text}")
    and is_read_rightly("{card}\n{text}")
}
