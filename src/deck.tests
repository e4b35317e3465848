import random
import ./plain_reader { Card, Fault, Piece }
import ./random_inputs { slips }

const card = "curve c x=7F y=00 sweeps=1"

// Returns the line and the message for a deck that's refused.
fn complaint(text: Str) -> Text {
  _ = parse(text) catch e { return "{e.line}: {e.problem.message()}" }
  "accepted"
}

test "a deck with every part of the format" {
  figures = parse("""
    # Two curves.
    curve rim closed sweeps=6434 x=01 y=82 at=-800,15  # in any order

    02 0a 7f 01 00 000320#x
      010A7F8200800001\r
    curve rule_2-b x=7F y=ff sweeps=4294967295
    """)
  expect figures.map(figure => figure.heading) == [
    Heading { name: "rim", line: 2, is_closed: true },
    Heading { name: "rule_2-b", line: 6, is_closed: false },
  ]

  [:curve(rim), :curve(rule)] =
    figures.map(figure => figure.shape) else panic("expected two curves")
  expect rim.panel == Panel {
    x: Motor { first: 0x01 },
    y: Motor { first: 0x82 },
    start: Point { x: -800, y: 15 },
    sweeps: 6434,
  }

  expect rim.network.integrators.map(each => each.instruction) == [
    Instruction { number: 1, length: 10, dx: 0x7f, dy: [0x82, 0], y: -1 },
    Instruction { number: 2, length: 10, dx: 0x7f, dy: [0x01, 0], y: 800 },
  ]

  expect rule.network.integrators.is_empty()
  expect rule.panel == Panel {
    x: Motor { first: 0x7f },
    y: Motor { first: 0xff },
    start: Point { x: 0, y: 0 },
    sweeps: 0xffff_ffff,
  }
}

test "a mistake in a word is refused, with its line" {
  expect complaint("# nothing\n") == "1: the deck has no curves"
  expect complaint("\n01 0A 7F 00 00 000000\n{card}")
    == "2: an instruction word must come after a curve's card"

  not_a_word = "expected a curve's card, or a word of 16 hexadecimal digits"
  for text in ["010A7F000000000", "010A7F00000000000", "010A7F000000000G", "+10A7F0000000000"] {
    expect complaint("{card}\n{text}") == "2: {not_a_word}"
  }

  expect complaint("crve c") == "1: {not_a_word}"
  expect complaint("{card}\nFF0A7F0000000000") == "2: an integrator's number must be from 01 to 7E"
  expect complaint("{card}\n010A7F0000000000\n\n010B7F0000000000")
    == "4: this curve already has an integrator 01"
}

test "a curve can only hear its own integrators" {
  before = "{card}\n1B0A7F0000000000\n"
  expect complaint("{before}{card}\n010A9B0000000000") == "4: this curve has no integrator 1B"
  expect complaint("{before}curve d x=1B y=00 sweeps=1") == "3: this curve has no integrator 1B"
  expect complaint("{before}curve d x=00 y=9B sweeps=1") == "3: this curve has no integrator 1B"
}

test "a comment ends at a bare CR, and hides no later curve" {
  curves = parse("curve top x=7F y=00 sweeps=9 # first\rcurve side x=00 y=7F sweeps=9\r")
  expect curves.map(as_card).map(each => "{each.line}: {each.name}") == ["1: top", "2: side"]
}

test "a mistake on a card is refused" {
  for text in ["curve", "curve x=01 y=02 sweeps=1", "curve <b> x=00 y=00 sweeps=1"] {
    expect parse(text) fails Mistake { line: 1, problem: :bad_name(:curve) }
  }

  expect complaint("curve") == "1: expected the curve's name, made of letters, digits, - and _"
  expect complaint("{card} colour=red") == "1: a card has no setting \"colour\""
  expect complaint("{card} x=00") == "1: the card sets x twice"
  expect complaint("{card} closed=no") == "1: expected closed, with no value"
  expect complaint("curve c x=00 sweeps=1")
    == "1: the card needs y=SOURCE, with two hexadecimal digits"
  expect parse("curve c x=00 y=00") fails Mistake { problem: :missing_setting(:curve, :sweeps), .. }

  for setting in [
    "x", "x=1", "y=100", "y=0g", "at=1", "at=1,2,3", "at=0,2147483648", "sweeps=-1",
    "sweeps=4294967296",
  ] {
    expect parse("curve c {setting}") fails Mistake { problem: :bad_setting(_), .. }
  }
}

test "a motor takes one source or two, and each is checked" {
  for value in ["7F+FF+00", "7F++00", "7F+", "+7F", "+", "7F+00+", "7F+ 00"] {
    expect complaint("\ncurve c x={value} y=00 sweeps=1")
      == "2: x takes one source, or two that are joined by +"
  }

  for value in ["", "7F+0", "0+7F", "7F+100", "0g+7F", "7F+-1", "7F-00"] {
    expect complaint("curve c x=00 y={value} sweeps=1")
      == "1: expected y=SOURCE, with two hexadecimal digits"
  }

  for motors in ["x=03+7F y=00", "x=7F+83 y=00", "x=00 y=83+00", "x=00+00 y=00+03"] {
    expect complaint("curve c {motors} sweeps=1") == "1: this curve has no integrator 03"
  }

  expect complaint("curve c x=7F + 00 y=00 sweeps=1") == "1: a card has no setting \"+\""
}

test "a piece or a word that's out of place is refused, with its line" {
  stray = "a line or an arc must be in an outline"
  expect complaint("\nline to=1,1") == "2: {stray}"
  expect complaint("outline o\nline to=1,1\n{card}\narc to=0,0 around=1,0 cw") == "4: {stray}"
  expect complaint("outline edge\nline to=100,0\n01 0A 7F 00 00 000001\n")
    == "3: an instruction word can't be in an outline"
  expect complaint("outline o\nlien to=1,1") == "2: expected a line, an arc or the next card"
  for rest in ["", "# none\n{card}", "outline p\nline to=1,1"] {
    expect complaint("{card}\noutline o\n{rest}") == "2: the outline has no lines or arcs"
  }
}

test "a mistake in the settings of an outline or a piece is refused" {
  expect complaint("outline at=1,1")
    == "1: expected the outline's name, made of letters, digits, - and _"
  expect complaint("outline o sweeps=1") == "1: an outline's card has no setting \"sweeps\""
  expect complaint("outline o closed closed") == "1: the card sets closed twice"
  expect complaint("{card} to=1,1") == "1: a card has no setting \"to\""

  for (piece, message) in [
    ("line", "the line needs to=X,Y, with whole numbers that fit in 32 bits"),
    ("line to=1,1 to=1,1", "the line sets to twice"),
    ("line to=1,1 cw", "a line has no setting \"cw\""),
    ("line to=2147483648,0", "expected to=X,Y, with whole numbers that fit in 32 bits"),
    ("arc to=2,0 cw", "the arc needs around=X,Y, with whole numbers that fit in 32 bits"),
    ("arc to=2,0 around=1,0", "the arc needs cw or ccw, and not both"),
    ("arc ccw to=2,0 around=1,0 cw", "the arc needs cw or ccw, and not both"),
    ("arc to=2,0 around=1,0 cw=1", "expected cw, with no value"),
    ("arc to=2,0 around=1,0 cw closed", "an arc has no setting \"closed\""),
  ] {
    expect complaint("outline o\n{piece}") == "2: {message}"
  }
}

test "a piece with impossible dimensions is refused" {
  for (piece, message) in [
    ("line to=100,0", "a line can't end where it starts"),
    ("line to=-999901,0", "a line can go at most 1,000,000 steps in x and in y"),
    ("arc to=99,0 around=99,0 cw", "an arc can't start or end on its centre"),
    ("arc to=100,0 around=-999901,0 cw", "an arc must start within 1,000,000 steps of its centre"),
  ] {
    expect complaint("outline o\nline to=100,0\n{piece}") == "3: {message}"
  }

  expect complaint("outline sector\nline to=100,0\narc to=2,103 around=0,0 ccw\n")
    == "3: the arc starts 100.00 steps from its centre and ends 103.02 from it, "
      + "but those may differ by at most 3"
}

test "an arc's refusal says so when rounding hides why" {
  rule = "but those may differ by at most 3, and before rounding they differ by a little more"
  expect complaint("outline a at=100,0\narc to=103,1 around=0,0 ccw")
    == "2: the arc starts 100.00 steps from its centre and ends 103.00 from it, {rule}"
  expect complaint("outline a at=103,1\narc to=0,100 around=0,0 ccw")
    == "2: the arc starts 103.00 steps from its centre and ends 100.00 from it, {rule}"
}

test "dimensions that span the whole 32-bit range are refused like any others" {
  start = "outline o at=-2147483648,-2147483647\n"
  (low, high) = ("-2147483648,-2147483648", "2147483647,2147483647")
  expect complaint("{start}line to={high}").starts_with("2: a line can go at most")
  expect complaint("{start}arc to={low} around={high} cw").starts_with("2: an arc must start")
  expect complaint("{start}arc to={high} around={low} cw").contains("ends 6074000998.54 from")
}

fn as_card(figure: Figure) -> Card {
  Heading { name, line, is_closed } = figure.heading
  bare = Card { name, line, is_closed }
  match figure.shape {
    :curve(setup) => with_curve(bare, setup)
    :outline(outline) => with_outline(bare, outline)
  }
}

fn with_outline(bare: Card, outline: Outline) -> Card {
  pieces = outline.pieces.map(piece => match piece {
    :line(line) => Piece { to: (line.to.x, line.to.y) }
    :arc(arc) => Piece {
      to: (arc.to.x, arc.to.y),
      around: (arc.around.x, arc.around.y),
      is_clockwise: arc.is_clockwise,
    }
  })

  Card { ..bare, at: (outline.start.x, outline.start.y), pieces }
}

fn with_curve(bare: Card, setup: Setup) -> Card {
  words = setup.network.integrators.map(each => {
    unit = each.instruction
    var bits = 0
    for byte in [unit.number, unit.length, unit.dx, unit.dy[0], unit.dy[1]] {
      bits = bits * 256 + byte
    }

    u64(bits * 0x100_0000 + if unit.y < 0 { 0x80_0000 - unit.y } else { unit.y })
  })

  panel = setup.panel
  Card {
    ..bare,
    x: as_sources(panel.x),
    y: as_sources(panel.y),
    at: (panel.start.x, panel.start.y),
    sweeps: panel.sweeps,
    words,
  }
}

fn as_sources(motor: Motor) -> List<Int> {
  if motor.second is some(second) { [motor.first, second] } else { [motor.first] }
}

fn as_fault(problem: Problem) -> Fault {
  match problem {
    :no_curves => :empty_deck
    :word_before_card => :stray_word
    :not_a_word | :bad_word(_) => :wrong_word
    :miswired(:repeated(number)) => :repeated(number)
    :miswired(:missing(number)) => :missing(number)
    :piece_outside_outline => :stray_piece
    :word_in_outline | :not_a_piece => :not_a_piece
    :no_pieces => :no_pieces
    :bad_piece(_) => :wrong_size
    :bad_name(_)
      | :named_closed
      | :unknown_setting(_, _)
      | :missing_setting(_, _)
      | :repeated_setting(_, _)
      | :bad_setting(_)
      | :bad_join(_)
      | :no_single_direction => :wrong_card
  }
}

// The deck has to be read as it says, or else refused for a mistake that's really on that line.
fn is_read_rightly(text: Str) -> Bool {
  expected = plain_reader.read(text)
  curves = parse(text) catch e { return expected.faults.has((e.line, as_fault(e.problem))) }
  expected.faults.is_empty() and curves.map(each => as_card(each)) == expected.cards
}

// Its values are at their limits, or one slip away from them.
const sample = """
  # A sample
  curve a-Z_9 x=01 y=fE at=-2147483648,+2147483647 sweeps=4294967295 closed
  7E 17 81 7F 00 FFFFFF #y

  01017e80ff000001
  outline o closed at=5,-1
  arc to=0,7 around=0,-1 ccw
  line to=1000000,+7
  arc cw around=0,7 to=-999997,7
  outline p
  line to=0,1
  curve b sweeps=0 at=2147483647,-2147483648 y=7F x=83
  03 0A 02 03 82 8003FF
  02 04 00 00 00 800000
  curve c x=81+7f y=00+01 sweeps=1
  01 01 00 00 00 000000
  """

test "a deck with any one slip is read as it says, or refused at a line that's wrong" {
  expect plain_reader.read(sample).faults == [] and is_read_rightly(sample)

  var misread = List<Text>()
  for at in 0..=sample.size {
    (before, rest, later) = (sample[..at], sample[at..], sample[min(at + 1, sample.size)..])
    var damaged: List<Text> = [before, rest, "{before}{later}"]
    for slip in slips.chars { damaged += ["{before}{slip}{rest}", "{before}{slip}{later}"] }
    misread += damaged.filter(text => not is_read_rightly(text))
  }

  expect misread.first_items(3) == []
}

test "a random deck is read as it was written" (seed: u32) {
  var rng = random.new(seed)
  deck = random_inputs.any_deck(edit rng)
  expect parse(deck.text).map(each => as_card(each)) == deck.cards
}

test "a card whose name was forgotten is refused, whichever setting comes first" (seed: u32) {
  var rng = random.new(seed)
  deck = random_inputs.any_deck(edit rng)
  for each in deck.cards {
    var lines = copy deck.lines, parts = deck.lines[each.line - 1].words().list()
    _ = parts.remove(1)
    lines[each.line - 1] = parts.join(" ")
    expect complaint(lines.join("\n")).starts_with("{each.line}: ")
  }
}

test "a deck could begin with its own start, wherever that's cut off" (seed: u32) {
  var rng = random.new(seed)
  bytes = copy random_inputs.any_deck(edit rng).text.bytes
  for size in 0..=bytes.size { expect could_begin_with(bytes[..size]) }
}

test "a drawing or other text is told from a deck by its first word" {
  expect not could_begin_with(each("<svg xm", "# curve\r\n curves", "\0\0\0", "line to=1,1"))
}

test "a deck says the same whichever line ends it's saved with" (seed: u32) {
  var rng = random.new(seed)
  deck = random_inputs.any_deck(edit rng)
  for line_end in ["\n", "\r\n", "\r"] {
    expect parse(deck.lines.join(line_end)).map(each => as_card(each)) == deck.cards
  }
}

test "a damaged deck is read as it says, or refused at a line that's wrong" (seed: u32) {
  var rng = random.new(seed)
  for _ in 0..10 {
    var text = random_inputs.any_deck(edit rng).text
    for _ in 0..4 {
      text = random_inputs.damage(edit rng, text)
      expect is_read_rightly(text)
    }
  }
}

test "any text at all is read as it says, or refused at a line that's wrong" (text: Text) {
  expect is_read_rightly(text)
    and is_read_rightly("{card} {text}")
    and is_read_rightly("{card}\n{text}")
}
