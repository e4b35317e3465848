// Makes up words, arcs, decks and strokes at random, for tests to share.
import math { tau }
import random
import ./arc { Arc }
import ./plain_reader { Card, Piece }
import ./plotter { Point, Step, Stroke }

fn any_source(edit rng: random.Rng, numbers: [Int]) -> u8 {
  stream = match rng.below(5) {
    0 => 0x00
    1 => 0x7f
    else => numbers[rng.below(numbers.size)]
  }

  u8(stream + 0x80 * rng.below(2))
}

// The one or two sources of a motor.
pub fn any_motor(edit rng: random.Rng, numbers: [Int]) -> List<Int> {
  List.filled_by(1 + rng.below(2), _ => Int(any_source(edit rng, numbers)))
}

// Most registers are short, so that they pulse often and some runs overflow.
pub fn any_word(edit rng: random.Rng, number: Int, numbers: [Int]) -> u64 {
  length = if rng.below(8) == 0 { 1 + rng.below(23) } else { 5 + rng.below(5) }
  var bits = u64(number * 256 + length)
  for _ in 0..3 { bits = bits * 256 + any_source(edit rng, numbers) }
  bits * 0x100_0000 + u64(0x80_0000 * rng.below(2) + rng.below(1 << length))
}

// An arc that starts at `from`. Many are full turns or slivers, or close to those.
pub fn any_arc(edit rng: random.Rng, from: Point, reach: Int) -> Arc {
  loop {
    (x, y) = (rng.between(-reach, reach), rng.between(-reach, reach))
    around = Point { x: from.x - x, y: from.y - y }
    radius = F64(x).hypot(F64(y))
    bearing = F64(y).atan2(F64(x)) + if rng.below(3) == 0 { 0.0 } else { tau * rng.float() }
    distance = radius + 6.0 * rng.float() - 3.0
    [right, up] = [bearing.cos(), bearing.sin()].filter_map(
      part => (part * distance).round().to_int()
    ) else continue
    to = Point { x: around.x + right, y: around.y + up }
    if from != around and to != around and (F64(right).hypot(F64(up)) - radius).abs() <= 3.0 {
      return Arc { from, to, around, is_clockwise: rng.below(2) == 0 }
    }
  }
}

// A deck's text, its lines without their ends, and the cards that it was written from.
pub data Deck { text: Text, lines: List<Text>, cards: List<Card> }

// A deck with no mistakes, which is spelled in any of the ways that are allowed.
pub fn any_deck(edit rng: random.Rng) -> Deck {
  var lines = List<Text>(), cards = List<Card>()
  for _ in 0..1 + rng.below(5) {
    while rng.below(3) == 0 {
      lines.push(one_of(edit rng, ["", " \t", "# curve é", "#0101000000000000"]))
    }

    var card = any_card(edit rng, lines.size + 1)
    if rng.below(3) == 0 { card = as_any_outline(edit rng, card) }
    lines.push(spell_card(edit rng, card))
    for piece in card.pieces { lines.push(spell_piece(edit rng, piece)) }
    for word in rng.sample(card.words, card.words.size) {
      if rng.below(5) == 0 { lines.push("") }
      lines.push(spell_word(edit rng, word))
    }

    cards.push(card)
  }

  var text = one_of(edit rng, ["", "", "\u{feff}"])
  for line in lines {
    // An empty line's LF would join the CR before it.
    if line == "" and text.ends_with("\r") { text.add(" ") }
    text.add(line + one_of(edit rng, ["\n", "\r\n", "\r", " \n", "# x=00 closed\n", "#\r"]))
  }

  if rng.below(2) == 0 { _ = text.pop() }
  Deck { text, lines, cards }
}

fn any_card(edit rng: random.Rng, line: Int) -> Card {
  numbers = rng.sample([0x01, 0x02, 0x03, 0x0a, 0x40, 0x7e], rng.below(5))
  streams = numbers + [0x7f]
  words = numbers.map(number => {
    word = any_word(edit rng, number, streams)

    // A Card has no negative zero.
    if word % 0x100_0000 == 0x80_0000 { word - 0x80_0000 } else { word }
  })

  Card {
    name: one_of(edit rng, ["a", "Rim-2_b", "curve", "Closed", "closed-1", "x", "cw", "01"]),
    line,
    x: any_motor(edit rng, streams),
    y: any_motor(edit rng, streams),
    at: if rng.below(3) == 0 { (0, 0) } else { (rng.between(-99, 99), rng.between(-99, 99)) },
    sweeps: rng.below(if rng.below(4) == 0 { 3 } else { 100 }),
    is_closed: rng.below(2) == 0,
    words: words.sorted(),
  }
}

// An outline with the card's name and place.
fn as_any_outline(edit rng: random.Rng, card: Card) -> Card {
  var pieces = List<Piece>(), pen = Point { x: card.at.0, y: card.at.1 }
  for _ in 0..1 + rng.below(4) {
    arc = any_arc(edit rng, pen, 8)
    to = (arc.to.x, arc.to.y)
    around = (arc.around.x, arc.around.y)
    is_line = arc.to != pen and rng.below(2) == 0
    pieces.push(
      if is_line { Piece { to } } else { Piece { to, around, is_clockwise: arc.is_clockwise } }
    )
    pen = arc.to
  }

  Card { name: card.name, line: card.line, at: card.at, is_closed: card.is_closed, pieces }
}

fn spell_piece(edit rng: random.Rng, piece: Piece) -> Text {
  to = "to={piece.to.0},{piece.to.1}"
  (x, y) = piece.around else return spell_settings(edit rng, "line", [to])
  way = if piece.is_clockwise { "cw" } else { "ccw" }
  spell_settings(edit rng, "arc", [to, "around={x},{y}", way])
}

fn spell_card(edit rng: random.Rng, card: Card) -> Text {
  var settings = List<Text>()
  if card.at != (0, 0) or rng.below(2) == 0 { settings.push("at={card.at.0},{card.at.1}") }
  if card.is_closed { settings.push("closed") }
  if not card.pieces.is_empty() {
    return spell_settings(edit rng, "outline {card.name}", settings)
  }

  settings.push("x={spell_motor(edit rng, card.x)}")
  settings.push("y={spell_motor(edit rng, card.y)}")
  settings.push("sweeps={card.sweeps.zero_pad(rng.below(4))}")
  spell_settings(edit rng, "curve {card.name}", settings)
}

fn spell_motor(edit rng: random.Rng, sources: [Int]) -> Text {
  sources.map(source => any_case(edit rng, source.hex(2))).join("+")
}

fn spell_settings(edit rng: random.Rng, start: Str, take settings: List<Text>) -> Text {
  rng.shuffle(edit settings)

  var text = "{one_of(edit rng, ["", " "])}{start}"
  for setting in settings {
    text.add(one_of(edit rng, [" ", " ", "\t", "   "]) + setting)
  }

  text
}

fn spell_word(edit rng: random.Rng, word: u64) -> Text {
  var text = ""
  for digit in any_case(edit rng, Int(word).hex(16)).chars {
    text.add("{one_of(edit rng, ["", "", "", " ", "\t"])}{digit}")
  }

  text
}

fn any_case(edit rng: random.Rng, digits: Str) -> Text {
  if rng.below(2) == 0 { digits.upper_ascii() } else { digits.lower_ascii() }
}

fn one_of(edit rng: random.Rng, choices: [Str]) -> Text { choices[rng.below(choices.size)] }

// What a slip of the hand might type.
pub const slips = "0123789AaEFfGx=,+-_#. \t\r\n\u{c}\0é\u{a0}\u{feff}"

// Drops, repeats, moves or mistypes one of a deck's lines, or one of their parts or characters.
pub fn damage(edit rng: random.Rng, text: Str) -> Text {
  separator = one_of(edit rng, ["\n", " ", ""])
  var pieces: List<Text> = if separator == "" {
    text.char_list().map(c => "{c}")
  } else {
    text.split_text(separator).map(piece => "{piece}")
  }

  if pieces.is_empty() { return text }

  piece = pieces.remove(rng.below(pieces.size))
  typed = slips.char_list()
  replacements: List<Text> = match rng.below(4) {
    0 => []
    1 => [piece, piece]
    2 => [piece]
    else => ["{piece}{typed[rng.below(typed.size)]}"]
  }

  for each in replacements { pieces.insert(rng.below(pieces.size + 1), each) }
  pieces.join(separator)
}

// A few strokes of straight runs, which are sometimes too large to sketch at full size.
pub fn any_strokes(edit rng: random.Rng) -> List<Stroke> {
  reach = [4, 40, 400][rng.below(3)]
  List.filled_by(1 + rng.below(3), _ => {
    var stroke = Stroke {
      start: Point { x: rng.between(-reach, reach), y: rng.between(-reach, reach) },
    }

    for _ in 0..rng.below(8) {
      step = Step { x: i8(rng.between(-1, 1)), y: i8(rng.between(-1, 1)) }
      for _ in 0..rng.below(30) { stroke.add(step) }
    }

    stroke
  })
}
