// Reads a deck, which is the text that holds a drawing. Each curve is a card with its panel
// settings, and then its instruction words:
//
//   curve rim x=01 y=02 at=800,0 sweeps=6434 closed   # a comment
//   01 0A 7F 82 00 000000
//   02 0A 7F 01 00 000320
must only panic explicitly

import ./curve { Panel }
import ./network { Network, WiringFault }
import ./plotter { Point }
import ./word { BadWord, Instruction, Source }

const word_digits = 16
const name_characters = ascii_set_where(c => c is 'a'..='z' | 'A'..='Z' | '0'..='9' | '-' | '_')

// `line` is where its card is. A closed curve is one that's meant to end where it began.
pub data Curve { name: Text, line: Int, is_closed: Bool, panel: Panel, network: Network }

pub data Mistake { line: Int, problem: Problem }

pub type Problem =
  | no_curves
  | word_before_card
  | not_a_word
  | bad_word(BadWord)
  | miswired(WiringFault)
  | bad_name
  | unknown_setting(Text)
  | missing_setting(Setting)
  | repeated_setting(Setting)
  | bad_setting(Setting)

pub table Setting | usage: Str {
  x               | "x=SOURCE, with two hexadecimal digits"
  y               | "y=SOURCE, with two hexadecimal digits"
  at              | "at=X,Y, with whole numbers that fit in 32 bits"
  sweeps          | "sweeps=COUNT, with a count from 0 to 4294967295"
  closed          | "closed, with no value"
}

pub fn Problem.message(self) -> Text {
  match self {
    :no_curves => "the deck has no curves"
    :word_before_card => "an instruction word must come after a curve's card"
    :not_a_word => "expected a curve's card, or a word of {word_digits} hexadecimal digits"
    :bad_word(reason) => reason.message
    :miswired(:repeated(number)) => "this curve already has an integrator {word.label(number)}"
    :miswired(:missing(number)) => "this curve has no integrator {word.label(number)}"
    :bad_name => "expected the curve's name, made of letters, digits, - and _"
    :unknown_setting(name) => "a card has no setting \"{name}\""
    :missing_setting(setting) => "the card needs {setting.usage}"
    :repeated_setting(setting) => "the card sets {setting.name} twice"
    :bad_setting(setting) => "expected {setting.usage}"
  }
}

// Writes a curve's card and its words, as `parse` would read them back.
pub fn Curve.spell(self) -> Text {
  Panel { x, y, start, sweeps } = @panel
  var text = "curve {@name} x={word.label(x)} y={word.label(y)} at={start.x},{start.y}"
  text.add(" sweeps={sweeps}{if @is_closed { " closed" } else { "" }}\n")
  for integrator in @network.integrators { text.add("{word.spell(integrator.instruction)}\n") }
  text
}

// A line that has more than a comment, split at its spaces.
data Line { number: Int, parts: List<Str> }

fn Line.is_card(self) -> Bool { @parts.first() is some("curve") }
fn Line.mistake(self, take problem: Problem) -> Mistake { Mistake { line: @number, problem } }

pub fn parse(text: Str) -> List<Curve> fails Mistake {
  claim if succeeds {
    result.size > 0 and every each in result { each.network.is_fresh() }
  }

  // `lines` doesn't split at a bare CR, so a comment would hide the lines after one.
  with_line_feeds = text.replace("\r\n", "\n").replace("\r", "\n")
  var lines = List<Line>()
  for at, line in with_line_feeds.lines() {
    parts = line.cut('#').0.words().list()
    if not parts.is_empty() { lines.push(Line { number: at + 1, parts }) }
  }

  first = lines.first() else fail Mistake { line: 1, problem: :no_curves }
  if not first.is_card() {
    _ = parse_instruction(first)  // If it isn't a word either, that's the better complaint.
    fail first.mistake(:word_before_card)
  }

  var curves = List<Curve>(), rest = lines[..]
  while rest.first() is some(card) {
    end = 1 + (rest[1..].find_where(line => line.is_card()) else rest.size - 1)
    curves.push(parse_curve(card, rest[1..end]))
    rest = rest[end..]
  }

  curves
}

fn parse_curve(card: Line, words: [Line]) -> Curve fails Mistake {
  name = card.parts.get(1) else fail card.mistake(:bad_name)
  if not name.bytes.all(c => name_characters.has(c)) { fail card.mistake(:bad_name) }
  (panel, is_closed) = parse_settings(card.parts[2..]) catch problem { fail card.mistake(problem) }

  instructions = words.map(line => parse_instruction(line))
  wired = Network.new(instructions) catch e { fail words[e.at].mistake(:miswired(e.fault)) }
  for source in [panel.x, panel.y] {
    if network.missing_emitter(instructions, source) is some(number) {
      fail card.mistake(:miswired(:missing(number)))
    }
  }

  Curve { name, line: card.number, is_closed, panel, network: wired }
}

// Returns the panel, and whether the curve is closed.
fn parse_settings(parts: [Str]) -> (Panel, Bool) fails Problem {
  var panel = Panel { x: 0, y: 0, start: Point { x: 0, y: 0 }, sweeps: 0 }, seen = List<Setting>()
  for part in parts {
    (name, given) = part.cut('=')
    setting = Setting.from_name(name) else fail :unknown_setting(name)
    if seen.has(setting) { fail :repeated_setting(setting) }
    seen.push(setting)

    match (setting, given) {
      (:x, some(value)) => panel.x = parse_source(value) else fail :bad_setting(setting)
      (:y, some(value)) => panel.y = parse_source(value) else fail :bad_setting(setting)
      (:at, some(value)) => panel.start = parse_point(value) else fail :bad_setting(setting)
      (:sweeps, some(value)) => panel.sweeps = parse_count(value) else fail :bad_setting(setting)
      (:closed, none) => {}
      else => fail :bad_setting(setting)
    }
  }

  for setting in [Setting.x, :y, :sweeps] {
    if not seen.has(setting) { fail :missing_setting(setting) }
  }

  (panel, seen.has(:closed))
}

fn parse_source(text: Str) -> Source? {
  if text.size == 2 { u8.of(try text.parse_digits(16)) } else { none }
}

fn parse_count(text: Str) -> u32? { u32.of(try text.parse_digits(10)) }

fn parse_point(text: Str) -> Point? {
  (x, some(y)) = text.cut(',') else return none
  Point { x: try i32.of(try x.to_int()), y: try i32.of(try y.to_int()) }
}

// Spaces may come anywhere among a word's digits.
fn parse_instruction(line: Line) -> Instruction fails Mistake {
  digits = line.parts.join("")
  if digits.size != word_digits { fail line.mistake(:not_a_word) }

  var bits = u64(0)
  for digit in digits.bytes {
    bits = (bits <<% 4) | u64(digit.to_digit(16) else fail line.mistake(:not_a_word))
  }

  word.decode(bits) catch reason { fail line.mistake(:bad_word(reason)) }
}
