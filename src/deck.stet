// Reads a deck, which is the text that holds a drawing. Each curve is a card with its panel
// settings, and then its instruction words:
//
//   curve rim x=01 y=02 at=800,0 sweeps=6434 closed   # a comment
//   01 0A 7F 82 00 000000
//   02 0A 7F 01 00 000320
//
// Each outline is a card, and then its pieces:
//
//   outline dome at=-400,0 closed
//   line to=400,0
//   arc to=-400,0 around=0,0 ccw
must only panic explicitly

import ./curve { Panel }
import ./figure { Figure, Heading }
import ./motor { Motor }
import ./network { Network, WiringFault }
import ./outline { BadPiece, Outline }
import ./plotter { Point }
import ./setup { Setup }
import ./word { BadWord, Instruction, Source }

const word_digits = 16
const name_characters = ascii_set_where(c => c is 'a'..='z' | 'A'..='Z' | '0'..='9' | '-' | '_')

pub data Mistake { line: Int, problem: Problem }

pub type Problem =
  | no_curves
  | word_before_card
  | not_a_word
  | bad_word(BadWord)
  | miswired(WiringFault)
  | piece_outside_outline
  | word_in_outline
  | not_a_piece
  | no_pieces
  | no_single_direction
  | bad_piece(BadPiece)
  | bad_name(Keyword)
  | named_closed
  | unknown_setting(Keyword, Text)
  | missing_setting(Keyword, Setting)
  | repeated_setting(Keyword, Setting)
  | bad_setting(Setting)
  | bad_join(Setting)

// What begins a card or a piece, and what messages call it.
pub table Keyword | any_one: Str        | this_one: Str {
  curve           | "a card"            | "the card"
  outline         | "an outline's card" | "the card"
  line            | "a line"            | "the line"
  arc             | "an arc"            | "the arc"
}

pub table Setting | usage: Str {
  x               | "x=SOURCE, with two hexadecimal digits"
  y               | "y=SOURCE, with two hexadecimal digits"
  at              | "at=X,Y, with whole numbers that fit in 32 bits"
  sweeps          | "sweeps=COUNT, with a count from 0 to 4294967295"
  closed          | "closed, with no value"
  to              | "to=X,Y, with whole numbers that fit in 32 bits"
  around          | "around=X,Y, with whole numbers that fit in 32 bits"
  cw              | "cw, with no value"
  ccw             | "ccw, with no value"
}

type Need = required | optional | unknown

table need(keyword: Keyword, setting: Setting) -> Need {
  :curve             | :x or :y or :sweeps => :required
  :curve or :outline | :at or :closed      => :optional
  :line or :arc      | :to                 => :required
  :arc               | :around             => :required
  :arc               | :cw or :ccw         => :optional
  _                  | _                   => :unknown
}

pub fn Problem.message(self) -> Text {
  match self {
    :no_curves => "the deck has no curves"
    :word_before_card => "an instruction word must come after a curve's card"
    :not_a_word => "expected a curve's card, or a word of {word_digits} hexadecimal digits"
    :bad_word(reason) => reason.message
    :miswired(:repeated(number)) => "this curve already has an integrator {word.label(number)}"
    :miswired(:missing(number)) => "this curve has no integrator {word.label(number)}"
    :piece_outside_outline => "a line or an arc must be in an outline"
    :word_in_outline => "an instruction word can't be in an outline"
    :not_a_piece => "expected a line, an arc or the next card"
    :no_pieces => "the outline has no lines or arcs"
    :no_single_direction => "the arc needs cw or ccw, and not both"
    :bad_piece(reason) => reason.message()
    :bad_name(keyword) => "expected the {keyword.name}'s name, made of letters, digits, - and _"
    :named_closed => "the card needs a name, and it can't be \"closed\""
    :unknown_setting(keyword, name) => "{keyword.any_one} has no setting \"{name}\""
    :missing_setting(keyword, setting) => "{keyword.this_one} needs {setting.usage}"
    :repeated_setting(keyword, setting) => "{keyword.this_one} sets {setting.name} twice"
    :bad_setting(setting) => "expected {setting.usage}"
    :bad_join(setting) => "{setting.name} takes one source, or two that are joined by +"
  }
}

// A line that has more than a comment, split at its spaces.
data Line { number: Int, parts: List<Str> }

fn Line.keyword(self) -> Keyword? { Keyword.from_name(try @parts.first()) }
fn Line.is_card(self) -> Bool { @keyword() is some(:curve | :outline) }
fn Line.is_piece(self) -> Bool { @keyword() is some(:line | :arc) }
fn Line.mistake(self, take problem: Problem) -> Mistake { Mistake { line: @number, problem } }

// Bytes that aren't UTF-8 become U+FFFD, which only a comment may hold. Every line end becomes LF,
// since `lines` doesn't split at a bare CR, and a comment would hide the lines after one.
fn as_text(bytes: [u8]) -> Text { bytes.utf8_lossy().replace("\r\n", "\n").replace("\r", "\n") }

fn split_lines(text: Str) -> List<Line> {
  var lines = List<Line>()
  for at, line in text.lines() {
    parts = line.cut('#').0.words().list()
    if not parts.is_empty() { lines.push(Line { number: at + 1, parts }) }
  }

  lines
}

// Returns false only if no deck begins with these bytes, which may stop in the middle of a word.
pub fn could_begin_with(start: [u8]) -> Bool {
  text = as_text(start.trim_partial_char())
  first_word = split_lines(text).first()?.parts.first() else return true
  [Keyword.curve, Keyword.outline].any(card => card.name.starts_with(first_word))
}

// This takes a file's bytes as they are, so that the deck that's drawn and the one that -o spares
// can't be read in two ways.
pub fn parse(bytes: [u8]) -> List<Figure> fails Mistake {
  claim if succeeds {
    result.size > 0 and every each in result {
      if each.shape is :curve(setup) { setup.network.is_fresh() }
    }
  }

  text = as_text(bytes)
  lines = split_lines(text)
  first = lines.first() else fail Mistake { line: 1, problem: :no_curves }
  if not first.is_card() {
    _ = parse_instruction(first)  // If it isn't a word either, that's the better complaint.
    fail first.mistake(:word_before_card)
  }

  var figures = List<Figure>(), rest = lines[..]
  while rest.first() is some(card) {
    end = 1 + (rest[1..].find_where(line => line.is_card()) else rest.size - 1)
    if card.keyword() is some(:curve) {
      figures.push(parse_curve(card, rest[1..end]))
    } else {
      figures.push(parse_outline(card, rest[1..end]))
    }

    rest = rest[end..]
  }

  figures
}

fn parse_curve(card: Line, words: [Line]) -> Figure fails Mistake {
  (heading, given) = parse_card(:curve, card) catch problem { fail card.mistake(problem) }
  panel = Panel { x: given.x, y: given.y, start: given.at, sweeps: given.sweeps }

  instructions = words.map(line => parse_instruction(line))
  wired = Network.new(instructions) catch e { fail words[e.at].mistake(:miswired(e.fault)) }
  for source in [panel.x, panel.y].flat_map(motor => motor.sources()) {
    if network.missing_emitter(instructions, source) is some(number) {
      fail card.mistake(:miswired(:missing(number)))
    }
  }

  Figure { heading, shape: :curve(Setup { panel, network: wired }) }
}

fn parse_outline(card: Line, pieces: [Line]) -> Figure fails Mistake {
  (heading, given) = parse_card(:outline, card) catch problem { fail card.mistake(problem) }
  if pieces.is_empty() { fail card.mistake(:no_pieces) }

  var outline = Outline.new(given.at)
  for line in pieces {
    add_piece(edit outline, line) catch e {
      fail line.mistake(match e {
        Problem(problem) => problem
        BadPiece(reason) => :bad_piece(reason)
      })
    }
  }

  Figure { heading, shape: :outline(outline) }
}

fn add_piece(edit outline: Outline, line: Line) {
  keyword = line.keyword() else {
    fail if parse_bits(line) is none { Problem.not_a_piece } else { Problem.word_in_outline }
  }

  given = parse_settings(keyword, line.parts[1..])
  if keyword is :line { return outline.add_line(given.to) }
  if given.has(:cw) == given.has(:ccw) { fail Problem.no_single_direction }
  outline.add_arc(given.to, given.around, given.has(:cw))
}

fn parse_card(keyword: Keyword, card: Line) -> (Heading, Settings) fails Problem {
  name = card.parts.get(1) else fail :bad_name(keyword)
  if not name.bytes.all(c => name_characters.has(c)) { fail :bad_name(keyword) }
  if name == Setting.closed.name { fail :named_closed }

  given = parse_settings(keyword, card.parts[2..])
  (Heading { name, line: card.number, is_closed: given.has(:closed) }, given)
}

const origin = Point { x: 0, y: 0 }
const idle = Motor { first: word.no_source }

// The settings of a card or a piece. `seen` has those that were given.
data Settings {
  seen: List<Setting> = [],
  x: Motor = idle,
  y: Motor = idle,
  sweeps: u32 = 0,
  at: Point = origin,
  to: Point = origin,
  around: Point = origin,
}

fn Settings.has(self, setting: Setting) -> Bool { @seen.has(setting) }

fn parse_settings(keyword: Keyword, parts: [Str]) -> Settings fails Problem {
  var given = Settings {}
  for part in parts {
    (name, text) = part.cut('=')
    setting = Setting.from_name(name) else fail :unknown_setting(keyword, name)
    if need(keyword, setting) is :unknown { fail :unknown_setting(keyword, name) }
    if given.has(setting) { fail :repeated_setting(keyword, setting) }
    given.seen.push(setting)

    match (setting, text) {
      (:x, some(value)) => given.x = parse_motor(setting, value)
      (:y, some(value)) => given.y = parse_motor(setting, value)
      (:sweeps, some(value)) => given.sweeps = parse_count(value) else fail :bad_setting(setting)
      (:at, some(value)) => given.at = parse_point(value) else fail :bad_setting(setting)
      (:to, some(value)) => given.to = parse_point(value) else fail :bad_setting(setting)
      (:around, some(value)) => given.around = parse_point(value) else fail :bad_setting(setting)
      (:closed | :cw | :ccw, none) => {}
      else => fail :bad_setting(setting)
    }
  }

  for setting in Setting.all {
    if need(keyword, setting) is :required and not given.has(setting) {
      fail :missing_setting(keyword, setting)
    }
  }

  given
}

fn parse_motor(setting: Setting, text: Str) -> Motor fails Problem {
  parts = text.split('+').list()
  if parts.size > 2 or (parts.size == 2 and parts.has("")) { fail :bad_join(setting) }

  sources = parts.map(part => parse_source(part) else fail Problem.bad_setting(setting))
  Motor { first: sources[0], second: sources.get(1) }
}

fn parse_source(text: Str) -> Source? {
  if text.size == 2 { u8.of(try text.parse_digits(16)) } else { none }
}

fn parse_count(text: Str) -> u32? { u32.of(try text.parse_digits(10)) }

fn parse_point(text: Str) -> Point? {
  (x, some(y)) = text.cut(',') else return none
  Point { x: try i32.of(try x.to_int()), y: try i32.of(try y.to_int()) }
}

fn parse_instruction(line: Line) -> Instruction fails Mistake {
  bits = parse_bits(line)
    else fail line.mistake(if line.is_piece() { :piece_outside_outline } else { :not_a_word })

  word.decode(bits) catch reason { fail line.mistake(:bad_word(reason)) }
}

// Spaces may come anywhere among a word's digits.
fn parse_bits(line: Line) -> u64? {
  digits = line.parts.join("")
  if digits.size != word_digits { return none }

  var bits = u64(0)
  for digit in digits.bytes { bits = (bits <<% 4) | u64(try digit.to_digit(16)) }
  bits
}
