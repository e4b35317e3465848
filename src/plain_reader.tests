// A slow and plain reader of decks, written from README.md and NOTES.md, for the real one to be
// compared with. It shares no code with the program, and it finds every mistake, not just one.

// A line has no centre.
pub data Piece { to: (Int, Int), around: (Int, Int)? = none, is_clockwise: Bool = false }

// A curve as its deck spells it, or an outline if it has pieces. `words` are in ascending order.
pub data Card {
  name: Text,
  line: Int,
  x: List<Int> = [],
  y: List<Int> = [],
  at: (Int, Int) = (0, 0),
  sweeps: Int = 0,
  is_closed: Bool = false,
  words: List<u64> = [],
  pieces: List<Piece> = [],
}

pub type Fault =
  | empty_deck
  | stray_word
  | wrong_word
  | wrong_card
  | repeated(Int)
  | missing(Int)
  | stray_piece
  | not_a_piece
  | no_pieces
  | wrong_size

// Each fault comes with its line. The cards only count if there are no faults.
pub data Reading { cards: List<Card> = [], faults: List<(Int, Fault)> = [] }

pub fn read(text: Str) -> Reading {
  var reading = Reading {}, groups = List<List<(Int, List<Text>)>>()
  for index, line in lines_of(text.trim_prefix("\u{feff}")) {
    parts = parts_of(line)
    if parts.is_empty() { continue }
    if parts[0] is "curve" | "outline" { groups.push([]) }
    if groups.is_empty() {
      reading.faults.push(
        (index + 1, if word_of(parts) is none { why_no_word(parts) } else { :stray_word })
      )
    } else {
      groups[groups.size - 1].push((index + 1, parts))
    }
  }

  if groups.is_empty() and reading.faults.is_empty() { reading.faults.push((1, :empty_deck)) }
  for group in groups {
    if group[0].1[0] == "curve" { reading.add_curve(group) } else { reading.add_outline(group) }
  }

  reading
}

fn why_no_word(parts: [Text]) -> Fault {
  if parts[0] is "line" | "arc" { :stray_piece } else { :wrong_word }
}

fn Reading.add_outline(edit self, lines: [(Int, List<Text>)]) {
  (card_line, card_parts) = lines[0]
  card = card_of(card_line, card_parts)
  if lines.size == 1 { @faults.push((card_line, :no_pieces)) }

  // After a line that can't be read, there's no telling where the pen is.
  var pen = card?.at, pieces = List<Piece>()
  for (line, parts) in lines[1..] {
    piece = piece_of(parts) else {
      @faults.push((line, if parts[0] is "line" | "arc" { :wrong_card } else { :not_a_piece }))
      pen = none
      continue
    }

    if pen is some(from) and not is_possible(from, piece) { @faults.push((line, :wrong_size)) }
    pen = piece.to
    pieces.push(piece)
  }

  if card is some(good) {
    @cards.push(Card { ..good, pieces })
  } else {
    @faults.push((card_line, :wrong_card))
  }
}

fn piece_of(parts: [Text]) -> Piece? {
  match (parts[0][..], parts[1..].sorted()[..]) {
    ("line", [to]) => Piece { to: try place_of(try to.strip_prefix("to=")) }
    ("arc", [around, way, to]) if way is "cw" | "ccw" => Piece {
      to: try place_of(try to.strip_prefix("to=")),
      around: try place_of(try around.strip_prefix("around=")),
      is_clockwise: way == "cw",
    }
    else => none
  }
}

// Floating point will do for the tests' random decks. arc.tests has the closest cases.
fn is_possible(from: (Int, Int), piece: Piece) -> Bool {
  (x, y) = piece.around
    else return piece.to != from
      and (piece.to.0 - from.0).abs() <= 1_000_000
      and (piece.to.1 - from.1).abs() <= 1_000_000

  start = F64(from.0 - x).hypot(F64(from.1 - y))
  end = F64(piece.to.0 - x).hypot(F64(piece.to.1 - y))
  0.0 < start <= 1e6 and end > 0.0 and (start - end).abs() <= 3.0
}

fn Reading.add_curve(edit self, lines: [(Int, List<Text>)]) {
  var words = List<(Int, u64)>()
  for (line, parts) in lines[1..] {
    if word_of(parts) is some(word) {
      words.push((line, word))
    } else {
      @faults.push((line, why_no_word(parts)))
    }
  }

  numbers = words.map(((_, word)) => Int(word.be_bytes()[0]))
  var sources = List<(Int, Int)>()
  for i, (line, word) in words {
    if numbers[..i].has(numbers[i]) { @faults.push((line, :repeated(numbers[i]))) }
    for position in 2..=4 { sources.push((line, Int(word.be_bytes()[position]))) }
  }

  (card_line, card_parts) = lines[0]
  if card_of(card_line, card_parts) is some(card) {
    for source in card.x + card.y { sources.push((card_line, source)) }
    @cards.push(Card { ..card, words: words.map(((_, word)) => word).sorted() })
  } else {
    @faults.push((card_line, :wrong_card))
  }

  // A word that can't be read may be the very one that's listened to, so nothing is missing yet.
  if words.size < lines.size - 1 { return }
  for (line, source) in sources {
    number = source % 0x80
    if 0x01 <= number <= 0x7e and not numbers.has(number) { @faults.push((line, :missing(number))) }
  }
}

fn lines_of(text: Str) -> List<Text> {
  var lines: List<Text> = [""], previous = Char(' ')
  for c in text.chars {
    if c is not '\r' | '\n' {
      lines[lines.size - 1].push_char(c)
    } else if not (previous == '\r' and c == '\n') {
      lines.push("")
    }

    previous = c
  }

  lines
}

fn parts_of(line: Str) -> List<Text> {
  var parts: List<Text> = [""]
  for c in line.chars {
    if c == '#' { break }
    if c is ' ' | '\t' | '\u{c}' { parts.push("") } else { parts[parts.size - 1].push_char(c) }
  }

  parts.filter(part => part != "")
}

// Returns none unless the text is digits alone, and they spell no more than `limit`.
fn number_of(text: Str, radix: Int, limit: Int) -> Int? {
  if text == "" { return none }
  var number = 0
  for c in text.lower_ascii().bytes {
    number = number * radix + (try "0123456789abcdef".bytes[..radix].find(c))
    if number > limit { return none }
  }

  number
}

fn word_of(parts: [Text]) -> u64? {
  digits = parts.join("")
  if digits.size != 16 or not digits.is_ascii() { return none }
  number = try number_of(digits[..2], 16, 0x7e)
  length = try number_of(digits[2..4], 16, 0x17)
  sources = try number_of(digits[4..10], 16, 0xff_ffff)
  y = try number_of(digits[10..], 16, 0xff_ffff)
  if number == 0 or length == 0 or y % 0x80_0000 >= 2.pow(length) { return none }

  // A negative zero is zero.
  u64(
    ((number * 0x100 + length) * 0x100_0000 + sources) * 0x100_0000
      + if y == 0x80_0000 { 0 } else { y }
  )
}

fn card_of(line: Int, parts: [Text]) -> Card? {
  name = try parts.get(1)
  if name == "closed" { return none }
  if not name.lower_ascii().bytes.all(c => "abcdefghijklmnopqrstuvwxyz0123456789-_".bytes.has(c)) {
    return none
  }

  var card = Card { name, line }, given = Set<Text>()
  for part in parts[2..] {
    pieces = part.split('=').list()
    if given.has(pieces[0]) { return none }
    given.add(pieces[0])
    match pieces[..] {
      ["x", value] => card.x = try sources_of(value)
      ["y", value] => card.y = try sources_of(value)
      ["at", value] => card.at = try place_of(value)
      ["sweeps", value] => card.sweeps = try number_of(value, 10, 4_294_967_295)
      ["closed"] => card.is_closed = true
      else => return none
    }
  }

  if parts[0] == "outline" {
    return if given.all(setting => setting is "at" | "closed") { card } else { none }
  }

  if given.has("x") and given.has("y") and given.has("sweeps") { card } else { none }
}

fn sources_of(text: Str) -> List<Int>? {
  if text.size == 2 { return [try number_of(text, 16, 0xff)] }
  if text.size != 5 or text[2] != '+' { return none }
  [try number_of(text[..2], 16, 0xff), try number_of(text[3..], 16, 0xff)]
}

fn place_of(text: Str) -> (Int, Int)? {
  [x, y] = text.split(',').list() else return none
  (try coordinate_of(x), try coordinate_of(y))
}

fn coordinate_of(text: Str) -> Int? {
  if text.strip_prefix("-") is some(digits) { return -(try number_of(digits, 10, 2_147_483_648)) }
  number_of(text.trim_prefix("+"), 10, 2_147_483_647)
}
