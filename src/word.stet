// Decodes the machine's instruction words. Each has 64 bits, and describes one integrator:
//
//   NN LL XX AA BB YYYYYY   in hexadecimal
//
//   NN      the integrator's number
//   LL      the length of its registers, in bits
//   XX      the source of dx, whose pulses add Y to the remainder
//   AA, BB  the two sources of dy, whose pulses adjust Y
//   YYYYYY  Y's starting value, as a sign bit and 23 bits of magnitude
must not panic

pub const max_length = 23
const negative_y = 0x80_0000

// A source is a byte that names a pulse stream. Its low seven bits are `no_source`, `clock` or an
// integrator's number, and with `reversed` added, each pulse arrives with the opposite sign.
pub type Source = u8
pub const no_source: Source = 0x00
pub const clock: Source = 0x7f
pub const reversed: Source = 0x80

pub type Number = u8 where no_source < it < clock
pub type Length = u8 where 1 <= it <= max_length

pub data Instruction { number: Number, length: Length, dx: Source, dy: [Source; 2], y: Int }
  where -capacity(length) < y < capacity(length)

pub table BadWord | message: Str {
  bad_number      | "an integrator's number must be from 01 to 7E"
  bad_length      | "a register's length must be from 01 to 17, which is 23 bits"
  y_too_large     | "the starting value doesn't fit in a register of that length"
}

// What one pulse is worth to registers of this length. Y's magnitude has to stay below it.
pub fn capacity(length: Length) -> Int {
  claim 2 <= result <= 1 << max_length and result % 2 == 0

  1 << length
}

pub fn decode(word: u64) -> Instruction fails BadWord {
  claim succeeds
    == (1 <= field(word, 56, 8) <= 126
      and 1 <= field(word, 48, 8) <= 23
      and field(word, 0, 23) < 1 << field(word, 48, 8))
  claim if succeeds {
    result.number == field(word, 56, 8)
      and result.length == field(word, 48, 8)
      and result.dx == field(word, 40, 8)
      and result.dy[0] == field(word, 32, 8)
      and result.dy[1] == field(word, 24, 8)
      and result.y == (1 - 2 * field(word, 23, 1)) * field(word, 0, 23)
  }

  number = Number.of(u8.wrap(word >> 56)) else fail :bad_number
  length = Length.of(u8.wrap(word >> 48)) else fail :bad_length
  magnitude = Int(word & (negative_y - 1))
  if magnitude >= capacity(length) { fail :y_too_large }

  Instruction {
    number,
    length,
    dx: u8.wrap(word >> 40),
    dy: [u8.wrap(word >> 32), u8.wrap(word >> 24)],
    y: if (word & negative_y) == 0 { magnitude } else { -magnitude },
  }
}

// Writes a word as a deck has it, with a space between its fields.
pub fn spell(instruction: Instruction) -> Text {
  Instruction { number, length, dx, dy, y } = instruction
  y_field = if y < 0 { negative_y - y } else { y }
  "{label(number)} {label(length)} {label(dx)} {label(dy[0])} {label(dy[1])} "
    + y_field.hex(6).upper_ascii()
}

// The number that `width` bits of a word spell, counting up from bit `lowest`.
spec fn field(word: u64, lowest: Int, width: Int) -> Int {
  Int(word) / (1 << lowest) % (1 << width)
}

pub fn is_reversed(source: Source) -> Bool { source >= reversed }

// Returns `no_source`, `clock` or an integrator's number, whether or not the source is reversed.
pub fn without_sign(source: Source) -> Source { source & ~reversed }

// Returns the integrator whose pulses a source carries, or none for the clock and for no source.
pub fn emitter(source: Source) -> Number? { Number.of(without_sign(source)) }

// Numbers and sources are always shown as the deck spells them, in hexadecimal.
pub fn label(byte: u8) -> Text { Int(byte).hex(2).upper_ascii() }
