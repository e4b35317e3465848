// Shrinks a drawing to fit a terminal. Each braille character is two dots wide and four high, which
// makes the dots about square.
import ./plotter { Stroke }

const max_columns = 78
const max_rows = 36
const blank_braille = 0x2800

// The bit of a braille character for each of its dots, by row and then column.
const dot_bits: [[u8; 2]; 4] = [[0x01, 0x08], [0x02, 0x10], [0x04, 0x20], [0x40, 0x80]]

pub fn render(strokes: [Stroke]) -> Text {
  ink = plotter.bounds(strokes)
  width = ink.high.x - ink.low.x + 1
  height = ink.high.y - ink.low.y + 1
  steps_per_dot = max(width.ceil_div(2 * max_columns), height.ceil_div(4 * max_rows))

  var cells = [[u8(0); max_columns]; max_rows]
  for stroke in strokes {
    stroke.each_point(pen => {
      x = (pen.x - ink.low.x) / steps_per_dot
      y = (ink.high.y - pen.y) / steps_per_dot
      cells[y / 4][x / 2] |= dot_bits[y % 4][x % 2]
    })
  }

  var text = ""
  for row in cells[..height.ceil_div(4 * steps_per_dot)] {
    last_inked = row.find_last_where(dots => dots != 0) else -1
    for dots in row[..last_inked + 1] { text.push_char(character(dots)) }
    text.push('\n')
  }

  text
}

fn character(dots: u8) -> Char {
  if dots == 0 { return ' ' }
  Char.of(blank_braille + u32(dots)) else panic("every braille pattern is a character")
}
