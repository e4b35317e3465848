// Writes a drawing as SVG, at full size, with every pen step in it. One unit is one step, which is
// a tenth of a millimetre. SVG's y grows downward, so every y is negated.
import ./plotter { Step, Stroke }

const margin = 50
const pen_width = 3
const moves_per_line = 16
const buffer_size = 1 << 16

// Passes the file to `add` a piece at a time, since it can be several times the strokes' size.
pub fn write<E>(strokes: [Stroke], add: fn([u8]) fails E) {
  ink = plotter.bounds(strokes)
  width = ink.high.x - ink.low.x + 2 * margin
  height = ink.high.y - ink.low.y + 2 * margin
  left = ink.low.x - margin
  top = -ink.high.y - margin
  add("""
    <svg xmlns="http://www.w3.org/2000/svg" width="{millimetres(width)}" height="{millimetres(height)}" viewBox="{left} {top} {width} {height}">
    <rect x="{left}" y="{top}" width="{width}" height="{height}" fill="white"/>
    <g fill="none" stroke="black" stroke-width="{pen_width}" stroke-linecap="round" stroke-linejoin="round">

    """)
  for stroke in strokes { write_path(stroke, add) }
  add("</g>\n</svg>\n")
}

fn millimetres(steps: Int) -> Text { "{steps / 10}.{steps % 10}mm" }

// Each run of equal steps is one move. The first move is always 0,0, so that a pen which never
// moved still leaves its dot.
fn write_path<E>(stroke: Stroke, add: fn([u8]) fails E) {
  var buffer = copy "<path d=\"M{stroke.start.x},{-stroke.start.y} l0,0".bytes
  var rest = stroke.steps[..], moves = 0
  while rest.first() is some(step) {
    count = rest.find_where(later => later != step) else rest.size
    rest = rest[count..]

    buffer.push(if moves % moves_per_line == 0 { '\n' } else { ' ' })
    buffer.extend_number(count * step.x, 10)
    buffer.push(',')
    buffer.extend_number(-count * step.y, 10)
    moves += 1
    if buffer.size >= buffer_size {
      add(buffer)
      buffer.clear()
    }
  }

  buffer.extend("\"/>\n")
  add(buffer)
}
