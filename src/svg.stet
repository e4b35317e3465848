// Writes a drawing as SVG, at full size, with every pen step in it. One unit is one step, which is
// a tenth of a millimetre. SVG's y grows downward, so every y is negated.
import ./plotter { Point, Step, Stroke }

const margin = 50
const pen_width = 3
const moves_per_line = 16

// Viewers that use libxml2 refuse an attribute of more than 10 MB. A move is at most 24 bytes.
const moves_per_path = 1 << 16

// They also refuse 10 MB of paths in a row, unless there's a gap that's wider than one of their
// reads, which are 4,000 bytes.
const bytes_between_gaps = 1 << 20
const gap_width = 4096

// Passes the file to `add` a piece at a time, since it can be several times the strokes' size.
pub fn write<E>(strokes: [Stroke], add: fn([u8]) fails E) {
  ink = plotter.bounds(strokes)
  width = ink.high.x - ink.low.x + 2 * margin
  height = ink.high.y - ink.low.y + 2 * margin
  left = ink.low.x - margin
  top = -ink.high.y - margin
  add("""
    <svg xmlns="http://www.w3.org/2000/svg" width="{millimetres(width)}" height="{millimetres(height)}" viewBox="{left} {top} {width} {height}">
    <rect x="{left}" y="{top}" width="{width}" height="{height}" fill="white"/>
    <g fill="none" stroke="black" stroke-width="{pen_width}" stroke-linecap="round" stroke-linejoin="round">

    """)

  var since_gap = 0
  for stroke in strokes {
    each_path(stroke, path => {
      if since_gap >= bytes_between_gaps {
        add("{" ".repeat(gap_width)}\n")
        since_gap = 0
      }

      add(path)
      since_gap += path.size
    })
  }

  add("</g>\n</svg>\n")
}

fn millimetres(steps: Int) -> Text { "{steps / 10}.{steps % 10}mm" }

// Each run of equal steps is one move, and a long stroke goes on in further paths. A path's first
// move is always 0,0, so that a pen which never moved still leaves its dot.
fn each_path<E>(stroke: Stroke, visit: fn([u8]) fails E) {
  var pen = stroke.start, rest = stroke.steps[..]
  loop {
    var path = copy "<path d=\"M{pen.x},{-pen.y} l0,0".bytes
    for moves in 0..moves_per_path {
      step = rest.first() else break
      count = rest.find_where(later => later != step) else rest.size
      rest = rest[count..]
      pen = Point { x: pen.x + count * step.x, y: pen.y + count * step.y }

      path.push(if moves % moves_per_line == 0 { '\n' } else { ' ' })
      path.extend_number(count * step.x, 10)
      path.push(',')
      path.extend_number(-count * step.y, 10)
    }

    path.extend("\"/>\n")
    visit(path)
    if rest.is_empty() { return }
  }
}
