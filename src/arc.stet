// Wires the machine to draw an arc. A circle takes the pen round to the direction of the arc's end,
// and then a line of a few steps makes up any difference.
import ./circle { max_radius, x_motor, y_motor }
import ./curve { Panel, Setup }
import ./line
import ./plotter { Point }
import ./word { Source, reversed }

// How much the distances of an arc's ends from its centre may differ.
const max_spread = 3

pub data Arc { from: Point, to: Point, around: Point, is_clockwise: Bool }

pub type BadArc = on_centre | too_large | uneven(Arc)

pub fn BadArc.message(self) -> Text {
  match self {
    :on_centre => "an arc can't start or end on its centre"
    :too_large => "an arc must start within {max_radius.with_commas()} steps of its centre"
    :uneven(arc) => "the arc starts {arc.distance(arc.from).to_fixed(2)} steps from its centre and "
      + "ends {arc.distance(arc.to).to_fixed(2)} from it, but those may differ by at most {max_spread}"
  }
}

fn Arc.distance(self, place: Point) -> F64 {
  offset = @offset(place)
  F64(offset.x).hypot(F64(offset.y))
}

// Why the arc can't be drawn, if it can't.
pub fn Arc.flaw(self) -> BadArc? {
  (first, last) = (square(@offset(@from)), square(@offset(@to)))
  if first == 0 or last == 0 { return :on_centre }
  if first > max_radius * max_radius { return :too_large }

  // This is (√inner + max_spread)², rounded down. Floating point would misjudge some close cases.
  inner = Int(min(first, last))
  furthest = inner + (4 * max_spread * max_spread * inner).isqrt() + max_spread * max_spread
  if max(first, last) > furthest { :uneven(self) } else { none }
}

fn square(offset: Point) -> i128 { i128(offset.x) * offset.x + i128(offset.y) * offset.y }

// A place as it's seen from the centre. A clockwise arc is mirrored, to make it counterclockwise.
fn Arc.offset(self, place: Point) -> Point {
  up = place.y - @around.y
  Point { x: place.x - @around.x, y: if @is_clockwise { -up } else { up } }
}

fn Arc.place(self, offset: Point) -> Point {
  Point { x: @around.x + offset.x, y: @around.y + if @is_clockwise { -offset.y } else { offset.y } }
}

pub fn Arc.wire(self) -> List<Setup> {
  require @flaw() is none

  turn = circle.turn(@offset(@from), @offset(@to))
  y: Source = if @is_clockwise { y_motor + reversed } else { y_motor }
  panel = Panel { x: x_motor, y, start: @from, sweeps: turn.sweeps }
  stop = @place(turn.stop)

  var setups = List<Setup>()
  setups.push(Setup.new(panel, turn.program))
  if stop != @to { setups.push(line.wire(stop, @to)) }
  setups
}
