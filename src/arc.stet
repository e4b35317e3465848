// Wires the machine to draw an arc. A circle takes the pen round to the direction of the arc's end,
// and then a line of a few steps makes up any difference.
import ./circle { Turn, max_radius, square, x_integrator, y_integrator }
import ./curve { Panel }
import ./equations
import ./line { Line }
import ./motor { Motor }
import ./plotter { Point }
import ./setup { Setup, is_chain }
import ./word { reversed }

// How much the distances of an arc's ends from its centre may differ.
const max_spread = 3
const spread_squared = max_spread * max_spread

pub data Arc { from: Point, to: Point, around: Point, is_clockwise: Bool }

pub type BadArc = on_centre | too_large | uneven(Arc)

pub fn BadArc.message(self) -> Text {
  match self {
    :on_centre => "an arc can't start or end on its centre"
    :too_large => "an arc must start within {max_radius.with_commas()} steps of its centre"
    :uneven(arc) => arc.uneven_message()
  }
}

fn Arc.uneven_message(self) -> Text {
  (start, end) = (@distance(@from).to_fixed(2), @distance(@to).to_fixed(2))
  message = "the arc starts {start} steps from its centre and ends {end} from it, "
    + "but those may differ by at most {max_spread}"

  if (hundredths(start) - hundredths(end)).abs() > 100 * max_spread { return message }
  "{message}, and before rounding they differ by a little more"
}

// The message has to agree with the digits that its reader sees, so this reads them back. Rounding
// a distance again could give other digits, and as floats, 64.40 less 61.40 is more than 3.
fn hundredths(printed: Str) -> Int {
  printed.replace(".", "").to_int() else panic("a distance is printed with two decimals")
}

fn Arc.distance(self, place: Point) -> F64 {
  offset = @offset(place)
  F64(offset.x).hypot(F64(offset.y))
}

// Why the arc can't be drawn, if it can't.
pub fn Arc.flaw(self) -> BadArc? {
  // These are README.md's limits, and they don't use the constants.
  spec start = squared_distance(@from, @around)
  spec end = squared_distance(@to, @around)
  claim (result is none)
    == (0 < start <= 1_000_000 * 1_000_000 and end > 0 and circle.roots_are_within(3, start, end))

  (first, last) = (square(@offset(@from)), square(@offset(@to)))
  if first == 0 or last == 0 { return :on_centre }
  if first > max_radius * max_radius { return :too_large }

  // `furthest` is (√inner + max_spread)², multiplied out and rounded down. Floating point would
  // misjudge some close cases.
  inner = Int(min(first, last))
  middle_term = (4 * spread_squared * inner).isqrt()
  furthest = inner + middle_term + spread_squared
  proof furthest_is_exact(inner, max(first, last), middle_term)
  if max(first, last) > furthest { :uneven(self) } else { none }
}

spec fn squared_distance(a: Point, b: Point) -> Int {
  (a.x - b.x) * (a.x - b.x) + (a.y - b.y) * (a.y - b.y)
}

proof fn furthest_is_exact(inner: Int, outer: Int, root: Int) {
  require 0 < inner <= outer
  require root >= 0, root * root <= 4 * spread_squared * inner < (root + 1) * (root + 1)

  claim circle.roots_are_within(max_spread, inner, outer)
    == (outer <= inner + root + spread_squared)
}

// A place as it's seen from the centre. A clockwise arc is mirrored, to make it counterclockwise.
fn Arc.offset(self, place: Point) -> Point {
  up = place.y - @around.y
  Point { x: place.x - @around.x, y: if @is_clockwise { -up } else { up } }
}

fn Arc.place(self, offset: Point) -> Point {
  Point { x: @around.x + offset.x, y: @around.y + if @is_clockwise { -offset.y } else { offset.y } }
}

pub fn Arc.wire(self) -> List<Setup> {
  require @flaw() is none

  claim is_chain(result, @from, @to)

  turn = @plan() else return [Line { from: @from, to: @to }.wire()]
  (start, stop) = (@place(turn.start), @place(turn.stop))

  var setups = List<Setup>()
  if start != @from { setups.push(Line { from: @from, to: start }.wire()) }
  setups.push(@wire_circle(turn))
  if stop != @to { setups.push(Line { from: stop, to: @to }.wire()) }
  setups
}

fn Arc.wire_circle(self, turn: Turn) -> Setup {
  proved require turn.is_sound()

  claim result.panel.start == @place(turn.start) and result.ends_at(@place(turn.stop))

  // On the paper, it's the same circle about the arc's centre, and mirrored just if that's
  // clockwise.
  claim result.panel.sweeps == turn.sweeps and every sweep: Int {
    result.x(sweep) == @around.x + turn.x(sweep)
      and result.y(sweep) == @around.y + if @is_clockwise { -turn.y(sweep) } else { turn.y(sweep) }
  }

  // Reversing the y motor's source is what mirrors it.
  prove every sweep: Int {
    equations.travel(turn.program, y_integrator + reversed, sweep)
      == -equations.travel(turn.program, y_integrator, sweep)
  } by {
    equations.reversed_travel(turn.program, y_integrator, sweep)
  }

  x = Motor { first: x_integrator }
  y = Motor { first: if @is_clockwise { y_integrator + reversed } else { y_integrator } }
  Setup.new(Panel { x, y, start: @place(turn.start), sweeps: turn.sweeps }, turn.program)
}

// Returns none for a sliver, where a single step would pass the end.
//
// The last line needs a card, so the circle has to stop at a place that `at` can hold. If it
// doesn't, this tries smaller ones, since any place between the centre and `to` will do.
fn Arc.plan(self) -> Turn? {
  claim if result is some(turn) { turn.is_sound() }

  (from, to) = (@offset(@from), @offset(@to))
  var start = from
  loop {
    turn = circle.turn(start, to)
    if turn.stop == start and circle.cross(start, to) > 0 { return none }

    stop = @place(turn.stop)
    if i32.of(stop.x) is not none and i32.of(stop.y) is not none { return turn }

    start = step_inward(start, from)
    if circle.reaches(from, start, to) { return none }
  }
}

// One step towards the centre, as close to the direction of `from` as it can be without falling
// behind it.
fn step_inward(pen: Point, from: Point) -> Point {
  [Point { x: pen.x - pen.x.sign(), y: pen.y }, Point { x: pen.x, y: pen.y - pen.y.sign() }]
      .filter(next => next != pen and circle.cross(from, next) >= 0)
      .min_by(next => circle.cross(from, next))
    else panic("one of the two steps doesn't fall behind")
}
