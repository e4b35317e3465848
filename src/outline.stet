// An outline is lines and arcs, end to end. They're given by their dimensions, and the program
// wires the integrators that draw them.
import ./arc { Arc, BadArc }
import ./curve
import ./line { BadLine, Line }
import ./plotter { Point, Stroke }
import ./setup { Setup, is_chain, junction }

pub type Piece = line(Line) | arc(Arc)

pub type BadPiece = bad_line(BadLine) | bad_arc(BadArc)

pub fn BadPiece.message(self) -> Text {
  match self {
    :bad_line(reason) => reason.message()
    :bad_arc(reason) => reason.message()
  }
}

spec fn Piece.from(self) -> Point {
  match self {
    :line(line) => line.from
    :arc(arc) => arc.from
  }
}

fn Piece.to(self) -> Point {
  match self {
    :line(line) => line.to
    :arc(arc) => arc.to
  }
}

// The curves that draw a piece, in order.
pub fn Piece.wire(self) -> List<Setup> {
  claim is_chain(result, @from(), @to())

  match self {
    :line(line) => [line.wire()]
    :arc(arc) => arc.wire()
  }
}

// Runs the piece's curves on the machine, and carries the stroke on with their steps.
fn Piece.draw(self, edit stroke: Stroke) {
  proved require stroke.ends_at(@from())

  claim stroke.start == old stroke.start and stroke.ends_at(@to())
  claim curve.run never failed

  setups = @wire()
  for done, setup in setups {
    invariant stroke.ends_at(junction(setups, done, @to()))

    plot = curve.run(setup.panel, setup.network) catch _ { panic("a piece never overflows") }
    stroke.steps.extend(plot.stroke.steps)
  }
}

pub type Outline { pub readonly start: Point, pub readonly pieces: List<Piece> = [] }
  claim every i, piece in @pieces {
    piece.from() == if i == 0 { @start } else { @pieces[i - 1].to() }
  }

pub fn Outline.new(start: Point) -> Outline { Outline { start } }

// Where the next piece starts.
fn Outline.end(self) -> Point { @pieces.last()?.to() else @start }

pub fn Outline.add_line(edit self, to: Point) fails BadPiece {
  claim succeeds == (Line { from: (old self).end(), to }.flaw() is none)
  claim if succeeds { @end() == to }

  line = Line { from: @end(), to }
  if line.flaw() is some(reason) { fail :bad_line(reason) }
  @pieces.push(:line(line))
}

pub fn Outline.add_arc(edit self, to: Point, around: Point, is_clockwise: Bool) fails BadPiece {
  claim succeeds == (Arc { from: (old self).end(), to, around, is_clockwise }.flaw() is none)
  claim if succeeds { @end() == to }

  arc = Arc { from: @end(), to, around, is_clockwise }
  if arc.flaw() is some(reason) { fail :bad_arc(reason) }
  @pieces.push(:arc(arc))
}

pub fn Outline.draw(self) -> Stroke {
  claim @is_spanned_by(result)
  claim curve.run never failed

  var stroke = Stroke { start: @start }
  for done, piece in @pieces {
    // The pen is exactly where the last piece ended, so errors never add up.
    invariant stroke.ends_at(if done == 0 { @start } else { @pieces[done - 1].to() })

    piece.draw(edit stroke)
  }

  stroke
}

pub spec fn Outline.is_spanned_by(self, stroke: Stroke) -> Bool {
  stroke.start == @start and stroke.ends_at(@end())
}
