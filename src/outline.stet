// An outline is lines and arcs, end to end. They're given by their dimensions, and the program
// wires the integrators that draw them.
import ./arc { Arc, BadArc }
import ./curve { Setup }
import ./line { max_travel }
import ./plotter { Point, Stroke }

pub type Piece = line(from: Point, to: Point) | arc(Arc)

pub type BadPiece = empty_line | long_line | bad_arc(BadArc)

pub fn BadPiece.message(self) -> Text {
  match self {
    :empty_line => "a line can't end where it starts"
    :long_line => "a line can go at most {max_travel.with_commas()} steps in x and in y"
    :bad_arc(reason) => reason.message()
  }
}

fn Piece.to(self) -> Point {
  match self {
    :line(_, to) => to
    :arc(arc) => arc.to
  }
}

// The curves that draw a piece, in order.
pub fn Piece.wire(self) -> List<Setup> {
  match self {
    :line(from, to) => [line.wire(from, to)]
    :arc(arc) => arc.wire()
  }
}

pub type Outline { pub readonly start: Point, pub readonly pieces: List<Piece> = [] }

pub fn Outline.new(start: Point) -> Outline { Outline { start } }

// Where the next piece starts.
fn Outline.end(self) -> Point { @pieces.last()?.to() else @start }

pub fn Outline.add_line(edit self, to: Point) fails BadPiece {
  from = @end()
  if from == to { fail :empty_line }
  if line.step_count(from, to) > max_travel { fail :long_line }
  @pieces.push(:line(from, to))
}

pub fn Outline.add_arc(edit self, to: Point, around: Point, is_clockwise: Bool) fails BadPiece {
  arc = Arc { from: @end(), to, around, is_clockwise }
  if arc.flaw() is some(reason) { fail :bad_arc(reason) }
  @pieces.push(:arc(arc))
}

// Runs each piece's curves on the machine, without lifting the pen between them.
pub fn Outline.draw(self) -> Stroke {
  claim if succeeds { curve.run never failed }

  var stroke = Stroke { start: @start }
  for piece in @pieces {
    for setup in piece.wire() {
      plot = curve.run(setup.panel, setup.network) catch _ { panic("a piece never overflows") }
      stroke.steps.extend(plot.stroke.steps)
    }
  }

  stroke
}
