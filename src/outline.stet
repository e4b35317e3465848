// An outline is lines and arcs, end to end. They're given by their dimensions, and the program
// wires the integrators that draw them.
import ./arc { Arc, BadArc }
import ./curve
import ./line { max_travel }
import ./plotter { Point, Stroke }
import ./setup { Setup, is_chain, junction }

pub type Piece = line(from: Point, to: Point) | arc(Arc)

pub type BadPiece = empty_line | long_line | bad_arc(BadArc)

pub fn BadPiece.message(self) -> Text {
  match self {
    :empty_line => "a line can't end where it starts"
    :long_line => "a line can go at most {max_travel.with_commas()} steps in x and in y"
    :bad_arc(reason) => reason.message()
  }
}

spec fn Piece.from(self) -> Point {
  match self {
    :line(from, _) => from
    :arc(arc) => arc.from
  }
}

fn Piece.to(self) -> Point {
  match self {
    :line(_, to) => to
    :arc(arc) => arc.to
  }
}

// The curves that draw a piece, in order.
pub fn Piece.wire(self) -> List<Setup> {
  claim is_chain(result, @from(), @to())

  match self {
    :line(from, to) => [line.wire(from, to)]
    :arc(arc) => arc.wire()
  }
}

// Runs the piece's curves on the machine, and carries the stroke on with their steps.
fn Piece.draw(self, edit stroke: Stroke) {
  proved require stroke.ends_at(@from())

  claim stroke.start == old stroke.start and stroke.ends_at(@to())
  claim curve.run never failed

  setups = @wire()
  for done, setup in setups {
    invariant stroke.ends_at(junction(setups, done, @to()))

    plot = curve.run(setup.panel, setup.network) catch _ { panic("a piece never overflows") }
    stroke.steps.extend(plot.stroke.steps)
  }
}

pub type Outline { pub readonly start: Point, pub readonly pieces: List<Piece> = [] }
  claim every i, piece in @pieces {
    piece.from() == if i == 0 { @start } else { @pieces[i - 1].to() }
  }

pub fn Outline.new(start: Point) -> Outline { Outline { start } }

// Where the next piece starts.
fn Outline.end(self) -> Point { @pieces.last()?.to() else @start }

pub fn Outline.add_line(edit self, to: Point) fails BadPiece {
  spec pen = (old self).end()
  claim succeeds
    == (to != pen and (to.x - pen.x).abs() <= 1_000_000 and (to.y - pen.y).abs() <= 1_000_000)
  claim if succeeds { @end() == to }

  from = @end()
  if from == to { fail :empty_line }
  if line.step_count(from, to) > max_travel { fail :long_line }
  @pieces.push(:line(from, to))
}

pub fn Outline.add_arc(edit self, to: Point, around: Point, is_clockwise: Bool) fails BadPiece {
  claim succeeds == (Arc { from: (old self).end(), to, around, is_clockwise }.flaw() is none)
  claim if succeeds { @end() == to }

  arc = Arc { from: @end(), to, around, is_clockwise }
  if arc.flaw() is some(reason) { fail :bad_arc(reason) }
  @pieces.push(:arc(arc))
}

pub fn Outline.draw(self) -> Stroke {
  claim @is_spanned_by(result)
  claim curve.run never failed

  var stroke = Stroke { start: @start }
  for done, piece in @pieces {
    invariant stroke.ends_at(if done == 0 { @start } else { @pieces[done - 1].to() })

    piece.draw(edit stroke)
  }

  stroke
}

pub spec fn Outline.is_spanned_by(self, stroke: Stroke) -> Bool {
  stroke.start == @start and stroke.ends_at(@end())
}
