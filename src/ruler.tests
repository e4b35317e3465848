// Measures a pen's path against the true line or arc, as README.md words it. It uses floating point
// and trigonometry, and shares no code with the wiring.
import math { tau }
import ./arc { Arc }
import ./plotter { Point, Stroke }

fn points(stroke: Stroke) -> List<Point> {
  var visited = List<Point>()
  stroke.each_point(pen => visited.push(pen))
  visited
}

// Where the pen was lifted.
pub fn end_of(stroke: Stroke) -> Point {
  miss = stroke.miss()
  Point { x: stroke.start.x + miss.x, y: stroke.start.y + miss.y }
}

data Vector { x: F64, y: F64 }

fn vector(from: Point, to: Point) -> Vector {
  Vector { x: F64(to.x - from.x), y: F64(to.y - from.y) }
}

// How far it is from the nearest place on the straight line from `a` to `b`.
fn Vector.distance(self, a: Vector, b: Vector) -> F64 {
  (across, up) = (b.x - a.x, b.y - a.y)
  along = ((@x - a.x) * across + (@y - a.y) * up) / (across * across + up * up)
  part = if a == b { 0.0 } else { along.clamp(0.0, 1.0) }
  (a.x + part * across - @x).hypot(a.y + part * up - @y)
}

// Says what's wrong with a stroke as the line between two places, if anything is.
pub fn line_fault(stroke: Stroke, from: Point, to: Point) -> Text? {
  path = points(stroke)
  if path.first() != from or path.last() != to { return "it has the wrong ends" }

  whole = vector(from, to)
  for pen in path {
    if vector(from, pen).distance(vector(from, from), whole) > 1.0 { return "it strays to {pen}" }
  }

  is_regular = whole.x == 0.0 or whole.y == 0.0 or whole.x.abs() == whole.y.abs()
  if is_regular and stroke.steps.any(step => step != stroke.steps[0]) {
    "its steps differ"
  } else {
    none
  }
}

fn Vector.length(self) -> F64 { @x.hypot(@y) }

fn Vector.with_length(self, length: F64) -> Vector {
  Vector { x: @x * length / @length(), y: @y * length / @length() }
}

// The angle from `a` to `b`, the short way round. It's positive if that's the way that the arc
// goes.
fn angle(arc: Arc, a: Vector, b: Vector) -> F64 {
  counterclockwise = (a.x * b.y - a.y * b.x).atan2(a.x * b.x + a.y * b.y)
  if arc.is_clockwise { -counterclockwise } else { counterclockwise }
}

// Says what's wrong with a stroke as this arc, if anything is.
pub fn arc_fault(stroke: Stroke, arc: Arc) -> Text? {
  path = points(stroke)
  if path.first() != arc.from or path.last() != arc.to { return "it has the wrong ends" }

  (start, end) = (vector(arc.around, arc.from), vector(arc.around, arc.to))
  (inner, outer) = (min(start.length(), end.length()), max(start.length(), end.length()))
  short_way = angle(arc, start, end)
  whole = if short_way > 0.0 { short_way } else { short_way + tau }

  var turned = 0.0, furthest = 0.0, before = start
  for pen in path {
    if pen == arc.around { return "it touches the centre" }
    here = vector(arc.around, pen)
    turned += angle(arc, before, here)
    furthest = max(furthest, turned)
    before = here

    // A step towards the centre or away from it can't always be dead in line with it.
    if (furthest - turned) * here.length() >= 1.0 { return "it turns back at {pen}" }

    edge = if turned < 0.0 { start } else { end }
    off = if 0.0 <= turned <= whole {
      max(inner - here.length(), here.length() - outer)
    } else {
      here.distance(edge.with_length(inner), edge.with_length(outer))
    }

    if off > 2.0 { return "it strays to {pen}" }
  }

  if (turned - whole).abs() > 1e-6 { "it turns by {turned}, not {whole}" } else { none }
}
