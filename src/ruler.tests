// Measures a pen's path against the true line or arc, as README.md words it. It uses floating point
// and trigonometry, and shares no code with the wiring.
import ./plotter { Point, Stroke }

fn points(stroke: Stroke) -> List<Point> {
  var visited = List<Point>()
  stroke.each_point(pen => visited.push(pen))
  visited
}

data Vector { x: F64, y: F64 }

fn vector(from: Point, to: Point) -> Vector {
  Vector { x: F64(to.x - from.x), y: F64(to.y - from.y) }
}

// How far it is from the nearest place on the straight line from `a` to `b`.
fn Vector.distance(self, a: Vector, b: Vector) -> F64 {
  (across, up) = (b.x - a.x, b.y - a.y)
  along = ((@x - a.x) * across + (@y - a.y) * up) / (across * across + up * up)
  part = if a == b { 0.0 } else { along.clamp(0.0, 1.0) }
  (a.x + part * across - @x).hypot(a.y + part * up - @y)
}

// Says what's wrong with a stroke as the line between two places, if anything is.
pub fn line_fault(stroke: Stroke, from: Point, to: Point) -> Text? {
  path = points(stroke)
  if path.first() != from or path.last() != to { return "it has the wrong ends" }

  whole = vector(from, to)
  for pen in path {
    if vector(from, pen).distance(vector(from, from), whole) > 1.0 { return "it strays to {pen}" }
  }

  is_regular = whole.x == 0.0 or whole.y == 0.0 or whole.x.abs() == whole.y.abs()
  if is_regular and stroke.steps.any(step => step != stroke.steps[0]) {
    "its steps differ"
  } else {
    none
  }
}
