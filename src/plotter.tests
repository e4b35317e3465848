import random
import ./random_inputs

// Every place that the pen visits, each worked out afresh from where it went down.
fn places(strokes: [Stroke]) -> List<Point> {
  strokes.flat_map(stroke => List.filled_by(stroke.steps.size + 1, done => Point {
    x: stroke.start.x + stroke.steps[..done].sum(step => Int(step.x)),
    y: stroke.start.y + stroke.steps[..done].sum(step => Int(step.y)),
  }))
}

test "the pen visits every place in order, and the bounds just hold them all" (seed: u32) {
  var rng = random.new(seed), visited = List<Point>()
  strokes = random_inputs.any_strokes(edit rng)
  for stroke in strokes { stroke.each_point(pen => visited.push(pen)) }
  expect visited == places(strokes)

  ink = bounds(strokes)
  (xs, ys) = (visited.map(pen => pen.x), visited.map(pen => pen.y))
  expect xs.min() == ink.low.x and xs.max() == ink.high.x
  expect ys.min() == ink.low.y and ys.max() == ink.high.y
}
