import random
import ./random_inputs
import ./ruler

test "a line has some length, and goes up to a million steps each way from where the last ended" {
  var outline = Outline.new(Point { x: 5, y: -5 })
  expect outline.add_line(Point { x: 5, y: -5 }) fails :bad_line(:empty)
  expect outline.add_line(Point { x: 1_000_006, y: 0 }) fails :bad_line(:too_long)
  expect outline.add_line(Point { x: 0, y: -1_000_006 }) fails :bad_line(:too_long)
  expect outline.add_line(Point { x: 1_000_005, y: -1_000_005 }) succeeds
  expect outline.add_line(Point { x: 1_000_005, y: -1_000_005 }) fails :bad_line(:empty)
  expect outline.add_line(Point { x: 2_000_005, y: -5 }) succeeds
  expect outline.pieces.size == 2
}

test "each piece carries the stroke on truly, however many came before" (seed: u32) {
  var rng = random.new(seed), pen = Point { x: 70, y: -9 }, outline = Outline.new(pen)
  for _ in 0..10 {
    earlier = outline.draw().steps
    arc = random_inputs.any_arc(edit rng, pen, 30)
    is_line = arc.to != pen and rng.below(2) == 0
    if is_line {
      outline.add_line(arc.to)
    } else {
      outline.add_arc(arc.to, arc.around, arc.is_clockwise)
    }

    whole = outline.draw()
    expect whole.start == outline.start and whole.steps[..earlier.size] == earlier
    added = Stroke { start: pen, steps: whole.steps[earlier.size..] }
    fault = if is_line { ruler.line_fault(added, pen, arc.to) } else { ruler.arc_fault(added, arc) }
    expect fault == none
    pen = arc.to
  }
}
