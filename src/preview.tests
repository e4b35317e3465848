import random
import ./plotter { Point, Step }
import ./random_inputs

fn line(x: Int, y: Int, step: Step, count: Size) -> Stroke {
  Stroke { start: Point { x, y }, steps: List.filled(count, step) }
}

test "a small drawing has a dot for each step, with y upward" {
  expect render([line(-3, 9, Step { x: 1, y: 1 }, 7)]) == "  ⡠⠊\n⡠⠊\n"
  expect render([line(0, 0, Step { x: 1, y: 1 }, 0)]) == "⠁\n"
}

test "a drawing that just fits isn't shrunk, and one step more halves it" {
  expect render([line(0, 0, Step { x: 1, y: 0 }, 155)]) == "{"⠉".repeat(78)}\n"
  expect render([line(0, 0, Step { x: 1, y: 0 }, 156)]) == "{"⠉".repeat(39)}⠁\n"
  expect render([line(0, 0, Step { x: 0, y: 1 }, 143)]) == "⡇\n".repeat(36)
  expect render([line(0, 0, Step { x: 0, y: 1 }, 144)]) == "{"⡇\n".repeat(18)}⠁\n"
}

test "any drawing fits the terminal" (first: (i32, i32), second: (i32, i32), steps: List<Step>) {
  strokes = [first, second].map(((x, y)) => Stroke { start: Point { x, y }, steps })
  text = render(strokes)
  expect text.lines().size <= max_rows and text.lines().all(row => row.char_count() <= max_columns)
}

// Reads a sketch's dots back, as (column, row). Unicode numbers a character's dots in this order.
fn dots_of(sketch: Str) -> Set<(Int, Int)> {
  offsets = [(0, 0), (0, 1), (0, 2), (1, 0), (1, 1), (1, 2), (0, 3), (1, 3)]
  var dots = Set<(Int, Int)>()
  for row, text in sketch.lines() {
    for column, c in text.char_list() {
      pattern = if c == ' ' { 0 } else { Int(c) - 0x2800 }
      for bit, (x, y) in offsets {
        if pattern / 2.pow(bit) % 2 == 1 { dots.add((2 * column + x, 4 * row + y)) }
      }
    }
  }

  dots
}

test "a sketch has a dot wherever the pen went and nowhere else, as large as will fit" (seed: u32) {
  var rng = random.new(seed), expected = Set<(Int, Int)>(), scale = 1
  strokes = random_inputs.any_strokes(edit rng)
  ink = plotter.bounds(strokes)
  while (ink.high.x - ink.low.x) / scale >= 156 or (ink.high.y - ink.low.y) / scale >= 144 {
    scale += 1
  }

  for stroke in strokes {
    stroke.each_point(pen => {
      _ = expected.add(((pen.x - ink.low.x) / scale, (ink.high.y - pen.y) / scale))
    })
  }

  expect dots_of(render(strokes)) == expected
}
