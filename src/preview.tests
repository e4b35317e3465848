import ./plotter { Point, Step }

fn line(x: Int, y: Int, step: Step, count: Size) -> Stroke {
  Stroke { start: Point { x, y }, steps: List.filled(count, step) }
}

test "a small drawing has a dot for each step, with y upward" {
  expect render([line(-3, 9, Step { x: 1, y: 1 }, 7)]) == "  ⡠⠊\n⡠⠊\n"
  expect render([line(0, 0, Step { x: 1, y: 1 }, 0)]) == "⠁\n"
}

test "a drawing that just fits isn't shrunk, and one step more halves it" {
  expect render([line(0, 0, Step { x: 1, y: 0 }, 155)]) == "{"⠉".repeat(78)}\n"
  expect render([line(0, 0, Step { x: 1, y: 0 }, 156)]) == "{"⠉".repeat(39)}⠁\n"
  expect render([line(0, 0, Step { x: 0, y: 1 }, 143)]) == "⡇\n".repeat(36)
  expect render([line(0, 0, Step { x: 0, y: 1 }, 144)]) == "{"⡇\n".repeat(18)}⠁\n"
}

test "any drawing fits the terminal" (first: (i32, i32), second: (i32, i32), steps: List<Step>) {
  strokes = [first, second].map(((x, y)) => Stroke { start: Point { x, y }, steps })
  text = render(strokes)
  expect text.lines().size <= max_rows and text.lines().all(row => row.char_count() <= max_columns)
}
