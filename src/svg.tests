import random
import ./drawn
import ./plotter { Point }

fn written(strokes: [Stroke]) -> Text {
  var file = List<u8>()
  write(strokes, piece => file.extend(piece))
  file.into_text() else panic("SVG is text")
}

// Reads the only path of a file back into its start and its single steps.
fn traced(file: Str) -> Stroke {
  (_, some(after)) = file.cut_text("<path d=\"M") else panic("there's no path")
  pairs = after.cut('"').0.replace("l", "").words().map(pair => {
    (x, some(y)) = pair.cut(',') else panic("not a pair")
    Point { x: x.to_int() else panic("bad x"), y: -(y.to_int() else panic("bad y")) }
  })

  var steps = List<Step>()
  for move in pairs[1..] {
    count = max(move.x.abs(), move.y.abs())
    for _ in 0..count {
      steps.push(Step { x: i8(move.x / count), y: i8(move.y / count) })
    }
  }

  Stroke { start: pairs[0], steps }
}

test "a stroke and a dot, worked by hand" {
  up = Step { x: 0, y: 1 }
  hook = Stroke { start: Point { x: 10, y: 20 }, steps: [up, up, up, Step { x: -1, y: -1 }] }
  expect written([hook, Stroke { start: Point { x: 14, y: -2 } }]) == """
    <svg xmlns="http://www.w3.org/2000/svg" width="10.5mm" height="12.5mm" viewBox="-41 -73 105 125">
    <rect x="-41" y="-73" width="105" height="125" fill="white"/>
    <g fill="none" stroke="black" stroke-width="3" stroke-linecap="round" stroke-linejoin="round">
    <path d="M10,-20 l0,0
    0,-3 -1,1"/>
    <path d="M14,2 l0,0"/>
    </g>
    </svg>

    """
}

test "every step can be read back from the file" (x: i32, y: i32, steps: List<Step>) {
  var stroke = Stroke { start: Point { x, y } }
  for step in steps { stroke.add(step) }
  expect traced(written([stroke])) == stroke
}

test "a path that's longer than the buffer loses nothing" {
  steps = List.filled_by(buffer_size, i => Step { x: 1, y: i8(i % 3 - 1) })
  stroke = Stroke { start: Point { x: 0, y: 0 }, steps }
  expect traced(written([stroke])) == stroke
}

test "several strokes are all read back, in order, on a sheet that holds them" (seed: u32) {
  var rng = random.new(seed)
  strokes = drawn.any_strokes(edit rng)
  file = written(strokes)
  expect file.split_text("<path").list()[1..].map(path => traced("<path{path}")) == strokes

  ink = plotter.bounds(strokes)
  size = "{ink.high.x - ink.low.x + 100} {ink.high.y - ink.low.y + 100}"
  expect file.contains("viewBox=\"{ink.low.x - 50} {-ink.high.y - 50} {size}\"")
}
