import random
import ./random_inputs
import ./ruler

fn written(strokes: [Stroke]) -> Text {
  var file = List<u8>()
  write(strokes, piece => file.extend(piece))
  file.into_text() else panic("SVG is text")
}

// Reads the only path of a file back into its start and its single steps.
fn traced(file: Str) -> Stroke {
  (_, some(after)) = file.cut_text("<path d=\"M") else panic("there's no path")
  pairs = after.cut('"').0.replace("l", "").words().map(pair => {
    (x, some(y)) = pair.cut(',') else panic("not a pair")
    Point { x: x.to_int() else panic("bad x"), y: -(y.to_int() else panic("bad y")) }
  })

  var steps = List<Step>()
  for move in pairs[1..] {
    count = max(move.x.abs(), move.y.abs())
    for _ in 0..count {
      steps.push(Step { x: i8(move.x / count), y: i8(move.y / count) })
    }
  }

  Stroke { start: pairs[0], steps }
}

test "a stroke and a dot, worked by hand" {
  up = Step { x: 0, y: 1 }
  hook = Stroke { start: Point { x: 10, y: 20 }, steps: [up, up, up, Step { x: -1, y: -1 }] }
  expect written([hook, Stroke { start: Point { x: 14, y: -2 } }]) == """
    <svg xmlns="http://www.w3.org/2000/svg" width="10.5mm" height="12.5mm" viewBox="-41 -73 105 125">
    <rect x="-41" y="-73" width="105" height="125" fill="white"/>
    <g fill="none" stroke="black" stroke-width="3" stroke-linecap="round" stroke-linejoin="round">
    <path d="M10,-20 l0,0
    0,-3 -1,1"/>
    <path d="M14,2 l0,0"/>
    </g>
    </svg>

    """
}

test "every step can be read back from the file" (x: i32, y: i32, steps: List<Step>) {
  var stroke = Stroke { start: Point { x, y } }
  for step in steps { stroke.add(step) }
  expect traced(written([stroke])) == stroke
}

test "a full path loses nothing, and one move more begins another" {
  extra = each(0, 1)
  steps = List.filled_by(moves_per_path + extra, i => Step { x: 1, y: i8(i % 3 - 1) })
  stroke = Stroke { start: Point { x: 0, y: 0 }, steps }
  file = written([stroke])
  expect file.count("<path") == 1 + extra and joined(file) == stroke
}

// Reads a file back as one stroke, each of whose paths has to begin where the last one ended.
fn joined(file: Str) -> Stroke {
  paths = file.split_text("<path").list()[1..].map(path => traced("<path{path}"))
  var whole = Stroke { start: paths[0].start }
  for path in paths {
    expect path.start == ruler.end_of(whole)
    whole.steps.extend(path.steps)
  }

  whole
}

// libxml2 refuses an attribute of more than 10,000,000 bytes. A fifth of that keeps this quick.
test "a stroke of any length is all there, in elements that a viewer will take" {
  var rng = random.new(each(1, 2)), stroke = Stroke { start: Point { x: -7, y: 900 } }
  longest_run = each(1, 12)
  for _ in 0..each(0, 1, 1000, 300_000, 700_000) {
    step = Step { x: i8(rng.between(-1, 1)), y: i8(rng.between(-1, 1)) }
    for _ in 0..1 + rng.below(longest_run) { stroke.add(step) }
  }

  file = written([stroke])
  longest_element = file.split('<').map(element => element.size).max() else 0
  expect longest_element < 2_000_000

  is_all_there = joined(file) == stroke  // A failure would otherwise print every step.
  expect is_all_there
}

// libxml2 reads 4,000 bytes at a time, and is only sure to let go of what it has read if a read
// ends between elements. It gives up when it holds 10,000,000 bytes.
test "a large file has wide gaps between elements, whether its strokes are long or many" {
  (count, moves) = each((1, 1_000_000), (20, 50_000), (2000, 500), (100_000, 0))
  steps = List.filled_by(moves, i => Step { x: 1, y: i8(i % 3 - 1) })
  file = written(List.filled(count, Stroke { start: Point { x: 70_000, y: 70_000 }, steps }))
  longest_stretch = file.split_text(">\n{" ".repeat(4000)}").map(part => part.size).max() else 0
  expect longest_stretch < 3_000_000 < file.size
}

test "several strokes are all read back, in order, on a sheet that holds them" (seed: u32) {
  var rng = random.new(seed)
  strokes = random_inputs.any_strokes(edit rng)
  file = written(strokes)
  expect file.split_text("<path").list()[1..].map(path => traced("<path{path}")) == strokes

  ink = plotter.bounds(strokes)
  size = "{ink.high.x - ink.low.x + 100} {ink.high.y - ink.low.y + 100}"
  expect file.contains("viewBox=\"{ink.low.x - 50} {-ink.high.y - 50} {size}\"")
}
