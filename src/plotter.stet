// The drafting plotter, whose two motors each move the pen by one step for each pulse.
import ./integrator { Pulse }

// A place on the paper, counted in steps. x grows to the right, and y upward.
pub data Point { x: Int, y: Int }

pub data Step { x: Pulse, y: Pulse }

// The net pulses that a motor's sources deliver in one sweep.
pub type Drive = i8 where -2 <= it <= 2

// The smallest rectangle around some ink. Both corners are inside it.
pub data Bounds { low: Point, high: Point }

// What the pen drew between going down and being lifted. A sweep in which it stood still leaves no
// step.
pub data Stroke { start: Point, steps: List<Step> = [] }

pub inline fn Stroke.add(edit self, step: Step) {
  if step.x != 0 or step.y != 0 { @steps.push(step) }
}

// The motors take their first steps together, and then any second ones.
pub inline fn Stroke.follow(edit self, x: Drive, y: Drive) {
  first = Step { x: x.clamp(-1, 1), y: y.clamp(-1, 1) }
  @add(first)
  @add(Step { x: x - first.x, y: y - first.y })
}

// Calls `visit` with each place that the pen was at, from first to last.
pub inline fn Stroke.each_point(self, visit: fn(Point)) {
  var pen = @start
  visit(pen)
  for step in @steps {
    pen = Point { x: pen.x + step.x, y: pen.y + step.y }
    visit(pen)
  }
}

pub fn bounds(strokes: [Stroke]) -> Bounds {
  require not strokes.is_empty()

  var low = strokes[0].start, high = strokes[0].start
  for stroke in strokes {
    stroke.each_point(pen => {
      low = Point { x: min(low.x, pen.x), y: min(low.y, pen.y) }
      high = Point { x: max(high.x, pen.x), y: max(high.y, pen.y) }
    })
  }

  Bounds { low, high }
}

pub spec fn Stroke.travel_x(self) -> Int { @steps.sum(step => Int(step.x)) }
pub spec fn Stroke.travel_y(self) -> Int { @steps.sum(step => Int(step.y)) }

pub spec fn Stroke.ends_at(self, end: Point) -> Bool {
  @start.x + @travel_x() == end.x and @start.y + @travel_y() == end.y
}

// How far the pen's last place is from its first, which is (0, 0) if the stroke closes.
pub fn Stroke.miss(self) -> Point {
  claim result.x == @travel_x() and result.y == @travel_y()

  Point { x: @steps.sum(step => Int(step.x)), y: @steps.sum(step => Int(step.y)) }
}
