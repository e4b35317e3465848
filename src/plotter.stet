// The drafting plotter, whose two motors each move the pen by one step for each pulse.
must only panic explicitly

import ./integrator { Pulse }

// A place on the paper, counted in steps. x grows to the right, and y upward.
pub data Point { x: Int, y: Int }

pub data Step { x: Pulse, y: Pulse }

// What the pen drew between going down and being lifted. A sweep in which it stood still leaves no
// step.
pub data Stroke { start: Point, steps: List<Step> = [] }

pub inline fn Stroke.add(edit self, step: Step) {
  if step.x != 0 or step.y != 0 { @steps.push(step) }
}
