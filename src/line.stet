// Wires the machine to draw a straight line. The clock drives the motor that has further to go,
// and an integrator that holds the slope drives the other.
part proofs/line

import ./curve { Panel }
import ./equations
import ./motor { Motor }
import ./plotter { Point }
import ./setup { Setup }
import ./word { Instruction, Source, clock, max_length, no_source, reversed }

// The furthest that a line may go, in x or in y.
pub const max_travel = 1_000_000

const slope = 0x01

// A line takes one sweep for each of its steps.
pub fn step_count(from: Point, to: Point) -> Int {
  max((to.x - from.x).abs(), (to.y - from.y).abs())
}

pub fn wire(from: Point, to: Point) -> Setup {
  require step_count(from, to) <= max_travel

  claim result.panel.start == from and result.ends_at(to)
  claim every sweep in 0..result.panel.sweeps + 1 { is_on_course(result, to, sweep) }

  (across, up) = (to.x - from.x, to.y - from.y)
  (rise, steps) = (min(across.abs(), up.abs()), step_count(from, to))
  (x, y) = (Motor { first: drive(across, steps) }, Motor { first: drive(up, steps) })
  panel = Panel { x, y, start: from, sweeps: u32(steps) }
  setup = if 0 < rise < steps {
    Setup.new(panel, [ratio(rise, steps)])
  } else {
    Setup.new(panel, [])
  }

  proof motor_keeps_pace(setup.network.program(), across, steps)
  proof motor_keeps_pace(setup.network.program(), up, steps)
  setup
}

// The pen is within a step of a point that moves evenly along the true line, and exactly on that
// point if the line is level, upright or at 45°. `off` is its distance, times `sweeps`.
spec fn is_on_course(setup: Setup, to: Point, sweep: Int) -> Bool {
  from = setup.panel.start
  sweeps = Int(setup.panel.sweeps)
  (across, up) = (to.x - from.x, to.y - from.y)
  off = ((setup.x(sweep) - from.x) * sweeps - across * sweep).abs()
    + ((setup.y(sweep) - from.y) * sweeps - up * sweep).abs()
  if across == 0 or up == 0 or across.abs() == up.abs() { off == 0 } else { off <= sweeps }
}

// The source for a motor that has to go `travel` in a line of so many steps.
fn drive(travel: Int, steps: Int) -> Source {
  if travel == 0 { return no_source }
  stream: Source = if travel.abs() == steps { clock } else { slope }
  if travel < 0 { stream + reversed } else { stream }
}

// Emits `rise` pulses in `steps` sweeps. In the longest register, rounding Y costs less than a
// sixteenth of a pulse over the longest line, so the count comes out exact.
fn ratio(rise: Int, steps: Int) -> Instruction {
  require 0 < rise < steps <= max_travel

  claim holds_ratio(result, rise, steps)

  y = (rise * word.capacity(max_length) + steps / 2) / steps
  Instruction { number: slope, length: max_length, dx: clock, dy: [no_source, no_source], y }
}
