// Wires the machine to draw a straight line. The clock drives the motor that has further to go,
// and an integrator that holds the slope drives the other.
part proofs/line

import ./curve { Panel }
import ./equations
import ./motor { Motor }
import ./plotter { Point }
import ./setup { Setup }
import ./word { Instruction, Source, clock, max_length, no_source, reversed }

// The furthest that a line may go, in x or in y.
const max_travel = 1_000_000

const slope = 0x01

pub data Line { from: Point, to: Point }

pub type BadLine = empty | too_long

pub fn BadLine.message(self) -> Text {
  match self {
    :empty => "a line can't end where it starts"
    :too_long => "a line can go at most {max_travel.with_commas()} steps in x and in y"
  }
}

// Why the line can't be drawn, if it can't.
pub fn Line.flaw(self) -> BadLine? {
  // These are README.md's limits, and they don't use the constant.
  claim (result is none)
    == (@to != @from
      and (@to.x - @from.x).abs() <= 1_000_000
      and (@to.y - @from.y).abs() <= 1_000_000)

  if @from == @to { return :empty }
  if @step_count() > max_travel { :too_long } else { none }
}

// A line takes one sweep for each of its steps.
fn Line.step_count(self) -> Int { max((@to.x - @from.x).abs(), (@to.y - @from.y).abs()) }

pub fn Line.wire(self) -> Setup {
  require @step_count() <= max_travel

  claim result.panel.start == @from and result.ends_at(@to)
  claim every sweep in 0..result.panel.sweeps + 1 { is_on_course(result, @to, sweep) }

  (across, up) = (@to.x - @from.x, @to.y - @from.y)
  (rise, steps) = (min(across.abs(), up.abs()), @step_count())
  (x, y) = (Motor { first: source_for(across, steps) }, Motor { first: source_for(up, steps) })
  panel = Panel { x, y, start: @from, sweeps: u32(steps) }
  setup = if 0 < rise < steps {
    Setup.new(panel, [ratio(rise, steps)])
  } else {
    Setup.new(panel, [])
  }

  proof motor_keeps_pace(setup.network.program(), across, steps)
  proof motor_keeps_pace(setup.network.program(), up, steps)
  setup
}

// The pen is within a step of a point that moves evenly along the true line, and exactly on that
// point if the line is level, upright or at 45°. `off` is its distance, times `sweeps`.
spec fn is_on_course(setup: Setup, to: Point, sweep: Int) -> Bool {
  from = setup.panel.start
  sweeps = Int(setup.panel.sweeps)
  (across, up) = (to.x - from.x, to.y - from.y)
  off = ((setup.x(sweep) - from.x) * sweeps - across * sweep).abs()
    + ((setup.y(sweep) - from.y) * sweeps - up * sweep).abs()
  if across == 0 or up == 0 or across.abs() == up.abs() { off == 0 } else { off <= sweeps }
}

// The source for a motor that has to go `travel` in a line of so many steps.
fn source_for(travel: Int, steps: Int) -> Source {
  if travel == 0 { return no_source }
  stream: Source = if travel.abs() == steps { clock } else { slope }
  if travel < 0 { stream + reversed } else { stream }
}

// Emits `rise` pulses in `steps` sweeps. In the longest register, rounding Y costs less than a
// sixteenth of a pulse over the longest line, so the count comes out exact.
fn ratio(rise: Int, steps: Int) -> Instruction {
  require 0 < rise < steps <= max_travel

  claim holds_ratio(result, rise, steps)

  y = (rise * word.capacity(max_length) + steps / 2) / steps
  Instruction { number: slope, length: max_length, dx: clock, dy: [no_source, no_source], y }
}
