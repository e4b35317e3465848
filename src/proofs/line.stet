// Why each of a line's motors keeps to its share of the sweeps.
part of line

spec fn is_constant(unit: Instruction) -> Bool {
  unit.dy[0] == no_source and unit.dy[1] == no_source
}

// Its Y is the nearest that it can be to rise / steps.
spec fn holds_ratio(unit: Instruction, rise: Int, steps: Int) -> Bool {
  unit.number == slope
    and unit.length == 23
    and unit.dx == clock
    and is_constant(unit)
    and 2 * (unit.y * steps - rise * (1 << 23)).abs() <= steps
}

proof fn stays_constant(program: [Instruction], unit: Instruction, sweep: Int) {
  require is_constant(unit)

  claim equations.y(program, unit, sweep) == unit.y

  if sweep > 0 { stays_constant(program, unit, sweep - 1) }
}

proof fn ratio_adds_up(program: [Instruction], sweep: Int) {
  require program.size == 1, sweep >= 0
  require program[0].number == slope
    and program[0].length == 23
    and program[0].dx == clock
    and is_constant(program[0])

  claim equations.added(program, program[0], sweep) == program[0].y * sweep
  claim equations.travel(program, slope, sweep) == equations.net_pulses(program, program[0], sweep)

  stays_constant(program, program[0], sweep)
  if sweep > 0 { ratio_adds_up(program, sweep - 1) }
}

proof fn rounding_is_small(y: Int, rise: Int, steps: Int, sweep: Int, pulses: Int) {
  require 0 <= sweep <= steps, 0 < steps <= max_travel
  require 2 * (y * steps - rise * (1 << 23)).abs() <= steps
  require (pulses * (1 << 23) - y * sweep).abs() <= 1 << 22

  claim (pulses * steps - rise * sweep).abs() < steps

  in_remainder = pulses * (1 << 23) - y * sweep
  prove (in_remainder * steps).abs() <= (1 << 22) * steps
}

proof fn motor_keeps_pace(program: [Instruction], travel: Int, steps: Int) {
  require travel.abs() <= steps <= max_travel
  require if 0 < travel.abs() < steps {
    program.size == 1 and holds_ratio(program[0], travel.abs(), steps)
  }

  spec source = source_for(travel, steps)
  claim equations.travel(program, source, steps) == travel
  claim every sweep in 0..steps + 1 {
    is_in_step(equations.travel(program, source, sweep), travel, steps, sweep)
  }

  prove every sweep in 0..steps + 1 {
    is_in_step(equations.travel(program, source, sweep), travel, steps, sweep)
  } by {
    equations.reversed_travel(program, slope, sweep)
    if 0 < travel.abs() < steps {
      ratio_adds_up(program, sweep)
      rounding_is_small(
        program[0].y,
        travel.abs(),
        steps,
        sweep,
        equations.travel(program, slope, sweep),
      )
    }
  }
}

spec fn is_in_step(done: Int, travel: Int, steps: Int, sweep: Int) -> Bool {
  off = (done * steps - travel * sweep).abs()
  if 0 < travel.abs() < steps { off < steps } else { off == 0 }
}
