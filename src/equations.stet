// The machine of README.md, as equations over time, for claims to compare a run with. It has no
// remainders, no order among its integrators, and no limit on a register. None of it is built.
//
// Sweeps are counted from 1, so a value for sweep 0 is the one that a run starts with.
import ./word { Instruction, Source }

// What one pulse is worth to an integrator.
pub spec fn worth(unit: Instruction) -> Int { 1 << unit.length }

// Y after a sweep. It's adjusted by the pulses of the sweep before.
pub spec fn y(program: [Instruction], unit: Instruction, sweep: Int) -> Int {
  decreases (sweep, 0)

  if sweep <= 0 { return unit.y }
  y(program, unit, sweep - 1)
    + pulse(program, unit.dy[0], sweep - 1)
    + pulse(program, unit.dy[1], sweep - 1)
}

// All that an integrator has added up. Its dx is from the sweep before too.
pub spec fn added(program: [Instruction], unit: Instruction, sweep: Int) -> Int {
  decreases (sweep, 1)

  if sweep <= 0 { return 0 }
  added(program, unit, sweep - 1) + y(program, unit, sweep) * pulse(program, unit.dx, sweep - 1)
}

// An integrator's net pulses so far are all that it has added up, rounded to the nearest pulse.
pub spec fn net_pulses(program: [Instruction], unit: Instruction, sweep: Int) -> Int {
  decreases (sweep, 2)

  (added(program, unit, sweep) + worth(unit) / 2).floor_div(worth(unit))
}

// The pulse that a source carries at the end of a sweep.
pub spec fn pulse(program: [Instruction], source: Source, sweep: Int) -> Int {
  decreases (sweep, 3)

  sign = if source < 0x80 { 1 } else { -1 }
  if source % 0x80 == 0x7f { return sign }
  if sweep <= 0 { return 0 }
  at = program.find_where(unit => unit.number == source % 0x80) else return 0
  sign * (net_pulses(program, program[at], sweep) - net_pulses(program, program[at], sweep - 1))
}

// How far a motor has been driven by a source's pulses.
pub spec fn travel(program: [Instruction], source: Source, sweep: Int) -> Int {
  if sweep <= 0 {
    0
  } else {
    travel(program, source, sweep - 1) + pulse(program, source, sweep)
  }
}

pub spec fn outgrows(program: [Instruction], unit: Instruction, sweep: Int) -> Bool {
  y(program, unit, sweep).abs() >= worth(unit)
}

// No Y outgrows its register in this sweep or an earlier one.
pub spec fn fits_through(program: [Instruction], last: Int) -> Bool {
  every sweep in 1..last + 1 {
    every unit in program { not outgrows(program, unit, sweep) }
  }
}

// The largest magnitude that Y has had so far.
pub spec fn peak(program: [Instruction], unit: Instruction, sweep: Int) -> Int {
  if sweep <= 0 { return unit.y.abs() }
  max(peak(program, unit, sweep - 1), y(program, unit, sweep).abs())
}

pub spec fn has_pulsed(program: [Instruction], unit: Instruction, sweep: Int) -> Bool {
  sweep > 0 and (has_pulsed(program, unit, sweep - 1) or pulse(program, unit.number, sweep) != 0)
}

pub proof fn reversed_travel(program: [Instruction], source: Source, sweep: Int) {
  require source < 0x80

  claim travel(program, source + 0x80, sweep) == -travel(program, source, sweep)
}

pub proof fn travel_is_net_pulses(program: [Instruction], source: Source, sweep: Int) {
  require sweep >= 0

  spec forward = if source < 0x80 {
    travel(program, source, sweep)
  } else {
    -travel(program, source, sweep)
  }

  claim match program.find_where(unit => unit.number == source % 0x80) {
    some(at) => forward == net_pulses(program, program[at], sweep)
    none => forward == if source % 0x80 == 0x7f { sweep } else { 0 }
  }

  if sweep > 0 { travel_is_net_pulses(program, source, sweep - 1) }
}
