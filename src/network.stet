// Integrators that are wired together, and the sweep that steps each of them once.
must not panic

part proofs/network

import ./equations
import ./integrator { Integrator, Pulse }
import ./word { Instruction, Number, Source, clock, no_source, reversed }

// `at` is the position of the instruction that's at fault.
pub data Miswired { at: Size, fault: WiringFault }
pub type WiringFault = repeated(Number) | missing(Number)

// An integrator's Y would have become `y`, which is more than its register holds.
pub data Overflow { instruction: Instruction, y: Int }

// The pulse that each source carries. A reversed source has its own entry, so that reading any
// source is one load.
type Lines = [Pulse; 256]

// A sweep only reads `heard` and only writes `emitted`, and then they change places. That's why no
// integrator can hear a pulse in the sweep that emitted it.
pub type Network {
  pub readonly integrators: List<Integrator>,
  heard: Box<Lines>,
  emitted: Box<Lines>,
}
  claim is_ascending(@integrators)
  claim is_consistent(@heard) and is_consistent(@emitted)

  // A line that no integrator drives never carries a pulse.
  claim every number in 1..127 {
    (any each in @integrators { each.instruction.number == number })
      or (@heard[number] == 0 and @emitted[number] == 0)
  }

spec fn is_ascending(integrators: [Integrator]) -> Bool {
  every j in 0..integrators.size {
    every i in 0..j {
      integrators[i].instruction.number < integrators[j].instruction.number
    }
  }
}

spec fn is_consistent(lines: Lines) -> Bool {
  lines[no_source] == 0
    and lines[clock] == 1
    and every source in 0..128 { lines[source + 128] == -lines[source] }
}

// The instructions that it was loaded with.
pub spec fn Network.program(self) -> [Instruction] { @integrators.map(each => each.instruction) }

// No integrator has been stepped, and no pulse is waiting but the clock's.
pub spec fn Network.is_fresh(self) -> Bool {
  (every each in @integrators { each.is_fresh() })
    and every number in 1..127 { @heard[number] == 0 }
}

// Every register and every line has what the equations give for this sweep.
pub spec fn Network.is_after(self, sweep: Int) -> Bool {
  (every each in @integrators { has_registers_of(each, @program(), sweep) })
    and every source: Source { @heard[source] == equations.pulse(@program(), source, sweep) }
}

spec fn has_registers_of(integrator: Integrator, program: [Instruction], sweep: Int) -> Bool {
  unit = integrator.instruction
  integrator.y == equations.y(program, unit, sweep)
    and integrator.ledger.added == equations.added(program, unit, sweep)
    and integrator.ledger.pulses == equations.net_pulses(program, unit, sweep)
    and integrator.peak == equations.peak(program, unit, sweep)
    and integrator.has_pulsed == equations.has_pulsed(program, unit, sweep)
}

// The integrators are kept in order of number, so that the instructions' order doesn't even decide
// which of two overflows is reported.
pub fn Network.new(instructions: [Instruction]) -> Network fails Miswired {
  claim succeeds == is_well_wired(instructions)
  claim if fails Miswired { at, fault } { is_at_fault(instructions, at, fault) }
  claim if succeeds {
    is_permutation(result.program(), instructions) and result.is_fresh()
  }

  check_wiring(instructions)

  var quiet: Lines = [0; 256]
  quiet[clock] = 1
  quiet[clock + reversed] = -1
  Network {
    integrators: by_number(instructions).map(each => Integrator.new(each)),
    heard: Box.of(quiet),
    emitted: Box.of(quiet),
  }
}

fn by_number(instructions: [Instruction]) -> List<Instruction> {
  instructions.sorted_by(each => each.number)
}

// No two instructions have the same number, and each source that names an integrator has one.
spec fn is_well_wired(instructions: [Instruction]) -> Bool {
  instructions.all_distinct(each => each.number)
    and every each in instructions { is_connected(instructions, each) }
}

spec fn is_connected(instructions: [Instruction], listener: Instruction) -> Bool {
  exists(instructions, listener.dx)
    and exists(instructions, listener.dy[0])
    and exists(instructions, listener.dy[1])
}

spec fn exists(instructions: [Instruction], source: Source) -> Bool {
  source % 128 == 0
    or source % 128 == 127
    or any each in instructions { each.number == source % 128 }
}

// The instruction at `at` repeats an earlier one's number, or listens to a number that none has.
spec fn is_at_fault(instructions: [Instruction], at: Size, fault: WiringFault) -> Bool {
  blamed = instructions.get(at) else return false
  match fault {
    :repeated(number) => blamed.number == number
      and any each in instructions[..at] { each.number == number }
    :missing(number) => not exists(instructions, number)
      and (blamed.dx % 128 == number
        or blamed.dy[0] % 128 == number
        or blamed.dy[1] % 128 == number)
  }
}

fn check_wiring(instructions: [Instruction]) fails Miswired {
  claim succeeds == is_well_wired(instructions)
  claim if fails Miswired { at, fault } { is_at_fault(instructions, at, fault) }

  for at, instruction in instructions {
    if instructions[..at].any(earlier => earlier.number == instruction.number) {
      fail Miswired { at, fault: :repeated(instruction.number) }
    }
  }

  for at, instruction in instructions {
    invariant every each in instructions[..at] { is_connected(instructions, each) }

    for source in [instruction.dx, instruction.dy[0], instruction.dy[1]] {
      if missing_emitter(instructions, source) is some(number) {
        fail Miswired { at, fault: :missing(number) }
      }
    }
  }
}

// Returns the integrator that a source names, if none of the instructions describes it.
pub fn missing_emitter(instructions: [Instruction], source: Source) -> Number? {
  claim (result is none) == exists(instructions, source)
  claim if result is some(missing) { missing == source % 128 }

  number = try word.emitter(source)
  if instructions.any(each => each.number == number) { none } else { number }
}

// The pulse that a source emitted in the latest sweep. The clock's is always 1.
pub fn Network.pulse(self, source: Source) -> Pulse { @heard[source] }

// Steps every integrator with the pulses of the sweep before. After an overflow, the sweep is left
// half done, and the run has to stop.
pub inline fn Network.sweep(edit self) fails Overflow {
  claim @integrators.size == old @integrators.size
  claim succeeds == every each in old @integrators { not outgrows(each, old @heard) }
  claim if fails Overflow { instruction, y } {
    any each in old @integrators {
      each.instruction == instruction
        and outgrows(each, old @heard)
        and y == next_y(each, old @heard)
    }
  }

  // Of several that overflow together, the one with the lowest number is named.
  claim if fails Overflow { instruction, .. } {
    every each in old @integrators {
      if outgrows(each, old @heard) { instruction.number <= each.instruction.number }
    }
  }

  claim if succeeds { @is_swept_from(old self) }

  for at, edit integrator in @integrators {
    invariant every i in 0..at {
      is_stepped(old @integrators[i], @integrators[i], @heard, @emitted)
    }

    wiring = integrator.instruction
    dy = Int(@heard[wiring.dy[0]]) + Int(@heard[wiring.dy[1]])
    pulse = integrator.step(@heard[wiring.dx], dy) catch e {
      fail Overflow { instruction: wiring, y: e.y }
    }

    @emitted[wiring.number] = pulse
    @emitted[wiring.number + reversed] = -pulse
  }

  swap(edit @heard, edit @emitted)
}

pub spec fn Network.is_swept_from(self, before: Network) -> Bool {
  @integrators.size == before.integrators.size and every i in 0..@integrators.size {
    is_stepped(before.integrators[i], @integrators[i], before.heard, @heard)
  }
}

spec fn next_y(integrator: Integrator, heard: Lines) -> Int {
  integrator.y + heard[integrator.instruction.dy[0]] + heard[integrator.instruction.dy[1]]
}

spec fn outgrows(integrator: Integrator, heard: Lines) -> Bool {
  next_y(integrator, heard).abs() >= 1 << integrator.instruction.length
}

// An integrator's step depends on nothing but its own registers and the pulses of the sweep before,
// and what its line then carries is just what its ledger gained.
spec fn is_stepped(before: Integrator, after: Integrator, heard: Lines, emitted: Lines) -> Bool {
  after.instruction == before.instruction
    and after.y == next_y(before, heard)
    and after.ledger.added == before.ledger.added + after.y * heard[before.instruction.dx]
    and after.ledger.pulses == before.ledger.pulses + emitted[before.instruction.number]
    and after.peak == max(before.peak, after.y.abs())
    and after.has_pulsed == (before.has_pulsed or emitted[before.instruction.number] != 0)
}

// A run starts from the network alone, so the instructions' order can't change anything in it.
pub proof fn order_is_ignored(first: [Instruction], second: [Instruction]) {
  require is_permutation(first, second), is_well_wired(first)

  claim identical(Network.new(first), Network.new(second))

  a = by_number(first)
  b = by_number(second)
  permutation_distinct(first, second, each => each.number)
  prove every each in first { second.has(each) }
  prove every each in second { first.has(each) }
  prove every source: Source {
    if exists(first, source) { exists(second, source) }
  }

  prove is_well_wired(second)
  permutation_distinct(a, first, each => each.number)
  permutation_distinct(b, second, each => each.number)
  prove is_permutation(a, b)
  permutation_sorted(a, b, (x, y) => x.number < y.number)
}
