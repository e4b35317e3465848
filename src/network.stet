// Integrators that are wired together, and the sweep that steps each of them once.
must not panic

import ./integrator { Integrator, Pulse }
import ./word { Instruction, Number, Source, clock, no_source, reversed }

// `at` is the position of the instruction that's at fault.
pub data Miswired { at: Size, fault: WiringFault }
pub type WiringFault = repeated(Number) | missing(Number)

// An integrator's Y would have become `y`, which is more than its register holds.
pub data Overflow { instruction: Instruction, y: Int }

// The pulse that each source carries. A reversed source has its own entry, so that reading any
// source is one load.
type Lines = [Pulse; 256]

// A sweep only reads `heard` and only writes `emitted`, and then they change places. That's why no
// integrator can hear a pulse in the sweep that emitted it.
pub type Network {
  pub readonly integrators: List<Integrator>,
  heard: Box<Lines>,
  emitted: Box<Lines>,
}
  claim is_ascending(@integrators)
  claim is_consistent(@heard) and is_consistent(@emitted)

spec fn is_ascending(integrators: [Integrator]) -> Bool {
  every j in 0..integrators.size {
    every i in 0..j {
      integrators[i].instruction.number < integrators[j].instruction.number
    }
  }
}

spec fn is_consistent(lines: Lines) -> Bool {
  lines[no_source] == 0
    and lines[clock] == 1
    and every source in 0..128 { lines[source + 128] == -lines[source] }
}

// The integrators are kept in order of number, so that the instructions' order doesn't even decide
// which of two overflows is reported.
pub fn Network.new(instructions: [Instruction]) -> Network fails Miswired {
  check_wiring(instructions)

  var quiet: Lines = [0; 256]
  quiet[clock] = 1
  quiet[clock + reversed] = -1
  Network {
    integrators: instructions.sorted_by(each => each.number).map(each => Integrator.new(each)),
    heard: Box.of(quiet),
    emitted: Box.of(quiet),
  }
}

fn check_wiring(instructions: [Instruction]) fails Miswired {
  for at, instruction in instructions {
    if instructions[..at].any(earlier => earlier.number == instruction.number) {
      fail Miswired { at, fault: :repeated(instruction.number) }
    }
  }

  for at, instruction in instructions {
    for source in [instruction.dx, instruction.dy[0], instruction.dy[1]] {
      if missing_emitter(instructions, source) is some(number) {
        fail Miswired { at, fault: :missing(number) }
      }
    }
  }
}

// Returns the integrator that a source names, if none of the instructions describes it.
pub fn missing_emitter(instructions: [Instruction], source: Source) -> Number? {
  number = try word.emitter(source)
  if instructions.any(each => each.number == number) { none } else { number }
}

// The pulse that a source emitted in the latest sweep. The clock's is always 1.
pub fn Network.pulse(self, source: Source) -> Pulse { @heard[source] }

// Steps every integrator with the pulses of the sweep before. After an overflow, the sweep is left
// half done, and the run has to stop.
pub inline fn Network.sweep(edit self) fails Overflow {
  for edit integrator in @integrators {
    wiring = integrator.instruction
    dy = Int(@heard[wiring.dy[0]]) + Int(@heard[wiring.dy[1]])
    pulse = integrator.step(@heard[wiring.dx], dy) catch e {
      fail Overflow { instruction: wiring, y: e.y }
    }

    @emitted[wiring.number] = pulse
    @emitted[wiring.number + reversed] = -pulse
  }

  swap(edit @heard, edit @emitted)
}
