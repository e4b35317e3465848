// Words what the operator is told about a run.
import ./curve { Stopped }
import ./word { Instruction, label }

pub fn overflow(stopped: Stopped) -> Text {
  instruction = stopped.overflow.instruction
  "integrator {label(instruction.number)} overflowed on sweep {stopped.sweep}: "
    + "Y reached {stopped.overflow.y}, but {room(instruction)}"
}

fn room(instruction: Instruction) -> Text {
  "its {instruction.length}-bit register holds up to ±{word.capacity(instruction.length) - 1}"
}
