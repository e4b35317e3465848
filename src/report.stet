// Words what the operator is told about a run.
import ./curve { Stopped }
import ./integrator { Integrator }
import ./plotter { Stroke }
import ./scaling { Warning }
import ./word { Instruction, label }

pub fn overflow(stopped: Stopped) -> Text {
  instruction = stopped.overflow.instruction
  "integrator {label(instruction.number)} overflowed on sweep {stopped.sweep}: "
    + "Y reached {stopped.overflow.y}, but {room(instruction)}"
}

pub fn warning(integrator: Integrator, kind: Warning) -> Text {
  usage = "Y peaked at {integrator.peak}, and {room(integrator.instruction)}"
  problem = match kind {
    :silent => "never emitted a pulse"
    :cramped => "nearly overflowed"
    :oversized(spare_bits) => "never used its top {spare_bits} bits"
  }

  "warning: integrator {label(integrator.instruction.number)} {problem}: {usage}"
}

pub fn miss(stroke: Stroke) -> Text {
  spec x = stroke.travel_x()
  spec y = stroke.travel_y()
  claim result.starts_with("closes exactly") == (x == 0 and y == 0)
  claim if x != 0 or y != 0 {
    result.contains("(x ".bytes + with_sign(x) + ", y ".bytes + with_sign(y) + ")".bytes)
  }

  off = stroke.miss()
  length = stroke.steps.size.with_noun("pen step", "pen steps")
  if off.x == 0 and off.y == 0 { return "closes exactly, after {length}" }

  distance = F64(off.x).hypot(F64(off.y))
  "misses closing by {distance.to_fixed(2)} steps (x {signed(off.x)}, y {signed(off.y)}), after {length}"
}

spec fn with_sign(n: Int) -> [u8] {
  if n > 0 { ['+'] + signed_decimal(n) } else { signed_decimal(n) }
}

fn signed(n: Int) -> Text {
  if n > 0 { "+{n}" } else { "{n}" }
}

fn room(instruction: Instruction) -> Text {
  "its {instruction.length}-bit register holds up to ±{word.capacity(instruction.length) - 1}"
}

// Writes each character below a space as \xhh, which is how io.print_error shows other controls.
pub fn escape_controls(message: Str) -> Text {
  claim every byte in result.bytes { byte >= ' ' }

  var shown = ""
  for c in message.chars {
    if c < ' ' { shown.add("\\x{Int(c).hex(2)}") } else { shown.push_char(c) }
  }

  shown
}
