// Shows what a deck's words mean, without running them.
import ./deck { Curve }
import ./word { Instruction, Source, label }

pub fn describe(curve: Curve) -> Text {
  panel = curve.panel
  sweeps = Int(panel.sweeps).with_noun("sweep", "sweeps")
  var text = "{curve.name}: {sweeps} from ({panel.start.x}, {panel.start.y})"
  text.add(", pen x {streams(panel.x.sources())}, y {streams(panel.y.sources())}")
  text.add(if curve.is_closed { ", closed\n" } else { "\n" })
  for integrator in curve.network.integrators { text.add("  {row(integrator.instruction)}\n") }
  text
}

fn row(instruction: Instruction) -> Text {
  y = "{instruction.y}/{word.capacity(instruction.length)}".pad_end(16)
  dx = streams([instruction.dx]).pad_end(6)
  "{label(instruction.number)}  Y {y}  dx {dx}  dy {streams(instruction.dy)}"
}

fn streams(sources: [Source]) -> Text {
  names = sources.filter_map(source => stream(source))
  if names.is_empty() { "none" } else { names.join(" ") }
}

fn stream(source: Source) -> Text? {
  sign = if source >= word.reversed { "-" } else { "+" }
  if word.emitter(source) is some(number) { return "{sign}{label(number)}" }
  if (source & ~word.reversed) == word.clock { "{sign}clock" } else { none }
}
