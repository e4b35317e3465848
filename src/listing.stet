// Writes a curve as text: what its words mean, for `list`, or as a deck has it, for `wire`.
must only panic explicitly

import ./curve { Panel }
import ./figure { Heading }
import ./motor { Motor }
import ./setup { Setup }
import ./word { Instruction, Source, label }

pub fn describe(heading: Heading, setup: Setup) -> Text {
  Panel { x, y, start, sweeps } = setup.panel
  var text = "{heading.name}: {Int(sweeps).with_noun("sweep", "sweeps")}"
  text.add(" from ({start.x}, {start.y}), pen x {streams(x.sources())}, y {streams(y.sources())}")
  text.add(if heading.is_closed { ", closed\n" } else { "\n" })
  for integrator in setup.network.integrators { text.add("  {row(integrator.instruction)}\n") }
  text
}

fn row(instruction: Instruction) -> Text {
  y = "{instruction.y}/{word.capacity(instruction.length)}".pad_end(16)
  dx = streams([instruction.dx]).pad_end(6)
  "{label(instruction.number)}  Y {y}  dx {dx}  dy {streams(instruction.dy)}"
}

fn streams(sources: [Source]) -> Text {
  names = sources.filter_map(source => stream(source))
  if names.is_empty() { "none" } else { names.join(" ") }
}

fn stream(source: Source) -> Text? {
  sign = if word.is_reversed(source) { "-" } else { "+" }
  if word.emitter(source) is some(number) { return "{sign}{label(number)}" }
  if word.without_sign(source) == word.clock { "{sign}clock" } else { none }
}

// Writes a curve's card and its words, as `deck.parse` would read them back.
pub fn spell(heading: Heading, setup: Setup) -> Text {
  Panel { x, y, start, sweeps } = setup.panel
  var text = "curve {heading.name} x={spell_motor(x)} y={spell_motor(y)} at={start.x},{start.y}"
  text.add(" sweeps={sweeps}{if heading.is_closed { " closed" } else { "" }}\n")
  for each in setup.network.integrators { text.add("{word.spell(each.instruction)}\n") }
  text
}

fn spell_motor(motor: Motor) -> Text {
  first = label(motor.first)
  if motor.second is some(second) { "{first}+{label(second)}" } else { first }
}
