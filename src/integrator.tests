fn holding(y: Int, length: Length) -> Integrator {
  Integrator.new(Instruction { number: 1, length, dx: word.clock, dy: [0, 0], y })
}

fn pulses(y: Int, dx: Pulse) -> List<Pulse> {
  var integrator = holding(y, 3), emitted = List<Pulse>()
  for _ in 0..8 { emitted.push(integrator.step(dx, 0)) }
  emitted
}

test "three eighths of the dx pulses come out, with the sign of Y times dx" {
  expect pulses(3, 1) == [0, 1, 0, 1, 0, 0, 1, 0]
  expect pulses(-3, -1) == [0, 1, 0, 1, 0, 0, 1, 0]
  expect pulses(-3, 1) == [0, -1, 0, 0, -1, 0, -1, 0]
  expect pulses(3, 0) == [0, 0, 0, 0, 0, 0, 0, 0]
}

test "Y is adjusted before it's added" {
  var integrator = holding(2, 3)
  expect integrator.step(1, 2) == 1
  expect integrator.y == 4 and integrator.r == 0
}

test "Y may fill its register, but not outgrow it" {
  sign = each(1, -1)
  var integrator = holding(6 * sign, 3)
  expect integrator.step(0, sign) == 0
  expect integrator.step(0, sign) fails Outgrown { y: 8 * sign }
}

test "the pulses and the remainder account for all that was added" (
  instruction: Instruction,
  inputs: List<(Pulse, Adjustment)>,
) {
  var integrator = Integrator.new(instruction), y = instruction.y, peak = y.abs()
  var added = 0, emitted = List<Int>()
  worth = 2.pow(instruction.length)
  for (dx, dy) in inputs {
    y += dy
    if y.abs() >= worth { break }
    added += y * dx
    peak = max(peak, y.abs())
    emitted.push(integrator.step(dx, dy))
  }

  expect added == emitted.sum() * worth + integrator.r - worth / 2
  expect integrator.peak == peak and integrator.has_pulsed == emitted.any(pulse => pulse != 0)
}
