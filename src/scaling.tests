import ./word { Instruction, Source, reversed }

// Judges a 10-bit integrator whose Y starts at `y`, moves by `swing` and comes back.
fn judged(y: Int, swing: Int, dy: Source) -> Warning? {
  var unit = Integrator.new(Instruction { number: 1, length: 10, dx: word.clock, dy: [0, dy], y })
  for direction in [swing.sign(), -swing.sign()] {
    for _ in 0..swing.abs() { _ = unit.step(1, direction) }
  }

  for _ in 0..1024 { _ = unit.step(1, 0) }
  judge(unit)
}

test "a Y that varies is judged by its peak, on either side of zero" {
  sign = each(1, -1)
  expect judged(900 * sign, 91 * sign, 2) == none
  expect judged(900 * sign, 92 * sign, 2) == :cramped
  expect judged(100 * sign, 28 * sign, 2) == none
  expect judged(100 * sign, 27 * sign, 2) == :oversized(3)
  expect judged(sign, 0, 2) == :oversized(9)
}

test "a constant may be any size" {
  expect judged(each(1, 1023), 0, each(no_source, reversed)) == none
}

test "an integrator that never pulses is silent" {
  expect judged(0, each(0, 5), each(no_source, 2)) == :silent
}
