fn decoded(words: [u64]) -> List<Instruction> { words.map(each => word.decode(each)) }

test "a pulse takes effect on the next sweep, whichever integrator is stepped first" {
  // The emitter overflows in its first sweep, and the listener counts its pulses.
  (words, listener) = each(
    ([u64(0x01_03_7f_00_00_000004), 0x02_03_00_01_00_000000], 1),
    ([u64(0x02_03_7f_00_00_000004), 0x01_03_00_02_00_000000], 0),
  )
  var network = Network.new(decoded(words)), seen = List<Int>()
  for _ in 0..4 {
    network.sweep()
    seen.push(network.integrators[listener].y)
  }

  expect seen == [0, 1, 1, 2]
}

test "a reversed source carries the opposite pulse" {
  var network = Network.new(decoded([0x01_03_7f_00_00_000004]))
  network.sweep()
  expect network.pulse(0x01) == 1 and network.pulse(0x81) == -1
  expect network.pulse(0x7f) == 1 and network.pulse(0xff) == -1
  expect network.pulse(0x00) == 0 and network.pulse(0x80) == 0
}

test "of two that overflow together, the one with the lower number is named" {
  instructions = decoded([0x09_02_00_7f_00_000003, 0x05_02_00_ff_ff_800003])
  var network = Network.new(each(instructions, instructions.reversed()))
  expect network.sweep() fails Overflow { instruction: Instruction { number: 5, .. }, y: -5 }
}

test "bad wiring is refused" {
  expect Network.new(decoded([0x01_03_7f_00_00_000004, 0x01_03_7f_00_00_000004])) fails Miswired {
    at: 1,
    fault: :repeated(1),
  }

  dangling = each(u64(0x02_03_83_00_00_000000), 0x02_03_00_03_00_000000, 0x02_03_00_01_83_000000)
  expect Network.new(decoded([0x01_03_7f_02_00_000004, dangling])) fails Miswired {
    at: 1,
    fault: :missing(3),
  }
}
