import math { tau }
import random
import ./deck
import ./model { Outcome }
import ./random_inputs { any_motor, any_word }
import ./setup { Setup }

const spiral_deck: Str = embed "../examples/spiral.dda"
const cycloid_deck: Str = embed "../examples/cycloid.dda"

fn motor(sources: [Int]) -> Motor {
  Motor { first: u8(sources[0]), second: sources.get(1).map(source => u8(source)) }
}

fn outcome(words: [u64], x: [Int], y: [Int], sweeps: u32) -> Outcome {
  panel = Panel { x: motor(x), y: motor(y), start: Point { x: 0, y: 0 }, sweeps }
  loaded = Network.new(words.map(each => word.decode(each)))
  plot = run(panel, loaded) catch e {
    return :overflowed(e.sweep, e.overflow.instruction.number, e.overflow.y)
  }

  :drew(plot.stroke.steps.map(step => (Int(step.x), Int(step.y))))
}

test "any network, in any order, does what the plain machine does" (seed: u32) {
  var rng = random.new(seed), shuffled = List.filled_by(126, i => i + 1)
  rng.shuffle(edit shuffled)
  numbers = shuffled[..1 + rng.below(if rng.below(10) == 0 { 126 } else { 6 })]
  var words = numbers.map(number => any_word(edit rng, number, numbers))
  x = any_motor(edit rng, numbers)
  y = any_motor(edit rng, numbers)
  sweeps = u32(rng.below(300))

  expected = model.run(words, x, y, sweeps)
  expect outcome(words, x, y, sweeps) == expected
  rng.shuffle(edit words)
  expect outcome(words, x, y, sweeps) == expected
  expect outcome(words, x.reversed(), y, sweeps) == expected
  expect outcome(words, x, y.reversed(), sweeps) == expected
}

test "a motor follows whichever of its sources pulses, and opposite pulses cancel" {
  // 01 pulses in sweeps 2 and 6, and 02 in sweep 4.
  words: List<u64> = [0x01_02_7f_00_00_000001, 0x02_03_7f_00_00_000001]
  expect outcome(words, [0x01, 0x82], [0x00, 0x02], 6) == :drew([(1, 0), (-1, 1), (1, 0)])
  expect outcome(words, [0x7f, 0x81], [0x01], 3) == :drew([(1, 0), (0, 1), (1, 0)])
  expect outcome(words, [0x81, 0x01], [0x7f, 0xff], 50) == :drew([])
}

test "two like pulses in one sweep are two steps, so neither is lost" {
  words: List<u64> = [0x01_02_7f_00_00_000001]
  expect outcome(words, [0x7f, 0x01], [0x00], 2) == :drew([(1, 0), (1, 0), (1, 0)])
  expect outcome(words, [0x81, 0x81], [0x01], 2) == :drew([(-1, 1), (-1, 0)])
  expect outcome([], [0x7f], [0xff, 0xff], 1) == :drew([(1, -1), (0, -1)])
  expect outcome([], [0x7f, 0x7f], [0xff, 0xff], 1) == :drew([(1, -1), (1, -1)])
}

test "a constant against the clock is a straight line, to the last sweep's pulse" {
  expect outcome([0x01_02_7f_00_00_800002], [0x7f], [0x01], 4)
    == :drew([(1, 0), (1, -1), (1, 0), (1, -1)])
}

test "two integrators draw a circle" {
  // 01 holds -y and emits dx, and 02 holds x and emits dy. A turn takes 2π × 1024 sweeps.
  words: List<u64> = [0x01_0a_7f_82_00_000000, 0x02_0a_7f_01_00_000320]
  drawn = outcome(words, [0x01], [0x02], 6434)
  expect drawn == model.run(words, [0x01], [0x02], 6434)

  :drew(steps) = drawn else panic("the circle overflowed")
  var x = 800, y = 0
  for (right, up) in steps {
    (x, y) = (x + right, y + up)
    expect 799 <= (x * x + y * y).isqrt() <= 803
  }

  // The delay of one sweep makes the radius grow by π × 800 / 1024 steps in a turn.
  expect (x, y) == (802, 0)
}

test "a run stops in the sweep where a value outgrows its register, and not before" {
  expect outcome([0x03_04_00_7f_00_000000], [0x00], [0x00], 15) == :drew([])
  expect outcome([0x03_04_00_7f_00_000000], [0x00], [0x00], 16) == :overflowed(16, 3, 16)
  expect outcome([0x7e_17_7f_ff_ff_fffffc], [0x00], [0x7e], 9) == :overflowed(2, 126, -8_388_608)
}

fn only_curve(text: Str) -> Setup {
  [:curve(setup)] = deck.parse(text).map(figure => figure.shape) else panic("expected one curve")
  setup
}

test "the example spiral stays near the true curve, for all of its eight turns" {
  spiral = only_curve(spiral_deck)
  var angle = 0.0
  run(spiral.panel, spiral.network).stroke.each_point(pen => {
    bearing = F64(pen.y).atan2(F64(pen.x))
    angle = bearing + tau * ((angle - bearing) / tau).round()
    expect (F64(pen.x).hypot(F64(pen.y)) - 900.0 * (-angle / 16.0).exp()).abs() < 4.0
  })

  expect (angle / tau - 8.0).abs() < 0.02
}

test "the example cycloid stays near the true curve, for all of its three arches" {
  cycloid = only_curve(cycloid_deck)
  stroke = run(cycloid.panel, cycloid.network).stroke

  // A point of the true curve has to be near each of the pen's, and they have to come in order.
  var angle = 0.0
  stroke.each_point(pen => {
    while from_cycloid(pen, angle) > 3.0 and angle < 3.0 * tau { angle += 0.001 }
    expect from_cycloid(pen, angle) <= 3.0
  })

  expect stroke.miss().x == 3770  // 3 × 2π × 200
}

fn from_cycloid(pen: Point, angle: F64) -> F64 {
  (F64(pen.x) - 200.0 * (angle - angle.sin())).hypot(F64(pen.y) - 200.0 * (1.0 - angle.cos()))
}
