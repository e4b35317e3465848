// A slow and plain machine, written from README.md, for the real one to be compared with. It reads
// the words itself, and shares no code with the program.

pub type Outcome = drew(steps: List<(Int, Int)>) | overflowed(sweep: Int, number: Int, y: Int)

// How an integrator's Y was used: its largest magnitude, and whether it ever made a pulse.
pub data Usage { peak: Int, has_pulsed: Bool = false }

pub fn byte(word: u64, position: Int) -> Int { Int(word.be_bytes()[position]) }

fn starting_y(word: u64) -> Int {
  digits = Int(word % 0x100_0000)
  if digits >= 0x80_0000 { 0x80_0000 - digits } else { digits }
}

fn pulse_of(source: Int, pulses: Map<Int, Int>) -> Int {
  if source >= 0x80 { return -pulse_of(source - 0x80, pulses) }
  if source == 0x7f { 1 } else { pulses.get(source) else 0 }
}

// A motor's steps in one sweep: one for each pulse, unless there are opposite ones, which cancel.
fn steps_of(sources: [Int], pulses: Map<Int, Int>) -> List<Int> {
  heard = sources.map(source => pulse_of(source, pulses)).filter(pulse => pulse != 0)
  if heard.has(1) and heard.has(-1) { [] } else { heard }
}

pub fn run(words: [u64], x: [Int], y: [Int], sweeps: Int) -> Outcome {
  run_with_usage(words, x, y, sweeps).0
}

// It keeps no remainder. An integrator's pulses so far are its whole sum, divided by a pulse's
// worth and rounded to the nearest, so the real machine only agrees if it loses nothing.
pub fn run_with_usage(words: [u64], x: [Int], y: [Int], sweeps: Int) -> (Outcome, List<Usage>) {
  var ys = words.map(word => starting_y(word))
  var usage = ys.map(start => Usage { peak: start.abs() })
  var sums = List.filled(words.size, 0), counts = List.filled(words.size, 0)
  var previous = Map<Int, Int>(), steps = List<(Int, Int)>()
  for sweep in 1..=sweeps {
    var pulses = Map<Int, Int>(), outgrown = List<(Int, Int)>()
    for i, word in words {
      worth = 2.pow(byte(word, 1))
      ys[i] += pulse_of(byte(word, 3), previous) + pulse_of(byte(word, 4), previous)
      if ys[i].abs() >= worth { outgrown.push((byte(word, 0), ys[i])) }
      sums[i] += ys[i] * pulse_of(byte(word, 2), previous)
      count = (2 * sums[i] + worth).floor_div(2 * worth)
      pulses[byte(word, 0)] = count - counts[i]
      usage[i].peak = max(usage[i].peak, ys[i].abs())
      if count != counts[i] { usage[i].has_pulsed = true }
      counts[i] = count
    }

    if outgrown.min() is some((number, value)) { return (:overflowed(sweep, number, value), usage) }
    (across, up) = (steps_of(x, pulses), steps_of(y, pulses))
    for i in 0..max(across.size, up.size) { steps.push((across.get(i) else 0, up.get(i) else 0)) }
    previous = pulses
  }

  (:drew(steps), usage)
}
