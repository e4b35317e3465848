// Judges how well an integrator's register suited the values that it held in a run.
import ./integrator { Integrator }
import ./word { no_source, without_sign }

// A Y that comes closer to overflowing than this fraction of its register is cramped.
const headroom_divisor = 32

// A Y that never reaches this many of its register's top bits is oversized.
const wasteful_spare_bits = 3

pub type Warning =
  | silent  // It never pulsed, so all that it integrated is still in its remainder.
  | cramped  // A slightly longer run or larger value would overflow.
  | oversized(spare_bits: Int)  // Each spare bit halves its pulses.

pub fn judge(integrator: Integrator) -> Warning? {
  // These are README.md's thresholds, and they don't use the constants above.
  spec full = 1 << integrator.instruction.length
  spec varies = any source in integrator.instruction.dy { source % 128 != 0 }
  spec is_judged = integrator.has_pulsed and varies
  claim (result is some(:silent)) == not integrator.has_pulsed
  claim (result is some(:cramped)) == (is_judged and 32 * integrator.peak >= 31 * full)
  claim (result is some(:oversized(_))) == (is_judged and 8 * integrator.peak < full)

  // Y would still have fitted without the bits that are called spare, but not with one fewer.
  claim if result is some(:oversized(spare_bits)) {
    needed = integrator.instruction.length - spare_bits
    needed >= 0 and (1 << needed) / 2 <= integrator.peak < 1 << needed
  }

  if not integrator.has_pulsed { return :silent }

  // A Y with no dy is a constant ratio, which was chosen exactly and can't overflow.
  if integrator.instruction.dy.all(source => without_sign(source) == no_source) { return none }

  headroom = integrator.capacity - integrator.peak
  if headroom * headroom_divisor <= integrator.capacity { return :cramped }

  spare_bits = Int(integrator.instruction.length) - u64(integrator.peak).bit_width()
  if spare_bits >= wasteful_spare_bits { :oversized(spare_bits) } else { none }
}
