// The two integrators that draw a circle, and the number of sweeps that takes them round to a given
// direction. Here the centre is always at 0,0, and the pen goes counterclockwise.
part proofs/circle

import ./equations
import ./plotter { Point }
import ./word { Instruction, Length, clock, no_source, reversed }

pub const max_radius = 1_000_000

// The integrators that drive the two motors. The first holds -y, and the second x.
pub const x_integrator = 0x01
pub const y_integrator = 0x02

// After `sweeps`, the program has brought the pen from `start` to `stop`.
pub data Turn { program: [Instruction; 2], sweeps: u32, start: Point, stop: Point }

// Where the equations put the pen after a sweep.
pub spec fn Turn.x(self, sweep: Int) -> Int {
  @start.x + equations.travel(@program, x_integrator, sweep)
}

pub spec fn Turn.y(self, sweep: Int) -> Int {
  @start.y + equations.travel(@program, y_integrator, sweep)
}

pub spec fn Turn.is_sound(self) -> Bool {
  equations.fits_through(@program, @sweeps)
    and goes_round(@program, @start, @sweeps)
    and @x(@sweeps) == @stop.x
    and @y(@sweeps) == @stop.y
}

// The square of a place's distance from the centre.
pub fn square(place: Point) -> i128 { i128(place.x) * place.x + i128(place.y) * place.y }

// Positive if `b` is ahead of `a` by less than half a turn, and 0 if they're in line with the
// centre.
pub fn cross(a: Point, b: Point) -> Int { a.x * b.y - a.y * b.x }

// Whether a step from `pen` to `next` comes to the direction of `end`, or passes it.
pub fn reaches(pen: Point, next: Point, end: Point) -> Bool {
  cross(pen, end) > 0 and cross(next, end) <= 0
}

// Goes from `start` as far as it can without passing the direction of `end`. If that's the
// direction of `start` too, it goes all the way round.
pub fn turn(start: Point, end: Point) -> Turn {
  require 0 < square(start) <= max_radius * max_radius, end.x != 0 or end.y != 0

  claim result.start == start and result.is_sound()

  length = length_for(start)
  program = integrators(start, length)
  half = word.capacity(length) / 2

  // The angle doesn't give the sweeps exactly, so this adds up what the integrators will. `sum` is
  // the pen's place, with their remainders as its low bits.
  var pen = start, sweeps = u32(0)
  var sum = Point { x: (2 * start.x + 1) * half, y: (2 * start.y + 1) * half }
  proof starts_on_budget(start, end, half, sum)
  loop {
    // This keeps to the machine's equations.
    invariant is_after(program, start, sweeps, pen, sum)

    // The registers' energy has stayed within its budget, which keeps the pen near the circle.
    invariant is_on_budget(start, end, half, pen, sum)

    // The circle has been sound so far.
    invariant equations.fits_through(program, sweeps) and goes_round(program, start, sweeps)

    spec before = sum
    sum = Point { x: sum.x - pen.y, y: sum.y + pen.x }
    next = Point { x: sum.x >> length, y: sum.y >> length }
    proof sweep_is_sound(program, start, end, half, sweeps, pen, before, next, sum)
    if reaches(pen, next, end) {
      if cross(next, end) < 0 { return Turn { program, sweeps, start, stop: pen } }
      return Turn { program, sweeps: sweeps + 1, start, stop: next }
    }

    pen = next
    sweeps += 1
  }
}

// In every sweep, the pen stands still or moves counterclockwise, and its distance from the centre
// is within 2 steps of the one that it started at.
spec fn goes_round(program: [Instruction], start: Point, sweeps: Int) -> Bool {
  every sweep in 1..sweeps + 1 { is_round_at(program, start, sweep) }
}

spec fn is_round_at(program: [Instruction], start: Point, sweep: Int) -> Bool {
  x = start.x + equations.travel(program, x_integrator, sweep)
  y = start.y + equations.travel(program, y_integrator, sweep)
  (right, up) =
    (equations.pulse(program, x_integrator, sweep), equations.pulse(program, y_integrator, sweep))
  ((right == 0 and up == 0) or x * up - y * right > 0)
    and roots_are_within(2, x * x + y * y, start.x * start.x + start.y * start.y)
}

// Whether √a and √b differ by at most `limit`. Squaring that gives a + b - limit² ≤ 2√(ab).
pub spec fn roots_are_within(limit: Int, a: Int, b: Int) -> Bool {
  excess = a + b - limit * limit
  excess <= 0 or excess * excess <= 4 * a * b
}

// A circle grows as it's drawn, and less in longer registers. With eight times the radius, and some
// more for the smallest circles, it grows by less than a step in a turn.
fn length_for(start: Point) -> Length {
  claim 1 << result >= 8 * radius_of(start) + 256

  radius = (start.x * start.x + start.y * start.y).isqrt()
  Length(u64(8 * radius + 255).bit_width())
}

fn integrators(start: Point, length: Length) -> [Instruction; 2] {
  [
    Instruction {
      number: x_integrator,
      length,
      dx: clock,
      dy: [y_integrator + reversed, no_source],
      y: -start.y,
    },
    Instruction {
      number: y_integrator,
      length,
      dx: clock,
      dy: [x_integrator, no_source],
      y: start.x,
    },
  ]
}
