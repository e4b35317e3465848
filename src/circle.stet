// The two integrators that draw a circle, and the number of sweeps that takes them round to a given
// direction. Here the centre is always at 0,0, and the pen goes counterclockwise.
import ./plotter { Point }
import ./word { Instruction, Length, clock, no_source, reversed }

pub const max_radius = 1_000_000

// The integrators that drive the two motors. The first holds -y, and the second x.
pub const x_motor = 0x01
pub const y_motor = 0x02

// After `sweeps`, the program has brought the pen from `start` to `stop`.
pub data Turn { program: [Instruction; 2], sweeps: u32, start: Point, stop: Point }

// Positive if `b` is ahead of `a` by less than half a turn, and 0 if they're in line with the
// centre.
pub fn cross(a: Point, b: Point) -> Int { a.x * b.y - a.y * b.x }

// Whether a step from `pen` to `next` comes to the direction of `end`, or passes it.
pub fn reaches(pen: Point, next: Point, end: Point) -> Bool {
  cross(pen, end) > 0 and cross(next, end) <= 0
}

// Goes from `start` as far as it can without passing the direction of `end`. If that's the
// direction of `start` too, it goes all the way round.
pub fn turn(start: Point, end: Point) -> Turn {
  length = length_for(start)
  half = word.capacity(length) / 2

  // The angle doesn't give the sweeps exactly, so this adds up what the integrators will. `sum` is
  // the pen's place, with their remainders as its low bits.
  var pen = start, sweeps = u32(0)
  var sum = Point { x: (2 * start.x + 1) * half, y: (2 * start.y + 1) * half }
  loop {
    sum = Point { x: sum.x - pen.y, y: sum.y + pen.x }
    next = Point { x: sum.x >> length, y: sum.y >> length }
    if reaches(pen, next, end) {
      program = integrators(start, length)
      if cross(next, end) < 0 { return Turn { program, sweeps, start, stop: pen } }
      return Turn { program, sweeps: sweeps + 1, start, stop: next }
    }

    pen = next
    sweeps += 1
  }
}

// A circle grows as it's drawn, and less in longer registers. With eight times the radius, and some
// more for the smallest circles, it grows by less than a step in a turn.
fn length_for(start: Point) -> Length {
  radius = (start.x * start.x + start.y * start.y).isqrt()
  Length(u64(8 * radius + 255).bit_width())
}

fn integrators(start: Point, length: Length) -> [Instruction; 2] {
  [
    Instruction {
      number: x_motor,
      length,
      dx: clock,
      dy: [y_motor + reversed, no_source],
      y: -start.y,
    },
    Instruction { number: y_motor, length, dx: clock, dy: [x_motor, no_source], y: start.x },
  ]
}
