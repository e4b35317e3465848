// Why the circle stays round. Its registers have an *energy*, which is about the square of the
// radius. A sweep never lowers it, and only raises it when the pen steps, by a bounded amount. The
// pen has a bounded number of steps left before it reaches the end, so the energy has a budget, and
// that keeps the pen within 2 steps of the circle.
part of circle

spec fn norm(place: Point) -> Int { place.x * place.x + place.y * place.y }
spec fn ahead(a: Point, b: Point) -> Int { a.x * b.y - a.y * b.x }
spec fn motor_steps(a: Point, b: Point) -> Int { (b.x - a.x).abs() + (b.y - a.y).abs() }

spec fn is_inside(place: Point, bound: Int) -> Bool {
  place.x.abs() <= bound and place.y.abs() <= bound
}

spec fn root(n: Int) -> Int {
  claim result >= 0 and if n >= 0 { result * result <= n < (result + 1) * (result + 1) }

  if n <= 0 { return 0 }
  below = root(n - 1)
  if (below + 1) * (below + 1) <= n { below + 1 } else { below }
}

spec fn radius_of(start: Point) -> Int { root(norm(start)) }

// A remainder, counted from half full.
spec fn excess(half: Int, whole: Int, sum: Int) -> Int { sum - (2 * whole + 1) * half }

spec fn is_rounded(half: Int, pen: Point, sum: Point) -> Bool {
  -half <= excess(half, pen.x, sum.x) < half and -half <= excess(half, pen.y, sum.y) < half
}

spec fn is_sweep(half: Int, pen: Point, before: Point, next: Point, sum: Point) -> Bool {
  sum.x == before.x - pen.y and sum.y == before.y + pen.x and is_rounded(half, next, sum)
}

spec fn axis_energy(half: Int, whole: Int, sum: Int) -> Int {
  half * whole * whole + whole * excess(half, whole, sum)
}

spec fn energy(half: Int, pen: Point, sum: Point) -> Int {
  axis_energy(half, pen.x, sum.x) + axis_energy(half, pen.y, sum.y)
}

// A motor stands still, or takes one step with the sign of its rate.
spec fn follows(step: Int, rate: Int) -> Bool {
  step == 0 or (step == 1 and rate > 0) or (step == -1 and rate < 0)
}

spec fn is_step(pen: Point, next: Point) -> Bool {
  follows(next.x - pen.x, -pen.y) and follows(next.y - pen.y, pen.x)
}

spec fn quadrant(place: Point) -> Int {
  if place.x > 0 and place.y >= 0 { return 0 }
  if place.x <= 0 and place.y > 0 { return 1 }
  if place.x < 0 and place.y <= 0 { 2 } else { 3 }
}

// The most steps that the motors can take before the pen leaves the quadrant that it ends in.
spec fn steps_left(pen: Point, end: Point, bound: Int) -> Int {
  in_this_quadrant = bound + match quadrant(pen) {
    0 => pen.x - pen.y
    1 => pen.x + pen.y
    2 => pen.y - pen.x
    else => -pen.x - pen.y
  }

  in_this_quadrant + match quadrant(end) - quadrant(pen) {
    1 | -3 => 2 * bound
    2 | -2 => 4 * bound
    3 | -1 => 6 * bound
    else => if ahead(pen, end) > 0 { 0 } else { 8 * bound }
  }
}

spec fn is_on_budget(start: Point, end: Point, half: Int, pen: Point, sum: Point) -> Bool {
  bound = radius_of(start) + 2
  gained = energy(half, pen, sum) - half * norm(start)
  is_rounded(half, pen, sum)
    and is_inside(pen, bound)
    and 0 <= gained <= bound * (10 * bound - steps_left(pen, end, bound))
}

proof fn starts_on_budget(start: Point, end: Point, half: Int, sum: Point) {
  require half > 0, excess(half, start.x, sum.x) == 0, excess(half, start.y, sum.y) == 0

  claim is_on_budget(start, end, half, start, sum)

  bound = radius_of(start) + 2
  norm_bounds(start, bound)
  mul_nonnegative(bound, 10 * bound - steps_left(start, end, bound))
}

proof fn norm_bounds(place: Point, bound: Int) {
  require bound >= 0, norm(place) < (bound + 1) * (bound + 1)

  claim is_inside(place, bound)
}

proof fn axis_gains(half: Int, whole: Int, sum: Int, rate: Int, next: Int, bound: Int) {
  require rate.abs() <= bound <= half
  require -half <= excess(half, whole, sum) < half, -half <= excess(half, next, sum + rate) < half

  claim follows(next - whole, rate)
  claim 0
    <= axis_energy(half, next, sum + rate) - axis_energy(half, whole, sum) - whole * rate
    <= bound * (next - whole).abs()
}

proof fn step_is_counted(pen: Point, next: Point, end: Point, bound: Int) {
  require is_step(pen, next), is_inside(pen, bound), is_inside(next, bound)
  require pen.x != 0 or pen.y != 0, end.x != 0 or end.y != 0
  require not (ahead(pen, end) > 0 and ahead(next, end) <= 0)

  claim steps_left(next, end, bound) + motor_steps(pen, next) <= steps_left(pen, end, bound)
}

// The last step may leave the last quadrant, so the budget has room for one more.
proof fn budget_keeps_it_round(start: Point, radius: Int, half: Int, pen: Point, sum: Point) {
  require radius >= 1, radius * radius <= norm(start) < (radius + 1) * (radius + 1)
  require half >= 4 * radius + 128, is_rounded(half, pen, sum)
  require 0 <= energy(half, pen, sum) - half * norm(start) <= (radius + 2) * (10 * radius + 22)

  claim is_inside(pen, radius + 2) and roots_are_within(2, norm(pen), norm(start))

  span = pen.x.abs() + pen.y.abs()
  grown = norm(pen) - norm(start)
  growth_is_small(radius, half, span, grown)
  squares_are_close(radius, norm(pen), norm(start))
}

proof fn growth_is_small(radius: Int, half: Int, span: Int, grown: Int) {
  require radius >= 1, half >= 4 * radius + 128, half * (grown + span) >= 0
  require half * (grown - span) <= (radius + 2) * (10 * radius + 22)
  require span * span <= 2 * (radius * radius + 2 * radius + grown)

  claim -span <= grown <= 4 * radius + 4 and 2 * span < 3 * radius + 8

  if grown >= span { mul_monotonic(4 * radius + 128, half, grown - span) }
  if 2 * (grown - span) >= 5 * radius - 1 {
    mul_monotonic(5 * radius - 1, 2 * (grown - span), 4 * radius + 128)
  }

  prove 2 * (grown - span) <= 5 * radius - 2
  if 2 * span >= 3 * radius + 8 {
    mul_nonnegative(2 * span - 3 * radius - 8, 2 * span + 3 * radius + 4)
  }
}

proof fn squares_are_close(radius: Int, a: Int, b: Int) {
  require a >= 1, radius >= 1, radius * radius <= b < (radius + 1) * (radius + 1)
  require a - b <= 4 * radius + 4, 2 * (b - a) < 3 * radius + 8

  claim roots_are_within(2, a, b)
}

// `pen` and `sum` are what the equations give for this sweep.
spec fn is_after(program: [Instruction], start: Point, sweep: Int, pen: Point, sum: Point) -> Bool {
  [across, up] = program else return false
  half = equations.worth(across) / 2
  equations.added(program, across, sweep) == excess(half, start.x, sum.x)
    and equations.added(program, up, sweep) == excess(half, start.y, sum.y)
    and equations.travel(program, x_integrator, sweep) == pen.x - start.x
    and equations.travel(program, y_integrator, sweep) == pen.y - start.y
    and equations.y(program, across, sweep + 1) == -pen.y
    and equations.y(program, up, sweep + 1) == pen.x
}

spec fn is_circle(program: [Instruction], half: Int) -> Bool {
  [across, up] = program else return false
  across.number == x_integrator
    and across.dy[0] == y_integrator + reversed
    and up.number == y_integrator
    and up.dy[0] == x_integrator
    and every unit in program {
      equations.worth(unit) == 2 * half and unit.dx == clock and unit.dy[1] == no_source
    }
}

proof fn pulses_are_rounded(
  program: [Instruction],
  unit: Instruction,
  sweep: Int,
  half: Int,
  first: Int,
  whole: Int,
  sum: Int,
) {
  require equations.worth(unit) == 2 * half, -half <= excess(half, whole, sum) < half
  require equations.added(program, unit, sweep) == excess(half, first, sum)

  claim equations.net_pulses(program, unit, sweep) == whole - first
}

proof fn sweep_follows_equations(
  program: [Instruction],
  start: Point,
  half: Int,
  done: Int,
  pen: Point,
  before: Point,
  next: Point,
  sum: Point,
) {
  require done >= 0, is_circle(program, half), is_after(program, start, done, pen, before)
  require is_rounded(half, pen, before), is_sweep(half, pen, before, next, sum)

  claim is_after(program, start, done + 1, next, sum)

  pulses_are_rounded(program, program[0], done, half, start.x, pen.x, before.x)
  pulses_are_rounded(program, program[1], done, half, start.y, pen.y, before.y)
  pulses_are_rounded(program, program[0], done + 1, half, start.x, next.x, sum.x)
  pulses_are_rounded(program, program[1], done + 1, half, start.y, next.y, sum.y)
  prove equations.pulse(program, x_integrator, done + 1) == next.x - pen.x
  prove equations.pulse(program, y_integrator, done + 1) == next.y - pen.y
  prove equations.pulse(program, y_integrator + reversed, done + 1) == pen.y - next.y
}

proof fn sweep_keeps_budget(
  start: Point,
  end: Point,
  half: Int,
  pen: Point,
  before: Point,
  next: Point,
  sum: Point,
) {
  require norm(start) > 0, end.x != 0 or end.y != 0, half >= 4 * radius_of(start) + 128
  require is_on_budget(start, end, half, pen, before), is_sweep(half, pen, before, next, sum)

  claim is_step(pen, next) and roots_are_within(2, norm(next), norm(start))
  claim (ahead(pen, end) > 0 and ahead(next, end) <= 0) or is_on_budget(start, end, half, next, sum)

  bound = radius_of(start) + 2
  axis_gains(half, pen.x, before.x, -pen.y, next.x, bound)
  axis_gains(half, pen.y, before.y, pen.x, next.y, bound)

  spent = 10 * bound - steps_left(pen, end, bound) + motor_steps(pen, next)
  prove 0 <= energy(half, next, sum) - half * norm(start) <= bound * spent
  budget_keeps_it_round(start, radius_of(start), half, next, sum)
  if not (ahead(pen, end) > 0 and ahead(next, end) <= 0) { step_is_counted(pen, next, end, bound) }
}

proof fn step_goes_forward(pen: Point, next: Point) {
  require is_step(pen, next)

  claim next == pen or next.x * (next.y - pen.y) - next.y * (next.x - pen.x) > 0
}

proof fn sweep_is_sound(
  program: [Instruction],
  start: Point,
  end: Point,
  half: Int,
  done: Int,
  pen: Point,
  before: Point,
  next: Point,
  sum: Point,
) {
  require norm(start) > 0, end.x != 0 or end.y != 0, half >= 4 * radius_of(start) + 128
  require done >= 0, is_circle(program, half), is_after(program, start, done, pen, before)
  require is_on_budget(start, end, half, pen, before), is_sweep(half, pen, before, next, sum)
  require equations.fits_through(program, done), goes_round(program, start, done)

  claim is_after(program, start, done + 1, next, sum)
  claim equations.fits_through(program, done + 1) and goes_round(program, start, done + 1)
  claim (ahead(pen, end) > 0 and ahead(next, end) <= 0) or is_on_budget(start, end, half, next, sum)

  sweep_follows_equations(program, start, half, done, pen, before, next, sum)
  sweep_keeps_budget(start, end, half, pen, before, next, sum)
  step_goes_forward(pen, next)
}
