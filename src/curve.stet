// A curve is one run of the machine: a network, and those of its streams that drive the pen.
import ./equations
import ./network { Network, Overflow }
import ./plotter { Drive, Point, Step, Stroke }
import ./word { Instruction, Source, no_source }

// The sources that one of the pen's motors follows, as its card gives them.
pub data Motor { first: Source, second: Source? = none }

pub fn Motor.sources(self) -> [Source; 2] { [@first, @second else no_source] }

inline fn Motor.drive(self, network: Network) -> Drive {
  [first, second] = @sources()
  network.pulse(first) + network.pulse(second)
}

// What the equations give for the motor's net pulses in one sweep, and in all the sweeps up to it.
spec fn Motor.pulses(self, program: [Instruction], sweep: Int) -> Int {
  equations.pulse(program, @first, sweep)
    + if @second is some(other) { equations.pulse(program, other, sweep) } else { 0 }
}

pub spec fn Motor.travel(self, program: [Instruction], sweep: Int) -> Int {
  equations.travel(program, @first, sweep)
    + if @second is some(other) { equations.travel(program, other, sweep) } else { 0 }
}

// The settings of the machine's panel for one curve.
pub data Panel { x: Motor, y: Motor, start: Point, sweeps: u32 }

// The machine, as the program has wired it for one run.
pub data Setup { panel: Panel, network: Network }

pub fn Setup.new(panel: Panel, program: [Instruction]) -> Setup {
  require every i, unit in program { unit.number == i + 1 }

  claim result.panel == panel and result.network.is_fresh() and result.network.program() == program

  network = Network.new(program) catch _ { panic("the program's own wiring is sound") }
  proof permutation_sorted(network.program(), program, (a, b) => a.number < b.number)
  Setup { panel, network }
}

// Where the pen is after a sweep.
pub spec fn Setup.x(self, sweep: Int) -> Int {
  @panel.start.x + @panel.x.travel(@network.program(), sweep)
}

pub spec fn Setup.y(self, sweep: Int) -> Int {
  @panel.start.y + @panel.y.travel(@network.program(), sweep)
}

// It's ready to run, it never overflows, and it leaves the pen at `end`.
pub spec fn Setup.ends_at(self, end: Point) -> Bool {
  @network.is_fresh()
    and equations.fits_through(@network.program(), @panel.sweeps)
    and @x(@panel.sweeps) == end.x
    and @y(@panel.sweeps) == end.y
}

// Each starts where the last one ended, and together they take the pen from `from` to `to`.
pub spec fn is_chain(setups: [Setup], from: Point, to: Point) -> Bool {
  junction(setups, 0, to) == from
    and every i, setup in setups { setup.ends_at(junction(setups, i + 1, to)) }
}

pub spec fn junction(setups: [Setup], done: Int, to: Point) -> Point {
  if setups.get(done) is some(next) { next.panel.start } else { to }
}

// `network` has the registers as the last sweep left them.
pub data Plot { stroke: Stroke, network: Network }

// Sweeps are counted from 1.
pub data Stopped { sweep: Int, overflow: Overflow }

pub fn run(panel: Panel, take network: Network) -> Plot fails Stopped {
  proved require network.is_fresh()

  claim never panics
  claim terminates

  // It stops exactly when some Y outgrows its register, and says truly which and when.
  spec program = (old network).program()
  claim succeeds == equations.fits_through(program, panel.sweeps)
  claim if fails Stopped { sweep, overflow } {
    1 <= sweep <= panel.sweeps and is_first_overflow(program, sweep, overflow)
  }

  // The registers are those of the last sweep, and the pen took each sweep's steps, in order.
  claim if succeeds {
    result.network.program() == program and result.network.is_after(panel.sweeps)
  }

  claim if succeeds { is_drawn(result.stroke, program, panel) }

  // However it got there, the pen ends up as far from its start as its sources' net pulses.
  claim if succeeds {
    is_net_pulses(result.stroke.travel_x(), panel.x, panel.sweeps, result.network)
      and is_net_pulses(result.stroke.travel_y(), panel.y, panel.sweeps, result.network)
  }

  claim if succeeds {
    result.stroke.travel_x() == panel.x.travel(program, panel.sweeps)
      and result.stroke.travel_y() == panel.y.travel(program, panel.sweeps)
  }

  proof network.starts_as_equations()
  var stroke = Stroke { start: panel.start }
  for done in 0..Int(panel.sweeps) {
    invariant network.program() == program and network.is_after(done)
    invariant equations.fits_through(program, done)
    invariant moves(stroke) == path(program, panel, done)
    invariant stroke.travel_x() == panel.x.travel(program, done)
    invariant stroke.travel_y() == panel.y.travel(program, done)

    spec before = network
    proof before.outgrows_as_equations(done)
    network.sweep() catch overflow { fail Stopped { sweep: done + 1, overflow } }
    proof network.follows_equations(before, done)

    // `follow` would do for any curve, but it makes a small network's sweep a fifth slower.
    if panel.x.second is none and panel.y.second is none {
      stroke.add(Step { x: network.pulse(panel.x.first), y: network.pulse(panel.y.first) })
    } else {
      stroke.follow(panel.x.drive(network), panel.y.drive(network))
    }
  }

  // This ties each source's travel to its integrator's ledger.
  prove every source: Source {
    equations.travel(program, source, panel.sweeps) == net_pulses(source, panel.sweeps, network)
  } by {
    equations.travel_is_net_pulses(program, source, panel.sweeps)
  }

  Plot { stroke, network }
}

// Nothing overflowed in an earlier sweep, or has a lower number and overflowed in this one.
spec fn is_first_overflow(program: [Instruction], sweep: Int, overflow: Overflow) -> Bool {
  named = overflow.instruction
  program.has(named)
    and equations.outgrows(program, named, sweep)
    and overflow.y == equations.y(program, named, sweep)
    and equations.fits_through(program, sweep - 1)
    and every unit in program {
      if equations.outgrows(program, unit, sweep) { named.number <= unit.number }
    }
}

pub spec fn is_drawn(stroke: Stroke, program: [Instruction], panel: Panel) -> Bool {
  stroke.start == panel.start and moves(stroke) == path(program, panel, panel.sweeps)
}

spec data Move { x: Int, y: Int }

spec fn moves(stroke: Stroke) -> [Move] { stroke.steps.map(step => Move { x: step.x, y: step.y }) }

// The pen's steps so far. In each sweep, it takes one if either motor has a pulse, and another if
// either has two.
spec fn path(program: [Instruction], panel: Panel, sweep: Int) -> [Move] {
  if sweep <= 0 { return [] }
  (x, y) = (panel.x.pulses(program, sweep), panel.y.pulses(program, sweep))
  path(program, panel, sweep - 1) + nth_move(1, x, y) + nth_move(2, x, y)
}

spec fn nth_move(n: Int, x: Int, y: Int) -> [Move] {
  if x.abs() < n and y.abs() < n { [] } else { [Move { x: nth_step(n, x), y: nth_step(n, y) }] }
}

spec fn nth_step(n: Int, pulses: Int) -> Int {
  if pulses.abs() >= n { pulses.sign() } else { 0 }
}

// No pulse of either source is lost or made up.
spec fn is_net_pulses(travel: Int, motor: Motor, sweeps: Int, after: Network) -> Bool {
  travel
    == net_pulses(motor.first, sweeps, after)
      + if motor.second is some(other) { net_pulses(other, sweeps, after) } else { 0 }
}

// This doesn't use the equations. An integrator's net pulses are those in its own ledger.
spec fn net_pulses(source: Source, sweeps: Int, after: Network) -> Int {
  sign = if source < 0x80 { 1 } else { -1 }
  if source % 0x80 == 0x7f { return sign * sweeps }
  at = after.integrators.find_where(each => each.instruction.number == source % 0x80) else return 0
  sign * after.integrators[at].ledger.pulses
}

// Swapping the sources of either motor, or of both, changes neither the drawing nor the miss. A run
// that overflows has neither, and `run` claims that the motors have no say in that.
pub proof fn swap_is_ignored(panel: Panel, x: Motor, y: Motor, network: Network) {
  require network.is_fresh(), is_reordering(x, panel.x), is_reordering(y, panel.y)
  require equations.fits_through(network.program(), panel.sweeps)

  spec swapped = Panel { ..panel, x, y }
  claim run(swapped, network).stroke == run(panel, network).stroke

  paths_agree(network.program(), panel, swapped, panel.sweeps)
}

spec fn is_reordering(a: Motor, b: Motor) -> Bool {
  a == b or (a.second == b.first and b.second == a.first)
}

proof fn paths_agree(program: [Instruction], a: Panel, b: Panel, sweep: Int) {
  require is_reordering(a.x, b.x), is_reordering(a.y, b.y)

  claim path(program, a, sweep) == path(program, b, sweep)

  if sweep > 0 { paths_agree(program, a, b, sweep - 1) }
}
