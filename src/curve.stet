// A curve is one run of the machine: a network, and the two of its streams that drive the pen.
import ./equations
import ./network { Network, Overflow }
import ./plotter { Point, Step, Stroke }
import ./word { Instruction, Source }

// The settings of the machine's panel for one curve.
pub data Panel { x: Source, y: Source, start: Point, sweeps: u32 }

// The machine, as the program has wired it for one run.
pub data Setup { panel: Panel, network: Network }

pub fn Setup.new(panel: Panel, program: [Instruction]) -> Setup {
  require every i, unit in program { unit.number == i + 1 }

  claim result.panel == panel and result.network.is_fresh() and result.network.program() == program

  network = Network.new(program) catch _ { panic("the program's own wiring is sound") }
  proof permutation_sorted(network.program(), program, (a, b) => a.number < b.number)
  Setup { panel, network }
}

// Where the pen is after a sweep.
pub spec fn Setup.x(self, sweep: Int) -> Int {
  @panel.start.x + equations.travel(@network.program(), @panel.x, sweep)
}

pub spec fn Setup.y(self, sweep: Int) -> Int {
  @panel.start.y + equations.travel(@network.program(), @panel.y, sweep)
}

// It's ready to run, it never overflows, and it leaves the pen at `end`.
pub spec fn Setup.ends_at(self, end: Point) -> Bool {
  @network.is_fresh()
    and equations.fits_through(@network.program(), @panel.sweeps)
    and @x(@panel.sweeps) == end.x
    and @y(@panel.sweeps) == end.y
}

// Each starts where the last one ended, and together they take the pen from `from` to `to`.
pub spec fn is_chain(setups: [Setup], from: Point, to: Point) -> Bool {
  junction(setups, 0, to) == from
    and every i, setup in setups { setup.ends_at(junction(setups, i + 1, to)) }
}

pub spec fn junction(setups: [Setup], done: Int, to: Point) -> Point {
  if setups.get(done) is some(next) { next.panel.start } else { to }
}

// `network` has the registers as the last sweep left them.
pub data Plot { stroke: Stroke, network: Network }

// Sweeps are counted from 1.
pub data Stopped { sweep: Int, overflow: Overflow }

pub fn run(panel: Panel, take network: Network) -> Plot fails Stopped {
  proved require network.is_fresh()

  claim never panics
  claim terminates

  // It stops exactly when some Y outgrows its register, and says truly which and when.
  spec program = (old network).program()
  claim succeeds == equations.fits_through(program, panel.sweeps)
  claim if fails Stopped { sweep, overflow } {
    1 <= sweep <= panel.sweeps and is_first_overflow(program, sweep, overflow)
  }

  // The registers are those of the last sweep, and the pen took each sweep's step, in order.
  claim if succeeds {
    result.network.program() == program and result.network.is_after(panel.sweeps)
  }

  claim if succeeds { is_drawn(result.stroke, program, panel) }

  // However it got there, the pen ends up as far from its start as its sources' net pulses.
  claim if succeeds {
    is_net_pulses(result.stroke.travel_x(), panel.x, panel.sweeps, result.network)
      and is_net_pulses(result.stroke.travel_y(), panel.y, panel.sweeps, result.network)
  }

  claim if succeeds {
    result.stroke.travel_x() == equations.travel(program, panel.x, panel.sweeps)
      and result.stroke.travel_y() == equations.travel(program, panel.y, panel.sweeps)
  }

  proof network.starts_as_equations()
  var stroke = Stroke { start: panel.start }
  for done in 0..Int(panel.sweeps) {
    invariant network.program() == program and network.is_after(done)
    invariant equations.fits_through(program, done)
    invariant moves(stroke) == path(program, panel, done)
    invariant stroke.travel_x() == equations.travel(program, panel.x, done)
    invariant stroke.travel_y() == equations.travel(program, panel.y, done)

    spec before = network
    proof before.outgrows_as_equations(done)
    network.sweep() catch overflow { fail Stopped { sweep: done + 1, overflow } }
    proof network.follows_equations(before, done)
    stroke.add(Step { x: network.pulse(panel.x), y: network.pulse(panel.y) })
  }

  // These tie each motor's travel to its integrator's ledger.
  proof equations.travel_is_net_pulses(program, panel.x, panel.sweeps)
  proof equations.travel_is_net_pulses(program, panel.y, panel.sweeps)
  Plot { stroke, network }
}

// Nothing overflowed in an earlier sweep, or has a lower number and overflowed in this one.
spec fn is_first_overflow(program: [Instruction], sweep: Int, overflow: Overflow) -> Bool {
  named = overflow.instruction
  program.has(named)
    and equations.outgrows(program, named, sweep)
    and overflow.y == equations.y(program, named, sweep)
    and equations.fits_through(program, sweep - 1)
    and every unit in program {
      if equations.outgrows(program, unit, sweep) { named.number <= unit.number }
    }
}

pub spec fn is_drawn(stroke: Stroke, program: [Instruction], panel: Panel) -> Bool {
  stroke.start == panel.start and moves(stroke) == path(program, panel, panel.sweeps)
}

spec data Move { x: Int, y: Int }

spec fn moves(stroke: Stroke) -> [Move] { stroke.steps.map(step => Move { x: step.x, y: step.y }) }

// The pulses of the pen's two sources in each sweep so far, but for the sweeps where neither
// pulsed.
spec fn path(program: [Instruction], panel: Panel, sweep: Int) -> [Move] {
  if sweep <= 0 { return [] }
  earlier = path(program, panel, sweep - 1)
  x = equations.pulse(program, panel.x, sweep)
  y = equations.pulse(program, panel.y, sweep)
  if x == 0 and y == 0 { earlier } else { earlier + [Move { x, y }] }
}

// This doesn't use the equations. An integrator's net pulses are those in its own ledger.
spec fn is_net_pulses(travel: Int, source: Source, sweeps: Int, after: Network) -> Bool {
  forward = if source < 0x80 { travel } else { -travel }
  match source % 0x80 {
    0x00 => forward == 0
    0x7f => forward == sweeps
    else => every each in after.integrators {
      if each.instruction.number == source % 0x80 { forward == each.ledger.pulses }
    }
  }
}
