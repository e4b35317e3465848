// A curve is one run of the machine: a network, and those of its streams that drive the pen.
part proofs/curve

import ./equations
import ./motor { Motor }
import ./network { Network, Overflow }
import ./plotter { Point, Step, Stroke }
import ./word { Instruction, Source }

// The settings of the machine's panel for one curve.
pub data Panel { x: Motor, y: Motor, start: Point, sweeps: u32 }

// `network` has the registers as the last sweep left them.
pub data Plot { stroke: Stroke, network: Network }

// Sweeps are counted from 1.
pub data Stopped { sweep: Int, overflow: Overflow }

// Sweeps the network as many times as the panel says, and moves the pen after each sweep.
pub fn run(panel: Panel, take network: Network) -> Plot fails Stopped {
  proved require network.is_fresh()

  claim never panics
  claim terminates

  // It stops exactly when some Y outgrows its register, and says truly which and when.
  spec program = (old network).program()
  claim succeeds == equations.fits_through(program, panel.sweeps)
  claim if fails Stopped { sweep, overflow } {
    1 <= sweep <= panel.sweeps and is_first_overflow(program, sweep, overflow)
  }

  // The registers are those of the last sweep, and the pen took each sweep's steps, in order.
  claim if succeeds {
    result.network.program() == program and result.network.is_after(panel.sweeps)
  }

  claim if succeeds { is_drawn(result.stroke, program, panel) }

  // However it got there, the pen ends up as far from its start as its sources' net pulses.
  claim if succeeds {
    is_net_pulses(result.stroke.travel_x(), panel.x, panel.sweeps, result.network)
      and is_net_pulses(result.stroke.travel_y(), panel.y, panel.sweeps, result.network)
  }

  claim if succeeds {
    result.stroke.travel_x() == panel.x.travel(program, panel.sweeps)
      and result.stroke.travel_y() == panel.y.travel(program, panel.sweeps)
  }

  proof network.starts_as_equations()
  var stroke = Stroke { start: panel.start }
  for done in 0..Int(panel.sweeps) {
    invariant network.program() == program and network.is_after(done)
    invariant equations.fits_through(program, done)
    invariant moves(stroke) == path(program, panel, done)
    invariant stroke.travel_x() == panel.x.travel(program, done)
    invariant stroke.travel_y() == panel.y.travel(program, done)

    spec before = network
    proof before.outgrows_as_equations(done)
    network.sweep() catch overflow { fail Stopped { sweep: done + 1, overflow } }
    proof network.follows_equations(before, done)

    // `follow` would do for any curve, but it makes a small network's sweep a fifth slower.
    if panel.x.second is none and panel.y.second is none {
      stroke.add(Step { x: network.pulse(panel.x.first), y: network.pulse(panel.y.first) })
    } else {
      stroke.follow(panel.x.drive(network), panel.y.drive(network))
    }
  }

  // This ties each source's travel to its integrator's ledger.
  prove every source: Source {
    equations.travel(program, source, panel.sweeps) == net_pulses(source, panel.sweeps, network)
  } by {
    equations.travel_is_net_pulses(program, source, panel.sweeps)
  }

  Plot { stroke, network }
}

// Nothing overflowed in an earlier sweep, or has a lower number and overflowed in this one.
spec fn is_first_overflow(program: [Instruction], sweep: Int, overflow: Overflow) -> Bool {
  named = overflow.instruction
  program.has(named)
    and equations.outgrows(program, named, sweep)
    and overflow.y == equations.y(program, named, sweep)
    and equations.fits_through(program, sweep - 1)
    and every unit in program {
      if equations.outgrows(program, unit, sweep) { named.number <= unit.number }
    }
}

pub spec fn is_drawn(stroke: Stroke, program: [Instruction], panel: Panel) -> Bool {
  stroke.start == panel.start and moves(stroke) == path(program, panel, panel.sweeps)
}

spec data Move { x: Int, y: Int }

spec fn moves(stroke: Stroke) -> [Move] { stroke.steps.map(step => Move { x: step.x, y: step.y }) }

// The pen's steps so far. In each sweep, it takes one if either motor has a pulse, and another if
// either has two.
spec fn path(program: [Instruction], panel: Panel, sweep: Int) -> [Move] {
  if sweep <= 0 { return [] }
  (x, y) = (panel.x.pulses(program, sweep), panel.y.pulses(program, sweep))
  path(program, panel, sweep - 1) + nth_move(1, x, y) + nth_move(2, x, y)
}

spec fn nth_move(n: Int, x: Int, y: Int) -> [Move] {
  if x.abs() < n and y.abs() < n { [] } else { [Move { x: nth_step(n, x), y: nth_step(n, y) }] }
}

spec fn nth_step(n: Int, pulses: Int) -> Int {
  if pulses.abs() >= n { pulses.sign() } else { 0 }
}

// No pulse of either source is lost or made up.
spec fn is_net_pulses(travel: Int, motor: Motor, sweeps: Int, after: Network) -> Bool {
  travel == motor.total(source => net_pulses(source, sweeps, after))
}

// This doesn't use the equations. An integrator's net pulses are those in its own ledger.
spec fn net_pulses(source: Source, sweeps: Int, after: Network) -> Int {
  sign = if source < 0x80 { 1 } else { -1 }
  if source % 0x80 == 0x7f { return sign * sweeps }
  at = after.integrators.find_where(each => each.instruction.number == source % 0x80) else return 0
  sign * after.integrators[at].ledger.pulses
}
