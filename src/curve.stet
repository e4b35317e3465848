// A curve is one run of the machine: a network, and the two of its streams that drive the pen.
import ./network { Network, Overflow }
import ./plotter { Point, Step, Stroke }
import ./word { Source }

// The settings of the machine's panel for one curve.
pub data Panel { x: Source, y: Source, start: Point, sweeps: u32 }

// `network` has the registers as the last sweep left them.
pub data Plot { stroke: Stroke, network: Network }

// Sweeps are counted from 1.
pub data Stopped { sweep: Int, overflow: Overflow }

pub fn run(panel: Panel, take network: Network) -> Plot fails Stopped {
  claim if succeeds { result.stroke.start == panel.start }
  claim if succeeds {
    follows(result.stroke.steps.sum(step => Int(step.x)), panel.x, old network, result.network)
      and follows(
        result.stroke.steps.sum(step => Int(step.y)),
        panel.y,
        old network,
        result.network,
      )
  }

  var stroke = Stroke { start: panel.start }
  for done in 0..Int(panel.sweeps) {
    network.sweep() catch overflow { fail Stopped { sweep: done + 1, overflow } }
    stroke.add(Step { x: network.pulse(panel.x), y: network.pulse(panel.y) })
  }

  Plot { stroke, network }
}

// If an integrator drives a motor, the pen's travel is exactly that integrator's net pulses.
spec fn follows(travel: Int, source: Source, before: Network, after: Network) -> Bool {
  after.integrators.size == before.integrators.size and every i in 0..after.integrators.size {
    number = after.integrators[i].instruction.number
    pulses = after.integrators[i].ledger.pulses - before.integrators[i].ledger.pulses
    (source != number or travel == pulses) and (source != number + 128 or travel == -pulses)
  }
}
