// A curve is one run of the machine: a network, and the two of its streams that drive the pen.
import ./network { Network, Overflow }
import ./plotter { Point, Step, Stroke }
import ./word { Source }

// The settings of the machine's panel for one curve.
pub data Panel { x: Source, y: Source, start: Point, sweeps: u32 }

// `network` has the registers as the last sweep left them.
pub data Plot { stroke: Stroke, network: Network }

// Sweeps are counted from 1.
pub data Stopped { sweep: Int, overflow: Overflow }

pub fn run(panel: Panel, take network: Network) -> Plot fails Stopped {
  var stroke = Stroke { start: panel.start }
  for done in 0..Int(panel.sweeps) {
    network.sweep() catch overflow { fail Stopped { sweep: done + 1, overflow } }
    stroke.add(Step { x: network.pulse(panel.x), y: network.pulse(panel.y) })
  }

  Plot { stroke, network }
}
