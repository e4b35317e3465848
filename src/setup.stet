// A curve that's ready to run, and the chains of them that draw an outline's pieces.
import ./curve { Panel }
import ./equations
import ./network { Network }
import ./plotter { Point }
import ./word { Instruction }

// The machine, as a deck or the program has wired it for one run.
pub data Setup { panel: Panel, network: Network }

// Loads the program's own wiring for a line or an arc. A deck's words may be miswired, so they
// don't come this way.
pub fn Setup.new(panel: Panel, program: [Instruction]) -> Setup {
  require every i, unit in program { unit.number == i + 1 }

  claim result.panel == panel and result.network.is_fresh() and result.network.program() == program

  network = Network.new(program) catch _ { panic("the program's own wiring is sound") }
  proof permutation_sorted(network.program(), program, (a, b) => a.number < b.number)
  Setup { panel, network }
}

// Where the pen is after a sweep.
pub spec fn Setup.x(self, sweep: Int) -> Int {
  @panel.start.x + @panel.x.travel(@network.program(), sweep)
}

pub spec fn Setup.y(self, sweep: Int) -> Int {
  @panel.start.y + @panel.y.travel(@network.program(), sweep)
}

// It's ready to run, it never overflows, and it leaves the pen at `end`.
pub spec fn Setup.ends_at(self, end: Point) -> Bool {
  @network.is_fresh()
    and equations.fits_through(@network.program(), @panel.sweeps)
    and @x(@panel.sweeps) == end.x
    and @y(@panel.sweeps) == end.y
}

// Each starts where the last one ended, and together they take the pen from `from` to `to`.
pub spec fn is_chain(setups: [Setup], from: Point, to: Point) -> Bool {
  junction(setups, 0, to) == from
    and every i, setup in setups { setup.ends_at(junction(setups, i + 1, to)) }
}

pub spec fn junction(setups: [Setup], done: Int, to: Point) -> Point {
  if setups.get(done) is some(next) { next.panel.start } else { to }
}
