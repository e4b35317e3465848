// Why the order of a motor's two sources doesn't matter.
part of curve

// Swapping the sources of either motor, or of both, changes neither the drawing nor the miss. A run
// that overflows has neither, and `run` claims that the motors have no say in that.
pub proof fn swap_is_ignored(panel: Panel, x: Motor, y: Motor, network: Network) {
  require network.is_fresh(), is_reordering(x, panel.x), is_reordering(y, panel.y)
  require equations.fits_through(network.program(), panel.sweeps)

  spec swapped = Panel { ..panel, x, y }
  claim run(swapped, network).stroke == run(panel, network).stroke

  paths_agree(network.program(), panel, swapped, panel.sweeps)
}

spec fn is_reordering(a: Motor, b: Motor) -> Bool {
  a == b or (a.second == b.first and b.second == a.first)
}

proof fn paths_agree(program: [Instruction], a: Panel, b: Panel, sweep: Int) {
  require is_reordering(a.x, b.x), is_reordering(a.y, b.y)

  claim path(program, a, sweep) == path(program, b, sweep)

  if sweep > 0 { paths_agree(program, a, b, sweep - 1) }
}
