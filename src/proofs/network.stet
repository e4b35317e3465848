// The induction which shows that a network keeps to the equations, sweep after sweep.
part of network

pub proof fn Network.starts_as_equations(self) {
  require @is_fresh()

  claim @is_after(0)
}

// The next sweep overflows just where the equations say.
pub proof fn Network.outgrows_as_equations(self, done: Int) {
  require done >= 0, @is_after(done)

  claim every each in @integrators {
    next_y(each, @heard) == equations.y(@program(), each.instruction, done + 1)
      and outgrows(each, @heard) == equations.outgrows(@program(), each.instruction, done + 1)
  }
}

pub proof fn Network.follows_equations(self, before: Network, done: Int) {
  require done >= 0, before.is_after(done), @is_swept_from(before)

  claim @program() == before.program() and @is_after(done + 1)

  program = before.program()
  prove @program() == program
  prove every i in 0..program.size {
    has_registers_of(@integrators[i], program, done + 1)
      and @heard[program[i].number] == equations.pulse(program, program[i].number, done + 1)
  } by {
    step_follows_equations(before, self, done, i)
  }

  prove every source: Source { @heard[source] == equations.pulse(program, source, done + 1) } by {
    line_follows_equations(self, done + 1, source)
  }
}

// One integrator keeps to the equations, and so does its own line.
proof fn step_follows_equations(before: Network, after: Network, done: Int, i: Int) {
  require done >= 0,
    before.is_after(done),
    0 <= i < before.integrators.size,
    i < after.integrators.size
  require is_stepped(before.integrators[i], after.integrators[i], before.heard, after.heard)

  spec program = before.program()
  spec unit = program[i]
  claim has_registers_of(after.integrators[i], program, done + 1)
  claim after.heard[unit.number] == equations.pulse(program, unit.number, done + 1)

  stepped = after.integrators[i]
  prove has_registers_of(before.integrators[i], program, done)

  // Y agrees, since the pulses that it heard do.
  prove stepped.y == equations.y(program, unit, done + 1)

  // The sums agree, and both sides get their pulses by rounding that sum.
  prove stepped.ledger.added == equations.added(program, unit, done + 1)
  pulses_are_rounded(stepped)
  prove stepped.ledger.pulses == equations.net_pulses(program, unit, done + 1)
  prove program.find_where(each => each.number == unit.number % 0x80) == i
  prove after.heard[unit.number] == equations.pulse(program, unit.number, done + 1)
}

// The integrators' own lines decide all the others: reversed, unused, the clock and no source.
proof fn line_follows_equations(network: Network, sweep: Int, source: Source) {
  spec program = network.program()

  require sweep > 0
  require every i in 0..program.size {
    network.heard[program[i].number] == equations.pulse(program, program[i].number, sweep)
  }

  claim network.heard[source] == equations.pulse(program, source, sweep)
}

// A remainder that starts half full makes the count of pulses the rounded sum.
proof fn pulses_are_rounded(integrator: Integrator) {
  spec worth = equations.worth(integrator.instruction)
  claim integrator.ledger.pulses == (integrator.ledger.added + worth / 2).floor_div(worth)
}
