// One integrator: a register Y, and a register R that Y is added to. R's carries and borrows are
// the integrator's pulses, so it emits them at Y / capacity times the rate of dx.
must not panic

import ./word { Instruction, Length, capacity }

pub type Pulse = i8 where -1 <= it <= 1

// What the two dy inputs deliver in one sweep.
pub type Adjustment = Int where -2 <= it <= 2

// The value that Y would have taken.
pub data Outgrown { y: Int }

// An integrator's whole history: the sum of all that was added to R, and its positive pulses less
// its negative ones.
pub spec data Ledger { added: Int, pulses: Int }

pub type Integrator {
  pub readonly instruction: Instruction,
  pub readonly capacity: Int,
  pub readonly y: Int,
  pub readonly r: Int,
  pub readonly has_pulsed: Bool = false,
  pub readonly peak: Int,  // The largest magnitude that Y has had.
  pub readonly ledger: ProofOnly<Ledger> = proof_only(Ledger { added: 0, pulses: 0 }),
}
  claim @capacity == capacity(@instruction.length)
  claim -@peak <= @y <= @peak < @capacity and 0 <= @r < @capacity
  claim if @has_pulsed { @peak > 0 }

  // The pulses and the remainder account exactly for everything that was ever added.
  claim @ledger.added == @ledger.pulses * @capacity + (@r - @capacity / 2)

// Nothing has happened to it yet.
pub spec fn Integrator.is_fresh(self) -> Bool {
  @y == @instruction.y
    and 2 * @r == 1 << @instruction.length
    and @peak == @y.abs()
    and not @has_pulsed
    and @ledger.added == 0
    and @ledger.pulses == 0
}

// R starts half full, so that the count of pulses is the sum rounded to the nearest, and not down.
pub fn Integrator.new(instruction: Instruction) -> Integrator {
  claim result.instruction == instruction and result.is_fresh()

  full = capacity(instruction.length)
  Integrator {
    instruction,
    capacity: full,
    y: instruction.y,
    r: full / 2,
    peak: instruction.y.abs(),
  }
}

// Adjusts Y by dy, and then adds it to R or subtracts it, as dx says. Returns R's overflow.
pub inline fn Integrator.step(edit self, dx: Pulse, dy: Adjustment) -> Pulse fails Outgrown {
  claim succeeds == ((old @y + dy).abs() < @capacity)
  claim if fails { identical(self, old self) }
  claim @instruction == old @instruction
  claim if succeeds {
    @y == old @y + dy
      and @ledger.added == old @ledger.added + @y * dx
      and @ledger.pulses == old @ledger.pulses + result
  }

  // The warnings rest on these two.
  claim if succeeds {
    @peak == max(old @peak, @y.abs()) and @has_pulsed == (old @has_pulsed or result != 0)
  }

  y = @y + dy
  if y.abs() > @peak {
    if y.abs() >= @capacity { fail Outgrown { y } }
    @peak = y.abs()
  }

  // The machine adds, subtracts or does nothing. This product does the same without a branch.
  sum = @r + y * dx
  pulse = sum >> @instruction.length
  @y = y
  @r = sum & (@capacity - 1)
  @has_pulsed |= pulse != 0
  @ledger = proof_only(Ledger { added: @ledger.added + y * dx, pulses: @ledger.pulses + pulse })
  Pulse(pulse)
}
