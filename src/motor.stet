// One of the pen's two motors, which follows one source or two.
import ./equations
import ./network { Network }
import ./plotter { Drive }
import ./word { Instruction, Source, no_source }

// The sources that one of the pen's motors follows, as its card gives them.
pub data Motor { first: Source, second: Source? = none }

// A missing second source is `no_source` here, so that the code can treat every motor alike.
pub fn Motor.sources(self) -> [Source; 2] { [@first, @second else no_source] }

// The motor's net pulses in the latest sweep.
pub inline fn Motor.drive(self, network: Network) -> Drive {
  [first, second] = @sources()
  network.pulse(first) + network.pulse(second)
}

// Adds up an amount over the sources that the card gave. It doesn't use `sources`, since the claims
// that are built on it check that function, and a slip there would otherwise change both.
pub spec fn Motor.total(self, amount: fn(Source) -> Int) -> Int {
  amount(@first) + if @second is some(other) { amount(other) } else { 0 }
}

// What the equations give for the motor's net pulses in one sweep, and in all the sweeps up to it.
pub spec fn Motor.pulses(self, program: [Instruction], sweep: Int) -> Int {
  @total(source => equations.pulse(program, source, sweep))
}

pub spec fn Motor.travel(self, program: [Instruction], sweep: Int) -> Int {
  @total(source => equations.travel(program, source, sweep))
}
