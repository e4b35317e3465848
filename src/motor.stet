// One of the pen's two motors, which follows one source or two.
import ./equations
import ./network { Network }
import ./plotter { Drive }
import ./word { Instruction, Source, no_source }

// The sources that one of the pen's motors follows, as its card gives them.
pub data Motor { first: Source, second: Source? = none }

pub fn Motor.sources(self) -> [Source; 2] { [@first, @second else no_source] }

pub inline fn Motor.drive(self, network: Network) -> Drive {
  [first, second] = @sources()
  network.pulse(first) + network.pulse(second)
}

// What the equations give for the motor's net pulses in one sweep, and in all the sweeps up to it.
pub spec fn Motor.pulses(self, program: [Instruction], sweep: Int) -> Int {
  equations.pulse(program, @first, sweep)
    + if @second is some(other) { equations.pulse(program, other, sweep) } else { 0 }
}

pub spec fn Motor.travel(self, program: [Instruction], sweep: Int) -> Int {
  equations.travel(program, @first, sweep)
    + if @second is some(other) { equations.travel(program, other, sweep) } else { 0 }
}
