// Ways to make up input. This is a plain module, so that the scripts in test/ can import it too.

import random { Rng }
import time as timestamps

// Reads a time of day, such as "09:00:10.5". Every test writes its times with this, on one day.
pub fn at(clock: Str) -> Moment {
  require parse_clock(clock) is not none

  parse_clock(clock) else never
}

fn parse_clock(clock: Str) -> Moment? { timestamps.parse("2027-01-08T{clock}Z") }

// The time that's this many milliseconds after 09:00.
pub fn at_ms(ms: Int) -> Moment { origin + ms * 1ms }

const origin = at("09:00:00")

pub fn one_of<T: Copy + Owned>(edit rng: Rng, choices: [T]) -> T {
  choices[rng.below(choices.size)]
}
