// Ways to make up input. This is a plain module, so that the scripts in test/ can import it too.

import random { Rng }

pub fn one_of<T: Copy + Owned>(edit rng: Rng, choices: [T]) -> T {
  choices[rng.below(choices.size)]
}
