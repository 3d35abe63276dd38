// Helpers that make random choices.
import random { Rng }

pub fn pick<T: Copy>(edit rng: Rng, choices: [T]) -> T { choices[rng.below(choices.size)] }

pub fn mostly_first<T: Copy>(edit rng: Rng, choices: [T]) -> T {
  if rng.below(4) == 0 { pick(edit rng, choices) } else { choices[0] }
}
