// Random choices that several generators make.

import random { Rng }

pub fn pick(edit rng: Rng, choices: [Int]) -> Int { choices[rng.below(choices.size)] }
