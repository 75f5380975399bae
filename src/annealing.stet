// Simulated annealing's two rules, which the cutting, the ordering and the placing share.
import random

// Falls evenly, on a log scale, from `hot` at the first move to `cold` at the last.
pub fn temperature(hot: F64, cold: F64, move: Int, move_count: Int) -> F64 {
  hot * (cold / hot).pow(F64(move) / F64(move_count))
}

// Draws how much worse the next move may make things, which lets a search leave a dead end.
pub fn allowance(edit rng: random.Rng, temperature: F64) -> Int {
  (-temperature * (1.0 - rng.float()).ln()).to_int()
    else panic("the logarithm is of at least 2^-53")
}
