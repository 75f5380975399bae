// Simulated annealing's two rules, which the cutting, the ordering and the placing share.
import random

// Falls evenly, on a log scale, from `hot` at the first move to `cold` at the last.
pub fn temperature(hot: F64, cold: F64, move: Int, move_count: Int) -> F64 {
  hot * (cold / hot).pow(F64(move) / F64(move_count))
}

// A move that makes things worse is sometimes kept, so that a search can leave a dead end.
pub fn accepts(edit rng: random.Rng, added_cost: Int, temperature: F64) -> Bool {
  added_cost <= 0 or rng.float() < (-F64(added_cost) / temperature).exp()
}
