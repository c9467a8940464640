// Runs the cases in test/several_faults.stet with many more seeds, which takes a few minutes.
// Run it with `stet build slow/every_seed.stet -o tmp/every_seed && tmp/every_seed`.
import /test/several_faults

fn main() {
  for seed in 0..100 { _ = several_faults.heavy_noise_behind_light(seed) }
  for seed in 0..50 { several_faults.many_noisy_connectors(seed) }
  for seed in 0..20 { several_faults.silence_behind_noisy_connectors(seed) }
  for seed in 0..50 { _ = several_faults.heavy_noise_behind_heavy(seed) }
  Console.print("every seed passed")
}
