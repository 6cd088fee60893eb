// Compares upgrades of large random heaps with the model's. Tests run on one core, but this runs on
// all of them, and its heaps span many parts and stripes. The arguments are optional:
//
//   random_heaps HEAPS FIRST_SEED
import ../tests/scripts { argument }
import ../tests/trials { Ending, Outcome }

const sizes = [5_000, 40_000, 80_000, 200_000]

// With fewer survivors than this, little of the work is shared among cores.
const many = 20_000

fn main() {
  first = argument(1, 0)
  var outcomes = List<Outcome>()
  for seed in first..first + argument(0, 24) {
    Log.line("seed {seed}")
    outcomes.extend(trials.run(seed, sizes[seed.floor_mod(sizes.size)]))
  }

  for ending in Ending.all {
    count = outcomes.count(outcome => outcome.ending == ending and outcome.survivors >= many)
    Console.print("{ending.name}: {count} with {many} survivors or more")
    if count == 0 and Env.args().is_empty() { panic("the heaps no longer end in every way") }
  }
}
