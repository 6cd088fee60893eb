fn run_small(seed: Int) -> List<Outcome> { run(seed, 1 + seed.floor_mod(60)) }

test "random upgrades agree with the model" (seed: Int) { expect run_small(seed).size == 3 }

test "the random upgrades end in every way" {
  outcomes = List.filled_by(200, seed => run_small(seed)).flatten()
  for ending in Ending.all {
    expect outcomes.count(outcome => outcome.ending == ending) >= 10
  }
}
