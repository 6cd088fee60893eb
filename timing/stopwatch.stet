// For programs that compare times. The gate runs scripts side by side, so by default these use one
// core and count its time. With the argument `all-cores`, they use every core and the clock.
import runtime
import tasks

pub fn is_on_all_cores() -> Bool { Env.args().any(argument => argument == "all-cores") }

pub fn on_chosen_cores<E: Copy>(work: fn() fails E) fails E | tasks.StopReport {
  if is_on_all_cores() { work() } else { tasks.isolated(() => work()) }
}

pub fn micros() -> Int {
  if is_on_all_cores() { return Clock.monotonic_micros() }
  runtime.read(:cpu_micros) else panic("a native build counts its time")
}

// Calls a function several times, and returns the median of the times that it returns.
pub fn median<E>(timed: fn() -> Int fails E) -> Int fails E {
  List.filled_by(7, _ => timed()).sorted()[3]
}

// A busy machine can spoil one comparison of times, but slow code fails them all.
pub fn at_some_try<E>(holds: fn() -> Bool fails E) -> Bool fails E {
  for _ in 0..5 {
    if holds() { return true }
  }

  false
}
