// For the programs in test/ and timing/, which can't use `expect`.

pub fn insist(holds: Bool, rule: Str) {
  if not holds { panic("the package broke a rule: {rule}") }
}

pub fn argument(index: Int, default: Int) -> Int {
  text = Env.args().get(index) else return default
  text.to_int() else panic("the arguments are numbers")
}
