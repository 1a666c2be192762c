// What the scripts in test/ share.

pub fn check(holds: Bool, rule: Str) {
  if not holds { panic("broken: {rule}") }
}
