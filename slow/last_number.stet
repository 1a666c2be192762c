// Really gives out every symbol number, where test/last_number.tests skips to the last. It takes a
// few minutes, so the gate doesn't run it. Build it with `stet build slow/last_number.stet`.

import interner { Interner }
import ../test/support/helpers { check, last_number }

fn is_out_of_numbers(edit names: Interner, name: Str) -> Bool {
  _ = names.intern(name) catch full { return full == :out_of_numbers }
  false
}

fn main() {
  var names = Interner()
  a = names.intern("a")
  start = names.mark()
  for number in 1..last_number {
    check(names.intern("x").number == number, "a number is never given twice")
    names.roll_back(start)
  }

  mark = names.mark()
  b = names.intern("b")
  check(b.number == last_number, "the last number is given")
  check(is_out_of_numbers(edit names, "c"), "a new name is then refused")
  check(names.intern("a") == a and names.intern("b") == b, "held names still intern")
  check(names.roll_back(mark) == 1, "the last name is forgotten")
  check(is_out_of_numbers(edit names, "b"), "rolling back doesn't cure it")
  check(names.name(a) == "a".bytes, "the first name still reads back")
  Console.print("every number was given once")
}
