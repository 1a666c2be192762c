// Times 300,000 names that were made to collide for seed 0, with another seed and then with that
// one, which takes minutes. Its argument is their size: 15, 32, 40 or a larger multiple of 16.

import interner { Interner }
import ./colliding { NameSize, colliding_name }

fn main() {
  size = NameSize.of(Env.args().first()?.to_int() else 0) else panic("give the names' size")
  all = List.filled_by(300_000, counter => colliding_name(size, u32(counter)))
  for seed in [7, 0] {
    var names = Interner(seed: u64(seed))
    start = Clock.monotonic()
    for name in all { _ = names.intern(name) }
    Console.print("{size} bytes, seed {seed}: {(Clock.monotonic() - start).ms()} ms")
  }
}
