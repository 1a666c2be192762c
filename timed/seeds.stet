// Times ordinary names with seeds that are aimed at their padding, against seed 0. test/timed.sh
// runs it.

import interner { Interner }
import ../test/support/helpers { check, padding_seeds }

const name_count = 300_000

const paddings: [Ascii; 2] = ['\0', ' ']

fn main() {
  for size in [24, 32, 40, 41, 64, 100] {
    for padding in paddings {
      padded = List.filled_by(name_count, number => "voice{number}".pad_end(size, padding))
      compare("{size} bytes, padded with {padding}", padded, name_count)
    }
  }

  counters = List.filled_by(name_count, number => number.zero_pad(16))
  compare("twenty million counters", counters, 20_000_000)
}

fn compare(label: Str, all: [Text], token_count: Size) {
  usual = time(all, token_count, seed: 0, limit: 20s)

  // The limit leaves room for a busy machine.
  times = padding_seeds.map(seed => time(all, token_count, seed, limit: usual * 3 + 1s).ms())
  Console.print("{label}: {usual.ms()} ms with seed 0, and {times} with the others")
}

// Goes round the names, and stops as soon as it's late.
fn time(all: [Text], token_count: Size, seed: u64, limit: Duration) -> Duration {
  var names = Interner(seed: seed)
  start = Clock.monotonic()
  for at in 0..token_count {
    number = at % name_count
    check(names.intern(all[number]).number == number, "names are numbered in order")
    if at % 10_000 == 0 { check(Clock.monotonic() - start < limit, "no seed is slow") }
  }

  Clock.monotonic() - start
}
