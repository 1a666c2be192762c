// Times loads that are nothing like a large score, so that tuning for one can't spoil them unseen.

import interner { Interner }

// Gives each of `rounds` fresh interners all of the names, `passes` times over.
fn time(label: Str, all: [Text], passes: Size, rounds: Size) {
  start = Clock.monotonic()
  var sum = 0
  for _ in 0..rounds {
    var names = Interner()
    for _ in 0..passes {
      for name in all { sum += names.intern(name).number }
    }
  }

  Console.print("{label.pad_end(14)} {(Clock.monotonic() - start).ms()} ms, sum {sum}")
}

fn main() {
  phrase: List<Text> = ["\\clef", "alto", "c", "d", "\\begin-crescendo", "e", "c", "\\fermata"]
  time("tiny", phrase, passes: 1, rounds: 1_000_000)
  time("all new", List.filled_by(3_000_000, at => "voice{at}"), passes: 1, rounds: 1)

  folder = "parts/winds/second-movement/andante-con-moto/".repeat(2)
  paths = List.filled_by(100_000, at => "{folder}{at}/{folder}")
  time("long", paths, passes: 30, rounds: 1)
  time("few and long", paths[..300], passes: 10_000, rounds: 1)
}
