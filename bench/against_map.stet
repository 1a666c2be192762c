// Times twenty million tokens through an Interner, and through a Map for comparison.

import interner { Interner }
import ./score { Mix, Score, make_score }

// Prints the sum of the tokens' numbers too, which has to be the same for both.
fn time<E>(label: Str, score: Score, number_of: fn([u8]) -> u32 fails E) fails E {
  start = Clock.monotonic()
  var sum = 0
  score.each_token(token => { sum += number_of(token) })
  Console.print("  {label.pad_end(8)} {(Clock.monotonic() - start).ms()} ms, sum {sum}")
}

fn main() {
  for mix in Mix.all {
    score = make_score(20_000_000, 300_000, mix)
    Console.print("{mix.name}: {score.sizes.size} tokens, drawn from {score.names.size} names")

    var names = Interner()
    time("Interner", score, token => names.intern(token).number)

    var map = Map<List<u8>, u32>()
    time("Map", score, token => map.get_or_insert(token, u32(map.size)))
  }
}
