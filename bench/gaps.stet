// Times finding names and reading them back, with more and more gaps among their numbers.

import interner { Interner }
import ./score { Score, make_score }

// Leaves a gap before the first name, and again after every `run_size` of them.
fn with_gaps(score: Score, run_size: Size) -> Interner {
  var names = Interner()
  for at, name in score.names {
    if at % run_size == 0 {
      mark = names.mark()
      _ = names.intern("?")
      names.roll_back(mark)
    }

    _ = names.intern(name)
  }

  names
}

fn time(label: Str, score: Score, names: Interner) {
  var symbols = List<interner.Symbol>(), size = 0
  start = Clock.monotonic()
  score.each_token(token => symbols.push(names.find(token) else panic("a name is missing")))
  found = Clock.monotonic()
  for symbol in symbols { size += names.name(symbol).size }
  reading = Clock.monotonic() - found
  Console.print(
    "{label.pad_end(14)} find {(found - start).ms()} ms, name {reading.ms()} ms, size {size}"
  )
}

fn main() {
  score = make_score(20_000_000, 300_000, :typical)
  var names = Interner()
  for name in score.names { _ = names.intern(name) }
  time("no gaps", score, names)
  time("one gap", score, with_gaps(score, 300_000))
  time("100,000 gaps", score, with_gaps(score, 3))
}
