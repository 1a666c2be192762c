// Times a parser's work on a large score: it interns twenty million tokens of 300,000 names, and
// then reads back the name of one token in ten. Each round starts with a fresh interner.

import interner { Interner, Symbol }
import ./score { Score, make_score }

const rounds = 7

// With `lexed`, the time includes looking for the spaces between tokens.
type Tokens = precut | lexed

// Returns a checksum of the symbols and names that it read back.
fn parse(score: Score, tokens: Tokens, edit symbols: List<Symbol>) -> Int {
  var names = Interner()
  symbols.clear()
  match tokens {
    :precut => score.each_token(token => symbols.push(names.intern(token)))
    :lexed => for token in score.text.words() { symbols.push(names.intern(token)) }
  }

  var checksum = 0
  for at in 0..symbols.size by 10 {
    name = names.name(symbols[at])
    checksum += Int(symbols[at].number) + name.size + name[0] + name[name.size - 1]
  }

  checksum
}

fn main() {
  score = make_score(20_000_000, 300_000, :typical)
  var symbols = List<Symbol>()
  for tokens in Tokens.all {
    var times = List<Duration>(), checksum = 0
    for _ in 0..rounds {
      start = Clock.monotonic()
      checksum = parse(score, tokens, edit symbols)
      times.push(Clock.monotonic() - start)
    }

    times.sort()
    Console.print(
      "{tokens.name}: best {times[0].ms()} ms, median {times[rounds / 2].ms()} ms, checksum {checksum}"
    )
  }
}
