// Reads a short score, and counts each voice's notes without comparing any text.

import interner { Interner, Symbol }

const score = `
  \voice soprano \clef treble c d e \begin-crescendo f g \fermata
  \voice bass \clef bass c g \begin-crescendo c \fermata
  \voice soprano a b c
  `

fn main() {
  var names = Interner()

  // A parser interns the words that it knows up front, so that it can recognize them by symbol.
  voice_command = names.intern("\\voice")
  pitches = Set.of(["a", "b", "c", "d", "e", "f", "g"].map(pitch => names.intern(pitch)))

  tokens = score.words().map(word => names.intern(word))
  var note_counts = Map<Symbol, Int>(), voice: Symbol? = none
  for at, token in tokens {
    if token == voice_command {
      voice = tokens.get(at + 1)
    } else if pitches.has(token) and voice is some(current) {
      note_counts.increment(current)
    }
  }

  Console.print("{tokens.size} tokens, {names.size()} names")
  for symbol, count in note_counts {
    Console.print("{names.name(symbol).utf8_lossy()} (symbol {symbol.number}) has {count} notes")
  }
}
