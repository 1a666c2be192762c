// Compares the interner, as its users see it, with a list that's searched from the start.

import interner { Full, Interner }
import random
import ../bench/score { make_score }

type Model { names: List<List<u8>> = [], max_names: Int, max_store_size: Int }

fn Model.find(self, name: [u8]) -> Int? { @names.find_where(known => known == name) }

fn Model.store_size(self) -> Int { @names.filter(name => name.size > 15).sum(name => name.size) }

type Answer = symbol(Int) | refused(Full)

fn Model.intern(edit self, name: [u8]) -> Answer {
  if @find(name) is some(number) { return :symbol(number) }
  if @names.size == @max_names { return :refused(:too_many_names(@max_names)) }
  if name.size > 15 and @store_size() + name.size > @max_store_size {
    return :refused(:store_full(@max_store_size))
  }

  @names.push(copy name)
  :symbol(@names.size - 1)
}

fn answer(edit names: Interner, name: [u8]) -> Answer {
  symbol = names.intern(name) catch full { return :refused(full) }
  :symbol(symbol.number)
}

fn expect_agreement(tokens: [List<u8>], max_names: u16, max_store_size: u16, seed: u64) {
  var names = Interner(max_names, max_store_size, seed), model = Model { max_names, max_store_size }
  for token in tokens {
    expect names.find(token).map(symbol => Int(symbol.number)) == model.find(token)
    expect answer(edit names, token) == model.intern(token)
    expect names.size() == model.names.size and names.store_size() == model.store_size()
  }

  for number, name in model.names {
    expect names.symbol_at(number) is some(symbol) and names.name(symbol) == name
  }
}

test "it agrees with a list on any bytes" (tokens: List<List<u8>>, seed: u64) {
  expect_agreement(tokens + tokens, u16.max_value(), u16.max_value(), seed)
}

// With two letters, names often repeat or nearly do. Their sizes fall on both sides of each cutoff.
test "it agrees with a list as room runs out" (max_names: u8, max_store_size: u16, seed: u64) {
  var rng = random.new(seed)
  tokens = List.filled_by(200, _ => {
    List.filled_by(rng.below(70), _ => if rng.chance(0.03) { u8(0) } else { u8('a') })
  })

  expect_agreement(tokens, max_names, max_store_size % 8192, seed)
}

test "it agrees with a list on a page of a score" {
  page = `
    \new-staff \with-instrument-name offstage-trumpet-in-b-flat-muted \clef treble \time 6/8
    \voice erste-flöte c'4 d'8 e'4. \begin-crescendo fis'8 g'8 a'8 \end-crescendo r4. | c'4 d'8
    \include parts/winds/second-movement/andante-con-moto.score \voice erste-flöte r2. \fermata
    \include parts/winds/second-movement/andante-con-moto.score \begin-crescendo \bar |.
    `

  expect_agreement(page.words().map(word => copy word.bytes), u16.max_value(), u16.max_value(), 0)
}

test "it agrees with a list on a made-up score" {
  score = make_score(1500, 700, each(:typical, :uniform))
  tokens = score.text.words().map(word => copy word)
  expect_agreement(tokens, u16.max_value(), u16.max_value(), 0)
}

test "it agrees with a list on names of every size up to 300 bytes" {
  tokens = List.filled_by(301, size => List.filled_by(size, at => u8.wrap(at)))
  expect_agreement(tokens + tokens, u16.max_value(), u16.max_value(), 0)
}
