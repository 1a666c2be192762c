// Compares the interner, as its users see it, with a list that's searched from the start.

import interner { Full, Interner, Mark, NumberClash, Symbol }
import random
import ../bench/score { make_score }
import ./support/helpers { last_number, load_names }

// `marks_before` counts the marks that had been taken when the name was stored.
type Held { name: List<u8>, number: Int, marks_before: Int }

// A number is used once it's been given or skipped.
type Model {
  held: List<Held> = [],
  highest_used: Int = -1,
  marks_taken: Int = 0,
  max_names: Int,
  max_store_size: Int,
}

fn Model.find(self, name: [u8]) -> Int? { @held.first_where(known => known.name == name)?.number }

fn Model.store_size(self) -> Int {
  @held.map(known => known.name.size).filter(size => size > 15).sum()
}

type Answer = symbol(Int) | refused(Full) | clashed(NumberClash)

fn Model.intern(edit self, name: [u8]) -> Answer {
  if @find(name) is some(number) { return :symbol(number) }
  if @highest_used == last_number { return :refused(:out_of_numbers) }
  @store(name, @highest_used + 1)
}

fn Model.intern_as(edit self, name: [u8], number: u32) -> Answer {
  if @held.any(known => known.name == name and known.number == number) { return :symbol(number) }
  if @highest_used == last_number { return :refused(:out_of_numbers) }
  if number <= @highest_used { return :clashed(:unavailable(number)) }
  if @find(name) is some(other) { return :clashed(:name_has(u32(other))) }
  @store(name, number)
}

fn Model.store(edit self, name: [u8], number: Int) -> Answer {
  if @held.size == @max_names { return :refused(:too_many_names(@max_names)) }
  if name.size > 15 and @store_size() + name.size > @max_store_size {
    return :refused(:store_full(@max_store_size))
  }

  @highest_used = number
  @held.push(Held { name: copy name, number, marks_before: @marks_taken })
  :symbol(number)
}

fn Model.skip_to(edit self, number: Int) { @highest_used = max(@highest_used, number - 1) }

// Marks are counted from 0, in the order that they were taken.
fn Model.roll_back(edit self, mark: Int) -> Int {
  size_before = @held.size
  @held.retain(known => known.marks_before <= mark)
  size_before - @held.size
}

fn answer(edit names: Interner, name: [u8]) -> Answer {
  symbol = names.intern(name) catch full { return :refused(full) }
  :symbol(symbol.number)
}

fn answer_as(edit names: Interner, name: [u8], number: u32) -> Answer {
  symbol = names.intern_as(name, number) catch reason {
    return match reason {
      Full(full) => :refused(full)
      NumberClash(clash) => :clashed(clash)
    }
  }

  :symbol(symbol.number)
}

fn expect_same_answer(edit names: Interner, edit model: Model, token: [u8]) {
  expect names.find(token).map(symbol => Int(symbol.number)) == model.find(token)
  expect answer(edit names, token) == model.intern(token)
  expect names.size() == model.held.size and names.store_size() == model.store_size()
}

fn expect_same_names(names: Interner, model: Model) {
  expect names.size() == model.held.size and names.store_size() == model.store_size()
  expect names.symbols().map(symbol => Int(symbol.number)) == model.held.map(known => known.number)
  for known in model.held {
    symbol = names.symbol_at(known.number) else panic("no symbol {known.number}")
    expect names.name(symbol) == known.name and names.find(known.name) == symbol
  }
}

fn expect_agreement(tokens: [List<u8>], max_names: u16, max_store_size: u16, seed: u64) {
  var names = Interner(max_names, max_store_size, seed), model = Model { max_names, max_store_size }
  for token in tokens { expect_same_answer(edit names, edit model, token) }
  expect_same_names(names, model)
}

test "it agrees with a list on any bytes" (tokens: List<List<u8>>, seed: u64) {
  expect_agreement(tokens + tokens, u16.max_value(), u16.max_value(), seed)
}

// With two letters, names often repeat or nearly do. Their sizes fall on both sides of each cutoff.
test "it agrees with a list as room runs out" (max_names: u8, max_store_size: u16, seed: u64) {
  var rng = random.new(seed)
  tokens = List.filled_by(200, _ => {
    List.filled_by(rng.below(70), _ => if rng.chance(0.03) { u8(0) } else { u8('a') })
  })

  expect_agreement(tokens, max_names, max_store_size % 8192, seed)
}

test "it agrees with a list on a page of a score" {
  page = `
    \new-staff \with-instrument-name offstage-trumpet-in-b-flat-muted \clef treble \time 6/8
    \voice erste-flöte c'4 d'8 e'4. \begin-crescendo fis'8 g'8 a'8 \end-crescendo r4. | c'4 d'8
    \include parts/winds/second-movement/andante-con-moto.score \voice erste-flöte r2. \fermata
    \include parts/winds/second-movement/andante-con-moto.score \begin-crescendo \bar |.
    `

  expect_agreement(page.words().map(word => copy word.bytes), u16.max_value(), u16.max_value(), 0)
}

test "it agrees with a list on a made-up score" {
  score = make_score(1500, 700, each(:typical, :uniform))
  tokens = score.text.words().map(word => copy word)
  expect_agreement(tokens, u16.max_value(), u16.max_value(), 0)
}

test "it agrees with a list on names of every size up to 300 bytes" {
  tokens = List.filled_by(301, size => List.filled_by(size, at => u8.wrap(at)))
  expect_agreement(tokens + tokens, u16.max_value(), u16.max_value(), 0)
}

// `roll_back` counts back from the newest mark, and `skip` goes on from the number after its
// choice.
type Step = intern(List<u8>) | intern_as(List<u8>, Choice) | skip(Choice) | mark | roll_back(u8)

// A number is chosen outright, or by its distance from the name's own number, or from the highest
// used if there's no such number.
type Choice = exactly(u32) | near(i8)

fn Model.number_for(self, own_number: Int?, choice: Choice) -> u32 {
  match choice {
    :exactly(number) => number
    :near(distance) => u32(((own_number else @highest_used) + distance).clamp(0, last_number))
  }
}

fn expect_agreement_on_steps(steps: [Step], max_names: u16, max_store_size: u16, seed: u64) {
  var names = Interner(max_names, max_store_size, seed)
  var model = Model { max_names, max_store_size, marks_taken: 1 }
  var marks: List<Mark> = [names.mark()], given = Set<Symbol>()
  for step in steps {
    match step {
      :intern(token) => expect_same_answer(edit names, edit model, token)
      :intern_as(token, choice) => {
        number = model.number_for(model.find(token), choice)
        expect answer_as(edit names, token, number) == model.intern_as(token, number)
        expect_same_names(names, model)
      }
      :skip(choice) => {
        next = Int(model.number_for(none, choice)) + 1
        names.skip_to(next)
        model.skip_to(next)
        expect_same_names(names, model)
      }
      :mark => {
        marks.push(names.mark())
        model.marks_taken += 1
      }
      :roll_back(age) => {
        given.extend(names.symbols())
        at = marks.size - 1 - age % marks.size
        expect names.roll_back(marks[at]) == model.roll_back(at)
        expect_same_names(names, model)
      }
    }

    expect names.next_number() == model.highest_used + 1
  }

  expect_same_names(names, model)
  for symbol in given {
    is_held = model.held.any(known => known.number == symbol.number)
    expect names.holds(symbol) == is_held
    expect (names.symbol_at(symbol.number) == symbol) == is_held
  }

  var loaded = load_names(names, ~seed)
  expect_same_names(loaded, model)

  // With the next number too, it goes on as if there had been no restart.
  loaded.skip_to(names.next_number())
  expect_same_names(loaded, model)
  expect_same_answer(edit loaded, edit model, "a name from after the restart")
}

test "it agrees with a list on any marks and rollbacks" (steps: List<Step>, seed: u64) {
  ordinary = steps.filter(step => step is not :intern_as(_, _) and step is not :skip(_))
  expect_agreement_on_steps(ordinary + ordinary, u16.max_value(), u16.max_value(), seed)
}

test "it agrees with a list on any chosen or skipped numbers" (steps: List<Step>, seed: u64) {
  expect_agreement_on_steps(steps + steps, u16.max_value(), u16.max_value(), seed)
}

// Forgotten names often come again, and the tables grow between a mark and its use.
test "it agrees with a list as room runs out and is given back" (max_names: u8, seed: u64) {
  var rng = random.new(seed)
  steps = List.filled_by(300, _ => match rng.below(30) {
    0 | 1 => Step.mark
    2 => Step.roll_back(u8(rng.below(4)))
    else => Step.intern(List.filled(rng.below(70), u8(rng.between('a', 'c'))))
  })

  expect_agreement_on_steps(steps, max_names, u16(rng.below(4096)), seed)
}

// Most chosen numbers are on the edge of being available, and a run may reach the last one.
test "it agrees with a list as numbers are chosen and run out" (max_names: u8, seed: u64) {
  var rng = random.new(seed)
  steps = List.filled_by(200, _ => {
    name = List.filled(rng.below(70), u8('a'))
    match rng.below(100) {
      0..=5 => Step.mark
      6..=9 => Step.roll_back(u8(rng.below(4)))
      10 => Step.intern_as(name, :exactly(u32(last_number - rng.below(100))))
      11..=19 => Step.intern_as(name, :near(127))
      20..=69 => Step.intern_as(name, :near(i8(rng.between(-2, 3))))
      70..=74 => Step.skip(:near(i8(rng.between(-2, 3))))
      else => Step.intern(name)
    }
  })

  expect_agreement_on_steps(steps, max_names, u16(rng.below(4096)), seed)
}
