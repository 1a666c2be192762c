// Turns names, such as an engraving language's commands and identifiers, into 32-bit symbols. Each
// name is stored once, so comparing two symbols takes one step however long their names are.
//
//     var names = Interner()
//     clef = names.intern("\\clef")
//     expect names.intern("\\clef") == clef and names.name(clef).utf8() == "\\clef"

pub module

part proofs/interner

import ./cell { ShortCell, holds_medium, is_medium, is_short, long_name }
import ./entries { Table }
import ./hasher { Hasher }
import ./numbering { Numbering }

// Stands for a name, until a rollback forgets it. An interner numbers its symbols from 0, in the
// order that it stores their names, and never gives a number twice. So `number` can index a list of
// your own, but rolling back, `intern_as` and `skip_to` leave gaps.
//
// Careful: nothing ties a symbol to its interner, so use it only with the one that it came from.
pub type Symbol { pub readonly number: u32 }

pub Symbol is Equal, Ordered

// The number that a new name would get, from 0 to 4,294,967,296, which means that none is left.
pub type NextNumber = numbering.NextNumber

// A moment to roll back to. The names that are stored after it get `next_number` or a higher one.
pub type Mark { next_number: NextNumber }

// The most names that any interner can hold, which is 2^31.
pub const most_names = entries.max_size

pub type NameCount = Int where 0 <= it <= most_names

// Says which limit a new name would have passed, and what that limit is. Rolling back can cure the
// first two, but not `out_of_numbers`, which means that 4,294,967,295 has been given or skipped.
pub type Full = too_many_names(NameCount) | store_full(Size) | out_of_numbers

Full is Shown {
  fn text(self) -> Text {
    match self {
      :too_many_names(limit) => "no room for another name: max_names is {limit}"
      :store_full(limit) => "no room for a name this long: max_store_size is {limit}"
      :out_of_numbers => "no room for another name: every symbol number has been used"
    }
  }
}

// Says why `intern_as` can't give a name the number that was chosen. `unavailable` has that number,
// which is below the interner's next, and `name_has` has the one that the name is held with.
//
// These aren't cases of `Full`, so that a program that never chooses a number needn't match them.
pub type NumberClash = unavailable(u32) | name_has(u32)

NumberClash is Shown {
  fn text(self) -> Text {
    match self {
      :unavailable(number) => "number {number} isn't available"
      :name_has(number) => "the name already has number {number}"
    }
  }
}

// `names` is the plain list that all this stands for, oldest first. Only proofs have it. A name's
// *index* is its place in that list, and its *number* is its symbol's. They differ once a number
// has been forgotten or skipped. The tables have only indexes, users see only numbers, and
// `numbering` goes between the two.
//
// There's a table for each kind of cell, and `store` has the long names end to end. By a name's
// index, `sizes` says which table has it, and `positions` says where. A size of 255 stands for any
// larger one too. `store_size` counts the bytes of medium names as well as long ones.
pub type Interner {
  shorts: Table<cell.short_cell_size>,
  mediums: Table<cell.medium_cell_size>,
  longs: Table<cell.long_cell_size>,
  store: List<u8>,
  sizes: List<u8>,
  positions: List<u32>,
  numbering: Numbering,
  store_size: Size,
  hasher: Hasher,
  pub readonly max_names: NameCount,
  pub readonly max_store_size: Size,
  names: ProofOnly<List<List<u8>>>,
}
  claim @positions.size <= @max_names and @store.size <= @store_size <= @max_store_size
  // Every entry belongs to a held symbol.
  claim @numbering.size() == @positions.size
  claim @shorts.size + @mediums.size + @longs.size == @positions.size
  claim @shorts.is_listed_in(@positions)
  claim @mediums.is_listed_in(@positions)
  claim @longs.is_listed_in(@positions)
  // Each held symbol has an entry in the table for its size, and in no other.
  claim @sizes.size == @positions.size
  claim every index, size in @sizes {
    @shorts.has(index, @positions) == belongs_in_shorts(size)
      and @mediums.has(index, @positions) == belongs_in_mediums(size)
      and @longs.has(index, @positions) == belongs_in_longs(size)
  }
  // That entry has the symbol's name and its hash, and no two symbols have the same name.
  claim @names.size == @positions.size
  claim every index, name in @names { @sizes[index] == min(name.size, 255) }
  claim every index, name in @names {
    if belongs_in_shorts(name.size) { has_short(@shorts, @positions[index], name, @hasher) }
  }
  claim every index, name in @names {
    if belongs_in_mediums(name.size) { has_medium(@mediums, @positions[index], name, @hasher) }
  }
  claim every index, name in @names {
    if belongs_in_longs(name.size) { has_long(@longs, @positions[index], name, @hasher, @store) }
  }
  claim every index, name in @names {
    every earlier in 0..index { @names[earlier] != name }
  }
  // The store has the long names oldest first, so cutting off the newest leaves the others whole.
  claim every index, size in @sizes {
    every earlier in 0..index {
      if belongs_in_longs(size) and belongs_in_longs(@sizes[earlier]) {
        is_stored_before(@longs, @positions[earlier], @positions[index])
      }
    }
  }
  // It has each of them once, and nothing else.
  claim @store == @names.flat_map(stored_bytes)
  claim @store_size == @names.sum(counted_size)

// `max_names` limits how many names are held at once, and `max_store_size` the total bytes of those
// that are longer than 15 bytes. Neither is allocated in advance.
//
// Careful: the defaults are more than most machines can hold, and a program stops if it runs out of
// memory. Set both if you don't control the input.
//
// The seed never affects which symbols you get. Pass a random one if the names come from someone
// who might choose colliding ones to slow you down.
pub fn Interner.new(
  max_names: NameCount = most_names,
  max_store_size: Size = Size.max_items(),
  seed: u64 = 0,
) -> Interner {
  claim never panics
  claim result.size() == 0 and result.store_size() == 0 and result.next_number() == 0
  claim result.max_names == max_names and result.max_store_size == max_store_size

  Interner {
    shorts: Table.new(),
    mediums: Table.new(),
    longs: Table.new(),
    store: [],
    sizes: [],
    positions: [],
    numbering: Numbering(),
    store_size: 0,
    hasher: Hasher.new(seed),
    max_names,
    max_store_size,
    names: proof_only([]),
  }
}

// Returns the symbol for a name, and stores the name if it's new, which means that it isn't held. A
// name can be text or any bytes. If a new name doesn't fit, it fails and changes nothing.
pub inline fn Interner.intern(edit self, name: [u8]) -> Symbol fails Full {
  claim never panics
  claim terminates

  // The symbol gives back this name, and every earlier symbol keeps its own.
  claim if succeeds { @holds(result) and @name(result) == name }
  claim @starts_with(old self)

  claim fails == ((old self).find(name) is none and not (old self).has_room_for(name))
  claim if fails { identical(self, old self) }
  claim @max_names == old @max_names and @max_store_size == old @max_store_size

  // A refusal gives the limit that was reached. The last number comes first, and then `max_names`.
  claim if fails { (fails :out_of_numbers) == @is_out_of_numbers() }
  claim if fails :too_many_names(limit) { limit == @max_names and @size() == limit }
  claim if fails :store_full(limit) { limit == @max_store_size and @size() < @max_names }

  claim if (old self).find(name) is some(known) {
    succeeds and result == known and identical(self, old self)
  }

  // A new name never gets a symbol that was given out before.
  claim if (old self).find(name) is none and succeeds {
    result.number == (old self).next_number()
      and @next_number() == result.number + 1
      and @size() == (old self).size() + 1
      and @store_size() == (old self).store_size() + counted_size(name)
  }

  @find(name) else {
    number = @numbering.lowest_available() else fail Full.out_of_numbers
    @add(name, number)
  }
}

// Interns a name with the number that it's to have, as when loading names that were saved. Numbers
// have to rise, and those that they skip are never given. If the name already has this number, it
// returns its symbol. If it fails, it changes nothing.
pub fn Interner.intern_as(edit self, name: [u8], number: u32) -> Symbol fails Full | NumberClash {
  spec had = (old self).find(name)
  spec next = (old self).next_number()
  spec none_is_left = (old self).is_out_of_numbers()

  claim never panics
  claim terminates

  // The symbol has this number and gives back this name, and every earlier symbol keeps its own.
  claim if succeeds {
    result.number == number and @holds(result) and @name(result) == name
  }

  claim @starts_with(old self)

  claim if fails { identical(self, old self) }
  claim @max_names == old @max_names and @max_store_size == old @max_store_size

  claim if had is some(symbol) {
    succeeds == (symbol.number == number) and identical(self, old self)
  }

  claim if had is none {
    succeeds == (number >= next and (old self).has_room_for(name))
  }

  claim if had is none and succeeds {
    @next_number() == number + 1
      and @size() == (old self).size() + 1
      and @store_size() == (old self).store_size() + counted_size(name)
  }

  // A refusal gives the first reason that applies, in this order.
  claim if fails { (fails Full.out_of_numbers) == none_is_left }
  claim if fails and not none_is_left { (fails NumberClash.unavailable(_)) == (number < next) }
  claim if fails NumberClash.unavailable(chosen) { chosen == number }
  claim if fails and number >= next { (fails NumberClash.name_has(_)) == (had is not none) }
  claim if fails NumberClash.name_has(other) { had is some(symbol) and symbol.number == other }
  claim if fails Full.too_many_names(limit) { limit == @max_names and @size() == limit }
  claim if fails Full.store_full(limit) { limit == @max_store_size and @size() < @max_names }

  known = @find(name)
  if known is some(symbol) and symbol.number == number { return symbol }

  lowest = @numbering.lowest_available() else fail Full.out_of_numbers
  if number < lowest { fail NumberClash.unavailable(number) }
  if known is some(symbol) { fail NumberClash.name_has(symbol.number) }
  @add(name, number)
}

// Returns the symbol for a name, or none if it hasn't been interned, or has been forgotten.
pub inline fn Interner.find(self, name: [u8]) -> Symbol? {
  claim never allocates
  claim never panics
  claim terminates
  claim (result is none) == not @names().has(name)
  claim if result is some(symbol) { @holds(symbol) and @name(symbol) == name }

  index = try (@guess_index(name) else @search_for_index(name))
  Symbol { number: @numbering.number_at(index) }
}

// Finds nearly every short or medium name that's held. It's inlined into a caller's loop, and the
// full search isn't, since the fewer instructions a token takes, the more tokens can wait for
// memory at the same time.
inline fn Interner.guess_index(self, name: [u8]) -> u32? {
  claim if result is some(index) { index < @size() and @names[index] == name }

  if is_short(name.size) {
    wanted = ShortCell.of(name)
    @shorts.guess(@hasher.hash_short(wanted), held => wanted.equals(held))
  } else if is_medium(name.size) {
    @mediums.guess(@hasher.hash_medium(name), held => holds_medium(held, name))
  } else {
    none
  }
}

fn Interner.search_for_index(self, name: [u8]) -> u32? {
  claim if result is some(index) { index < @size() and @names[index] == name }
  claim if result is none {
    every known in @names { known != name }
  }

  if is_short(name.size) {
    wanted = ShortCell.of(name)
    @shorts.find(@hasher.hash_short(wanted), held => wanted.equals(held))
  } else if is_medium(name.size) {
    @mediums.find(@hasher.hash_medium(name), held => holds_medium(held, name))
  } else {
    prove every at: u32 {
      if @longs.is_used(at) {
        @longs.cell(at).load_le64(0) <= @longs.cell(at).load_le64(8) <= @store.size
      }
    }

    @longs.find(@hasher.hash_long(name), held => long_name(held, @store) == name)
  }
}

// Borrows the name that a symbol stands for. To get it as text, call `utf8()` on the result.
// It panics if the symbol isn't held.
pub fn Interner.name(self, symbol: Symbol) -> [u8] {
  claim never allocates
  claim never panics except [symbol_is_not_held]
  claim @holds(symbol)
  claim every index, name in @names() {
    if @number_at(index) == symbol.number { result == name }
  }

  index = @numbering.index_of(symbol.number) else symbol_is_not_held()
  size = @sizes[index]
  position = @positions[index]
  if is_short(size) { return cell.short_name(@shorts.cell(position), size) }
  if is_medium(size) { return @mediums.cell(position)[..size] }
  long_name(@longs.cell(position), @store)
}

fn symbol_is_not_held() -> never { panic("the symbol has been forgotten, or was never given") }

// Whether a symbol still stands for a name. Once it's been forgotten, it never does again.
pub inline fn Interner.holds(self, symbol: Symbol) -> Bool {
  claim never allocates
  claim never panics
  claim result == @has_number(symbol.number)

  @numbering.index_of(symbol.number) is not none
}

// Returns the held symbol with this number, or none if the number was forgotten or skipped, or
// hasn't been given yet.
pub fn Interner.symbol_at(self, number: Int) -> Symbol? {
  claim never panics
  claim (result is not none) == @has_number(number)
  claim if result is some(symbol) { symbol.number == number }

  symbol = Symbol { number: try u32.of(number) }
  if @holds(symbol) { symbol } else { none }
}

// Lists the symbols that are held, in order of number.
pub fn Interner.symbols(self) -> List<Symbol> {
  claim never panics
  claim result.size == @size()
  claim every index, symbol in result { symbol.number == @number_at(index) }
  claim every index in 1..result.size { result[index - 1].number < result[index].number }

  List.filled_by(@size(), index => Symbol { number: @numbering.number_at(index) })
}

// Marks this moment, for `roll_back`. A mark never expires, and can be used any number of times.
pub fn Interner.mark(self) -> Mark {
  claim never allocates
  claim never panics
  claim result.next_number() == @next_number()
  claim every index in 0..@size() { @number_at(index) < result.next_number() }

  Mark { next_number: @numbering.next }
}

// Forgets every name that was stored after the mark was taken, and returns how many it forgot. It
// takes time in proportion to that. Later names reuse their room, but never their numbers.
pub fn Interner.roll_back(edit self, mark: Mark) -> ignorable Size {
  claim never allocates
  claim never panics
  claim terminates

  // Just the names from before the mark stay, and they keep their symbols.
  claim (old self).starts_with(self)
  claim every index in 0..(old self).size() {
    (index < @size()) == ((old self).number_at(index) < mark.next_number())
  }

  claim result == (old self).size() - @size()
  claim @next_number() == (old self).next_number()
  claim @max_names == old @max_names and @max_store_size == old @max_store_size

  size_before = @size()
  while @size() > 0 and @numbering.number_at(@size() - 1) >= mark.next_number { @forget_last() }
  size_before - @size()
}

// The number after the highest that's ever been given or skipped. It never falls.
pub fn Interner.next_number(self) -> NextNumber {
  claim never panics

  @numbering.next
}

// Goes on from this number, as after loading another interner's names, so that the numbers that it
// passes are never given. A number that isn't above `next_number()` changes nothing.
pub fn Interner.skip_to(edit self, number: NextNumber) {
  claim never allocates
  claim never panics
  claim @next_number() == max((old self).next_number(), number)
  claim if number <= (old self).next_number() { identical(self, old self) }

  // It has just the names that it had, with the same symbols and the same room.
  claim @names() == (old self).names() and @starts_with(old self)
  claim @max_names == old @max_names and @max_store_size == old @max_store_size

  @numbering.skip_to(number)
}

// How many names are held.
pub fn Interner.size(self) -> Size {
  claim result == @names().size

  @positions.size
}

// The total size of the held names that are longer than 15 bytes, which `max_store_size` limits.
pub fn Interner.store_size(self) -> Size {
  claim result == @names().sum(counted_size)

  @store_size
}

// Stores a name that isn't held, or fails for `max_names` and then for `max_store_size`. It hashes
// the name again, which keeps `find` lean for the great majority of tokens, which never get here.
fn Interner.add(edit self, name: [u8], number: u32) -> Symbol {
  require number >= @numbering.next
  proved require not @names.has(name)
  claim if succeeds { @names == old @names + [name] }

  if @size() >= @max_names { fail Full.too_many_names(@max_names) }

  // Every name that isn't short counts. The claims check that against `counted_size`.
  if not is_short(name.size) {
    if name.size > @max_store_size - @store_size { fail Full.store_full(@max_store_size) }
    @store_size += name.size
  }

  hash = @hasher.hash(name)
  if is_short(name.size) {
    @shorts.add(ShortCell.of(name).bytes(), hash, edit @positions)
  } else if is_medium(name.size) {
    @mediums.add(cell.medium_cell(name), hash, edit @positions)
  } else {
    start = @store.size
    @store.extend(name)
    @longs.add(cell.long_cell(start, @store.size), hash, edit @positions)
  }

  // The older long names have the cells that they had, and so end before a new one starts.
  prove every index, size in @sizes {
    if belongs_in_longs(size) {
      @longs.is_used(@positions[index])
        and @longs.cell(@positions[index]) == (old @longs).cell((old @positions)[index])
        and @longs.cell(@positions[index]).load_le64(8) <= old @store.size
    }
  }

  @sizes.push(u8(min(name.size, 255)))
  @names = proof_only(@names + [name])
  @numbering.add(number)
  Symbol { number }
}

// Undoes `add` for the newest name, except that its number stays used.
fn Interner.forget_last(edit self) {
  require @size() > 0
  claim @size() == (old self).size() - 1 and (old self).starts_with(self)

  last = @size() - 1
  prove @names == @names[..last] + [@names[last]]
  proof store_is_counted(@names[..last])
  size = @sizes[last]
  if is_short(size) {
    @shorts.remove_last(edit @positions)
  } else if is_medium(size) {
    @store_size -= size
    @mediums.remove_last(edit @positions)
  } else {
    // The newest long name is at the store's end.
    long_size = long_name(@longs.cell(@positions[last]), @store).size
    @store_size -= long_size
    @store.truncate(@store.size - long_size)
    @longs.remove_last(edit @positions)
  }

  @sizes.truncate(last)
  @numbering.remove_last()
  @names = proof_only(@names[..last])
}

// What a name counts toward `max_store_size`, whether or not it goes in the store.
// Users are promised this 15, so on purpose it doesn't come from cell.stet's cutoff.
pub spec fn counted_size(name: [u8]) -> Int {
  if name.size > 15 { name.size } else { 0 }
}

// The names that are held, oldest first.
pub spec fn Interner.names(self) -> [List<u8>] { @names }

// The number of the symbol for `names()[index]`.
pub spec fn Interner.number_at(self, index: Size) -> u32 {
  require index < @size()

  @numbering.number_at(index)
}

pub spec fn Interner.has_number(self, number: Int) -> Bool {
  any index in 0..@size() { @number_at(index) == number }
}

// The number that was next when the mark was taken.
pub spec fn Mark.next_number(self) -> Int { @next_number }

// Whether this interner's oldest names are all of the other's, with the same symbols.
pub spec fn Interner.starts_with(self, other: Interner) -> Bool {
  other.names().is_prefix_of(@names())
    and every index in 0..other.size() { @number_at(index) == other.number_at(index) }
}

// Whether the last number has been given or skipped.
pub spec fn Interner.is_out_of_numbers(self) -> Bool { @next_number() > 4_294_967_295 }

// Whether a number is left for a new name, and it would leave the interner within its limits.
pub spec fn Interner.has_room_for(self, name: [u8]) -> Bool {
  not @is_out_of_numbers()
    and @size() + 1 <= @max_names
    and @store_size() + counted_size(name) <= @max_store_size
}
