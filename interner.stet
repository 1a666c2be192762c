// Turns names, such as an engraving language's commands and identifiers, into 32-bit symbols. Each
// name is stored once, so comparing two symbols takes one step however long their names are.
//
//     var names = Interner()
//     clef = names.intern("\\clef")
//     expect names.intern("\\clef") == clef and names.name(clef).utf8() == "\\clef"

pub module

import hint
import ./cell { Cell, is_short }
import ./entries { Table }
import ./hasher { Hasher }

// Stands for a name. An interner numbers its symbols from 0, in the order that it first sees their
// names, so `number` can index a list of your own.
//
// Careful: nothing ties a symbol to its interner, so use it only with the one that it came from.
pub type Symbol { pub readonly number: u32 }

pub Symbol is Equal, Ordered

// `store` has the long names end to end. The short ones are in the table's entries.
pub type Interner { table: Table, store: List<u8>, hasher: Hasher }

// The seed never affects which symbols you get. Pass a random one if the names come from someone
// who might choose colliding ones to slow you down.
pub fn Interner.new(seed: u64 = 0) -> Interner {
  Interner { table: Table.new(), store: [], hasher: Hasher.new(seed) }
}

// Returns the symbol for a name, and stores the name if it's new. A name can be text or any bytes.
pub inline fn Interner.intern(edit self, name: [u8]) -> Symbol {
  @find(name) else { @add(name) }
}

// Returns the symbol for a name, or none if it hasn't been interned.
pub inline fn Interner.find(self, name: [u8]) -> Symbol? {
  claim never allocates

  number = if is_short(name) {
    wanted = Cell.short(name)
    @table.find(@hasher.hash_short(wanted), cell => cell == wanted)
  } else {
    @table.find(@hasher.hash_long(name), cell => cell.name(@store) == name)
  }

  Symbol { number: try number }
}

// Borrows the name that a symbol stands for. To get it as text, call `utf8()` on the result.
pub fn Interner.name(self, symbol: Symbol) -> [u8] {
  require symbol.number < @size()
  claim never allocates

  @table.cell(symbol.number).name(@store)
}

// Returns the symbol with this number, or none if there isn't one yet.
pub fn Interner.symbol_at(self, number: Int) -> Symbol? {
  if 0 <= number < @size() { Symbol { number: u32(number) } } else { none }
}

// The number of distinct names.
pub fn Interner.size(self) -> Size { @table.size() }

// The total size of the names that are too long to sit in their entries.
pub fn Interner.store_size(self) -> Size { @store.size }

// Stores a name that isn't there yet. Most tokens never get here, so it's kept out of their way.
fn Interner.add(edit self, name: [u8]) -> Symbol {
  hint.no_inline()
  cell = if is_short(name) { Cell.short(name) } else { Cell.long(@store.size, name.size) }
  if not is_short(name) { @store.extend(name) }
  Symbol { number: @table.add(cell, @hasher.hash(name)) }
}
