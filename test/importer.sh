#!/bin/sh
# Adds the package to a new program, and checks that it sees what README.md says it will.
set -e
package=$PWD
folder=$(mktemp -d)
trap 'rm -r "$folder"' EXIT
cd "$folder"
stet new . tool empty
stet add "$package" music/interner

broken() { echo "broken: $1"; exit 1; }

expect_no_warning() {
  stet check -v > report 2>&1 || { cat report; broken "$1 compiles"; }
  if grep -E 'music.interner.*(unproved|may-not-terminate|could panic)' report; then
    broken "checking $1 reports nothing in the package"
  fi
}

# The first example has what it prints in its comments.
awk '/^```/ { fences++; next } fences == 1' "$package/README.md" > src/main.stet
expect_no_warning "the first example"
sed -n 's|.*)  // ||p' src/main.stet > expected
stet run > printed
diff expected printed

# An inline function's guards are reported to its caller, so this has a line for every public call.
cat > src/calls.stet <<'END'
import music/interner { Interner, Mark, NextNumber, Symbol }

pub fn new() -> Interner { Interner() }
pub fn intern(edit names: Interner, text: [u8]) -> Symbol { names.intern(text) }
pub fn intern_as(edit names: Interner, text: [u8], n: u32) -> Symbol { names.intern_as(text, n) }
pub fn find(names: Interner, text: [u8]) -> Symbol? { names.find(text) }
pub fn name(names: Interner, symbol: Symbol) -> [u8] { names.name(symbol) }
pub fn holds(names: Interner, symbol: Symbol) -> Bool { names.holds(symbol) }
pub fn symbol_at(names: Interner, number: Int) -> Symbol? { names.symbol_at(number) }
pub fn symbols(names: Interner) -> List<Symbol> { names.symbols() }
pub fn mark(names: Interner) -> Mark { names.mark() }
pub fn roll_back(edit names: Interner, to: Mark) -> Size { names.roll_back(to) }
pub fn next_number(names: Interner) -> NextNumber { names.next_number() }
pub fn skip_to(edit names: Interner, number: NextNumber) { names.skip_to(number) }
pub fn size(names: Interner) -> Size { names.size() }
pub fn store_size(names: Interner) -> Size { names.store_size() }
END
sed -En 's/^pub (inline )?fn Interner\.([a-z_]+).*/\2/p' "$package/interner.stet" | sort > public
sed -En 's/^pub fn ([a-z_]+).*/\1/p' src/calls.stet | sort | diff public -
expect_no_warning "every call"

# The README lists just the calls that `must not panic` rejects.
{ echo "must not panic"; cat src/calls.stet; } > forbidding
mv forbidding src/calls.stet
stet prove -v > report 2>&1 && broken "some calls are rejected"
for line in $(sed -En 's|^src/calls.stet:([0-9]+):.*unproved.*|\1|p' report); do
  sed -En "${line}s/^pub fn ([a-z_]+).*/\1/p" src/calls.stet
done | sort -u > rejected
sed -n 's/.*`must not panic` rejects calls of \([^.]*\)\..*/\1/p' "$package/README.md" \
  | sed 's/Interner(…)/new/' | grep -o '`[a-z_]*`' | tr -d '`' | sort > listed
diff listed rejected || broken "the README lists the calls that are rejected"
