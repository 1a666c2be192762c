# Notes

## Open questions
- **What is "running out of room"?** It's taken to mean reaching the interner's limit on names or
  on the bytes of its longer names. Both can be lowered by the caller. If the machine's memory
  runs out first, as it will with the default limits, the program stops. The alternatives are lower
  defaults, which would refuse some honest input, or asking `runtime.reserve` before growing, for
  which every importer would have to trust the package with all of its rights.
- **Should `max_store_size` count only the names that are in the store?** It counts every name of
  over 15 bytes, as callers have always been told, though those of up to 40 sit in their entries.
  So a name can be refused with `store_full` while the store itself is empty.
- **Does it have to stay fast on hostile names by default?** The seed is 0 unless the caller passes
  one, so anyone can write a 3 MB score that takes 19 s. The alternatives are to make `seed`
  required, or to draw one, for which every importer would have to grant the package Random.
- **Should a symbol from another interner be caught?** It's taken for the symbol that has the same
  number here. Catching it would take a symbol of over 32 bits, or a lower limit on names.

## Rules that must always hold
1. Two names get the same symbol exactly when they have the same bytes, even if their hashes collide.
2. A symbol gives back its original name, however much the table has grown since.
3. When there's no room for a name I'm told so, and every symbol that I have still works.
4. A name is never refused while there's room for it, or if it's already there.
5. Each name is stored once, with no allocation of its own, and growing never rereads the text.
6. Twenty million tokens of a few hundred thousand names take seconds at most.

## Other rules
- Names are compared byte for byte, with no folding of case or Unicode forms. The empty name is a
  name like any other.
- If a new name would pass both limits, the refusal names `max_names`.
- Symbols sort by their numbers, and not by their names.
- A copy of an interner knows the symbols that were made before it. Those that either makes later
  belong to that one alone.
- Names are never removed. To reclaim their memory, drop the interner.
