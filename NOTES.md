# Notes

## Open questions
- Does rule 13 have to cover text that someone searched out for a known seed? The ticket excepts only
  binary names. But whoever knows the seed can try texts until enough fall in one part of a table,
  with any hash. So the rule excepts those too, and README.md advises a random seed.

## Rules that must always hold
A name is *held* from when it's stored until a rollback forgets it, and so is its symbol.

1. Two held symbols are equal exactly when their names have the same bytes, even if hashes collide.
2. A name that hasn't been forgotten keeps its symbol, is still found, and reads back the same,
   whatever is interned, refused or rolled back, however the table grows, even if hashes collide.
3. A forgotten symbol never comes to stand for a name again, and never equals a later symbol.
4. When there's no room for a name I'm told so, and every held symbol still works.
5. A name is refused only when it's new and there's no room for it, or when it can't have the number
   that I chose for it. A refusal changes nothing, and skips no number.
6. Rolling back gives back exactly the room that the forgotten names took. It never fails, and never
   brings a name back.
7. Each name is stored once, with no allocation of its own, and growing never rereads the text.
8. Twenty million tokens of a few hundred thousand names take seconds at most, as machine code or
   WebAssembly. JavaScript gives the same answers, but needn't be as fast or as small.
9. If I load an interner's held names with their numbers, in order, into a new interner with the same
   limits, nothing is refused, and each number reads back the name that it had.
10. A program that never chooses or skips a number gets the same answers, as fast, as if it couldn't.
11. If I load an interner's next number after its held names, no forgotten or skipped number ever
    stands for a name there.
12. The next number never falls, and going on from a number leaves every held symbol as it was.
13. No seed makes plain text, counters or padded fields slow. Names that were made to collide for a
    known seed may be.

## Other rules
- Names are compared byte for byte, with no folding of case or Unicode forms. The empty name is a
  name like any other.
- Running out of room means reaching one of the interner's limits. If the machine's memory runs out
  first, the program stops.
- `max_store_size` counts every held name of over 15 bytes, wherever it's kept.
- If there are several reasons to refuse a name, the refusal is for the last symbol number
  (4,294,967,295) first, then for a chosen number that isn't available, then for a name that has
  another number, then for `max_names`, and then for `max_store_size`.
- A new name gets the number that I choose, or else the next number, which is the one after the
  highest ever given or skipped.
- A number is available only if it isn't below the next number. So one that was skipped, was
  forgotten or belongs to another name isn't. How far numbers skip costs no time or memory.
- Choosing the number that a held name already has returns its symbol and changes nothing, even when
  there's no room or no number is left. Choosing another for it is refused.
- Rolling back forgets the held names that were stored after the mark was taken. Marks never expire,
  and can be used repeatedly and in any order.
- Taking a mark is one step, and rolling back takes time in proportion to the names that it forgets.
  Memory follows the most ever held at once. To hand it back to the system, drop the interner.
- Symbols sort by their numbers, and not by their names.
- A copy of an interner knows the symbols and marks that were made before it. Those that either
  makes later belong to that one alone, and each rolls back alone.
- Another interner's symbol isn't caught: it's taken for the symbol that has the same number here.
  Nor is its mark: rolling back to one forgets the names from the number that was next there.
- The seed is optional, and 0 by default.
- Checking a saved file for damage is the caller's job.
