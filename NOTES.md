# Notes

## Rules that must always hold
A name is *held* from when it's stored until a rollback forgets it, and so is its symbol.

1. Two held symbols are equal exactly when their names have the same bytes, even if hashes collide.
2. A name that hasn't been forgotten keeps its symbol, is still found, and reads back the same,
   whatever is interned, refused, skipped or rolled back, however the table grows, even if hashes
   collide.
3. The next number never falls. So a forgotten symbol never comes to stand for a name again, and
   never equals a later symbol.
4. A name is refused, and I'm told why, exactly when it's new and there's no room for it, or when it
   can't have the number that I chose for it. A refusal changes nothing: every held symbol still
   works, and no number is skipped.
5. Rolling back gives back exactly the room that the forgotten names took. It never fails, and never
   brings a name back.
6. If I load an interner's held names with their numbers, in order, into a new interner with the same
   limits, nothing is refused, and each number reads back the name that it had. If I then load its
   next number, no forgotten or skipped number ever stands for a name there.
7. Each name is stored once, with no allocation of its own, and growing never rereads the text.
8. Twenty million tokens of a few hundred thousand names take seconds at most, as machine code or
   WebAssembly. JavaScript gives the same answers, but needn't be as fast or as small.
9. No seed makes plain text, counters or padded fields slow. Names that were searched out to collide
   for a known seed may be slow, whether they're text or binary.

## Other rules
- Names are compared with no folding of case or Unicode forms. The empty name is a name like any
  other.
- Symbols sort by their numbers, and not by their names.
- Taking a mark is one step, and rolling back takes time in proportion to the names that it forgets.
  To hand their memory back to the system, drop the interner.
- Another interner's symbol is taken for the symbol that has the same number here. Rolling back to
  its mark forgets the names from the number that was next there.
- The default seed is 0.
- Checking a saved file for damage is the caller's job.
