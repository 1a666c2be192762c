# Notes

## Open questions
None.

## Rules that must always hold
A name is *held* from when it's stored until a rollback forgets it, and so is its symbol.

1. Two held symbols are equal exactly when their names have the same bytes, even if hashes collide.
2. A name that hasn't been forgotten keeps its symbol, is still found, and reads back the same,
   whatever is interned, refused or rolled back, however the table grows, even if hashes collide.
3. A forgotten symbol never comes to stand for a name again, and never equals a later symbol.
4. When there's no room for a name I'm told so, and every held symbol still works.
5. A name is refused only when it's new and there's no room for it.
6. Rolling back gives back exactly the room that the forgotten names took. It never fails, and never
   brings a name back.
7. Each name is stored once, with no allocation of its own, and growing never rereads the text.
8. Twenty million tokens of a few hundred thousand names take seconds at most.

## Other rules
- Names are compared byte for byte, with no folding of case or Unicode forms. The empty name is a
  name like any other.
- Running out of room means reaching one of the interner's limits. If the machine's memory runs out
  first, the program stops.
- `max_store_size` counts every held name of over 15 bytes, wherever it's kept.
- If a new name would pass several limits, the refusal is for the last symbol number
  (4,294,967,295) first, then for `max_names`, and then for `max_store_size`.
- A new name gets the number after the highest ever given. A refused name uses up no number.
- Rolling back forgets the held names that were stored after the mark was taken. Marks never expire,
  and can be used repeatedly and in any order.
- Taking a mark is one step, and rolling back takes time in proportion to the names that it forgets.
  Memory follows the most ever held at once. To hand it back to the system, drop the interner.
- Symbols sort by their numbers, and not by their names.
- A copy of an interner knows the symbols and marks that were made before it. Those that either
  makes later belong to that one alone, and each rolls back alone.
- Another interner's symbol isn't caught: it's taken for the symbol that has the same number here.
  Nor is its mark: rolling back to one forgets the names from the number that was next there.
- The seed is optional, and 0 by default.
