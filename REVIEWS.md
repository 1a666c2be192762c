# Reviews

## 2027-01-07, of 82f0d1a
I found one bug, which makes it slow with one particular seed. I found no wrong answer or lost name
beyond the gaps that README.md and NOTES.md already name.

### What I tried
All of it ran in optimized builds of a separate program that added the package with `stet add`.

- The README's four examples run, and print what it shows.
- 21 million random steps agreed with a model of my own, down to the wording of each refusal. They
  mixed `intern`, `intern_as`, marks in any order, copies, small limits, colliding hashes, zero bytes,
  sizes at each cutoff and the last number, with up to 164,000 names held. Each run's names were then
  loaded twice into one new interner.
- Saving and loading as the README does gave every name back, for 3 million names with and without
  gaps, the empty name and one of 50 MB. A file that's a byte short is refused.
- Twenty patterns of 300,000 names (counters, padding, binary, repeated blocks, musical symbols) took
  at most 0.22 s for three passes, with each of five seeds. A sixth seed gave the bug below.
- An importer's `claim never panics` is proved, as the README advises. One function with many calls
  needed `--thorough`.

### Bugs
**1. With the seed 0x61C8864680B583EB, padded names take minutes.**

```stet
var names = Interner(seed: 0x61C8864680B583EB)
for i in 0..300_000 { _ = names.intern("voice{i}".pad_end(32, '\0')) }
```

- **The right answer:** well under a second, as with seed 0, which takes 0.06 s. SPEC.md and rule 8
  of NOTES.md give twenty million tokens only seconds, and any u64 is allowed as a seed. These are
  fixed-width fields, and not the names that were "chosen to collide" of the README's warning.
- **What it did:** it took 186 s for those 300,000 tokens. The symbols were right. Plain text suffers
  less: twenty million tokens of the 300,000 names `i.zero_pad(16)` took 17 s, against 1.2 s with
  seed 0.
- **Who would meet it:** few. I picked the seed after reading the code, a random one won't hit it,
  and the seeds on either side of it are fine. But it's a well-known hashing constant (Linux's
  `GOLDEN_RATIO_64`), so someone who wants a fixed seed could paste it in.

### For the owner to decide
Each of these is a known gap, which I tried, and which could hurt a user.

1. **After loading, an old number can read as another name, with no warning.** Intern `\voice`, take
   a mark, intern `soprano` (1), roll back, save, load, and intern `bass`. Number 1 now reads `bass`,
   where the original interner still gives none. The ticket asks for this numbering. Should loading
   also restore the next number?
2. **Another interner's symbol or mark is taken without complaint.** One interner's `\clef` equals
   another's `bass`, and reads back there as `bass`. Rolling back to the other's mark forgot `alto`,
   which was stored before that mark was taken. An interner and its copy also give equal symbols to
   different new names. Should these be caught?
3. **With the default seed, hostile names cost more than the README's 19 s.** 300,000 names with
   exactly the same hash took 93 s at 15 bytes each, 165 s at 32 and 338 s at 64, and 0.06 s with
   seed 7. Should a seed be required?
4. **With the default limits, running out of memory stops the program.** Names of 1 MB, in a process
   limited to 1 GB, ended it with "The program ran out of memory", and no `Full`. SPEC.md says that
   running out of room is reported. Should the defaults be lower, or the limits required?
5. **One wrong number can use an interner up.** After `intern_as("a", 4_294_967_295)`, as from a
   damaged file, every new name is refused, even once it's rolled back to empty. The ticket asks for
   this. Should the README advise checking numbers that come from a file?

## 2027-01-07, a second review, of c76835c
I found no new bug. The code is the same as in the review above, so I looked where that one didn't.

### What I tried
- **Other builds.** 900,000 random steps agreed with a model of my own in each of six builds:
  optimized, `--dev`, `--min`, `--no-avx512`, JavaScript and Wasm. They mixed chosen numbers, marks,
  both limits, numbers around 2^31 and the last number. The package's tests pass with `--js` and
  `--wasm`, which each leave out a few.
- **Shipping.** `stet release` passes here and in an importer, as do the importer's `stet prove deps`
  and its test of 300,000 names.
- **Other ways to hold an interner.** The answers were right from one that was built as a `const` and
  then copied and grown, one that was frozen and read from several cores, and one that eight tasks
  shared. Symbols that are up to 14,000 apart sort properly, and are as fast as any as a Map's keys.
- **Feeding it its own names.** The compiler refuses `names.intern(names.name(symbol))`, and a
  borrowed name that's used after a rollback, so neither can read bytes that have moved.
- **Larger sizes.** 200 million names were stored, found, read back and rolled back in 70 s, and one
  name of 4.3 GB in 9 s. Native memory just before and after a table doubles is as README.md says.
- **Patterns.** I put a counter at every offset of names of 4 to 72 bytes, in three spellings and
  with two kinds of padding. With each of four common seeds, none of those 14,628 patterns of 52,000
  names took over 0.06 s for two passes.

### Bugs
**Bug 1 above is still open, and a second seed has it.** Its example took 156 s here, and 124 s with
the seed 0xC3910C8D016B07D6, where seed 0 took 0.08 s. I picked that seed after reading the code too,
so it matters mainly as a second case for the fix.

### For the owner to decide
The five questions above still stand, and I have one more.

6. **Built as JavaScript, it's right, but far slower and larger than README.md says.** README.md
   excepts JavaScript from "never allocate", but not from its sizes or times. Should it say that those
   are for native builds, and advise Wasm, which took 1.8 s for the first row? Or should JavaScript
   meet them? These are from `stet build --js` on node 22:

   | Load | Native | JavaScript |
   |-|-|-|
   | Twenty million tokens of bench/score.stet's typical score | 0.6 s | 23 s |
   | Twenty million tokens of 300,000 equally common 12-byte names | 2.4 s | 37 s, where a Map takes 10 s |
   | Filling the README's limits for other people's input four times, with names of 8, 60, 30 and 100 bytes and a rollback after each | 339 MB | 3.1 GB |
   | Interning `i.zero_pad(8)` for `i` in `0..7_000_000` | 638 MB | node aborts at 4.5 GB, out of heap, where a Map takes 1 GB |
