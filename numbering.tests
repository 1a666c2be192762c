fn add_to_both(edit numbering: Numbering, edit held: List<u32>, number: u32) {
  numbering.add(number)
  held.push(number)
}

type Step = add | add_after_skipping(u8) | remove_last

test "it agrees with a plain list of numbers" (steps: List<Step>) {
  var numbering = Numbering(), held = List<u32>(), next: u32 = 0
  for step in steps {
    match step {
      :add => add_to_both(edit numbering, edit held, next)
      :add_after_skipping(count) => add_to_both(edit numbering, edit held, next + count)
      :remove_last => if held.pop() is not none { numbering.remove_last() }
    }

    if held.last() is some(last) { next = max(next, last + 1) }
    expect numbering.next == next
    expect List.filled_by(numbering.size(), index => numbering.number_at(index)) == held
    for number in 0..=next { expect numbering.index_of(number) == held.find(number) }
  }
}

test "no number is stored until there's a gap" {
  var numbering = Numbering()
  for number in 0..100 { numbering.add(u32(number)) }
  numbering.remove_last()
  expect numbering.after_gap.is_empty()
  numbering.add(100)
  expect numbering.after_gap == [100]
}

test "the numbers that are skipped aren't stored" {
  var numbering = Numbering()
  numbering.add(0)
  numbering.add(4_294_967_295)
  expect numbering.after_gap == [4_294_967_295] and numbering.next == number_count
  expect numbering.index_of(4_294_967_295) == 1 and numbering.index_of(1) is none
}
