// Leaves a numbering as it would be if every number up to `next` had been given and dropped.
pub fn skip_to(edit numbering: Numbering, next: NextNumber) {
  require next >= numbering.next

  numbering.next = next
}

type Step = add | remove_last

test "it agrees with a plain list of numbers" (steps: List<Step>) {
  var numbering = Numbering(), held = List<u32>(), given: u32 = 0
  for step in steps {
    match step {
      :add => {
        expect numbering.add() == given
        held.push(given)
        given += 1
      }
      :remove_last => if held.pop() is not none { numbering.remove_last() }
    }

    expect List.filled_by(numbering.size(), index => numbering.number_at(index)) == held
    for number in 0..=given { expect numbering.index_of(number) == held.find(number) }
  }
}

test "no number is stored until there's a gap" {
  var numbering = Numbering()
  for _ in 0..100 { _ = numbering.add() }
  numbering.remove_last()
  expect numbering.after_gap.is_empty()
  expect numbering.add() == 100 and numbering.after_gap == [100]
}
