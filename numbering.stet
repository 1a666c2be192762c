// Gives out symbol numbers, each once and in order, and keeps a list of those that are still held.
// A number's index in that list is the number itself up to the first gap, so only those after it
// are stored. Gaps take no memory, however many numbers they skip.

// How many numbers there are to give out.
const number_count = 1 << 32

// The lowest number that can still be given, or `number_count` once they've all been used.
pub type NextNumber = Int where 0 <= it <= number_count

pub type Numbering { before_gap: NextNumber, after_gap: List<u32>, pub readonly next: NextNumber }
  claim @before_gap + @after_gap.size <= @next
  claim every number in @after_gap { @before_gap < number < @next }
  claim every at, number in @after_gap {
    every earlier in 0..at { @after_gap[earlier] < number }
  }

pub fn Numbering.new() -> Numbering { Numbering { before_gap: 0, after_gap: [], next: 0 } }

// How many numbers are held.
pub fn Numbering.size(self) -> Size { @before_gap + @after_gap.size }

// The next number as a symbol's, or none once they've all been used.
pub fn Numbering.lowest_available(self) -> u32? { u32.of(@next) }

pub inline fn Numbering.number_at(self, index: Size) -> u32 {
  proved require index < @size()

  if index < @before_gap { u32(index) } else { @number_after_gap(index) }
}

// This isn't inline, since an importer is warned of any guard that's inlined into its code, and
// only the claims show that this one can't fail.
fn Numbering.number_after_gap(self, index: Size) -> u32 {
  proved require @before_gap <= index < @size()

  @after_gap[index - @before_gap]
}

// Returns none if the number was forgotten or skipped, or hasn't been given yet.
pub inline fn Numbering.index_of(self, number: u32) -> Size? {
  claim if result is some(index) { index < @size() and @number_at(index) == number }
  claim every index in 0..@size() {
    if @number_at(index) == number { result == index }
  }

  if number < @before_gap { Size(number) } else { @search(number) }
}

fn Numbering.search(self, number: u32) -> Size? {
  claim if result is some(index) {
    @before_gap <= index < @size() and @after_gap[index - @before_gap] == number
  }

  claim if result is none { not @after_gap.has(number) }

  // A library's numbers usually follow on from the first, and the latest score's lead up to the
  // last.
  from_first = Int(number) - try @after_gap.first()
  if @after_gap.get(from_first) == number { return @before_gap + from_first }
  from_last = @after_gap.size - 1 + number - try @after_gap.last()
  if @after_gap.get(from_last) == number { return @before_gap + from_last }

  at = @after_gap.partition_point(held => held < number)
  if @after_gap.get(at) == number { @before_gap + at } else { none }
}

// Gives out a number, and holds it. Any that it skips will never be given.
pub inline fn Numbering.add(edit self, number: u32) {
  require number >= @next
  claim @next == number + 1
  claim @size() == (old self).size() + 1 and @number_at(@size() - 1) == number
  claim every index in 0..(old self).size() { @number_at(index) == (old self).number_at(index) }

  if number == @before_gap { @before_gap += 1 } else { @after_gap.push(number) }
  @next = Int(number) + 1
}

// Skips every number below this one that hasn't been given.
pub fn Numbering.skip_to(edit self, number: NextNumber) {
  claim @next == max(old @next, number) and @size() == (old self).size()
  claim every index in 0..@size() { @number_at(index) == (old self).number_at(index) }

  if number > @next { @next = number }
}

// Forgets the highest number that's held, for good.
pub fn Numbering.remove_last(edit self) {
  require @size() > 0
  claim @size() == (old self).size() - 1 and @next == old @next
  claim every index in 0..@size() { @number_at(index) == (old self).number_at(index) }

  if @after_gap.pop() is none { @before_gap -= 1 }
}
