test "a short name of any size is in its cell, which starts with that size" (bytes: [u8; 15]) {
  for size in 0..=15 {
    held = ShortCell.of(bytes[..size]).bytes()
    expect held[0] == size and short_name(held, size) == bytes[..size]
  }
}

test "a short name is split between the words as its size says" {
  expect ShortCell.of("ab").bytes() == [2, 0, 0, 0, 0, 0, 0, 0, 'a', 'b', 'b', 0, 0, 0, 0, 0]
  expect ShortCell.of("viola").bytes()[1..] == concat([[u8(0); 6], "violaiola"])
  expect ShortCell.of("\\staccato").bytes()[1..] == concat([[u8(0); 6], "\\staccato"])
}

test "a short command is read back from its cell" {
  name = each("", "c", "\\p", "alto", "\\tuplet", "\\fermata", "\\breathe.gently")
  expect short_name(ShortCell.of(name).bytes(), name.size) == name.bytes
}

test "zeros at the end of a name count" {
  zeros = [u8(0); 41]
  expect ShortCell.of([]) != ShortCell.of([0])
  expect ShortCell.of("a") != ShortCell.of(['a', 0])
  expect not holds_medium(medium_cell(zeros[..20]), zeros[..each(19, 21)])
}

test "every byte of a medium name is compared" {
  var name = List.filled_by(each(16..=40), at => u8(at))
  held = medium_cell(name)
  expect holds_medium(held, name) and held[..name.size] == name
  name[each(0..name.size)] ^= 0x80
  expect not holds_medium(held, name)
}

test "a long name is read from the store" {
  winds = "parts/winds/second-movement/andante.score"
  strings = "parts/strings/second-movement/andante.score"
  store = winds + strings
  expect long_name(long_cell(0, 41), store) == winds.bytes
  expect long_name(long_cell(41, 84), store) == strings.bytes
}

test "a long name's start and end can go beyond 32 bits" {
  held = long_cell(0x12_3456_789a, 0xab_cdef_0123)
  expect held.load_le64(0) == 0x12_3456_789a and held.load_le64(8) == 0xab_cdef_0123
}
