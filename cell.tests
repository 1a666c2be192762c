test "a short name of any size is padded with zeros, and followed by its size" (bytes: [u8; 15]) {
  for size in 0..=15 {
    var expected = [u8(0); 16]
    for at in 0..size { expected[at] = bytes[at] }
    expected[15] = u8(size)
    expect Cell.short(bytes[..size]).bytes == expected
  }
}

test "a short name doesn't need the store" {
  name = each("", "c", "\\p", "alto", "\\tuplet", "\\fermata", "\\breathe.gently")
  expect Cell.short(name).name([]) == name.bytes
}

test "zeros at the end of a name count" {
  expect Cell.short([]) != Cell.short([0])
  expect Cell.short("a") != Cell.short(['a', 0])
}

test "a long name is read from the store" {
  store = "\\begin-crescendo\\begin-diminuendo"
  expect Cell.long(0, 16).name(store) == "\\begin-crescendo".bytes
  expect Cell.long(16, 17).name(store) == "\\begin-diminuendo".bytes
}

test "a long name's start and size can go beyond 32 bits" {
  cell = Cell.long(0x12_3456_789a, 0xab_cdef_0123)
  expect cell.low() == 0x12_3456_789a and cell.high() == 0xff00_00ab_cdef_0123
}
