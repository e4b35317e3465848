test "a word's fields, worked by hand" {
  expect decode(0x2a_0a_7f_82_03_000384)
    == Instruction { number: 42, length: 10, dx: clock, dy: [reversed + 2, 3], y: 900 }
}

test "Y is a sign and a magnitude" {
  expect decode(0x01_0a_00_00_00_800384).y == -900
  expect decode(0x01_0a_00_00_00_800000).y == 0
  expect decode(0x7e_17_00_00_00_7fffff).y == 8_388_607
  expect decode(0x7e_17_00_00_00_ffffff).y == -8_388_607
}

test "a field that's out of range is refused" {
  for number in [u64(0x00), 0x7f, 0x81] {
    expect decode((number << 56) | 0x0a_00_00_00_000000) fails :bad_number
  }

  expect decode(0x01_00_00_00_00_000000) fails :bad_length
  expect decode(0x01_18_00_00_00_000000) fails :bad_length
  expect decode(0x01_0a_00_00_00_000400) fails :y_too_large
  expect decode(0x01_0a_00_00_00_800400) fails :y_too_large
}

test "a source is a sign and a stream" {
  stream = each(no_source, 0x01, 0x7e, clock)
  expect not is_reversed(stream) and without_sign(stream) == stream
  expect is_reversed(stream + 0x80) and without_sign(stream + 0x80) == stream
}

test emitter {
  0x00 => none
  0x80 => none
  0x7f => none
  0xff => none
  0x01 => 1
  0xfe => 126
}

expect label(10) == "0A"
