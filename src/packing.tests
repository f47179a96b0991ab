test "packing, worked by hand" {
  expect pack([0b10011, 0b00001, 0b11110], 5) == [0b10011_000, 0b01_11110_0]
  expect pack([Int.max_value()], 63) == [255, 255, 255, 255, 255, 255, 255, 254]
  expect pack([], 8) == []
}

fn cut_to(width: Width, drawn: [u64]) -> List<Int> {
  drawn.map(number => Int(number % (u64(1) << width)))
}

test "numbers of any width come back" (drawn: List<u64>, width: Width) {
  numbers = cut_to(width, drawn)
  bytes = pack(numbers, width)
  expect 0 <= 8 * bytes.size - numbers.size * width < 8
  expect List.filled_by(numbers.size, place => unpack(bytes, width, place)) == numbers
}

test "a flipped bit changes the number that it's in, and no other" (drawn: [u64; 3], width: Width) {
  numbers = cut_to(width, drawn)
  packed = pack(numbers, width)
  for offset in 0..8 * packed.size {
    var bytes = copy packed
    bytes[offset / 8] ^= u8(128) >> (offset % 8)
    for place, number in numbers {
      expect (unpack(bytes, width, place) != number) == (place == offset / width)
    }
  }
}
