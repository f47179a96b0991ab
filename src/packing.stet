// Packs numbers of one width end to end, with the highest bit first.
import cursor/bits { bit_at, number_at }

// A remainder is an Int, and its modulus is at least 2.
pub type Width = Int where 1 <= it <= 63

// How many bytes it takes to hold `count` numbers.
pub fn packed_size(count: Size, width: Width) -> Int {
  claim 0 <= 8 * result - count * width < 8

  (count * width + 7) / 8
}

// Returns the numbers' bits, with zeros to fill out the last byte.
pub fn pack(numbers: [Int], width: Width) -> List<u8> {
  proved require every number in numbers { 0 <= number < 1 << width }
  claim result == packed(numbers, width)

  List.filled_by(packed_size(numbers.size, width), at => byte_of(numbers, width, at))
}

fn byte_of(numbers: [Int], width: Width, at: Int) -> u8 {
  proved require 0 <= at < 1 << 59, every number in numbers { number >= 0 }
  claim result == bits_from(numbers, width, 8 * at, 8)

  var byte = 0
  for done in 0..8 {
    invariant byte == bits_from(numbers, width, 8 * at, done)

    offset = 8 * at + done
    number = numbers.get(offset / width) else 0
    byte = 2 * byte + (number >> (width - 1 - offset % width)) % 2
  }

  u8(byte)
}

// Returns the number at `place`, counting from 0.
pub fn unpack(bytes: [u8], width: Width, place: Size) -> Int {
  proved require (place + 1) * width <= 8 * bytes.size
  claim result == unpacked(bytes, width, place)

  var number = 0
  for done in 0..width {
    invariant number == number_at(bytes, place * width, done) and number < 1 << done

    offset = place * width + done
    number = 2 * number + Int(bytes[offset / 8] >> (7 - offset % 8)) % 2
  }

  number
}

pub spec fn unpacked(bytes: [u8], width: Width, place: Int) -> Int {
  number_at(bytes, place * width, width)
}

pub spec fn packed(numbers: [Int], width: Width) -> [u8] {
  claim result.size == (numbers.size * width + 7) / 8

  range_list(0, (numbers.size * width + 7) / 8).map(at => u8(bits_from(numbers, width, 8 * at, 8)))
}

// The bit that belongs at `offset`, counting from the first number's highest.
spec fn bit_of(numbers: [Int], width: Width, offset: Int) -> Int {
  claim 0 <= result <= 1

  if offset < 0 or offset / width >= numbers.size { return 0 }
  (numbers[offset / width] >> (width - 1 - offset % width)).floor_mod(2)
}

// The `count` bits that belong at `start`, as a number.
spec fn bits_from(numbers: [Int], width: Width, start: Int, count: Int) -> Int {
  require count >= 0
  claim 0 <= result < 1 << count

  if count == 0 { return 0 }
  2 * bits_from(numbers, width, start, count - 1) + bit_of(numbers, width, start + count - 1)
}

pub proof fn unpacking_undoes_packing(numbers: [Int], width: Width, place: Int) {
  require 0 <= place < numbers.size, 0 <= numbers[place] < 1 << width
  claim unpacked(packed(numbers, width), width, place) == numbers[place]

  leading_bits_come_back(numbers, width, place, width)
}

proof fn leading_bits_come_back(numbers: [Int], width: Width, place: Int, count: Int) {
  require 0 <= place < numbers.size, 0 <= numbers[place] < 1 << width, 0 <= count <= width
  claim number_at(packed(numbers, width), place * width, count) == numbers[place] >> (width - count)

  if count > 0 {
    leading_bits_come_back(numbers, width, place, count - 1)
    offset = place * width + count - 1
    bit_is_in_place(numbers, width, offset)
    last_bit_splits_off(numbers[place], width - count)
  }
}

proof fn last_bit_splits_off(number: Int, shift: Int) {
  require number >= 0, 0 <= shift < 63
  claim number >> shift == 2 * (number >> (shift + 1)) + (number >> shift).floor_mod(2)
}

proof fn bit_is_in_place(numbers: [Int], width: Width, offset: Int) {
  require 0 <= offset < numbers.size * width
  claim bit_at(packed(numbers, width), offset) == bit_of(numbers, width, offset) by {
    unfold bits_from(numbers, width, 8 * (offset / 8), 8) 9
    cases offset % 8
  }
}

// A number depends on its own bits alone, so a flipped bit harms one number at most.
pub proof fn other_bits_are_harmless(a: [u8], b: [u8], flipped: Int, width: Width, place: Int) {
  require place >= 0, flipped >= 0, place != flipped / width, a.size == b.size
  require every offset in 0..8 * a.size {
    offset == flipped or bit_at(a, offset) == bit_at(b, offset)
  }

  claim unpacked(a, width, place) == unpacked(b, width, place)
}
