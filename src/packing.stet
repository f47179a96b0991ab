// Packs numbers of one width end to end, with the highest bit first.

// A remainder is an Int, and its modulus is at least 2.
pub type Width = Int where 1 <= it <= 63

// How many bytes it takes to hold `count` numbers.
pub fn packed_size(count: Size, width: Width) -> Int { (count * width + 7) / 8 }

// Returns the numbers' bits, with zeros to fill out the last byte.
pub fn pack(numbers: [Int], width: Width) -> List<u8> {
  proved require every number in numbers { 0 <= number < 1 << width }

  List.filled_by(packed_size(numbers.size, width), at => {
    var byte = 0
    for bit in 0..8 { byte = 2 * byte + bit_of(numbers, width, 8 * at + bit) }
    u8(byte)
  })
}

// Returns the bit that belongs at `offset`, counting from the first number's highest.
fn bit_of(numbers: [Int], width: Width, offset: Int) -> Int {
  proved require offset >= 0

  number = numbers.get(offset / width) else return 0
  (number >> (width - 1 - offset % width)) % 2
}

// Returns the number at `place`, counting from 0.
pub fn unpack(bytes: [u8], width: Width, place: Size) -> Int {
  proved require (place + 1) * width <= 8 * bytes.size

  var number = 0
  for offset in place * width..(place + 1) * width {
    number = 2 * number + Int(bytes[offset / 8] >> (7 - offset % 8)) % 2
  }

  number
}
