// Users have stored parts that can only be read with these exact moduli. If one of these tests
// fails, mend the code, and leave the numbers alone.
import big { Integer }
import remainders { Encoded, Faults, Modulus, PartBits, Range, Scheme }

fn int_scheme(part_bits: PartBits, faults: Faults) -> Scheme {
  Scheme(Range(Int.min_value(), Int.max_value()), part_bits, faults)
}

test "a number that was stored in 16-bit parts can still be read" {
  scheme = int_scheme(16, Faults { missing: 1, wrong: 1 })
  expect scheme.moduli == [65509, 65519, 65521, 65527, 65531, 65533, 65535, 65536]

  stored: List<Int?> = [5586, 6599, 18939, 59544, 943, 40439, 57066, 32491]
  decoded = Encoded.from_remainders(scheme, stored, scheme.range).decode()
  expect decoded.value.to_int() == -1_234_567_890_123_456_789 and decoded.wrong.is_empty()
}

test "a number that was stored in 32-bit parts can still be read" {
  scheme = int_scheme(32, Faults { missing: 1, wrong: 1 })
  expect scheme.moduli == [4294967281, 4294967287, 4294967291, 4294967293, 4294967295, 4294967296]

  stored: List<Int?> = [2165801089, 3890472517, 745286178, 1320176652, 1895067126, 2182512363]
  decoded = Encoded.from_remainders(scheme, stored, scheme.range).decode()
  expect decoded.value.to_int() == -1_234_567_890_123_456_789 and decoded.wrong.is_empty()
}

// Returns how far each modulus is below 2 to the power of the width, for any Int and eight spares.
fn shortfalls(part_bits: PartBits) -> List<Int> {
  scheme = int_scheme(part_bits, Faults { missing: 2, wrong: 3 })
  scheme.moduli.map(modulus => (1 << part_bits) - modulus)
}

test shortfalls {
  7  => [61, 57, 55, 49, 45, 39, 31, 27, 25, 21, 19, 15, 9, 7, 5, 3, 1, 0]
  8  => [65, 63, 59, 57, 45, 39, 33, 29, 27, 23, 17, 15, 9, 5, 3, 1, 0]
  9  => [55, 51, 49, 45, 39, 33, 25, 21, 19, 13, 9, 7, 5, 3, 1, 0]
  10 => [53, 47, 41, 35, 33, 27, 21, 17, 15, 11, 9, 5, 3, 1, 0]
  11 => [45, 37, 31, 27, 25, 21, 19, 15, 9, 7, 5, 3, 1, 0]
  12 => [63, 59, 47, 45, 39, 35, 33, 23, 17, 9, 5, 3, 1, 0]
  13 => [33, 31, 25, 21, 19, 15, 13, 9, 7, 5, 3, 1, 0]
  14 => [41, 35, 33, 23, 21, 17, 15, 11, 9, 5, 3, 1, 0]
  15 => [39, 37, 31, 27, 25, 21, 19, 9, 7, 5, 3, 1, 0]
  16 => [57, 47, 45, 39, 33, 27, 17, 15, 9, 5, 3, 1, 0]
  17 => [31, 25, 21, 19, 15, 13, 9, 7, 5, 3, 1, 0]
  18 => [35, 33, 27, 23, 21, 17, 11, 9, 5, 3, 1, 0]
  19 => [31, 27, 25, 21, 19, 15, 9, 7, 5, 3, 1, 0]
  20 => [47, 39, 33, 29, 27, 17, 15, 9, 5, 3, 1, 0]
  21 => [39, 33, 25, 21, 19, 13, 9, 7, 5, 3, 1, 0]
  22 => [33, 27, 21, 17, 15, 11, 9, 5, 3, 1, 0]
  23 => [27, 25, 21, 19, 15, 9, 7, 5, 3, 1, 0]
  24 => [47, 45, 39, 33, 23, 17, 9, 5, 3, 1, 0]
  25 => [25, 21, 19, 15, 13, 9, 7, 5, 3, 1, 0]
  26 => [27, 23, 21, 17, 15, 11, 9, 5, 3, 1, 0]
  27 => [31, 27, 25, 21, 19, 9, 7, 5, 3, 1, 0]
  28 => [39, 35, 33, 27, 17, 15, 9, 5, 3, 1, 0]
  29 => [25, 21, 19, 15, 13, 9, 7, 5, 3, 1, 0]
  30 => [35, 33, 27, 21, 17, 11, 9, 5, 3, 1, 0]
  31 => [27, 25, 21, 19, 15, 9, 7, 5, 3, 1, 0]
  32 => [33, 29, 27, 23, 17, 15, 9, 5, 3, 1, 0]
  33 => [25, 21, 19, 13, 9, 7, 5, 3, 1, 0]
  34 => [33, 21, 17, 15, 11, 9, 5, 3, 1, 0]
  35 => [25, 21, 19, 15, 9, 7, 5, 3, 1, 0]
  36 => [45, 35, 33, 23, 17, 9, 5, 3, 1, 0]
  37 => [21, 19, 15, 13, 9, 7, 5, 3, 1, 0]
  38 => [23, 21, 17, 15, 11, 9, 5, 3, 1, 0]
  39 => [27, 25, 21, 19, 9, 7, 5, 3, 1, 0]
  40 => [39, 33, 27, 17, 15, 9, 5, 3, 1, 0]
  41 => [21, 19, 15, 13, 9, 7, 5, 3, 1, 0]
  42 => [27, 23, 21, 17, 11, 9, 5, 3, 1, 0]
  43 => [25, 21, 19, 15, 9, 7, 5, 3, 1, 0]
  44 => [33, 29, 23, 17, 15, 9, 5, 3, 1, 0]
  45 => [25, 21, 19, 13, 9, 7, 5, 3, 1, 0]
  46 => [27, 21, 17, 15, 11, 9, 5, 3, 1, 0]
  47 => [25, 21, 19, 15, 9, 7, 5, 3, 1, 0]
  48 => [45, 39, 33, 23, 17, 9, 5, 3, 1, 0]
  49 => [21, 19, 15, 13, 9, 7, 5, 3, 1, 0]
  50 => [27, 21, 17, 15, 11, 9, 5, 3, 1, 0]
  51 => [27, 25, 21, 19, 9, 7, 5, 3, 1, 0]
  52 => [35, 33, 27, 17, 15, 9, 5, 3, 1, 0]
  53 => [21, 19, 15, 13, 9, 7, 5, 3, 1, 0]
  54 => [33, 23, 21, 17, 11, 9, 5, 3, 1, 0]
  55 => [25, 21, 19, 15, 9, 7, 5, 3, 1, 0]
  56 => [29, 27, 23, 17, 15, 9, 5, 3, 1, 0]
  57 => [25, 21, 19, 13, 9, 7, 5, 3, 1, 0]
  58 => [27, 21, 17, 15, 11, 9, 5, 3, 1, 0]
  59 => [25, 21, 19, 15, 9, 7, 5, 3, 1, 0]
  60 => [47, 39, 35, 33, 17, 9, 5, 3, 1, 0]
  61 => [21, 19, 15, 13, 9, 7, 5, 3, 1, 0]
  62 => [23, 21, 17, 15, 11, 9, 5, 3, 1, 0]
}

// Returns the moduli for unsigned numbers of `value_bits` bits, with three spares.
fn moduli_for(part_bits: PartBits, value_bits: Size) -> List<Modulus> {
  largest = Integer.from_int(1).shl(value_bits).sub(Integer.from_int(1))
  Scheme(Range.from_big(Integer.from_int(0), largest), part_bits, Faults { missing: 3 }).moduli
}

test "9-bit parts change to prime powers just when the other moduli run out" {
  expect moduli_for(9, 687) == [
    31, 37, 41, 47, 53, 59, 61, 67, 71, 79, 83, 89, 97, 103, 107, 109, 113, 127, 131, 137, 139, 149,
    151, 157, 163, 167, 173, 179, 181, 191, 193, 197, 199, 211, 223, 227, 229, 233, 239, 241, 251,
    257, 263, 269, 271, 277, 281, 283, 293, 307, 311, 313, 317, 331, 337, 347, 349, 353, 359, 367,
    373, 379, 383, 389, 397, 401, 409, 419, 421, 431, 433, 437, 439, 443, 449, 457, 461, 463, 467,
    473, 479, 487, 491, 493, 499, 503, 505, 507, 509, 511, 512,
  ]
  expect moduli_for(9, 688) == [
    43, 47, 53, 59, 61, 67, 71, 73, 79, 83, 89, 97, 101, 103, 107, 109, 113, 121, 125, 127, 131,
    137, 139, 149, 151, 157, 163, 167, 169, 173, 179, 181, 191, 193, 197, 199, 211, 223, 227, 229,
    233, 239, 241, 243, 251, 257, 263, 269, 271, 277, 281, 283, 289, 293, 307, 311, 313, 317, 331,
    337, 343, 347, 349, 353, 359, 361, 367, 373, 379, 383, 389, 397, 401, 409, 419, 421, 431, 433,
    439, 443, 449, 457, 461, 463, 467, 479, 487, 491, 499, 503, 509, 512,
  ]
}

// Returns the count, the smallest and the sum of moduli that are too many to write out.
fn summary(part_bits: PartBits, value_bits: Size) -> (Int, Int, Int) {
  moduli = moduli_for(part_bits, value_bits)
  (moduli.size, moduli[0], moduli.sum())
}

// The first two are on either side of the change to prime powers.
test summary {
  12, 5_792 => (549, 71, 1_127_358)
  12, 5_793 => (550, 137, 1_103_677)
  16, 8_192 => (517, 60_149, 32_591_494)
  32, 8_192 => (260, 4_294_965_049, 1_116_691_232_887)
  48, 8_192 => (174, 281_474_976_709_177, 48_976_645_947_539_715)
}

test "the moduli for 6,000 missing parts, which are nearly all that 16 bits have" {
  set_time_limit(120s)
  moduli = Scheme(Range(0, 1000), 16, Faults { missing: 6000 }).moduli
  expect moduli.size == 6001 and moduli[..3] == [4297, 4327, 4337] and moduli.sum() == 204_226_046
}

test "parts can be read under a scheme that divides the same spares differently" (value: Int) {
  writer = int_scheme(16, Faults { missing: 2 })
  var stored = Encoded(writer, value, writer.range).remainders
  stored[1] = -1

  reader = int_scheme(16, Faults { wrong: 1 })
  decoded = Encoded.from_remainders(reader, stored, reader.range).decode()
  expect decoded.value.to_int() == value and decoded.wrong == [1]
}
