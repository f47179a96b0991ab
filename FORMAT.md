# The layout of a share
A share holds one position of a list of encoded numbers. It's a heading and then the remainders, with nothing after them. Every number in it is unsigned and big-endian.

A reader has to know the scheme's range and moduli, and the position that it expects. Two sizes follow from those:
- **B** is the fewest bytes that hold the range's high end minus its low end. It's 0 if they're equal.
- **W** is the fewest bits that hold the position's modulus minus 1. It's never more than the part width.

## The heading
| Offset | Bytes | What it holds |
|-|-|-|
| 0 | 3 | `RRS` in ASCII |
| 3 | 1 | The version, which is 1 |
| 4 | 32 | The scheme's fingerprint |
| 36 | 8 | The position, counting from 0 |
| 44 | 8 | The count of numbers |
| 52 | B | The low bound minus the range's low end |
| 52 + B | B | The high bound minus the range's low end |
| 52 + 2B | 4 | The CRC-32 of the bytes above, as in gzip and PNG |

The heading's size depends only on the scheme. So a changed byte can't move the check, and is always caught.

The fingerprint is the SHA-256 of these, in order:
1. The range's low end, and then its high end. Each is a byte that's 1 if it's negative and otherwise 0, then 8 bytes that give the size of its magnitude in bytes, and then that magnitude, with no leading zeros. The magnitude of 0 has no bytes.
2. Each modulus in rising order, in 8 bytes.

It leaves out the faults, so schemes that only divide their spares differently have the same shares.

## The remainders
Each number's remainder takes W bits, in the list's order, with no gaps. A remainder's highest bit comes first, and each byte is filled from its highest bit. Zeros fill out the last byte, and a reader ignores them.

A writer only stores remainders that are below the modulus. If a reader finds another, that's one wrong part, and the share isn't spoiled.

## When a share is spoiled
A share is spoiled on its own unless all of these hold:
- Its first four bytes, fingerprint, position and check are the expected ones.
- Its low bound isn't above its high bound, and that isn't above the range's high end.
- If its count is 0, its bounds are the range.
- It has 56 + 2B bytes, and count × W / 8 more, rounded up. Test this before you allocate anything for the count.

Among a list's shares, one is also spoiled if its count or bounds aren't those that most of the unspoiled ones give.

A share is *foreign* if it has at least 36 bytes and starts with `RRS`, but its version or fingerprint isn't the expected one. Its check isn't looked at, since where that lies depends on the scheme and the version.

## An example
The range is -1,000,000 to 1,000,000, and the moduli are 241, 247, 251, 253, 255 and 256. This is share 4 of the list 1000, 0 and -7, with the bounds -10 to 5000. B is 3, and W is 8.
```
52525301                          RRS, version 1
bac25b56e12ba031ca2983d0d8b967be  the fingerprint
d3fba66e2324011f21776073fa30751c
0000000000000004                  position 4
0000000000000003                  3 numbers
0f4236                            999,990, for -10
0f55c8                            1,005,000, for 5000
c613556f                          the check
eb00f8                            235, 0 and 248
```
