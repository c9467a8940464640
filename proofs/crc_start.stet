// Proves that the CRC-32Cs of the same bytes differ if they start from different values. A seal's
// checksum starts from its module's serial number, so this is why no other module's seal passes for
// it. It holds because each step of a CRC can be undone, and so never makes two registers equal.
import crc { Crc }

// CRC-32C's polynomial, with its lowest power in the highest bit.
const polynomial: u32 = 0x82f6_3b78

// A CRC is the complement of a register, which begins as the complement of the starting value.
pub proof fn starts_stay_apart(one: u32, other: u32, bytes: [u8]) {
  require one != other
  claim crc.crc32c_of(one, bytes) != crc.crc32c_of(other, bytes)

  registers_stay_apart(~one, ~other, bytes, bytes.size)
}

// Two registers that differ still do after each has taken in the same `count` bytes.
proof fn registers_stay_apart(one: u32, other: u32, bytes: [u8], count: Int) {
  require one != other, 0 <= count <= bytes.size
  decreases count
  claim Crc.register_after(one, polynomial, bytes, count)
    != Crc.register_after(other, polynomial, bytes, count)

  if count > 0 {
    registers_stay_apart(one, other, bytes, count - 1)
    shifts_stay_apart(
      Crc.register_after(one, polynomial, bytes, count - 1) ^ u32(bytes[count - 1]),
      Crc.register_after(other, polynomial, bytes, count - 1) ^ u32(bytes[count - 1]),
      8,
    )
  }
}

// A register takes in a byte by an xor and eight shifts, and no shift makes two registers equal.
proof fn shifts_stay_apart(one: u32, other: u32, count: Int) {
  require one != other, count >= 0
  decreases count
  claim Crc.shift_bits(one, polynomial, count) != Crc.shift_bits(other, polynomial, count)

  if count > 0 {
    shifts_stay_apart(one, other, count - 1)
    spec a = Crc.shift_bits(one, polynomial, count - 1)
    spec b = Crc.shift_bits(other, polynomial, count - 1)
    prove a == b or Crc.shift_one_bit(a, polynomial) != Crc.shift_one_bit(b, polynomial) by bits
  }
}
