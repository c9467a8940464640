import codec

test "an assignment, worked by hand" {
  command = Command.assign(Identity { serial: 0xa1b2_c3d4, channels: 8 }, 0x01_0203)
  bytes = blank(Header { reach: 0x0102, layout: 0x1122_3344, command }, 0)
  expect codec.hex(bytes[..header_size]) == "0000" + "0201" + "02" + "44332211" + "d4c3b2a108030201"
  expect bytes.size == 35 and bytes[17..31].all(byte => byte == 0)
  expect bytes.load_le32(31) == crc.crc32c(0, bytes[..31])
}

test "a status, worked by hand" {
  identity = Identity { serial: 7, channels: 16 }
  status = Status { identity, has_window: true, outbound_errors: 0x0102, return_errors: 3 }
  expect codec.hex(status.encode()) == "07000000" + "10" + "01" + "02010000" + "03000000"
}

test "a header reads back as it was written" (header: Header) {
  expect Header.decode(header.encode()) == header
}

test "a status reads back as it was written" (status: Status) {
  expect Status.decode(status.encode()) == status
}

test "zeros are neither a header, a status nor a frame" {
  expect Header.decode([0; header_size]) is none
  expect Status.decode([u8(0); status_size]) is none
  for size in 0..50 { expect verdict(List.filled(size, u8(0))) == :damaged }
}

test "any flipped bit is seen, even in a frame that's already flagged" {
  var bytes = blank(Header { reach: 3, layout: 9, command: :collect(5) }, 20)
  expect verdict(bytes) == :intact
  if each(false, true) {
    bytes.store_le32(51, bytes.load_le32(51) ^ flag_bits)
    expect verdict(bytes) == :flagged
  }

  for bit in 0..bytes.size * 8 {
    var flipped = copy bytes
    flipped[bit / 8] ^= u8(1) << (bit % 8)
    expect verdict(flipped) == :damaged
  }
}
