fn written(samples: [Sample], label: Label) -> List<u8> {
  encoded = encode(samples)[..3 * samples.size]
  concat([encoded, seal(label, encoded)])
}

test "a window, worked by hand" {
  bytes =
    written([0x01_0203, -2, -0x80_0000], Label { serial: 77, layout: 9, position: 0x0102, tick: 7 })
  expect bytes.size == size(3) and bytes[..9] == [3, 2, 1, 0xfe, 0xff, 0xff, 0, 0, 0x80]
  label: [u8; 16] = [9, 0, 0, 0, 2, 1, 0, 0, 7, 0, 0, 0, 0, 0, 0, 0]
  checksum = crc.crc32c(77, concat([label, bytes[..9]]))
  expect bytes.load_le32(9) == (checksum <<% 1 | 1) and bytes[13] == 2 + (checksum >> 31)
}

test "samples read back as they were written" (
  samples: [Sample; 16],
  channels: Channels,
  label: Label,
) {
  bytes = written(samples[..channels], label)
  expect is_sealed(bytes, label)
  for channel in 0..channels { expect sample(bytes, channel) == samples[channel] }
}

test "a seal is no good for another serial, layout, position or tick" (
  samples: [Sample; 2],
  label: Label,
  change: u32,
) {
  bytes = written(samples, label)
  others = [
    Label { ..label, serial: label.serial ^ change },
    Label { ..label, layout: label.layout ^ change },
    Label { ..label, position: label.position ^ change },
    Label { ..label, tick: label.tick ^ u64(change) },
    Label { ..label, tick: label.tick ^ (u64(change) << 32) },
  ]

  for other in others { expect is_sealed(bytes, other) == (change == 0) }
}

test "no two flipped bits get past a seal, even if one of them is in the tick" {
  label = Label { serial: 77, layout: 9, position: 3, tick: 7 }
  var bytes = written([Sample(5); 8], label)
  for one in 0..8 * bytes.size {
    bytes[one / 8] ^= u8(1) << (one % 8)
    for other in 0..one {
      bytes[other / 8] ^= u8(1) << (other % 8)
      expect not is_sealed(bytes, label)
      bytes[other / 8] ^= u8(1) << (other % 8)
    }

    for bit in 0..64 {
      expect not is_sealed(bytes, Label { ..label, tick: 7 ^ (u64(1) << bit) })
    }

    bytes[one / 8] ^= u8(1) << (one % 8)
  }
}

test "a blank window doesn't pass, even at a tick for which its checksum is zero" {
  label = Label { serial: 0, layout: 9, position: 3, tick: 3_604_973_070 }
  var bytes = [u8(0); 8]
  expect crc.crc32c(0, concat([label.encode(), bytes[..3]])) == 0
  expect not is_sealed(bytes, label)
  bytes[each(0..8)] = u8(each(1, 2, 3, 255))
  expect not is_sealed(bytes, label)
}
