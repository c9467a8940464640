test "a window, worked by hand" {
  bytes = encode([0x01_0203, -2, -0x80_0000])
  expect bytes[..size(3)] == [1, 3, 2, 1, 0xfe, 0xff, 0xff, 0, 0, 0x80]
  expect is_present(bytes) and not is_present([0, 3, 2, 1])
}

test "samples read back as they were written" (samples: [Sample; 16], channels: Channels) {
  bytes = encode(samples[..channels])
  for channel in 0..channels {
    expect sample(bytes[..size(channels)], channel) == samples[channel]
  }
}
