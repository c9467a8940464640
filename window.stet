// A module's window in a frame: a mark, and then three bytes for each channel, lowest first.
//
// The vessel sends every window out as zeros, so one that nobody writes comes back marked absent.

must only panic explicitly

import ./frame { Channels }

const sample_size = 3
const present: u8 = 1

pub const max_size = 1 + sample_size * frame.max_channels

// What a 24-bit converter gives.
pub type Sample = i32 where -0x80_0000 <= it <= 0x7f_ffff

pub fn size(channels: Channels) -> Size { 1 + sample_size * channels }

// Returns a window that's marked present, padded with zeros to the largest size.
pub fn encode(samples: [Sample]) -> [u8; max_size] {
  require samples.size <= frame.max_channels

  var bytes = [u8(0); max_size]
  bytes[0] = present
  for channel, sample in samples {
    at = 1 + sample_size * channel
    bytes[at] = u8.wrap(sample)
    bytes[at + 1] = u8.wrap(sample >> 8)
    bytes[at + 2] = u8.wrap(sample >> 16)
  }

  bytes
}

pub fn is_present(bytes: [u8]) -> Bool { bytes.first() == present }

pub fn sample(bytes: [u8], channel: Size) -> Sample {
  require channel < frame.max_channels, sample_size * (channel + 1) < bytes.size

  // The load begins a byte early, and the shift drops that byte and extends the sign.
  i32.wrap(bytes.load_le32(sample_size * channel)) >> 8
}

pub proof fn samples_read_back(samples: [Sample], channel: Size) {
  require channel < samples.size <= frame.max_channels
  claim is_present(encode(samples))
  claim sample(encode(samples)[..size(samples.size)], channel) == samples[channel]
}
