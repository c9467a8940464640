// A module's window in a frame: three bytes for each channel, lowest first, and then a seal.
//
// The seal lets a window be believed whatever has happened to the rest of its frame. It's a
// five-byte number that holds a CRC-32C between two bits that are set. The vessel sends every
// window out as zeros, so those bits keep one that nobody wrote from passing, even with a byte
// damaged. The checksum starts from the module's serial number, and covers the rest of its label
// and then its samples.

must only panic explicitly

import crc
import ./frame { Channels }
import ./proofs/crc_start

const sample_size = 3

pub const seal_size = 5
pub const max_samples_size = sample_size * frame.max_channels

// What a 24-bit converter gives.
pub type Sample = i32 where -0x80_0000 <= it <= 0x7f_ffff

// Whose samples a window has, and from when. A seal covers this too, though it isn't sent, since
// the header of a damaged frame can't be trusted to say what a module was asked for. A spare
// has the layout and position of the module that it replaces, so only its serial tells them apart.
pub data Label { serial: u32, layout: u32, position: u32, tick: u64 }

pub fn samples_size(channels: Channels) -> Size { sample_size * channels }

pub fn size(channels: Channels) -> Size { samples_size(channels) + seal_size }

// Returns the part of a window that's ahead of its seal, padded with zeros to the largest size.
pub fn encode(samples: [Sample]) -> [u8; max_samples_size] {
  require samples.size <= frame.max_channels

  var bytes = [u8(0); max_samples_size]
  for channel, sample in samples {
    at = sample_size * channel
    bytes[at] = u8.wrap(sample)
    bytes[at + 1] = u8.wrap(sample >> 8)
    bytes[at + 2] = u8.wrap(sample >> 16)
  }

  bytes
}

pub fn seal(label: Label, samples: [u8]) -> [u8; seal_size] {
  claim frame.number_in(result, 0, 5) == seal_of(label, samples)

  checksum = crc.crc32c(crc.crc32c(label.serial, label.encode()), samples)
  var bytes = [u8(0); seal_size]
  bytes.copy_from((1 + 2 * u64(checksum) + (1 << 33)).le_bytes()[..seal_size])
  bytes
}

// Whether a window is as the module with this label wrote it.
pub fn is_sealed(bytes: [u8], label: Label) -> Bool {
  require bytes.size >= seal_size
  claim result == has_seal(bytes, label)

  end = bytes.size - seal_size
  bytes[end..] == seal(label, bytes[..end])
}

pub fn sample(bytes: [u8], channel: Size) -> Sample {
  require channel < frame.max_channels, sample_size * (channel + 1) < bytes.size

  // The load ends a byte late, and the shifts drop that byte and extend the sign.
  i32.wrap(bytes.load_le32(sample_size * channel) <<% 8) >> 8
}

fn Label.encode(self) -> [u8; 16] {
  claim frame.number_in(result, 0, 4) == @layout and frame.number_in(result, 4, 4) == @position
  claim frame.number_in(result, 8, 8) == @tick

  var bytes = [u8(0); 16]
  bytes.store_le32(0, @layout)
  bytes.store_le32(4, @position)
  bytes.store_le64(8, @tick)
  bytes
}

pub spec fn seal_of(label: Label, samples: [u8]) -> Int {
  1 + 2 * crc.crc32c_of(crc.crc32c_of(label.serial, label.encode()), samples) + (1 << 33)
}

pub spec fn has_seal(bytes: [u8], label: Label) -> Bool {
  bytes.size >= 5
    and frame.number_in(bytes, bytes.size - 5, 5) == seal_of(label, bytes[..bytes.size - 5])
}

pub proof fn samples_read_back(samples: [Sample], label: Label, channel: Size) {
  require channel < samples.size <= frame.max_channels

  spec encoded = encode(samples)[..3 * samples.size]
  spec written = encoded + seal(label, encoded)
  claim has_seal(written, label) and sample(written, channel) == samples[channel]
}

// Damage to any one byte of a window is always caught.
pub proof fn damage_shows(bytes: [u8], label: Label, at: Int, byte: u8) {
  require has_seal(bytes, label), 0 <= at < bytes.size, byte != bytes[at]
  claim not has_seal(bytes.with_item_at(at, byte), label)

  end = bytes.size - 5
  if at < end {
    crc.crc32c_shows_change(crc.crc32c_of(label.serial, label.encode()), bytes[..end], at, byte)
  }
}

// A window that nobody wrote never passes for samples, even if one of its bytes is damaged.
pub proof fn a_blank_has_no_seal(bytes: [u8], label: Label, damaged_at: Int) {
  require every at, byte in bytes { byte == 0 or at == damaged_at }
  claim not has_seal(bytes, label)
}

// A window that one module sealed never passes for that of a module with another serial number.
pub proof fn a_seal_names_its_module(bytes: [u8], label: Label, serial: u32) {
  require has_seal(bytes, label), serial != label.serial
  claim not has_seal(bytes, Label { ..label, serial })

  // The two checksums differ after the label, and so they still do after the samples.
  crc_start.starts_stay_apart(label.serial, serial, label.encode())
  crc_start.starts_stay_apart(
    crc.crc32c_of(label.serial, label.encode()),
    crc.crc32c_of(serial, label.encode()),
    bytes[..bytes.size - 5],
  )
}
