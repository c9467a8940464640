// The frame's format. Numbers are little-endian.
//
//   offset  size
//        0     2  hops: how many modules the frame has reached. Each adds one, and that's its position
//        2     2  reach: the position of the module that is to turn the frame around
//        4     1  kind: 1 for a probe, 2 to assign a window, 3 to collect samples, 4 to restore a window
//        5     4  the id of the layout that the controller is using
//        9     8  a probe's sequence number, an assignment, or the tick to collect
//       17    14  the status of the module that turned the frame around
//       31     …  the windows, if the frame collects samples (window.stet)
//      end     4  CRC-32C of all that's before it
//
// The hops, the status and the checksum are the shared bookkeeping fields. There's no length field,
// since the line itself signals where a frame ends.

must only panic explicitly

import crc

pub const hops_size = 2
pub const header_size = 17
pub const status_size = 14
pub const body_start = header_size + status_size
pub const checksum_size = 4

// A probe has to be able to reach one position past the tail.
pub const max_reach = 0xffff
pub const max_modules = max_reach - 1
pub const max_channels = 16

// Modules are numbered from 1, starting at the vessel.
pub type Position = Int where 1 <= it <= max_modules
pub type Channels = Int where 1 <= it <= max_channels
pub type Offset = Int where 0 <= it < 1 << 24

// What a module is, wherever it's plugged in.
pub data Identity { serial: u32, channels: Channels }

// Both `assign` and `restore` give a module a window, but only `assign` drops what it has latched.
pub type Command = probe(u64) | assign(Identity, Offset) | collect(u64) | restore(Identity, Offset)

// The module that a command gives a window to, if it gives one.
pub fn Command.recipient(self) -> Identity? {
  if self is :assign(identity, _) | :restore(identity, _) { identity } else { none }
}

pub data Header { reach: u16, layout: u32, command: Command }

// The counters are of frames that arrived damaged since the module was powered up. They wrap.
pub data Status { identity: Identity, has_window: Bool, outbound_errors: u32, return_errors: u32 }

// A frame is `flagged` if it was damaged, but a module nearer to the damage has already counted it.
pub type Verdict = intact | flagged | damaged

// A module flags a frame by flipping these bits of its checksum. Their number is even, so no odd
// number of further bit errors can make a flagged frame look intact.
pub const flag_bits: u32 = 0x5a3c_96e1

pub fn judge(computed: u32, received: u32) -> Verdict {
  match computed ^ received {
    0 => :intact
    frame.flag_bits => :flagged
    else => :damaged
  }
}

// Judges a whole frame.
pub fn verdict(bytes: [u8]) -> Verdict {
  claim result == verdict_of(bytes)

  if bytes.size <= checksum_size { return :damaged }
  end = bytes.size - checksum_size
  judge(crc.crc32c(0, bytes[..end]), bytes.load_le32(end))
}

// Returns a frame as it leaves the vessel, with its status and all of its windows zeroed.
pub fn blank(header: Header, body_size: Size) -> List<u8> {
  claim result.size == 31 + body_size + 4 and verdict_of(result) is :intact
  claim hops_in(result) == 0 and has_header(result, header)

  // No window leaves the vessel with a seal or an old value in it.
  claim every i in 17..31 + body_size { result[i] == 0 }

  end = body_start + body_size
  var bytes = List.filled(end + checksum_size, u8(0))
  bytes[..header_size].copy_from(header.encode())
  bytes.store_le32(end, crc.crc32c(0, bytes[..end]))
  bytes
}

pub fn hops(bytes: [u8]) -> u16 {
  require bytes.size >= 2

  bytes.load_le16(0)
}

pub fn reach(bytes: [u8]) -> u16 {
  require bytes.size >= 4

  bytes.load_le16(2)
}

pub fn Header.encode(self) -> [u8; header_size] {
  claim hops_in(result) == 0 and has_header(result, self)

  var bytes = [u8(0); header_size]
  bytes.store_le16(2, @reach)
  bytes.store_le32(5, @layout)
  match @command {
    :probe(sequence) => {
      bytes[4] = 1
      bytes.store_le64(9, sequence)
    }
    :assign(identity, offset) | :restore(identity, offset) => {
      bytes[4] = if @command is :assign(_, _) { 2 } else { 4 }
      bytes.store_le32(9, identity.serial)
      bytes.store_le32(13, u32(offset * 256 + identity.channels))
    }
    :collect(tick) => {
      bytes[4] = 3
      bytes.store_le64(9, tick)
    }
  }

  bytes
}

pub fn Header.decode(bytes: [u8; header_size]) -> Header? {
  claim if result is some(header) { has_header(bytes, header) }
  claim (result is not none) == is_understood(bytes)

  command: Command = match bytes[4] {
    1 => :probe(bytes.load_le64(9))
    2 | 4 => {
      identity = Identity { serial: bytes.load_le32(9), channels: try Channels.of(bytes[13]) }
      offset = bytes.load_le32(13) >> 8
      if bytes[4] == 2 { :assign(identity, offset) } else { :restore(identity, offset) }
    }
    3 => :collect(bytes.load_le64(9))
    else => return none
  }

  Header { reach: reach(bytes), layout: bytes.load_le32(5), command }
}

pub fn Status.encode(self) -> [u8; status_size] {
  claim Status.decode(result) == self

  var bytes = [u8(0); status_size]
  bytes.store_le32(0, @identity.serial)
  bytes[4] = u8(@identity.channels)
  bytes[5] = if @has_window { 1 } else { 0 }
  bytes.store_le32(6, @outbound_errors)
  bytes.store_le32(10, @return_errors)
  bytes
}

// Returns none if no module has filled the field in.
pub fn Status.decode(bytes: [u8]) -> Status? {
  require bytes.size == status_size
  claim (result is not none) == (1 <= bytes[4] <= 16)
  claim if result is some(status) { has_identity(bytes, 0, status.identity) }

  Status {
    identity: Identity { serial: bytes.load_le32(0), channels: try Channels.of(bytes[4]) },
    has_window: bytes[5] == 1,
    outbound_errors: bytes.load_le32(6),
    return_errors: bytes.load_le32(10),
  }
}

// The claims use the format's numbers as they're written in its description, and not its constants.

pub spec fn number_in(bytes: [u8], at: Int, size: Int) -> Int {
  require 0 <= at, 0 <= size, at + size <= bytes.size

  little_endian(bytes[at..at + size])
}

pub spec fn hops_in(bytes: [u8]) -> Int {
  require bytes.size >= 2

  bytes[0] + 256 * bytes[1]
}

pub spec fn reach_in(bytes: [u8]) -> Int {
  require bytes.size >= 4

  bytes[2] + 256 * bytes[3]
}

pub spec fn has_identity(bytes: [u8], at: Int, identity: Identity) -> Bool {
  0 <= at <= bytes.size - 5
    and number_in(bytes, at, 4) == identity.serial
    and bytes[at + 4] == identity.channels
}

// Whether a frame begins with this header, whatever its count of hops is.
pub spec fn has_header(bytes: [u8], header: Header) -> Bool {
  bytes.size >= 17
    and reach_in(bytes) == header.reach
    and number_in(bytes, 5, 4) == header.layout
    and match header.command {
      :probe(sequence) => bytes[4] == 1 and number_in(bytes, 9, 8) == sequence
      :assign(identity, offset) =>
        bytes[4] == 2 and has_identity(bytes, 9, identity) and number_in(bytes, 14, 3) == offset
      :collect(tick) => bytes[4] == 3 and number_in(bytes, 9, 8) == tick
      :restore(identity, offset) =>
        bytes[4] == 4 and has_identity(bytes, 9, identity) and number_in(bytes, 14, 3) == offset
    }
}

// Whether a frame begins with any header at all.
pub spec fn is_understood(bytes: [u8]) -> Bool {
  bytes.size >= 17 and (bytes[4] is 1 | 3 or (bytes[4] is 2 | 4 and 1 <= bytes[13] <= 16))
}

pub spec fn verdict_of(bytes: [u8]) -> Verdict {
  if bytes.size <= 4 { return :damaged }
  end = bytes.size - 4
  computed = crc.crc32c_of(0, bytes[..end])
  received = number_in(bytes, end, 4)
  if received == computed { return :intact }
  if received == (computed ^ 0x5a3c_96e1) { :flagged } else { :damaged }
}

// Damage to any one byte is always caught.
pub proof fn damage_shows(bytes: [u8], at: Int, byte: u8) {
  require verdict_of(bytes) is :intact, 0 <= at < bytes.size, byte != bytes[at]
  claim verdict_of(bytes.with_item_at(at, byte)) is not :intact

  end = bytes.size - 4
  if at < end { crc.crc32c_shows_change(0, bytes[..end], at, byte) }
}

pub proof fn verdict_of_parts(body: [u8], checksum: [u8]) {
  require not body.is_empty(), checksum.size == 4

  spec computed = crc.crc32c_of(0, body)
  claim if number_in(checksum, 0, 4) == computed { verdict_of(body + checksum) is :intact }
  claim if number_in(checksum, 0, 4) == (computed ^ 0x5a3c_96e1) {
    verdict_of(body + checksum) is :flagged
  }
}
