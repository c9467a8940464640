// One direction of a module's cut-through path: a delay line that checks each frame as it passes.
//
// The delay is as long as a checksum. So when the line signals the end of a frame, the bytes that
// are still held are its checksum, and there's time to replace them.

must only panic explicitly

import crc
import ./frame { Verdict, verdict_of }

pub const max_held = frame.checksum_size

pub type Relay {
  bytes: [u8; max_held] = [0; max_held],
  held_size: Size = 0,
  // How many bytes of this frame have been passed on, and their checksum as they arrived.
  pub readonly sent: Size = 0,
  pub readonly checksum: u32 = 0,
  // How many frames have arrived damaged without being flagged. It wraps.
  pub readonly errors: u32 = 0,
  // The bytes of this frame that have been passed on, which a module has no room to keep.
  pub readonly passed: ProofOnly<List<u8>> = proof_only([]),
} where held_size <= max_held
  claim @passed.size == @sent and (@sent == 0 or @held_size == 4)
  claim @checksum == crc.crc32c_of(0, @passed)

pub fn Relay.new() -> Relay {
  claim result.arrived().is_empty() and result.errors == 0

  Relay {}
}

// All the bytes of this frame that have come in.
pub spec fn Relay.arrived(self) -> [u8] { @passed + @bytes[..@held_size] }

// The bytes that have come in and not yet gone out.
pub fn Relay.held(self) -> [u8] { @bytes[..@held_size] }

// How many bytes of this frame have come in.
pub fn Relay.received(self) -> Int {
  claim result == @arrived().size

  @sent + @held_size
}

// Takes the next bytes of a frame, puts those that are due out in `output`, and returns how many.
pub fn Relay.shift(edit self, input: [u8], edit output: [u8]) -> Size {
  require output.size >= input.size
  claim result <= input.size and @sent == old @sent + result
  claim output[..result] + @held() == (old self).held() + input
  claim @held().size == min((old self).held().size + input.size, 4)
  claim @passed == old @passed + output[..result] and @arrived() == (old self).arrived() + input
  claim @errors == old @errors

  waiting = @held_size
  count = max(waiting + input.size - max_held, 0)
  if input.size >= max_held {
    kept = input.size - max_held
    output[..waiting].copy_from(@bytes[..waiting])
    output[waiting..count].copy_from(input[..kept])
    @bytes.copy_from(input[kept..])
  } else {
    var joined = [u8(0); 2 * max_held]
    joined[..max_held].copy_from(@bytes)
    joined[waiting..waiting + input.size].copy_from(input)
    output[..count].copy_from(joined[..count])
    @bytes.copy_from(joined[count..count + max_held])
  }

  @held_size = waiting + input.size - count
  @sent = Size.of(@sent + count) else panic("a frame has run on for 2^56 bytes")
  @checksum = crc.crc32c(@checksum, output[..count])
  @passed = proof_only(@passed + output[..count])
  count
}

// Judges the frame, supposing that it ends here.
pub fn Relay.verdict(self) -> Verdict {
  claim result == verdict_of(@arrived())

  if @sent == 0 { :damaged } else { frame.judge(@checksum, @bytes.load_le32(0)) }
}

// Ends the frame, puts its last bytes in `output`, and returns how many. `outgoing` is the checksum
// of what was really sent on. A scrap too short for any of it to have left is dropped.
pub fn Relay.close(edit self, outgoing: u32, edit output: [u8]) -> Size {
  require output.size >= max_held
  spec arrived = (old self).arrived()
  claim @arrived().is_empty() and result == if arrived.size > 4 { 4 } else { 0 }
  claim @errors == count_after(old @errors, arrived)
  claim if result > 0 {
    frame.number_in(output, 0, 4)
      == if verdict_of(arrived) is :intact { outgoing } else { outgoing ^ 0x5a3c_96e1 }
  }

  if @held_size == 0 { return 0 }
  verdict = @verdict()
  has_begun = @sent > 0
  self = Relay { errors: if verdict is :damaged { @errors +% 1 } else { @errors } }
  if not has_begun { return 0 }

  // A fresh checksum alone would make a damaged frame look good.
  output.store_le32(0, if verdict is :intact { outgoing } else { outgoing ^ frame.flag_bits })
  max_held
}

// A counter of errors, once a frame has arrived. One that's flagged has been counted already, and
// an idle line isn't a frame.
pub spec fn count_after(errors: u32, arrived: [u8]) -> Int {
  is_new_damage = not arrived.is_empty() and verdict_of(arrived) is :damaged
  if is_new_damage { (errors + 1) % (1 << 32) } else { errors }
}
