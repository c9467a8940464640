// A simulated length of cable between two neighbors, with a wire in each direction.
import random

pub type Direction = outbound | returning

// The mean distance in bits from one error to the next.
pub type ErrorSpacing = Size where it >= 1

pub type Condition =
  | sound
  // Nothing gets through, and both ends sense that the carrier has gone.
  | broken
  // Nothing gets through, but the carrier is still there.
  | silent
  // It breaks once this many more bytes have crossed it, counting both directions.
  | breaking(Size)
  // It flips one bit, after this many more have crossed it in this direction, and is then sound.
  | glitch(Direction, Size)
  // It keeps flipping bits at random, in both directions.
  | noisy(ErrorSpacing)

pub type Section {
  pub readonly condition: Condition = :sound,
  noise: random.Rng,
  // In a noisy section, how many bits will cross before the next error.
  clean_bits: Int = 0,
}

pub fn Section.new(take noise: random.Rng) -> Section {
  claim result.condition is :sound

  Section { noise }
}

pub fn Section.set_condition(edit self, condition: Condition) {
  @condition = condition
  if condition is :noisy(spacing) { @clean_bits = @draw_clean_bits(spacing) }
}

pub fn Section.has_carrier(self) -> Bool { @condition is not :broken }

// Does its damage to the bytes, and returns how many of them get to the other end.
pub fn Section.carry(edit self, direction: Direction, edit bytes: [u8]) -> Size {
  claim result <= bytes.size
  claim if old @condition is :sound {
    @condition is :sound and result == bytes.size and bytes == old bytes
  }

  claim if old @condition is :broken { @condition is :broken and result == 0 }

  match @condition {
    :sound => bytes.size
    :broken | :silent => 0
    :breaking(left) => {
      @condition = if left > bytes.size { :breaking(left - bytes.size) } else { :broken }
      min(left, bytes.size)
    }
    :glitch(wire, bit) => {
      if wire == direction { @glitch(wire, bit, edit bytes) }
      bytes.size
    }
    :noisy(spacing) => {
      @add_noise(spacing, edit bytes)
      bytes.size
    }
  }
}

fn Section.glitch(edit self, wire: Direction, bit: Size, edit bytes: [u8]) {
  if bit < bytes.size * 8 {
    flip(edit bytes, bit)
    @condition = :sound
  } else {
    @condition = :glitch(wire, bit - bytes.size * 8)
  }
}

fn Section.add_noise(edit self, spacing: ErrorSpacing, edit bytes: [u8]) {
  var bit = @clean_bits
  while bit < bytes.size * 8 {
    flip(edit bytes, bit)
    bit += 1 + @draw_clean_bits(spacing)
  }

  @clean_bits = bit - bytes.size * 8
}

fn Section.draw_clean_bits(edit self, spacing: ErrorSpacing) -> Int {
  @noise.below(2 * spacing - 1)
}

fn flip(edit bytes: [u8], bit: Size) {
  require bit < bytes.size * 8

  bytes[bit / 8] ^= u8(1) << (bit % 8)
}
