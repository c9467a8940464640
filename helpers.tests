import random
import ./cable { Cable }
import ./frame { Channels, Position }
import ./link { Link }
import ./section { Condition, Direction }
import ./tally { SectionErrors }
import ./tests/fixtures { identities }

// The channels of each module in a short cable.
pub type Shape = List<Channels> where 1 <= it.size <= 6

// The channels of a cable whose module at position n has n of them.
pub const five_widths: List<Channels> = [1, 2, 3, 4, 5]

pub fn five_modules() -> Cable { Cable.new(identities(five_widths)) }

// A cable that counts the frames that it's sent.
pub data CountingCable { cable: Cable, frames: Size = 0 }

pub CountingCable is Link {
  fn has_carrier(self) -> Bool { @cable.has_carrier() }

  fn exchange(edit self, request: [u8], edit reply: List<u8>) {
    @frames += 1
    @cable.exchange(request, edit reply)
  }
}

// A cable in which a section fails after the first `fails_after` frames. If that only `lasts` for
// so many frames, the section is sound again after those.
pub data FailingCable {
  cable: Cable,
  fails_after: Size,
  section: Position,
  condition: Condition,
  lasts: Size? = none,
  frames: Size = 0,
}

pub FailingCable is Link {
  fn has_carrier(self) -> Bool { @cable.has_carrier() }

  fn exchange(edit self, request: [u8], edit reply: List<u8>) {
    if @frames == @fails_after { @cable.set_condition(@section, @condition) }
    if @lasts == @frames - @fails_after { @cable.set_condition(@section, :sound) }
    @frames += 1
    @cable.exchange(request, edit reply)
  }
}

// A cable in which one wire of a section damages this many probes in a hundred.
pub data NoisyWire {
  cable: Cable,
  section: Position,
  direction: Direction,
  percent: Int,
  rng: random.Rng,
}

pub NoisyWire is Link {
  fn has_carrier(self) -> Bool { @cable.has_carrier() }

  fn exchange(edit self, request: [u8], edit reply: List<u8>) {
    glitch = Condition.glitch(@direction, @rng.below(8 * 35))
    @cable.set_condition(@section, if @rng.below(100) < @percent { glitch } else { :sound })
    @cable.exchange(request, edit reply)
  }
}

// A link that answers each frame with the same bytes.
pub data Replay { bytes: List<u8> }

pub Replay is Link {
  fn has_carrier(self) -> Bool { true }
  fn exchange(edit self, _request: [u8], edit reply: List<u8>) { reply.extend(@bytes) }
}

pub fn errors_on(section: Int, outbound: u32, returning: u32) -> SectionErrors {
  SectionErrors { section, outbound, returning }
}
