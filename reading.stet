// The samples that one frame brought back.
//
// A Reading is made from that frame's bytes and nothing else, so it has no old values to offer.
import ./controller { Loss, Reply }
import ./frame { Position, body_start }
import ./layout { Layout }
import ./window { Sample }

pub type Reading {
  pub readonly tick: u64,
  // The position of the module that turned the frame around, or 0 if the frame was lost.
  pub readonly reached: Size,
  // Why the frame was lost, if it was.
  pub readonly loss: Loss?,
  layout: Frozen<Layout>,
  bytes: List<u8>,
}
  where reached <= layout.modules.size
    and (reached == 0 or bytes.size >= body_start + layout.body_size())

internal fn Reading.of(tick: u64, take layout: Frozen<Layout>, take reply: Reply) -> Reading {
  match take reply {
    :answered(answer) => Reading {
      tick,
      reached: answer.reached,
      loss: none,
      layout,
      bytes: answer.bytes,
    }
    :lost(loss) => Reading { tick, reached: 0, loss, layout, bytes: [] }
  }
}

// Whether the module at this position sent its samples for this tick.
pub fn Reading.has(self, position: Position) -> Bool {
  position <= @reached and window.is_present(@window(position))
}

// Returns none if the module is absent, or has no such channel. Channels are numbered from 0.
pub fn Reading.get(self, position: Position, channel: Size) -> Sample? {
  claim (result is not none)
    == (@is_marked(position) and channel < @layout.modules[position - 1].channels)
  claim if result is some(sample) {
    sample == @number_at(31 + @layout.start(position) + 1 + 3 * channel)
  }

  if not @has(position) or channel >= @layout.modules[position - 1].channels { return none }
  window.sample(@window(position), channel)
}

// One entry for each hydrophone that was discovered, nearest first, and none for an absent one.
pub fn Reading.samples(self) -> List<Sample?> {
  var samples = List<Sample?>()
  for index, identity in @layout.modules {
    if @has(index + 1) {
      bytes = @window(index + 1)
      for channel in 0..identity.channels { samples.push(window.sample(bytes, channel)) }
    } else {
      samples.grow_by(identity.channels, none)
    }
  }

  samples
}

// The positions of the modules that were discovered, and sent no samples for this tick.
pub fn Reading.absent(self) -> List<Position> {
  var positions = List<Position>()
  for position in 1..=@layout.modules.size {
    if not @has(position) { positions.push(position) }
  }

  positions
}

fn Reading.window(self, position: Position) -> [u8] {
  require position <= @reached

  @bytes[body_start + @layout.start(position)..body_start + @layout.end(position)]
}

// Whether the frame got as far as a module, and came back with its window marked.
spec fn Reading.is_marked(self, position: Position) -> Bool {
  position <= @reached and @bytes[31 + @layout.start(position)] == 1
}

spec fn Reading.number_at(self, at: Int) -> Int {
  unsigned = @bytes[at] + 256 * @bytes[at + 1] + 65_536 * @bytes[at + 2]
  if unsigned < 1 << 23 { unsigned } else { unsigned - (1 << 24) }
}

// Whether the reading either has no samples, or is an undamaged frame that collected this tick.
pub spec fn Reading.is_empty_or_from(self, tick: u64) -> Bool {
  @reached == 0
    or (frame.verdict(@bytes) is :intact
      and @bytes[4] == 3
      and @bytes.load_le64(9) == tick
      and @bytes.load_le32(5) == @layout.id
      and @bytes.load_le16(0) == @reached)
}
