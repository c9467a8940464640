// The samples that one frame brought back.
//
// A Reading is made from that frame's bytes and nothing else, so it has no old values to offer.
import ./controller { Loss, Reply }
import ./frame { Identity, Position, body_start }
import ./layout { Layout }
import ./window { Label, Sample }

pub type Reading {
  pub readonly tick: u64,
  // The position of the module that turned the frame around, or 0 if there's a `loss`.
  pub readonly reached: Size,
  // What went wrong with the frame, if anything did. A damaged one still gives its sound windows.
  pub readonly loss: Loss?,
  layout: Frozen<Layout>,
  bytes: List<u8>,
  // Whether each module's window came home sealed, as far as the frame is believed.
  sealed: List<Bool>,
} where reached <= layout.modules.size and sealed.size <= layout.modules.size
  claim (@reached == 0) == (@loss is not none)
  claim every index, is_sealed in @sealed {
    is_sealed == has_window_of(@bytes, @layout, index + 1, @tick)
  }

// `reach` is where the frame was told to turn around. Damage can send it farther than that.
internal fn Reading.of(
  tick: u64,
  take layout: Frozen<Layout>,
  reach: Position,
  take reply: Reply,
) -> Reading {
  proved require if reply is :answered(answer) { answer.reached >= 1 }

  // Whether a module is delivered depends on no bytes but those of its own window.
  claim every position: Position {
    result.has(position) == match reply {
      :answered(answer) =>
        position <= answer.reached and has_window_of(answer.bytes, layout, position, tick)
      :lost(loss, bytes) =>
        loss is :damaged and position <= reach and has_window_of(bytes, layout, position, tick)
    }
  }

  match take reply {
    :answered(answer) => {
      sealed = check_windows(answer.bytes, layout, answer.reached, tick)
      Reading { tick, reached: answer.reached, loss: none, layout, bytes: answer.bytes, sealed }
    }
    :lost(loss, bytes) => {
      sealed = check_windows(bytes, layout, if loss is :damaged { reach } else { 0 }, tick)
      Reading { tick, reached: 0, loss, layout, bytes, sealed }
    }
  }
}

// Says whether each of the first `count` windows is all there, and sealed for this tick.
fn check_windows(bytes: [u8], layout: Layout, count: Size, tick: u64) -> List<Bool> {
  require count <= layout.modules.size
  claim result.size == count
  claim every index, is_sealed in result {
    is_sealed == has_window_of(bytes, layout, index + 1, tick)
  }

  var sealed = List<Bool>()
  for position in 1..count + 1 {
    serial = layout.modules[position - 1].serial
    label = Label { serial, layout: layout.id, position: u32(position), tick }
    found = bytes.slice(body_start + layout.start(position), body_start + layout.end(position))
    sealed.push(found is some(whole) and window.is_sealed(whole, label))
  }

  sealed
}

// Whether the module at this position sent its samples for this tick.
pub fn Reading.has(self, position: Position) -> Bool {
  claim result == @is_delivered(position)

  @sealed.get(position - 1) == true
}

// Returns none if the module is absent, or has no such channel. Channels are numbered from 0.
pub fn Reading.get(self, position: Position, channel: Size) -> Sample? {
  claim (result is not none)
    == (@is_delivered(position) and channel < @layout.modules[position - 1].channels)
  claim if result is some(sample) {
    sample == @number_at(31 + @layout.start(position) + 3 * channel)
  }

  if not @has(position) or channel >= @layout.modules[position - 1].channels { return none }
  window.sample(@window(position), channel)
}

// One entry for each hydrophone of the listed modules, nearest first, and none for an absent one.
pub fn Reading.samples(self) -> List<Sample?> {
  claim result.size == channels_in(@layout.modules)
  claim @is_listed(result, @layout.modules.size)

  var samples = List<Sample?>()
  for index, identity in @layout.modules {
    invariant samples.size == channels_in(@layout.modules[..index]) and @is_listed(samples, index)

    if @has(index + 1) {
      bytes = @window(index + 1)
      for channel in 0..identity.channels { samples.push(window.sample(bytes, channel)) }
    } else {
      samples.grow_by(identity.channels, none)
    }
  }

  samples
}

// The positions of the listed modules that sent no samples for this tick.
pub fn Reading.absent(self) -> List<Position> {
  claim every position: Position {
    result.has(position) == (position <= @layout.modules.size and not @is_delivered(position))
  }

  claim every j in 0..result.size {
    every i in 0..j { result[i] < result[j] }
  }

  var positions = List<Position>()
  for position in 1..=@layout.modules.size {
    if not @has(position) { positions.push(position) }
  }

  positions
}

fn Reading.window(self, position: Position) -> [u8] {
  require position <= @sealed.size

  @bytes[body_start + @layout.start(position)..body_start + @layout.end(position)]
}

// Whether a frame has the whole of a module's window, with that module's seal for this tick.
pub spec fn has_window_of(bytes: [u8], layout: Layout, position: Int, tick: u64) -> Bool {
  1 <= position <= layout.modules.size
    and 31 + layout.end(position) <= bytes.size
    and window.has_seal(bytes[31 + layout.start(position)..31 + layout.end(position)], Label {
      serial: layout.modules[position - 1].serial,
      layout: layout.id,
      position: u32(position),
      tick,
    })
}

spec fn Reading.is_delivered(self, position: Position) -> Bool {
  position <= @sealed.size and has_window_of(@bytes, @layout, position, @tick)
}

spec fn channels_in(modules: [Identity]) -> Int { modules.sum(identity => identity.channels) }

// Whether a list has what `get` gives for each hydrophone of the first `count` modules, in order.
spec fn Reading.is_listed(self, samples: [Sample?], count: Int) -> Bool {
  count <= @layout.modules.size and every index in 0..count {
    first = channels_in(@layout.modules[..index])
    0 <= first <= samples.size - @layout.modules[index].channels
      and every channel in 0..@layout.modules[index].channels {
        samples[first + channel] == @get(index + 1, channel)
      }
  }
}

spec fn Reading.number_at(self, at: Int) -> Int {
  unsigned = @bytes[at] + 256 * @bytes[at + 1] + 65_536 * @bytes[at + 2]
  if unsigned < 1 << 23 { unsigned } else { unsigned - (1 << 24) }
}

// Whether the reading either owns up to a loss, or is an undamaged frame that collected this tick.
pub spec fn Reading.is_lost_or_from(self, tick: u64) -> Bool {
  @reached == 0
    or (frame.verdict_of(@bytes) is :intact
      and @bytes[4] == 3
      and @bytes.load_le64(9) == tick
      and @bytes.load_le32(5) == @layout.id
      and @bytes.load_le16(0) == @reached)
}

internal spec fn Reading.is_laid_out_by(self, layout: Frozen<Layout>) -> Bool {
  identical(@layout, layout)
}
