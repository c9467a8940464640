// A simulated cable with a bus on it, for the tests and for the scripts in test/. A script can't
// import a .tests file, so this is ordinary code, and it panics where a test would `expect`.
import chainbus { Burst, Bus, Cable, Channels, Condition, Identity, Reading, Report, Sample }

// The module at position n has the serial number 100 + n.
pub fn identities(shape: [Channels]) -> List<Identity> {
  List.filled_by(shape.size, index => Identity { serial: u32(101 + index), channels: shape[index] })
}

// What a hydrophone hears. It's different for each tick and hydrophone, and uses all 24 bits.
pub fn signal(tick: u64, position: Int, channel: Int) -> Sample {
  mixed = Int(tick % (1 << 24)) * 1_000_003 + (position * 16 + channel) * 300_007
  Sample(mixed % (1 << 24) - (1 << 23))
}

pub data Survey {
  cable: Cable,
  bus: Bus,
  seed: u64,
  // The last tick that `count_deliveries` used.
  tick: u64 = 0,
}

// Discovers a sound cable whose modules have these numbers of channels.
pub fn Survey.new(shape: [Channels], seed: u64 = 0, burst: Burst = 16_384) -> Survey {
  Survey.of(identities(shape), seed, burst)
}

pub fn Survey.of(modules: [Identity], seed: u64 = 0, burst: Burst = 16_384) -> Survey {
  var cable = Cable.new(modules, burst, seed)
  bus = Bus.discover(edit cable)
  Survey { cable, bus, seed }
}

pub fn Survey.set(edit self, sections: [Int], condition: Condition) {
  for section in sections { @cable.set_condition(section, condition) }
}

// Puts in a module that has just been powered up.
pub fn Survey.plug(edit self, position: Int, serial: u32, channels: Channels = 8) {
  @cable.replace(position, Identity { serial, channels })
}

pub fn Survey.accept(edit self, position: Int) { @bus.accept(edit @cable, position) }

pub fn Survey.inspect(edit self) -> Report { @bus.inspect(edit @cable) }

pub fn Survey.recover(edit self) -> Report { @bus.recover(edit @cable) }

pub fn Survey.serials(self) -> List<Int> { @bus.modules().map(module => Int(module.serial)) }

// Has every module latch its signal, but for one that has `stalled`.
pub fn Survey.latch(edit self, tick: u64, stalled: Int = 0) {
  @cable.latch(tick, (position, channel) => {
    if position == stalled { none } else { signal(tick, position, channel) }
  })
}

// Collects a tick, and checks the reading.
pub fn Survey.collect(edit self, tick: u64) -> Reading {
  reading = @bus.collect(edit @cable, tick)
  @check_reading(reading, tick)
  reading
}

// Latches and collects a tick.
pub fn Survey.listen(edit self, tick: u64, stalled: Int = 0) -> Reading {
  @latch(tick, stalled)
  @collect(tick)
}

// Returns how many times each module is delivered in this many new ticks.
pub fn Survey.count_deliveries(edit self, ticks: Int) -> List<Int> {
  var counts = List.filled(@bus.modules().size, 0)
  for _ in 0..ticks {
    @tick += 1
    reading = @listen(@tick)
    for index, edit count in counts {
      if reading.has(index + 1) { count += 1 }
    }
  }

  counts
}

// Returns how many samples are delivered in this many new ticks.
pub fn Survey.count_samples(edit self, ticks: Int) -> Int {
  var samples = 0
  for index, count in @count_deliveries(ticks) { samples += count * @bus.modules()[index].channels }
  samples
}

// Checks that each listed module is either absent or gives just its signal, however it's asked for.
pub fn Survey.check_reading(self, reading: Reading, tick: u64) {
  var samples = List<Sample?>(), absent = List<Int>()
  for index, module in @bus.modules() {
    position = index + 1
    is_present = reading.has(position)
    if not is_present { absent.push(position) }
    for channel in 0..module.channels {
      sample = if is_present { some(signal(tick, position, channel)) } else { none }
      if reading.get(position, channel) != sample {
        @give_up("the signal of module {position}, channel {channel}, at tick {tick}")
      }

      samples.push(sample)
    }
  }

  @check(reading.tick == tick, "the tick that was asked for")
  @check(reading.samples() == samples, "`samples` to agree with `get`")
  @check(reading.absent().map(position => Int(position)) == absent, "`absent` to agree with `has`")
}

pub fn Survey.check(self, holds: Bool, expected: Str) {
  if not holds { @give_up(expected) }
}

fn Survey.give_up(self, expected: Str) {
  panic("with seed {@seed} and a reach of {@bus.reach}, expected {expected}")
}
