// Times the simulated cable, and checks every sample that it brings back.
// Its arguments are the number of modules, the channels in each, the ticks and the burst in bytes.
import chainbus { Burst, Bus, Cable, Channels, Identity, Position, Sample }

type Settings { modules: Position, channels: Channels, ticks: Int, burst: Burst }

fn read_settings() -> Settings? {
  [modules, channels, ticks, burst] = Env.args() else return none
  Settings {
    modules: try Position.of(try modules.to_int()),
    channels: try Channels.of(try channels.to_int()),
    ticks: try ticks.to_int(),
    burst: try Burst.of(try burst.to_int()),
  }
}

fn signal(tick: Int, position: Int, channel: Int) -> Sample {
  Sample((tick * 4099 + position * 16 + channel) % (1 << 24) - (1 << 23))
}

fn collect_all(edit bus: Bus, edit cable: Cable, settings: Settings) {
  for tick in 0..settings.ticks {
    cable.latch(u64(tick), (position, channel) => signal(tick, position, channel))
    for index, sample in bus.collect(edit cable, u64(tick)).samples() {
      expected = signal(tick, index / settings.channels + 1, index % settings.channels)
      if sample != expected { panic("a sample is wrong") }
    }
  }
}

fn main() -> u8 {
  settings = read_settings() else {
    Log.line("usage: bench MODULES CHANNELS TICKS BURST")
    return 2
  }

  modules = List.filled_by(settings.modules, index => {
    Identity { serial: u32(index + 1), channels: settings.channels }
  })

  var cable = Cable.new(modules, settings.burst), start = Clock.monotonic()
  var bus = Bus.discover(edit cable)
  Console.print("discovered {bus.modules().size} modules in {Clock.monotonic() - start}")

  start = Clock.monotonic()
  collect_all(edit bus, edit cable, settings)
  Console.print(
    "collected {settings.ticks} frames of {bus.frame_size()} bytes in {Clock.monotonic() - start}"
  )

  cable.set_condition(settings.modules, :broken)
  start = Clock.monotonic()
  report = bus.inspect(edit cable)
  Console.print("inspected in {Clock.monotonic() - start}: {report}")
  0
}
