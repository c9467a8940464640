// Tows a simulated cable of 480 modules through a bad day.
import chainbus { Bus, Cable, Identity, Sample }

const module_count = 480

// An echo that runs down the cable, a module for each tick.
fn echo(tick: u64, position: Int, channel: Int) -> Sample {
  Sample(1_000_000 / (1 + (position - Int(tick)).abs()) - 1000 * channel)
}

fn listen(edit bus: Bus, edit cable: Cable, tick: u64) {
  cable.latch(tick, (position, channel) => echo(tick, position, channel))
  reading = bus.collect(edit cable, tick)
  if reading.loss is some(loss) and loss is not :damaged {
    Console.print("  tick {tick}: the frame was lost ({loss.name})")
    return
  }

  tail = reading.get(module_count, 0).map(sample => "hears {sample}") else "is absent"
  present = module_count - reading.absent().size
  damage = if reading.loss is :damaged { " in a damaged frame" } else { "" }
  Console.print("  tick {tick}: {present} modules are present{damage}, and the tail {tail}")
}

fn main() {
  modules = List.filled_by(module_count, index => {
    Identity { serial: u32(70_000 + index * 37 % 1000), channels: 8 }
  })

  var cable = Cable.new(modules), bus = Bus.discover(edit cable)
  Console.print(
    "Found {bus.modules().size} modules, which share a frame of {bus.frame_size()} bytes."
  )
  listen(edit bus, edit cable, 1)

  Console.print("Seawater gets into a connector.")
  cable.set_condition(401, :noisy(200_000))
  for tick in 2..6 { listen(edit bus, edit cable, u64(tick)) }
  Console.print("  report: {bus.inspect(edit cable)}")

  Console.print("The connector gets worse.")
  cable.set_condition(401, :noisy(600))
  listen(edit bus, edit cable, 6)
  Console.print("  report: {bus.recover(edit cable)}")
  listen(edit bus, edit cable, 7)

  Console.print("The connector floods, though it still has a carrier.")
  cable.set_condition(401, :silent)
  Console.print("  report: {bus.recover(edit cable)}")
  listen(edit bus, edit cable, 8)

  Console.print("A trawler cuts the cable as a frame is passing.")
  cable.set_condition(213, :breaking(5000))
  for tick in 9..11 { listen(edit bus, edit cable, u64(tick)) }
  Console.print("  report: {bus.inspect(edit cable)}")
}
