// Runs a cable of the size that a survey tows, with the widest windows, and breaks every section of
// it in turn. Then it replaces every module with a spare.
import chainbus { Bus, Cable, Identity, Sample }

const module_count = 480

fn sound(tick: Int, position: Int, channel: Int) -> Sample {
  Sample((tick * 40_009 + position * 16 + channel) % (1 << 24) - (1 << 23))
}

fn check_samples(edit bus: Bus, edit cable: Cable, tick: Int, reachable: Int) {
  cable.latch(u64(tick), (position, channel) => sound(tick, position, channel))
  expected = List.filled_by(module_count * 16, index => {
    position = index / 16 + 1
    if position <= reachable { some(sound(tick, position, index % 16)) } else { none }
  })

  if bus.collect(edit cable, u64(tick)).samples() != expected {
    panic("wrong samples at tick {tick}")
  }
}

// Each spare is accepted while the section behind it is broken.
fn take_in_spares(edit bus: Bus, edit cable: Cable) {
  spares = List.filled_by(module_count, index => Identity { serial: u32(index), channels: 16 })
  for position in 1..=module_count {
    if position < module_count { cable.set_condition(position + 1, :broken) }
    cable.replace(position, spares[position - 1])
    bus.accept(edit cable, position)
    if position < module_count { cable.set_condition(position + 1, :sound) }
    check_samples(edit bus, edit cable, 2 * module_count + 1 + position, module_count)
  }

  report = bus.inspect(edit cable)
  if bus.modules() != spares or report.fault is not none { panic("after the spares, {report}") }
}

fn main() {
  modules =
    List.filled_by(module_count, index => Identity { serial: u32(9000 - index), channels: 16 })
  var cable = Cable.new(modules), bus = Bus.discover(edit cable)
  if bus.modules() != modules { panic("the modules are out of order") }

  for section in 1..=module_count {
    cable.set_condition(section, :broken)
    check_samples(edit bus, edit cable, 2 * section, section - 1)
    report = bus.inspect(edit cable)
    is_exact = report.fault == :broken(section)
      and report.errors.is_empty()
      and report.last_reachable?.identity == modules.get(section - 2)
    if not is_exact { panic("section {section} broke, but {report}") }

    cable.set_condition(section, :sound)
    check_samples(edit bus, edit cable, 2 * section + 1, module_count)
  }

  Console.print("each of {module_count} breaks was named exactly")
  take_in_spares(edit bus, edit cable)
  Console.print("each of {module_count} spares was accepted")
}
