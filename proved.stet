// Claims that join the vessel's side of the protocol to a module's. Nothing here is ever run.
import ./cable { Burst, Cable }
import ./chainbus { Bus }
import ./frame { Header, Identity, Position, has_header, verdict_of }
import ./layout { Layout }
import ./link { Link }
import ./relay { count_after }
import ./sensor { Module, is_relayed }

// The position at which a module would write in this layout's frames, if it would at any.
pub spec fn place_of(module: Module, layout: Layout) -> Int? {
  own = try module.window()
  if own.layout == layout.id { own.position } else { none }
}

// Whether a module either has no window in a layout, or has the one for its position and width.
pub spec fn fits(module: Module, layout: Layout) -> Bool {
  position = place_of(module, layout) else return true
  1 <= position <= layout.modules.size
    and module.identity.channels == layout.modules[position - 1].channels
    and module.window()?.offset == layout.start(position)
}

pub fn a_new_module_fits(identity: Identity, layout: Layout) -> Module {
  claim fits(result, layout)

  Module.new(identity)
}

// Only `end` can move a module's window, and a bus only sends headers that its layout agrees with.
// So a module goes on fitting, unless damage to a header gets past the checksum.
pub fn a_module_goes_on_fitting(edit module: Module, layout: Layout, sent: Header) {
  spec arrived = (old module).arrived()
  claim if fits(old module, layout)
      and layout.agrees_with(sent)
      and (has_header(arrived, sent) or verdict_of(arrived) is not :intact) {
    fits(module, layout)
  }

  var output = [u8(0); 4]
  _ = module.end(edit output)
}

// Accepting a spare moves no window, so every module fits as it did.
pub fn a_spare_leaves_modules_fitting(
  module: Module,
  edit layout: Layout,
  position: Position,
  spare: Identity,
) {
  require position <= layout.modules.size, spare.channels == layout.modules[position - 1].channels
  claim fits(module, layout) == fits(module, old layout)

  layout.replace(position, spare)
}

// The bytes that it may write are those that a reading credits to its position.
pub proof fn a_module_writes_where_it_is_read(module: Module, layout: Layout, at: Int) {
  require fits(module, layout)
  claim if place_of(module, layout) is some(position) {
    module.is_in_window(at) == (31 + layout.start(position) <= at < 31 + layout.end(position))
  }
}

pub proof fn no_two_modules_share_a_byte(one: Module, other: Module, layout: Layout, at: Int) {
  require fits(one, layout), fits(other, layout)
  claim if place_of(one, layout) is some(here) and place_of(other, layout) is some(there) {
    here == there or not (one.is_in_window(at) and other.is_in_window(at))
  }
}

// Whatever reached a module, a sound section behind it isn't blamed, and damage isn't hidden.
pub proof fn damage_is_counted_once(arrived: [u8], left: [u8], next_counter: u32) {
  require is_relayed(arrived, left)
  claim count_after(next_counter, left) == next_counter
  claim if verdict_of(left) is :intact { verdict_of(arrived) is :intact }
}

// Whatever a bus has collected before, the frame that it puts on the wire has no seal and no old
// value in any window. A bus treats every driver alike, so Cable stands for them all.
pub fn windows_leave_empty(edit bus: Bus, edit cable: Cable, tick: u64) {
  claim before Cable.exchange(_, request, _) {
    every i in 31..request.size - 4 { request[i] == 0 }
  }

  _ = bus.collect(edit cable, tick)
}

// Recovery uses up no latched samples. It claims to assign no window, and its frames have none.
pub fn recovery_sends_short_frames(edit bus: Bus, edit cable: Cable) {
  claim before Cable.exchange(_, request, _) { request.size == 35 }

  _ = bus.recover(edit cable)
}

// The same goes for accepting a module, whether or not that succeeds.
pub fn accepting_sends_short_frames(edit bus: Bus, edit cable: Cable, position: Position) {
  claim before Cable.exchange(_, request, _) { request.size == 35 }

  bus.accept(edit cable, position)
}

// Such a frame leaves a module its samples, unless damage makes it an assignment and gets past the
// checksum.
pub fn a_short_frame_leaves_samples(edit module: Module) {
  spec arrived = (old module).arrived()
  claim if arrived.size <= 35 and (verdict_of(arrived) is not :intact or arrived.get(4) != 2) {
    module.keeps_samples_of(old module)
  }

  var output = [u8(0); 4]
  _ = module.end(edit output)
}

// The brief's rule about a break, from end to end: the vessel's code, the firmware and the
// simulator together, for any chain, any section and any burst.
pub fn a_clean_break_is_named(
  modules: [Identity],
  burst: Burst,
  section: Position,
  recovers: Bool,
) -> Bool {
  require section <= modules.size <= 65_534
  claim result

  var cable = Cable.new(modules, burst)
  var bus = Bus.discover(edit cable) catch _ { return false }
  cable.set_condition(section, :broken)
  reading = bus.collect(edit cable, 1)
  report = if recovers { bus.recover(edit cable) } else { bus.inspect(edit cable) }
  bus.modules() == modules
    and reading.reached == section - 1
    and report.fault == :broken(section)
    and (report.last_reachable?.position else 0) == section - 1
    and report.last_reachable?.identity == modules.get(section - 2)
}

// This has the bus's claims proved for any driver, and not just for Cable.
pub fn any_link_will_do(edit link: any Link, tick: u64) {
  var bus = Bus.discover(edit link) catch _ { return }
  _ = bus.collect(edit link, tick)
  _ = bus.inspect(edit link)
  _ = bus.recover(edit link)
  bus.accept(edit link, 1) catch _ {}
}
