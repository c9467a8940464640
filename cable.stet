// A simulated cable of modules, which run the same code as real ones would.
//
// Section n is the length of cable just ahead of module n, so section 1 is the lead-in.

part proofs/cable

import random
import ./frame { Identity, Position }
import ./link { Link }
import ./relay { max_held }
import ./section { Condition, Section }
import ./sensor { Module }
import ./window { Sample }

// How many bytes of a frame the vessel sends before the modules get to run.
pub type Burst = Size where it >= 1

pub type Cable { modules: List<Module>, sections: List<Section>, burst: Burst }
  where sections.size == modules.size
  // However a frame fares, no part of it is left in any module to spoil the next one.
  claim every module in @modules { is_idle(module) }

// Returns a sound cable of modules that have just been powered up, nearest first. A burst of 1
// streams each byte through the whole chain. Larger ones give the same frames, and are faster. The
// same seed gives the same noise.
pub fn Cable.new(identities: [Identity], burst: Burst = 16_384, seed: u64 = 0) -> Cable {
  require identities.size <= frame.max_modules

  Cable {
    modules: identities.map(identity => Module.new(identity)),
    sections: List.filled_by(identities.size, index => Section.new(random.stream(seed, index))),
    burst,
  }
}

// The number of modules, which is also the number of sections.
pub fn Cable.size(self) -> Size { @modules.size }

pub fn Cable.set_condition(edit self, section: Position, condition: Condition) {
  require section <= @size()

  @sections[section - 1].set_condition(condition)
}

// Puts in a module that has just been powered up. With the same identity, that's a restart.
pub fn Cable.replace(edit self, position: Position, identity: Identity) {
  require position <= @size()

  @modules[position - 1] = Module.new(identity)
}

// Has every module take its samples for a tick, from `hear(position, channel)`. A module for which
// that returns none misses the tick, as if its converter had stalled.
pub fn Cable.latch(edit self, tick: u64, hear: fn(Position, Size) -> Sample?) {
  for index, edit module in @modules {
    var samples = [Sample(0); frame.max_channels], count = 0
    while count < module.identity.channels and hear(index + 1, count) is some(sample) {
      samples[count] = sample
      count += 1
    }

    if count == module.identity.channels { module.latch(tick, samples[..count]) }
  }
}

pub Cable is Link {
  fn has_carrier(self) -> Bool { has_carrier_at(@sections, 0) }

  fn exchange(edit self, request: [u8], edit reply: List<u8>) {
    if @modules.is_empty() { return }

    // Each module reads one buffer and writes the other. When a frame ends, they all let go of what
    // they hold, so the last burst can grow to the size of the frame.
    var bytes = List.filled(request.size + max_held, u8(0)), spare = copy bytes, start = 0

    // The index of the farthest module that the frame has got to.
    spec var front = 0
    while start < request.size {
      invariant 0 <= start <= request.size and 0 <= front < @modules.size
      invariant is_same_cable(old @modules, old @sections, @modules, @sections)
      invariant is_clear_behind(@modules, front)
      invariant if start == 0 or start == request.size {
        front == 0 and @modules[0].arrived().is_empty()
      }

      invariant @modules[front].route() is not :onward
      invariant every i in 0..front { @modules[i].route() is :onward }

      size = min(@burst, request.size - start)
      is_last = start + size == request.size
      bytes[..size].copy_from(request[start..start + size])
      (turn, turned_size) =
        carry_out(edit @modules, edit @sections, edit bytes, edit spare, size, is_last)
      returned_size = carry_back(
        edit @modules,
        edit @sections,
        edit bytes,
        edit spare,
        turned_size,
        is_last,
        turn,
      )
      reply.extend(bytes[..returned_size])
      start += size
      spec front = if is_last { 0 } else { turn }
    }
  }
}

fn has_carrier_at(sections: [Section], index: Size) -> Bool {
  sections.get(index) is some(section) and section.has_carrier()
}

// Carries a burst away from the vessel. Returns the index of the module that didn't send it onward,
// and how many bytes that module sent back, which are left in `bytes`.
fn carry_out(
  edit modules: [Module],
  edit sections: [Section],
  edit bytes: List<u8>,
  edit spare: List<u8>,
  burst_size: Size,
  is_last: Bool,
) -> (Size, Size) {
  require sections.size == modules.size
  claim is_same_cable(old modules, old sections, modules, sections)
  claim result.0 < modules.size and (old modules)[result.0].route() is not :onward
  claim has_carried_out(old modules, modules, result.0, is_last)

  var size = burst_size, index = 0
  loop {
    decreases modules.size - index
    invariant 0 <= index <= modules.size
    invariant is_same_cable(old modules, old sections, modules, sections)
    invariant every i in index..modules.size { identical(modules[i], (old modules)[i]) }
    invariant every i in 0..index { has_sent_onward((old modules)[i], modules[i], is_last) }

    size = sections[index].carry(:outbound, edit bytes[..size])
    has_carrier = has_carrier_at(sections, index + 1)
    edit module = modules[index]
    module.set_carrier(has_carrier)
    sent = module.pass(bytes[..size], edit spare)
    size = sent.size
    if is_last { size += module.end(edit spare[size..]).size }
    swap(edit bytes, edit spare)
    if sent.route is not :onward { return (index, size) }
    index += 1
  }
}

// Carries a burst from the module at index `turn` to the vessel, and returns how many bytes arrive.
fn carry_back(
  edit modules: [Module],
  edit sections: [Section],
  edit bytes: List<u8>,
  edit spare: List<u8>,
  burst_size: Size,
  is_last: Bool,
  turn: Size,
) -> Size {
  require turn < modules.size, sections.size == modules.size
  claim is_same_cable(old modules, old sections, modules, sections)
  claim every i in turn..modules.size { identical(modules[i], (old modules)[i]) }
  claim every i in 0..turn { has_sent_back((old modules)[i], modules[i], is_last) }

  var size = sections[turn].carry(:returning, edit bytes[..burst_size])
  for index in reverse 0..turn {
    invariant is_same_cable(old modules, old sections, modules, sections)
    invariant every i in 0..modules.size {
      if index <= i < turn {
        has_sent_back((old modules)[i], modules[i], is_last)
      } else {
        identical(modules[i], (old modules)[i])
      }
    }

    edit module = modules[index]
    size = module.pass_back(bytes[..size], edit spare)
    if is_last { size += module.end_back(edit spare[size..]) }
    swap(edit bytes, edit spare)
    size = sections[index].carry(:returning, edit bytes[..size])
  }

  size
}

spec fn is_idle(module: Module) -> Bool {
  module.arrived().is_empty() and module.arrived_back().is_empty()
}
