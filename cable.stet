// A simulated cable of modules, which run the same code as real ones would.
//
// Section n is the length of cable just ahead of module n, so section 1 is the lead-in.

part proofs/cable

import random
import ./frame { Identity, Position, hops_in, reach_in, verdict_of }
import ./link { Link, is_request }
import ./relay { max_held }
import ./section { Condition, Section }
import ./sensor { Module, Sent, is_headed }
import ./window { Sample }

// How many bytes of a frame the vessel sends before the modules get to run.
pub type Burst = Size where it >= 1

pub type Cable { modules: List<Module>, sections: List<Section>, burst: Burst }
  where sections.size == modules.size
  // However a frame fares, no part of it is left in any module to spoil the next one.
  claim every module in @modules { is_idle(module) }

// Returns a sound cable of modules that have just been powered up, nearest first. A burst of 1
// streams each byte through the whole chain. Larger ones are faster, and give the same frames,
// except that noise or a break in mid-frame may fall on other bytes. The same seed and burst give
// the same noise.
pub fn Cable.new(identities: [Identity], burst: Burst = 16_384, seed: u64 = 0) -> Cable {
  require identities.size <= frame.max_modules
  claim Link.clean_chain(result) == identities

  Cable {
    modules: identities.map(identity => Module.new(identity)),
    sections: List.filled_by(identities.size, index => Section.new(random.stream(seed, index))),
    burst,
  }
}

// The number of modules, which is also the number of sections.
pub fn Cable.size(self) -> Size { @modules.size }

pub fn Cable.set_condition(edit self, section: Position, condition: Condition) {
  require section <= @size()
  claim if Link.clean_chain(old self) is some(chain)
      and section <= chain.size
      and condition is :broken {
    Link.clean_chain(self) == chain[..section - 1]
  }

  @sections[section - 1].set_condition(condition)
}

// Puts in a module that has just been powered up. With the same identity, that's a restart.
pub fn Cable.replace(edit self, position: Position, identity: Identity) {
  require position <= @size()

  @modules[position - 1] = Module.new(identity)
}

// Has every module take its samples for a tick, from `hear(position, channel)`. A module for which
// that returns none misses the tick, as if its converter had stalled.
pub fn Cable.latch(edit self, tick: u64, hear: fn(Position, Size) -> Sample?) {
  for index, edit module in @modules {
    var samples = [Sample(0); frame.max_channels], count = 0
    while count < module.identity.channels and hear(index + 1, count) is some(sample) {
      samples[count] = sample
      count += 1
    }

    if count == module.identity.channels { module.latch(tick, samples[..count]) }
  }
}

pub Cable is Link {
  spec fn clean_chain(self) -> List<Identity>? {
    count = try clean_count(@sections)
    @modules[..count].map(module => module.identity)
  }

  fn has_carrier(self) -> Bool { has_carrier_at(@sections, 0) }

  fn exchange(edit self, request: [u8], edit reply: List<u8>) {
    if @modules.is_empty() { return }

    // Each module reads one buffer and writes the other. When a frame ends, they all let go of what
    // they hold, so the last burst can grow to the size of the frame.
    var bytes = List.filled(request.size + max_held, u8(0)), scratch = copy bytes, start = 0

    // The index of the farthest module that the frame has got to.
    spec var front = 0

    // The reply is only promised on a clean chain, so only then are the frame's bytes followed.
    spec reached = reached_by(request, @sections)
    spec is_watched = reached >= 1 and reply.is_empty()
    while start < request.size {
      invariant 0 <= start <= request.size and 0 <= front < @modules.size
      invariant is_same_cable(old @modules, old @sections, @modules, @sections)
      invariant has_got_to(@modules, front)
      invariant if start == 0 or start == request.size {
        front == 0 and @modules[0].arrived().is_empty()
      }

      invariant if clean_count(old @sections) == 0 { reply == old reply }
      invariant if is_watched and start < request.size {
        @modules[0].arrived() == request[..start]
          and is_flowing_out(@modules, reached)
          and is_flowing_home(@modules, front, @modules[front].left(), reply)
      }

      invariant if is_watched and start == request.size {
        is_turned(reply, request, reached, (old @modules)[reached - 1].identity)
      }

      proof count_is_kept(old @modules, old @sections, @modules, @sections)
      spec before = @modules
      size = min(@burst, request.size - start)
      is_last = start + size == request.size
      bytes[..size].copy_from(request[start..start + size])

      (turn, turned_size) = carry_out(
        edit @modules,
        edit @sections,
        edit bytes,
        edit scratch,
        size,
        is_last,
        proof_only(request),
      )
      proof front_moves_on(before, @modules, front, turn, is_last, reply)

      returned_size = carry_back(
        edit @modules,
        edit @sections,
        edit bytes,
        edit scratch,
        turned_size,
        is_last,
        turn,
      )
      reply.extend(bytes[..returned_size])
      start += size
      spec front = if is_last { 0 } else { turn }
    }

    proof count_is_kept(old @modules, old @sections, @modules, @sections)
  }
}

fn has_carrier_at(sections: [Section], index: Size) -> Bool {
  sections.get(index) is some(section) and section.has_carrier()
}

// Carries a burst away from the vessel. Returns the index of the module that didn't send it onward,
// and how many bytes that module sent back, which are left in `bytes`.
fn carry_out(
  edit modules: [Module],
  edit sections: [Section],
  edit bytes: List<u8>,
  edit scratch: List<u8>,
  burst_size: Size,
  is_last: Bool,
  request: ProofOnly<List<u8>>,
) -> (Size, Size) {
  require sections.size == modules.size, 0 < modules.size, burst_size <= bytes.size
  spec reached = reached_by(request, old sections)
  spec sent_so_far = (old modules)[0].arrived() + (old bytes)[..burst_size]
  spec is_watched = reached >= 1
    and is_flowing_out(old modules, reached)
    and is_copy_of(request, sent_so_far, 0, is_last)

  claim is_same_cable(old modules, old sections, modules, sections)
  claim result.0 < modules.size and (old modules)[result.0].route() is not :onward
  claim has_carried_out(old modules, modules, result.0, is_last)
  claim result.1 <= bytes.size

  // On a clean chain, the right module turns the frame around, and no byte goes astray.
  claim if is_watched {
    turned = (old modules)[result.0].left() + bytes[..result.1]
    result.0 < reached
      and if is_last {
        is_turned(turned, request, reached, (old modules)[reached - 1].identity)
      } else {
        modules[0].arrived() == sent_so_far
          and is_flowing_out(modules, reached)
          and modules[result.0].left() == turned
      }
  }

  var size = burst_size, index = 0
  loop {
    decreases modules.size - index
    invariant every i in index..modules.size { identical(modules[i], (old modules)[i]) }
    invariant every i in 0..index { has_sent_onward((old modules)[i], modules[i], is_last) }
    invariant if is_watched {
      index < reached
        and is_copy_of(request, modules[index].arrived() + bytes[..size], index, is_last)
    }

    invariant if is_watched and not is_last {
      every i in 0..=index {
        (if i == index { modules[i].arrived() + bytes[..size] } else { modules[i].arrived() })
          == if i == 0 { sent_so_far } else { modules[i - 1].left() }
      }
    }

    size = sections[index].carry(:outbound, edit bytes[..size])
    has_carrier = has_carrier_at(sections, index + 1)
    spec arrived = modules[index].arrived() + bytes[..size]
    spec left = modules[index].left()

    sent = step_out(edit modules[index], has_carrier, bytes[..size], edit scratch, is_last)
    size = sent.size
    proof if is_watched {
      one_hop_on(request, arrived, left + scratch[..size], index, is_last)
    }

    swap(edit bytes, edit scratch)
    if sent.route is not :onward { return (index, size) }
    index += 1
  }
}

// Gives a module a burst of an outbound frame, and then ends the frame if that was its last.
fn step_out(
  edit module: Module,
  has_carrier: Bool,
  input: [u8],
  edit output: [u8],
  is_last: Bool,
) -> Sent {
  spec arrived = (old module).arrived() + input
  claim module.identity == old module.identity and is_same_back(old module, module)
  claim (result.route is :undecided) == (arrived.size <= 4)
  claim if (old module).route() is :undecided and arrived.size > 4 {
    (result.route is :onward) == (has_carrier and hops_in(arrived) + 1 < reach_in(arrived))
  } else {
    result.route == (old module).route()
  }

  claim result.size <= output.size
  claim is_passed_on(arrived, (old module).left() + output[..result.size], is_last)
  claim if is_last {
    module.arrived().is_empty()
  } else {
    module.arrived() == arrived
      and module.left() == (old module).left() + output[..result.size]
      and module.route() == result.route
  }

  claim if is_last
      and result.route is :back
      and arrived.size >= 35
      and frame.is_understood(arrived) {
    frame.has_identity((old module).left() + output[..result.size], 17, module.identity)
  }

  module.set_carrier(has_carrier)
  sent = module.pass(input, edit output)
  if not is_last { return sent }
  last = module.end(edit output[sent.size..])
  Sent { size: sent.size + last.size, route: sent.route }
}

// Carries a burst from the module at index `turn` to the vessel, and returns how many bytes arrive.
fn carry_back(
  edit modules: [Module],
  edit sections: [Section],
  edit bytes: List<u8>,
  edit scratch: List<u8>,
  burst_size: Size,
  is_last: Bool,
  turn: Size,
) -> Size {
  require turn < modules.size, sections.size == modules.size, burst_size <= bytes.size
  spec turned = taken_in(old modules, turn) + (old bytes)[..burst_size]
  spec is_watched = (every i in 0..=turn { (old sections)[i].condition is :sound })
    and is_flowing_back(old modules, turn)
    and (not is_last or turn == 0 or verdict_of(turned) is :intact)

  claim is_same_cable(old modules, old sections, modules, sections)
  claim every i in turn..modules.size { identical(modules[i], (old modules)[i]) }
  claim every i in 0..turn { has_sent_back((old modules)[i], modules[i], is_last) }
  claim result <= bytes.size and if (old sections)[0].condition is :broken { result == 0 }

  // Over sound sections, the vessel gets just what was turned around.
  claim if is_watched {
    delivered = given_out(old modules, turn) + bytes[..result]
    if is_last or turn == 0 {
      delivered == turned
    } else {
      is_flowing_back(modules, turn)
        and taken_in(modules, turn) == turned
        and given_out(modules, turn) == delivered
    }
  }

  var size = sections[turn].carry(:returning, edit bytes[..burst_size])
  for index in reverse 0..turn {
    invariant every i in 0..modules.size {
      if index <= i < turn {
        has_sent_back((old modules)[i], modules[i], is_last)
      } else {
        identical(modules[i], (old modules)[i])
      }
    }

    invariant size <= bytes.size and if (old sections)[index].condition is :broken { size == 0 }
    invariant if is_watched {
      if index == turn {
        bytes[..size] == (old bytes)[..burst_size]
      } else if is_last {
        (old modules)[index].left_back() + bytes[..size] == turned
      } else {
        modules[index].left_back() == (old modules)[index].left_back() + bytes[..size]
          and taken_in(modules, turn) == turned
          and every i in index + 1..turn { modules[i - 1].arrived_back() == modules[i].left_back() }
      }
    }

    size = step_back(edit modules[index], bytes[..size], edit scratch, is_last)
    swap(edit bytes, edit scratch)
    size = sections[index].carry(:returning, edit bytes[..size])
  }

  size
}

// Gives a module a burst of a returning frame, and then ends the frame if that was its last.
fn step_back(edit module: Module, input: [u8], edit output: [u8], is_last: Bool) -> Size {
  spec arrived = (old module).arrived_back() + input
  claim module.identity == old module.identity and has_sent_back(old module, module, is_last)
  claim result <= output.size and {
    left = (old module).left_back() + output[..result]
    if is_last {
      verdict_of(arrived) is not :intact or left == arrived
    } else {
      module.arrived_back() == arrived and module.left_back() == left
    }
  }

  size = module.pass_back(input, edit output)
  if is_last { size + module.end_back(edit output[size..]) } else { size }
}

spec fn is_idle(module: Module) -> Bool {
  module.arrived().is_empty() and module.arrived_back().is_empty()
}
