// The terms that describe a frame partway along a cable.
part of cable

// The same modules are plugged in, and what was sound or broken still is.
spec fn is_same_cable(
  modules_before: [Module],
  sections_before: [Section],
  modules: [Module],
  sections: [Section],
) -> Bool {
  modules.size == modules_before.size
    and sections.size == sections_before.size
    and every i, module in modules { module.identity == modules_before[i].identity }
    and every i, section in sections {
      if sections_before[i].condition is :sound | :broken {
        section.condition == sections_before[i].condition
      }
    }
}

// The modules ahead of the one at this index are sending a frame on, and no part of it is behind.
spec fn has_got_to(modules: [Module], index: Int) -> Bool {
  0 <= index < modules.size
    and every i in 0..index { modules[i].route() is :onward }
    and modules[index].route() is not :onward
    and modules[index].arrived_back().is_empty()
    and every i in index + 1..modules.size { is_idle(modules[i]) }
}

spec fn is_same_back(before: Module, after: Module) -> Bool {
  after.arrived_back() == before.arrived_back() and after.left_back() == before.left_back()
}

spec fn has_sent_onward(before: Module, after: Module, is_last: Bool) -> Bool {
  is_same_back(before, after)
    and before.route() is not :back
    and if is_last { after.arrived().is_empty() } else { after.route() is :onward }
}

spec fn has_carried_out(before: [Module], after: [Module], turn: Int, is_last: Bool) -> Bool {
  0 <= turn < after.size
    and after.size == before.size
    and every i in 0..turn { has_sent_onward(before[i], after[i], is_last) }
    and is_same_back(before[turn], after[turn])
    and (if is_last {
      after[turn].arrived().is_empty()
    } else {
      after[turn].route() is not :onward
    })
    and every i in turn + 1..after.size { identical(after[i], before[i]) }
}

spec fn has_sent_back(before: Module, after: Module, is_last: Bool) -> Bool {
  after.arrived() == before.arrived()
    and after.left() == before.left()
    and after.route() == before.route()
    and if is_last { after.arrived_back().is_empty() }
}

// How many modules are ahead of the first section that isn't sound, if that's a clean break or
// there is none.
spec fn clean_count(sections: [Section]) -> Int? {
  opaque

  claim if result is some(count) { is_clean_up_to(sections, count) }
  claim every count in 0..=sections.size {
    if is_clean_up_to(sections, count) { result == count }
  }

  count = sections.find_where(section => section.condition is not :sound) else return sections.size
  if sections[count].condition is :broken { count } else { none }
}

spec fn is_clean_up_to(sections: [Section], count: Int) -> Bool {
  0 <= count <= sections.size
    and (count == sections.size or sections[count].condition is :broken)
    and every i in 0..count { sections[i].condition is :sound }
}

proof fn count_is_kept(
  modules_before: [Module],
  sections_before: [Section],
  modules: [Module],
  sections: [Section],
) {
  require is_same_cable(modules_before, sections_before, modules, sections)
  claim if clean_count(sections_before) is some(count) { clean_count(sections) == count }
}

// The position of the module that should turn a request around, or 0 if nothing is promised.
spec fn reached_by(request: [u8], sections: [Section]) -> Int {
  if is_request(request) and clean_count(sections) is some(count) {
    min(reach_in(request), count)
  } else {
    0
  }
}

// Whether these bytes are how a request begins after this many hops, or else the whole of it.
spec fn is_copy_of(request: [u8], bytes: [u8], hops: Int, is_whole: Bool) -> Bool {
  is_headed(bytes, request, hops)
    and (not is_whole or (bytes.size == request.size and verdict_of(bytes) is :intact))
}

// What a module has sent of an outbound frame, given what has arrived.
spec fn is_passed_on(arrived: [u8], left: [u8], is_whole: Bool) -> Bool {
  if arrived.size <= 4 { return left.is_empty() }
  if not is_whole {
    return left.size <= arrived.size and is_headed(left, arrived, hops_in(arrived) + 1)
  }

  sensor.is_relayed(arrived, left)
    and (arrived.size < 35 or is_headed(left, arrived, hops_in(arrived) + 1))
}

proof fn one_hop_on(request: [u8], arrived: [u8], left: [u8], hops: Int, is_whole: Bool) {
  require is_request(request), 0 <= hops < 65_535
  require is_copy_of(request, arrived, hops, is_whole), is_passed_on(arrived, left, is_whole)
  claim is_copy_of(request, left, hops + 1, is_whole)
  claim if arrived.size > 4 {
    hops_in(arrived) == hops and reach_in(arrived) == reach_in(request)
  }

  claim if is_whole { frame.is_understood(arrived) }
}

spec fn is_turned(bytes: [u8], request: [u8], position: Int, identity: Identity) -> Bool {
  is_copy_of(request, bytes, position, true) and frame.has_identity(bytes, 17, identity)
}

// Each module has had all that was sent on to it, and only the right one has turned the frame
// around.
spec fn is_flowing_out(modules: [Module], reached: Int) -> Bool {
  (every i in 1..modules.size {
    modules[i - 1].route() is :back or modules[i].arrived() == modules[i - 1].left()
  })
    and every i, module in modules {
      module.route() is :undecided or (module.route() is :onward) == (i + 1 < reached)
    }
}

// The same, for the modules ahead of the one at index `turn`, on the way back.
spec fn is_flowing_back(modules: [Module], turn: Int) -> Bool {
  0 <= turn < modules.size
    and every i in 1..turn { modules[i - 1].arrived_back() == modules[i].left_back() }
}

// What those modules have been given at the far end, and have given to the vessel.
spec fn taken_in(modules: [Module], turn: Int) -> [u8] {
  if 1 <= turn <= modules.size { modules[turn - 1].arrived_back() } else { [] }
}

spec fn given_out(modules: [Module], turn: Int) -> [u8] {
  if 1 <= turn <= modules.size { modules[0].left_back() } else { [] }
}

// All that has been turned around is either in the reply or on its way there.
spec fn is_flowing_home(modules: [Module], turn: Int, turned: [u8], reply: [u8]) -> Bool {
  is_flowing_back(modules, turn)
    and if turn == 0 {
      reply == turned
    } else {
      taken_in(modules, turn) == turned and given_out(modules, turn) == reply
    }
}

// A frame only gets farther if nothing has been turned around yet.
proof fn front_moves_on(
  before: [Module],
  after: [Module],
  front: Int,
  turn: Int,
  is_last: Bool,
  reply: [u8],
) {
  require has_got_to(before, front), has_carried_out(before, after, turn, is_last)
  require before[turn].route() is not :onward
  claim front <= turn
  claim if is_flowing_home(before, front, before[front].left(), reply) {
    is_flowing_home(after, turn, before[turn].left(), reply)
  }
}
