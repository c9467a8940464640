// The terms that describe a frame partway along a cable.
part of cable

// The same modules are plugged in, and what was sound or broken still is.
spec fn is_same_cable(
  modules_before: [Module],
  sections_before: [Section],
  modules: [Module],
  sections: [Section],
) -> Bool {
  modules.size == modules_before.size
    and sections.size == sections_before.size
    and every i, module in modules { module.identity == modules_before[i].identity }
    and every i, section in sections {
      if sections_before[i].condition is :sound | :broken {
        section.condition == sections_before[i].condition
      }
    }
}

// No part of a frame is behind the module at this index.
spec fn is_clear_behind(modules: [Module], index: Int) -> Bool {
  0 <= index < modules.size
    and modules[index].arrived_back().is_empty()
    and every i in index + 1..modules.size { is_idle(modules[i]) }
}

spec fn is_same_back(before: Module, after: Module) -> Bool {
  after.arrived_back() == before.arrived_back() and after.left_back() == before.left_back()
}

spec fn has_sent_onward(before: Module, after: Module, is_last: Bool) -> Bool {
  is_same_back(before, after)
    and before.route() is not :back
    and if is_last { after.arrived().is_empty() } else { after.route() is :onward }
}

spec fn has_carried_out(before: [Module], after: [Module], turn: Int, is_last: Bool) -> Bool {
  0 <= turn < after.size
    and after.size == before.size
    and every i in 0..turn { has_sent_onward(before[i], after[i], is_last) }
    and is_same_back(before[turn], after[turn])
    and (if is_last {
      after[turn].arrived().is_empty()
    } else {
      after[turn].route() is not :onward
    })
    and every i in turn + 1..after.size { identical(after[i], before[i]) }
}

spec fn has_sent_back(before: Module, after: Module, is_last: Bool) -> Bool {
  after.arrived() == before.arrived()
    and after.left() == before.left()
    and after.route() == before.route()
    and if is_last { after.arrived_back().is_empty() }
}
