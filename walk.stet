// Finds how far the chain can be heard, by probing one module after another.

must only panic explicitly

import ./blame
import ./controller { Answer, Controller }
import ./frame { Identity, Status }
import ./link { Link }

// How often a module is probed when a walk is carried on through noise.
pub const hearing_tries = 256

// The modules that could be reached, nearest first. If `ends_in_silence`, the last of them senses
// another, but probes for that one aren't answered, and the section between them is blamed.
pub data Walk { statuses: List<Status>, ends_in_silence: Bool }

// Whether a walk found the modules of a clean chain, as far as it was asked to go, and no others.
pub spec fn Walk.finds(self, chain: [Identity], up_to: Int) -> Bool {
  not @ends_in_silence
    and @statuses.size == min(chain.size, up_to)
    and every i, status in @statuses { status.identity == chain[i] }
}

// Walks the whole chain. A walk reads the near counters before it sends the far probes, so if any
// of those were damaged, it takes a second walk to see where.
pub fn Walk.survey(edit controller: Controller, edit link: any Link, layout_id: u32) -> Walk {
  claim controller.assignments == old controller.assignments
  claim if (old link).clean_chain() is some(chain) {
    link.clean_chain() == chain and result.finds(chain, 65_535) and not controller.has_seen_damage
  }

  controller.forget_damage()
  first = Walk.along(edit controller, edit link, layout_id, frame.max_reach)
  if controller.has_seen_damage {
    Walk.along(edit controller, edit link, layout_id, frame.max_reach)
  } else {
    first
  }
}

// Probes one position farther each time, until the chain ends or `up_to` modules have answered.
pub fn Walk.along(
  edit controller: Controller,
  edit link: any Link,
  layout_id: u32,
  up_to: Size,
) -> Walk {
  require up_to <= frame.max_reach
  claim controller.assignments == old controller.assignments
  claim if (old link).clean_chain() is not none {
    controller.has_seen_damage == old controller.has_seen_damage
  }

  claim if (old link).clean_chain() is some(chain) {
    link.clean_chain() == chain and result.finds(chain, up_to)
  }

  var found = Walk { statuses: [], ends_in_silence: false }
  for reach in 1..=up_to {
    // On a clean chain, each probe so far has found one more module.
    invariant found.statuses.size == reach - 1
      and if (old link).clean_chain() is some(chain) {
        link.clean_chain() == chain and found.finds(chain, reach - 1)
      }

    probe = controller.next_probe(layout_id, reach)
    match controller.ask(edit link, probe) {
      some(answer) => note(edit found.statuses, answer)
      none => found = back_off(edit controller, edit link, layout_id, take found.statuses)
    }

    if found.statuses.size < reach { break }
  }

  found
}

// Carries on from a walk that noise may have stopped, until `up_to` modules have answered.
pub fn Walk.carry_on(
  take self,
  edit controller: Controller,
  edit link: any Link,
  layout_id: u32,
  up_to: Size,
) -> Walk {
  require up_to <= frame.max_reach
  claim controller.assignments == old controller.assignments
  claim if result.ends_in_silence { result.statuses.size < up_to }

  if not @ends_in_silence { return self }
  var statuses = take @statuses
  for position in statuses.size + 1..=up_to {
    probe = controller.next_probe(layout_id, position)
    answer = controller.insist(edit link, probe, hearing_tries).latest
      else return Walk { statuses, ends_in_silence: true }

    if answer.reached != position { break }
    statuses.push(answer.status)
  }

  Walk { statuses, ends_in_silence: false }
}

// Takes a walk as far as it can go, after a probe for the module behind those `passed` got nothing.
// The fault may be among those modules: it may have just come up, or be noise that let the earlier
// probes through by luck.
fn back_off(
  edit controller: Controller,
  edit link: any Link,
  layout_id: u32,
  take passed: List<Status>,
) -> Walk {
  require passed.size < frame.max_reach
  claim controller.assignments == old controller.assignments
  claim result.statuses.size <= (old passed).size + 1
  claim if (old link).clean_chain() is not none {
    controller.has_seen_damage == old controller.has_seen_damage
  }

  // Whatever became of that probe, a chain that's clean by now is found as it is, with no silence.
  claim if (old link).clean_chain() is some(chain)
      and every i in 0..min(passed.size, chain.size) { passed[i].identity == chain[i] } {
    link.clean_chain() == chain and result.finds(chain, passed.size + 1)
  }

  var statuses = take passed
  suspect = blame.worst_section(edit controller, edit link, layout_id, statuses)

  // The fault may have passed during that search, or have turned out to be a clean break.
  again = controller.poll(edit link, layout_id, statuses.size + 1)
  if suspect.is_cleared_by(again) and again.latest is some(answer) {
    note(edit statuses, answer)
    return Walk { statuses, ends_in_silence: false }
  }

  // The module ahead of the section is read last, since it has been counting those probes' errors.
  ahead = suspect.section - 1
  statuses.truncate(ahead)
  if ahead >= 1 {
    probe = controller.next_probe(layout_id, ahead)
    if controller.ask(edit link, probe) is some(answer) { note(edit statuses, answer) }
  }

  if not link.has_carrier() { return Walk { statuses: [], ends_in_silence: false } }
  Walk { ends_in_silence: statuses.size == ahead, statuses }
}

// Makes the module that answered the last in the list.
fn note(edit statuses: List<Status>, answer: Answer) {
  require 1 <= answer.reached <= statuses.size + 1

  statuses.truncate(answer.reached - 1)
  statuses.push(answer.status)
}
