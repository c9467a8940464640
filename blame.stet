// Decides which section to blame when no answer comes to a probe. A report sends a crew to that
// section, so it mustn't be a sound one.

must only panic explicitly

import ./controller { Controller, Poll }
import ./frame { Status }
import ./link { Link }

// How often the two ends of a section are polled to see if it's at fault. If that's too few to
// tell, the noise ahead of it is losing seven probes in eight.
const max_polls = 8

// A section, and how many of a poll's probes were answered from just ahead of it. The vessel, which
// is ahead of the lead-in, counts as answering them all.
pub data Suspect { section: Size, answers_ahead: Int }

// Whether a later poll through the section shows that it isn't stopping probes. One answer wouldn't
// show that, since heavy noise lets a few through, so it has to pass most of those that get to it.
// That's judged by the module ahead, and not by the attempts, as nearer noise may lose many too.
pub fn Suspect.is_cleared_by(self, later: Poll) -> Bool { later.answers > @answers_ahead / 2 }

// Returns the section that loses the most probes on their way to the module behind those `passed`.
// Behind noise, chance alone makes a sound section seem to lose some, so only one that's shown to
// be at fault counts.
pub fn worst_section(
  edit controller: Controller,
  edit link: any Link,
  layout_id: u32,
  passed: [Status],
) -> Suspect {
  require passed.size < frame.max_reach
  claim controller.assignments == old controller.assignments
  claim 1 <= result.section <= passed.size + 1 and result.answers_ahead <= controller.attempts
  claim if (old link).clean_chain() is not none {
    controller.has_seen_damage == old controller.has_seen_damage
  }

  claim if (old link).clean_chain() is some(chain) { link.clean_chain() == chain }

  unheard = passed.size + 1
  var worst = Suspect { section: unheard, answers_ahead: 0 }
  var most_lost = 0, behind = Poll {}
  for section in reverse 2..unheard + 1 {
    ahead = controller.poll(edit link, layout_id, section - 1)
    lost = ahead.answers - behind.answers
    if lost > most_lost
        and is_at_fault(edit controller, edit link, layout_id, passed, section, ahead, behind) {
      worst = Suspect { section, answers_ahead: ahead.answers }
      most_lost = lost
    }

    // The nearer sections don't lose more than this between them.
    if controller.attempts - ahead.answers <= most_lost { return worst }
    behind = ahead
  }

  // Nothing but the lead-in can have lost the first module's probes.
  Suspect { section: 1, answers_ahead: controller.attempts }
}

// Whether polls of the modules at the two ends of a section show that it isn't sound. Either one of
// them has counted damage on it since the walk passed, or the one ahead answers `attempts` times
// while the one behind answers at most a sixteenth as often. With 64 attempts, chance does that
// less than once in 10^16.
fn is_at_fault(
  edit controller: Controller,
  edit link: any Link,
  layout_id: u32,
  passed: [Status],
  section: Size,
  take ahead: Poll,
  take behind: Poll,
) -> Bool {
  require 2 <= section <= frame.max_reach
  claim controller.assignments == old controller.assignments
  claim if (old link).clean_chain() is not none {
    controller.has_seen_damage == old controller.has_seen_damage
  }

  claim if (old link).clean_chain() is some(chain) { link.clean_chain() == chain }

  var answers_ahead = i128(0), answers_behind = i128(0)
  for _ in 0..max_polls {
    if has_counted(ahead, passed, section - 1, status => status.return_errors)
        or has_counted(behind, passed, section, status => status.outbound_errors) {
      return true
    }

    answers_ahead += ahead.answers
    answers_behind += behind.answers
    if answers_behind > answers_ahead / 16 { return false }
    if answers_ahead >= controller.attempts { return true }
    behind = controller.poll(edit link, layout_id, section)
    ahead = controller.poll(edit link, layout_id, section - 1)
  }

  false
}

// Whether a poll heard the module at a position, with a counter higher than when the walk passed.
fn has_counted(poll: Poll, passed: [Status], position: Size, counter: fn(Status) -> u32) -> Bool {
  poll.latest is some(answer)
    and answer.reached == position
    and passed.get(position - 1) is some(before)
    and counter(answer.status) > counter(before)
}
