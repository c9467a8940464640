// What an inspection says about a cable, worked out from the statuses that a walk collected.
import ./frame { Identity }
import ./tally { SectionErrors }
import ./walk { Walk }

// A module, and where it is.
pub data Station { position: Int, identity: Identity }

pub type Fault =
  // This section has no carrier. It has parted, or the module behind it is dead.
  | broken(Int)
  // Probes stopped coming back intact, and this section, which has a carrier, is shown to be at
  // fault. It may swallow every frame, or be just one of many lightly noisy sections that stop
  // probes between them.
  | silent(Int)
  // The module at this position isn't the one that's listed there. Accept it, or discover again.
  // One that's past the end of the list can only be discovered.
  | changed(Int)

pub data Report {
  // This is none if not even the first module answers.
  last_reachable: Station?,
  // The fault that's nearest to the vessel.
  fault: Fault?,
  // The sections that have damaged frames since the last report, or since discovery, nearest first.
  errors: List<SectionErrors>,
  // The positions of listed modules that answer but have lost their windows, as by a restart.
  without_window: List<Int>,
  // The section that a recovery has turned frames around ahead of, because of its noise.
  given_up_for_noise: Int? = none,
}

Report is Shown {
  fn text(self) -> Text {
    var text = match @last_reachable {
      some(last) => "the last reachable module is {last.position} (serial {last.identity.serial})"
      none => "no module is reachable"
    }

    match @fault {
      some(:broken(section)) => text.add("; section {section} is broken")
      some(:silent(section)) => text.add("; section {section} is silent")
      some(:changed(position)) => text.add("; the chain has changed at module {position}")
      none => {}
    }

    if @given_up_for_noise is some(section) {
      text.add("; section {section} is given up for noise")
    }

    for errors in @errors {
      text.add("; section {errors.section} damaged {errors.outbound} outbound")
      text.add(" and {errors.returning} returning frames")
    }

    for position in @without_window { text.add("; module {position} has no window") }
    text
  }
}

internal fn Report.of(listed: [Identity], walk: Walk, take errors: List<SectionErrors>) -> Report {
  // If the walk found just the modules that are ahead of a break or the tail, the report is right.
  claim every chain: List<Identity> {
    if walk.finds(chain, chain.size) { result.describes(chain, listed) }
  }

  // Only a module that's where it's listed is ever to be given its window back.
  claim every position in result.without_window {
    1 <= position <= min(walk.statuses.size, listed.size)
      and walk.statuses[position - 1].identity == listed[position - 1]
  }

  claim result.errors == errors and result.given_up_for_noise is none

  var without_window = List<Int>()
  for index, status in walk.statuses {
    if listed.get(index) == status.identity and not status.has_window {
      without_window.push(index + 1)
    }
  }

  Report {
    last_reachable: walk.statuses.last().map(last => {
      Station { position: walk.statuses.size, identity: last.identity }
    }),
    fault: nearest_fault(listed, walk),
    errors,
    without_window,
  }
}

fn nearest_fault(listed: [Identity], walk: Walk) -> Fault? {
  for index, status in walk.statuses {
    if listed.get(index) != status.identity { return :changed(index + 1) }
  }

  reached = walk.statuses.size
  if walk.ends_in_silence { return :silent(reached + 1) }
  if reached < listed.size { :broken(reached + 1) } else { none }
}

// Whether a report is right about a cable that's sound as far as these modules go. It names the
// last of them, and if that's short of the last one that's listed, the break just behind it.
pub spec fn Report.describes(self, chain: [Identity], listed: [Identity]) -> Bool {
  names_the_last = match @last_reachable {
    some(last) => last.position == chain.size and last.identity == chain.last()
    none => chain.is_empty()
  }

  names_the_last
    and if chain == listed {
      @fault is none
    } else if chain.is_prefix_of(listed) {
      @fault is some(:broken(section)) and section == chain.size + 1
    } else {
      @fault is some(:changed(position))
        and 1 <= position <= chain.size
        and chain[..position - 1].is_prefix_of(listed)
        and not chain[..position].is_prefix_of(listed)
    }
}
