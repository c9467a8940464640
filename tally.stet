// Turns the modules' running error counters into the new errors on each section.
import ./frame { Status }

// How many frames a section damaged in each direction.
pub data SectionErrors { section: Int, outbound: u32, returning: u32 }

// The counters as they were last read. A module that's out of reach keeps its entry, so that its
// old errors aren't reported again when it comes back.
pub type Tally { statuses: List<Status>, lead_in_errors: u32 }

pub fn Tally.new(take statuses: List<Status>, lead_in_errors: u32) -> Tally {
  Tally { statuses, lead_in_errors }
}

// Returns the sections that have new errors, nearest first. Each wire is watched at its receiving
// end: the outbound one by the module behind the section, and the other by whatever is ahead of it.
pub fn Tally.update(edit self, statuses: [Status], lead_in_errors: u32) -> List<SectionErrors> {
  // A section is reported just when the counter at either end of it has grown, and by that much.
  claim every errors in result {
    1 <= errors.section <= statuses.size + 1
      and errors.outbound == (old self).new_outbound(statuses, errors.section)
      and errors.returning == (old self).new_returning(statuses, lead_in_errors, errors.section)
      and errors.outbound + errors.returning > 0
  }

  claim every section in 1..=statuses.size + 1 {
    if (old self).new_outbound(statuses, section) > 0
        or (old self).new_returning(statuses, lead_in_errors, section) > 0 {
      any errors in result { errors.section == section }
    }
  }

  claim every j in 0..result.size {
    every i in 0..j { result[i].section < result[j].section }
  }

  // The next report starts from these counters, and from the old ones of modules that weren't read.
  claim @lead_in_errors == lead_in_errors and statuses.is_prefix_of(@statuses)
  claim every i in statuses.size..(old @statuses).size { @statuses.get(i) == (old @statuses)[i] }

  var sections = List<SectionErrors>(), returning = growth(@lead_in_errors, lead_in_errors)
  for index, now in statuses {
    invariant sections.size == index
    invariant returning == @new_returning(statuses, lead_in_errors, index + 1)
    invariant every i, errors in sections {
      errors.section == i + 1
        and errors.outbound == @new_outbound(statuses, i + 1)
        and errors.returning == @new_returning(statuses, lead_in_errors, i + 1)
    }

    (outbound_before, returning_before) = @counters(index, now.identity)
    outbound = growth(outbound_before, now.outbound_errors)
    sections.push(SectionErrors { section: index + 1, outbound, returning })
    returning = growth(returning_before, now.return_errors)
  }

  sections.push(SectionErrors { section: statuses.size + 1, outbound: 0, returning })
  sections.retain(errors => errors.outbound > 0 or errors.returning > 0)

  @statuses = statuses + @statuses[min(statuses.size, @statuses.size)..]
  @lead_in_errors = lead_in_errors
  sections
}

// A module that wasn't at this position before is counted from when it was powered up.
fn Tally.counters(self, index: Size, identity: frame.Identity) -> (u32, u32) {
  if @statuses.get(index) is some(before) and before.identity == identity {
    (before.outbound_errors, before.return_errors)
  } else {
    (0, 0)
  }
}

// A counter that has gone down has started again from zero.
fn growth(before: u32, now: u32) -> u32 {
  if now >= before { now - before } else { now }
}

// What the module behind a section has counted since it was last read.
spec fn Tally.new_outbound(self, statuses: [Status], section: Int) -> Int {
  now = statuses.get(section - 1) else return 0
  before = @last_read(section, now) else return now.outbound_errors
  increase(before.outbound_errors, now.outbound_errors)
}

// What the module ahead of a section, or else the vessel, has counted since it was last read.
spec fn Tally.new_returning(self, statuses: [Status], lead_in_errors: u32, section: Int) -> Int {
  now = statuses.get(section - 2) else return increase(@lead_in_errors, lead_in_errors)
  before = @last_read(section - 1, now) else return now.return_errors
  increase(before.return_errors, now.return_errors)
}

spec fn Tally.last_read(self, position: Int, now: Status) -> Status? {
  before = try @statuses.get(position - 1)
  if before.identity == now.identity { before } else { none }
}

spec fn increase(before: Int, now: Int) -> Int {
  now - if before <= now { before } else { 0 }
}
