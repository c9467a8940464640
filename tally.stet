// Turns the modules' running error counters into the new errors on each section.
import ./frame { Status }

// How many frames a section damaged in each direction.
pub data SectionErrors { section: Int, outbound: u32, returning: u32 }

// The counters as they were last read. A module that's out of reach keeps its entry, so that its
// old errors aren't reported again when it comes back.
pub type Tally { statuses: List<Status>, lead_in_errors: u32 }

pub fn Tally.new(take statuses: List<Status>, lead_in_errors: u32) -> Tally {
  Tally { statuses, lead_in_errors }
}

// Returns the sections that have new errors, nearest first. Each wire is watched at its receiving
// end: the outbound one by the module behind the section, and the other by whatever is ahead of it.
pub fn Tally.update(edit self, statuses: [Status], lead_in_errors: u32) -> List<SectionErrors> {
  var sections = List<SectionErrors>(), returning = growth(@lead_in_errors, lead_in_errors)
  for index, now in statuses {
    (outbound_before, returning_before) = @counters(index, now.identity)
    outbound = growth(outbound_before, now.outbound_errors)
    sections.push(SectionErrors { section: index + 1, outbound, returning })
    returning = growth(returning_before, now.return_errors)
  }

  sections.push(SectionErrors { section: statuses.size + 1, outbound: 0, returning })
  sections.retain(errors => errors.outbound > 0 or errors.returning > 0)

  @statuses = statuses + @statuses[min(statuses.size, @statuses.size)..]
  @lead_in_errors = lead_in_errors
  sections
}

// A module that wasn't at this position before is counted from when it was powered up.
fn Tally.counters(self, index: Size, identity: frame.Identity) -> (u32, u32) {
  if @statuses.get(index) is some(before) and before.identity == identity {
    (before.outbound_errors, before.return_errors)
  } else {
    (0, 0)
  }
}

// A counter that has gone down has started again from zero.
fn growth(before: u32, now: u32) -> u32 {
  if now >= before { now - before } else { now }
}
