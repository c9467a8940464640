// The voyages' model of the error counters: how many damaged frames the next report may put down to
// each wire. A glitch has to be reported exactly once, and a wire that did no damage never.
import chainbus { Direction, SectionErrors }

// More frames than a voyage sends.
const any_number = 1_000_000

type Wire {
  section: Int,
  direction: Direction,
  // The limits on the errors that are still to be reported.
  least: Int = 0,
  most: Int = 0,
  // How many of those the mishap that's under way may account for.
  recent: Int = 0,
  // The most that its counter can hold, whether or not they have been reported.
  counted: Int = 0,
  // Whether its counter has started again since it was read, which may hide some errors.
  has_restarted: Bool = false,
}

// The position of the module that counts a wire's errors, or 0 for the vessel.
fn Wire.watcher(self) -> Int {
  if @direction is :outbound { @section } else { @section - 1 }
}

pub type Ledger { wires: List<Wire>, pub readonly noisy_section: Int? = none }

pub fn Ledger.new(size: Int) -> Ledger {
  var wires = List<Wire>()
  for section in 1..=size {
    for direction in Direction.all { wires.push(Wire { section, direction }) }
  }

  Ledger { wires }
}

pub fn Ledger.add(edit self, section: Int, direction: Direction, least: Int, most: Int) {
  for edit wire in @wires {
    if wire.section != section or wire.direction != direction { continue }
    if not wire.has_restarted { wire.least += least }
    wire.most += most
    wire.recent = most
    wire.counted += most
  }
}

pub fn Ledger.start_noise(edit self, section: Int) {
  @noisy_section = section
  for direction in Direction.all { @add(section, direction, 0, any_number) }
}

pub fn Ledger.end_mishap(edit self) {
  // Noise may have gone on after the counters were last read.
  if @noisy_section.take() is some(section) {
    for direction in Direction.all { @add(section, direction, 0, any_number) }
  }

  for edit wire in @wires { wire.recent = 0 }
}

pub fn Ledger.restart(edit self, position: Int) {
  for edit wire in @wires {
    if wire.watcher() == position {
      wire = Wire { section: wire.section, direction: wire.direction, has_restarted: true }
    }
  }
}

// A new bus starts from the counters of the modules that it found, and knows nothing of the others.
// It reads the near counters first, so it may report errors that its own farther probes met.
pub fn Ledger.discover(edit self, found: Int) {
  for edit wire in @wires {
    wire.most = if wire.watcher() <= found { wire.recent } else { wire.counted }
    if wire.watcher() <= found { wire.least = 0 }
    wire.has_restarted = false
  }
}

// Checks the errors in a report that reached this many modules.
pub fn Ledger.settle(edit self, errors: [SectionErrors], reached: Int) {
  expect errors.all(found => 1 <= found.section <= @wires.size / 2)
  expect errors.all(found => found.outbound > 0 or found.returning > 0)
  expect every i in 1..errors.size { errors[i - 1].section < errors[i].section }
  for edit wire in @wires {
    count = errors.filter(found => found.section == wire.section).sum(found => {
      Int(if wire.direction is :outbound { found.outbound } else { found.returning })
    })

    if wire.watcher() > reached {
      expect count == 0
    } else {
      expect wire.least <= count <= wire.most
      wire = Wire { section: wire.section, direction: wire.direction, counted: wire.counted }
    }
  }
}
