// A report sends a crew to one section of a cable that's miles long, so whatever has gone wrong, it
// must never name a sound one.
import chainbus { Bus, Cable, Condition, Fault, Report }
import /helpers { FailingCable, identities }

const size = 5

type Place = Int where 1 <= it <= size

// Whether a report names this fault, and the module just ahead of its section.
fn names(report: Report, fault: Fault) -> Bool {
  (:broken(section) | :silent(section)) = fault else return false
  report.fault == fault and (report.last_reachable?.position else 0) == section - 1
}

// Has a section fail for a run of frames during a recovery. It's either missed or named exactly.
fn check_outage(section: Place, condition: Condition, first: Size, lasts: Size, attempts: Int) {
  var cable = Cable.new(identities([1; size])), bus = Bus.discover(edit cable, attempts: attempts)
  var link = FailingCable { cable, frames_left: first, section, condition, lasts }
  report = bus.recover(edit link)
  is_break = condition is :broken | :breaking(_)
  if report.fault is none {
    expect report.last_reachable?.position == size
  } else {
    expect names(report, if is_break { :broken(section) } else { :silent(section) })
  }

  expect report.errors.all(errors => errors.section == section)
  expect bus.reach
    == if report.fault == :silent(section) and section > 1 { section - 1 } else { size }
}

test "a fault that comes and goes is put down to its own section or to none" (
  section: Place,
  condition: Condition,
  first: u8,
  lasts: u8,
) {
  // Noise that lets some probes through is a matter of odds, which only many attempts can beat.
  attempts = if condition is :noisy(_) { 64 } else { each(1, 2, 3, 64) }
  check_outage(section, condition, first % 8, lasts, attempts)
}

test "that holds for every start and length of a short outage" {
  section = each(1..=size)
  condition = each(Condition.silent, :noisy(20), :broken, :breaking(10), :breaking(50))
  for attempts in 1..=3 {
    for first in 0..=size {
      for lasts in 1..=8 * attempts { check_outage(section, condition, first, lasts, attempts) }
    }
  }
}
