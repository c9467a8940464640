// A report sends a crew to one section of a cable that's miles long, so whatever has gone wrong, it
// must never name a sound one.
import chainbus { Bus, Cable, Condition, Direction, Fault, Report }
import random
import /helpers { FailingCable, NoisyWire }
import ./fixtures { identities }

const size = 5

type Place = Int where 1 <= it <= size

// Whether a report names this fault, and the module just ahead of its section.
fn names(report: Report, fault: Fault) -> Bool {
  (:broken(section) | :silent(section)) = fault else return false
  report.fault == fault and (report.last_reachable?.position else 0) == section - 1
}

// Has a section fail for a run of frames during a recovery. It's either missed or named exactly.
fn check_outage(section: Place, condition: Condition, first: Size, lasts: Size, attempts: Int) {
  var cable = Cable.new(identities([1; size])), bus = Bus.discover(edit cable, attempts: attempts)
  var link = FailingCable { cable, fails_after: first, section, condition, lasts }
  report = bus.recover(edit link)
  is_break = condition is :broken | :breaking(_)
  if report.fault is none {
    expect report.last_reachable?.position == size
  } else {
    expect names(report, if is_break { :broken(section) } else { :silent(section) })
  }

  expect report.errors.all(errors => errors.section == section)
  expect bus.reach
    == if report.fault == :silent(section) and section > 1 { section - 1 } else { size }
}

test "a fault that comes and goes is put down to its own section or to none" (
  section: Place,
  condition: Condition,
  first: u8,
  lasts: u8,
) {
  // Noise that lets some probes through is a matter of odds, which only many attempts can beat.
  attempts = if condition is :noisy(_) { 64 } else { each(1, 2, 3, 64) }
  check_outage(section, condition, first % 8, lasts, attempts)
}

test "that holds for every start and length of a short outage" {
  section = each(1..=size)
  condition = each(Condition.silent, :noisy(20), :broken, :breaking(10), :breaking(50))
  for attempts in 1..=3 {
    for first in 0..=size {
      for lasts in 1..=8 * attempts { check_outage(section, condition, first, lasts, attempts) }
    }
  }
}

const long_size = 16

// Gives two sections of a longer cable these conditions for good. Only they can be blamed.
fn check_two_faults(near: Int, at_near: Condition, far: Int, at_far: Condition, seed: u64) {
  var cable = Cable.new(identities([1; long_size]), seed: seed), bus = Bus.discover(edit cable)
  cable.set_condition(near, at_near)
  cable.set_condition(far, at_far)
  report = bus.inspect(edit cable)
  expect names(report, :silent(near))
    or names(report, :silent(far))
    or (at_far is :noisy(_) and report.fault is none)
  expect report.errors.all(errors => errors.section == near or errors.section == far)
}

// These spacings run from spoiling every probe to spoiling one in four.
fn noise(level: u16) -> Condition { :noisy(1 + level % 2000) }

test "with two faults, a silence is put down to one of them" (
  near: u8,
  gap: u8,
  near_level: u16,
  far_level: u16?,
  seed: u64,
) {
  section = 1 + near % 8
  at_far = far_level.map(level => noise(level)) else :silent
  check_two_faults(section, noise(near_level), section + 1 + gap % 8, at_far, seed)
}

test "that holds at every level of noise" {
  at_far = each(Condition.silent, :noisy(20), :noisy(300))
  for level in 0..2000 by 20 {
    check_two_faults(2, noise(u16(level)), long_size, at_far, u64(level))
  }
}

// This uses a discovery, since an inspection that meets noise walks again after the outage.
test "noise doesn't put an outage that has passed on a sound section" {
  var cable = Cable.new(identities([1; long_size]), seed: u64(each(0..20)))
  cable.set_condition(2, :noisy(each(700, 800, 900, 1000)))
  var link = FailingCable { cable, fails_after: 20, section: 4, condition: :silent, lasts: 70 }
  bus = Bus.discover(edit link) catch failure {
    expect failure == :silent(2)
    return
  }

  expect bus.modules().size == long_size
}

const many_size = 48

// Returns a cable on which every section has damaged a frame, though it's sound now.
fn mended_cable(seed: u64) -> (Cable, Bus) {
  var cable = Cable.new(identities([1; many_size]), seed: seed), bus = Bus.discover(edit cable)
  for section in 1..=many_size {
    for direction in Direction.all {
      cable.set_condition(section, :glitch(direction, 200))
      _ = bus.collect(edit cable, 0)
    }
  }

  (cable, bus)
}

// Has every `step`th section of the first forty share the noise of one with this spacing.
fn spread_noise(edit cable: Cable, step: Int, spacing: Int) -> List<Int> {
  noisy = List.filled_by(40 / step, index => (index + 1) * step)
  for section in noisy { cable.set_condition(section, :noisy(spacing * noisy.size)) }
  noisy
}

// Spreads noise over several sections, with a fault near the tail too.
fn check_many_faults(step: Int, spacing: Int, at_far: Condition, seed: u64) {
  var (cable, bus) = mended_cable(seed)
  var faulty = spread_noise(edit cable, step, spacing)
  cable.set_condition(46, at_far)
  if at_far is not :sound { faulty.push(46) }

  report = bus.inspect(edit cable)
  expect faulty.any(section => names(report, :silent(section)))
    or (at_far is not :silent and report.fault is none)
  _ = Bus.discover(edit cable) catch failure {
    expect failure is :not_assigned(_) or faulty.any(section => failure == :silent(section))
  }
}

test "however many sections are noisy, only a faulty one is called silent" (
  step: u8,
  level: u16,
  far_level: u16?,
  seed: u64,
) {
  at_far = far_level.map(far => noise(far)) else each(Condition.sound, :silent)
  check_many_faults(2 + step % 4, 50 + level % 500, at_far, seed)
}

test "that holds at every level of shared noise" {
  at_far = each(Condition.sound, :silent)
  for spacing in 100..500 by 10 { check_many_faults(2, spacing, at_far, u64(spacing)) }
}

test "noise on one wire is put down to its own section, even if no counter can be read" {
  (direction, percent) = (each(Direction.all), each(96, 98, 99, 100))
  for seed in 0..20 {
    var (cable, bus) = mended_cable(u64(seed))
    cable.set_condition(2, :noisy(30_000))
    var link = NoisyWire { cable, section: 10, direction, percent, rng: random.new(u64(seed)) }
    report = bus.inspect(edit link)
    expect names(report, :silent(10)) or (percent < 100 and report.fault is none)
  }
}

test "a silence is still named behind several noisy sections that each lose fewer probes" {
  var (cable, bus) = mended_cable(u64(each(0..10)))
  _ = spread_noise(edit cable, 2, 900)
  cable.set_condition(46, :silent)
  expect names(bus.inspect(edit cable), :silent(46))
}
