// Which section a report blames for a break, a silence or damaged frames. It sends a crew to one
// section of a cable that's miles long, so whatever has gone wrong, it must never name a sound one.
import chainbus { Bus, Cable, Channels, Condition, Direction, Fault, Identity, Report, Station }
import random
import /helpers { FailingCable, NoisyWire, errors_on, five_modules, five_widths }
import ./fixtures { Survey, identities }

test "a sound cable has no fault" {
  var survey = Survey.new(five_widths)
  report = survey.inspect()
  expect report.fault is none and "{report}" == "the last reachable module is 5 (serial 105)"
}

test "wherever the break is, the report names the module just ahead of it" {
  modules = identities(List.filled_by(40, index => Channels(1 + index % 16)))
  var survey = Survey.of(modules)
  for section in 1..=40 {
    survey.cable.set_condition(section, :broken)
    expect survey.listen(u64(section)).absent().size == 41 - section
    report = survey.inspect()
    expect report.fault == :broken(section) and report.without_window.is_empty()
    expect report.last_reachable
      == if section == 1 {
        none
      } else {
        Station { position: section - 1, identity: modules[section - 2] }
      }

    survey.cable.set_condition(section, :sound)
  }
}

test "a break at any byte of a passing frame is named exactly" {
  var survey = Survey.new([1, 1, 1], burst: each(1, 1000))
  section = each(1..=3)
  for after in 0..2 * survey.bus.frame_size() {
    survey.cable.set_condition(section, :breaking(after))
    expect survey.listen(u64(after)).loss is not none
    report = survey.inspect()
    expect report.fault == :broken(section)
    expect (report.last_reachable?.position else 0) == section - 1
  }
}

test "a break that cuts a probe's only attempt short is a break, and not a silence" {
  var survey = Survey.new(five_widths)
  survey.bus = Bus.discover(edit survey.cable, attempts: 1)
  survey.cable.set_condition(3, :breaking(10))
  expect survey.recover().fault == :broken(3)
  survey.cable.set_condition(3, :sound)
  expect survey.listen(1).absent().is_empty()
}

test "a silence that has passed isn't blamed on a sound section, or on one past the tail" {
  var survey = Survey.new(five_widths)
  (fails_after, lasts) = each((3, 64), (5, 64), (4, 110))
  var link = FailingCable {
    cable: survey.cable,
    fails_after,
    section: 2,
    condition: :silent,
    lasts,
  }

  expect "{survey.bus.recover(edit link)}" == "the last reachable module is 5 (serial 105)"
  survey.cable = link.cable
  expect survey.listen(1).absent().is_empty()
}

test "a report tells a break, a silence, a restart and a new module apart" {
  var survey = Survey.new(five_widths)
  survey.cable.set_condition(5, :silent)
  survey.cable.replace(2, Identity { serial: 102, channels: 2 })
  expect "{survey.inspect()}"
    == "the last reachable module is 4 (serial 104); section 5 is silent; module 2 has no window"

  survey.cable.replace(2, Identity { serial: 9, channels: 2 })
  expect "{survey.inspect()}"
    == "the last reachable module is 4 (serial 104); the chain has changed at module 2"

  survey.cable.set_condition(1, :broken)
  expect "{survey.inspect()}" == "no module is reachable; section 1 is broken"
}

test "modules beyond those that were discovered are a change" {
  var cable = five_modules(), bus = Bus.discover(edit cable, up_to: 3)
  expect bus.inspect(edit cable).fault == :changed(4)
}

test "any flipped bit damages the frame, and is counted against its own wire alone" {
  var survey = Survey.new([1, 1, 1])
  section = each(1..=3)
  direction = each(Direction.all)
  expected = if direction is :outbound {
    errors_on(section, 1, 0)
  } else {
    errors_on(section, 0, 1)
  }

  for bit in 0..8 * survey.bus.frame_size() {
    survey.cable.set_condition(section, :glitch(direction, bit))
    expect survey.listen(u64(bit)).loss == :damaged
    report = survey.inspect()
    expect report.errors == [expected] and report.fault is none
  }
}

test "two noisy sections are both located" (seed: u64) {
  var survey = Survey.new([4; 6], seed)
  for section in [2, 5] { survey.cable.set_condition(section, :noisy(8000)) }
  for tick in 0..60 { _ = survey.listen(u64(tick)) }
  report = survey.inspect()
  expect report.errors.map(errors => errors.section) == [2, 5] and report.fault is none
}

test "a section that garbles every frame is found" {
  var survey = Survey.new(five_widths)
  survey.cable.set_condition(4, :noisy(20))

  // Each of the two walks loses 64 probes there, and then 64 more as it tries the section again.
  expect "{survey.inspect()}"
    == "the last reachable module is 3 (serial 103)"
      + "; section 4 is silent; section 4 damaged 0 outbound and 256 returning frames"
}

test "errors are reported once, even if their module is cut off, restarted or replaced" {
  var survey = Survey.new(five_widths)
  for count in [u32(3), 1, 2] {
    for _ in 0..count {
      survey.cable.set_condition(4, :glitch(:outbound, 200))
      _ = survey.collect(0)
    }

    expect survey.inspect().errors == [errors_on(4, count, 0)]
    for condition in [Condition.broken, :sound] {
      survey.cable.set_condition(2, condition)
      expect survey.inspect().errors.is_empty()
    }

    survey.cable.replace(4, Identity { serial: if count == 3 { 104 } else { 9 }, channels: 4 })
  }
}

test "errors from before discovery aren't reported" {
  var survey = Survey.new(five_widths)
  survey.cable.set_condition(3, :glitch(:outbound, 200))
  _ = survey.collect(0)
  survey.bus = Bus.discover(edit survey.cable)
  expect survey.inspect().errors.is_empty()
}

test "heavy noise isn't blamed on a sound section farther down" {
  var cable = Cable.new(identities(List.filled(30, Channels(1))), seed: each(u64(1), 2, 3))
  var bus = Bus.discover(edit cable)
  cable.set_condition(2, :noisy(each(300, 330, 400, 600)))
  report = bus.inspect(edit cable)
  expect report.fault is none or report.fault == :silent(2)
  expect report.errors.map(errors => errors.section) == [2]
}

test "light noise doesn't hide which section is silent" (seed: u64) {
  var cable = Cable.new(identities([1, 1, 1, 1, 1]), seed: seed), bus = Bus.discover(edit cable)
  cable.set_condition(2, :noisy(5000))
  cable.set_condition(5, :silent)
  expect bus.inspect(edit cable).fault == :silent(5)
}

test "noise that spoils half the probes doesn't put a silence on a sound section" {
  var cable = Cable.new(identities(List.filled(30, Channels(1))), seed: u64(each(0..10)))
  var bus = Bus.discover(edit cable)
  cable.set_condition(2, :noisy(800))
  cable.set_condition(25, :silent)
  expect bus.inspect(edit cable).fault is some(:silent(2 | 25))
}

const size = 5

type Place = Int where 1 <= it <= size

// Whether a report names this fault, and the module just ahead of its section.
fn names(report: Report, fault: Fault) -> Bool {
  (:broken(section) | :silent(section)) = fault else return false
  report.fault == fault and (report.last_reachable?.position else 0) == section - 1
}

// Has a section fail for a run of frames during a recovery. It's either missed or named exactly.
fn check_outage(section: Place, condition: Condition, first: Size, lasts: Size, attempts: Int) {
  var cable = Cable.new(identities([1; size])), bus = Bus.discover(edit cable, attempts: attempts)
  var link = FailingCable { cable, fails_after: first, section, condition, lasts }
  report = bus.recover(edit link)
  is_break = condition is :broken | :breaking(_)
  if report.fault is none {
    expect report.last_reachable?.position == size
  } else {
    expect names(report, if is_break { :broken(section) } else { :silent(section) })
  }

  expect report.errors.all(errors => errors.section == section)
  expect bus.reach
    == if report.fault == :silent(section) and section > 1 { section - 1 } else { size }
}

test "a fault that comes and goes is put down to its own section or to none" (
  section: Place,
  condition: Condition,
  first: u8,
  lasts: u8,
) {
  // Noise that lets some probes through is a matter of odds, which only many attempts can beat.
  attempts = if condition is :noisy(_) { 64 } else { each(1, 2, 3, 64) }
  check_outage(section, condition, first % 8, lasts, attempts)
}

test "a short outage is put down to its own section or to none, at every start and length" {
  section = each(1..=size)
  condition = each(Condition.silent, :noisy(20), :broken, :breaking(10), :breaking(50))
  for attempts in 1..=3 {
    for first in 0..=size {
      for lasts in 1..=8 * attempts { check_outage(section, condition, first, lasts, attempts) }
    }
  }
}

const long_size = 16

// Gives two sections of a longer cable these conditions for good. Only they can be blamed.
fn check_two_faults(near: Int, at_near: Condition, far: Int, at_far: Condition, seed: u64) {
  var cable = Cable.new(identities([1; long_size]), seed: seed), bus = Bus.discover(edit cable)
  cable.set_condition(near, at_near)
  cable.set_condition(far, at_far)
  report = bus.inspect(edit cable)
  expect names(report, :silent(near))
    or names(report, :silent(far))
    or (at_far is :noisy(_) and report.fault is none)
  expect report.errors.all(errors => errors.section == near or errors.section == far)
}

// These spacings run from spoiling every probe to spoiling one in four.
fn noise(level: u16) -> Condition { :noisy(1 + level % 2000) }

test "with two faults, a silence is put down to one of them" (
  near: u8,
  gap: u8,
  near_level: u16,
  far_level: u16?,
  seed: u64,
) {
  section = 1 + near % 8
  at_far = far_level.map(level => noise(level)) else :silent
  check_two_faults(section, noise(near_level), section + 1 + gap % 8, at_far, seed)
}

test "with two faults, a silence is put down to one of them at every level of noise" {
  at_far = each(Condition.silent, :noisy(20), :noisy(300))
  for level in 0..2000 by 20 {
    check_two_faults(2, noise(u16(level)), long_size, at_far, u64(level))
  }
}

// This uses a discovery, since an inspection that meets noise walks again after the outage.
test "noise doesn't put an outage that has passed on a sound section" {
  var cable = Cable.new(identities([1; long_size]), seed: u64(each(0..20)))
  cable.set_condition(2, :noisy(each(700, 800, 900, 1000)))
  var link = FailingCable { cable, fails_after: 20, section: 4, condition: :silent, lasts: 70 }
  bus = Bus.discover(edit link) catch failure {
    expect failure == :silent(2)
    return
  }

  expect bus.modules().size == long_size
}

const many_size = 48

// Returns a cable on which every section has damaged a frame, though it's sound now.
fn mended_cable(seed: u64) -> (Cable, Bus) {
  var cable = Cable.new(identities([1; many_size]), seed: seed), bus = Bus.discover(edit cable)
  for section in 1..=many_size {
    for direction in Direction.all {
      cable.set_condition(section, :glitch(direction, 200))
      _ = bus.collect(edit cable, 0)
    }
  }

  (cable, bus)
}

// Has every `step`th section of the first forty share the noise of one with this spacing.
fn spread_noise(edit cable: Cable, step: Int, spacing: Int) -> List<Int> {
  noisy = List.filled_by(40 / step, index => (index + 1) * step)
  for section in noisy { cable.set_condition(section, :noisy(spacing * noisy.size)) }
  noisy
}

// Spreads noise over several sections, with a fault near the tail too.
fn check_many_faults(step: Int, spacing: Int, at_far: Condition, seed: u64) {
  var (cable, bus) = mended_cable(seed)
  var faulty = spread_noise(edit cable, step, spacing)
  cable.set_condition(46, at_far)
  if at_far is not :sound { faulty.push(46) }

  report = bus.inspect(edit cable)
  expect faulty.any(section => names(report, :silent(section)))
    or (at_far is not :silent and report.fault is none)
  _ = Bus.discover(edit cable) catch failure {
    expect failure is :not_assigned(_) or faulty.any(section => failure == :silent(section))
  }
}

test "however many sections are noisy, only a faulty one is called silent" (
  step: u8,
  level: u16,
  far_level: u16?,
  seed: u64,
) {
  at_far = far_level.map(far => noise(far)) else each(Condition.sound, :silent)
  check_many_faults(2 + step % 4, 50 + level % 500, at_far, seed)
}

test "only a faulty section is called silent, at every level of noise that many sections share" {
  at_far = each(Condition.sound, :silent)
  for spacing in 100..500 by 10 { check_many_faults(2, spacing, at_far, u64(spacing)) }
}

test "noise on one wire is put down to its own section, even if no counter can be read" {
  (direction, percent) = (each(Direction.all), each(96, 98, 99, 100))
  for seed in 0..20 {
    var (cable, bus) = mended_cable(u64(seed))
    cable.set_condition(2, :noisy(30_000))
    var link = NoisyWire { cable, section: 10, direction, percent, rng: random.new(u64(seed)) }
    report = bus.inspect(edit link)
    expect names(report, :silent(10)) or (percent < 100 and report.fault is none)
  }
}

test "a silence is still named behind several noisy sections that each lose fewer probes" {
  var (cable, bus) = mended_cable(u64(each(0..10)))
  _ = spread_noise(edit cable, 2, 900)
  cable.set_condition(46, :silent)
  expect names(bus.inspect(edit cable), :silent(46))
}
