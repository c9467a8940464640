// How recovery gives windows back and chooses a turning point. test/noisy_survey.stet and
// test/several_faults.stet try it at full size.
import chainbus { Channels, Condition, Identity }
import /helpers { CountingCable, FailingCable, errors_on, five_widths }
import ./fixtures { Survey, signal }

test "recovery turns frames around ahead of a silent section, until it's mended" {
  var survey = Survey.new(five_widths)
  survey.cable.set_condition(4, each(Condition.silent, :noisy(20)))
  expect survey.listen(1).loss is not none
  expect survey.recover().fault == :silent(4)
  expect survey.listen(2).absent() == [4, 5]
  survey.cable.set_condition(4, :sound)
  expect survey.recover().fault is none
  expect survey.listen(3).absent().is_empty()
}

test "recovery gives a restarted module its window, but not a stranger" {
  var survey = Survey.new(five_widths)
  survey.cable.replace(2, Identity { serial: 102, channels: 2 })
  survey.cable.replace(4, Identity { serial: 9, channels: 4 })
  expect survey.listen(1).absent() == [2, 4]
  expect survey.recover().without_window.is_empty()
  expect survey.listen(2).absent() == [4]
}

test "recovery leaves a restarted module the samples that it has latched since" {
  var survey = Survey.new(five_widths)
  survey.cable.replace(2, survey.bus.modules()[1])
  survey.latch(1)
  _ = survey.recover()
  reading = survey.collect(1)
  expect reading.absent().is_empty() and reading.get(2, 1) == signal(1, 2, 1)
}

test "a probe that's damaged into asking for the latched tick doesn't use its samples up" {
  var survey = Survey.new(five_widths)

  // Discovery sent six probes, so the next is number 7.
  tick = u64(7)
  survey.latch(tick)
  survey.cable.set_condition(1, :glitch(:outbound, 8 * 4 + 1))
  expect survey.recover().errors == [errors_on(1, 1, 0)]
  expect survey.collect(tick).absent().is_empty()
}

test "recovery says which modules it couldn't give a window" {
  var survey = Survey.new(five_widths)
  for position in [2, 4] {
    survey.cable.replace(position, survey.bus.modules()[position - 1])
  }

  var link = FailingCable { cable: survey.cable, fails_after: 6, section: 3, condition: :broken }
  expect survey.bus.recover(edit link).without_window == [4]
}

test "a noisy section is given up until it's repaired, and a break behind it is still named" {
  var survey = Survey.new([8; 40], u64(each(0..5)))
  survey.cable.set_condition(31, :noisy(600))
  survey.cable.set_condition(38, :broken)
  report = survey.recover()
  expect report.given_up_for_noise == 31
  expect "{report}".starts_with(
    "the last reachable module is 37 (serial 137); section 38 is broken"
      + "; section 31 is given up for noise; section 31 damaged "
  )

  expect survey.count_samples(10) == 10 * 30 * 8
  expect survey.inspect().given_up_for_noise is none
  expect survey.recover().given_up_for_noise == 31

  for section in [31, 38] { survey.cable.set_condition(section, :sound) }
  expect survey.recover().given_up_for_noise is none
  expect survey.count_samples(10) == 10 * 40 * 8
}

test "noise is given up ahead of a silent section, and behind a noisy lead-in" {
  var survey = Survey.new([8; 40])
  (section, condition) = each((38, Condition.silent), (1, Condition.noisy(2000)))
  survey.cable.set_condition(section, condition)
  survey.cable.set_condition(31, :noisy(1200))
  report = survey.recover()
  expect report.given_up_for_noise == 31 and survey.bus.reach == 30
  expect report.fault == if condition is :silent { :silent(38) } else { none }
}

test "noise that stops a walk is gone through, as far as a real silence" {
  var survey = Survey.new([8; 40], u64(each(0..3)))
  section = each(1, 4)
  survey.cable.set_condition(section, :noisy(450))
  survey.cable.set_condition(38, :silent)
  report = survey.recover()
  expect report.fault == :silent(section) and report.given_up_for_noise is none
  expect survey.bus.reach == 37 and survey.count_samples(50) > 50 * 40 * 8 / 4
}

test "when two noisy sections stop a walk between them, the right one is given up" {
  var survey = Survey.new([8; 40], u64(each(0..5)))
  for section in [each(1, 4), 31] { survey.cable.set_condition(section, :noisy(520)) }
  expect survey.recover().given_up_for_noise == 31 and survey.bus.reach == 30
}

test "noise that no probe gets through is weighed too, though it's called a silence" {
  var survey = Survey.new([8; 40])
  (section, spacing, broken, given_up) =
    each((3, 250, 40, false), (3, 250, 5, true), (3, 20, 40, true), (20, 250, 40, true))

  survey.cable.set_condition(section, :noisy(spacing))
  survey.cable.set_condition(broken, :broken)
  report = survey.recover()
  expect report.fault == :silent(section) and report.last_reachable?.position == section - 1
  expect report.given_up_for_noise == if given_up { some(section) } else { none }
  turned = 50 * 8 * (section - 1)
  expect if given_up {
    survey.count_samples(50) == turned
  } else {
    survey.count_samples(50) > 2 * turned
  }
}

test "a section that swallows frames isn't said to be noisy, even behind one that is" {
  var survey = Survey.new([8; 40])
  survey.cable.set_condition(2, :noisy(each(3000, 10_000)))
  survey.cable.set_condition(30, :silent)
  report = survey.recover()
  expect report.fault == :silent(30) and report.given_up_for_noise is none
  expect survey.bus.reach == 29
}

test "a noisy lead-in is never given up" {
  var survey = Survey.new([8; 5])
  survey.cable.set_condition(1, :noisy(each(20, 300, 600, 5000)))
  expect survey.recover().given_up_for_noise is none and survey.bus.reach == 5
}

test "it isn't worth going through noise for modules that won't be heard" {
  var survey = Survey.new([8; 20])
  survey.cable.set_condition(5, :noisy(600))
  expect survey.recover().given_up_for_noise is none
  for position in 6..=20 { survey.plug(position, 9) }
  report = survey.recover()
  expect report.given_up_for_noise == 5 and report.fault == :changed(6)
}

test "recovery does about as well as the better of turning and going through" {
  set_time_limit(120s)
  (near, far) = each((8, 8), (1, 16), (16, 1))
  shape = List.filled_by(30, index => Channels(if index < 10 { near } else { far }))
  section = each(2, 8, 14, 20)
  var survey = Survey.new(shape)
  survey.cable.set_condition(section, :noisy(each(250, 400, 600, 1500, 6000)))
  through = survey.count_samples(300)
  turned = 300 * shape[..section - 1].sum()
  report = survey.recover()
  expect survey.bus.reach == (report.given_up_for_noise else 31) - 1
  if report.given_up_for_noise is some(given_up) {
    expect given_up == section and turned >= through
  } else {
    expect 4 * turned < 5 * through
  }
}

test "a recovery that meets no damage sends a probe for each module, and one more" {
  var survey = Survey.new([8; 5])
  survey.cable.set_condition(4, :noisy(600))
  _ = survey.recover()
  _ = survey.count_samples(10)
  survey.cable.set_condition(4, :sound)
  var link = CountingCable { cable: survey.cable }
  expect not survey.bus.recover(edit link).errors.is_empty() and link.frames == 6
}

test "the errors that measuring meets are in the next report, and only in that one" {
  var survey = Survey.new([8; 5])
  survey.cable.set_condition(4, :noisy(600))
  expect survey.recover().given_up_for_noise == 4
  survey.cable.set_condition(4, :sound)
  expect survey.inspect().errors is [errors]
    and errors.section == 4
    and errors.outbound > 300
    and errors.returning > 300
  expect survey.inspect().errors.is_empty()
}

test "a break while noise is measured isn't in that recovery's report, but is in the next" {
  var survey = Survey.new([8; 12])
  survey.cable.set_condition(10, :noisy(600))
  survey.cable.set_condition(4, :breaking(35_000))
  recovered = survey.recover()
  expect recovered.last_reachable?.position == 12
  expect recovered.fault is none and recovered.given_up_for_noise is none

  next = survey.inspect()
  expect next.last_reachable?.position == 3 and next.fault == :broken(4)
  expect survey.count_samples(10) == 10 * 24
}

test "measuring noise uses up no latched samples, whatever their tick" {
  var survey = Survey.new([8; 5])
  tick = u64(each(0..40))
  survey.latch(tick)
  survey.cable.set_condition(1, :noisy(600))
  _ = survey.recover()
  survey.cable.set_condition(1, :sound)
  expect survey.collect(tick).absent().is_empty()
}

// Noise this heavy spoils every window of 8 channels, though it may spare a header or two. At a
// spacing of 1, the way home would undo the damage.
type Ruinous = Int where 2 <= it <= 115

// Has a recovery meet ruinous noise on one section, and some light noise on another.
fn check_ruinous_noise(section: Int, spacing: Ruinous, light: Int, seed: u64) {
  var survey = Survey.new([8; 6], seed)
  survey.cable.set_condition(light, :noisy(30_000))
  survey.cable.set_condition(section, :noisy(spacing))
  report = survey.recover()
  expect report.given_up_for_noise == section and survey.bus.reach == section - 1
}

test "frames are never sent into noise that no window gets through" (
  section: u8,
  spacing: Ruinous,
  light: u8,
  seed: u64,
) {
  check_ruinous_noise(2 + section % 5, spacing, 1 + light % 6, seed)
}

test "a section that no window gets through is given up, at every level of such noise" {
  section = each(3, 6)
  for spacing in 2..=115 { check_ruinous_noise(section, spacing, 1, u64(spacing)) }
}

test "a sound section between two very noisy ones isn't named" {
  var survey = Survey.new([8; 40], u64(each(0..30)))
  survey.cable.set_condition(2, :noisy(300))
  survey.cable.set_condition(30, :noisy(20))
  report = survey.recover()
  expect report.fault is some(:silent(2 | 30)) and report.given_up_for_noise is none | some(2 | 30)
}

type Place = Int where 1 <= it <= 16
type Trouble = noise(u16) | silence | gap
type Troubles = List<(Place, Trouble)> where it.size <= 4

// Recovers from these faults, and returns the section that's given up, which has to be a noisy one.
fn give_up_among(troubles: [(Place, Trouble)], seed: u64) -> Int? {
  var survey = Survey.new([8; 16], seed), conditions = [Condition.sound; 16]
  for (section, trouble) in troubles {
    conditions[section - 1] = match trouble {
      :noise(level) => :noisy(1 + level % 1000)
      :silence => :silent
      :gap => :broken
    }

    survey.cable.set_condition(section, conditions[section - 1])
  }

  report = survey.recover()
  if report.fault is some(:silent(section)) { expect conditions[section - 1] is not :sound }
  section = try report.given_up_for_noise
  expect conditions[section - 1] is :noisy(_)
  section
}

test "whatever the faults are, only a noisy section is given up" (troubles: Troubles, seed: u64) {
  _ = give_up_among(troubles, seed)
}

test "only a noisy section is given up, at every level of noise that lets a few probes through" {
  (near, far_level) = (each(Place(1), 3), each(u16(20), 400))
  for level in 280..350 by 5 {
    _ = give_up_among([(near, :noise(u16(level))), (14, :noise(far_level))], u64(level))
  }
}

test "ruinous noise is found behind a noisy lead-in, whether or not its module can be heard" {
  for level in 150..450 by 10 {
    expect give_up_among([(1, :noise(u16(level))), (12, :noise(20))], u64(level)) == 12
  }
}

test "noise that's spread too thinly to be located still counts against going through it" {
  var survey = Survey.new([8; 60], u64(each(0..3)))
  for section in 1..=60 { survey.cable.set_condition(section, :noisy(2500)) }
  expect survey.recover().given_up_for_noise is some(5..=14)
}

// A recovery turns frames ahead of a fault, and then a nearer section turns noisy. A second
// recovery mustn't lose what was still coming home, and a third, after a repair, brings everything
// back.
fn check_second_recovery(near: Int, spacing: Int, at_far: Condition, seed: u64) {
  var survey = Survey.new([8; 24], seed)
  survey.cable.set_condition(20, at_far)
  _ = survey.recover()
  expect survey.bus.reach == 19

  survey.cable.set_condition(near, :noisy(spacing))
  var before = copy survey
  _ = survey.recover()
  expect survey.bus.reach == 19
    or (survey.bus.reach == near - 1
      and 3 * survey.count_samples(200) > 2 * before.count_samples(200))

  for section in [near, 20] { survey.cable.set_condition(section, :sound) }
  _ = survey.recover()
  expect survey.count_samples(1) == 24 * 8
}

test "a recovery doesn't throw away a turning point that works" (
  near: u8,
  level: u16,
  far: u8,
  seed: u64,
) {
  at_far = [Condition.silent, :noisy(20), :noisy(250)][far % 3]
  check_second_recovery(1 + near % 4, 150 + level % 500, at_far, seed)
}

test "a turning point is kept behind a lead-in that damages every probe, but not every window" {
  check_second_recovery(1, each(130, 140, 151), each(Condition.silent, :noisy(20)), 8)
}

// Around 290, one probe in a few thousand gets through, so a module may be heard once and not
// again.
test "a turning point that works is kept if a module is only heard by luck" {
  near = each(1, 2)
  for seed in 0..40 {
    check_second_recovery(near, 284 + seed % 8, :silent, u64(seed))
  }
}
