// Inspects and recovers a cable of 480 modules of 8 channels that has several faults at once. This
// tries a few seeds of each case, and slow/every_seed.stet tries the rest.
import chainbus { Bus, Report }
import /tests/fixtures { Survey }

const module_count = 480
const ticks = 500

fn new_survey(seed: Int) -> Survey { Survey.new([8; module_count], u64(seed)) }

fn samples_a_tick(edit survey: Survey) -> F64 { F64(survey.count_samples(ticks)) / F64(ticks) }

// Returns every `step`th section, as far as `last`.
fn spaced(step: Int, last: Int) -> List<Int> {
  List.filled_by(last / step, index => (index + 1) * step)
}

// Returns the survey once it has recovered.
pub fn heavy_noise_behind_light(seed: Int) -> Survey {
  var survey = new_survey(seed)
  survey.set([10], :noisy(100_000))
  survey.set([470], :noisy(70))
  _ = survey.recover()
  survey.check(survey.bus.reach == 469, "frames to be turned at module 469")
  survey
}

fn samples_flow_through_light_noise() {
  var survey = heavy_noise_behind_light(5)
  survey.check(samples_a_tick(edit survey) > 3600.0, "over 3,600 samples a tick")
}

fn heavy_noise_amid_light(seed: Int) {
  var survey = new_survey(seed)
  survey.set(spaced(1, module_count), :noisy(10_000_000))
  survey.set([470], :noisy(70))
  _ = survey.recover()
  survey.check(survey.bus.reach == 469, "frames to be turned at module 469")
}

// Checks that a report names none but these sections.
fn check_names(survey: Survey, report: Report, faulty: [Int]) {
  is_right = match report.fault {
    some(:silent(section)) => faulty.has(section)
    some(_) => false
    none => true
  }

  survey.check(is_right, "no fault on a sound section, but {report}")
  if report.given_up_for_noise is some(section) {
    survey.check(faulty.has(section), "no sound section to be given up, but {report}")
  }
}

pub fn many_noisy_connectors(seed: Int) {
  noisy = spaced(10, 200)
  var survey = new_survey(seed)
  survey.set(noisy, :noisy(4000))
  var inspected = copy survey, recovered = copy survey
  check_names(survey, inspected.inspect(), noisy)
  check_names(survey, recovered.recover(), noisy)
  _ = Bus.discover(edit survey.cable) catch failure {
    survey.check(failure is :silent(section) and noisy.has(section), "a noisy one, but {failure}")
  }
}

// Returns a survey whose section 400 is silent, behind twenty noisy ones, and all those sections.
fn silence_behind_noise(seed: Int) -> (Survey, List<Int>) {
  noisy = spaced(5, 100)
  var survey = new_survey(seed)
  survey.set(noisy, :noisy(5000))
  survey.set([400], :silent)
  (survey, noisy + [400])
}

pub fn silence_behind_noisy_connectors(seed: Int) {
  var (survey, faulty) = silence_behind_noise(seed)
  report = survey.inspect()
  survey.check(report.fault is not none, "a fault")
  check_names(survey, report, faulty)
}

fn samples_flow_through_noisy_connectors() {
  var (survey, faulty) = silence_behind_noise(0)
  report = survey.recover()
  check_names(survey, report, faulty)
  survey.check(report.fault is not none, "a fault")
  survey.check(report.given_up_for_noise is none, "nothing to be given up, but {report}")
  survey.check(survey.bus.reach == 399, "frames to be turned at module 399")
  survey.check(samples_a_tick(edit survey) > 600.0, "over 600 samples a tick")
}

// Returns the survey once it has recovered, and that recovery's report.
pub fn heavy_noise_behind_heavy(seed: Int) -> (Survey, Report) {
  var survey = new_survey(seed)
  survey.set([4], :noisy(330))
  survey.set([400], :noisy(20))
  report = survey.recover()
  check_names(survey, report, [4, 400])
  (survey, report)
}

fn samples_flow_through_heavy_noise() {
  var (survey, report) = heavy_noise_behind_heavy(2)
  survey.check(report.given_up_for_noise == 400, "section 400 to be given up")
  survey.check(samples_a_tick(edit survey) > 800.0, "over 800 samples a tick")
}

// Returns a survey whose section 400 is silent, and whose frames are turned ahead of it.
fn turned_at_silence() -> Survey {
  var survey = new_survey(0)
  survey.set([400], :silent)
  _ = survey.recover()
  survey.check(survey.bus.reach == 399, "frames to be turned at module 399")
  survey
}

fn heavy_noise_ahead_of_silence(section: Int) {
  var survey = turned_at_silence()
  survey.set([section], :noisy(250))
  report = survey.recover()
  check_names(survey, report, [section, 400])
  survey.check(survey.bus.reach == 399, "frames still to be turned at module 399")
  survey.check(samples_a_tick(edit survey) > 400.0, "over 400 samples a tick")

  survey.set([section, 400], :sound)
  _ = survey.recover()
  survey.check(samples_a_tick(edit survey) == 3840.0, "every sample after the repair")
}

fn silence_ahead_of_silence() {
  var survey = turned_at_silence()
  survey.set([4], :silent)
  survey.check(survey.recover().fault == :silent(4), "section 4 to be called silent")
  survey.check(
    survey.bus.reach == 3 and samples_a_tick(edit survey) == 24.0,
    "the samples of three modules",
  )
}

fn main() {
  samples_flow_through_light_noise()
  _ = heavy_noise_behind_light(28)
  for seed in [1, 15, 37, 80, 86] { heavy_noise_amid_light(seed) }
  many_noisy_connectors(2)
  for seed in 0..3 { silence_behind_noisy_connectors(seed) }
  samples_flow_through_noisy_connectors()
  samples_flow_through_heavy_noise()
  for section in [1, 4] { heavy_noise_ahead_of_silence(section) }
  silence_ahead_of_silence()
}
