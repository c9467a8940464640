// Surveys through noise on a cable of 480 modules of 8 channels, and checks every sample.
import chainbus { Identity }
import /tests/fixtures { Survey }

const module_count = 480
const ticks = 500

fn new_survey() -> Survey {
  Survey.of(List.filled_by(module_count, index => Identity {
    serial: u32(9000 - index),
    channels: 8,
  }))
}

// Checks that enough is delivered, and that recovery then gives nothing up.
fn go_through(edit survey: Survey, name: Str, least_percent: F64) {
  percent = 100.0 * F64(survey.count_deliveries(ticks).sum()) / F64(ticks * module_count)
  Console.print("{name}: {percent.to_fixed(1)}% delivered")
  survey.check(percent >= least_percent, "{least_percent}%")
  given_up = survey.recover().given_up_for_noise
  survey.check(given_up is none and survey.bus.reach == module_count, "nothing given up")
}

fn main() {
  var survey = new_survey()
  survey.cable.set_condition(401, :noisy(100_000))
  go_through(edit survey, "1 bit in 100,000 on section 401", 99.0)

  survey = new_survey()
  for section in 1..=module_count { survey.cable.set_condition(section, :noisy(10_000_000)) }
  go_through(edit survey, "1 bit in 10 million on every section", 97.0)

  survey = new_survey()
  survey.cable.set_condition(41, :noisy(600))
  go_through(edit survey, "1 bit in 600 on section 41", 45.0)

  survey = new_survey()
  survey.cable.set_condition(401, :noisy(600))
  survey.cable.set_condition(450, :broken)
  report = survey.recover()
  Console.print("{report}")
  survey.check(report.last_reachable?.position == 449 and report.fault == :broken(450), "the break")
  survey.check(report.given_up_for_noise == 401, "section 401 given up")
  ahead = List.filled(400, ticks) + List.filled(80, 0)
  survey.check(survey.count_deliveries(ticks) == ahead, "modules 1 to 400")

  survey.set([401, 450], :sound)
  survey.check(survey.recover().given_up_for_noise is none, "nothing given up after the repair")
  survey.check(survey.count_deliveries(ticks) == List.filled(module_count, ticks), "every module")
}
