// Runs a cable of the size that a survey tows, with the widest windows, and breaks every section of
// it in turn. Then it replaces every module with a spare.
import chainbus { Identity }
import /tests/fixtures { Survey }

const module_count = 480

// Checks that a new tick brings the samples of just the first `reachable` modules.
fn check_samples(edit survey: Survey, reachable: Int) {
  expected = List.filled(reachable, 1) + List.filled(module_count - reachable, 0)
  survey.check(survey.count_deliveries(1) == expected, "the samples of {reachable} modules")
}

// Each spare is accepted while the section behind it is broken.
fn take_in_spares(edit survey: Survey) {
  spares = List.filled_by(module_count, index => Identity { serial: u32(index), channels: 16 })
  for position in 1..=module_count {
    if position < module_count { survey.cable.set_condition(position + 1, :broken) }
    survey.cable.replace(position, spares[position - 1])
    survey.accept(position)
    if position < module_count { survey.cable.set_condition(position + 1, :sound) }
    check_samples(edit survey, module_count)
  }

  report = survey.inspect()
  survey.check(survey.bus.modules() == spares, "every spare to be listed")
  survey.check(report.fault is none, "no fault after the spares, but {report}")
}

fn main() {
  modules =
    List.filled_by(module_count, index => Identity { serial: u32(9000 - index), channels: 16 })
  var survey = Survey.of(modules)
  survey.check(survey.bus.modules() == modules, "the modules to be in order")

  for section in 1..=module_count {
    survey.cable.set_condition(section, :broken)
    check_samples(edit survey, section - 1)
    report = survey.inspect()
    is_exact = report.fault == :broken(section)
      and report.errors.is_empty()
      and report.last_reachable?.identity == modules.get(section - 2)
    survey.check(is_exact, "a break at section {section}, but {report}")

    survey.cable.set_condition(section, :sound)
    check_samples(edit survey, module_count)
  }

  Console.print("each of {module_count} breaks was named exactly")
  take_in_spares(edit survey)
  Console.print("each of {module_count} spares was accepted")
}
