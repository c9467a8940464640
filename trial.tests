import ./helpers { FailingCable, five_modules, five_widths }
import ./tests/fixtures { identities }
import ./section { Condition }

fn five_layout() -> Layout { Layout.new(identities(five_widths)) }

test "a trial counts its own probes, against the wires that damaged them" {
  var cable = five_modules(), controller = Controller.new(1)
  expect measure(edit controller, edit cable, five_layout(), 5)
    == List.filled(5, Stage { channels: none })
  section = each(1, 3, 5)
  cable.set_condition(section, :noisy(1200))
  stages = measure(edit controller, edit cable, five_layout(), 5) else panic("it was abandoned")
  for index, stage in stages {
    expect stage.is_shown_to_be_noisy() == (index + 1 == section)
  }

  // That noise damages 22% of probes in each direction.
  expect 0.74 < stages[section - 1].outbound < 0.82 and 0.74 < stages[section - 1].returning < 0.82
}

test "a trial is abandoned if the cable fails while it's going on" {
  (section, condition) = (each(1, 4), each(Condition.broken, :silent))
  var link = FailingCable { cable: five_modules(), fails_after: each(0, 500), section, condition }
  var controller = Controller.new(1)
  expect measure(edit controller, edit link, five_layout(), 5) is none
}
