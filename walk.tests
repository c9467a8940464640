import ./frame { Header }
import ./helpers { CountingCable, FailingCable, Replay, five_modules }
import ./section { Condition }

fn Walk.serials(self) -> List<Int> { @statuses.map(status => Int(status.identity.serial)) }

test "a walk finds the modules in order, as far as it's asked to go" {
  var controller = Controller.new(1), cable = five_modules()
  expect Walk.along(edit controller, edit cable, 0, 99).serials() == [101, 102, 103, 104, 105]
  expect Walk.along(edit controller, edit cable, 0, 2).serials() == [101, 102]
}

test "a walk ends just before a fault, even one that comes up as it goes" {
  section = each(1..=5)
  condition = each(Condition.broken, :silent, :breaking(3), :breaking(20), :breaking(50))
  var link = FailingCable { cable: five_modules(), fails_after: each(0..5), section, condition }
  var controller = Controller.new(each(1, 2))
  walk = Walk.along(edit controller, edit link, 0, 99)
  expect walk.serials() == [101, 102, 103, 104][..section - 1]
  expect walk.ends_in_silence == (condition is :silent)
}

test "no time is spent waiting on a lead-in that has no carrier" {
  var link = FailingCable { cable: five_modules(), fails_after: 2, section: 1, condition: :broken }
  var controller = Controller.new(64)
  expect Walk.along(edit controller, edit link, 0, 99)
    == Walk { statuses: [], ends_in_silence: false }
  expect link.frames == 3
}

test "a late answer to one walk's probe isn't believed by the next" {
  var cable = five_modules(), late = Replay { bytes: [] }, controller = Controller.new(2)
  cable.exchange(
    frame.blank(Header { reach: 1, layout: 0, command: :probe(1) }, 0),
    edit late.bytes,
  )
  expect Walk.along(edit controller, edit late, 0, 1).serials() == [101]
  expect Walk.along(edit controller, edit late, 0, 1)
    == Walk { statuses: [], ends_in_silence: true }
}

test "a survey only walks twice if its own probes met damage" {
  var link = CountingCable { cable: five_modules() }
  var controller = Controller.new(2)
  link.cable.set_condition(3, :glitch(:outbound, 200))
  _ = Walk.survey(edit controller, edit link, 0)
  expect link.frames == 7 + 6
  _ = Walk.survey(edit controller, edit link, 0)
  expect link.frames == 7 + 6 + 6
}
