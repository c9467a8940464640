// Taking in a spare, mostly on a cable of five modules of 8 channels.
import chainbus { Bus, Cable, Condition, Direction, Identity, NotAccepted, Station }
import /helpers { CountingCable, errors_on }
import ./fixtures { Survey, identities, signal }

const originals: List<Int> = [101, 102, 103, 104, 105]

// Collects a tick that's already latched, and returns the modules that are absent. No spare changes
// the size of a frame or of a reading.
fn Survey.absent_from(edit self, tick: u64) -> List<Int> {
  reading = @collect(tick)
  expect @bus.frame_size() == 180 and reading.samples().size == 40
  reading.absent().map(position => Int(position))
}

fn Survey.absent_at(edit self, tick: u64) -> List<Int> {
  @latch(tick)
  @absent_from(tick)
}

test "a spare is absent until it's accepted, and is then treated as if it had been discovered" {
  var survey = Survey.new([8; 5])
  survey.plug(3, 900)
  expect survey.recover().fault == :changed(3) and survey.serials() == originals
  expect survey.absent_at(1) == [3]
  survey.accept(3)
  expect survey.serials() == [101, 102, 900, 104, 105]
  expect survey.absent_at(2) == [] and survey.inspect().fault is none

  survey.plug(3, 900)
  report = survey.inspect()
  expect report.without_window == [3] and report.fault is none
  _ = survey.recover()
  expect survey.absent_at(3) == []

  survey.plug(3, 103)
  expect survey.inspect().fault == :changed(3) and survey.absent_at(4) == [3]
  expect survey.recover().fault == :changed(3) and survey.absent_at(5) == [3]
}

test "what was latched before a spare was accepted is delivered, the spare's too" {
  var survey = Survey.new([8; 5])
  survey.plug(3, 900)
  survey.latch(7)
  survey.accept(3)
  expect survey.absent_from(7) == []
}

test "the modules behind a break keep their windows, and the break is still named" {
  var survey = Survey.new([8; 5])
  survey.cable.set_condition(5, :broken)
  survey.plug(2, 900)
  survey.accept(2)
  expect "{survey.inspect()}" == "the last reachable module is 4 (serial 104); section 5 is broken"
  expect survey.absent_at(1) == [5]
  survey.cable.set_condition(5, :sound)
  expect survey.absent_at(2) == []
}

test "a spare that can't be reached isn't accepted until it can be" {
  var survey = Survey.new([8; 5])
  section = each(1, 3, 4)
  survey.cable.set_condition(section, each(Condition.broken, :silent, :noisy(20)))
  survey.plug(4, 900)
  survey.latch(1)
  expect survey.accept(4) fails :unreachable(4)
  expect survey.serials() == originals
  survey.cable.set_condition(section, :sound)
  expect survey.inspect().fault == :changed(4)
  survey.accept(4)
  expect survey.serials() == [101, 102, 103, 900, 105] and survey.absent_from(1) == []
}

test "errors from before a spare was accepted are in the next report" {
  var survey = Survey.new([8; 5])
  survey.cable.set_condition(2, :glitch(:returning, 200))
  _ = survey.absent_at(1)
  survey.plug(4, 900)
  survey.accept(4)
  expect survey.inspect().errors == [errors_on(2, 0, 1)]
}

test "replacing a module loses the errors that it had counted, and no others" {
  var survey = Survey.new([8; 5])
  direction = each(Direction.all)
  survey.cable.set_condition(3, :glitch(direction, 200))
  expect survey.listen(1).loss == :damaged
  survey.plug(3, 900)
  survey.accept(3)
  expect survey.inspect().errors == if direction is :outbound { [] } else { [errors_on(3, 0, 1)] }
}

test "frames are turned ahead of a silence that's hidden by a spare's change" {
  var survey = Survey.new([8; 5])
  survey.cable.set_condition(4, :silent)
  survey.plug(2, 900)
  expect survey.recover().fault == :changed(2) and survey.bus.reach == 3
  expect survey.count_samples(10) == 10 * 16
  survey.accept(2)
  expect survey.inspect().fault == :silent(4) and survey.count_samples(10) == 10 * 24
}

test "a spare can't be accepted behind noise that's called silence, though frames go past it" {
  var survey = Survey.new([8; 40])
  survey.cable.set_condition(3, :noisy(250))
  survey.plug(10, 900)
  survey.plug(11, 111)
  expect survey.recover().fault == :silent(3) and survey.bus.reach == 40
  expect survey.accept(10) fails :unreachable(10)

  survey.cable.set_condition(3, :sound)
  expect survey.count_samples(10) == 10 * 304
  survey.accept(10)
  _ = survey.recover()
  expect survey.count_samples(10) == 10 * 320
}

test "accepting one spare doesn't accept another" {
  var survey = Survey.new([8; 5])
  survey.plug(2, 900)
  survey.plug(4, 901)
  survey.accept(2)
  expect survey.inspect().fault == :changed(4) and survey.absent_at(1) == [4]
}

test "a spare behind the turning point is accepted, and the turning point stays" {
  var survey = Survey.new([8; 5])
  survey.bus.turn_at(2)
  survey.plug(4, 900)
  survey.accept(4)
  expect survey.bus.reach == 2 and survey.absent_at(1) == [3, 4, 5]
  _ = survey.recover()
  expect survey.absent_at(2) == []
}

test "accepting the listed module only gives it its window back, if it has lost it" {
  var survey = Survey.new([8; 5])
  has_restarted = each(false, true)
  if has_restarted { survey.plug(3, 103) }
  survey.latch(1)

  var link = CountingCable { cable: survey.cable }
  survey.bus.accept(edit link, 3)
  survey.cable = link.cable
  expect link.frames == if has_restarted { 2 } else { 1 }
  expect survey.serials() == originals and survey.absent_from(1) == []
}

test "a spare with more or fewer channels is refused" {
  var survey = Survey.new([8; 5])
  spare = Identity { serial: each(u32(900), 103), channels: each(1, 7, 9, 16) }
  survey.cable.replace(3, spare)
  survey.latch(1)
  expect survey.accept(3) fails :wrong_channels(Station { position: 3, identity: spare }, 8)
  expect survey.bus.modules() == identities([8; 5]) and survey.inspect().fault == :changed(3)
  expect survey.absent_from(1) == [3]
}

test "a refusal says why" {
  spare = Station { position: 3, identity: Identity { serial: 900, channels: 1 } }
  refusals = [
    NotAccepted.unreachable(4),
    :wrong_channels(spare, 8),
    :not_assigned(2),
    :not_listed(6),
  ]
  expect refusals.map(refusal => "{refusal}") == [
    "module 4 can't be reached",
    "module 3 (serial 900) has 1 channel, but its window is for 8",
    "module 2 didn't take its window",
    "module 6 isn't listed, so discover the chain again",
  ]
}

test "a spare whose replies are lost isn't listed, or taken for the module that is" {
  var survey = Survey.new([8; 5])
  survey.plug(3, 900)
  survey.latch(1)
  survey.cable.set_condition(each(1, 2, 3), :breaking(each(70..140)))
  expect survey.accept(3) fails :not_assigned(3)
  for section in 1..=3 { survey.cable.set_condition(section, :sound) }
  expect survey.serials() == originals and survey.absent_from(1) == [3]
  expect survey.recover().fault == :changed(3) and survey.absent_at(2) == [3]
  survey.accept(3)
  expect survey.absent_at(3) == []
}

test "a bus that didn't accept a spare doesn't take it for the module that it replaced" {
  var survey = Survey.new([8; 5]), other = Bus.discover(edit survey.cable)
  survey.plug(3, 900)
  other.accept(edit survey.cable, 3)
  expect survey.absent_at(1) == [3] and survey.inspect().fault == :changed(3)
}

test "a replaced module that's discovered again by another bus isn't taken for the spare" {
  var survey = Survey.new([8; 5])
  survey.plug(3, 900)
  survey.accept(3)
  survey.plug(3, 103)
  _ = Bus.discover(edit survey.cable)
  expect survey.absent_at(1) == [3] and survey.inspect().fault == :changed(3)
}

test "a reading from before a spare was accepted keeps its samples" {
  var survey = Survey.new([8; 5])
  survey.latch(1)
  reading = survey.bus.collect(edit survey.cable, 1)
  survey.plug(3, 900)
  survey.accept(3)
  expect reading.get(3, 0) == signal(1, 3, 0)
}

test "two modules that have been swapped are accepted one at a time" {
  var survey = Survey.new([8; 5])
  survey.plug(2, 104)
  survey.plug(4, 102)
  survey.accept(2)
  expect survey.serials() == [101, 104, 103, 104, 105] and survey.absent_at(1) == [4]
  survey.accept(4)
  expect survey.serials() == [101, 104, 103, 102, 105] and survey.absent_at(2) == []
}

test "no flipped bit stops a spare from being accepted, or uses up latched samples" {
  direction = each(Direction.all)
  for bit in 0..2 * 8 * 35 {
    var survey = Survey.new([8; 5])
    survey.plug(3, 900)

    // Discovery sent six probes, so one flipped bit can make the next ask for tick 7.
    survey.latch(7)
    survey.cable.set_condition(1, :glitch(direction, bit))
    survey.accept(3)
    expect survey.absent_from(7) == []
  }
}

test "recovery doesn't go through noise for spares that it wasn't told to accept" {
  var cable = Cable.new(identities([8; 20])), bus = Bus.discover(edit cable), other = copy bus
  for position in 6..=20 {
    cable.replace(position, Identity { serial: u32(900 + position), channels: 8 })
    other.accept(edit cable, position)
  }

  cable.set_condition(5, :noisy(600))
  expect other.recover(edit cable).given_up_for_noise is none
  expect bus.recover(edit cable).given_up_for_noise == 5
}

test "a position past the end of the list is refused, even if a report calls it changed" {
  var cable = Cable.new(identities([8; 5]))
  cable.set_condition(4, :broken)
  var bus = Bus.discover(edit cable)
  cable.set_condition(4, :sound)
  expect bus.inspect(edit cable).fault == :changed(4)

  cable.latch(7, (position, channel) => signal(7, position, channel))
  for position in [4, 6, 65_535, Int.max_value()] {
    expect bus.accept(edit cable, position) fails :not_listed(position)
  }

  expect bus.modules() == identities([8; 3]) and bus.reach == 3
  expect bus.collect(edit cable, 7).samples()
    == List.filled_by(24, index => some(signal(7, index / 8 + 1, index % 8)))
  expect Bus.discover(edit cable).modules() == identities([8; 5])
}
