// Discovering a chain and collecting its samples. The other subjects each have a file in tests/.
import crc
import ./helpers { FailingCable, Replay, Shape, five_modules, five_widths }
import ./tests/fixtures { Survey, identities }

test "discovery finds the order, whatever the serial numbers are" (modules: [Identity; 5]) {
  var cable = Cable.new(modules)
  bus = Bus.discover(edit cable)
  expect bus.modules() == modules
  expect bus.frame_size() == 35 + modules.sum(identity => 5 + 3 * identity.channels)
}

test "discovery stops at a break, and refuses a silent section unless it's told to stop short" {
  var cable = five_modules()
  cable.set_condition(5, :broken)
  expect Bus.discover(edit cable).modules().size == 4
  cable.set_condition(3, :silent)
  expect Bus.discover(edit cable) fails :silent(3)
  expect Bus.discover(edit cable, up_to: 2).modules().size == 2
  cable.set_condition(1, :broken)
  expect Bus.discover(edit cable) fails :no_modules
}

test "a break during discovery can pass for the tail, until it's mended" {
  var cable = Cable.new(identities([8; 5]))

  // The probes for modules 3 and 4 each cross it twice, with 35 bytes.
  cable.set_condition(3, :breaking(140))
  var bus = Bus.discover(edit cable)
  expect bus.modules() == identities([8; 2])
  expect "{bus.inspect(edit cable)}" == "the last reachable module is 2 (serial 102)"
  cable.set_condition(3, :sound)
  expect bus.inspect(edit cable).fault == :changed(3)
  expect Bus.discover(edit cable).modules() == identities([8; 5])
}

test "discovery fails if a module is lost before it has its window" {
  condition = each(Condition.broken, :silent)
  var link = FailingCable { cable: five_modules(), fails_after: 6, section: 4, condition }
  expect Bus.discover(edit link) fails :not_assigned(4)
}

test "a discovery that fails halfway leaves the old bus with gaps, and no wrong samples" {
  var survey = Survey.new(five_widths)
  survey.cable.replace(1, Identity { serial: 9, channels: 16 })
  var link = FailingCable { cable: survey.cable, fails_after: 6, section: 4, condition: :broken }
  expect Bus.discover(edit link) fails :not_assigned(4)
  survey.cable = link.cable
  survey.cable.set_condition(4, :sound)
  expect survey.listen(1).absent() == [1, 2, 3]
  expect survey.recover().fault == :changed(1)
  expect survey.listen(2).absent() == [1]
}

test "an assignment isn't acknowledged by a stranger, or by its module from the wrong place" {
  var cable = five_modules(), bus = Bus.discover(edit cable)
  if each(false, true) {
    cable.replace(3, Identity { serial: 9, channels: 3 })
  } else {
    cable.replace(2, bus.modules()[2])
    cable.set_condition(3, :broken)
  }

  expect not bus.assign(edit cable, 3) and not bus.restore(edit cable, 3)
}

// Answers as a chain of this many modules would, without taking the time to simulate each hop.
data LongChain { size: u16 }

LongChain is Link {
  fn has_carrier(self) -> Bool { true }

  fn exchange(edit self, request: [u8], edit reply: List<u8>) {
    reached = min(frame.reach(request), @size)
    reply.put_le16(reached)
    reply.extend(request[2..17])
    reply.put_le32(reached)
    reply.extend([16, 0, 0, 0, 0, 0, 0, 0, 0, 0])
    reply.put_le32(crc.crc32c(0, reply))
  }
}

test "the longest chain is discovered, and a longer one is refused" {
  var longest = LongChain { size: 65_534 }, too_long = LongChain { size: 65_535 }
  expect Bus.discover(edit longest).modules().size == 65_534
  expect Bus.discover(edit too_long) fails :too_many_modules
}

test "the last module of the longest chain is accepted" {
  var link = LongChain { size: 65_534 }, bus = Bus.discover(edit link)
  bus.layout.edit_value(layout => layout.replace(65_534, Identity { serial: 0, channels: 16 }))
  bus.accept(edit link, 65_534)
  expect bus.modules()[65_533].serial == 65_534
}

test "every module's samples come back" (shape: Shape, tick: u64) {
  var survey = Survey.new(shape, burst: each(1, 1000))
  reading = survey.listen(tick)
  expect reading.absent().is_empty() and reading.reached == shape.size and reading.loss is none
  expect reading.get(1, shape[0]) is none and reading.get(shape.size + 1, 0) is none
}

test "modules beyond a break are absent, and come back when it's mended" {
  var survey = Survey.new(five_widths)
  _ = survey.listen(1)
  survey.cable.set_condition(4, :broken)
  reading = survey.listen(2)
  expect reading.absent() == [4, 5] and reading.reached == 3
  survey.cable.set_condition(4, :sound)
  expect survey.listen(3).absent().is_empty()
}

test "a module that comes back doesn't offer what it latched while it was cut off" {
  var survey = Survey.new(five_widths)
  survey.cable.set_condition(4, :broken)
  _ = survey.listen(1)
  survey.cable.set_condition(4, :sound)
  expect survey.listen(2, stalled: 5).absent() == [5]
}

test "a sample of zero isn't an absent one" {
  var cable = Cable.new(identities([1, 1])), bus = Bus.discover(edit cable)
  cable.latch(0, (position, _) => if position == 1 { Sample(0) } else { none })
  expect bus.collect(edit cable, 0).samples() == [0, none]
}

test "the extreme serials, samples and tick come back, and only once" {
  var survey = Survey.of([
    Identity { serial: 0, channels: 1 },
    Identity { serial: 4_294_967_295, channels: 16 },
    Identity { serial: 0, channels: 1 },
  ])
  expect survey.bus.frame_size() == 104

  tick: u64 = 18_446_744_073_709_551_615
  survey.cable.latch(tick, (position, _) => Sample([-8_388_608, 8_388_607, -1][position - 1]))
  samples = survey.bus.collect(edit survey.cable, tick).samples()
  expect samples.size == 18 and samples[0] == -8_388_608 and samples[17] == -1
  expect samples[1..17].all(sample => sample == 8_388_607)

  again = survey.collect(tick)
  expect again.reached == 3 and again.loss is none and again.absent() == [1, 2, 3]
}

test "a frame that brings no window home has no samples" {
  var survey = Survey.new(five_widths)
  _ = survey.listen(1)
  (condition, loss) =
    each((Condition.silent, Loss.no_reply), (Condition.breaking(140), Loss.damaged))
  survey.cable.set_condition(3, condition)
  reading = survey.listen(2)
  expect reading.absent() == [1, 2, 3, 4, 5] and reading.loss == loss and reading.reached == 0
}

test "a late reply isn't taken for the next tick's" {
  var survey = Survey.new(five_widths), late = Replay { bytes: [] }
  survey.latch(1)
  header = Header { reach: 5, layout: survey.bus.layout.id, command: :collect(1) }
  survey.cable.exchange(frame.blank(header, survey.bus.layout.body_size()), edit late.bytes)
  expect survey.bus.collect(edit late, 1).absent().is_empty()
  reading = survey.bus.collect(edit late, 2)
  expect reading.loss == :stray and reading.absent().size == 5
}

test "a module that has been replaced, or belongs to another layout, is absent" {
  var survey = Survey.new(five_widths)
  survey.cable.replace(4, Identity { serial: 9, channels: 16 })
  expect survey.listen(1).absent() == [4]
  _ = Bus.discover(edit survey.cable, up_to: 2)
  expect survey.listen(2).absent() == [1, 2, 4]
}

test "a stranger that has been given a module's window isn't taken for that module" {
  var survey = Survey.new(five_widths)
  stranger = Identity { serial: 9, channels: 3 }
  survey.cable.replace(3, stranger)
  offer = Header {
    reach: 3,
    layout: survey.bus.layout.id,
    command: :restore(stranger, survey.bus.layout.start(3)),
  }

  expect survey.bus.controller.ask(edit survey.cable, offer)?.status.identity == stranger
  expect survey.listen(1).absent() == [3]
}

test "a noisy cable damages frames, and never gives a wrong sample" (seed: u64, burst: Burst) {
  var survey = Survey.new(five_widths, seed, burst)
  for section in [2, 5] { survey.cable.set_condition(section, :noisy(4000)) }
  var lost = 0
  for tick in 0..40 {
    reading = survey.listen(u64(tick))
    expect reading.absent().is_empty() or reading.loss == :damaged
    if reading.loss is not none { lost += 1 }
  }

  expect 0 < lost < 40
}

test "turning frames around ahead of noise saves the nearer modules" {
  var survey = Survey.new(five_widths)
  survey.cable.set_condition(3, :noisy(300))
  expect survey.listen(1).loss == :damaged
  survey.bus.turn_at(2)
  expect survey.listen(2).absent() == [3, 4, 5]
}

test "a vessel that starts again from tick 0 isn't given samples from before" {
  var survey = Survey.new(five_widths)
  survey.cable.latch(0, (_, _) => Sample(-1))
  survey.bus = Bus.discover(edit survey.cable)
  expect survey.listen(0, stalled: 3).absent() == [3]
}

test "a failed discovery says why" {
  failures = [DiscoveryFailed.no_modules, :silent(3), :not_assigned(4), :too_many_modules]
  expect failures.map(failure => "{failure}") == [
    "no module is connected",
    "section 3 is silent",
    "module 4 didn't take its window",
    "the chain has more than 65534 modules",
  ]
}
