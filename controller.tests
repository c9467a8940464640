import crc
import ./cable { Cable }
import ./helpers { FailingCable, Replay, identities }
import ./section { Condition }

const header = Header { reach: 2, layout: 1, command: :probe(5) }

fn five_modules() -> Cable { Cable.new(identities([1, 2, 3, 4, 5])) }

fn real_reply() -> List<u8> {
  var cable = five_modules(), reply = List<u8>()
  cable.exchange(frame.blank(header, 0), edit reply)
  reply
}

fn Controller.loss_on(edit self, bytes: [u8]) -> Loss? {
  var link = Replay { bytes }
  if @send(edit link, header, 0) is :lost(loss, _) { loss } else { none }
}

fn Walk.serials(self) -> List<Int> { @statuses.map(status => Int(status.identity.serial)) }

test "only a reply that was damaged on the lead-in is counted by the controller" {
  var controller = Controller.new(1), reply = real_reply()
  expect controller.loss_on(reply) is none and controller.loss_on([]) == :no_reply
  expect controller.loss_on(reply[..30]) == :damaged and controller.return_errors == 1
  reply.store_le32(31, reply.load_le32(31) ^ frame.flag_bits)
  expect controller.loss_on(reply) == :damaged and controller.return_errors == 1
}

test "a good checksum isn't enough to make a reply believed" {
  var controller = Controller.new(1), reply = real_reply()
  reply.truncate(31)
  match each(0..8) {
    0 => reply[0] = 0  // It passed no module, as if the line were shorted.
    1 => reply[0] = 3  // It went too far.
    2 => reply[2] = 3
    3 => reply[5] = 2
    4 => reply[16] = 1
    5 => reply[21] = 0  // Its status has no channels.
    6 => reply.push(0)
    else => reply.truncate(3)
  }

  reply.put_le32(crc.crc32c(0, reply))
  expect controller.loss_on(reply) == :stray
}

test "a walk finds the modules in order, as far as it's asked to go" {
  var controller = Controller.new(1), cable = five_modules()
  expect controller.walk(edit cable, 0, 99).serials() == [101, 102, 103, 104, 105]
  expect controller.walk(edit cable, 0, 2).serials() == [101, 102]
}

test "a walk ends just before a fault, even one that comes up as it goes" {
  section = each(1..=5)
  condition = each(Condition.broken, :silent, :breaking(3), :breaking(20), :breaking(50))
  var link = FailingCable { cable: five_modules(), frames_left: each(0..5), section, condition }
  var controller = Controller.new(each(1, 2))
  walk = controller.walk(edit link, 0, 99)
  expect walk.serials() == [101, 102, 103, 104][..section - 1]
  expect walk.ends_in_silence == (condition is :silent)
}

test "no time is spent waiting on a lead-in that has no carrier" {
  var link = FailingCable { cable: five_modules(), frames_left: 2, section: 1, condition: :broken }
  var controller = Controller.new(64)
  expect controller.walk(edit link, 0, 99) == Walk { statuses: [], ends_in_silence: false }
  expect link.frames_left == -1
}

test "a late answer to one walk's probe isn't believed by the next" {
  var cable = five_modules(), late = Replay { bytes: [] }, controller = Controller.new(2)
  cable.exchange(
    frame.blank(Header { reach: 1, layout: 0, command: :probe(1) }, 0),
    edit late.bytes,
  )
  expect controller.walk(edit late, 0, 1).serials() == [101]
  expect controller.walk(edit late, 0, 1) == Walk { statuses: [], ends_in_silence: true }
}

test "a survey only walks twice if its own probes met damage" {
  // This link counts frames down from -1, so its section never fails.
  var link = FailingCable { cable: five_modules(), frames_left: -1, section: 1, condition: :sound }
  var controller = Controller.new(2)
  link.cable.set_condition(3, :glitch(:outbound, 200))
  _ = controller.survey(edit link, 0)
  expect link.frames_left == -1 - (7 + 6)
  _ = controller.survey(edit link, 0)
  expect link.frames_left == -1 - (7 + 6) - 6
}

test "a frame is repeated until it's been sent enough, it's told to stop or the carrier goes" {
  var controller = Controller.new(1), cable = five_modules()
  expect controller.repeat(edit cable, header, 7, _ => :again) == 7
  expect controller.repeat(edit cable, header, 7, _ => :stop) == 1

  // The lead-in breaks during the third frame.
  cable.set_condition(1, :breaking(2 * 70 + 10))
  expect controller.repeat(edit cable, header, 7, _ => :again) == 3
  expect controller.repeat(edit cable, header, 7, _ => :again) == 0
}
