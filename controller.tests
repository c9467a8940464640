import crc
import ./helpers { Replay, five_modules }

const header = Header { reach: 2, layout: 1, command: :probe(5) }

fn real_reply() -> List<u8> {
  var cable = five_modules(), reply = List<u8>()
  cable.exchange(frame.blank(header, 0), edit reply)
  reply
}

fn Controller.loss_on(edit self, bytes: [u8]) -> Loss? {
  var link = Replay { bytes }
  if @send(edit link, header, 0) is :lost(loss, _) { loss } else { none }
}

test "only a reply that was damaged on the lead-in is counted by the controller" {
  var controller = Controller.new(1), reply = real_reply()
  expect controller.loss_on(reply) is none and controller.loss_on([]) == :no_reply
  expect controller.loss_on(reply[..30]) == :damaged and controller.return_errors == 1
  reply.store_le32(31, reply.load_le32(31) ^ frame.flag_bits)
  expect controller.loss_on(reply) == :damaged and controller.return_errors == 1
}

test "a good checksum isn't enough to make a reply believed" {
  var controller = Controller.new(1), reply = real_reply()
  reply.truncate(31)
  match each(0..8) {
    0 => reply[0] = 0  // It passed no module, as if the line were shorted.
    1 => reply[0] = 3  // It went too far.
    2 => reply[2] = 3
    3 => reply[5] = 2
    4 => reply[16] = 1
    5 => reply[21] = 0  // Its status has no channels.
    6 => reply.push(0)
    else => reply.truncate(3)
  }

  reply.put_le32(crc.crc32c(0, reply))
  expect controller.loss_on(reply) == :stray
}

test "a frame is repeated until it's been sent enough, it's told to stop or the carrier goes" {
  var controller = Controller.new(1), cable = five_modules()
  expect controller.repeat(edit cable, header, 7, _ => :again).sent == 7
  expect controller.repeat(edit cable, header, 7, _ => :stop).sent == 1

  // The lead-in breaks during the third frame.
  cable.set_condition(1, :breaking(2 * 70 + 10))
  expect controller.repeat(edit cable, header, 7, _ => :again).sent == 3
  expect controller.repeat(edit cable, header, 7, _ => :again).sent == 0
}
