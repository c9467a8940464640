import crc
import ./frame { Channels, Header, Status }
import ./helpers { Shape }
import ./tests/fixtures { identities }

type SmallBurst = Int where 1 <= it <= 70

fn Cable.send(edit self, header: Header, body_size: Size = 0) -> List<u8> {
  var reply = List<u8>()
  @exchange(frame.blank(header, body_size), edit reply)
  reply
}

// Returns the serial number of the module that turns a probe around, if it comes back intact.
fn Cable.turner(edit self, reach: u16) -> u32? {
  reply = @send(Header { reach, layout: 1, command: :probe(0) })
  if frame.verdict(reply) is not :intact { return none }
  Status.decode(reply[17..31])?.identity.serial
}

test "a probe turns at its reach, at the tail or at a break" (burst: SmallBurst) {
  var cable = Cable.new(identities([1, 1, 1, 1]), burst)
  expect cable.turner(2) == 102 and cable.turner(9) == 104
  cable.set_condition(4, :broken)
  expect cable.turner(9) == 103
  cable.set_condition(3, :silent)
  expect cable.turner(9) is none and cable.turner(2) == 102
  cable.set_condition(1, :broken)
  expect cable.turner(1) is none and not cable.has_carrier()
}

test "a cable with no modules has no carrier" {
  var cable = Cable.new([])
  expect cable.turner(1) is none and not cable.has_carrier()
}

test "a break in the middle of a frame costs that frame alone" {
  var cable = Cable.new(identities([1, 1, 1, 1]), each(1, 100))
  cable.set_condition(3, :breaking(each(0..70)))
  expect cable.turner(4) is none
  expect cable.turner(4) == 102
  cable.set_condition(3, :sound)
  expect cable.turner(4) == 104
}

// The plain version builds the whole reply at once, from the description of the format.
fn plain_reply(
  request: [u8],
  shape: [Channels],
  reached: Size,
  hear: fn(Int, Int) -> Int,
) -> List<u8> {
  var reply = concat([[u8(reached), 0], request[2..17]])
  reply.put_le32(u32(100 + reached))
  reply.extend([u8(shape[reached - 1]), 1, 0, 0, 0, 0, 0, 0, 0, 0])
  for index in 0..reached {
    var sealed = concat([request[5..9], u32(index + 1).le_bytes(), request[9..17]])
    for channel in 0..shape[index] {
      sealed.extend(u32.wrap(hear(index + 1, channel)).le_bytes()[..3])
    }

    reply.extend(sealed[16..])
    reply.extend((u64(crc.crc32c(u32(101 + index), sealed)) << 1 | 0x2_0000_0001).le_bytes()[..5])
  }

  reply.grow_to(request.size - 4, 0)
  reply.put_le32(crc.crc32c(0, reply))
  reply
}

test "streaming gives the plain version's reply" (shape: Shape, burst: SmallBurst, cut: u8) {
  var cable = Cable.new(identities(shape), burst), body_size = 0
  for index, identity in identities(shape) {
    _ = cable.send(Header {
      reach: u16(index + 1),
      layout: 1,
      command: :assign(identity, body_size),
    })

    body_size += 5 + 3 * identity.channels
  }

  reached = 1 + cut % shape.size
  if reached < shape.size { cable.set_condition(reached + 1, :broken) }
  cable.latch(8, (position, channel) => Sample(position * 70_001 - channel * 300_007))
  header = Header { reach: u16(shape.size), layout: 1, command: :collect(8) }
  expected = plain_reply(frame.blank(header, body_size), shape, reached, (position, channel) => {
    position * 70_001 - channel * 300_007
  })

  expect cable.send(header, body_size) == expected
}
