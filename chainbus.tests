import crc
import ./helpers { FailingCable, Shape, identities }

fn five_modules() -> Cable { Cable.new(identities([1, 2, 3, 4, 5])) }

test "discovery finds the order, whatever the serial numbers are" (modules: [Identity; 5]) {
  var cable = Cable.new(modules)
  bus = Bus.discover(edit cable)
  expect bus.modules() == modules
  expect bus.frame_size() == 35 + modules.sum(identity => 1 + 3 * identity.channels)
}

test "discovery stops at a break, and refuses a silent section unless it's told to stop short" {
  var cable = five_modules()
  cable.set_condition(5, :broken)
  expect Bus.discover(edit cable).modules().size == 4
  cable.set_condition(3, :silent)
  expect Bus.discover(edit cable) fails :silent(3)
  expect Bus.discover(edit cable, up_to: 2).modules().size == 2
  cable.set_condition(1, :broken)
  expect Bus.discover(edit cable) fails :no_modules
}

test "discovery fails if a module is lost before it has its window" {
  condition = each(Condition.broken, :silent)
  var link = FailingCable { cable: five_modules(), frames_left: 6, section: 4, condition }
  expect Bus.discover(edit link) fails :not_assigned(4)
}

// Answers as a chain of this many modules would, without taking the time to simulate each hop.
data LongChain { size: u16 }

LongChain is Link {
  fn has_carrier(self) -> Bool { true }

  fn exchange(edit self, request: [u8], edit reply: List<u8>) {
    reached = min(frame.reach(request), @size)
    reply.put_le16(reached)
    reply.extend(request[2..17])
    reply.put_le32(reached)
    reply.extend([16, 0, 0, 0, 0, 0, 0, 0, 0, 0])
    reply.put_le32(crc.crc32c(0, reply))
  }
}

test "the longest chain is discovered, and a longer one is refused" {
  var longest = LongChain { size: 65_534 }, too_long = LongChain { size: 65_535 }
  expect Bus.discover(edit longest).modules().size == 65_534
  expect Bus.discover(edit too_long) fails :too_many_modules
}
