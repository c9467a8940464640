import ./cable { Cable }
import ./frame { Channels, Identity, Position }
import ./link { Link }
import ./section { Condition }

// The channels of each module in a short cable.
pub type Shape = List<Channels> where 1 <= it.size <= 6

// The module at position n has the serial number 100 + n.
pub fn identities(shape: [Channels]) -> List<Identity> {
  List.filled_by(shape.size, index => Identity { serial: u32(101 + index), channels: shape[index] })
}

// A cable in which a section fails just before a given frame is sent, counting from 0.
pub data FailingCable { cable: Cable, frames_left: Int, section: Position, condition: Condition }

pub FailingCable is Link {
  fn has_carrier(self) -> Bool { @cable.has_carrier() }

  fn exchange(edit self, request: [u8], edit reply: List<u8>) {
    if @frames_left == 0 { @cable.set_condition(@section, @condition) }
    @frames_left -= 1
    @cable.exchange(request, edit reply)
  }
}

// A link that answers each frame with the same bytes.
pub data Replay { bytes: List<u8> }

pub Replay is Link {
  fn has_carrier(self) -> Bool { true }
  fn exchange(edit self, _request: [u8], edit reply: List<u8>) { reply.extend(@bytes) }
}
