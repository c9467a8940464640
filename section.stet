// A simulated length of cable between two neighbors, with a wire in each direction.

pub type Condition =
  | sound
  // Nothing gets through, and both ends sense that the carrier has gone.
  | broken
  // Nothing gets through, but the carrier is still there.
  | silent
  // It breaks once this many more bytes have crossed it, counting both directions.
  | breaking(Size)

pub type Section { condition: Condition = :sound }

pub fn Section.new() -> Section { Section {} }

pub fn Section.set_condition(edit self, condition: Condition) { @condition = condition }

pub fn Section.has_carrier(self) -> Bool { @condition is not :broken }

// Returns how many of the bytes get to the other end.
pub fn Section.carry(edit self, bytes: [u8]) -> Size {
  match @condition {
    :sound => bytes.size
    :broken | :silent => 0
    :breaking(left) => {
      @condition = if left > bytes.size { :breaking(left - bytes.size) } else { :broken }
      min(left, bytes.size)
    }
  }
}
