// The vessel's end of a cable: a driver for real hardware, or the simulated Cable.
pub trait Link {
  // Whether the first module can be sensed.
  has_carrier(self) -> Bool

  // Sends a frame, and appends what comes back to `reply`, whether or not it's damaged. It appends
  // nothing if nothing comes back in time. Bytes that arrived before the call should be dropped.
  exchange(edit self, request: [u8], edit reply: List<u8>)
}
