import ./frame { Header }

type Burst = Int where 1 <= it <= 64

data Passed { bytes: List<u8>, route: Route }

const identity = Identity { serial: 77, channels: 2 }

// Streams a whole frame through a module, which must never be more than four bytes behind.
fn Module.stream(edit self, bytes: [u8], burst: Burst = 1) -> Passed {
  var passed = List<u8>(), output = [u8(0); 64], received = 0
  for chunk in bytes.chunks(burst) {
    sent = @pass(chunk, edit output)
    passed.extend(output[..sent.size])
    received += chunk.size
    expect received - passed.size <= 4
  }

  last = @end(edit output)
  passed.extend(output[..last.size])
  Passed { bytes: passed, route: last.route }
}

// Returns a frame as it would be after `hops` modules.
fn after_hops(hops: u16, header: Header, body_size: Size = 0) -> List<u8> {
  var bytes = frame.blank(header, body_size)
  bytes.store_le16(0, hops)
  bytes.store_le32(bytes.size - 4, crc.crc32c(0, bytes[..bytes.size - 4]))
  bytes
}

fn probe(hops: u16, reach: u16) -> List<u8> {
  after_hops(hops, Header { reach, layout: 9, command: :probe(1) })
}

fn status_in(bytes: [u8]) -> Status? { Status.decode(bytes[17..31]) }

fn connected() -> Module {
  var module = Module.new(identity)
  module.set_carrier(true)
  module
}

test "a module in the middle only counts itself" (burst: Burst) {
  var module = connected()
  expect module.stream(probe(255, 300), burst) == Passed { bytes: probe(256, 300), route: :onward }
}

test "a frame is turned around at its reach, or where the carrier ends" (burst: Burst) {
  (has_carrier, reach) = each((true, u16(5)), (false, u16(300)))
  var module = Module.new(identity)
  module.set_carrier(has_carrier)
  passed = module.stream(probe(4, reach), burst)
  expect passed.route == :back and frame.verdict(passed.bytes) == :intact
  expect frame.hops(passed.bytes) == 5 and status_in(passed.bytes)?.identity == identity
}

test "a frame that has begun to leave keeps its route" {
  var module = connected(), output = [u8(0); 64]
  bytes = probe(0, 9)
  expect module.pass(bytes[..4], edit output) == Sent { size: 0, route: :undecided }
  expect module.pass(bytes[4..5], edit output) == Sent { size: 1, route: :onward }
  module.set_carrier(false)
  expect module.pass(bytes[5..], edit output).route == :onward
  expect module.end(edit output).route == :onward
  expect module.stream(bytes).route == :back
}

test "damage is flagged, and counted for each direction" {
  var module = connected(), damaged = probe(0, 9), output = [u8(0); 64]
  damaged[20] ^= 1
  for _ in 0..2 {
    expect frame.verdict(module.stream(damaged).bytes) == :flagged
  }

  size = module.pass_back(damaged, edit output)
  expect module.end_back(edit output[size..]) == 4
  expect frame.verdict(output[..size + 4]) == :flagged

  status = status_in(module.stream(probe(0, 1)).bytes)
  expect status == Status { identity, has_window: false, outbound_errors: 2, return_errors: 1 }
}
