import ./frame { Header }

type Burst = Int where 1 <= it <= 64

data Passed { bytes: List<u8>, route: Route }

const identity = Identity { serial: 77, channels: 2 }

// Streams a whole frame through a module, which must never be more than four bytes behind.
fn Module.stream(edit self, bytes: [u8], burst: Burst = 1) -> Passed {
  var passed = List<u8>(), output = [u8(0); 64], received = 0
  for chunk in bytes.chunks(burst) {
    sent = @pass(chunk, edit output)
    passed.extend(output[..sent.size])
    received += chunk.size
    expect received - passed.size <= 4
  }

  last = @end(edit output)
  passed.extend(output[..last.size])
  Passed { bytes: passed, route: last.route }
}

// Returns a frame as it would be after `hops` modules.
fn after_hops(hops: u16, header: Header, body_size: Size = 0) -> List<u8> {
  var bytes = frame.blank(header, body_size)
  bytes.store_le16(0, hops)
  bytes.store_le32(bytes.size - 4, crc.crc32c(0, bytes[..bytes.size - 4]))
  bytes
}

fn probe(hops: u16, reach: u16) -> List<u8> {
  after_hops(hops, Header { reach, layout: 9, command: :probe(1) })
}

fn status_in(bytes: [u8]) -> Status? { Status.decode(bytes[17..31]) }

fn connected() -> Module {
  var module = Module.new(identity)
  module.set_carrier(true)
  module
}

test "a module in the middle only counts itself" (burst: Burst) {
  var module = connected()
  expect module.stream(probe(255, 300), burst) == Passed { bytes: probe(256, 300), route: :onward }
}

test "a frame is turned around at its reach, or where the carrier ends" (burst: Burst) {
  (has_carrier, reach) = each((true, u16(5)), (false, u16(300)))
  var module = Module.new(identity)
  module.set_carrier(has_carrier)
  passed = module.stream(probe(4, reach), burst)
  expect passed.route == :back and frame.verdict(passed.bytes) == :intact
  expect frame.hops(passed.bytes) == 5 and status_in(passed.bytes)?.identity == identity
}

test "a module that has just been powered up turns frames around" {
  var module = Module.new(identity)
  expect module.stream(probe(0, 9)).route == :back
}

test "a frame that has begun to leave keeps its route" {
  var module = connected(), output = [u8(0); 64]
  bytes = probe(0, 9)
  expect module.pass(bytes[..4], edit output) == Sent { size: 0, route: :undecided }
  expect module.pass(bytes[4..5], edit output) == Sent { size: 1, route: :onward }
  module.set_carrier(false)
  expect module.pass(bytes[5..], edit output).route == :onward
  expect module.end(edit output).route == :onward
  expect module.stream(bytes).route == :back
}

test "damage is flagged, and counted for each direction" {
  var module = connected(), damaged = probe(0, 9), output = [u8(0); 64]
  damaged[20] ^= 1
  for _ in 0..2 {
    expect frame.verdict(module.stream(damaged).bytes) == :flagged
  }

  size = module.pass_back(damaged, edit output)
  expect module.end_back(edit output[size..]) == 4
  expect frame.verdict(output[..size + 4]) == :flagged

  status = status_in(module.stream(probe(0, 1)).bytes)
  expect status == Status { identity, has_window: false, outbound_errors: 2, return_errors: 1 }
}

// Gives the third module a window at offset 10 in layout 9.
fn assignment(to: Identity = identity) -> List<u8> {
  after_hops(2, Header { reach: 3, layout: 9, command: :assign(to, 10) })
}

fn assigned() -> Module {
  var module = connected()
  _ = module.stream(assignment())
  module
}

fn collect(tick: u64, hops: u16 = 2, layout: u32 = 9) -> List<u8> {
  after_hops(hops, Header { reach: 8, layout, command: :collect(tick) }, 30)
}

fn is_untouched(passed: Passed) -> Bool { passed.bytes[31..61].all(byte => byte == 0) }

test "a module writes its samples in the window that it was given" (burst: Burst) {
  var module = assigned(), expected = collect(5, hops: 3)
  expected[41..47].copy_from([3, 2, 1, 0xff, 0xff, 0xff])
  seal = window.seal(Label { serial: 77, layout: 9, position: 3, tick: 5 }, expected[41..47])
  expected[47..52].copy_from(seal)
  module.latch(5, [0x01_0203, -1])
  passed = module.stream(collect(5), burst)
  expect passed.bytes[..61] == expected[..61] and frame.verdict(passed.bytes) == :intact
}

test "samples aren't sent for another tick, or twice" {
  var module = assigned()
  expect is_untouched(module.stream(collect(0)))
  module.latch(5, [1, 2])
  for tick in [u64(4), 6, 5 + (1 << 32)] { expect is_untouched(module.stream(collect(tick))) }
  expect not is_untouched(module.stream(collect(5)))
  expect is_untouched(module.stream(collect(5)))
}

test "samples that are latched as a frame passes aren't used up by it" {
  var module = assigned(), output = [u8(0); 80]
  module.latch(5, [1, 2])
  _ = module.pass(collect(5), edit output)
  module.latch(5, [3, 4])
  _ = module.end(edit output)
  expect module.stream(collect(5)).bytes[41] == 3
}

test "a window isn't used in another layout, or at another position" {
  var module = assigned()
  module.latch(5, [1, 2])
  expect is_untouched(module.stream(collect(5, layout: 8)))
  expect is_untouched(module.stream(collect(5, hops: 1)))
  expect status_in(module.stream(probe(2, 3)).bytes)?.has_window == true
  expect status_in(module.stream(probe(1, 2)).bytes)?.has_window == false
}

test "an assignment is ignored if it's damaged, or meant for another module" {
  var module = connected()
  for at in 0..35 {
    var damaged = assignment()
    damaged[at] ^= 4
    _ = module.stream(damaged)
  }

  _ = module.stream(assignment(Identity { serial: 78, channels: 2 }))
  _ = module.stream(assignment(Identity { serial: 77, channels: 1 }))
  _ = module.stream(after_hops(2, Header { reach: 4, layout: 9, command: :assign(identity, 10) }))
  expect module.assignment is none
}

test "a tick that comes while a window is being written doesn't tear it" {
  var module = assigned(), output = [u8(0); 80]
  bytes = collect(5)
  split = each(17..65)
  module.latch(5, [0x11_1111, 0x11_1111])
  size = module.pass(bytes[..split], edit output).size
  module.latch(6, [0x22_2222, 0x22_2222])
  _ = module.pass(bytes[split..], edit output[size..])
  _ = module.end(edit output[61..])
  expect output[41..47].all(byte => byte == 0x11)
  expect window.is_sealed(output[41..52], Label { serial: 77, layout: 9, position: 3, tick: 5 })
  expect module.stream(collect(6)).bytes[41..47].all(byte => byte == 0x22)
}

test "whatever it's sent, a module writes only its window and the bookkeeping" (
  noise: [u8; 80],
  keeps_header: Bool,
  size: u8,
  burst: Burst,
) {
  var module = assigned(), bytes = copy noise[..5 + size % 76]
  if keeps_header and bytes.size >= 17 { bytes[..17].copy_from(collect(5)[..17]) }
  module.latch(5, [-1, -1])
  passed = module.stream(bytes, burst).bytes
  expect passed.size == bytes.size
  for at in 0..bytes.size - 4 {
    if at is not 0..=1 | 17..=30 | 41..=51 { expect passed[at] == bytes[at] }
  }
}
