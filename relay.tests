type Burst = Int where 1 <= it <= 12

fn relayed(edit relay: Relay, bytes: [u8], burst: Burst = 1) -> List<u8> {
  var sent = List<u8>(), output = [u8(0); 12], received = 0
  for chunk in bytes.chunks(burst) {
    count = relay.shift(chunk, edit output)
    sent.extend(output[..count])
    received += chunk.size
    expect received - sent.size == min(received, 4)
  }

  count = relay.close(relay.checksum, edit output)
  sent.extend(output[..count])
  sent
}

fn probe() -> List<u8> {
  frame.blank(frame.Header { reach: 1, layout: 0, command: :probe(7) }, 0)
}

test "a good frame comes out the same, four bytes late" (body: List<u8>, burst: Burst) {
  var bytes = concat(["x", body]), relay = Relay.new()
  bytes.put_le32(crc.crc32c(0, bytes))
  for _ in 0..2 { expect relayed(edit relay, bytes, burst) == bytes }
  expect relay.errors == 0
}

test "only the first relay to see damage counts it" {
  var bytes = probe(), first = Relay.new(), second = Relay.new()
  bytes[each(0..35)] ^= 0x10
  once = relayed(edit first, bytes)
  expect frame.verdict(once) == :flagged and once[..31] == bytes[..31]
  expect relayed(edit second, once) == once
  expect (first.errors, second.errors) == (1, 0)
}

test "a frame that's cut short is counted, and doesn't spoil the next" {
  var relay = Relay.new()
  size = each(1..35)
  sent = relayed(edit relay, probe()[..size])
  expect if size <= 4 { sent.is_empty() } else { frame.verdict(sent) == :flagged }
  expect relayed(edit relay, probe()) == probe()
  expect relay.errors == 1
}

test "an idle line isn't an error" {
  var relay = Relay.new()
  expect relayed(edit relay, []).is_empty() and relay.errors == 0
}
