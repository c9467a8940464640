// The firmware of one hydrophone module. It has a fixed size, and uses no heap and no ports.
//
// Frames travel outbound from the vessel, are turned around, and return through the same modules.
// Feed a module bytes as they arrive, one at a time or in bursts, and tell it when a frame ends.

must only panic explicitly

import crc
import ./frame {
  Channels, Header, Identity, Offset, Status, Verdict, body_start, header_size, status_size,
  verdict_of,
}
import ./relay { Relay, count_after, max_held }
import ./window { Label, Sample }

// Where an outbound frame goes: toward the tail, or back to the vessel. It's `undecided` until the
// frame's first byte leaves, and doesn't change after that.
pub type Route = undecided | onward | back

// How many bytes a call put in its output, and where to send them.
pub data Sent { size: Size, route: Route }

// A window is only good in the layout, and at the position, for which it was given.
internal data Assignment { layout: u32, position: u16, offset: Offset }

// The samples of one tick, ready to go in a window.
data Latched { tick: u64, bytes: [u8; window.max_samples_size] }

// What a module knows about the outbound frame that's passing.
type Passage {
  header: [u8; header_size] = [0; header_size],
  route: Route = :undecided,
  // This is a snapshot, so that a counter can't change when half of it has been sent.
  status: [u8; status_size] = [0; status_size],
  // The samples are copied here, so that the next tick's can't tear a window that's half written.
  samples: Latched? = none,
  seal: [u8; window.seal_size] = [0; window.seal_size],
  // An assignment only takes effect once the frame's checksum has been seen.
  offered: Assignment? = none,
  drops_samples: Bool = false,
  // The checksum of the bytes that have left, as they left, and for proofs, those bytes.
  checksum: u32 = 0,
  left: ProofOnly<List<u8>> = proof_only([]),
}

pub type Module {
  pub readonly identity: Identity,
  has_carrier: Bool = false,
  assignment: Assignment? = none,
  latched: Latched? = none,
  outbound: Relay = Relay.new(),
  returning: Relay = Relay.new(),
  passage: Passage = Passage {},
}
  // Samples only go in a frame whose header has passed, and asked for them.
  claim if @passage.samples is some(samples) {
    @outbound.received() >= 17 and @is_asked_for(samples.tick)
  }

  // They're sealed with the tick that they were latched for, and the module's own serial and place.
  claim if @passage.samples is some(samples) and @assignment is some(own) {
    frame.number_in(@passage.seal, 0, 5)
      == window.seal_of(own.label(@identity, samples.tick), samples.bytes[..3 * @identity.channels])
  }

  // The header is noted as it arrived, and a window is on offer just if it gives this module one.
  claim every i in 0..min(17, @arrived().size) { @passage.header[i] == @arrived()[i] }
  claim match @passage.offered {
    some(offered) => @arrived().size >= 17
      and is_offer(@passage.header, @identity)
      and offered.is_given_by(@passage.header)
      and @passage.drops_samples == (@passage.header[4] == 2)
    none => @arrived().size < 17 or not is_offer(@passage.header, @identity)
  }

  claim @passage.left.size == @outbound.sent
  claim @passage.checksum == crc.crc32c_of(0, @passage.left)
  claim (@route() is :undecided) == (@arrived().size <= 4)

  // The header leaves with one more hop, and a frame that's turned around says who did that.
  claim if not @left().is_empty() { is_headed(@left(), @passage.header, @passage.position()) }
  claim if @route() is :back and @arrived().size >= 17 and frame.is_understood(@passage.header) {
    frame.has_identity(@passage.status, 0, @identity)
      and every i in 17..min(31, @left().size) { @left()[i] == @passage.status[i - 17] }
  }

  // Only a whole frame can give it a window, and only `latch` can give it samples.
  claim every method except [end] { @assignment == old @assignment }
  claim every method except [latch] { @latched == old @latched or @latched is none }
  claim every method { @identity == old @identity }

// Returns a module that has just been powered up.
pub fn Module.new(identity: Identity) -> Module {
  claim result.identity == identity and result.window() is none and result.latched is none
  claim result.arrived().is_empty() and result.arrived_back().is_empty()

  Module { identity }
}

// Says whether the next module toward the tail can be sensed. If not, this one turns frames around.
pub fn Module.set_carrier(edit self, has_carrier: Bool) { @has_carrier = has_carrier }

// Gives the module one sample for each of its channels. They're sent at most once, and only in a
// frame that asks for this tick.
pub fn Module.latch(edit self, tick: u64, samples: [Sample]) {
  require samples.size == @identity.channels
  claim @latched is some(latched)
    and latched.tick == tick
    and latched.bytes == window.encode(samples)
  claim identical(self, Module { ..old self, latched: @latched })
  claim never allocates

  @latched = Latched { tick, bytes: window.encode(samples) }
}

// Takes the next bytes of an outbound frame, and puts the bytes to send in `output`.
pub fn Module.pass(edit self, input: [u8], edit output: [u8]) -> Sent {
  require output.size >= input.size
  spec arrived = (old self).outbound.held() + input
  spec first = old @outbound.sent

  // Each byte leaves in its turn, and unchanged unless it's in one of this module's fields.
  claim result.size <= input.size and @outbound.sent == first + result.size
  claim @outbound.held() == arrived[result.size..] and @outbound.held().size <= 4
  claim every i in 0..result.size {
    output[i] == arrived[i] or is_bookkeeping(first + i) or (old self).is_in_window(first + i)
  }

  claim @arrived() == (old self).arrived() + input
  claim @left() == (old self).left() + output[..result.size]
  claim @outbound.errors == old @outbound.errors and @returning == old @returning

  // It turns a frame around at the frame's reach, or if it can't sense the next module.
  claim result.route == @route() and @has_carrier == old @has_carrier
  claim if (old self).route() is :undecided and @arrived().size > 4 {
    (@route() is :onward)
      == (@has_carrier and frame.hops_in(@arrived()) + 1 < frame.reach_in(@arrived()))
  } else {
    @route() == (old self).route()
  }

  // The status that it gives has its own counters, as they were when the header arrived.
  claim if (old self).arrived().size < 17
      and frame.is_understood(@arrived())
      and @route() is :back {
    Status.decode(@passage.status) is some(status)
      and status.outbound_errors == @outbound.errors
      and status.return_errors == @returning.errors
  }

  // If it writes its window, that's with the samples that it had latched. `end` uses them up.
  claim @passage.samples == old @passage.samples or @passage.samples == old @latched
  claim @latched == old @latched
  claim if (old self).arrived().size < 17 <= @arrived().size
      and old @latched is some(latched)
      and @is_asked_for(latched.tick) {
    @passage.samples == latched
  }

  // Once the header has passed, its samples are settled, so a window can't be torn.
  claim if (old self).arrived().size >= 17 { @passage.samples == old @passage.samples }

  claim every i in 0..result.size {
    if @assignment is some(own) and @is_in_window(first + i) {
      output[i]
        == if @passage.samples is some(samples) {
          (samples.bytes[..3 * @identity.channels] + @passage.seal)[first + i - 31 - own.offset]
        } else {
          arrived[i]
        }
    }
  }

  claim never allocates

  start = @outbound.sent
  received = @outbound.received()
  size = @outbound.shift(input, edit output)
  if received < header_size
      and @passage.read_header(received, input, @has_carrier) is some(header) {
    status = Status {
      identity: @identity,
      has_window: @assignment is some(own)
        and own.layout == header.layout
        and own.position == @passage.position(),
      outbound_errors: @outbound.errors,
      return_errors: @returning.errors,
    }

    @passage.obey(header, status, @latched)
  }

  @passage.write_fields(@assignment, @identity.channels, start, edit output[..size])
  @passage.checksum = crc.crc32c(@passage.checksum, output[..size])
  @passage.left = proof_only(@passage.left + output[..size])
  Sent { size, route: @passage.route }
}

// Ends the outbound frame, and puts its last bytes in `output`, which needs room for four.
pub fn Module.end(edit self, edit output: [u8]) -> Sent {
  require output.size >= max_held
  spec arrived = (old self).arrived()
  claim result.size <= 4 and @outbound.held().is_empty()
  claim is_relayed(arrived, (old self).left() + output[..result.size])
  claim @outbound.errors == count_after(old @outbound.errors, arrived)
  claim @returning == old @returning and result.route == (old self).route()

  // The next frame starts from its first byte, and inherits no samples.
  claim @arrived().is_empty() and @left().is_empty()
  claim @passage.samples is none

  // It takes the window that an undamaged frame gives it, and no other frame can move its window.
  spec takes_window = verdict_of(arrived) is :intact and is_offer(arrived, old @identity)
  claim if takes_window {
    @window() is some(own) and own.is_given_by(arrived)
  } else {
    @window() == (old self).window()
  }

  // Samples go when they've been put in a frame that has windows, or when a window is assigned.
  spec is_sent = arrived.size > 35 and old @passage.samples == old @latched
  claim if is_sent or (takes_window and arrived[4] == 2) {
    @latched is none
  } else {
    @latched == old @latched
  }

  claim never allocates

  // One flipped bit can make a probe ask for samples, but a probe has no room for them.
  if @outbound.sent > body_start and @latched == @passage.samples { @latched = none }
  if @passage.offered is some(offered) and @outbound.verdict() is :intact {
    @assignment = offered

    // The vessel may have restarted, and be about to use the same ticks again.
    if @passage.drops_samples { @latched = none }
  }

  sent = Sent { size: @outbound.close(@passage.checksum, edit output), route: @passage.route }
  proof if sent.size > 0 { frame.verdict_of_parts(@passage.left, output[..4]) }
  @passage = Passage {}
  sent
}

// Takes the next bytes of a returning frame, puts the bytes to send to the vessel in `output`, and
// returns how many. A frame that this module turned around itself doesn't come through here.
pub fn Module.pass_back(edit self, input: [u8], edit output: [u8]) -> Size {
  require output.size >= input.size
  claim result <= input.size and @returning.held().size <= 4
  claim output[..result] + @returning.held() == (old self).returning.held() + input
  claim @arrived_back() == (old self).arrived_back() + input
  claim @left_back() == (old self).left_back() + output[..result]
  claim @returning.errors == old @returning.errors
  claim identical(self, Module { ..old self, returning: @returning })
  claim never allocates

  @returning.shift(input, edit output)
}

// Ends the returning frame, puts its last bytes in `output`, and returns how many.
pub fn Module.end_back(edit self, edit output: [u8]) -> Size {
  require output.size >= max_held
  spec arrived = (old self).arrived_back()
  claim result <= 4 and @returning.held().is_empty() and @arrived_back().is_empty()
  claim is_relayed(arrived, (old self).left_back() + output[..result])
  claim if verdict_of(arrived) is :intact { (old self).left_back() + output[..result] == arrived }
  claim @returning.errors == count_after(old @returning.errors, arrived)
  claim identical(self, Module { ..old self, returning: @returning })
  claim never allocates

  size = @returning.close(@returning.checksum, edit output)
  proof if size > 0 { frame.verdict_of_parts(old @returning.passed, output[..4]) }
  size
}

// Notes the part of the header that `input` has, and chooses the route as soon as that can be done.
// Returns the header if it's now whole, and makes sense.
fn Passage.read_header(edit self, received: Size, input: [u8], has_carrier: Bool) -> Header? {
  require received < header_size

  end = min(received + input.size, header_size)
  @header[received..end].copy_from(input[..end - received])
  if received <= max_held < end {
    goes_on = has_carrier and @position() < frame.reach(@header)
    @route = if goes_on { :onward } else { :back }
  }

  if end == header_size { Header.decode(@header) } else { none }
}

fn Passage.obey(edit self, header: Header, status: Status, latched: Latched?) {
  if @route is :back { @status = status.encode() }

  position = @position()
  match header.command {
    :probe(_) => {}
    :assign(identity, offset) | :restore(identity, offset) => if position == header.reach
        and identity == status.identity {
      @offered = Assignment { layout: header.layout, position: header.reach, offset }
      @drops_samples = header.command is :assign(_, _)
    }
    :collect(tick) => if status.has_window and latched is some(samples) and samples.tick == tick {
      label = Label {
        serial: status.identity.serial,
        layout: header.layout,
        position: u32(position),
        tick,
      }

      @seal = window.seal(label, samples.bytes[..window.samples_size(status.identity.channels)])
      @samples = samples
    }
  }
}

fn Passage.position(self) -> Int { Int(frame.hops(@header)) + 1 }

// Writes the module's fields into `chunk`, which begins `start` bytes into the frame.
fn Passage.write_fields(
  self,
  assignment: Assignment?,
  channels: Channels,
  start: Size,
  edit chunk: [u8],
) {
  // Only a damaged frame has a count of hops that can wrap.
  overlay(edit chunk, start, u16.wrap(@position()).le_bytes(), 0)
  if @route is :back { overlay(edit chunk, start, @status, header_size) }
  if @samples is some(samples) and assignment is some(own) {
    size = window.samples_size(channels)
    overlay(edit chunk, start, samples.bytes[..size], body_start + own.offset)
    overlay(edit chunk, start, @seal, body_start + own.offset + size)
  }
}

// Copies as much of a field as falls in a chunk, given where in the frame each of them starts.
inline fn overlay(edit chunk: [u8], chunk_start: Size, field: [u8], field_start: Size) {
  from = max(chunk_start, field_start)
  to = min(chunk_start + chunk.size, field_start + field.size)
  if from < to {
    chunk[from - chunk_start..to - chunk_start].copy_from(
      field[from - field_start..to - field_start]
    )
  }
}

// The claims use the format's numbers as they're written in its description, and not its constants.

// All that has come in and gone out so far, of the outbound frame and of the returning one.
internal spec fn Module.arrived(self) -> [u8] { @outbound.arrived() }
internal spec fn Module.left(self) -> [u8] { @passage.left }
internal spec fn Module.arrived_back(self) -> [u8] { @returning.arrived() }
internal spec fn Module.left_back(self) -> [u8] { @returning.passed }

internal spec fn Module.route(self) -> Route { @passage.route }

// Whether as much of a frame as there is has this header, but with this count of hops.
internal spec fn is_headed(bytes: [u8], header: [u8], hops: Int) -> Bool {
  header.size >= min(17, bytes.size) and every i in 0..min(17, bytes.size) {
    bytes[i] == match i {
      0 => hops % 256
      1 => hops / 256 % 256
      else => header[i]
    }
  }
}

// A whole frame leaves as long as it came, and is intact only if it came intact. Any other leaves
// flagged, so that nobody counts it again. A scrap that's no longer than a checksum is dropped.
internal spec fn is_relayed(arrived: [u8], left: [u8]) -> Bool {
  if arrived.size <= 4 { return left.is_empty() }
  left.size == arrived.size
    and verdict_of(left) == if verdict_of(arrived) is :intact { Verdict.intact } else { :flagged }
}

// Whether a byte of a frame is in the hops or the status. `end` writes the checksum.
spec fn is_bookkeeping(at: Int) -> Bool { at < 2 or 17 <= at < 31 }

internal spec fn Module.window(self) -> Assignment? { @assignment }

internal spec fn Module.keeps_samples_of(self, before: Module) -> Bool {
  @latched == before.latched
}

// Whether a frame gives this module a window, at the position where the module gets it.
internal spec fn is_offer(bytes: [u8], identity: Identity) -> Bool {
  bytes.size >= 17
    and bytes[4] is 2 | 4
    and frame.hops_in(bytes) + 1 == frame.reach_in(bytes)
    and frame.has_identity(bytes, 9, identity)
}

internal spec fn Assignment.is_given_by(self, bytes: [u8]) -> Bool {
  bytes.size >= 17
    and @position == frame.reach_in(bytes)
    and @layout == frame.number_in(bytes, 5, 4)
    and @offset == frame.number_in(bytes, 14, 3)
}

spec fn Assignment.label(self, identity: Identity, tick: u64) -> Label {
  Label { serial: identity.serial, layout: @layout, position: @position, tick }
}

internal spec fn Module.is_in_window(self, at: Int) -> Bool {
  @assignment is some(own) and 31 + own.offset <= at < 31 + own.offset + 5 + 3 * @identity.channels
}

// Whether the passing frame collects this tick, in the layout and at the position of the module's
// window.
spec fn Module.is_asked_for(self, tick: u64) -> Bool {
  header = @passage.header
  @assignment is some(own)
    and header[4] == 3
    and header.load_le64(9) == tick
    and header.load_le32(5) == own.layout
    and header.load_le16(0) + 1 == own.position
}
