// What a damaged frame gives, on a cable of five modules of 8 channels.
import chainbus { Bus, Cable, Direction, Link, Reading, SectionErrors }
import /helpers { Replay }
import ./fixtures { Survey }

const header_size = 17
const window_size = 29
const everyone: List<Int> = [1, 2, 3, 4, 5]

fn window_start(position: Int) -> Int { 31 + (position - 1) * window_size }

// Returns the modules that a damaged frame delivered.
fn saved_in(reading: Reading) -> List<Int> {
  expect reading.loss == :damaged and reading.reached == 0
  everyone.filter(position => reading.has(position))
}

// Collects a tick from a damaged reply that's played back, and returns the modules that are
// delivered.
fn Survey.saved_from(edit self, take link: Replay, tick: u64) -> List<Int> {
  reading = @bus.collect(edit link, tick)
  @check_reading(reading, tick)
  saved_in(reading)
}

// Collects a tick in a frame that has one bit flipped, and returns the modules that are delivered.
fn Survey.flip(edit self, tick: u64, section: Int, direction: Direction, bit: Int) -> List<Int> {
  @cable.set_condition(section, :glitch(direction, bit))
  saved_in(@collect(tick))
}

test "a window that's damaged on its way home costs its own module alone" {
  var survey = Survey.new([8; 5])
  survey.latch(1)
  expect survey.flip(1, 2, :returning, 8 * window_start(3) + 100) == [1, 2, 4, 5]
  expect survey.inspect().errors == [SectionErrors { section: 2, outbound: 0, returning: 1 }]
}

test "damage on the way out only costs a window that has been written" {
  var survey = Survey.new([8; 5])
  (section, saved) = each((3, everyone), (4, everyone.filter(position => position != 3)))
  survey.latch(1)
  expect survey.flip(1, section, :outbound, 8 * window_start(3) + 100) == saved
}

test "a header that's damaged into asking for an old tick doesn't bring old samples" {
  var survey = Survey.new([8; 5])
  survey.latch(6)
  survey.latch(7, stalled: 4)
  expect survey.flip(7, 3, :outbound, 8 * 9) == [1, 2]
}

test "every flipped bit costs just what it should, and never fills in a stalled module" {
  var survey = Survey.new([8; 5], burst: each(7, 1000))
  stalled = each(0, 4)
  section = each(1..=5)
  direction = each(Direction.all)
  for bit in 0..8 * survey.bus.frame_size() {
    survey.latch(u64(bit), stalled)
    saved = survey.flip(u64(bit), section, direction, bit)
    for position in everyone {
      has_passed = direction is :returning or position < section
      is_hit = has_passed and window_start(position) <= bit / 8 < window_start(position + 1)
      if position == stalled or is_hit {
        expect not saved.has(position)
      } else if has_passed or bit / 8 >= header_size {
        expect saved.has(position)
      }
    }
  }
}

test "modules behind the turning point stay absent, even if damage sends a frame past it" {
  var survey = Survey.new([8; 5])
  survey.bus.turn_at(2)
  survey.latch(1)

  // This changes the frame's reach from 2 to 6.
  expect survey.flip(1, each(1, 2), :outbound, 8 * 2 + 2) == [1, 2]
}

test "a reply that's cut short gives the windows that are ahead of the cut" {
  var survey = Survey.new([8; 5])
  survey.latch(1)
  survey.cable.set_condition(2, :breaking(survey.bus.frame_size() + window_start(4) + 14))
  expect saved_in(survey.collect(1)) == [1, 2, 3]
  report = survey.inspect()
  expect report.last_reachable?.position == 1 and report.fault == :broken(2)
}

test "wherever a reply is cut, it gives the windows ahead, but for the last four bytes relayed" {
  var survey = Survey.new([8; 5])
  (section, rewritten) = each((1, 0), (2, 4), (5, 4))
  for crossed in 5..survey.bus.frame_size() {
    survey.latch(u64(crossed))
    survey.cable.set_condition(section, :breaking(survey.bus.frame_size() + crossed))
    saved = saved_in(survey.collect(u64(crossed)))
    for position in everyone {
      end = window_start(position + 1)
      if end <= crossed - rewritten { expect saved.has(position) }
      if end > crossed { expect not saved.has(position) }
    }
  }
}

// A cable that keeps a copy of its latest reply.
data Tap { cable: Cable, reply: List<u8> = [] }

Tap is Link {
  fn has_carrier(self) -> Bool { @cable.has_carrier() }

  fn exchange(edit self, request: [u8], edit reply: List<u8>) {
    @cable.exchange(request, edit reply)
    @reply = reply
  }
}

fn Survey.reply_to(edit self, tick: u64) -> Replay {
  @latch(tick)
  var tap = Tap { cable: @cable }
  expect @bus.collect(edit tap, tick).absent().is_empty()
  Replay { bytes: tap.reply }
}

test "any damage to a reply costs just the windows that it changed" (changes: List<(u8, u8)>) {
  var survey = Survey.new([8; 5])
  written = survey.reply_to(1).bytes
  var link = Replay { bytes: written }
  for (at, byte) in changes { link.bytes[at % written.size] = byte }
  if link.bytes == written { return }
  expect survey.saved_from(link, 1) == everyone.filter(position => {
    (start, end) = (window_start(position), window_start(position + 1))
    link.bytes[start..end] == written[start..end]
  })
}

test "a window that has slipped into another's place isn't credited to that module" {
  var survey = Survey.new([8; 5]), link = survey.reply_to(1)
  link.bytes.remove_range(window_start(2), window_start(3))
  expect survey.saved_from(link, 1) == [1]
}

test "a late reply gives nothing, even if damage makes its header the right one" {
  var survey = Survey.new([8; 5]), late = survey.reply_to(6)
  tick = each(u64(7), 6 + (1 << 32), 6 + (1 << 63))
  if each(false, true) { late.bytes.store_le64(9, tick) } else { late.bytes[20] ^= 1 }
  expect survey.saved_from(late, tick).is_empty()
}

test "a damaged reply to another layout gives nothing, though its windows are in the same places" {
  var survey = Survey.new([8; 5]), late = survey.reply_to(6)
  survey.plug(5, 9)
  survey.bus = Bus.discover(edit survey.cable)
  if each(false, true) {
    late.bytes[..header_size].copy_from(survey.reply_to(6).bytes[..header_size])
  } else {
    late.bytes[20] ^= 1
  }

  expect survey.saved_from(late, 6).is_empty()
}
