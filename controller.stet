// The vessel's side of the protocol: it sends frames, and decides which replies to believe.

must only panic explicitly

import ./frame { Command, Header, Identity, Status, body_start, header_size, hops_size }
import ./link { Link }
import ./relay

// How many times a probe or an assignment is sent before the controller gives up on it.
pub type Attempts = Int where it >= 1

// Why a frame wasn't answered. A `damaged` one may still have some sound windows. A `stray` reply
// is undamaged, but isn't an answer to the frame that was sent. It may be a late answer to an
// earlier one.
pub type Loss = no_reply | damaged | stray

// A frame that came back intact, from the module at position `reached`.
pub data Answer { reached: Size, status: Status, bytes: List<u8> }

// A frame that's lost has whatever came back in its place.
pub type Reply = answered(Answer) | lost(Loss, List<u8>)

// Whether a frame that's being repeated is to be sent again.
pub type Next = again | stop

// The first answer to a frame, and how many times the frame was sent in vain before that.
pub data Heard { answer: Answer, failures: Int }

// The modules that could be reached, nearest first. If `ends_in_silence`, the last of them senses
// another, from which little or nothing comes back intact.
pub data Walk { statuses: List<Status>, ends_in_silence: Bool }

// How many of a probe's attempts were answered, and the last of those answers.
data Poll { answers: Int, latest: Answer? } where answers >= 0

// How often the two ends of a section are polled to see if it's at fault. If that's too few to
// tell, the noise ahead of it is losing seven probes in eight.
const max_polls = 8

pub type Controller {
  attempts: Attempts,
  sequence: u64 = 0,
  // Whether any reply has been damaged since the last survey began.
  pub readonly has_seen_damage: Bool = false,
  // How many replies were damaged on the lead-in, where there's no module to count them. It wraps.
  pub readonly return_errors: u32 = 0,
  // The header of each frame that has been sent to give a module a window.
  pub readonly assignments: ProofOnly<List<Header>> = proof_only([]),
}
  claim every method { @attempts == old @attempts }
  claim every method except [send, repeat, insist, ask] { @assignments == old @assignments }

pub fn Controller.new(attempts: Attempts) -> Controller {
  claim result.assignments.is_empty()

  Controller { attempts }
}

// Sends one frame, once.
pub fn Controller.send(edit self, edit link: any Link, header: Header, body_size: Size) -> Reply {
  claim if result is :answered(answer) { is_answer_to(header, body_size, answer) }
  claim if (old link).clean_chain() is not none and header.reach >= 1 {
    @has_seen_damage == old @has_seen_damage
  }

  claim if (old link).clean_chain() is some(chain) {
    link.clean_chain() == chain
      and if header.reach >= 1 {
        match result {
          :answered(answer) => is_answer_from(chain, header.reach, answer)
          :lost(_, _) => chain.is_empty()
        }
      }
  }

  claim @assignments
    == old @assignments
      + if header.command is :assign(_, _) | :restore(_, _) { [header] } else { [] }

  @assignments = proof_only(
    @assignments + if header.command is :assign(_, _) | :restore(_, _) { [header] } else { [] }
  )
  request = frame.blank(header, body_size)
  var reply = List<u8>()
  link.exchange(request, edit reply)
  @receive(request, reply)
}

fn Controller.receive(edit self, request: [u8], take reply: List<u8>) -> Reply {
  require request.size >= body_start

  // The vessel watches the lead-in as a module watches its own wires.
  claim @return_errors == relay.count_after(old @return_errors, reply)

  // A damaged reply is kept just as it came.
  claim match result {
    :answered(answer) => answer.bytes == reply
    :lost(loss, bytes) => bytes == reply
      and (loss is :damaged) == (not reply.is_empty() and frame.verdict_of(reply) is not :intact)
  }

  if reply.is_empty() { return :lost(:no_reply, reply) }

  verdict = frame.verdict(reply)
  if verdict is :intact { return match_reply(request, reply) }
  if verdict is :damaged { @return_errors = @return_errors +% 1 }
  @has_seen_damage = true
  :lost(:damaged, reply)
}

// An answer is an undamaged frame of the right size, with the header that was sent.
pub spec fn is_answer_to(header: Header, body_size: Size, answer: Answer) -> Bool {
  answer.bytes.size == 31 + body_size + 4
    and frame.verdict(answer.bytes) is :intact
    and answer.bytes[2..17] == header.encode()[2..17]
    and answer.reached == answer.bytes.load_le16(0)
    and 1 <= answer.reached <= header.reach
}

// On a clean chain, it's from the module at the frame's reach, or else from the last one.
pub spec fn is_answer_from(chain: [Identity], reach: Int, answer: Answer) -> Bool {
  1 <= answer.reached
    and answer.reached == min(reach, chain.size)
    and answer.status.identity == chain[answer.reached - 1]
}

// Whether a walk found the modules of a clean chain, as far as it was asked to go, and no others.
pub spec fn Walk.finds(self, chain: [Identity], up_to: Int) -> Bool {
  not @ends_in_silence
    and @statuses.size == min(chain.size, up_to)
    and every i, status in @statuses { status.identity == chain[i] }
}

fn match_reply(request: [u8], take reply: List<u8>) -> Reply {
  require request.size >= body_start

  if reply.size != request.size
      or reply[hops_size..header_size] != request[hops_size..header_size] {
    return :lost(:stray, reply)
  }

  reached = frame.hops(reply)
  if not (1 <= reached <= frame.reach(request)) { return :lost(:stray, reply) }
  status = Status.decode(reply[header_size..body_start]) else return :lost(:stray, reply)
  :answered(Answer { reached, status, bytes: reply })
}

// Sends a frame that has no windows this many times, and hands each reply to `next`, which may stop
// it. It also stops if the carrier goes. Returns how many times the frame was sent.
pub fn Controller.repeat(
  edit self,
  edit link: any Link,
  header: Header,
  times: Int,
  next: fn(take Reply) -> Next,
) -> Int {
  require times >= 0

  for sent in 0..times {
    if not link.has_carrier() { return sent }
    if next(@send(edit link, header, 0)) is :stop { return sent + 1 }
  }

  times
}

// Repeats a frame until it's answered, the carrier goes or the tries run out.
pub fn Controller.insist(
  edit self,
  edit link: any Link,
  header: Header,
  tries: Attempts,
) -> Heard? {
  claim if header.command is :probe(_) { @assignments == old @assignments }

  var first: Answer? = none, failures = 0
  _ = @repeat(edit link, header, tries, reply => {
    invariant if (old link).clean_chain() is not none and header.reach >= 1 { failures == 0 }

    if take reply is :answered(answer) {
      first = answer
      return :stop
    }

    failures += 1
    :again
  })

  Heard { answer: try first, failures }
}

// Insists on a frame for the usual number of attempts.
pub fn Controller.ask(edit self, edit link: any Link, header: Header) -> Answer? {
  claim if result is some(answer) { is_answer_to(header, 0, answer) }
  claim if (old link).clean_chain() is not none and header.reach >= 1 {
    @has_seen_damage == old @has_seen_damage
  }

  claim if header.command is :probe(_) { @assignments == old @assignments }
  claim every sent in @assignments { sent == header or (old @assignments).has(sent) }
  claim if (old link).clean_chain() is some(chain) {
    link.clean_chain() == chain
      and if header.reach >= 1 {
        match result {
          some(answer) => is_answer_from(chain, header.reach, answer)
          none => chain.is_empty()
        }
      }
  }

  heard = try @insist(edit link, header, @attempts)
  heard.answer
}

// Uses all of the attempts on one probe, unless the carrier goes, to see how many get through.
fn Controller.poll(edit self, edit link: any Link, layout: u32, reach: Size) -> Poll {
  require 1 <= reach <= frame.max_reach
  claim result.answers <= @attempts
  claim if (old link).clean_chain() is not none { @has_seen_damage == old @has_seen_damage }
  claim if result.latest is some(answer) { 1 <= answer.reached <= reach }
  claim if (old link).clean_chain() is some(chain) {
    link.clean_chain() == chain and match result.latest {
      some(answer) => result.answers == @attempts and is_answer_from(chain, reach, answer)
      none => chain.is_empty()
    }
  }

  probe = @next_probe(layout, reach)
  var answers = 0, latest: Answer? = none
  spec var sent = 0
  _ = @repeat(edit link, probe, @attempts, reply => {
    // On a clean chain, every attempt so far has been answered.
    invariant answers <= sent
      and if (old link).clean_chain() is some(chain) {
        match latest {
          some(answer) => answers == sent and is_answer_from(chain, reach, answer)
          none => sent == 0
        }
      }

    spec sent += 1
    if take reply is :answered(answer) {
      answers += 1
      latest = answer
    }

    :again
  })

  Poll { answers, latest }
}

pub fn Controller.next_probe(edit self, layout: u32, reach: Size) -> Header {
  require reach <= frame.max_reach

  @sequence = @sequence +% 1
  Header { reach: u16(reach), layout, command: :probe(@sequence) }
}

// Walks the whole chain. A walk reads the near counters before it sends the far probes, so if any
// of those were damaged, it takes a second walk to see where.
pub fn Controller.survey(edit self, edit link: any Link, layout: u32) -> Walk {
  claim if (old link).clean_chain() is some(chain) {
    link.clean_chain() == chain and result.finds(chain, 65_535) and not @has_seen_damage
  }

  @has_seen_damage = false
  first = @walk(edit link, layout, frame.max_reach)
  if @has_seen_damage { @walk(edit link, layout, frame.max_reach) } else { first }
}

// Probes one position farther each time, until the chain ends or `up_to` modules have answered.
pub fn Controller.walk(edit self, edit link: any Link, layout: u32, up_to: Size) -> Walk {
  require up_to <= frame.max_reach
  claim if (old link).clean_chain() is not none { @has_seen_damage == old @has_seen_damage }
  claim if (old link).clean_chain() is some(chain) {
    link.clean_chain() == chain and result.finds(chain, up_to)
  }

  var found = Walk { statuses: [], ends_in_silence: false }
  for reach in 1..=up_to {
    // On a clean chain, each probe so far has found one more module.
    invariant found.statuses.size == reach - 1
      and if (old link).clean_chain() is some(chain) {
        link.clean_chain() == chain and found.finds(chain, reach - 1)
      }

    probe = @next_probe(layout, reach)
    match @ask(edit link, probe) {
      some(answer) => note(edit found.statuses, answer)
      none => found = @back_off(edit link, layout, take found.statuses)
    }

    if found.statuses.size < reach { break }
  }

  found
}

// Takes a walk as far as it can go, after a probe for the module behind those `passed` got nothing.
// The fault may be among those modules: it may have just come up, or be noise that let the earlier
// probes through by luck.
fn Controller.back_off(
  edit self,
  edit link: any Link,
  layout: u32,
  take passed: List<Status>,
) -> Walk {
  require passed.size < frame.max_reach
  claim result.statuses.size <= (old passed).size + 1
  claim if (old link).clean_chain() is not none { @has_seen_damage == old @has_seen_damage }

  // Whatever became of that probe, a chain that's clean by now is found as it is, with no silence.
  claim if (old link).clean_chain() is some(chain)
      and every i in 0..min(passed.size, chain.size) { passed[i].identity == chain[i] } {
    link.clean_chain() == chain and result.finds(chain, passed.size + 1)
  }

  var statuses = take passed
  (section, answers_ahead) = @worst_section(edit link, layout, statuses)

  // The fault may have passed during that search, or have turned out to be a clean break.
  again = @poll(edit link, layout, statuses.size + 1)
  if again.answers > answers_ahead / 2 and again.latest is some(answer) {
    note(edit statuses, answer)
    return Walk { statuses, ends_in_silence: false }
  }

  // The module ahead of the section is read last, since it has been counting those probes' errors.
  statuses.truncate(section - 1)
  if section > 1 and @ask(edit link, @next_probe(layout, section - 1)) is some(answer) {
    note(edit statuses, answer)
  }

  if not link.has_carrier() { return Walk { statuses: [], ends_in_silence: false } }
  Walk { ends_in_silence: statuses.size == section - 1, statuses }
}

// Returns the section that loses the most probes on their way to the module behind those `passed`,
// and how many the module ahead of that section answers. Behind noise, chance alone makes a sound
// section seem to lose some, so only one that's shown to be at fault counts.
fn Controller.worst_section(
  edit self,
  edit link: any Link,
  layout: u32,
  passed: [Status],
) -> (Size, Int) {
  require passed.size < frame.max_reach
  claim 1 <= result.0 <= passed.size + 1 and result.1 <= @attempts
  claim if (old link).clean_chain() is not none { @has_seen_damage == old @has_seen_damage }
  claim if (old link).clean_chain() is some(chain) { link.clean_chain() == chain }

  unheard = passed.size + 1
  var worst = (unheard, 0), most_lost = 0, behind = Poll { answers: 0, latest: none }
  for section in reverse 2..unheard + 1 {
    ahead = @poll(edit link, layout, section - 1)
    lost = ahead.answers - behind.answers
    if lost > most_lost and @is_at_fault(edit link, layout, passed, section, ahead, behind) {
      worst = (section, ahead.answers)
      most_lost = lost
    }

    // The nearer sections don't lose more than this between them.
    if @attempts - ahead.answers <= most_lost { return worst }
    behind = ahead
  }

  // Nothing but the lead-in can have lost the first module's probes.
  (1, @attempts)
}

// Whether polls of the modules at the two ends of a section show that it isn't sound. Either one of
// them has counted damage on it since the walk passed, or the one ahead answers `attempts` times
// while the one behind answers at most a sixteenth as often. With 64 attempts, chance does that
// less than once in 10^16.
fn Controller.is_at_fault(
  edit self,
  edit link: any Link,
  layout: u32,
  passed: [Status],
  section: Size,
  take ahead: Poll,
  take behind: Poll,
) -> Bool {
  require 2 <= section <= frame.max_reach
  claim if (old link).clean_chain() is not none { @has_seen_damage == old @has_seen_damage }
  claim if (old link).clean_chain() is some(chain) { link.clean_chain() == chain }

  var answers_ahead = i128(0), answers_behind = i128(0)
  for _ in 0..max_polls {
    if ahead.has_counted(passed, section - 1, status => status.return_errors)
        or behind.has_counted(passed, section, status => status.outbound_errors) {
      return true
    }

    answers_ahead += ahead.answers
    answers_behind += behind.answers
    if answers_behind > answers_ahead / 16 { return false }
    if answers_ahead >= @attempts { return true }
    behind = @poll(edit link, layout, section)
    ahead = @poll(edit link, layout, section - 1)
  }

  false
}

// Whether a poll heard the module at a position, with a counter higher than when the walk passed.
fn Poll.has_counted(self, passed: [Status], position: Size, counter: fn(Status) -> u32) -> Bool {
  @latest is some(answer)
    and answer.reached == position
    and passed.get(position - 1) is some(before)
    and counter(answer.status) > counter(before)
}

// Makes the module that answered the last in the list.
fn note(edit statuses: List<Status>, answer: Answer) {
  require 1 <= answer.reached <= statuses.size + 1

  statuses.truncate(answer.reached - 1)
  statuses.push(answer.status)
}
