// The vessel's side of the protocol: it sends frames, and decides which replies to believe.

must only panic explicitly

import ./frame { Command, Header, Identity, Status, body_start, header_size, hops_size }
import ./link { Link }
import ./relay

// How many times a probe or an assignment is sent before the controller gives up on it.
pub type Attempts = Int where it >= 1

// Why a frame wasn't answered. A `damaged` one may still have some sound windows. A `stray` reply
// is undamaged, but isn't an answer to the frame that was sent. It may be a late answer to an
// earlier one.
pub type Loss = no_reply | damaged | stray

// A frame that came back intact, from the module at position `reached`.
pub data Answer { reached: Size, status: Status, bytes: List<u8> }

// A frame that's lost has whatever came back in its place.
pub type Reply = answered(Answer) | lost(Loss, List<u8>)

// Whether a frame that's being repeated is to be sent again.
pub type Next = again | stop

// How many times a frame was sent, how many of those were answered, and the last of the answers.
pub data Poll { sent: Int = 0, answers: Int = 0, latest: Answer? = none } where 0 <= answers <= sent

pub type Controller {
  pub readonly attempts: Attempts,
  sequence: u64 = 0,
  // Whether any reply has been damaged since `forget_damage`.
  pub readonly has_seen_damage: Bool = false,
  // How many replies were damaged on the lead-in, where there's no module to count them. It wraps.
  pub readonly return_errors: u32 = 0,
  // The header of each frame that has been sent to give a module a window.
  pub readonly assignments: ProofOnly<List<Header>> = proof_only([]),
}
  claim every method { @attempts == old @attempts }
  claim every method except [send, repeat, insist, ask] { @assignments == old @assignments }

pub fn Controller.new(attempts: Attempts) -> Controller {
  claim result.assignments.is_empty()

  Controller { attempts }
}

pub fn Controller.forget_damage(edit self) { @has_seen_damage = false }

// Sends one frame, once.
pub fn Controller.send(edit self, edit link: any Link, header: Header, body_size: Size) -> Reply {
  claim if result is :answered(answer) { is_answer_to(header, body_size, answer) }
  claim if (old link).clean_chain() is not none and header.reach >= 1 {
    @has_seen_damage == old @has_seen_damage
  }

  claim if (old link).clean_chain() is some(chain) {
    link.clean_chain() == chain
      and if header.reach >= 1 {
        match result {
          :answered(answer) => is_answer_from(chain, header.reach, answer)
          :lost(_, _) => chain.is_empty()
        }
      }
  }

  claim @assignments
    == old @assignments
      + if header.command is :assign(_, _) | :restore(_, _) { [header] } else { [] }

  @assignments = proof_only(
    @assignments + if header.command is :assign(_, _) | :restore(_, _) { [header] } else { [] }
  )
  request = frame.blank(header, body_size)
  var reply = List<u8>()
  link.exchange(request, edit reply)
  @receive(request, reply)
}

fn Controller.receive(edit self, request: [u8], take reply: List<u8>) -> Reply {
  require request.size >= body_start

  // The vessel watches the lead-in as a module watches its own wires.
  claim @return_errors == relay.count_after(old @return_errors, reply)

  // A damaged reply is kept just as it came.
  claim match result {
    :answered(answer) => answer.bytes == reply
    :lost(loss, bytes) => bytes == reply
      and (loss is :damaged) == (not reply.is_empty() and frame.verdict_of(reply) is not :intact)
  }

  if reply.is_empty() { return :lost(:no_reply, reply) }

  verdict = frame.verdict(reply)
  if verdict is :intact { return match_reply(request, reply) }
  if verdict is :damaged { @return_errors = @return_errors +% 1 }
  @has_seen_damage = true
  :lost(:damaged, reply)
}

// An answer is an undamaged frame of the right size, with the header that was sent.
pub spec fn is_answer_to(header: Header, body_size: Size, answer: Answer) -> Bool {
  answer.bytes.size == 31 + body_size + 4
    and frame.verdict(answer.bytes) is :intact
    and answer.bytes[2..17] == header.encode()[2..17]
    and answer.reached == answer.bytes.load_le16(0)
    and 1 <= answer.reached <= header.reach
}

// On a clean chain, it's from the module at the frame's reach, or else from the last one.
pub spec fn is_answer_from(chain: [Identity], reach: Int, answer: Answer) -> Bool {
  1 <= answer.reached
    and answer.reached == min(reach, chain.size)
    and answer.status.identity == chain[answer.reached - 1]
}

fn match_reply(request: [u8], take reply: List<u8>) -> Reply {
  require request.size >= body_start

  if reply.size != request.size
      or reply[hops_size..header_size] != request[hops_size..header_size] {
    return :lost(:stray, reply)
  }

  reached = frame.hops(reply)
  if not (1 <= reached <= frame.reach(request)) { return :lost(:stray, reply) }
  status = Status.decode(reply[header_size..body_start]) else return :lost(:stray, reply)
  :answered(Answer { reached, status, bytes: reply })
}

// Sends a frame that has no windows this many times, and shows each reply to `next`, which may stop
// it. It also stops if the carrier goes.
pub fn Controller.repeat(
  edit self,
  edit link: any Link,
  header: Header,
  times: Attempts,
  next: fn(Reply) -> Next,
) -> Poll {
  claim result.sent <= times
  claim if result.latest is some(answer) { is_answer_to(header, 0, answer) }
  claim if (old link).clean_chain() is not none and header.reach >= 1 {
    @has_seen_damage == old @has_seen_damage
  }

  claim if header.command is :probe(_) { @assignments == old @assignments }
  claim every given in @assignments { given == header or (old @assignments).has(given) }
  claim if (old link).clean_chain() is some(chain) {
    link.clean_chain() == chain
      and if header.reach >= 1 {
        match result.latest {
          some(answer) =>
            result.answers == result.sent and is_answer_from(chain, header.reach, answer)
          none => chain.is_empty()
        }
      }
  }

  var answers = 0, latest: Answer? = none
  for sent in 0..times {
    // Whichever answer is kept is an answer to this frame.
    invariant answers <= sent and if latest is some(answer) { is_answer_to(header, 0, answer) }

    // On a clean chain, every frame so far has been answered.
    invariant if (old link).clean_chain() is some(chain) {
      link.clean_chain() == chain
        and if header.reach >= 1 {
          match latest {
            some(answer) => answers == sent and is_answer_from(chain, header.reach, answer)
            none => sent == 0
          }
        }
    }

    if not link.has_carrier() { return Poll { sent, answers, latest } }
    reply = @send(edit link, header, 0)
    is_last = next(reply) is :stop
    if take reply is :answered(answer) {
      answers += 1
      latest = answer
    }

    if is_last { return Poll { sent: sent + 1, answers, latest } }
  }

  Poll { sent: times, answers, latest }
}

// Repeats a frame until it's answered, the carrier goes or the tries run out.
pub fn Controller.insist(edit self, edit link: any Link, header: Header, tries: Attempts) -> Poll {
  claim if header.command is :probe(_) { @assignments == old @assignments }
  claim every sent in @assignments { sent == header or (old @assignments).has(sent) }

  @repeat(edit link, header, tries, reply => if reply is :answered(_) { :stop } else { :again })
}

// Insists on a frame for the usual number of attempts.
pub fn Controller.ask(edit self, edit link: any Link, header: Header) -> Answer? {
  claim if result is some(answer) { is_answer_to(header, 0, answer) }
  claim if (old link).clean_chain() is not none and header.reach >= 1 {
    @has_seen_damage == old @has_seen_damage
  }

  claim if header.command is :probe(_) { @assignments == old @assignments }
  claim every sent in @assignments { sent == header or (old @assignments).has(sent) }
  claim if (old link).clean_chain() is some(chain) {
    link.clean_chain() == chain
      and if header.reach >= 1 {
        match result {
          some(answer) => is_answer_from(chain, header.reach, answer)
          none => chain.is_empty()
        }
      }
  }

  @insist(edit link, header, @attempts).latest
}

// Uses all of the attempts on one probe, unless the carrier goes, to see how many get through.
pub fn Controller.poll(edit self, edit link: any Link, layout_id: u32, reach: Size) -> Poll {
  require 1 <= reach <= frame.max_reach
  claim result.answers <= @attempts
  claim if (old link).clean_chain() is not none { @has_seen_damage == old @has_seen_damage }
  claim if result.latest is some(answer) { 1 <= answer.reached <= reach }
  claim if (old link).clean_chain() is some(chain) {
    link.clean_chain() == chain and match result.latest {
      some(answer) => result.answers == @attempts and is_answer_from(chain, reach, answer)
      none => chain.is_empty()
    }
  }

  probe = @next_probe(layout_id, reach)
  @repeat(edit link, probe, @attempts, _ => :again)
}

pub fn Controller.next_probe(edit self, layout_id: u32, reach: Size) -> Header {
  require reach <= frame.max_reach

  @sequence = @sequence +% 1
  Header { reach: u16(reach), layout: layout_id, command: :probe(@sequence) }
}
