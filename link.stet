import ./frame { Identity, has_identity, hops_in, reach_in, verdict_of }

// The vessel's end of a cable: a driver for real hardware, or the simulated Cable.
pub trait Link {
  // Whether the first module can be sensed.
  has_carrier(self) -> Bool
    claim if @clean_chain() is some(chain) { result == not chain.is_empty() }

  // Sends a frame, and appends what comes back to `reply`, whether or not it's damaged. It appends
  // nothing if nothing comes back in time. Bytes that arrived before the call should be dropped.
  exchange(edit self, request: [u8], edit reply: List<u8>)
    claim if (old self).clean_chain() is some(chain) {
      @clean_chain() == chain
        and if is_request(request) and (old reply).is_empty() { is_reply(request, chain, reply) }
    }

  // This is only for proofs, and a driver can leave it out. If the cable is known to be sound as
  // far as a clean break or its tail, it gives the modules that are ahead of that, nearest first.
  spec clean_chain(self) -> List<Identity>? { none }
}

// Whether a frame is as the vessel should send it.
pub spec fn is_request(bytes: [u8]) -> Bool {
  bytes.size >= 35
    and verdict_of(bytes) is :intact
    and frame.is_understood(bytes)
    and hops_in(bytes) == 0
    and reach_in(bytes) >= 1
}

// Whether a frame has come back intact from the module at its reach, or else from the last one.
pub spec fn is_reply(request: [u8], chain: [Identity], reply: [u8]) -> Bool {
  require is_request(request)

  if chain.is_empty() { return reply.is_empty() }
  reached = min(reach_in(request), chain.size)
  reply.size == request.size
    and verdict_of(reply) is :intact
    and hops_in(reply) == reached
    and reply[2..17] == request[2..17]
    and has_identity(reply, 17, chain[reached - 1])
}
