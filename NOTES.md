# Notes

## Open questions
SPEC.md is a short brief, so these were decided without the owner.

- **How many bytes are "a few"?** Taken as 4 in each direction. A module also notes the 17-byte header as it goes by, but doesn't hold it up.
- **What is a sample?** Taken as a signed 24-bit number, with 1 to 16 hydrophones in a module.
- **How does a module know that a sample is current?** Taken that the modules and the vessel share a sample clock, whose ticks don't repeat. Distributing that clock isn't part of this package.
- **Is there a terminator at the tail?** Taken that there's none, so a cable that's already broken when it's discovered looks like a shorter cable.

## Rules that must always hold
1. A module writes only its own window and the shared bookkeeping fields, whatever bytes it's sent.
2. No two modules are given the same bytes of a frame.
3. A missing module's samples are marked absent, and are never filled with old values.
4. A sample is never taken from a damaged frame, or credited to the wrong module.
5. After a single clean break, the report names the last reachable module exactly.
6. A damaged frame is counted against the section that damaged it, and no other.
7. A module holds at most 4 bytes of a passing frame, however long the frame is.

## Other rules
- A damaged frame is lost whole, and isn't sent again. Every module is absent for that tick.
- Latching replaces a module's unsent samples, and taking a window drops them. So discover first, and then latch.
- A dead module looks the same as a break in the section ahead of it.
- A section is called silent if a probe through it fails 64 times (the `attempts` of `discover`), and it's the one behind the last module that answers at least half of its probes. So very heavy noise is reported as silence.
- Discovery fails on a silent section, unless `up_to` stops it short.
- A discovery that fails may already have given out some windows. If the chain had changed, those modules are absent to the old bus until it recovers.
- A module that isn't the one discovered at its position stays absent until the chain is discovered again. A report gives that change as its fault, in place of any fault farther down.
- A report's errors are those since the last report, or since discovery, and may include some that the discovery's own frames met. Those of a module that's out of reach are reported when it answers again. A module that discovery didn't find reports all that it has counted since it was powered up.
- If a module restarts between two reports, or its 32-bit counter wraps, some of its errors may be missed.
- A frame that's cut short by a break counts as damaged on that section.
- `recover` undoes `turn_at`.
