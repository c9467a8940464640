# Notes

## Open questions
SPEC.md is a short brief, so these were decided without the owner.

- **How many bytes are "a few"?** Taken as 4 in each direction. A module also notes the 17-byte header as it goes by, but doesn't hold it up.
- **What is a sample?** Taken as a signed 24-bit number, with 1 to 16 hydrophones in a module.
- **How does a module know that a sample is current?** Taken that the modules and the vessel share a sample clock, whose ticks don't repeat. Distributing that clock isn't part of this package.
- **Is there a terminator at the tail?** Taken that there's none, so a cable that's already broken when it's discovered looks like a shorter cable.
- **Must a report count every error since a module restarted?** Taken that it needn't, since a status doesn't say that there was a restart. If 3 errors were reported, and the module restarts and counts 3 more, the next report has none. A connector that both damages frames and cuts the power can hide that way. The alternative is a power-up stamp in the status, which changes the frame's format.
- **Can a module change position without losing power?** Taken that it can't. If one did, the report that finds the change would put all of its old errors down to its new section. The alternative is to leave out the errors of a module that has moved.
- **Is a 32-bit layout id enough?** Taken that it is. About one pair of chains in four billion shares an id, and then a bus that's kept after the other chain is discovered gives wrong samples, against rule 4. The alternative is a wider id, which changes the frame's format.

## Rules that must always hold
1. A module writes only its own window and the shared bookkeeping fields, whatever bytes it's sent.
2. No two modules are given the same bytes of a frame.
3. A missing module's samples are marked absent, and are never filled with old values.
4. A sample is never taken from a damaged frame, or credited to the wrong module.
5. After a single clean break, the report names the last reachable module exactly.
6. A damaged frame is counted against the section that damaged it, and no other.
7. A module holds at most 4 bytes of a passing frame, however long the frame is.

## Other rules
- A damaged frame is lost whole, and isn't sent again. Every module is absent for that tick.
- Latching replaces a module's unsent samples, and taking a window drops them. So discover first, and then latch.
- A dead module looks the same as a break in the section ahead of it.
- If a probe fails 64 times (the `attempts` of `discover`), the section that loses the most probes on its way is called silent, unless that probe then gets through after all. So very heavy noise is reported as silence, and noise ahead of a silent section may be named in its place.
- With fewer than about 32 attempts, noise can get a sound section called silent. At any number, so can an outage that ends while very heavy noise is being located.
- Discovery fails on a silent section, unless `up_to` stops it short.
- A discovery that fails may already have given out some windows. If the chain had changed, those modules are absent to the old bus until it recovers.
- A module that isn't the one discovered at its position stays absent until the chain is discovered again. A report gives that change as its fault, in place of any fault farther down.
- A report's errors are those since the last report, or since discovery, and may include some that the discovery's own frames met. Those of a module that's out of reach are reported when it answers again. A module that discovery didn't find reports all that it has counted since it was powered up.
- If a module restarts between two reports, or its 32-bit counter wraps, some of its errors may be missed.
- A frame that's cut short by a break counts as damaged on that section.
- `recover` undoes `turn_at`.
