# Notes

## Open questions
These were decided without the owner.

- **May a cut cost the window just ahead of it?** Taken that it may, if the cut is less than 4 bytes past that window's end. A module takes the last 4 bytes of any frame for its checksum, and rewrites them so that the damage is only counted once, so that window doesn't come home as it was written. The alternative is to let a damaged frame grow by 4 bytes at each section that damages it.
- **What if a noisy section damages none of recovery's frames?** Taken that nothing is given up, since recovery may then send no more frames, and older errors may be from before a repair. Only two probes cross the last section, so noise near the tail can take several recoveries to find. The alternative is to measure whenever the report has errors.
- **Is noise that's reported as silence still noise?** Taken that it is, if most probes come back through it, however damaged. The fault is still `silent`, but frames go through the section unless turning them is clearly better, and then it's named as given up for noise.
- **Does the limit of a third more time for each frame cover narrow modules?** Taken that it's for 8 channels, where a frame takes about a sixth longer. With 1 or 2 channels it takes nearly half as long again, since four more bytes can double a window.

## Rules that must always hold
1. A module writes only its own window and the shared bookkeeping fields, whatever bytes it's sent.
2. No two modules are given the same bytes of a frame.
3. A missing module's samples are marked absent, and are never filled with old values.
4. A sample is exactly what that hydrophone latched for the tick that was asked for, whatever happened to the frame. It's never taken from a damaged window, or credited to the wrong module.
5. After a single clean break, the report names the last reachable module exactly.
6. A damaged frame is counted against the section that damaged it, and no other.
7. A module holds at most 4 bytes of a passing frame, however long the frame is.
8. Damage to one module's window never costs another module its samples.

## Other rules
- A damaged frame isn't sent again. A module whose window it didn't bring home is absent for that tick.
- Damage to a header on its way out may cost the modules behind that section. On an otherwise sound cable, it never costs those ahead.
- Modules behind the turning point are absent, even if damage sends a frame past it.
- A late reply to another tick or another layout gives nothing, damaged or not.
- If none of recovery's frames is damaged, it sends only an inspection's frames and those that give windows back.
- The errors that recovery meets as it measures noise are in the next report.
- Latching replaces a module's unsent samples, and discovery drops them. So discover first, and then latch.
- A dead module looks the same as a break in the section ahead of it.
- If a probe fails 64 times (the `attempts` of `discover`), the section that loses the most probes on its way is called silent, unless that probe then gets through after all. So very heavy noise is reported as silence, and noise ahead of a silent section may be named in its place.
- With fewer than about 32 attempts, noise can get a sound section called silent. At any number, so can an outage that ends while very heavy noise is being located.
- Discovery fails on a silent section, unless `up_to` stops it short.
- A discovery that fails may already have given out some windows. If the chain had changed, those modules are absent to the old bus until it recovers.
- A module that isn't the one discovered at its position stays absent until the chain is discovered again. A report gives that change as its fault, in place of any fault farther down.
- A report's errors are those since the last report, or since discovery, and may include some that the discovery's own frames met. Those of a module that's out of reach are reported when it answers again. A module that discovery didn't find reports all that it has counted since it was powered up.
- If a module's 32-bit counter wraps between two reports, some of its errors may be missed.
- A frame that's cut short by a break counts as damaged on that section.
