# Notes

## Open questions
None.

## Rules that must always hold
1. A module writes only its own window and the shared bookkeeping fields, whatever bytes it's sent.
2. No two modules are given the same bytes of a frame.
3. A sample is exactly what that hydrophone latched for the tick that was asked for, whatever happened to the frame. A missing module's samples are marked absent, and are never filled with old values, another module's, or those of a damaged window.
4. After a single clean break, the report names the last reachable module exactly.
5. A damaged frame is counted against the section that damaged it, and no other.
6. A module holds at most 4 bytes of a passing frame, however long the frame is.
7. Damage to one module's window never costs another module its samples.
8. Accepting a position uses up no module's latched samples and doesn't move the turning point, whether or not it's refused. A refusal also leaves the list of modules as it was.
9. The bus only lists modules that it discovered or that the caller accepted.
10. Under steady noise, with the default attempts, a sound section is never called silent or given up for noise.
11. Once the cable is mended, one recovery brings back every module.

## Other rules
- A damaged frame isn't sent again. A module whose window it didn't bring home is absent for that tick.
- Damage to a header on its way out may cost the modules behind that section. On an otherwise sound cable, it never costs those ahead.
- Modules behind the turning point are absent, even if damage sends a frame past it.
- A late reply to another tick or another layout gives nothing, damaged or not.
- If none of recovery's frames is damaged, it sends only an inspection's frames and those that give windows back.
- Latching replaces a module's unsent samples, and discovery drops them. So discover first, and then latch.
- A dead module looks the same as a break in the section ahead of it.
- With fewer than about 32 attempts, noise can get a sound section called silent. At any number, so can an outage that ends while very heavy noise is being located.
- Discovery fails on a silent section, unless `up_to` stops it short.
- A discovery that fails may already have given out some windows. If the chain had changed since the old bus discovered it, even by a spare that was accepted, those modules are absent to that bus until it recovers.
- A module that isn't the one listed at its position stays absent until this bus accepts it, or the chain is discovered again. That holds even if it has taken the window, as when its replies were lost or another bus accepted it. A report gives that change as its fault, in place of any fault farther down.
- A module may be accepted while it's listed at another position, as after a swap. It's listed twice until the other position is accepted too, and is only delivered where it really is.
- A report's errors are those since the last report, or since discovery, and may include some that the discovery's own frames met. Those that a recovery meets as it measures noise are in the next report. Those of a module that's out of reach are reported when it answers again. A module that discovery didn't find, such as a spare, reports all that it has counted since it was powered up, whether or not it's accepted.
- If a module's 32-bit counter wraps between two reports, some of its errors may be missed.
- A frame that's cut short by a break counts as damaged on that section.
