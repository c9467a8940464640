# Notes

## Open questions
None.

## Rules that must always hold
1. A module writes only its own window and the shared bookkeeping fields, whatever bytes it's sent.
2. No two modules are given the same bytes of a frame.
3. A missing module's samples are marked absent, and are never filled with old values.
4. A sample is exactly what that hydrophone latched for the tick that was asked for, whatever happened to the frame. It's never taken from a damaged window, or credited to the wrong module.
5. After a single clean break, the report names the last reachable module exactly.
6. A damaged frame is counted against the section that damaged it, and no other.
7. A module holds at most 4 bytes of a passing frame, however long the frame is.
8. Damage to one module's window never costs another module its samples.
9. Accepting a spare, or failing to, uses up no module's latched samples.
10. The bus only lists modules that it discovered or that the caller accepted.
11. Under steady noise, with the default attempts, a sound section is never called silent or given up for noise.
12. A refused position leaves the list of modules, the turning point and every latched sample as they were.
13. Once the cable is mended, one recovery brings back every module.

## Other rules
- A damaged frame isn't sent again. A module whose window it didn't bring home is absent for that tick.
- Damage to a header on its way out may cost the modules behind that section. On an otherwise sound cable, it never costs those ahead.
- Modules behind the turning point are absent, even if damage sends a frame past it.
- A late reply to another tick or another layout gives nothing, damaged or not.
- If none of recovery's frames is damaged, it sends only an inspection's frames and those that give windows back.
- The errors that recovery meets as it measures noise are in the next report.
- Latching replaces a module's unsent samples, and discovery drops them. So discover first, and then latch.
- A dead module looks the same as a break in the section ahead of it.
- With fewer than about 32 attempts, noise can get a sound section called silent. At any number, so can an outage that ends while very heavy noise is being located.
- Discovery fails on a silent section, unless `up_to` stops it short.
- A discovery that fails may already have given out some windows. If the chain had changed since the old bus discovered it, even by a spare that was accepted, those modules are absent to that bus until it recovers.
- A module that isn't the one listed at its position stays absent until it's accepted, or the chain is discovered again. A report gives that change as its fault, in place of any fault farther down.
- A module may be accepted while it's listed at another position, as after a swap. It's listed twice until the other position is accepted too, and is only delivered where it really is.
- A spare that wasn't accepted is absent even if it took the window, as when its replies were lost. So is one that only another bus accepted.
- A report's errors are those since the last report, or since discovery, and may include some that the discovery's own frames met. Those of a module that's out of reach are reported when it answers again. A module that discovery didn't find, such as a spare, reports all that it has counted since it was powered up, whether or not it's accepted.
- If a module's 32-bit counter wraps between two reports, some of its errors may be missed.
- A frame that's cut short by a break counts as damaged on that section.
