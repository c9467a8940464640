# Notes

## Open questions
None.

## Rules that must always hold
1. A module writes only its own window and the shared bookkeeping fields, whatever bytes it's sent.
2. No two modules are given the same bytes of a frame.
3. A sample is exactly what that hydrophone latched for the tick that was asked for, whatever happened to the frame. A missing module's samples are marked absent, and are never filled with old values, another module's, or those of a damaged window.
4. After a single clean break, the report names the last reachable module exactly.
5. A damaged frame is counted against the section that damaged it, and no other.
6. A module holds at most 4 bytes of a passing frame, however long the frame is.
7. Damage to one module's window never costs another module its samples.
8. Accepting a position uses up no module's latched samples and doesn't move the turning point, whether or not it's refused. A refusal also leaves the list of modules as it was.
9. The bus only lists modules that it discovered or that the caller accepted.
10. Under steady noise, with the default attempts, a sound section is never called silent or given up for noise.
11. Once the cable is mended, one recovery brings back every module.

## Other rules
- Damage to a header on its way out may cost the modules behind that section. On an otherwise sound cable, it never costs those ahead.
- A late reply to another tick or another layout gives nothing, even if it's damaged.
- A reading with any `loss` has a `reached` of 0, even if it gives samples.
- Latching replaces a module's unsent samples.
- A frame that's cut short by a break counts as damaged on that section.
- A discovery that fails may already have given out some windows. If the chain had changed since the old bus discovered it, even by a spare that was accepted, those modules are absent to that bus until it recovers.
- A module that isn't the one listed at its position stays absent until this bus accepts it, or the chain is discovered again. That holds even if it has taken the window, as when its replies were lost or another bus accepted it. A report gives that change as its fault, in place of any fault farther down, and a module past the end of the list counts as a change too.
- A module may be accepted while it's listed at another position, as after a swap. It's listed twice until the other position is accepted too, and is only delivered where it really is.
- Accepting the module that's already listed only gives it its window back, if it has lost it.
- A report's errors are those since the last report, or since discovery, and may include some that the discovery's own frames met. Those that a recovery meets as it measures noise are in the next report. Those of a module that's out of reach are reported when it answers again. A module that discovery didn't find, such as a spare, reports all that it has counted since it was powered up, whether or not it's accepted.
- A section is shown to be at fault, and so can be called silent, in two ways. Either a counter has just counted damage on it, or the module ahead of it answers 64 times (the `attempts`) while the one behind answers at most a sixteenth as often. Chance does that to a sound section less than once in 10^16.
- A section is shown to be noisy, and so can be given up, if a counter shows its noise, or if fresh probes show a fall in echoes there that chance would give less than once in a billion times. Any other loss is spread over the stretch where it was seen, and only counts against going that far.
- Recovery weighs the modules that it can't hear as if they all had their windows. If a module is heard once by luck and then can't be read, that goes for the whole cable, which is judged by echoes alone.
