# Reviews

## 2027-01-07, at 60de712

**Tried,** from another package that imports this one:
- The README's two examples, which print what it says.
- 10,000 random voyages with spares, repeated serials, mixed widths, every kind of fault, and a driver that loses replies or gives late ones. No sample was wrong, the list only changed by `accept`, and a mended cable always came back.
- Recovery on 480 modules with one or two bad sections, from 1 error in 600 bits to every bit flipped, against the other turning points. It never took 2 s.
- Inspections with 1 to 399 noisy sections, alone and ahead of a break or a silence.
- The gaps listed for the owner below.

No bug was found in taking in a spare. Both bugs blame a sound section when more than one is noisy.

### Bugs
Each starts from 480 modules of 8 channels with serials 101 to 580, made by `Cable.new(modules, seed: 2)` and discovered with the default attempts while every section is sound.

**1. Recovery gives up a sound section for noise, and the modules behind it.**
- Input: set section 4 to `:noisy(330)` and section 400 to `:noisy(20)`, and call `recover`.
- Right answer: section 400 is given up. By the README's rule only a noisy section can be, and `turn_at(399)` delivers 911 samples a tick, over 500 ticks. The README's limit for very heavy noise would allow section 4, but no sound one.
- What it did: the report says "section 119 is given up for noise", and frames are turned at module 118, which delivers 262 samples a tick. Section 119 is sound, and the report has no errors on it.
- A sound section is given up for 30 of the seeds 0 to 49. It was also seen with section 4 at 310, 320 and 340, and with section 400 at 300.

**2. Several noisy connectors get a sound section called silent.**
- Input: set sections 10, 20, … 200 to `:noisy(4000)`, and call `inspect`.
- Right answer: no fault, or at worst one of those twenty called silent. NOTES.md says that a sound section is only called silent with fewer than about 32 attempts, or by an outage that ends. Here there are 64, and the noise is steady. A report sends a crew to the section that it names.
- What it did: "the last reachable module is 73 (serial 173); section 74 is silent". Section 74 is sound, and the same report has no errors on it. In place of `inspect`, `recover` says the same, and `Bus.discover` fails with "section 186 is silent".
- A sound section is named for 25 of the seeds 0 to 49. It was also seen, once in 20 seeds, with just eight sections at `:noisy(2000)`. With sections 5, 10, … 100 at `:noisy(5000)` and section 400 really silent, 20 seeds named section 400 once, a noisy section 11 times and a sound one 8 times.

### For the owner to decide
These follow from stated limits or settled rules, but could hurt. Each was seen.

1. **A recovery can throw away a good turning point.** On 480 modules, section 400 goes silent, and a recovery turns frames at 399. The lead-in then gets `:noisy(250)`, and 458 samples a tick still come home. Another recovery sends frames into the silence again, and 2 do. With that noise on section 4 instead, it turns at module 3, and 489 become 24. Should it keep the old turning point when it can't hear that far?
2. **Accepting the position that a report calls changed can panic.** Discover five modules while section 4 is broken, and mend it. The report says "the chain has changed at module 4", and `accept` of position 4 stops the program, since it wasn't discovered. The ticket calls that a caller's mistake, but the comment on `Fault.changed` says "Accept it, or discover again". Should it be a refusal, or a fault of another kind?
3. **A spare can't be taken in behind noise that recovery chooses to go through.** On 40 modules with section 3 at `:noisy(250)`, recovery sends frames to the tail, and some samples come home. But `accept` says that a spare at 10 and a restarted module at 11 can't be reached, so they stay absent.
4. **Replacing or restarting a module can hide errors.** Section 3 damages a frame on its way out, a spare is then accepted at 3, and the next report has no errors. And if one error was reported, and module 3 restarts and counts another, that isn't reported. So inspect before pulling a module.
5. **A tick that's used again can give an old sample.** All modules latch tick 7, which isn't collected. After a recovery, all but module 3 latch tick 7 afresh, and the reading has module 3's old sample. The README requires that ticks don't repeat, so a clock that's reset needs a new discovery, but nothing checks that.
