# Reviews

## 2027-01-07, at 60de712

**Tried,** from another package that imports this one:
- The README's two examples, which print what it says.
- 10,000 random voyages with spares, repeated serials, mixed widths, every kind of fault, and a driver that loses replies or gives late ones. No sample was wrong, the list only changed by `accept`, and a mended cable always came back.
- Recovery on 480 modules with one or two bad sections, from 1 error in 600 bits to every bit flipped, against the other turning points. It never took 2 s.
- Inspections with 1 to 399 noisy sections, alone and ahead of a break or a silence.
- The gaps listed for the owner below.

No bug was found in taking in a spare. Both bugs blame a sound section when more than one is noisy.

### Bugs
Each starts from 480 modules of 8 channels with serials 101 to 580, made by `Cable.new(modules, seed: 2)` and discovered with the default attempts while every section is sound.

**1. Recovery gives up a sound section for noise, and the modules behind it.**
- Input: set section 4 to `:noisy(330)` and section 400 to `:noisy(20)`, and call `recover`.
- Right answer: section 400 is given up. By the README's rule only a noisy section can be, and `turn_at(399)` delivers 911 samples a tick, over 500 ticks. The README's limit for very heavy noise would allow section 4, but no sound one.
- What it did: the report says "section 119 is given up for noise", and frames are turned at module 118, which delivers 262 samples a tick. Section 119 is sound, and the report has no errors on it.
- A sound section is given up for 30 of the seeds 0 to 49. It was also seen with section 4 at 310, 320 and 340, and with section 400 at 300.

**2. Several noisy connectors get a sound section called silent.**
- Input: set sections 10, 20, … 200 to `:noisy(4000)`, and call `inspect`.
- Right answer: no fault, or at worst one of those twenty called silent. NOTES.md says that a sound section is only called silent with fewer than about 32 attempts, or by an outage that ends. Here there are 64, and the noise is steady. A report sends a crew to the section that it names.
- What it did: "the last reachable module is 73 (serial 173); section 74 is silent". Section 74 is sound, and the same report has no errors on it. In place of `inspect`, `recover` says the same, and `Bus.discover` fails with "section 186 is silent".
- A sound section is named for 25 of the seeds 0 to 49. It was also seen, once in 20 seeds, with just eight sections at `:noisy(2000)`. With sections 5, 10, … 100 at `:noisy(5000)` and section 400 really silent, 20 seeds named section 400 once, a noisy section 11 times and a sound one 8 times.

### For the owner to decide
These follow from stated limits or settled rules, but could hurt. Each was seen.

1. **A recovery can throw away a good turning point.** On 480 modules, section 400 goes silent, and a recovery turns frames at 399. The lead-in then gets `:noisy(250)`, and 458 samples a tick still come home. Another recovery sends frames into the silence again, and 2 do. With that noise on section 4 instead, it turns at module 3, and 489 become 24. Should it keep the old turning point when it can't hear that far?
2. **Accepting the position that a report calls changed can panic.** Discover five modules while section 4 is broken, and mend it. The report says "the chain has changed at module 4", and `accept` of position 4 stops the program, since it wasn't discovered. The ticket calls that a caller's mistake, but the comment on `Fault.changed` says "Accept it, or discover again". Should it be a refusal, or a fault of another kind?
3. **A spare can't be taken in behind noise that recovery chooses to go through.** On 40 modules with section 3 at `:noisy(250)`, recovery sends frames to the tail, and some samples come home. But `accept` says that a spare at 10 and a restarted module at 11 can't be reached, so they stay absent.
4. **Replacing or restarting a module can hide errors.** Section 3 damages a frame on its way out, a spare is then accepted at 3, and the next report has no errors. And if one error was reported, and module 3 restarts and counts another, that isn't reported. So inspect before pulling a module.
5. **A tick that's used again can give an old sample.** All modules latch tick 7, which isn't collected. After a recovery, all but module 3 latch tick 7 afresh, and the reading has module 3's old sample. The README requires that ticks don't repeat, so a clock that's reset needs a new discovery, but nothing checks that.

## 2027-01-07, a second review, at 034da7e

The code is the same as in the review above, so its bugs and gaps are still open.

**Tried,** from another package that imports this one:
- Recovery with light noise ahead of very heavy noise, with noise just ahead of a break or a silence, and with noise on every section, against the other turning points.
- A `Link` of my own, made of `Module`s, with independent bit errors on one wire of a section or on both.
- A break, a silence, a restart and a spare at every third frame of a recovery that measures noise, and a break during discovery. A mended cable always came back.
- Every flipped bit and every cut of a frame on four modules of mixed widths, at eight bursts and each turning point (191,520 cases). No sample, break or count of errors was wrong.
- 100,000 frames of random bytes, the extreme samples, serials and ticks, and 20,000 modules of 16 channels. Nothing went wrong, and the benchmark's times are as the README says.

Both bugs lose samples by a wrong turning point. Neither gives a wrong sample.

### Bugs
Each starts from 480 modules of 8 channels with serials 101 to 580, discovered with the default attempts while every section is sound.

**1. Recovery sometimes sends frames into very heavy noise, and every sample is lost.**
- Input: make the cable by `Cable.new(modules, seed: 5)`. Set section 10 to `:noisy(100_000)` and section 470 to `:noisy(70)`, and call `recover`.
- Right answer: section 470 is given up, and frames are turned at module 469. `turn_at(469)` delivers 3,742 samples a tick of 3,840, over 500 ticks. The README says that very heavy noise is weighed, and that frames are turned if that's clearly better. None of its limits applies, since the noise was found and the right section named.
- What it did: the report says "the last reachable module is 469 (serial 569); section 470 is silent", and gives nothing up. `bus.reach` is 480, and the next 500 ticks deliver 0 samples a tick. Nothing in the report says that frames go into that section.
- It happens for 6 of the seeds 0 to 99 (5, 28, 37, 48, 52 and 65). With `:noisy(10_000_000)` on every other section in place of section 10's noise, it's 5 of them (1, 15, 37, 80 and 86).
- It was also seen with the heavy noise at spacings from 64 to 80, on section 400, and on 40 modules. With independent errors of 1 bit in 18 on the returning wire of section 400, it was 8 runs in 100. It wasn't seen without the light noise.

**2. Recovery gives up a section that has one very noisy wire, though going through it delivers two or three times as much.**
- Input: `Cable` can't keep noise to one wire, so use a `Link` that passes each whole frame through a list of `Module`s. Have it flip each bit on the outbound wire of section 5 with odds of 1 in 35, independently, and damage nothing else. Call `recover`.
- Right answer: nothing is given up. `turn_at(480)` delivers about 110 samples a tick, over 4,000 ticks. The README only turns frames ahead of noise if that delivers over a tenth more. This noise is independent and steady, as it supposes, and for that it says that the other choice was at most a quarter better.
- What it did: frames are turned at module 4, which delivers 32 samples a tick, in 19 runs of 20.
- With 1 bit in 50 on the outbound wire of section 20, it says "section 20 is given up for noise" in 9 runs of 20, and delivers 152 in place of about 320. With modules of 1 channel, and 1 bit in 30 on that section's returning wire, it delivers 19 in place of 55. With the same noise on both wires, the other choice was never half as good again.

### For the owner to decide
Each was seen.

1. **A break during discovery can pass for the tail.** Section 100 of 480 breaks after 300 modules have answered. `discover` succeeds with 99 modules, and a report has no fault. The README's limit is for a cable that's already broken, and a break a little later fails with `not_assigned`. Should discovery fail when a module that it has heard goes missing?
2. **A recovery's report can miss a break that the recovery ran into.** On 12 modules with section 10 at `:noisy(600)`, the lead-in or section 4 breaks while noise is being measured, which is all but about 40 of the recovery's 1,100 frames. The report has no fault, though the measuring was abandoned. Should it say so, or inspect again? Also, the README says that nothing is then given up for noise, but with section 10 at `:noisy(100)` and a late break at section 4, section 10 is.
