# chainbus
A daisy-chain bus for the hydrophone modules in a towed cable, as a Stet package. It numbers the modules by position, gives each a window in a shared frame, and lets each write its samples there as the frame streams past, four bytes late. If a section fails, the last good module turns frames around, and a report says where the fault is. Each window has its own checksum, so a damaged frame still gives the samples that weren't hit.

Add it to a program with `stet add PATH survey/chainbus`, where PATH is this folder.

```stet
import survey/chainbus { Bus, Cable, Identity, Sample }

fn main() {
  // A simulated cable of 300 modules, with 4 hydrophones in each.
  modules = List.filled_by(300, index => Identity { serial: u32(5001 + index), channels: 4 })
  var cable = Cable.new(modules), bus = Bus.discover(edit cable)

  cable.set_condition(213, :broken)
  cable.latch(1, (position, channel) => Sample(position * 10 + channel))
  reading = bus.collect(edit cable, 1)
  for position in [212, 213] {
    match reading.get(position, 3) {
      some(sample) => Console.print("module {position} heard {sample}")
      none => Console.print("module {position} is absent")
    }
  }

  if not reading.absent().is_empty() { Console.print("{bus.recover(edit cable)}") }
}
```
```text
module 212 heard 2123
module 213 is absent
the last reachable module is 212 (serial 5212); section 213 is broken
```

For a longer demo, run `stet build demo/main.stet -o tmp/demo && tmp/demo`.

## Using it
Modules are numbered from 1, starting at the vessel, and their channels from 0. Section n is the cable just ahead of module n. A sample is a signed 24-bit number, and a *tick* is the time on the survey's sample clock. The format allows 65,534 modules of 1 to 16 channels, and is described at the top of frame.stet and window.stet.

| On the vessel | What it does |
|-|-|
| `Bus.discover(edit link)` | Finds the modules' order, and gives each a window. |
| `bus.collect(edit link, tick)` | Sends one frame, and returns a `Reading`. That has `get(position, channel)`, `samples()`, `absent()`, `reached`, and `loss` if anything went wrong. A `damaged` frame gives each module whose window came home sound, and its `reached` is 0. |
| `bus.inspect(edit link)` | Returns a `Report`, with the `last_reachable` module, the nearest `fault`, and each section's new `errors`. |
| `bus.recover(edit link)` | Inspects, gives restarted modules their windows back, and turns frames around ahead of a section that has a carrier but swallows them, or of a noisy one if that pays. Its report names that one as `given_up_for_noise`. It uses up no latched samples. |
| `bus.accept(edit link, position)` | Lists the module that's now at this position, and gives it that position's window. It fails with a `NotAccepted` if it can't. |
| `bus.turn_at(position)` | Gives up the modules behind this one, until the next `recover`. |

An inspection takes a short round trip for each module, so do one when a reading changes, and not on every tick.

- **`Cable`** simulates a chain. `set_condition` makes a section break (even in the middle of a frame), go silent, glitch or turn noisy, and `replace` swaps or restarts a module. With `Cable.new(modules, burst: 1)`, each byte streams through the whole chain on its own.
- **`Link`** is the trait that a driver for real hardware implements, with `has_carrier` and `exchange` (link.stet).
- **`Module`** is one module's firmware, which Cable runs too. Give it samples with `latch`, and the state of the next section with `set_carrier`. Feed it outbound bytes with `pass` and `end`, and returning ones with `pass_back` and `end_back` (sensor.stet).

## Taking in a spare
A spare is absent, and is reported as a change, until you accept its position. Recovery never does that by itself.

```stet
import survey/chainbus { Bus, Cable, Identity }

fn main() {
  modules = List.filled_by(5, index => Identity { serial: u32(101 + index), channels: 8 })
  var cable = Cable.new(modules), bus = Bus.discover(edit cable)

  cable.replace(2, Identity { serial: 900, channels: 8 })
  cable.set_condition(5, :broken)
  Console.print("{bus.inspect(edit cable)}")

  for position in [2, 5] {
    bus.accept(edit cable, position) catch refusal {
      Console.print("not accepted: {refusal}")
      continue
    }

    Console.print("module {position} is now serial {bus.modules()[position - 1].serial}")
  }

  Console.print("{bus.inspect(edit cable)}")
}
```
```text
the last reachable module is 4 (serial 104); the chain has changed at module 2
module 2 is now serial 900
not accepted: module 5 can't be reached
the last reachable module is 4 (serial 104); section 5 is broken
```

The spare is delivered from the next frame on, and is then treated as if it had been discovered there. The other windows, the frame's size, the turning point, unreported errors and every module's latched samples stay as they were. Accepting the module that's already listed only gives it its window back, if it has lost it.

If it fails, the list of modules is as it was:

| `NotAccepted` | Why | What to do |
|-|-|-|
| `unreachable(position)` | No answer comes from that position. | Inspect, to find the fault. |
| `wrong_channels(found, channels)` | The module has more or fewer channels than the window is for. | Use a spare that matches, or discover the chain again. |
| `not_assigned(position)` | The module answered, and then wasn't heard to take the window. | Try again. |
| `not_listed(position)` | The position is past the end of the list, whether or not a module is there. | Discover the chain again. |

## Which section is called silent
If a probe fails 64 times (the `attempts` of `discover`), and doesn't then get through after all, **the section that loses the most probes on its way is called silent, of those that are shown to be at fault.** That's shown if a counter has just counted damage on the section, or if the module ahead of it answers 64 times while the one behind answers at most a sixteenth as often. Chance does that to a sound section less than once in 10^16.

So the section that's named is faulty, but it may only be noisy, and it may not be the worst. Many lightly noisy sections can stop probes between them, and then any of them may be named, even in place of a real silence behind them. The report's `errors` list those that are ahead of it.

## When recovery gives up a noisy section
If any of its frames comes back damaged, recovery sends 1,024 more probes, and reads from the modules' counters how many of them each wire damaged. From that it works out how many hydrophones' samples each turning point would deliver. It then takes the noisy sections from the tail toward the vessel, and **moves the turning point ahead of one if that should deliver over a tenth more than the best choice so far.** The lead-in is never given up, and nothing is remembered from an earlier recovery.

Very heavy noise is still reported as a `silent` section, but it's weighed in the same way, so frames may go past the last reachable module.

Behind the last module that can be heard, no counter can be read. There it goes by *echoes*, which are replies whose header is unharmed, and looks for the sections at which they fall off. If replies stop altogether at a section, frames are turned ahead of it, though the report only names the nearer fault. **A section is only given up if a counter shows its noise, or if fresh probes show a fall in echoes there that chance would give less than once in a billion times.** Any other loss is spread over the stretch where it was seen, and only counts against going that far.

- **Noise that spoils none of recovery's frames is missed.** Only two probes cross the last section, three the one before it, and so on. If samples are still being lost near the tail, recover again, or use `turn_at`. A later recovery can miss the same noise, and take the section back.
- **It supposes that bit errors are independent and steady.** For such noise, the other choice was at most a quarter better in a sweep of single noisy sections, unless the noise was missed. The simulator's errors are more evenly spaced than that. With them, the other choice was up to two thirds better for 16-channel modules at 1 bit in 300, and can be many times better in heavier noise.
- **Noise that the echoes can't trace to one section is gone through,** even if an earlier recovery had given it up. Behind a simulated lead-in at 1 error in 250 bits, a section at 1 in 600 is found, and one at 1 in 1,000 about half the time, which can cost a third of the samples. Behind a lead-in at 1 in 130, so few echoes come back that even heavy noise may be missed, though a silence isn't.
- **Behind the last module that can be heard,** every module is taken to have its window. If a module is heard once by luck and then can't be read, that goes for the whole cable, which is judged by echoes alone.
- **Modules behind the last reachable one don't get their windows back,** even if frames go past it.
- **If the cable fails during the measuring,** nothing is given up for noise.

## Limits

- A module holds 4 bytes in each direction. It also notes the 17-byte header as it goes by, but doesn't hold it up.
- A sample is a signed 24-bit number, and a module has 1 to 16 hydrophones.
- The modules and the vessel share a sample clock, whose ticks don't repeat. Distributing it isn't part of this package.
- There's no terminator at the tail, so a cable that's already broken when it's discovered looks like a shorter cable.
- A restart may hide errors. If 3 were reported, and the module restarts and counts 3 more, the next report has none.
- A module can't change position without losing power. If one did, its old errors would be put down to its new section.
- A frame that's cut less than 4 bytes past the end of a window can lose that window too, since the next module takes its last bytes for the frame's checksum.
- Recovery gives nothing up for noise that spoils none of its own frames, so noise near the tail can take several recoveries to find.
- Very heavy noise is reported as a `silent` section. If most probes come back through it, however damaged, frames still go through it unless turning them is clearly better.
- A window's own checksum makes a frame take about a sixth longer with 8 channels a module, and nearly half as long again with 1 or 2.
- A layout's id has 32 bits. About one pair of chains in four billion shares one, and then a bus that's kept after the other chain is discovered may lose samples that recovery doesn't bring back.

## What's proved
The proofs are about calls that return. They use these words:
- A frame is *intact* if it passes its checksum. A damaged one is *flagged* once a module has marked it as counted.
- A window is *sealed* if it passes its own checksum, which also covers the module's serial number and position, the tick and the layout's id. The *layout* is the set of windows that a discovery gave out.
- A cable is *clean* if it has no noise or silence ahead of its first break, or none at all if it's whole. What's proved of a clean cable holds for `Cable`, which runs the real firmware, at any length and burst, and whatever earlier frames went through. For another driver, it holds if the driver answers as link.stet describes.

The rules under "Readings" and "Damage" are proved one step at a time. That the steps join up is only tested: that a latched sample comes out of the reading, that `collect` saves every sound window of a damaged reply, and that a counted error gets into a report.

**A module**
- Whatever bytes it's sent, it passes them on in order, and changes only its own window, the count of hops, the status field and the final checksum. It drops a scrap of four bytes or fewer.
- It never holds back more than four bytes in each direction, and never allocates as it latches or passes them.
- It writes its window only with the samples that it latched, only once, and only in a frame that asks for their tick, in its window's layout and at its position. It does write them in such a frame, over whatever was there, and seals them with their own tick and its own serial number.
- It keeps its latched samples through any frame that has no windows, except the one by which discovery gives it a window. `recover` and `accept` send only frames that leave it its samples, unless damage gets past the checksum.

**Windows**
- No two windows in a layout overlap, and a bus only ever offers a module the one that's laid out for its position and its number of channels.
- A module takes a window just when an intact frame offers one to its serial number, channels and position. So unless damage gets past the checksum, no two positions write the same byte, and each writes just where a reading looks for it. This supposes that two different chains don't get the same layout id when they're discovered.

**Spares**
- Only `accept` changes the list of modules, or offers a window to a module that isn't on it. It changes just the position that it's given, and none if it fails.
- It moves no window, and leaves alone the turning point and the record of which errors have been reported.
- It refuses just the positions past the end of the list as `not_listed`, and then changes nothing on the bus or the cable.
- On a clean cable, it lists the module that's at any other position. It fails just when that's behind a break or has another number of channels, and says which.
- A window that one module sealed never passes for that of another serial number, in the same layout, position and tick. So a spare that wasn't accepted isn't taken for the listed module, even if it holds the window.
- That an accepted spare is then delivered is only tested.

**Readings**
- The vessel sends each frame out with zeros in every window. A reading that has no `loss` is an intact frame that asked for this tick in this bus's layout.
- A reading `has` a module exactly when the reply that it's made from has that module's whole window, sealed for its listed serial number and this tick, and the module isn't behind the turning point. Damage elsewhere in the reply makes no difference. An intact reply to some other frame gives nothing.
- `absent()` lists all the other modules in order. `get` gives the number in a delivered window, and otherwise none. `samples()` lists what `get` gives for every hydrophone, in order.

**Damage**
- In each direction, a frame leaves a module intact exactly when it arrived intact. Any other leaves flagged, unless it's four bytes or fewer.
- A module, or the vessel, counts a frame once if it arrives damaged and not flagged, and otherwise doesn't count it. So the module behind a sound section never counts a frame again.
- Given the counters that an inspection read, each one's growth is put down to the wire that it watches. Reading them all in time, through noise and restarts, is only tested.
- A change to any one byte of an intact frame, or of a sealed window, is caught. A window that nobody wrote is never sealed, even with one byte changed.
- A section that's given up for noise is never the lead-in, and frames are then turned just ahead of it. That it's a noisy one is only tested.

**A clean break**
- On a clean cable, discovery finds the modules in order, as far as the break or the tail. `collect` gets its frame back from the last of them, unless the turning point is nearer.
- `inspect` and `recover` name that last module exactly, and `recover` gives up nothing for noise and lets frames go to the tail again. That their samples then come home is only tested.
- Their fault is the first module that isn't the one listed at its position, which includes one past the end of the list. Failing that, it's the broken section, or none if every listed module answers.
- None of this is proved if there's noise ahead of the break.

The claims that join the vessel's code to a module's are in proved.stet.

## What's only tested
- The whole bus against a model, through generated voyages that mix breaks, silence, glitches, noise, breaks in mid-frame, stalls, restarts, swapped modules, accepted spares and new discoveries. They check every sample, fault and count of errors.
- Finding a silent or noisy section, or a break that comes during an inspection, and that recovery gets samples flowing again. The tests include a fault that comes and goes, several faults at once, and noise on many sections or on one wire. Under noise it's a matter of odds, which fewer `attempts` make worse.
- Accepting a spare through a flipped bit or a break in mid-frame, and that other modules' unreported errors are still in the next report.
- What a damaged frame gives, for every flipped bit and every cut of a five-module cable's reply, and the shares that noise leaves on 480 modules.
- That under steady noise a sound section is never called silent or given up, and that a second recovery keeps a turning point that works. slow/every_seed.stet tries the first with many seeds on 480 modules.
- How recovery measures noise and chooses, and that it sends no extra frames if it meets no damage.
- That the checksums catch wider damage, under random noise. Each is a CRC-32C, so about one badly damaged frame or window in four billion would pass.
- That a window from another tick, layout or position isn't taken from a damaged frame. Its seal is sure to differ if just one of those does, and two ticks agree in their top 32 bits. Otherwise the odds are again one in four billion.
- That different chains get different layout ids. An id is a CRC-32C too, so about one pair of chains in four billion shares one. That only matters if a bus is still used after a different chain has been discovered.
- A break at every section of a 480-module cable and a spare at every position, and streaming against a plain version that builds the reply at once.

It hasn't been run on real hardware. A position or a buffer size that's out of range is a caller's mistake, and is checked at run time, though `accept` just refuses a position past the end of the list. So are some indexes and sums in the simulator, the bus and its readings.

## Speed
On one core of a recent Xeon, with 480 modules of 8 channels, the simulator discovers the chain in 30 ms, inspects it in 11 ms, and carries a 14 KB frame out and back in 0.55 ms. That's over three times as fast as sampling at 500 Hz. A byte at a time, a frame takes 250 ms. A recovery that measures noise takes about 0.2 s, or up to 2 s if the noise is very heavy. Each of these times grows with the square of the number of modules.

To time it, run `stet build bench/main.stet -o tmp/bench && tmp/bench 480 8 2000 16384`.
