# chainbus
A daisy-chain bus for the hydrophone modules in a towed cable, as a Stet package. It numbers the modules by position, gives each a window in a shared frame, and lets each write its samples there as the frame streams past, four bytes late. If a section fails, the last good module turns frames around, and a report says where the fault is.

Add it to a program with `stet add PATH survey/chainbus`, where PATH is this folder.

```stet
import survey/chainbus { Bus, Cable, Identity, Sample }

fn main() {
  // A simulated cable of 300 modules, with 4 hydrophones in each.
  modules = List.filled_by(300, index => Identity { serial: u32(5001 + index), channels: 4 })
  var cable = Cable.new(modules), bus = Bus.discover(edit cable)

  cable.set_condition(213, :broken)
  cable.latch(1, (position, channel) => Sample(position * 10 + channel))
  reading = bus.collect(edit cable, 1)
  for position in [212, 213] {
    match reading.get(position, 3) {
      some(sample) => Console.print("module {position} heard {sample}")
      none => Console.print("module {position} is absent")
    }
  }

  if not reading.absent().is_empty() { Console.print("{bus.recover(edit cable)}") }
}
```
```text
module 212 heard 2123
module 213 is absent
the last reachable module is 212 (serial 5212); section 213 is broken
```

For a longer demo, run `stet build demo/main.stet -o tmp/demo && tmp/demo`.

## Using it
Modules are numbered from 1, starting at the vessel, and their channels from 0. Section n is the cable just ahead of module n. A sample is a signed 24-bit number, and a *tick* is the time on the survey's sample clock. The format allows 65,534 modules of 1 to 16 channels, and is described at the top of frame.stet.

| On the vessel | What it does |
|-|-|
| `Bus.discover(edit link)` | Finds the modules' order, and gives each a window. |
| `bus.collect(edit link, tick)` | Sends one frame, and returns a `Reading`. That has `get(position, channel)`, `samples()`, `absent()`, `reached`, and `loss` if the frame was lost. |
| `bus.inspect(edit link)` | Returns a `Report`, with the `last_reachable` module, the nearest `fault`, and each section's new `errors`. |
| `bus.recover(edit link)` | Inspects, gives restarted modules their windows back, and turns frames around ahead of a section that has a carrier but swallows them. |
| `bus.turn_at(position)` | Gives up the modules behind this one, as when a noisy section is spoiling every frame. |

An inspection takes a short round trip for each module, so do one when a reading changes, and not on every tick.

- **`Cable`** simulates a chain. `set_condition` makes a section break (even in the middle of a frame), go silent, glitch or turn noisy, and `replace` swaps or restarts a module. With `Cable.new(modules, burst: 1)`, each byte streams through the whole chain on its own.
- **`Link`** is the trait that a driver for real hardware implements, with `has_carrier` and `exchange` (link.stet).
- **`Module`** is one module's firmware, which Cable runs too. Give it samples with `latch`, and the state of the next section with `set_carrier`. Feed it outbound bytes with `pass` and `end`, and returning ones with `pass_back` and `end_back` (sensor.stet).

## What's proved
- Whatever bytes it's sent, a module passes them on in order, and changes only its own window, the count of hops, the status field and the final checksum.
- It never holds back more than four bytes in each direction, and never allocates as it latches or passes them.
- It writes its window only with the samples that it latched, only once, and only in a frame that asks for their tick.
- No two windows in a layout overlap. That each module is told the right one is only tested.
- A reading's `get` gives a sample exactly when the frame reached that module and its window is marked, and the sample is the number in that window. The frame is always one that asked for this tick and passed the checksum test.
- If probing finds just the modules ahead of a break, the report names the last of them and the section behind it. The probing is only tested.

## What's only tested
- Discovery, and finding a break: at every section of a 480-module cable, at every byte of a passing frame, and during an inspection.
- That the checksum test catches damage, and the counters blame the right wire: for every bit of a small frame, and under random noise. It's a CRC-32C, so about one badly damaged frame in four billion would pass it.
- Streaming, against a plain version that builds the reply at once. Recovery, `samples()` and `absent()`, against a model.

It hasn't been run on real hardware. A position or a buffer size that's out of range is a caller's mistake, and is checked at run time.

## Speed
On one core of a recent Xeon, with 480 modules of 8 channels, the simulator discovers the chain in 30 ms, inspects it in 11 ms, and carries a 12 KB frame out and back in 0.5 ms. That's four times as fast as sampling at 500 Hz. A byte at a time, a frame takes 170 ms. Each of these times grows with the square of the number of modules.

To time it, run `stet build bench/main.stet -o tmp/bench && tmp/bench 480 8 2000 16384`.
