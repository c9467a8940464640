# chainbus
This Stet package collects samples from the hydrophone modules in a towed cable, where each module is wired only to its neighbors. It finds the modules' order and gives each one a *window*, which is its own part of a shared frame. The vessel sends a frame down the cable, each module writes its samples as the frame streams past, and the last module turns the frame around. If a section of the cable fails, the modules ahead of it keep delivering, and a report says where the fault is.

The package has the vessel's side (`Bus`), the modules' firmware (`Module`) and a simulated cable (`Cable`). It hasn't been run on real hardware.

## Collecting samples
Make a program with `stet new survey tool empty`. In its folder, run `stet add PATH survey/chainbus`, where PATH is this package's folder. Then put this in src/main.stet, and run `stet run`.

```stet
import survey/chainbus { Bus, Cable, Identity, Sample }

fn main() {
  // A simulated cable of 300 modules, with 4 hydrophones in each.
  modules = List.filled_by(300, index => Identity { serial: u32(5001 + index), channels: 4 })
  var cable = Cable.new(modules), bus = Bus.discover(edit cable)

  cable.set_condition(213, :broken)
  cable.latch(1, (position, channel) => Sample(position * 10 + channel))
  reading = bus.collect(edit cable, 1)
  for position in [212, 213] {
    match reading.get(position, 3) {
      some(sample) => Console.print("module {position} heard {sample}")
      none => Console.print("module {position} is absent")
    }
  }

  if not reading.absent().is_empty() { Console.print("{bus.recover(edit cable)}") }
}
```
```text
module 212 heard 2123
module 213 is absent
the last reachable module is 212 (serial 5212); section 213 is broken
```

Modules are numbered from 1, starting at the vessel, and their channels from 0. Section n is the cable just ahead of module n, and section 1 is the *lead-in*. A *tick* is a time on the survey's sample clock. At each tick the modules *latch* their samples, which means that they hold them for the frame that asks for that tick.

| Call | What it does |
|-|-|
| `Bus.discover(edit link)` | It lists the modules in order, and gives each a window. |
| `bus.collect(edit link, tick)` | It sends one frame, once, and returns a `Reading`. Its `loss` says if anything went wrong. A damaged frame still gives the windows that weren't hit, and the other modules are absent. |
| `bus.inspect(edit link)` | It returns a `Report` of the last reachable module, the nearest fault and each section's new errors. It sends a short frame, called a *probe*, to each module, so don't call it on every tick. |
| `bus.recover(edit link)` | It inspects, gives restarted modules their windows back, and chooses the *turning point*, which is the module that turns frames around. |
| `bus.accept(edit link, position)` | It takes in the spare that's now at this position. |
| `bus.turn_at(position)` | It sets the turning point until the next recovery. The modules behind it are absent. |

The link is a `Cable`, or a driver of your own that implements `Link` (link.stet), and sensor.stet says how to run a `Module` on hardware. A `Cable` can make a section break, glitch, turn noisy or go *silent*, which means that it has a carrier but passes nothing. For a longer demo, run `stet build demo/main.stet -o tmp/demo && tmp/demo` in this folder.

## Taking in a spare
A spare is absent, and is reported as a change, until you accept its position. Recovery never does that for you.

```stet
import survey/chainbus { Bus, Cable, Identity }

fn main() {
  modules = List.filled_by(5, index => Identity { serial: u32(101 + index), channels: 8 })
  var cable = Cable.new(modules), bus = Bus.discover(edit cable)

  cable.replace(2, Identity { serial: 900, channels: 8 })
  Console.print("{bus.inspect(edit cable)}")
  bus.accept(edit cable, 2) catch refusal { Console.print("not accepted: {refusal}") }
  Console.print("module 2 is now serial {bus.modules()[1].serial}")
}
```
```text
the last reachable module is 5 (serial 105); the chain has changed at module 2
module 2 is now serial 900
```

From the next frame on, the spare is treated as if it had been discovered there, and nothing else moves. A refusal is one of these:

| `NotAccepted` | Why | What to do |
|-|-|-|
| `unreachable` | No answer comes from that position. | Inspect, to find the fault. |
| `wrong_channels` | The spare's number of channels doesn't match the window. | Use one that matches, or discover again. |
| `not_assigned` | The spare answered, but wasn't heard to take the window. | Try again. |
| `not_listed` | The position is past the end of the list. | Discover again. |

## How faults are handled
A probe is sent up to 64 times, or as many as the `attempts` that you give `discover`. If it never gets through, though there's a carrier, the report calls one section silent. Of the sections that are shown to be at fault, it names the one that loses the most probes (blame.stet).

Recovery chooses the turning point afresh each time, in four steps (turning.stet):
1. Frames are turned just ahead of a silent section, unless that's the lead-in, and otherwise go to the tail. If none of recovery's frames came back damaged, this choice stands, and no more are sent.
2. Otherwise it measures the noise. It reads the modules' error counters around 1,024 probes. Behind the last module that it can hear, it counts *echoes*, which are replies whose header is unharmed. If no section is shown to be noisy, or the cable fails before the counters are read, the first choice stands.
3. It works out how many samples each turning point would deliver. Going from the tail toward the vessel, it moves the turning point ahead of a noisy section whenever that should deliver over a tenth more than the best choice so far. The report names the section that's given up, which is never the lead-in.
4. If no section is worth giving up, frames go through the noise, as far as the tail or a real silence. So they may go past the last reachable module.

## Limits
**Building the cable**
- A chain has at most 65,534 modules, each with 1 to 16 channels of signed 24-bit samples. Choose hardware that fits. A module needs room for 4 passing bytes in each direction, and for a copy of the 17-byte header.
- Each window's checksum makes a frame take about a sixth longer with 8 channels a module, and nearly half as long again with 1 or 2. Check `bus.frame_size()` against your line's speed.
- You have to give the modules and the vessel a shared clock whose ticks don't repeat. If it's reset, discover again, or a repeated tick may bring an old sample.
- Power a module down before you move it, or its old errors are put down to its new section.

**Discovery**
- The tail has no terminator, so a break before or during discovery can pass for the tail. Check that `bus.modules()` has as many modules as you expect.
- Discovery fails on a silent section. Pass `up_to` to use the modules ahead of it.
- Discovery drops latched samples, so discover first and then latch.
- About one pair of chains in four billion shares a 32-bit layout id, and then an old bus can lose samples that recovery doesn't bring back. Stop using a bus once another chain has been discovered.

**Reports**
- A dead module looks like a break in the section ahead of it, so check both.
- A section that's called silent may only be noisy. It may be any one of many lightly noisy sections, even in place of a real silence behind them. Look at the report's errors too, and inspect again after each repair.
- Noise can get a sound section called silent if you allow fewer than about 32 attempts, so keep the default. At any number, so can an outage that ends while very heavy noise is being located, so inspect twice before you haul in.
- Replacing or restarting a module loses the errors that it hasn't reported, so inspect first. A restart can hide later errors too: if 3 were reported, and the module restarts and counts 3 more, the next report has none. So inspect afterward as well.
- A module's 32-bit counter can wrap and hide errors, so inspect a noisy cable regularly.
- A frame that's cut less than 4 bytes past the end of a window can lose that window too. The module is marked absent for that tick, and you needn't do anything.

**Recovery**
- Noise that spoils none of recovery's frames is missed, even if an earlier recovery found it. That's likeliest near the tail, which the fewest probes reach. If samples are still being lost, recover again or use `turn_at`.
- Noise that echoes can't trace to one section is gone through, even if it was given up before. Behind a lead-in with 1 error in 250 bits, a section with 1 in 1,000 is found about half the time, and heavier noise on the lead-in hides more. Mend the nearer fault, or use `turn_at`.
- Recovery supposes that bit errors are independent and steady. With such noise on both wires of one section, the other choice never delivered half as much again in our trials, unless the noise was missed. The simulator's errors are more evenly spaced, and in heavy noise the other choice can be many times better. Compare the two with `turn_at`, and keep the better.
- With one very noisy wire, recovery may turn frames though going through delivers several times as much. In one trial it got 32 samples a tick in place of 118. If giving up a section costs you many modules, try `turn_at` with the last listed one.
- A break that comes while recovery measures noise isn't in that recovery's report. If it comes late, a noisy section may still be given up. Inspect if more modules are absent than the report explains, and recover again after the repair.
- Behind noise that's reported as silence, a spare can't be accepted and a restarted module doesn't get its window back, even if frames go that far. Mend that section, and then accept and recover.

**A caller's mistakes**
- `turn_at` stops the program if its position is past the end of the list. A report's last reachable module can be such a position, as when a break that passed for the tail is mended. Compare it with `bus.modules().size` first.
- Any other position or buffer size that's out of range stops the program too, so keep to each function's `require`. Only `accept` just refuses a position past the end of the list.

## What's proved
The proofs are about calls that return. Some indexes and sums in the simulator, the bus and its readings are only checked as the program runs.

**A module** passes on whatever bytes it's sent in order, and changes only its own window and the shared bookkeeping fields. It drops a scrap of four bytes or fewer. It never holds back more than four bytes in each direction, and never allocates as it latches or passes them. It writes its latched samples once, and only in a frame that asks for their tick.

**Windows** never overlap, and each module writes just where a reading looks for it. Recovering and accepting use up no latched samples. These proofs suppose that no damage gets past a checksum, and that two chains don't share a layout id.

**A reading** has a module exactly when the reply has that module's whole window, and the module isn't behind the turning point. The window's own checksum has to be right for the listed serial number, the position, the layout and the tick. Damage elsewhere in the reply makes no difference, and an undamaged reply to some other frame gives nothing. Every frame leaves the vessel with zeros in its windows, so it has no old values to bring back.

**Damage** to any one byte of a frame or a window is caught, and a window that nobody wrote never passes. A module or the vessel counts a frame once if it arrives with new damage, and the module behind a sound section never counts it again. The growth of each counter that an inspection reads is put down to the wire that it watches. A section that's given up for noise is never the lead-in, and frames are turned just ahead of it.

**Spares** are only listed by `accept`, which changes just the position that it's given, and none if it fails. It leaves the windows, the turning point and the record of reported errors alone. A window that one module wrote never passes for that of another serial number.

**A clean cable** is one with no noise or silence ahead of its first break or its tail. On such a cable, discovery finds the modules in order, `collect` gets its frame back unless the lead-in is broken, and `inspect` and `recover` name the last reachable one exactly. Their fault is the first module that isn't the listed one, or else the break that cuts listed modules off. Recovery gives nothing up and lets frames go to the tail, and `accept` takes any spare that fits a listed position ahead of the break. This is proved for `Cable`, which runs the real firmware, and for any driver that answers as link.stet describes.

## What's only tested
- The rules about readings and damage are proved one step at a time, and that they join up is only tested. That includes that a latched sample comes out of a reading, that an accepted spare is delivered, and that a counted error gets into a report.
- Finding a silent or noisy section, or a break that comes during an inspection, is only tested. So is the rule that steady noise never gets a sound section called silent or given up, which rests on the odds in NOTES.md.
- How recovery measures noise and chooses a turning point is only tested, as is that one recovery brings back every module of a mended cable.
- That the checksums catch wider damage, or a window from another tick, layout or position, is only tested. Each is a CRC-32C, so about one such frame or window in four billion would pass.

The tests include generated voyages that compare the whole bus with a plain model, every flipped bit and every cut of a short frame, and a break at every section of a 480-module cable.

## Speed
With 480 modules of 8 channels, on one core of a recent Xeon, the simulator discovers the chain in 30 ms and inspects it in 11 ms. It carries a 14 KB frame out and back in 0.55 ms, which is over three times as fast as sampling at 500 Hz. A recovery that measures noise takes about 0.2 s, or up to 2 s if the noise is very heavy. These times grow with the square of the number of modules. To time it, run `stet build bench/main.stet -o tmp/bench && tmp/bench 480 8 2000 16384`.

## Working on the package
Start with chainbus.stet, which has all that a caller can use. The frame's format is described at the top of frame.stet and window.stet, and the rules that must always hold are in NOTES.md. Before a change lands, run `stet prove --thorough` and `stet test --thorough --scripts`.

| Where | What's there |
|-|-|
| x.tests, beside x.stet | These test that one module, and can see its private names. helpers.tests has the fake links that they share. |
| tests/ | These test the whole package as a caller sees it, with a file for each subject. `stet test` runs them. fixtures.stet has the `Survey` that tests and scripts share. |
| test/ | These are scripts, which are built and run as programs on cables of 480 modules. They only run with `--scripts`. |
| slow/ | This script takes minutes, so you run it by hand, as its first lines say. |
| proved.stet and proofs/ | These have the claims that join the vessel's code to a module's, and the longer lemmas. |
