// A daisy-chain bus for the hydrophone modules in a towed cable.
//
// A Bus runs on the vessel, and talks through a Link. A Module is the firmware of one module, and a
// Cable is a Link that simulates a chain of them. Modules are numbered from 1, starting at the
// vessel, and section n is the length of cable just ahead of module n.

pub module

import ./cable
import ./controller { Controller }
import ./frame { Command, Header, Status }
import ./layout { Layout }
import ./link
import ./reading
import ./report
import ./section
import ./sensor
import ./tally { Tally }
import ./turning
import ./walk { Walk }
import ./window

pub type Burst = cable.Burst

pub trait Link = link.Link

pub type Attempts = controller.Attempts
pub type Channels = frame.Channels
pub type Identity = frame.Identity
pub type Position = frame.Position
pub type Sample = window.Sample

pub type Loss = controller.Loss
pub type Reading = reading.Reading

pub type Fault = report.Fault
pub type Report = report.Report
pub type SectionErrors = tally.SectionErrors
pub type Station = report.Station

pub type Module = sensor.Module
pub type Route = sensor.Route
pub type Sent = sensor.Sent

pub type Cable = cable.Cable
pub type Condition = section.Condition
pub type Direction = section.Direction
pub type ErrorSpacing = section.ErrorSpacing

pub type DiscoveryFailed =
  // There's no carrier on the lead-in.
  | no_modules
  // Probes stopped coming back intact, and this section is shown to be at fault. As with
  // `Fault.silent`, it has a carrier, and may be just one of many lightly noisy sections.
  | silent(Int)
  // The module at this position was found, and then didn't take its window.
  | not_assigned(Int)
  | too_many_modules

DiscoveryFailed is Shown {
  fn text(self) -> Text {
    match self {
      :no_modules => "no module is connected"
      :silent(section) => "section {section} is silent"
      :not_assigned(position) => "module {position} didn't take its window"
      :too_many_modules => "the chain has more than {frame.max_modules} modules"
    }
  }
}

pub type NotAccepted =
  // No answer comes from this position. An inspection says where the fault is.
  | unreachable(Int)
  // This module answered, but its window is for this other number of channels.
  | wrong_channels(Station, Channels)
  // The module at this position answered, and then wasn't heard to take its window.
  | not_assigned(Int)
  // This position is past the end of the list, so it has no window. Discover the chain again.
  | not_listed(Int)

NotAccepted is Shown {
  fn text(self) -> Text {
    match self {
      :unreachable(position) => "module {position} can't be reached"
      :wrong_channels(found, channels) => "module {found.position} (serial {found.identity.serial})"
        + " has {found.identity.channels.with_noun("channel", "channels")}"
        + ", but its window is for {channels}"
      :not_assigned(position) => "module {position} didn't take its window"
      :not_listed(position) => "module {position} isn't listed, so discover the chain again"
    }
  }
}

pub type Bus {
  controller: Controller,
  layout: Frozen<Layout>,
  tally: Tally,
  // The position of the module that's told to turn samples around, if a break doesn't do it sooner.
  pub readonly reach: Position,
} where reach <= layout.modules.size
  // A bus keeps its windows, and has never offered a module any but the one for its position.
  claim every method { @layout.has_windows_of(old @layout) }
  claim every header in @controller.assignments { @layout.agrees_with(header) }

  // Only `accept` changes the list of modules, or offers a window to one that isn't on it.
  claim every method except [accept] { identical(@layout, old @layout) }
  claim every method except [accept, offer] {
    every sent in @controller.assignments {
      @layout.lists_module_of(sent) or (old @controller.assignments).has(sent)
    }
  }

// Numbers the modules by position, and gives each a window. To use the part of a cable that's ahead
// of a silent section, pass the last good position as `up_to`. Here and later, each short frame is
// sent up to `attempts` times.
pub fn Bus.discover(edit link: any Link, up_to: Position? = none, attempts: Attempts = 64) -> Bus
    fails DiscoveryFailed {
  claim if succeeds {
    every sent in result.controller.assignments { result.layout.lists_module_of(sent) }
  }

  // On a clean chain it finds every module in order, and only fails if there are none or too many.
  claim if (old link).clean_chain() is some(chain) {
    count = min(chain.size, up_to else 65_535)
    link.clean_chain() == chain
      and if 1 <= count <= 65_534 {
        succeeds and result.modules() == chain[..count] and result.reach == count
      } else {
        fails
      }
  }

  var controller = Controller.new(attempts)
  walk = Walk.along(edit controller, edit link, 0, up_to else frame.max_reach)
  if walk.statuses.size > frame.max_modules { fail :too_many_modules }
  if walk.ends_in_silence { fail :silent(walk.statuses.size + 1) }
  if walk.statuses.is_empty() { fail :no_modules }

  modules = walk.statuses.map(status => status.identity)
  var bus = Bus {
    tally: Tally.new(walk.statuses, controller.return_errors),
    controller,
    layout: Frozen.of(Layout.new(modules)),
    reach: modules.size,
  }

  for position in 1..=modules.size {
    if not bus.assign(edit link, position) { fail :not_assigned(position) }
  }

  bus
}

// The modules that were discovered or accepted, nearest first. The one at position n has index
// n - 1.
pub fn Bus.modules(self) -> [Identity] { @layout.modules }

// The size in bytes of a frame that collects samples.
pub fn Bus.frame_size(self) -> Size { frame.body_start + @layout.body_size() + frame.checksum_size }

// Sends one frame to collect the samples that the modules latched for this tick. If it's damaged,
// the reading has the modules whose own windows weren't.
pub fn Bus.collect(edit self, edit link: any Link, tick: u64) -> Reading {
  claim result.tick == tick and result.is_lost_or_from(tick)
  claim result.is_laid_out_by(@layout)

  // Modules behind the turning point are absent, wherever the frame really went.
  claim every position: Position { position <= @reach or not result.has(position) }

  // The last module ahead of a clean break turns the frame around, and the frame isn't lost.
  claim if (old link).clean_chain() is some(chain) {
    link.clean_chain() == chain and result.reached == min(@reach, chain.size)
  }

  header = Header { reach: u16(@reach), layout: @layout.id, command: :collect(tick) }
  Reading.of(tick, @layout, @reach, @controller.send(edit link, header, @layout.body_size()))
}

// Probes each module in turn, with a short frame for each, and reports where the chain ends and
// why.
pub fn Bus.inspect(edit self, edit link: any Link) -> Report {
  claim if (old link).clean_chain() is some(chain) and chain.size <= 65_534 {
    link.clean_chain() == chain and result.describes(chain, @modules())
  }

  @report_on(Walk.survey(edit @controller, edit link, @layout.id))
}

// Inspects the cable, and then gets as many samples flowing as it can. Modules that have lost their
// windows get them back. Frames are turned around ahead of a silent section, or of a noisy one if
// that delivers clearly more, or else allowed to go all the way. Returns the report, without the
// modules that have their windows again.
pub fn Bus.recover(edit self, edit link: any Link) -> Report {
  claim if (old link).clean_chain() is some(chain) and chain.size <= 65_534 {
    link.clean_chain() == chain
      and result.describes(chain, @modules())
      and result.without_window.is_empty()
      and result.given_up_for_noise is none
      and @reach == @modules().size
  }

  // It never assigns a window afresh, which would drop a module's samples.
  claim every sent in @controller.assignments {
    sent.command is :restore(_, _) or (old @controller.assignments).has(sent)
  }

  // A section that's said to be given up is the one just behind the turning point.
  claim if result.given_up_for_noise is some(section) { 2 <= section and @reach == section - 1 }

  walk = Walk.survey(edit @controller, edit link, @layout.id)
  var found = @report_on(walk)
  found.without_window.retain(position => not @restore(edit link, position))

  chosen = turning.choose(edit @controller, edit link, @layout, walk)
  @reach = chosen.reach
  found.given_up_for_noise = chosen.given_up_for_noise
  found
}

// Lists the module that's now at this position, such as a spare, and gives it that position's
// window. If that fails, the list is as it was. It uses up no latched samples, and leaves the
// turning point and any unreported errors alone.
pub fn Bus.accept(edit self, edit link: any Link, position: Int) fails NotAccepted {
  require position >= 1
  spec before = (old self).modules()
  claim @reach == old @reach and identical(@tally, old @tally)
  claim if fails { @modules() == before }
  claim @modules().size == before.size
    and every i, identity in @modules() { i == position - 1 or identity == before[i] }

  // Just the positions past the end of the list are refused as such, and without sending a frame.
  claim (fails :not_listed(at) and at == position) == (position > before.size)
  claim if position > before.size { identical(self, old self) and identical(link, old link) }

  // On a clean chain it lists the module that's there, unless that's out of reach or doesn't fit.
  claim if position <= before.size and (old link).clean_chain() is some(chain) {
    channels = before[position - 1].channels
    link.clean_chain() == chain and match chain.get(position - 1) {
      some(identity) => if identity.channels == channels {
        succeeds and @modules()[position - 1] == identity
      } else {
        fails :wrong_channels(found, expected)
          and found.position == position
          and found.identity == identity
          and expected == channels
      }
      none => fails :unreachable(at) and at == position
    }
  }

  // It never assigns a window afresh, which would drop a module's samples, or offers any but this
  // one.
  claim every sent in @controller.assignments {
    (sent.command is :restore(_, _) and sent.reach == position)
      or (old @controller.assignments).has(sent)
  }

  if position > @layout.modules.size { fail :not_listed(position) }

  probe = @controller.next_probe(@layout.id, position)
  answer = @controller.ask(edit link, probe) else fail :unreachable(position)
  if answer.reached != position { fail :unreachable(position) }

  listed = @layout.modules[position - 1]
  found = answer.status.identity
  if found == listed and answer.status.has_window { return }
  if found.channels != listed.channels {
    fail :wrong_channels(Station { position, identity: found }, listed.channels)
  }

  restore = Command.restore(found, @layout.start(position))
  if not @offer(edit link, position, restore) { fail :not_assigned(position) }
  @layout.edit_value(layout => layout.replace(position, found))
}

// Has this module turn samples around until the next `recover`. That gives up the modules behind
// it.
pub fn Bus.turn_at(edit self, position: Position) {
  require position <= @modules().size

  @reach = position
}

fn Bus.report_on(edit self, walk: Walk) -> Report {
  Report.of(@layout.modules, walk, @tally.update(walk.statuses, @controller.return_errors))
}

// Gives the listed module its window afresh, so that it drops its latched samples. Returns whether
// it took the window.
fn Bus.assign(edit self, edit link: any Link, position: Position) -> Bool {
  require position <= @layout.modules.size
  claim every sent in @controller.assignments {
    sent.command is :assign(_, _) or (old @controller.assignments).has(sent)
  }

  claim if (old link).clean_chain() is some(chain) {
    link.clean_chain() == chain
      and @controller.has_seen_damage == old @controller.has_seen_damage
      and result == (chain.get(position - 1) == @layout.modules[position - 1])
  }

  @offer(edit link, position, :assign(@layout.modules[position - 1], @layout.start(position)))
}

// Gives the listed module its window back, and leaves it its latched samples. Returns whether it
// took the window.
fn Bus.restore(edit self, edit link: any Link, position: Position) -> Bool {
  require position <= @layout.modules.size
  claim every sent in @controller.assignments {
    sent.command is :restore(_, _) or (old @controller.assignments).has(sent)
  }

  claim if (old link).clean_chain() is some(chain) {
    link.clean_chain() == chain
      and @controller.has_seen_damage == old @controller.has_seen_damage
      and result == (chain.get(position - 1) == @layout.modules[position - 1])
  }

  @offer(edit link, position, :restore(@layout.modules[position - 1], @layout.start(position)))
}

// Returns whether the module that a command names took the window at this position. A reply can
// only be intact if the frame was intact as it passed the module, so there's no separate
// acknowledgment.
fn Bus.offer(edit self, edit link: any Link, position: Position, command: Command) -> Bool {
  proved require @layout.agrees_with(Header { reach: u16(position), layout: @layout.id, command })

  header = Header { reach: u16(position), layout: @layout.id, command }
  answer = @controller.ask(edit link, header) else return false
  answer.reached == position and answer.status.identity == command.recipient()
}
