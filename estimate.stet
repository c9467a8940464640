// Estimates the noise behind the last module that can be heard, from the echoes that come back.
import ./controller { Controller }
import ./echo { Run }
import ./frame { Identity }
import ./layout { Layout }
import ./link { Link }
import ./noise { Stage }
import ./trial

// The sections from the end of the stretch before this one to the reach of a run.
data Stretch {
  end: Run,
  // How many of that run's replies a counter saw damaged here. Only the first stretch, which is a
  // single section, has a counter that can be read.
  counted: u32 = 0,
  // Whether this is a single section that's shown to be noisy.
  is_traced: Bool,
}

// Returns the stages behind the `heard` modules, as far as the tail or a section that swallows most
// probes.
pub fn stages_behind(
  edit controller: Controller,
  edit link: any Link,
  layout: Layout,
  heard: Size,
) -> List<Stage> {
  require heard < layout.modules.size
  claim controller.assignments == old controller.assignments
  claim heard + result.size <= layout.modules.size

  (first, counted) = send_counted_run(edit controller, edit link, layout, heard) else return []
  start = echo.send_run(edit controller, edit link, layout, heard) else return []
  stretches = find_stretches(edit controller, edit link, layout, start, first, counted)
  share_out(start, stretches, layout.modules)
}

// Sends a run across the section behind the `heard` modules. Returns it, and how many of its
// replies were counted as damaged there.
fn send_counted_run(
  edit controller: Controller,
  edit link: any Link,
  layout: Layout,
  heard: Size,
) -> (Run, u32)? {
  claim controller.assignments == old controller.assignments
  claim if result is some((run, _)) { run.reach == heard + 1 }

  before = trial.read_return_errors(edit controller, edit link, layout, heard)
  run = try echo.send_run(edit controller, edit link, layout, heard + 1)
  after = trial.read_return_errors(edit controller, edit link, layout, heard)

  // A module that was only heard by luck may not give its counter, and then echoes have to do.
  (run, if before is some(earlier) and after is some(later) { later -% earlier } else { 0 })
}

// Divides the cable behind `start` wherever echoes fall off, and tries to trace each fall.
fn find_stretches(
  edit controller: Controller,
  edit link: any Link,
  layout: Layout,
  start: Run,
  first: Run,
  counted_in_first: u32,
) -> List<Stretch> {
  require first.reach <= layout.modules.size
  claim controller.assignments == old controller.assignments
  claim every stretch in result { stretch.end.reach <= layout.modules.size }

  var stretches = List<Stretch>(), near = start
  for far in echo.search(edit controller, edit link, layout, first) {
    counted = if stretches.is_empty() { counted_in_first } else { 0 }
    is_traced = counted > 0 or echo.shows_noise(edit controller, edit link, layout, near, far)
    stretches.push(Stretch { end: far, counted, is_traced })
    near = far
  }

  stretches
}

// Splits each stretch's loss evenly among its wires. Its modules are taken to have windows, unless
// they're behind a break.
fn share_out(start: Run, stretches: [Stretch], modules: [Identity]) -> List<Stage> {
  require start.reach <= modules.size
  require stretches.all(stretch => stretch.end.reach <= modules.size)
  claim start.reach + result.size <= modules.size

  var stages = List<Stage>(), fewest = start.echoes
  for stretch in stretches {
    // Echoes only rise by chance, so a fall is taken from the fewest so far.
    (from, end) = (start.reach + stages.size, stretch.end)
    odds = if end.echoes < fewest { F64(end.echoes) / F64(fewest) } else { 1.0 }
    share = noise.probe_share(echo.bits * (end.reach - from), odds)
    for index in from..end.reach {
      stages.push(Stage {
        outbound: share,
        // A counter may show that its own wire is worse than that.
        returning: min(share, noise.share_unharmed(stretch.counted, end.sent)),
        channels: if index < end.turned_at { modules[index].channels } else { none },
        is_guess: not stretch.is_traced,
      })
    }

    fewest = min(fewest, end.echoes)
  }

  stages
}
