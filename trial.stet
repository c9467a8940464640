// Measures the noise on each section by the modules' counters. It only sends probes, so it uses up
// no latched samples.
import ./controller { Controller }
import ./frame { Position, Status }
import ./layout { Layout }
import ./link { Link }
import ./noise { Stage }
import ./tally { Tally }
import ./walk

// How many probes are sent to measure noise. It puts an estimate within a few percent.
const trial_size = 1024

// How often a module is probed for its counters. That's far more often than a walk tries, since the
// module may have been heard by luck.
const reading_tries = 16 * walk.hearing_tries

// Returns the first `count` sections and their modules, or none if one of those can no longer be
// heard. The modules' counters say how many of a run of probes each wire damaged.
pub fn measure(
  edit controller: Controller,
  edit link: any Link,
  layout: Layout,
  count: Size,
) -> List<Stage>? {
  require count <= layout.modules.size
  claim controller.assignments == old controller.assignments
  claim if result is some(stages) { stages.size == count }

  reach = Position.of(count) else return []

  // The counters are read from far to near, and then from near to far, so that they don't count the
  // probes that read the others.
  var before = List<Status>(), after = List<Status>(), failed_reads = List<Int>()
  for position in reverse 1..=reach {
    (status, _) = try read_status(edit controller, edit link, layout, position)
    before.push(status)
  }

  var tally = Tally.new(before.reversed(), controller.return_errors)
  probe = controller.next_probe(layout.id, reach)
  if controller.repeat(edit link, probe, trial_size, _ => :again).sent < trial_size { return none }

  lead_in_errors = controller.return_errors
  for position in 1..=reach {
    (status, failures) = try read_status(edit controller, edit link, layout, position)
    after.push(status)
    failed_reads.push(failures)
  }

  // A spare may hold a window that this bus didn't accept it for, and is then absent all the same.
  var stages = List.filled_by(after.size, index => {
    status = after[index]
    is_delivered = status.has_window and status.identity == layout.modules[index]
    Stage { channels: if is_delivered { status.identity.channels } else { none } }
  })

  for errors in tally.update(after, lead_in_errors) {
    // Damage to a header can send a probe farther than it was meant to go.
    edit stage = stages.get(errors.section - 1) else continue
    stage.outbound =
      noise.share_unharmed(errors.outbound, trial_size + failed_reads[errors.section - 1])
    stage.returning = noise.share_unharmed(errors.returning, trial_size)
  }

  stages
}

// Reads the counter of returning frames at a position, where 0 is the vessel.
pub fn read_return_errors(
  edit controller: Controller,
  edit link: any Link,
  layout: Layout,
  position: Size,
) -> u32? {
  if position == 0 { return controller.return_errors }
  (status, _) = try read_status(edit controller, edit link, layout, position)
  status.return_errors
}

// Returns a module's status, and how many probes failed before the one that brought it.
fn read_status(
  edit controller: Controller,
  edit link: any Link,
  layout: Layout,
  position: Position,
) -> (Status, Int)? {
  probe = controller.next_probe(layout.id, position)
  poll = controller.insist(edit link, probe, reading_tries)
  answer = try poll.latest
  if answer.reached == position { (answer.status, poll.sent - 1) } else { none }
}
