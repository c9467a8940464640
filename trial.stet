// Measures the noise on each section. It only sends probes, so it uses up no latched samples.
import ./controller { Answer, Controller }
import ./frame { Position, Status }
import ./layout { Layout }
import ./link { Link }
import ./noise { Stage }
import ./tally { Tally }

// How many probes are sent to measure noise. It puts an estimate within a few percent.
const trial_size = 1024

// How often a module that has answered before is asked again. It may have been heard by luck.
const reading_tries = 4096

// Returns the first `count` sections and their modules, or none if one of those can no longer be
// heard. The modules' counters say how many of a run of probes each wire damaged.
pub fn measure(
  edit controller: Controller,
  edit link: any Link,
  layout: Layout,
  count: Size,
) -> List<Stage>? {
  require count <= layout.modules.size
  claim controller.assignments == old controller.assignments
  claim if result is some(stages) { stages.size == count }

  reach = Position.of(count) else return []

  // The counters are read from far to near, and then from near to far, so that they don't count the
  // probes that read the others.
  var before = List<Status>(), after = List<Status>()
  for position in reverse 1..=reach {
    before.push(try read_status(edit controller, edit link, layout, position))
  }

  var tally = Tally.new(before.reversed(), controller.return_errors)
  probe = controller.next_probe(layout.id, reach)
  for _ in 0..trial_size {
    if not link.has_carrier() { return none }
    _ = controller.send(edit link, probe, 0)
  }

  lead_in_errors = controller.return_errors
  for position in 1..=reach {
    after.push(try read_status(edit controller, edit link, layout, position))
  }

  var stages = after.map(status => {
    Stage { channels: if status.has_window { status.identity.channels } else { none } }
  })

  for errors in tally.update(after, lead_in_errors) {
    // Damage to a header can send a probe farther than it was meant to go.
    edit stage = stages.get(errors.section - 1) else continue
    stage.outbound = share_unharmed(errors.outbound)
    stage.returning = share_unharmed(errors.returning)
  }

  stages
}

// A counter may also have counted some of the probes that were sent to read it.
fn share_unharmed(damaged: u32) -> F64 { F64(max(trial_size - Int(damaged), 0)) / F64(trial_size) }

fn read_status(
  edit controller: Controller,
  edit link: any Link,
  layout: Layout,
  position: Position,
) -> Status? {
  answer = try insist(edit controller, edit link, layout, position, reading_tries)
  if answer.reached == position { answer.status } else { none }
}

// Probes a module until something answers, the carrier goes or the tries run out.
fn insist(
  edit controller: Controller,
  edit link: any Link,
  layout: Layout,
  position: Position,
  tries: Size,
) -> Answer? {
  claim controller.assignments == old controller.assignments

  probe = controller.next_probe(layout.id, position)
  for _ in 0..tries {
    if not link.has_carrier() { break }
    if controller.send(edit link, probe, 0) is :answered(answer) { return answer }
  }

  none
}
