// Chooses the module at which a recovery has frames turned around. `choose` follows the README's
// rule, a step at a time.
import ./controller { Controller }
import ./echo
import ./estimate
import ./frame { Position }
import ./layout { Layout }
import ./link { Link }
import ./noise { Stage }
import ./trial
import ./walk { Walk }

pub data TurningPoint {
  reach: Position,
  // The section just behind the reach, if it's that section's noise that frames are kept from.
  given_up_for_noise: Int? = none,
}

// The sections that have been measured, nearest first, and how far frames may go if none of them is
// given up.
data Measured { stages: List<Stage>, farthest: Size }

// `walk` is the inspection that the recovery has just made.
pub fn choose(
  edit controller: Controller,
  edit link: any Link,
  layout: Layout,
  walk: Walk,
) -> TurningPoint {
  require layout.modules.size >= 1
  claim controller.assignments == old controller.assignments
  claim if result.given_up_for_noise is some(section) {
    2 <= section and result.reach == section - 1
  }

  // If no frame has been damaged, it sends nothing, and only a silence keeps frames from the tail.
  claim if not old controller.has_seen_damage {
    identical(link, old link)
      and result.given_up_for_noise is none
      and (walk.ends_in_silence or result.reach == layout.modules.size)
  }

  // 1. Frames turn ahead of a section that the walk found silent, or else go to the tail. That
  //    stands unless a frame has come back damaged.
  first_choice = TurningPoint { reach: reach_after(walk, layout.modules.size) }
  if not controller.has_seen_damage { return first_choice }

  // 2. The noise is measured. The first choice stands if the cable fails meanwhile, or if no
  //    section is shown to be noisy, as when the trouble has passed.
  measured = measure(edit controller, edit link, layout, walk) else return first_choice
  if not measured.stages.any(stage => stage.is_shown_to_be_noisy()) { return first_choice }

  // 3. Frames turn ahead of a noisy section if that delivers clearly more.
  if noise.section_to_give_up(measured.stages) is some(section) {
    return TurningPoint { reach: section - 1, given_up_for_noise: section }
  }

  // 4. Otherwise they go through the noise, even if it's reported as a silence.
  TurningPoint { reach: measured.farthest }
}

// A silent lead-in has no module ahead of it, so frames may as well go on being sent to the tail.
fn reach_after(walk: Walk, tail: Position) -> Position {
  stops_short = walk.ends_in_silence and 1 <= walk.statuses.size < tail
  if stops_short { walk.statuses.size } else { tail }
}

// Measures by counters as far as modules can be heard, and by echoes behind that, since noise that
// stops a walk may still let many windows through. Returns none if the cable fails meanwhile.
fn measure(
  edit controller: Controller,
  edit link: any Link,
  layout: Layout,
  walk: Walk,
) -> Measured? {
  require layout.modules.size >= 1
  claim controller.assignments == old controller.assignments

  tail = layout.modules.size
  heard = walk.carry_on(edit controller, edit link, layout.id, tail)
  last_heard = min(heard.statuses.size, tail)
  match take trial.measure(edit controller, edit link, layout, last_heard) {
    // Only a break or the tail is behind these, and either turns frames around by itself.
    some(counted) if not heard.ends_in_silence => Measured { stages: counted, farthest: tail }
    some(counted) => {
      rest = estimate.stages_behind(edit controller, edit link, layout, last_heard)
      Measured.up_to_last(counted + rest)
    }

    // A counter couldn't be read. If probes still get that far, the cable hasn't failed, and a
    // module was only heard by luck. Then the whole cable is judged by echoes.
    none => {
      run = try echo.send_run(edit controller, edit link, layout, last_heard)
      if run.turned_at != last_heard { return none }
      Measured.up_to_last(estimate.stages_behind(edit controller, edit link, layout, 0))
    }
  }
}

// Echoes are followed until the tail or a silence, so frames mustn't go past the last stage.
fn Measured.up_to_last(take stages: List<Stage>) -> Measured {
  Measured { farthest: stages.size, stages }
}
