// Finds where probes are lost behind the last module that can be heard. No status comes back intact
// from there, so it counts echoes: replies whose header is unharmed, apart from the count of hops.
import ./controller { Controller }
import ./frame { header_size, hops_size }
import ./layout { Layout }
import ./link { Link }

// The bits that have to cross a section unharmed, out and back, to make an echo.
pub const bits = 2 * 8 * (header_size - hops_size)

// How many probes a run usually has.
const run_size = 1024

// A fall in echoes, in standard deviations, that's worth a closer look, and one that chance only
// gives once in a billion times.
const suspect_fall = 2.0
const sure_fall = 6.0

// What came of sending many probes with the same reach.
pub data Run {
  reach: Size,
  sent: Size,
  echoes: Size,
  // Where most echoes say that they were turned around, which is short of the reach if there's a
  // break. Through very heavy noise they may all be wrong.
  turned_at: Size,
}

// Returns none if most of the probes get no reply. A reach of 0 is the vessel, which loses nothing.
pub fn send_run(
  edit controller: Controller,
  edit link: any Link,
  layout: Layout,
  reach: Size,
  size: Size = run_size,
) -> Run? {
  claim controller.assignments == old controller.assignments
  claim if result is some(run) { run.reach == reach }

  if reach == 0 { return Run { reach, sent: size, echoes: size, turned_at: 0 } }
  probe = controller.next_probe(layout.id, reach)
  header = probe.encode()
  var hops = List<u16>(), unanswered = 0
  poll = controller.repeat(edit link, probe, size, reply => {
    bytes = match reply {
      :answered(answer) => answer.bytes[..]
      :lost(_, returned) => returned[..]
    }

    if bytes.is_empty() { unanswered += 1 }
    if bytes.slice(hops_size, header_size) == header[hops_size..] { hops.push(frame.hops(bytes)) }
    if unanswered > size / 2 { :stop } else { :again }
  })

  if poll.sent < size { return none }
  turned_at: Size = hops.sorted().get(hops.size / 2) else reach
  Run { reach, sent: size, echoes: hops.size, turned_at }
}

// Returns runs from this one to the tail, or to the module ahead of a silence, nearest first. It
// halves each stretch over which echoes seem to fall or replies stop, until that's a single
// section.
pub fn search(
  edit controller: Controller,
  edit link: any Link,
  layout: Layout,
  first: Run,
) -> List<Run> {
  require first.reach <= layout.modules.size
  claim controller.assignments == old controller.assignments
  claim every run in result { run.reach <= layout.modules.size }

  tail = layout.modules.size
  var runs: List<Run> = [first], near = first, farther = List<(Size, Run?)>()
  if near.reach < tail {
    farther.push((tail, send_run(edit controller, edit link, layout, tail)))
  }

  while farther.pop() is some((reach, run)) {
    invariant near.reach <= tail and every done in runs { done.reach <= tail }
    invariant every next in farther { next.0 <= tail and (next.1?.reach else 0) <= tail }

    is_even = run is some(far) and fall(near, far) <= suspect_fall
    if is_even or reach == near.reach + 1 {
      near = run else break
      runs.push(near)
    } else {
      middle = (near.reach + reach) / 2
      farther.extend([(reach, run), (middle, send_run(edit controller, edit link, layout, middle))])
    }
  }

  runs
}

// Whether there's just one section between two runs, and it's sure to be noisy. A search seeks out
// falls, lucky ones too, so this goes by two fresh and longer runs.
pub fn shows_noise(
  edit controller: Controller,
  edit link: any Link,
  layout: Layout,
  near: Run,
  far: Run,
) -> Bool {
  claim controller.assignments == old controller.assignments

  far.reach == near.reach + 1
    and fall(near, far) > suspect_fall
    and send_run(edit controller, edit link, layout, near.reach, 4 * run_size) is some(ahead)
    and send_run(edit controller, edit link, layout, far.reach, 4 * run_size) is some(behind)
    and fall(ahead, behind) > sure_fall
}

// How many standard deviations fewer echoes the second of two runs of the same size has.
fn fall(near: Run, far: Run) -> F64 {
  if far.echoes >= near.echoes { return 0.0 }
  both = F64(near.echoes + far.echoes)
  F64(near.echoes - far.echoes) / (both * (1.0 - both / F64(near.sent + far.sent))).sqrt()
}
