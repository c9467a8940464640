// Surveys through noise on a cable of 480 modules of 8 channels, and checks every sample.
import chainbus { Bus, Cable, Identity, Report, Sample }

const module_count = 480
const channels = 8
const ticks = 500

fn sound(tick: Int, position: Int, channel: Int) -> Sample {
  Sample((tick * 40_009 + position * 16 + channel) % (1 << 24) - (1 << 23))
}

fn check(holds: Bool, expected: Str) {
  if not holds { panic("expected {expected}") }
}

type Survey { cable: Cable, bus: Bus, tick: Int = 0 }

fn Survey.new() -> Survey {
  modules = List.filled_by(module_count, index => Identity { serial: u32(9000 - index), channels })
  var cable = Cable.new(modules)
  bus = Bus.discover(edit cable)
  Survey { cable, bus }
}

// Returns how many times each module is delivered in 500 ticks.
fn Survey.listen(edit self) -> List<Int> {
  var counts = List.filled(module_count, 0)
  for _ in 0..ticks {
    @tick += 1
    tick = @tick
    @cable.latch(u64(tick), (position, channel) => sound(tick, position, channel))
    reading = @bus.collect(edit @cable, u64(tick))
    for position in 1..=module_count {
      if not reading.has(position) { continue }
      counts[position - 1] += 1
      for channel in 0..channels {
        check(reading.get(position, channel) == sound(tick, position, channel), "the right sample")
      }
    }
  }

  counts
}

fn Survey.recover(edit self) -> Report { @bus.recover(edit @cable) }

// Checks that enough is delivered, and that recovery then gives nothing up.
fn Survey.go_through(edit self, name: Str, least_percent: F64) {
  percent = 100.0 * F64(@listen().sum()) / F64(ticks * module_count)
  Console.print("{name}: {percent.to_fixed(1)}% delivered")
  check(percent >= least_percent, "{least_percent}%")
  check(@recover().given_up_for_noise is none and @bus.reach == module_count, "nothing given up")
}

fn main() {
  var survey = Survey.new()
  survey.cable.set_condition(401, :noisy(100_000))
  survey.go_through("1 bit in 100,000 on section 401", 99.0)

  survey = Survey.new()
  for section in 1..=module_count { survey.cable.set_condition(section, :noisy(10_000_000)) }
  survey.go_through("1 bit in 10 million on every section", 97.0)

  survey = Survey.new()
  survey.cable.set_condition(41, :noisy(600))
  survey.go_through("1 bit in 600 on section 41", 45.0)

  survey = Survey.new()
  survey.cable.set_condition(401, :noisy(600))
  survey.cable.set_condition(450, :broken)
  report = survey.recover()
  Console.print("{report}")
  check(report.last_reachable?.position == 449 and report.fault == :broken(450), "the break")
  check(report.given_up_for_noise == 401, "section 401 given up")
  check(survey.listen() == List.filled(400, ticks) + List.filled(80, 0), "modules 1 to 400")

  for section in [401, 450] { survey.cable.set_condition(section, :sound) }
  check(survey.recover().given_up_for_noise is none, "nothing given up after the repair")
  check(survey.listen() == List.filled(module_count, ticks), "every module")
}
