// Runs a cable through generated mishaps, beside a model that knows nothing of frames. It uses only
// what the package's users can.
import chainbus { Bus, Cable, Condition, Identity, Sample }

const size = 4

type Place = Int where 1 <= it <= size
type State = sound | broken | silent
type Step = set(Place, State) | restart(Place) | collect | stall(Place) | turn_at(Place) | recover

type Model {
  sections: [State; size] = [State.sound; size],
  has_window: [Bool; size] = [true; size],
  reach: Int = size,
}

// How many modules are ahead of the first section that isn't sound.
fn Model.reachable(self) -> Int { @sections.find_where(state => state is not :sound) else size }

fn Model.ends_in(self) -> State? { @sections.get(@reachable()) }

fn Model.hears(self, position: Place) -> Bool {
  is_swallowed = @ends_in() == :silent and @reach > @reachable()
  not is_swallowed and position <= min(@reach, @reachable()) and @has_window[position - 1]
}

fn identity(position: Place) -> Identity {
  Identity { serial: u32(50 - position), channels: position }
}

fn sound(tick: Int, position: Int, channel: Int) -> Sample {
  Sample(tick * -1000 + position * 20 + channel)
}

fn check_samples(edit bus: Bus, edit cable: Cable, model: Model, tick: Int, stalled: Place?) {
  cable.latch(u64(tick), (position, channel) => {
    if stalled == position { none } else { sound(tick, position, channel) }
  })

  var expected = List<Sample?>()
  for position in 1..=size {
    is_heard = model.hears(position) and stalled != position
    for channel in 0..position {
      expected.push(if is_heard { sound(tick, position, channel) } else { none })
    }
  }

  expect bus.collect(edit cable, u64(tick)).samples() == expected
}

fn check_recovery(edit bus: Bus, edit cable: Cable, edit model: Model) {
  report = bus.recover(edit cable)
  last = model.reachable()
  expect report.last_reachable?.identity == if last == 0 { none } else { identity(last) }
  expect report.errors.is_empty() and report.without_window.is_empty()
  expect report.fault == match model.ends_in() {
    some(:broken) => :broken(last + 1)
    some(:silent) => :silent(last + 1)
    else => none
  }

  model.has_window[..last].fill(true)
  model.reach = if model.ends_in() == :silent and last > 0 { last } else { size }
}

test "the bus agrees with the model" (steps: List<Step>, is_bytewise: Bool) {
  identities = List.filled_by(size, index => identity(index + 1))
  var cable = Cable.new(identities, if is_bytewise { 1 } else { 1000 }), model = Model {}
  var bus = Bus.discover(edit cable, attempts: 1)
  for tick, step in steps {
    match step {
      :set(section, state) => {
        model.sections[section - 1] = state
        cable.set_condition(section, match state {
          :sound => Condition.sound
          :broken => :broken
          :silent => :silent
        })
      }
      :restart(position) => {
        model.has_window[position - 1] = false
        cable.replace(position, identity(position))
      }
      :collect => check_samples(edit bus, edit cable, model, tick, none)
      :stall(position) => check_samples(edit bus, edit cable, model, tick, position)
      :turn_at(position) => {
        model.reach = position
        bus.turn_at(position)
      }
      :recover => check_recovery(edit bus, edit cable, edit model)
    }
  }
}
