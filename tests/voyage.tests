// Runs a cable through generated mishaps, beside a model that knows nothing of frames. It uses only
// what the package's users can.
import chainbus {
  Bus, Cable, Condition, Direction, Fault, Identity, NotAccepted, Report, Sample, Station,
}
import ./ledger { Ledger }

const size = 4

type Place = Int where 1 <= it <= size
type State = sound | broken | silent

type Step =
  | set(Place, State)
  | restart(Place)
  | swap(Place, Place)
  // Puts in a spare, which differs from the first module there in its serial or in its channels.
  | replace(Place, Bool)
  | turn_at(Place)
  | act(Action)

// What the vessel does that sends frames.
type Action = collect | stall(Place) | inspect | recover | accept(Place) | discover(Place)

// What happens to a sound section during one action. Where a glitch or a break comes is taken
// modulo the length of the action's frames.
type Mishap = glitch(Direction, u16) | noise | snap(u8)

type Event = calm(Step) | rough(Action, Place, Mishap)

type Model {
  sections: [State; size] = [State.sound; size],
  plugged: List<Identity>,
  discovered: List<Identity>,
  // Those modules, with any that have been accepted in their places.
  listed: List<Identity>,
  // The chain in which each module was given its window, or an empty list if it has none.
  windows: List<List<Identity>>,
  reach: Int = size,
}

// How many modules are ahead of the first section that isn't sound.
fn Model.reachable(self) -> Int { @sections.find_where(state => state is not :sound) else size }

fn Model.ends_in_silence(self) -> Bool { @sections.get(@reachable()) == :silent }

fn Model.is_in_place(self, position: Place) -> Bool {
  @listed.get(position - 1) == @plugged[position - 1]
}

fn Model.has_window(self, position: Place) -> Bool {
  @is_in_place(position) and @windows[position - 1] == @discovered
}

// The module that turns samples around, or 0 if they don't come back.
fn Model.turner(self) -> Int {
  if @ends_in_silence() and @reach > @reachable() { 0 } else { min(@reach, @reachable()) }
}

fn Model.fault(self) -> Fault? {
  last = @reachable()
  for position in 1..=last {
    if not @is_in_place(position) { return :changed(position) }
  }

  if @ends_in_silence() { return :silent(last + 1) }
  if last < @discovered.size { :broken(last + 1) } else { none }
}

// The modules that a recovery would give their windows back.
fn Model.without_window(self) -> List<Int> {
  List
    .filled_by(@reachable(), index => Int(index + 1))
    .filter(position => @is_in_place(position) and not @has_window(position))
}

fn Model.refusal(self, position: Place) -> NotAccepted? {
  if position > @listed.size { return :not_listed(position) }
  if position > @reachable() { return :unreachable(position) }
  identity = @plugged[position - 1]
  channels = @discovered[position - 1].channels
  if identity.channels == channels { return none }
  :wrong_channels(Station { position, identity }, channels)
}

fn identity(position: Place) -> Identity {
  Identity { serial: u32(50 - position), channels: position }
}

// No two hydrophones ever hear the same thing, and none hears the same thing twice.
fn unique_sample(moment: Int, position: Int, channel: Int) -> Sample {
  Sample(moment * -1000 + position * 20 + channel)
}

// The ticks start again at each discovery, as if the vessel had restarted, but the moments don't.
type Voyage {
  cable: Cable,
  bus: Bus,
  attempts: Int,
  model: Model,
  ledger: Ledger = Ledger.new(size),
  tick: u64 = 0,
  moment: Int = 0,
}

// What a mishap does to the next frame of samples. A flip is of a bit in the byte at this offset.
type Risk = safe | noise | flip(Place, Direction, Int) | cut

// Whether a module that has samples to send is delivered, or none if it may or may not be.
fn Model.delivers(self, position: Place, risk: Risk) -> Bool? {
  if position > min(@reach, @reachable()) or not @has_window(position) { return false }
  comes_back = @turner() > 0
  match risk {
    :safe => comes_back
    :noise | :cut => none

    // A damaged header may send a frame into a silent section, or turn it around short of one.
    :flip(section, :outbound, 0..=16) => if position < section and not @ends_in_silence() {
      true
    } else {
      none
    }
    :flip(section, direction, at) => {
      start = 31 + @discovered[..position - 1].sum(module => 5 + 3 * module.channels)
      is_in_window = start <= at < start + 5 + 3 * @discovered[position - 1].channels
      is_written = direction is :returning or position < section
      comes_back and not (is_in_window and is_written)
    }
  }
}

fn Voyage.new(is_bytewise: Bool, attempts: Int, seed: u64 = 0) -> Voyage {
  plugged = List.filled_by(size, index => identity(index + 1))
  var cable = Cable.new(plugged, if is_bytewise { 1 } else { 1000 }, seed)
  bus = Bus.discover(edit cable, attempts: attempts)
  model = Model {
    plugged,
    discovered: plugged,
    listed: plugged,
    windows: List.filled(size, plugged),
  }

  Voyage { cable, bus, attempts, model }
}

fn Voyage.run(edit self, step: Step) {
  match step {
    :set(section, state) => @set(section, state)
    :restart(position) => @plug(position, @model.plugged[position - 1])
    :swap(one, other) => {
      moved = @model.plugged[one - 1]
      @plug(one, @model.plugged[other - 1])
      @plug(other, moved)
    }
    :replace(position, true) => @plug(position, Identity { ..identity(position), serial: 7 })
    :replace(position, false) => @plug(position, Identity { ..identity(position), channels: 5 })
    :turn_at(position) => {
      @model.reach = min(position, @model.discovered.size)
      @bus.turn_at(@model.reach)
    }
    :act(action) => @act(action, :safe)
  }
}

fn Voyage.act(edit self, action: Action, risk: Risk) {
  match action {
    :collect => @collect(none, risk)
    :stall(position) => @collect(position, risk)
    :inspect => @inspect()
    :recover => @recover()
    :accept(position) => @accept(position)
    :discover(up_to) => @discover(up_to)
  }
}

// Mends a section, and has a mishap strike it during an action. Short frames are sent again, so
// only samples can be lost, and a report has to be the one that a calm cable would give.
fn Voyage.weather(edit self, action: Action, section: Place, mishap: Mishap) {
  @set(section, :sound)
  is_collecting = action is :collect | :stall(_)
  frame_size = if is_collecting { @bus.frame_size() } else { 35 }
  farthest = match action {
    :collect | :stall(_) => @model.reach
    :inspect | :recover => size
    :accept(position) => if position <= @model.listed.size { position } else { 0 }
    :discover(up_to) => up_to
  }

  goes_out = section <= min(farthest, @model.reachable())

  // Only a walk tries nearer modules if its frames go into a silent section.
  is_swallowed = @model.ends_in_silence() and farthest > @model.reachable()
  comes_back = goes_out and not (is_swallowed and (is_collecting or action is :accept(_)))
  match mishap {
    :glitch(direction, bit) => {
      flipped = bit % (8 * frame_size)
      @cable.set_condition(section, :glitch(direction, flipped))
      is_hit = if direction is :outbound { goes_out } else { comes_back }

      // Damage on the way into the vessel is counted by the bus that sent the frame.
      is_new_bus = action is :discover(_) and section == 1 and direction is :returning
      if is_hit and not is_new_bus { @ledger.add(section, direction, 1, 1) }
      @act(action, if is_hit { :flip(section, direction, flipped / 8) } else { :safe })
    }
    :noise => {
      // This spoils about one probe in five, which is far too few to pass for silence.
      @cable.set_condition(section, :noisy(3000))
      if goes_out { @ledger.start_noise(section) }
      @act(action, if goes_out { :noise } else { :safe })
    }
    :snap(bytes) => {
      @cable.set_condition(section, :breaking(bytes % (2 * frame_size)))
      if goes_out {
        for direction in Direction.all { @ledger.add(section, direction, 0, 1) }

        // A frame of samples may bring some home from behind the section before it breaks.
        if not is_collecting { @model.sections[section - 1] = :broken }
      }

      @act(action, if goes_out { :cut } else { :safe })
    }
  }

  @set(section, if mishap is :snap(_) { :broken } else { :sound })
  @ledger.end_mishap()
}

fn Voyage.set(edit self, section: Place, state: State) {
  @model.sections[section - 1] = state
  @cable.set_condition(section, match state {
    :sound => Condition.sound
    :broken => :broken
    :silent => :silent
  })
}

fn Voyage.plug(edit self, position: Place, module: Identity) {
  @model.plugged[position - 1] = module
  @model.windows[position - 1] = []
  @ledger.restart(position)
  @cable.replace(position, module)
}

fn Voyage.collect(edit self, stalled: Place?, risk: Risk) {
  @tick += 1
  @moment += 1
  moment = @moment
  @cable.latch(@tick, (position, channel) => {
    if stalled == position { none } else { unique_sample(moment, position, channel) }
  })

  reading = @bus.collect(edit @cable, @tick)
  met = if risk is :noise and reading.loss is none { Risk.safe } else { risk }
  turner = if met is :safe { @model.turner() } else { 0 }
  expect reading.reached == turner and (reading.loss is none) == (turner > 0)

  var samples = List<Sample?>(), absent = List<Int>()
  for index, module in @model.discovered {
    position = index + 1
    is_heard = stalled != position and (@model.delivers(position, met) else reading.has(position))
    if not is_heard { absent.push(position) }
    for channel in 0..module.channels {
      samples.push(if is_heard { unique_sample(moment, position, channel) } else { none })
    }
  }

  expect reading.samples() == samples and reading.absent().map(position => Int(position)) == absent
}

fn Voyage.check(edit self, report: Report) {
  last = @model.reachable()
  expect (report.last_reachable?.position else 0) == last
  expect report.last_reachable?.identity == @model.plugged.get(last - 1)
  expect report.fault == @model.fault()
  @ledger.settle(report.errors, last)
}

fn Voyage.inspect(edit self) {
  report = @bus.inspect(edit @cable)
  @check(report)
  expect report.without_window == @model.without_window() and report.given_up_for_noise is none
}

fn Voyage.recover(edit self) {
  report = @bus.recover(edit @cable)
  @check(report)
  expect report.without_window.is_empty()

  edit model = @model
  for position in model.without_window() { model.windows[position - 1] = model.discovered }
  stops_short = model.ends_in_silence() and model.reachable() > 0
  model.reach = min(if stops_short { model.reachable() } else { size }, model.discovered.size)

  // This noise costs about a tenth of the samples, so turning ahead of it can only be clearly
  // better if that gives up no module that would be delivered.
  if report.given_up_for_noise is some(section) {
    expect section == @ledger.noisy_section
    expect any position in 1..section { model.has_window(position) }
    expect every position in section..=model.reachable() { not model.has_window(position) }
    model.reach = section - 1
  }

  expect @bus.reach == model.reach
}

fn Voyage.accept(edit self, position: Place) {
  refusal = @model.refusal(position)
  @bus.accept(edit @cable, position) catch failure {
    expect failure == refusal and @bus.modules() == @model.listed and @bus.reach == @model.reach
    return
  }

  edit model = @model
  model.listed[position - 1] = model.plugged[position - 1]
  model.windows[position - 1] = model.discovered
  expect refusal is none and @bus.modules() == model.listed and @bus.reach == model.reach
}

// The vessel keeps its old bus if a discovery fails.
fn Voyage.discover(edit self, up_to: Place) {
  found = min(up_to, @model.reachable())
  is_silent = @model.ends_in_silence() and found < up_to
  @bus = Bus.discover(edit @cable, up_to, @attempts) catch failure {
    expect is_silent or found == 0
    expect failure == if is_silent { :silent(found + 1) } else { :no_modules }
    return
  }

  expect not is_silent and @bus.modules() == @model.plugged[..found]
  @tick = 0
  @ledger.discover(found)
  edit model = @model
  model.discovered = copy model.plugged[..found]
  model.listed = model.discovered
  model.reach = found
  for index in 0..found { model.windows[index] = model.discovered }
}

// Whatever has happened, a cable that's mended reports all that it owes, and then works again.
fn Voyage.come_home(edit self) {
  for section in 1..=size { @set(section, :sound) }
  for action in [Action.recover, :collect, :inspect, :discover(size), :collect] {
    @act(action, :safe)
  }
}

test "the bus agrees with the model" (steps: List<Step>, is_bytewise: Bool) {
  var voyage = Voyage.new(is_bytewise, attempts: 1)
  for step in steps { voyage.run(step) }
}

test "the bus agrees with the model through glitches, noise and breaks in mid-frame" (
  events: List<Event>,
  is_bytewise: Bool,
  seed: u64,
) {
  var voyage = Voyage.new(is_bytewise, attempts: 64, seed)
  for event in events {
    match event {
      :calm(step) => voyage.run(step)
      :rough(action, section, mishap) => voyage.weather(action, section, mishap)
    }
  }

  voyage.come_home()
}

test "light noise is given up if only changed modules are behind it" {
  var voyage = Voyage.new(false, attempts: 64, 2)
  voyage.run(:replace(1, false))
  voyage.weather(:discover(3), 1, :noise)
  voyage.run(:swap(2, 3))
  voyage.weather(:recover, 3, :noise)
  expect voyage.bus.reach == 2
  voyage.come_home()
}

test "every mishap meets every action, after every other kind of trouble" {
  var voyage = Voyage.new(each(false, true), attempts: 64)
  voyage.run(
    each(
      Step.set(3, :broken),
      :set(3, :silent),
      :restart(2),
      :swap(2, 3),
      :replace(3, true),
      :turn_at(2),
    )
  )
  action = each(Action.collect, :inspect, :recover, :accept(3), :discover(2), :discover(size))
  mishap = each(Mishap.glitch(:outbound, 17), :glitch(:returning, 270), :noise, :snap(3), :snap(50))
  voyage.weather(action, each(Place(1), 2, 4), mishap)
  voyage.act(:collect, :safe)
  voyage.come_home()
}
