import ./tests/fixtures { identities }

fn run(reach: Size, echoes: Size) -> Run { Run { reach, sent: 1000, echoes, turned_at: reach } }

// Returns the stages behind module 1 of five, from which every probe comes back.
fn stages_of(stretches: [Stretch]) -> List<Stage> {
  share_out(run(1, 1000), stretches, identities([1, 2, 3, 4, 5]))
}

test "a loss that isn't traced is spread over its stretch, and shows no section to be noisy" {
  stages = stages_of([Stretch { end: run(5, 250), is_traced: false }])
  expect stages.map(stage => stage.channels) == [2, 3, 4, 5]
  expect stages.all(stage => stage.loses_probes() and not stage.is_shown_to_be_noisy())

  // An echo is 120 of a probe's 280 bits, and crosses eight wires here.
  expect stages.all(stage => stage.outbound == stages[0].outbound == stage.returning)
  expect (stages[0].outbound.pow(8.0 * 120.0 / 280.0) - 0.25).abs() < 1e-9
}

test "a counter's damage is put down to its own wire, even if no echo is lost" {
  expect stages_of([Stretch { end: run(2, 1000), counted: 500, is_traced: true }])
    == [Stage { returning: 0.5, channels: 2 }]
}

test "echoes that rise by chance and fall back aren't a loss" {
  stretches = [run(2, 500), run(3, 520), run(4, 500)].map(end => Stretch { end, is_traced: false })
  expect stages_of(stretches).map(stage => stage.loses_probes()) == [true, false, false]
}

test "modules behind the place where echoes were turned around have no samples to give" {
  stages = stages_of([Stretch { end: Run { ..run(5, 1000), turned_at: 3 }, is_traced: false }])
  expect stages.map(stage => stage.channels) == [2, 3, none, none]
}
