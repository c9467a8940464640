// Returns a cable of 8-channel modules. Each fault is a section and its mean bits between errors.
fn cable(size: Size, faults: [(Int, Int)]) -> List<Stage> {
  var stages = List.filled(size, Stage { channels: 8 })
  for (section, spacing) in faults {
    share = (1.0 - 1.0 / F64(spacing)).powi(280)
    stages[section - 1] = Stage { outbound: share, returning: share, channels: 8 }
  }

  stages
}

test "noise is given up just where that clearly pays" {
  expect section_to_give_up(cable(480, [(401, 600)])) == 401
  expect section_to_give_up(cable(480, [(480, 2000)])) == 480
  expect section_to_give_up(cable(480, [(41, 600)])) is none
  expect section_to_give_up(cable(480, [(401, 100_000)])) is none
  expect section_to_give_up(cable(480, [(480, 10_000)])) is none
}

test "of two noisy sections, the one that saves more is given up" {
  expect section_to_give_up(cable(480, [(301, 600), (401, 600)])) == 301
  expect section_to_give_up(cable(480, [(41, 600), (401, 600)])) == 401
  expect section_to_give_up(cable(480, [(400, 50_000), (401, 600)])) == 401
  expect section_to_give_up(cable(480, [(1, 600), (401, 600)])) == 401
}

test "the lead-in is never given up, and nor is a cable that has nothing to save" {
  expect section_to_give_up(cable(each(1, 5), [(1, each(1, 600))])) is none
  expect section_to_give_up(cable(5, [(1, 1), (3, 1)])) is none
  expect section_to_give_up([]) is none
}

test "a turning point is weighed by hydrophones, and only by those that would be heard" {
  var stages = cable(3, [(2, 600)])
  expect section_to_give_up(stages) is none
  if each(false, true) { stages[0].channels = 16 } else { stages[2].channels = none }
  stages[1].channels = 1
  expect section_to_give_up(stages) == 2
}

// The plain version follows each window along every wire that it crosses.
fn plain_samples(stages: [Stage]) -> F64 {
  var total = 0.0
  for position, module in stages {
    channels = module.channels else continue
    var samples = F64(channels)
    for index, stage in stages {
      window_bits = F64(24 * channels + 40)
      samples *= stage.outbound.pow((if index <= position { 120.0 } else { window_bits }) / 280.0)
      samples *= stage.returning.pow(window_bits / 280.0)
    }

    total += samples
  }

  total
}

test "the expected samples are the plain version's" (drawn: List<(u8, u8, Channels?)>) {
  stages = drawn.map(((outbound, returning, channels)) => Stage {
    outbound: 1.0 - F64(outbound) / 255.0,
    returning: 1.0 - F64(returning) / 255.0,
    channels,
  })

  for reach, samples in expected_samples(stages) {
    expect (samples - plain_samples(stages[..reach])).abs() < 1e-9
  }
}
