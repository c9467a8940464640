import ./tests/fixtures { identities }

test "windows are packed in order" {
  layout = Layout.new(identities([1, 16, 2]))
  windows = [1, 2, 3].map(position => (Int(layout.start(position)), Int(layout.end(position))))
  expect windows == [(0, 8), (8, 61), (61, 72)] and layout.body_size() == 72
}

test "the id changes with the modules' order, number and channels" {
  modules = identities([1, 1, 2])
  others = [modules.reversed(), identities([1, 1]), identities([1, 1, 3]), modules + modules]
  expect others.all(other => Layout.new(other).id != Layout.new(modules).id)
}

test "the longest chain fits in a frame" {
  layout = Layout.new(identities(List.filled(65_534, frame.Channels(16))))
  expect layout.body_size() == 65_534 * 53
}
