test "a glitch flips one bit, in one direction, once" {
  var section = Section.new(random.new(0)), bytes = [u8(0); 2]
  section.set_condition(:glitch(:returning, 25))
  for direction in [Direction.outbound, :outbound, :returning] {
    expect section.carry(direction, edit bytes) == 2 and bytes == [0, 0]
  }

  for _ in 0..3 {
    expect section.carry(:returning, edit bytes) == 2 and bytes == [0, 2]
  }
}

test "noise has the spacing that was asked for" {
  var section = Section.new(random.new(0)), bytes = List.filled(10_000, u8(0))
  (spacing, fewest, most) = each((1, 80_000, 80_000), (100, 740, 860))
  section.set_condition(:noisy(spacing))
  for start in 0..10_000 by 10 { _ = section.carry(:outbound, edit bytes[start..start + 10]) }
  expect fewest <= bytes.sum(byte => Int(byte.count_ones())) <= most
}
