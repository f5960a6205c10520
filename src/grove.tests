import random

test "a stripped grove is bare for two more mornings, and ripe by the fifth" (seed: u32) {
  var rng = random.new(seed), grove = Grove.new()
  expect grove.strip(12, edit rng) == 24
  for _ in 0..3 {
    expect grove.ripe() == 0
    grove.pass_night()
  }

  for _ in 0..2 { grove.pass_night() }
  expect grove.ripe() == 12
}

test "climbing passes over the palms that are still bare" {
  var rng = random.new(1), grove = Grove { waits: [1, 0, 2, 0, 5, 5, 5, 5, 5, 5, 5, 0] }
  expect grove.strip(2, edit rng) == 4
  expect grove.ripe() == 1
  expect grove.ripening_in(1) == 1 and grove.ripening_in(2) == 1
}

test "palms take three, four or five nights" {
  var rng = random.new(1), grove = Grove.new()
  _ = grove.strip(12, edit rng)
  expect Set.of(grove.waits.map(wait => Int(wait))) == Set.of([3, 4, 5])
}
