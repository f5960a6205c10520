import random

fn to_belem(climbs: Climbs, hold: Size = 0) -> Order { Order { climbs, landing: :belem, hold } }

test "held baskets go out on the next morning as day-old fruit" {
  var rng = random.new(1), picker = Picker.new()
  expect picker.work(to_belem(4, hold: 3), :fair, edit rng)
    == Split { load: Load { landing: :belem, fresh: 5, day_old: 0 }, stored: 3, spoiled: 0 }
  expect picker.work(to_belem(1), :fair, edit rng)
    == Split { load: Load { landing: :belem, fresh: 2, day_old: 3 }, stored: 0, spoiled: 0 }
  expect (picker.picked, picker.sold, picker.stored, picker.spoiled) == (10, 10, 0, 0)
}

test "fresh baskets are held first, and a day-old one that is held spoils" {
  expect Means { weather: :fair, ripe: 5, stored: 4 }.split(to_belem(1, hold: 3))
    == Split { load: Load { landing: :belem, fresh: 0, day_old: 3 }, stored: 2, spoiled: 1 }
}

test "a hot night spoils half of what is held, rounded down" {
  split = Means { weather: :hot, ripe: 5, stored: 0 }.split(to_belem(3, hold: 5))
  expect (split.stored, split.spoiled) == (3, 2)
}

test "an order is limited by the weather, the ripe palms and the baskets" {
  means = Means { weather: :rain, ripe: 1, stored: 3 }
  expect Means { ..means, ripe: each(2, 12) }.refusal(to_belem(3)) == :over_climb_limit(2)
  expect means.refusal(to_belem(3)) == :too_few_ripe(1)
  expect means.refusal(to_belem(2)) == :too_few_ripe(1)
  expect means.refusal(to_belem(1, hold: 6)) == :too_few_baskets(5)
  expect means.refusal(to_belem(1, hold: 5)) is none
}

test "a bare grove isn't told that it can climb two palms in the rain" {
  expect Means { weather: :rain, ripe: 0, stored: 0 }.refusal(to_belem(3)) == :too_few_ripe(0)
}

test "each climb is paid for, even if nothing is sold" {
  prices = Prices { fresh: 40, day_old: 30 }
  expect earnings(2, Load { landing: :combu, fresh: 4, day_old: 1 }, prices) == 160
  expect earnings(2, Load { landing: :combu, fresh: 0, day_old: 0 }, prices) == -30
}

test "climbing flat out leaves nothing to pick on the third morning" (seed: u32) {
  var rng = random.new(seed), picker = Picker.new()
  for _ in 0..2 { _ = picker.work(to_belem(6), :fair, edit rng) }
  expect picker.means(:fair).refusal(to_belem(1)) == :too_few_ripe(0)
}
