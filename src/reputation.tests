import random
import ./picker { Means, Picker }

fn after_climbing(history: [Climbs]) -> Reputation {
  var reputation = Reputation {}
  for climbs in history { reputation.record(climbs, 0, true) }
  reputation
}

fn keeps(word: Word, order: Order, stored: Size) -> Bool {
  word.is_kept(order, Means { weather: :fair, ripe: 12, stored }.split(order))
}

test "a word covers the climbs and the landing, but not what is held" {
  word = Word { climbs: 3, landing: :belem }
  expect keeps(word, Order { climbs: 3, landing: :belem, hold: 2 }, 0)
  expect not keeps(word, Order { climbs: 2, landing: :belem }, 0)
  expect not keeps(word, Order { climbs: 4, landing: :belem }, 0)
  expect not keeps(word, Order { climbs: 3, landing: :combu }, 0)
}

test "the landing only counts if something is delivered" {
  word = Word { climbs: 0, landing: :belem }
  expect keeps(word, Order { climbs: 0, landing: :combu }, 0)
  expect not keeps(word, Order { climbs: 0, landing: :combu }, 1)
}

test "a lie halves trust, and a kept word wins back a third of the rest" {
  var reputation = Reputation {}
  reputation.record(3, 2, false)
  expect reputation
    == Reputation { trust: 35, broke_last_word: true, recent_climbs: [3, 0, 0, 0], stored: 2 }
  reputation.record(1, 0, true)
  expect reputation == Reputation { trust: 57, words_kept: 1, recent_climbs: [1, 3, 0, 0] }
}

test "the estimate recovers as the stripped palms are likely to ripen" {
  histories: List<List<Climbs>> = [[], [6], [6, 0], [6, 0, 0], [6, 0, 0, 0], [6, 0, 0, 0, 0]]
  expect histories.map(history => Int(after_climbing(history).estimated_ripe()))
    == [12, 6, 6, 8, 10, 12]
}

test "an estimate is never below zero" { expect after_climbing([6, 6, 6]).estimated_ripe() == 0 }

test "on average, the estimate matches a real grove" {
  var rng = random.new(1), real = Picker.new(), reputation = Reputation {}, error = 0
  for _ in 0..1000 {
    climbs = min(rng.below(5), real.grove.ripe())
    _ = real.work(Order { climbs, landing: :acara }, :fair, edit rng)
    reputation.record(climbs, 0, true)
    error += reputation.estimated_ripe() - real.grove.ripe()
  }

  expect error.abs() < 100
}
