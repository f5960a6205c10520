import random

// A fair morning on which each landing opens at its usual price.
pub const even_day = Day { weather: :fair, openings: [88, 90, 88] }

const plain_day = Day { weather: :fair, openings: [80, 90, 70] }

test "an empty river pays the opening price" {
  expect plain_day.prices(:belem, Supply {}) == Prices { fresh: 90, day_old: 67 }
}

test "a price falls by the landing's drop for its own baskets, and by one for the others" {
  supply = Supply { baskets: [2, 10, 4] }
  expect plain_day.prices(:acara, supply).fresh == 80 - 2 * 4 - 14
  expect plain_day.prices(:belem, supply).fresh == 90 - 10 * 3 - 6
  expect plain_day.prices(:combu, supply).fresh == 70 - 4 * 5 - 12
}

test "a glut stops at the floor" {
  expect plain_day.prices(:combu, Supply { baskets: [0, 0, 96] }) == Prices { fresh: 4, day_old: 3 }
}

test "fresh and day-old baskets both crowd a landing, and each has its own price" {
  load = Load { landing: :belem, fresh: 4, day_old: 2 }
  expect Supply {}.plus(load) == Supply { baskets: [0, 6, 0] }
  expect Prices { fresh: 40, day_old: 30 }.pay_for(load) == 220
}

test "openings stay near the usual price, and a feast lifts one landing" (seed: u32) {
  var rng = random.new(seed)
  day = Day.draw(edit rng)
  for landing in Landing.all {
    lift = day.opening(landing) - landing.usual_price
    expect if day.feast == landing { 25 <= lift <= 65 } else { -20 <= lift <= 20 }
  }
}

test "one morning in five is rainy, one in five is hot, and one in four has a feast" {
  var rng = random.new(1), days = List<Day>()
  for _ in 0..12_000 { days.push(Day.draw(edit rng)) }
  for weather in [Weather.rain, :hot] {
    expect (days.count(day => day.weather == weather) - 2400).abs() < 150
  }

  for landing in Landing.all {
    expect (days.count(day => day.feast == landing) - 1000).abs() < 100
  }
}
