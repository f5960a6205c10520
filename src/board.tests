import ./market { even_day }

// A morning on which everyone is fully trusted, and has named two palms and Acará.
fn all_to_acara() -> Board {
  Board {
    today: even_day,
    tomorrow: even_day,
    mornings_after: 9,
    reputations: [Reputation { trust: 100 }; 4],
    words: [Word { climbs: 2, landing: :acara }; 4],
  }
}

test "trusted words are taken at face value, along with the fruit in store" {
  var board = all_to_acara()
  board.reputations[Int(Seat.jaci)].stored = 3
  expect board.forecast(:zefa) == Supply { baskets: [15, 0, 0] }
  expect board.forecast(:jaci) == Supply { baskets: [12, 0, 0] }
}

test "a known liar is expected to slip off to a better landing" {
  var board = all_to_acara()
  board.reputations[Int(Seat.you)].trust = 0
  forecast = board.forecast(:zefa)
  expect forecast.at(:acara) == 8 and forecast.at(:belem) > 0
}

test "a word that is half trusted counts for half" {
  var board = all_to_acara()
  board.reputations[Int(Seat.you)].trust = 50
  expect board.forecast(:zefa).at(:acara) == 10
}

test "a threat from a stripped grove isn't believed" {
  var board = all_to_acara()
  board.words[Int(Seat.you)] = Word { climbs: 6, landing: :belem }
  expect board.forecast(:zefa).at(:belem) == 12
  board.reputations[Int(Seat.you)].recent_climbs = [5, 6, 0, 0]
  expect board.forecast(:zefa).at(:belem) == 2
}

test "before anyone speaks, the pickers are expected to spread out" {
  forecast = Board { ..all_to_acara(), words: [none; 4] }.forecast(:you)
  expect Landing.all.count(landing => forecast.at(landing) > 0) >= 2
}

test "a forecast doesn't favor any seat" {
  board = Board { ..all_to_acara(), words: [none; 4] }
  expect board.forecast(each(Seat.all)) == board.forecast(:you)
}

test "a threat of more climbs than the rain allows isn't believed" {
  var board = all_to_acara()
  board.today.weather = :rain
  board.words[Int(Seat.you)] = Word { climbs: 6, landing: :belem }
  expect board.forecast(:zefa).at(:belem) == 4
}

// A last morning, on which an order is worth just what it earns.
const last_boat = Board {
  today: Day { weather: :hot, openings: [86, 99, 102] },
  tomorrow: none,
  mornings_after: 0,
}

test "a forecast allows for the others replying to each other's replies" {
  // The first replies are 8 baskets at Acará and 6 at Belém, and neither is best given the rest.
  forecast = last_boat.forecast(:jaci)
  means = last_boat.estimated_means(:jaci)
  everyone = forecast.plus(means.split(last_boat.outlook(means, forecast).best_reply()).load)

  // One of the others is expected at each landing, and none of them would now change their mind.
  landing = each(Landing.all)
  var rest = copy everyone
  rest.baskets[Int(landing)] -= forecast.at(landing)
  expect last_boat.outlook(means, rest).best_reply()
    == Order { climbs: forecast.at(landing) / 2, landing }
}

test "a forecast follows the replies of those whose word is doubted" {
  board = last_boat
    .with_word(:you, Word { climbs: 3, landing: :belem })
    .with_word(:zefa, Word { climbs: 4, landing: :combu })
    .with_word(:tiao, Word { climbs: 6, landing: :belem })
    .with_word(:jaci, Word { climbs: 4, landing: :belem })

  // Each word counts for 70%. The other 30% settles on 6 baskets of yours at Acará, 6 of Dona
  // Zefa's at Combu and 8 of Tião's at Belém. One round gives [4, 13, 8], and two give [2, 15, 8].
  expect board.forecast(:jaci) == Supply { baskets: [2, 15, 7] }
}
