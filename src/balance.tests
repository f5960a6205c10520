import ./market { Day }

const full_grove = Means { weather: :fair, ripe: 12, stored: 0 }
const habit = Player { kind: :habit, palms: 4 }
const listener = Player { kind: :listener, palms: 4 }

fn silent_board(openings: [market.Opening; 3]) -> Board {
  Board { today: Day { weather: :fair, openings }, tomorrow: none, mornings_after: 0 }
}

test "only the listener leaves a landing that a rival has named" {
  board = silent_board([88, 90, 88]).with_word(:tiao, Word { climbs: 3, landing: :belem })
  expect habit.word(board, full_grove) == Word { climbs: 4, landing: :belem }
  expect listener.word(board, full_grove) == Word { climbs: 4, landing: :acara }
}

test "the listener counts a rival's store once that rival has spoken, whatever their trust" {
  var board = silent_board([88, 90, 88])
  board.reputations[Int(Seat.jaci)].stored = 6
  board.reputations[Int(Seat.jaci)].trust = 0
  expect listener.word(board, full_grove).landing == :belem
  board = board.with_word(:jaci, Word { climbs: 0, landing: :belem })
  expect listener.word(board, full_grove).landing == :acara
}

test "of equal landings, both players take the first" {
  expect habit.word(silent_board([80, 90, 90]), full_grove).landing == :belem

  // Eight baskets would fetch R$66 each at any of these.
  expect listener.word(silent_board([98, 90, 106]), full_grove).landing == :acara
}

test "both players announce no more than the weather and their palms allow" {
  (player, board) = (each(habit, listener), silent_board([88, 90, 88]))
  expect player.word(board, Means { ..full_grove, weather: :rain }).climbs == 2
  expect player.word(board, Means { ..full_grove, ripe: 3 }).climbs == 3
}

test "a win takes a purse that is larger than each of the others" {
  expect winner([5, 4, 4, -1]) == :you
  expect winner([-5, -4, -4, -1]) == :jaci
  expect winner([5, 4, 5, 1]) is none
}

test "the best of a kind has the most wins, and the fewest palms on a tie" {
  tallies = [
    Tally { player: habit, wins: [9, 0, 0, 0] },
    Tally { player: Player { ..listener, palms: 5 }, wins: [7, 1, 1, 0] },
    Tally { player: listener, wins: [7, 2, 0, 0] },
    Tally { player: Player { ..listener, palms: 3 }, wins: [1, 8, 0, 0] },
  ]

  expect best_of(:listener, tallies) == tallies[2]
}

test "a listener who takes a fee names the better of the other two landings" {
  expect listener.word(silent_board([88, 130, 110]), full_grove, Landing.belem).landing == :combu
  expect listener.word(silent_board([98, 130, 106]), full_grove, Landing.belem).landing == :acara
}

test "the cheat always betrays a deal, and the chancer only if the table shows more for it" {
  // Eight baskets fetch R$66 each at Belém, and at Acará if it opens at R$98.
  (dealing, opening) = (each(Dealing.taker, Dealing.cheat, Dealing.chancer), each(97, 98, 99))
  (player, board) = (Player { ..listener, dealing }, silent_board([opening, 90, 88]))
  word = Word { climbs: 4, landing: :belem }
  betrays = dealing is :cheat or (dealing is :chancer and opening > 98)
  expect player.order(board, full_grove, word, Landing.acara)
    == Order { climbs: 4, landing: if betrays { :acara } else { :belem } }
  expect player.order(board, full_grove, word, none) == Order { climbs: 4, landing: :belem }
}

test "the rivals can be beaten, but a simple habit doesn't walk over them" {
  set_time_limit(120s)
  habits: List<Climbs> = [3, 4, 6]
  wins = habits.map(palms => Player { ..habit, palms }.tally(0, 30).wins_of(:you))
  expect wins.any(count => count >= 5) and wins.all(count => count <= 20)
}
