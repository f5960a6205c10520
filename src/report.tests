import ./picker { Means }

fn move_of(seat: Seat, word: Word, order: Order, stored: Size = 0) -> Move {
  Move { seat, word, order, split: Means { weather: :fair, ripe: 12, stored }.split(order) }
}

test "a morning worked out by hand" {
  word = Word { climbs: 3, landing: :belem }
  report = Report(Day { weather: :fair, openings: [80, 90, 70] }, [
    move_of(:you, word, Order { climbs: 3, landing: :belem, hold: 2 }, stored: 1),
    move_of(:zefa, word, Order { climbs: 3, landing: :belem }),
    move_of(:tiao, word, Order { climbs: 3, landing: :acara }),
    move_of(:jaci, word, Order { climbs: 0, landing: :belem }),
  ])

  expect report.supply == Supply { baskets: [6, 11, 0] }
  expect report.prices.map(posted => (posted.fresh, posted.day_old))
    == [(45, 33), (51, 38), (53, 39)]
  expect report.lines.map(line => line.earned) == [4 * 51 + 38 - 45, 6 * 51 - 45, 6 * 45 - 45, 0]
  expect report.lines.map(line => line.kept_word) == [true, true, false, false]
}

test "only a basket that the taker delivers to the deal's landing betrays it" {
  (taker, landing, hold) = (each(Seat.you, Seat.jaci), each(Landing.all), each(0, 2, 3))
  payer = if taker is :you { Seat.jaci } else { Seat.you }
  deal = Deal { payer, taker, landing: :acara, fee: 30 }
  moves = [
    move_of(payer, Word { climbs: 2, landing: :acara }, Order { climbs: 2, landing: :acara }),
    move_of(
      taker,
      Word { climbs: 1, landing: :belem },
      Order { climbs: 1, landing, hold },
      stored: 1,
    ),
  ]

  day = Day { weather: :fair, openings: [80, 90, 70] }
  report = Report(day, moves, deal)
  expect report.outcome == Outcome { deal, is_betrayed: landing is :acara and hold < 3 }
  expect report.lines == Report(day, moves).lines
}
