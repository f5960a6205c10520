import random
import ./commands
import ./referee { Trip }
import ./report { Move }
import ./reputation { Reputation }

test "the report shows prices, earnings and who kept their word" {
  means = Means { weather: :hot, ripe: 12, stored: 1 }
  word = Word { climbs: 3, landing: :belem }
  orders: List<(Seat, Order)> = [
    (:you, Order { climbs: 3, landing: :belem, hold: 2 }),
    (:tiao, Order { climbs: 1, landing: :acara, hold: 3 }),
  ]

  moves = orders.map(((seat, order)) => Move { seat, word, order, split: means.split(order) })
  expect market_report(Report(Day { weather: :hot, openings: [80, 90, 70] }, moves)) == """

    The morning boat comes in.

                      Acará  Belém  Combu
      Baskets landed      0      5      0
      Fresh price      R$75   R$75   R$65
      Day-old price    R$56   R$56   R$48

      Picker  Said     Did       Word    Fresh  Day-old  Stored  Spoiled  Earned
      You     3 Belém  3 Belém   kept        4        1       1        1   R$311
      Tião    3 Belém  1 (home)  BROKEN      0        0       1        2   -R$15
    """
}

test "dawn shows your real palms, and when they ripen within the season" {
  var season = Season(1, 6)
  sealed = season.commit(Word { climbs: 2, landing: :belem })
  _ = season.settle(sealed, Order { climbs: 2, landing: :belem })
  text = dawn(season)
  expect text.contains("=== Morning 2 of 6 ===")
  expect text.contains("10 (they guess 10)")
  expect text.contains("Your bare palms ripen: ")
}

test "the last morning has a warning, and no forecast" {
  text = dawn(Season(1, 1))
  expect text.contains("This is the last boat.") and not text.contains("Tomorrow")
}

test "the verdict covers a win, a loss and ties" {
  expect verdict([1500, 10, 300, 20]) == "You win, R$1,200 ahead of Tião!"
  expect verdict([-5, 10, 3, 2]) == "Dona Zefa wins, R$15 ahead of you."
  expect verdict([10, 3, 3, 10]) == "You share the win with Jaci."
  expect verdict([1, 3, 3, 2]) == "Dona Zefa and Tião win, R$2 ahead of you."
}

test "the prospects take the rivals at their word, and count everyone's stored fruit" {
  var board = Board {
    today: Day { weather: :rain, openings: [80, 90, 70] },
    tomorrow: none,
    mornings_after: 0,
    words: [Word { climbs: 2, landing: :belem }; 4],
  }

  board.reputations[Int(Seat.jaci)].stored = 2
  expect prospects(board, Means { weather: :rain, ripe: 5, stored: 1 }, none) == """
    If they keep their word, and nobody holds fruit back, you would earn:

      Palms climbed     0      1      2
      Acará          R$46  R$133  R$188
      Belém          R$33   R$92  R$126
      Combu          R$38   R$97  R$117

    """
}

test "a rival says aloud just the palms and the landing of their word" {
  (rival, climbs, landing) = (each(Rival.all), each(1..=6), each(Landing.all))
  text = speech(rival, Word { climbs, landing })
  expect text.starts_with("{rival.seat.title}: ")
  expect text.contains("{climbs} {if climbs == 1 { "palm" } else { "palms" }} for {landing.title}")
  expect text.bytes.count(byte => byte.is_digit()) == 1
  expect Landing.all.count(named => text.contains(named.title)) == 1
}

test "a rival who won't climb still names a landing" {
  (rival, landing) = (each(Rival.all), each(Landing.all))
  expect speech(rival, Word { climbs: 0, landing })
    == "{rival.seat.title}: \"No climbing for me. If I sell, it will be at {landing.title}.\""
}

test "no speech promises more than the word that the report judges" {
  (rival, climbs, landing) = (each(Rival.all), each(0..=6), each(Landing.all))
  expect referee.word_in(speech(rival, Word { climbs, landing }))
    == Trip { climbs, landing: Int(landing) }
}

test "the standings show each picker's own purse and reputation, and only your real palms" {
  var rng = random.new(1), yours = Grove.new()
  _ = yours.strip(5, edit rng)
  board = Board {
    today: Day { weather: :fair, openings: [80, 90, 70] },
    tomorrow: none,
    mornings_after: 0,
    reputations: [
      Reputation { trust: 35, stored: 1, recent_climbs: [1, 0, 0, 0] },
      Reputation { trust: 100, stored: 2, recent_climbs: [2, 0, 0, 0] },
      Reputation { trust: 8, stored: 0, recent_climbs: [0, 0, 6, 0] },
      Reputation { trust: 80, stored: 7, recent_climbs: [6, 6, 0, 0] },
    ],
  }

  expect standings(board, [-15, 1200, 0, 310], yours).lines() == [
    "  Picker       Purse  Trust  Stored  Ripe palms",
    "  You          -R$15    35%       1  7 (they guess 11)",
    "  Dona Zefa  R$1,200   100%       2  about 10",
    "  Tião           R$0     8%       0  about 8",
    "  Jaci         R$310    80%       7  about 0",
  ]
}

test "each bare palm is listed on the morning that it ripens, if the season lasts that long" {
  var rng = random.new(1), yours = Grove.new()
  _ = yours.strip(12, edit rng)
  yours.pass_night()
  [two, three, four] = [2, 3, 4].map(nights => yours.waits.count(wait => wait == nights)) else {
    panic("there are three waits")
  }

  start = "Your bare palms ripen: {two} on morning 4, {three} on morning 5"
  expect ripening(yours, 2, 9) == "{start}, {four} on morning 6."
  expect ripening(yours, 2, 3) == "{start}."
  expect ripening(yours, 2, 1) is none
}

test "a feast is announced at its own landing" {
  landing = each(Landing.all)
  expect day_row("Today", Day { weather: :fair, openings: [80, 90, 70], feast: landing })
    == ["Today", "R$80", "R$90", "R$70", "fair; feast at {landing.title}!"]
}

test "a refusal names the most that would have been allowed" {
  expect refusal(:over_climb_limit(2)) == "In this weather you can climb only 2 palms."
  expect refusal(:too_few_ripe(1)) == "You have 1 ripe palm."
  expect refusal(:too_few_baskets(5)) == "You would have 5 baskets to hold."
}

test "a deal's line says who paid whom, and whether it was kept" {
  theirs = Deal { payer: :jaci, taker: :you, landing: :acara, fee: 30 }
  yours = Deal { payer: :you, taker: :tiao, landing: :belem, fee: 45 }
  expect deal_line(Outcome { deal: theirs, is_betrayed: false })
    == "Jaci paid you R$30 to stay away from Acará: kept."
  expect deal_line(Outcome { deal: yours, is_betrayed: true })
    == "You paid Tião R$45 to stay away from Belém: BETRAYED."
}

test "every name, fee and landing can be typed back as it's printed, in any case" (
  word: Word,
  fee: Fee,
) {
  rival = each(Rival.all)
  (name, price) = (each(rival.seat.title, rival.name), each(reais(fee), "{fee}"))
  line = "{word.climbs} {word.landing.title} pay {name} {price}"
  expect commands.parse(each(line, unicode.lower(line), unicode.upper(line)))
    == :plan(:bargain(word, :pay(rival, fee)))
}
