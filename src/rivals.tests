import ./market { Day, Landing, even_day }
import ./reputation { Reputation }

const sober = Secrets { means: Means { weather: :fair, ripe: 8, stored: 0 }, whim: 99 }
const tempted = Secrets { ..sober, whim: 0 }
const one_palm = Secrets { ..sober, means: Means { ..sober.means, ripe: 1 } }

// Everyone else has named three palms at Acará, but for you, and is fully trusted.
fn board_with(rival: Rival, own_word: Word?, your_word: Word) -> Board {
  var board = Board {
    today: even_day,
    tomorrow: even_day,
    mornings_after: 9,
    reputations: [Reputation { trust: 100 }; 4],
    words: [Word { climbs: 3, landing: :acara }; 4],
  }

  board.reputations[Int(rival.seat)].trust = 70
  board.words[Int(rival.seat)] = own_word
  board.words[Int(Seat.you)] = your_word
  board
}

// A last morning on which Combu pays best, and everyone but this rival rests.
fn quiet_board(rival: Rival, own_word: Word?) -> Board {
  var board = Board {
    today: Day { weather: :fair, openings: [60, 90, 120] },
    tomorrow: none,
    mornings_after: 0,
    reputations: [Reputation { trust: 100 }; 4],
    words: [to(:combu, 0); 4],
  }

  board.words[Int(rival.seat)] = own_word
  board
}

fn to(landing: Landing, climbs: Int) -> Word { Word { climbs, landing } }

test "your announcement can scare a rival away from a landing" {
  rival = each(Rival.all)
  expect rival.announce(board_with(rival, none, to(:combu, 6)), sober).landing == :belem
  expect rival.announce(board_with(rival, none, to(:belem, 6)), sober).landing == :combu
}

test "Dona Zefa keeps her word even in a glut" {
  board = board_with(:zefa, to(:acara, 4), to(:acara, 6))
  expect Rival.zefa.commit(board, each(sober, tempted)) == Order { climbs: 4, landing: :acara }
}

test "Tião threatens more than he climbs when he bluffs, and otherwise keeps his word" {
  word = Rival.tiao.announce(board_with(:tiao, none, to(:combu, 3)), tempted)
  expect word == to(:belem, 6)
  board = board_with(:tiao, word, to(:combu, 3))
  expect Rival.tiao.commit(board, tempted).climbs < 6
  expect Rival.tiao.commit(board, sober).climbs == 6
}

test "Tião doesn't bluff when nobody trusts him" {
  var board = board_with(:tiao, to(:acara, 1), to(:combu, 3))
  board.reputations[Int(Seat.tiao)].trust = 0
  expect Rival.tiao.commit(board, tempted) == Order { climbs: 1, landing: :acara }
}

test "Jaci breaks her word for a large gain" {
  expect Rival.jaci.commit(board_with(:jaci, to(:acara, 3), to(:acara, 3)), sober).landing == :belem
}

test "Jaci breaks her word for a small gain only after you have broken yours" {
  best = Rival.jaci.announce(board_with(:jaci, none, to(:combu, 3)), sober)
  var board = board_with(:jaci, to(best.landing, best.climbs + 1), to(:combu, 3))
  expect Rival.jaci.commit(board, sober).climbs == best.climbs + 1
  board.reputations[Int(Seat.you)].broke_last_word = true
  expect Rival.jaci.commit(board, sober).climbs == best.climbs
}

test "whoever speaks first claims the best landing" {
  rival = each(Rival.all)
  today = Day { weather: :fair, openings: [88, 90, 130] }
  board = Board { today, tomorrow: even_day, mornings_after: 9 }
  expect rival.announce(board, sober).landing == :combu
}

test "Tião alone bluffs, on as many whims in a hundred as he is trusted" {
  (rival, trust) = (each(Rival.all), each(0, 35, 70, 100))
  var board = board_with(rival, none, to(:combu, 3))
  board.reputations[Int(rival.seat)].trust = trust
  whims = List.filled_by(100, whim => Secrets { ..sober, whim })
  bluffs = whims.count(secrets => rival.is_bluffing(board, secrets))
  expect bluffs == if rival is :tiao { trust } else { 0 }
}

test "Jaci's price is a gain of more than R$25, or of anything after your lie alone" {
  liar = each(Seat.all)
  var board = board_with(:jaci, none, to(:combu, 3))
  board.reputations[Int(liar)].broke_last_word = true
  price = if liar is :you { 0 } else { 25 }
  expect not tempts_jaci(board, price)
  expect tempts_jaci(board, price + 1)
}

test "a rival shares a rich landing that you claim, though an empty one would pay more" {
  rival = each(Rival.all)
  var board = board_with(rival, none, to(:belem, 4))
  board.today.openings[Int(Landing.belem)] = 96
  board.today.openings[Int(Landing.combu)] = 96
  expect board.outlook(sober.means, board.forecast(rival.seat)).best_reply().landing == :combu
  expect rival.announce(board, sober).landing == :belem
}

test "Jaci doesn't break her word just to cut your price" {
  var board = board_with(:jaci, to(:combu, 3), to(:belem, 4))
  board.today.openings[Int(Landing.belem)] = 96
  board.today.openings[Int(Landing.combu)] = 96
  board.reputations[Int(Seat.you)].broke_last_word = true
  expect Rival.jaci.outlook(board, sober).best_reply().landing == :belem
  expect Rival.jaci.commit(board, sober) == Order { climbs: 3, landing: :combu }
}

test "Jaci may sell nothing, if that keeps her word and is as good for her lead as selling" {
  var board = Board {
    today: Day { weather: :fair, openings: [87, 94, 90] },
    tomorrow: Day { weather: :rain, openings: [68, 132, 84] },
    mornings_after: 9,
    reputations: [Reputation { trust: 100 }; 4],
    words: [to(:acara, 5), to(:belem, 6), to(:combu, 4), to(:belem, 1)],
  }

  expect Rival.jaci.commit(board, one_palm).hold == 1
  board.reputations[Int(Seat.you)].broke_last_word = true
  order = Rival.jaci.commit(board, one_palm)
  expect order.climbs == 1 and order.hold == 2
}

test "your threat moves no rival who doesn't believe you" {
  rival = each(Rival.all)
  var board = board_with(rival, none, to(:belem, 6))
  board.reputations[Int(Seat.you)].trust = 0
  expect rival.announce(board, sober) == rival.announce(board.with_word(:you, to(:combu, 6)), sober)
}

test "staying away costs a rival something only at the landing that they wanted" {
  (rival, secrets, barred) = (each(Rival.all), each(sober, tempted), each(Landing.all))
  board = board_with(rival, none, to(:combu, 6))
  (wanted, named) = (rival.announce(board, secrets), rival.announce(board, secrets, barred))
  cost = rival.cost_of_naming_another(board, secrets, barred)
  expect named.landing != barred
  expect if wanted.landing == barred { cost > 0 } else { cost == 0 and named == wanted }
}

test "the cost of staying away, worked out by hand" {
  // Everyone else rests, so her one palm sells at R$120 - 2 * R$5, or else at R$90 - 2 * R$3.
  board = quiet_board(:zefa, none)
  expect Rival.zefa.cost_of_naming_another(board, one_palm, :combu) == 2 * 110 - 2 * 84
}

test "leaving the landing that they named costs something if it's where they'd do best" {
  // Belém is empty.
  (rival, secrets) = (each(Rival.all), each(sober, tempted))
  board = board_with(rival, to(:belem, 3), to(:combu, 6))
  expect rival.cost_of_leaving(board, secrets, :belem) > 0
}

test "leaving the landing that they named costs nothing if they'd do better elsewhere" {
  rival = each(Rival.all)
  board = board_with(rival, to(:acara, 3), to(:acara, 6))
  expect rival.cost_of_leaving(board, sober, :acara) == 0
}

test "the cost of leaving goes by their best order, and not by the palms that they announced" {
  rival = each(Rival.all)
  board = quiet_board(rival, to(:combu, each(0, 1)))
  expect rival.cost_of_leaving(board, one_palm, :combu) == 2 * 110 - 2 * 84
}

test "Tião and Jaci leave for a fee above the cost, but no fee buys Dona Zefa's word" {
  (rival, fee) = (each(Rival.all), each(52, 53, 200))
  board = quiet_board(rival, to(:combu, 1))
  expect rival.would_take(board, one_palm, :combu, fee) == (fee > 52 and rival is not :zefa)
}

test "Dona Zefa takes a fee for the landing that she named, if her word would still be kept" {
  board = quiet_board(:zefa, to(:combu, 0))
  bare = Secrets { ..sober, means: Means { ..sober.means, ripe: 0 } }
  expect Rival.zefa.would_take(board, bare, :combu, 1)
  expect Rival.zefa.commit(board, bare, Landing.combu).climbs == 0

  // With a basket in store, she would sell it somewhere that she hadn't said.
  stocked = Secrets { ..bare, means: Means { ..bare.means, stored: 1 } }
  expect not Rival.zefa.would_take(board, stocked, :combu, 200)
}

test "a rival who is paid to leave goes to the best other landing, even if they were bluffing" {
  (rival, secrets) = (each(Rival.tiao, Rival.jaci), Secrets { ..one_palm, whim: each(0, 99) })
  board = quiet_board(rival, to(:combu, 1))
  expect rival.commit(board, secrets) == Order { climbs: 1, landing: :combu }
  expect rival.commit(board, secrets, Landing.combu) == Order { climbs: 1, landing: :belem }
}

test "a fee doesn't change the order of a rival who named another landing" {
  (rival, secrets) = (each(Rival.all), each(sober, tempted))
  board = board_with(rival, to(:acara, 3), to(:combu, 6))
  expect rival.commit(board, secrets, Landing.belem) == rival.commit(board, secrets)
}

// A rainy last morning. Dona Zefa has named one palm for the one rich landing, which would draw
// your two palms as well, and the other rivals rest.
fn rich_board(landing: Landing) -> Board {
  var board = Board {
    today: Day { weather: :rain, openings: [70; 3] },
    tomorrow: none,
    mornings_after: 0,
    reputations: [Reputation { trust: 100 }; 4],
    words: [none, to(landing, 1), to(:belem, 0), to(:belem, 0)],
  }

  board.today.openings[Int(landing)] = 150
  board
}

const rained_on = Secrets { ..sober, means: Means { ..sober.means, weather: :rain } }

test "a rival offers only if your naming another landing would earn them over R$30 more" {
  // Each basket of yours that leaves adds R$4 to her two at Combu, and R$3 to them at Acará.
  expect Rival.zefa.would_offer(rich_board(:combu), rained_on)
  var board = rich_board(:acara)
  stored = each(0, 1, 2)
  board.reputations[Int(Seat.you)].stored = stored
  expect Rival.zefa.would_offer(board, rained_on) == (2 * 3 * (4 + stored) > 30)
}

test "a rival offers nothing if you'd go elsewhere, have nothing to bring, or aren't believed" {
  var board = rich_board(:combu)
  match each(0..3) {
    0 => board.today.openings[Int(Landing.belem)] = 150
    1 => board.reputations[Int(Seat.you)].recent_climbs = [6, 6, 0, 0]
    else => board.reputations[Int(Seat.you)].trust = 0
  }

  expect not Rival.zefa.would_offer(board, rained_on)
}
