// Holds the simple players' wins against the figures in NOTES.md, and the listener's count in
// README.md, for the scripts that measure them.
import /src/balance { Dealing, Player, Tally }
import /src/board { Seat }
import /src/rivals { Rival }

const seasons = 400

// Prints every player's tally, and returns the best habit player's and the best listener's.
fn measure(players: [Player], first_seed: Int) -> (Tally, Tally) {
  Console.print("Seeds {first_seed} to {first_seed + seasons - 1}")
  var tallies = List<Tally>()
  for player in players {
    tally = player.tally(first_seed, seasons)
    wins = Seat.all.map(seat => "{seat.title} {tally.wins_of(seat)}")
    Console.print("  {player.kind.name} {player.palms}: {wins.join(", ")}")
    tallies.push(tally)
  }

  habit = balance.best_of(:habit, tallies) else panic("habit players were measured")
  listener = balance.best_of(:listener, tallies) else panic("listeners were measured")
  (habit, listener)
}

fn report(figures: [(Text, Bool)]) -> u8 {
  for (figure, is_met) in figures {
    Console.print("{if is_met { "Met" } else { "MISSED" }}: {figure}")
  }

  if figures.all(((_, is_met)) => is_met) { 0 } else { 1 }
}

// Returns the exit code, which is 1 if a figure is missed.
pub fn check(players: [Player]) -> u8 {
  (habit, listener) = measure(players, 0)
  (later_habit, later_listener) = measure(players, 1000)
  wins = listener.wins_of(:you)
  figures: List<(Text, Bool)> = [
    ("no habit player wins more than 120", habit.wins_of(:you) <= 120),
    ("the best listener wins from 100 to 200", 100 <= wins <= 200),
    ("that's at least 30 more than any habit player", wins >= habit.wins_of(:you) + 30),
    ("each rival wins at least 40", Rival.all.all(rival => listener.wins_of(rival.seat) >= 40)),
    (
      "listening wins more from seed 1000",
      later_listener.wins_of(:you) > later_habit.wins_of(:you),
    ),
  ]

  report(figures)
}

fn measure_dealing(dealing: Dealing) -> Tally {
  tally = Player { kind: :listener, palms: 4, dealing }.tally(0, seasons)
  Console.print("{dealing.name}: {tally.wins_of(:you)} wins, {tally.deals} deals")
  tally
}

// The same, for the listener with four palms and the three players who take every offer.
pub fn check_deals() -> u8 {
  listener = measure_dealing(:decliner).wins_of(:you)
  taken = measure_dealing(:taker)
  taker = taken.wins_of(:you)
  chancer = measure_dealing(:chancer).wins_of(:you)
  cheat = measure_dealing(:cheat).wins_of(:you)
  report([
    ("the listener wins 170", listener == 170),
    ("the taker gets from 600 to 2,000 offers", 600 <= taken.deals <= 2000),
    ("the taker wins more than the listener", taker > listener),
    ("the chancer wins more than the taker, and at most 260", taker < chancer <= 260),
    ("the cheat wins fewer than the taker", cheat < taker),
  ])
}
