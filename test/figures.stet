// Holds the simple players' wins against the figures in NOTES.md, for the scripts named wins.stet.
import /src/balance { Player, Tally }
import /src/board { Seat }
import /src/rivals { Rival }

const seasons = 400

// Prints every player's tally, and returns the best habit player's and the best listener's.
fn measure(players: [Player], first_seed: Int) -> (Tally, Tally) {
  Console.print("Seeds {first_seed} to {first_seed + seasons - 1}")
  var tallies = List<Tally>()
  for player in players {
    tally = player.tally(first_seed, seasons)
    wins = Seat.all.map(seat => "{seat.title} {tally.wins_of(seat)}")
    Console.print("  {player.kind.name} {player.palms}: {wins.join(", ")}")
    tallies.push(tally)
  }

  habit = balance.best_of(:habit, tallies) else panic("habit players were measured")
  listener = balance.best_of(:listener, tallies) else panic("listeners were measured")
  (habit, listener)
}

// Returns the exit code, which is 1 if a figure is missed.
pub fn check(players: [Player]) -> u8 {
  (habit, listener) = measure(players, 0)
  (later_habit, later_listener) = measure(players, 1000)
  wins = listener.wins_of(:you)
  figures: List<(Text, Bool)> = [
    ("no habit player wins more than 120", habit.wins_of(:you) <= 120),
    ("the best listener wins from 100 to 200", 100 <= wins <= 200),
    ("that's at least 30 more than any habit player", wins >= habit.wins_of(:you) + 30),
    ("each rival wins at least 40", Rival.all.all(rival => listener.wins_of(rival.seat) >= 40)),
    (
      "listening wins more from seed 1000",
      later_listener.wins_of(:you) > later_habit.wins_of(:you),
    ),
  ]

  for (figure, is_met) in figures {
    Console.print("{if is_met { "Met" } else { "MISSED" }}: {figure}")
  }

  if figures.all(((_, is_met)) => is_met) { 0 } else { 1 }
}
