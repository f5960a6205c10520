// Prints the seasons that each of the twelve simple players wins.
import /src/balance { Kind, Player, Tally }
import /src/board { Seat }

const seasons = 400

fn measure(first_seed: Int) -> List<Tally> {
  Console.print("Seeds {first_seed} to {first_seed + seasons - 1}")
  var tallies = List<Tally>()
  for kind in Kind.all {
    for palms in 1..=6 {
      tally = Player { kind, palms }.tally(first_seed, seasons)
      wins = Seat.all.map(seat => "{seat.title} {tally.wins_of(seat)}")
      Console.print("  {kind.name} {palms}: {wins.join(", ")}")
      tallies.push(tally)
    }
  }

  tallies
}

fn main() {
  _ = measure(0)
  _ = measure(1000)
}
