// Checks the figures for the best player of each kind, and for a greedier habit. All twelve take
// too long for the gate, and are in slow/wins.stet.
import /src/balance { Player }
import ./figures

fn main() -> u8 {
  figures.check([
    Player { kind: :habit, palms: 4 },
    Player { kind: :habit, palms: 5 },
    Player { kind: :listener, palms: 4 },
  ])
}
