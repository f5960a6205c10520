// Prints the seasons that each of the twelve simple players wins, and checks the figures.
import /src/balance { Kind, Player }
import /test/figures

fn main() -> u8 {
  figures.check(Kind.all.flat_map(kind => List.filled_by(6, at => Player { kind, palms: at + 1 })))
}
