// Plays many seasons as the two simple players of NOTES.md, to measure how hard the rivals are.
// The game itself never imports this module.
import ./board { Board, Seat }
import ./market { Landing }
import ./picker { Climbs, Means, Order }
import ./reputation { Word }
import ./season { Season }

pub type Kind = habit | listener

pub data Player { kind: Kind, palms: Climbs }

// The seasons that each seat won, with `player` in yours.
pub data Tally { player: Player, wins: [Size; 4] = [0; 4] }

pub fn Tally.wins_of(self, seat: Seat) -> Size { @wins[Int(seat)] }

fn Player.word(self, board: Board, means: Means) -> Word {
  climbs = min(@palms, means.most_climbs())
  heard = board.outlook(means, board.promised_supply(:you))
  best = Landing.all.max_by(landing => match @kind {
    :habit => board.today.opening(landing)
    :listener => heard.earnings(Order { climbs, landing })
  })

  Word { climbs, landing: best else panic("there are landings") }
}

// A shared lead is nobody's win.
fn winner(purses: [Int; 4]) -> Seat? {
  Seat.all.first_where(seat => purses.count(purse => purse >= purses[Int(seat)]) == 1)
}

fn Player.final_purses(self, seed: Int) -> [Int; 4] {
  var season = Season(seed, 12)
  while not season.is_over() {
    word = @word(season.board, season.your_means())
    sealed = season.commit(word)
    _ = season.settle(sealed, Order { climbs: word.climbs, landing: word.landing })
  }

  season.purses
}

pub fn Player.tally(self, first_seed: Int, seasons: Size) -> Tally {
  var winners = List<Seat?>.filled(seasons, none)
  winners.parallel_each((at, edit won) => { won = winner(@final_purses(first_seed + at)) })

  var tally = Tally { player: self }
  for seat in Seat.all { tally.wins[Int(seat)] = winners.count(won => won == seat) }
  tally
}

// The tally of this kind's best player, who has the most wins, and the fewest palms on a tie.
pub fn best_of(kind: Kind, tallies: [Tally]) -> Tally? {
  tallies
    .filter(tally => tally.player.kind == kind)
    .max_by(tally => (tally.wins_of(:you), -tally.player.palms))
}
