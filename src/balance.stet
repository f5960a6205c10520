// Plays many seasons as the simple players of NOTES.md, to measure how hard the rivals are.
// The game itself never imports this module.
import ./board { Board, Seat }
import ./deals { Bargain }
import ./market { Landing }
import ./picker { Climbs, Means, Order }
import ./reputation { Word }
import ./season { Season }

pub type Kind = habit | listener

// What a player does about the rivals' offers. All but the decliner take every one.
pub type Dealing = decliner | taker | cheat | chancer

pub data Player { kind: Kind, palms: Climbs, dealing: Dealing = :decliner }

// The seasons that each seat won, with `player` in yours, and the offers that the player took.
pub data Tally { player: Player, wins: [Size; 4] = [0; 4], deals: Size = 0 }

data Ending { winner: Seat? = none, deals: Size = 0 }

pub fn Tally.wins_of(self, seat: Seat) -> Size { @wins[Int(seat)] }

// `barred` is the landing that the player is paid to stay away from.
fn Player.word(self, board: Board, means: Means, barred: Landing? = none) -> Word {
  climbs = min(@palms, means.most_climbs())
  heard = board.outlook(means, board.promised_supply(:you))
  best = Landing.all.filter(landing => landing != barred).max_by(landing => match @kind {
    :habit => board.today.opening(landing)
    :listener => heard.earnings(Order { climbs, landing })
  })

  Word { climbs, landing: best else panic("there are landings") }
}

// `board` has everyone's word by now.
fn Player.order(self, board: Board, means: Means, word: Word, barred: Landing?) -> Order {
  faithful = Order { climbs: word.climbs, landing: word.landing }
  betrayal = Order { ..faithful, landing: barred else return faithful }
  heard = board.outlook(means, board.promised_supply(:you))
  match @dealing {
    :decliner | :taker => faithful
    :cheat => betrayal
    :chancer => if heard.earnings(betrayal) > heard.earnings(faithful) {
      betrayal
    } else {
      faithful
    }
  }
}

// A shared lead is nobody's win.
fn winner(purses: [Int; 4]) -> Seat? {
  Seat.all.first_where(seat => purses.count(purse => purse >= purses[Int(seat)]) == 1)
}

fn Player.play(self, seed: Int) -> Ending {
  var season = Season(seed, 12), deals = 0
  while not season.is_over() {
    means = season.your_means()
    barred = if @dealing is :decliner { none } else { season.offer?.landing }
    word = @word(season.board, means, barred)
    sealed = season.commit(word, barred.map(_ => Bargain.accept))
    if sealed.deal is not none { deals += 1 }
    order = @order(sealed.board, means, word, barred)
    _ = season.settle(sealed, order)
  }

  Ending { winner: winner(season.purses), deals }
}

pub fn Player.tally(self, first_seed: Int, seasons: Size) -> Tally {
  var endings = List.filled(seasons, Ending {})
  endings.parallel_each((at, edit ending) => { ending = @play(first_seed + at) })

  var tally = Tally { player: self, deals: endings.sum(ending => ending.deals) }
  for seat in Seat.all {
    tally.wins[Int(seat)] = endings.count(ending => ending.winner == seat)
  }

  tally
}

// The tally of this kind's best player, who has the most wins, and the fewest palms on a tie.
pub fn best_of(kind: Kind, tallies: [Tally]) -> Tally? {
  tallies
    .filter(tally => tally.player.kind == kind)
    .max_by(tally => (tally.wins_of(:you), -tally.player.palms))
}
