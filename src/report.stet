// Clears the market once every canoe has arrived: the prices, the earnings, and who kept their
// word.
import ./board { Seat }
import ./market { Day, Landing, Load, Prices, Supply }
import ./picker { Order, Split, earnings }
import ./reputation { Word }

// What one picker said and did, and where their baskets ended up.
pub data Move { seat: Seat, word: Word, order: Order, split: Split }

pub data Line { move: Move, earned: Int, kept_word: Bool }

pub type Report {
  pub readonly supply: Supply,
  // There is one entry for each landing, and every seller there is paid by it.
  pub readonly prices: [Prices; 3],
  pub readonly lines: List<Line>,
}
  // All sellers at one landing get the same price for equal freshness.
  claim every line in @lines { is_paid_at(line, @prices[Int(line.move.split.load.landing)]) }
  claim every line in @lines { line.kept_word == not is_lie(line.move) }

spec fn is_paid_at(line: Line, posted: Prices) -> Bool {
  load = line.move.split.load
  line.earned
    == load.fresh * posted.fresh + load.day_old * posted.day_old - 15 * line.move.order.climbs
}

spec fn is_lie(move: Move) -> Bool {
  load = move.split.load
  sold_elsewhere = move.order.landing != move.word.landing and load.fresh + load.day_old > 0
  move.order.climbs != move.word.climbs or sold_elsewhere
}

spec fn baskets_at(landing: Landing, moves: [Move]) -> Int {
  moves.sum(move => {
    load = move.split.load
    if load.landing == landing { load.fresh + load.day_old } else { 0 }
  })
}

fn supply_of(moves: [Move]) -> Supply {
  claim every landing: Landing { result.at(landing) == baskets_at(landing, moves) }

  var supply = Supply {}
  for move in moves { supply = supply.plus(move.split.load) }

  supply
}

pub fn Report.new(day: Day, moves: [Move]) -> Report {
  // The prices come from exactly the baskets that were delivered, and nobody is left out.
  claim every landing: Landing { result.supply.at(landing) == baskets_at(landing, moves) }
  claim every landing: Landing {
    result.prices[Int(landing)] == day.prices(landing, result.supply)
  }

  claim result.lines.size == moves.size
  claim every at, move in moves { result.lines[at].move == move }

  supply = supply_of(moves)
  prices = [day.prices(:acara, supply), day.prices(:belem, supply), day.prices(:combu, supply)]
  lines = moves.map(move => {
    load = move.split.load
    Line {
      move,
      earned: earnings(move.order.climbs, load, prices[Int(load.landing)]),
      kept_word: move.word.is_kept(move.order, move.split),
    }
  })

  Report { supply, prices, lines }
}
