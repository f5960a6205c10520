// Clears the market once every canoe has arrived: the prices, the earnings, and who kept their
// word.
import ./board { Seat }
import ./deals { Deal }
import ./market { Day, Landing, Load, Prices, Supply }
import ./picker { Order, Split, earnings }
import ./reputation { Word }

// What one picker said and did, and where their baskets ended up.
pub data Move { seat: Seat, word: Word, order: Order, split: Split }

pub data Line { move: Move, earned: Int, kept_word: Bool }

// How the morning's deal turned out.
pub data Outcome { deal: Deal, is_betrayed: Bool }

pub type Report {
  pub readonly supply: Supply,
  // There is one entry for each landing, and every seller there is paid by it.
  pub readonly prices: [Prices; 3],
  pub readonly lines: List<Line>,
  // This is none unless a deal was struck.
  pub readonly outcome: Outcome?,
}
  // All sellers at one landing get the same price for equal freshness.
  claim every line in @lines { is_paid_at(line, @prices[Int(line.move.split.load.landing)]) }
  claim every line in @lines { line.kept_word == not is_lie(line.move) }

  // A deal is betrayed exactly when the picker who took the fee delivered to that landing.
  claim if @outcome is some(outcome) {
    outcome.is_betrayed == any line in @lines { is_betrayal(line.move, outcome.deal) }
  }

spec fn is_paid_at(line: Line, posted: Prices) -> Bool {
  load = line.move.split.load
  line.earned
    == load.fresh * posted.fresh + load.day_old * posted.day_old - 15 * line.move.order.climbs
}

spec fn is_lie(move: Move) -> Bool {
  load = move.split.load
  sold_elsewhere = move.order.landing != move.word.landing and load.fresh + load.day_old > 0
  move.order.climbs != move.word.climbs or sold_elsewhere
}

spec fn is_betrayal(move: Move, deal: Deal) -> Bool {
  load = move.split.load
  move.seat == deal.taker and load.landing == deal.landing and load.fresh + load.day_old > 0
}

spec fn baskets_at(landing: Landing, moves: [Move]) -> Int {
  moves.sum(move => {
    load = move.split.load
    if load.landing == landing { load.fresh + load.day_old } else { 0 }
  })
}

fn supply_of(moves: [Move]) -> Supply {
  claim every landing: Landing { result.at(landing) == baskets_at(landing, moves) }

  var supply = Supply {}
  for move in moves { supply = supply.plus(move.split.load) }

  supply
}

fn Move.delivers_to(self, landing: Landing) -> Bool {
  @split.load.landing == landing and @split.load.size() > 0
}

pub fn Report.new(day: Day, moves: [Move], deal: Deal? = none) -> Report {
  // The prices come from exactly the baskets that were delivered, and nobody is left out.
  claim every landing: Landing { result.supply.at(landing) == baskets_at(landing, moves) }
  claim every landing: Landing {
    result.prices[Int(landing)] == day.prices(landing, result.supply)
  }

  claim result.lines.size == moves.size
  claim every at, move in moves { result.lines[at].move == move }
  claim result.outcome?.deal == deal

  supply = supply_of(moves)
  prices = [day.prices(:acara, supply), day.prices(:belem, supply), day.prices(:combu, supply)]
  lines = moves.map(move => {
    load = move.split.load
    Line {
      move,
      earned: earnings(move.order.climbs, load, prices[Int(load.landing)]),
      kept_word: move.word.is_kept(move.order, move.split),
    }
  })

  outcome = deal.map(struck => Outcome {
    deal: struck,
    is_betrayed: moves.any(move => move.seat == struck.taker and move.delivers_to(struck.landing)),
  })

  Report { supply, prices, lines, outcome }
}
