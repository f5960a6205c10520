import ./market { Landing }
import ./outlook { Outlook }

pub type Hold = Int where 0 <= it <= 24

// Your play on one morning, which a test cuts down to what's allowed. With no `deed`, you do as you
// said.
pub data Turn { word: Word, deed: Word? = none, hold: Hold = 0 }

fn Turn.order(self, means: Means) -> Order {
  deed = @deed else @word
  climbs = min(deed.climbs, means.most_climbs())
  Order { climbs, landing: deed.landing, hold: min(@hold, means.baskets(climbs)) }
}

// The same turn, but you climb nothing.
fn Turn.resting(self) -> Turn {
  Turn { ..self, deed: Word { ..(@deed else @word), climbs: 0 } }
}

fn Season.play(edit self, turn: Turn) -> Report {
  sealed = @commit(turn.word)
  order = turn.order(@means(:you))
  @settle(sealed, order)
}

const modest = Turn { word: Word { climbs: 2, landing: :belem } }

test "the turn to speak goes round, and only earlier words are on the board" {
  var season = Season(1, 4)
  expected: List<(List<Rival>, List<Rival>)> = [
    ([:zefa, :tiao, :jaci], []),
    ([:tiao, :jaci], [:zefa]),
    ([:jaci], [:zefa, :tiao]),
    ([], [:zefa, :tiao, :jaci]),
  ]

  for (before, after) in expected {
    expect not season.is_over()
    expect season.speakers_before_you() == before and season.speakers_after_you() == after
    for rival in Rival.all {
      expect (season.board.word(rival.seat) is not none) == before.has(rival)
    }

    _ = season.play(modest)
  }

  expect season.is_over()
}

test "the forecast comes true, and the last morning has none" {
  var season = Season(each(0..5), 2)
  forecast = season.board.tomorrow
  _ = season.play(modest)
  expect forecast == season.board.today
  expect season.board.tomorrow is none
}

test "your real choice doesn't change what the rivals do" (seed: u8, first: Turn, second: Turn) {
  var one = Season(seed, 5), other = Season(seed, 5)
  lines = one.play(first).lines
  other_lines =
    other.play(Turn { ..second, word: first.word, deed: second.deed else second.word }).lines
  for at in 1..4 { expect lines[at].move == other_lines[at].move }
  expect one.board.tomorrow == other.board.tomorrow
}

test "a whole season keeps the rules, going by its reports" (seed: u8, turns: [Turn; 7]) {
  var season = Season(seed, turns.size), reports = List<Report>()
  for turn in turns { reports.push(season.play(turn)) }
  expect reports.all(report => report.lines[Int(Seat.zefa)].kept_word)

  for seat in Seat.all {
    lines = reports.map(report => report.lines[Int(seat)])
    var stored = 0
    for at, line in lines {
      Move { order, split, .. } = line.move
      expect stored + 2 * order.climbs == split.load.size() + split.stored + split.spoiled
      expect split.stored <= 2 * order.climbs
      stored = split.stored

      // No palm can be stripped twice in three mornings.
      expect lines[max(at - 2, 0)..at + 1].sum(recent => Int(recent.move.order.climbs)) <= 12
    }

    expect season.picker(seat).sold == lines.sum(line => line.move.split.load.size())
    expect season.picker(seat).stored == stored
    expect season.purse(seat) == lines.sum(line => line.earned)
    expect season.board.reputation(seat).words_kept == lines.count(line => line.kept_word)
  }
}

test "rivals who speak before you plan for today's weather, and not yesterday's" {
  var season = Season(1, 200)
  while not season.is_over() {
    for rival in season.speakers_before_you() {
      word = season.board.word(rival.seat) else panic("they have spoken")
      expect word.climbs <= season.board.today.weather.climb_limit
    }

    _ = season.play(modest)
  }
}

test "only a hot morning's held fruit spoils in a real season" {
  var season = Season(1, 30), seen = Set<Text>()
  while not season.is_over() {
    weather = season.board.today.weather
    split = season.play(Turn { ..modest, hold: 3 }).lines[Int(Seat.you)].move.split
    expect (split.stored, split.spoiled) == if weather is :hot { (2, 1) } else { (3, 0) }
    seen.add(weather.name)
  }

  expect seen.size == 3
}

test "every grove passes one night each morning" (seed: u8, turns: [Turn; 6]) {
  var season = Season(seed, turns.size)
  for turn in turns {
    before = Seat.all.map(seat => season.picker(seat).grove)
    lines = season.play(turn).lines
    for seat in Seat.all {
      var stripped = 0
      for at, wait in before[Int(seat)].waits {
        now = season.picker(seat).grove.waits[at]
        if wait > 0 { expect now == wait - 1 } else if now > 0 { stripped += 1 }
      }

      expect stripped == lines[Int(seat)].move.order.climbs
    }
  }
}

test "ripe palms are estimated from what was climbed, and not from what was said" {
  var season = Season(1, 2)
  _ = season.play(Turn {
    word: Word { ..modest.word, climbs: 6 },
    deed: Word { ..modest.word, climbs: 1 },
  })

  expect season.board.estimated_means(:you).ripe == 11
}

test "a word that you heard before speaking is the word that the report judges" (
  seed: u8,
  turns: [Turn; 5],
) {
  var season = Season(seed, turns.size)
  for turn in turns {
    heard = season.board.with_word(:you, turn.word)
    for line in season.play(turn).lines {
      if heard.word(line.move.seat) is some(word) { expect line.move.word == word }
    }
  }
}

test "each speaker hears those before, and the rivals commit after hearing all" (
  seed: u8,
  turns: [Turn; 4],
) {
  var season = Season(seed, turns.size)
  for played, turn in turns {
    var board = Board { ..season.board, words: [none; 4] }
    expect board.mornings_after == 3 - played
    for seat in season.speakers() {
      word = Rival.at(seat).map(rival => rival.announce(board, season.secrets(rival)))
      board = board.with_word(seat, word else turn.word)
    }

    sealed = season.commit(turn.word)
    expect sealed.board == board
    expect sealed.orders == Rival.all.map(rival => rival.commit(board, season.secrets(rival)))
    _ = season.play(turn)
  }
}

test "nobody's climbs change the weather or another's palms" (seed: u8, turns: [Turn; 4]) {
  var one = Season(seed, 6), other = Season(seed, 6)
  for turn in turns {
    _ = one.play(turn)
    _ = other.play(turn.resting())
    expect one.board.tomorrow == other.board.tomorrow
  }

  one = Season(seed, 2)
  other = Season(seed, 2)
  _ = one.play(modest)
  _ = other.play(modest.resting())
  for rival in Rival.all { expect one.picker(rival.seat) == other.picker(rival.seat) }
}

test "your own palms don't tell you how soon a rival's will ripen" {
  var season = Season(1, 1)
  draws = Seat.all.map(seat => season.grove_luck[Int(seat)].below(1_000_000))
  expect Set.of(draws).size == 4
}

test "whims are drawn anew each morning, evenly from 0 to 99" {
  var season = Season(1, 200), quarters = [0; 4]
  while not season.is_over() {
    quarters[season.secrets(:tiao).whim / 25] += 1
    _ = season.play(modest)
  }

  expect quarters.all(count => 30 <= count <= 70)
}

test "the rivals play a whole season the same, whatever your real palms" (
  seed: u8,
  turns: [Turn; 5],
) {
  var one = Season(seed, turns.size), other = Season(seed, turns.size), rng = random.new(seed)
  for turn in turns {
    // Your palms are stripped behind the rivals' backs, so that no report tells of it.
    edit yours = other.pickers[Int(Seat.you)]
    yours = Picker.new()
    for climbs in [6, Int((turn.deed else turn.word).climbs)] {
      _ = yours.work(Order { climbs, landing: :belem }, :fair, edit rng)
    }

    rest = turn.resting()
    expect one.play(rest).lines == other.play(rest).lines
    expect one.board == other.board
  }
}

test "a morning opens with the same whims and words, however bare your grove" {
  var one = Season(1, 3), other = Season(1, 3), rng = random.new(1)
  bare = each(1..=12)
  for climbs in [bare / 2, bare - bare / 2] {
    _ = other.pickers[Int(Seat.you)].work(Order { climbs, landing: :belem }, :fair, edit rng)
  }

  expect other.your_means().ripe == 12 - bare
  today = one.board.today
  one.open_morning(today)
  other.open_morning(today)
  expect one.whims == other.whims and one.board == other.board
}

const zefa_pays = Deal { payer: :zefa, taker: :you, landing: :acara, fee: 30 }

// Plays the one morning of seed 11 as if Dona Zefa had paid you, once you've named 3 for Belém.
// She makes no such offer there, so main.tests plays the same cases on another seed.
fn paid_by_zefa(order: Order) -> (Season, Report) {
  var season = Season(11, 1), sealed = season.commit(Word { climbs: 3, landing: :belem })
  sealed.deal = zefa_pays
  report = season.settle(sealed, order)
  (season, report)
}

test "a fee moves from purse to purse, and is no part of the earnings" {
  (season, report) = paid_by_zefa(Order { climbs: 3, landing: :belem })
  expect report.lines.map(line => line.earned) == [117, 55, 55, 44]
  expect report.outcome?.deal == zefa_pays and report.outcome?.is_betrayed == false
  expect season.purses == [147, 25, 55, 44] and season.fees == [30, -30, 0, 0]
}

test "a betrayal is one broken word, and the fee still moves" {
  (season, report) = paid_by_zefa(Order { climbs: 3, landing: :acara })
  expect report.outcome?.is_betrayed == true and not report.lines[0].kept_word
  expect report.lines[..2].map(line => line.earned) == [-21, -35]
  expect season.purses[..2] == [9, -65]
  expect season.board.reputation(:you).trust == 35
}

test "going to a third landing, or delivering nothing, betrays no deal" {
  (landing, hold, kept_word, purse) =
    each((Landing.combu, 0, false, 117), (Landing.acara, 6, true, -15))
  (season, report) = paid_by_zefa(Order { climbs: 3, landing, hold })
  expect report.outcome?.is_betrayed == false and report.lines[0].kept_word == kept_word
  expect season.purse(:you) == purse
}

test "a rival takes just a fee that's more than staying away costs them in their turn" {
  var season = Season(each(0..8), 5), rival = each(Rival.all)
  for _ in 0..3 { _ = season.play(modest) }

  // You speak first, and name a landing with no climbs, which scares nobody off.
  word = Word { climbs: 0, landing: :belem }
  plain = season.commit(word)
  var heard = copy plain.board
  for later in Int(rival.seat)..4 { heard.words[later] = none }
  cost = rival.cost_of_naming_another(heard, season.secrets(rival), :belem)

  if Fee.of(cost) is some(fee) {
    refused = season.commit(word, Bargain.pay(rival, fee))
    expect refused.deal is none and refused.board == plain.board and refused.orders == plain.orders
  }

  if Fee.of(cost + 1) is some(fee) {
    taken = season.commit(word, Bargain.pay(rival, fee))
    expect taken.deal == Deal { payer: :you, taker: rival.seat, landing: :belem, fee }
    expect taken.board.word(rival.seat)?.landing != Landing.belem
  }
}

// A rival's own forecast and measure, given these words.
fn Season.view_of(self, rival: Rival, heard: Board) -> Outlook {
  Outlook { ..heard.outlook(@means(rival.seat), heard.forecast(rival.seat)), aim: :lead }
}

// Tries every order. Of equals it takes the first landing, the fewest palms and the smallest hold.
fn search_orders(view: Outlook, barred: Landing?) -> Order {
  var orders = List<Order>()
  for landing in Landing.all.filter(landing => landing != barred) {
    for climbs in 0..=6 {
      for hold in 0..=24 { orders.push(Order { climbs, landing, hold }) }
    }
  }

  orders.retain(order => view.means.refusal(order) is none)
  orders.max_by(order => view.value(order)) else panic("resting is allowed")
}

type Bidding = named_another | leaves | would_have_to_lie

// Offers fees on each side of the cost to a rival who has spoken, and says which rule applied.
fn Season.check_bids(self, rival: Rival, word: Word) -> Bidding {
  said = @board.word(rival.seat) else panic("they have spoken")
  if said.landing != word.landing {
    expect Bargain.pay(rival, 200).obstacle(word, @board, @offer)
      == :named_another(rival, said.landing)
    return :named_another
  }

  view = @view_of(rival, @board.with_word(:you, word))
  away = search_orders(view, word.landing)
  cost = view.value(search_orders(view, none)) - view.value(away)
  is_lie = away.climbs != said.climbs or away.hold < view.means.baskets(away.climbs)
  is_bound = rival is :zefa and is_lie

  plain = @commit(word)
  for fee in [1, cost, cost + 1, 200].filter_map(amount => Fee.of(amount)) {
    sealed = @commit(word, Bargain.pay(rival, fee))
    is_taken = fee > cost and not is_bound
    var orders = copy plain.orders
    if is_taken {
      orders[Int(rival)] = search_orders(@view_of(rival, plain.board), word.landing)
    }

    expect (sealed.deal is not none) == is_taken
    expect sealed.board == plain.board and sealed.orders == orders
  }

  if is_bound { :would_have_to_lie } else { :leaves }
}

test "an earlier speaker answers from the words so far, and commits after hearing all" {
  var season = Season(each(0..4), 20), seen = Set<Bidding>()
  while not season.is_over() {
    for rival in season.speakers_before_you() {
      for landing in Landing.all {
        seen.add(season.check_bids(rival, Word { climbs: season.mornings_played % 7, landing }))
      }
    }

    _ = season.play(modest)
  }

  expect seen.size == Bidding.all.size
}

test "the offer comes from the first rival who would make one as they finish speaking" {
  var season = Season(1, 80), most_willing = 0
  while not season.is_over() {
    var heard = Board { ..season.board, words: [none; 4] }, offers = List<Deal>()
    for rival in season.speakers_before_you() {
      word = season.board.word(rival.seat) else panic("they have spoken")
      heard = heard.with_word(rival.seat, word)
      if rival.would_offer(heard, season.secrets(rival)) {
        offers.push(Deal { payer: rival.seat, taker: :you, landing: word.landing, fee: 30 })
      }
    }

    expect season.offer == offers.first()
    most_willing = max(most_willing, offers.size)
    _ = season.play(modest)
  }

  expect most_willing > 1
}

test "a rival with a grudge leaves the offer to the next who would make one" {
  var season = Season(1, 80), was_passed_on = false
  while not season.is_over() {
    if season.offer is some(offer) {
      var soured = copy season
      soured.grudges[Int(offer.payer)] = true
      if soured.first_offer() is some(next) {
        expect Int(next.payer) > Int(offer.payer)
        was_passed_on = true
      }
    }

    _ = season.play(modest)
  }

  expect was_passed_on
}

test "offers and answers are the same, however bare your grove" {
  var one = Season(each(35, 241), 12), rng = random.new(1), offers = 0
  while not one.is_over() {
    var other = copy one
    edit yours = other.pickers[Int(Seat.you)]
    yours = Picker.new()
    for _ in 0..2 {
      _ = yours.work(Order { climbs: 6, landing: :belem }, :fair, edit rng)
    }

    expect other.first_offer() == one.offer
    if one.offer is not none { offers += 1 }
    for rival in Rival.all {
      // A rival who has spoken can only be paid to leave the landing that they named.
      word = Word { climbs: 2, landing: one.board.word(rival.seat)?.landing else Landing.belem }
      expect other.takes_fee(rival, word, 10) == one.takes_fee(rival, word, 10)
    }

    _ = one.play(modest)
  }

  expect offers > 0
}
