// The whole game. Each morning, the pickers speak in turn, the rivals commit, and you act.
import random
import ./board { Board, Seat }
import ./deals { Bargain, Deal, Fee }
import ./grove { Grove, is_one_night_later }
import ./market { Day, Landing }
import ./picker { Means, Order, Picker }
import ./report { Line, Move, Report }
import ./reputation { Percent, Word, is_recorded }
import ./rivals { Rival, Secrets, offered_fee }

pub type Mornings = Int where it >= 1

pub type Season {
  pub readonly mornings: Mornings,
  pub readonly mornings_played: Size = 0,
  // It has the words of those who speak before you this morning.
  pub readonly board: Board,
  // The deal that one of those speakers offers you.
  pub readonly offer: Deal? = none,
  pub readonly purses: [Int; 4] = [0; 4],
  // The part of each purse that is fees received, less fees paid.
  pub readonly fees: [Int; 4] = [0; 4],
  // Whether you have betrayed each seat. This is kept off the board, so that no forecast uses it.
  pub readonly grudges: [Bool; 4] = [false; 4],
  // A rival's grove never leaves this module, so that no screen can show it.
  pickers: [Picker; 4],
  whims: [Percent; 4] = [0; 4],
  // Each grove has luck of its own, so that nobody's climbs change the weather or another's palms.
  luck: random.Rng,
  grove_luck: List<random.Rng>,
}

// The rivals' sealed orders for one morning. Other modules can read only what was said aloud.
pub unique type Commitments {
  pub readonly board: Board,
  // This is none unless both sides agreed.
  pub readonly deal: Deal?,
  orders: List<Order>,
}

// What has become of one picker's baskets, which anyone could add up from the reports.
pub data Account { picked: Size, sold: Size, stored: Size, spoiled: Size }

// How every morning begins: just those who speak before you have given their word, and each of
// them has planned with this morning's means.
pub spec fn Season.is_at_dawn(self) -> Bool {
  is_last = @mornings_played + 1 >= @mornings
  spoke_in_turn = every seat: Seat {
    (@board.word(seat) is not none) == (Int(seat) > @mornings_played % 4)
  }

  (@board.tomorrow is none) == is_last
    and spoke_in_turn
    and @has_sound_words(@board)
    and (if @offer is some(offer) { @is_sound_offer(offer) } else { true })
}

// An offer is R$30 for you to stay away from the landing that an earlier speaker named, and never
// comes from a rival whom you have betrayed.
spec fn Season.is_sound_offer(self, offer: Deal) -> Bool {
  offer.taker is :you
    and offer.fee == 30
    and @board.word(offer.payer)?.landing == offer.landing
    and not @grudges[Int(offer.payer)]
}

spec fn Season.has_sound_words(self, board: Board) -> Bool {
  every rival: Rival {
    board.word(rival.seat) is none or rival.has_sound_word(board, @secrets(rival))
  }
}

// Every rival's sealed order is one that the weather, their palms and their store allow.
pub spec fn Season.allows(self, sealed: Commitments) -> Bool {
  sealed.orders.size == 3
    and every rival: Rival { @means(rival.seat).allows(sealed.orders[Int(rival)]) }
}

pub fn Season.new(seed: Int, mornings: Mornings) -> Season {
  claim result.is_at_dawn()

  var luck = random.stream(seed, 0)
  today = Day.draw(edit luck)
  var season = Season {
    mornings,
    board: Board { today, tomorrow: none, mornings_after: 0 },
    pickers: [Picker.new(); 4],
    luck,
    grove_luck: Seat.all.map(seat => random.stream(seed, 1 + Int(seat))),
  }

  season.open_morning(today)
  season
}

pub fn Season.is_over(self) -> Bool { @mornings_played >= @mornings }

fn Season.picker(self, seat: Seat) -> Picker { @pickers[Int(seat)] }

pub fn Season.purse(self, seat: Seat) -> Int { @purses[Int(seat)] }

// A rival whom you have betrayed makes and accepts no more offers.
pub fn Season.has_grudge(self, rival: Rival) -> Bool { @grudges[Int(rival.seat)] }

fn Season.means(self, seat: Seat) -> Means {
  // Other claims are stated in terms of these means, so this one says what they are.
  claim result.weather == @board.today.weather and result.stored == @pickers[Int(seat)].stored
  claim result.ripe == @pickers[Int(seat)].grove.waits.count(wait => wait == 0)

  @picker(seat).means(@board.today.weather)
}

pub fn Season.your_means(self) -> Means { @means(:you) }

pub fn Season.your_grove(self) -> Grove { @picker(:you).grove }

pub fn Season.account(self, seat: Seat) -> Account {
  claim result.picked == result.sold + result.stored + result.spoiled

  Picker { picked, sold, stored, spoiled, .. } = @picker(seat)
  Account { picked, sold, stored, spoiled }
}

// What other modules are given as yours depends on no rival's grove.
pub proof fn your_view_is_yours(one: Season, other: Season) {
  require one.board == other.board, one.pickers[Int(Seat.you)] == other.pickers[Int(Seat.you)]

  claim one.your_means() == other.your_means() and one.your_grove() == other.your_grove()
}

fn Season.secrets(self, rival: Rival) -> Secrets {
  Secrets { means: @means(rival.seat), whim: @whims[Int(rival.seat)] }
}

// What a rival knows in secret depends on nobody else's grove, so they never see yours.
pub proof fn secrets_are_their_own(one: Season, other: Season, rival: Rival) {
  require one.board == other.board, one.whims[Int(rival.seat)] == other.whims[Int(rival.seat)]
  require one.pickers[Int(rival.seat)] == other.pickers[Int(rival.seat)]

  claim one.secrets(rival) == other.secrets(rival)
}

// You speak last on the first morning, and everyone moves up one place each morning after that.
fn Season.speakers(self) -> List<Seat> {
  List.filled_by(Seat.all.size, turn => Seat.all[(@mornings_played + 1 + turn) % Seat.all.size])
}

pub fn Season.speakers_before_you(self) -> List<Rival> {
  claim every rival: Rival {
    result.has(rival) == (Int(rival.seat) > @mornings_played % 4)
  }

  @speakers()[..@your_turn()].filter_map(seat => Rival.at(seat))
}

pub fn Season.speakers_after_you(self) -> List<Rival> {
  claim every rival: Rival {
    result.has(rival) == (Int(rival.seat) <= @mornings_played % 4)
  }

  @speakers()[@your_turn()..].filter_map(seat => Rival.at(seat))
}

// How many rivals speak between your offer and this one's answer. A rival who spoke before you
// answers at once, and any other waits for their turn.
pub fn Season.speeches_before_answer(self, rival: Rival) -> Size {
  @speakers_after_you().find(rival) else 0
}

fn Season.your_turn(self) -> Int { @speakers().find(:you) else panic("everyone speaks") }

// Returns the board once each of these rivals has spoken, having heard the ones before.
fn Season.hear(self, speakers: [Rival], take board: Board, deal: Deal? = none) -> Board {
  proved require @has_sound_words(board)

  claim @has_sound_words(result)
  claim result == Board { ..old board, words: result.words }
  claim result.word(:you) == (old board).word(:you)
  claim every rival: Rival {
    word = result.word(rival.seat)
    if speakers.has(rival) { word is not none } else { word == (old board).word(rival.seat) }
  }

  // Whoever took a fee names another landing, and nobody else is kept from any.
  claim if deal is some(struck) {
    every rival in speakers {
      if rival.seat == struck.taker { result.word(rival.seat)?.landing != struck.landing }
    }
  }

  claim before Rival.announce(rival, _, _, barred) { barred is none or deal?.taker == rival.seat }

  // Each rival speaks from the public board and their own secrets.
  claim before Rival.announce(rival, heard, secrets) {
    heard == Board { ..old board, words: heard.words } and secrets == @secrets(rival)
  }

  for rival in speakers {
    barred = deal?.barred_for(rival.seat)
    board = board.with_word(rival.seat, rival.announce(board, @secrets(rival), barred))
  }

  board
}

// Only the first rival who would offer you a deal does so.
fn Season.first_offer(self) -> Deal? {
  proved require @has_sound_words(@board)

  claim if result is some(offer) { @is_sound_offer(offer) }

  // A rival offers from the public board and their own secrets.
  claim before Rival.would_offer(rival, heard, secrets) {
    heard == Board { ..@board, words: heard.words } and secrets == @secrets(rival)
  }

  // Each decides as they finish speaking, so they haven't heard the later words on the board.
  var heard = Board { ..@board, words: [none; 4] }
  for rival in @speakers_before_you() {
    invariant heard == Board { ..@board, words: heard.words }

    word = @board.word(rival.seat) else panic("these rivals have spoken")
    heard = heard.with_word(rival.seat, word)
    if not @has_grudge(rival) and rival.would_offer(heard, @secrets(rival)) {
      return Deal { payer: rival.seat, taker: :you, landing: word.landing, fee: offered_fee }
    }
  }

  none
}

fn Season.open_morning(edit self, today: Day) {
  claim @is_at_dawn()
  claim @board.today == today and @board.reputations == old @board.reputations

  mornings_after = @mornings - @mornings_played - 1
  tomorrow = if mornings_after > 0 { Day.draw(edit @luck) } else { none }
  for edit whim in @whims { whim = @luck.below(100) }
  @board = Board { today, tomorrow, mornings_after, reputations: @board.reputations }

  // The rivals' means depend on the weather, so today's board has to be in place first.
  @board = @hear(@speakers_before_you(), @board)
  @offer = @first_offer()
}

// Whether the rival takes your offer, on the words that they've heard when they answer it.
fn Season.takes_fee(self, rival: Rival, your_word: Word, fee: Fee) -> Bool {
  proved require @is_at_dawn()
  proved require Bargain.pay(rival, fee).obstacle(your_word, @board, @offer) is none

  // A rival answers from the public board and their own secrets, about the landing that you named.
  claim before Rival.would_take(taker, heard, secrets, landing) {
    heard == Board { ..@board, words: heard.words }
      and secrets == @secrets(taker)
      and landing == your_word.landing
  }

  // A rival who has spoken takes no fee for a landing that their word binds them to.
  claim if result and @board.word(rival.seat) is not none {
    not rival.is_bound_to(@board.with_word(:you, your_word), @secrets(rival), your_word.landing)
  }

  if @has_grudge(rival) { return false }
  between = @speakers_after_you()[..@speeches_before_answer(rival)]
  heard = @hear(between, @board.with_word(:you, your_word))
  rival.would_take(heard, @secrets(rival), your_word.landing, fee)
}

// Returns the deal that your bargain leads to, or none if it's turned down.
fn Season.strike(self, your_word: Word, bargain: Bargain) -> Deal? {
  proved require @is_at_dawn(), bargain.obstacle(your_word, @board, @offer) is none

  match bargain {
    :accept => @offer
    :pay(rival, fee) if @takes_fee(rival, your_word, fee) => Deal {
      payer: :you,
      taker: rival.seat,
      landing: your_word.landing,
      fee,
    }
    :pay(_, _) => none
  }
}

// The payer has named the deal's landing. The taker has named another, or is a rival whose sealed
// order goes to another.
pub spec fn Commitments.fits_deal(self) -> Bool {
  deal = @deal else return true
  is_leaving = @orders.size == 3 and any rival: Rival {
    rival.seat == deal.taker and @orders[Int(rival)].landing != deal.landing
  }

  @board.word(deal.payer)?.landing == deal.landing
    and (@board.word(deal.taker)?.landing != deal.landing or is_leaving)
}

// The rivals hear your word, answer any offer of yours, finish speaking, and seal their orders.
pub fn Season.commit(self, your_word: Word, bargain: Bargain? = none) -> Commitments {
  proved require @is_at_dawn(), bargain?.obstacle(your_word, @board, @offer) is none

  // Each rival chooses an allowed order, from just the public board, the deal and their own
  // secrets.
  claim @allows(result)
  claim result.board == Board { ..@board, words: result.board.words }
  claim every rival: Rival {
    barred = result.deal?.barred_for(rival.seat)
    result.orders[Int(rival)] == rival.commit(result.board, @secrets(rival), barred)
  }

  // Everyone has spoken, and nobody has changed a word that you had already heard.
  claim result.board.word(:you) == your_word
  claim every seat: Seat { result.board.word(seat) is not none }
  claim every seat: Seat {
    if @board.word(seat) is some(heard) { result.board.word(seat) == heard }
  }

  // A deal is struck just when both sides agree, on the very terms that were offered.
  claim match bargain {
    none => result.deal is none
    some(:accept) => result.deal is not none and result.deal == @offer
    some(:pay(rival, fee)) => if Season.takes_fee(rival: rival, fee: fee) returned true {
      result.deal == Deal { payer: :you, taker: rival.seat, landing: your_word.landing, fee }
    } else {
      result.deal is none
    }
  }

  claim result.fits_deal()

  // Once the words are spoken, a deal moves just one order: the leaver's, whose load the table
  // splits.
  claim every rival: Rival {
    order = result.orders[Int(rival)]
    if result.deal is some(deal) and deal.leaver(result.board) == rival.seat {
      order.landing != deal.landing
    } else {
      order == rival.commit(result.board, @secrets(rival), none)
    }
  }

  // No fee of yours goes to a rival who had already named another landing.
  claim if result.deal is some(deal) and @board.word(deal.taker) is some(said) {
    said.landing == your_word.landing
  }

  // A taker who had yet to speak names another landing.
  claim if result.deal is some(deal) and @board.word(deal.taker) is none {
    result.board.word(deal.taker)?.landing != deal.landing
  }

  // Without a deal, whatever was offered has no say in anyone's word, and so in anyone's order.
  claim if result.deal is none {
    result.board == @hear(@speakers_after_you(), @board.with_word(:you, your_word), none)
  }

  // No bargain makes Dona Zefa break her word.
  claim {
    hers = result.orders[Int(Rival.zefa)]
    result.board.word(:zefa) is some(word) and word.is_kept(hers, @means(:zefa).split(hers))
  }

  // A rival whom you have betrayed is in no deal, and Dona Zefa never betrays one.
  claim if result.deal is some(deal) {
    every rival: Rival {
      if rival.seat == deal.payer or rival.seat == deal.taker { not @grudges[Int(rival.seat)] }
    }
  }

  claim if result.deal is some(deal) and deal.taker is :zefa {
    result.orders[Int(Rival.zefa)].landing != deal.landing
  }

  deal = if bargain is some(asked) { @strike(your_word, asked) } else { none }
  board = @hear(@speakers_after_you(), @board.with_word(:you, your_word), deal)

  // If Dona Zefa spoke before you, so did everyone, and she commits on the words that she answered.
  prove if @board.word(:zefa) is not none { board == @board.with_word(:you, your_word) }
  orders =
    Rival.all.map(rival => rival.commit(board, @secrets(rival), deal?.barred_for(rival.seat)))
  Commitments { board, deal, orders }
}

fn Season.work(edit self, seat: Seat, spoken: Board, order: Order) -> Move {
  proved require spoken.word(seat) is not none, @means(seat).allows(order)

  word = spoken.word(seat) else panic("everyone has spoken")

  // allow(slow-guard): checking that the order is allowed only counts twelve palms.
  split = @pickers[Int(seat)].work(order, @board.today.weather, edit @grove_luck[Int(seat)])
  Move { seat, word, order, split }
}

// The taker gets the fee and the payer loses it, whether or not the deal is kept.
spec fn fee_for(seat: Seat, report: Report) -> Int {
  deal = report.outcome?.deal else return 0
  (if seat == deal.taker { deal.fee } else { 0 }) - (if seat == deal.payer { deal.fee } else { 0 })
}

spec fn is_betrayed_by_you(seat: Seat, report: Report) -> Bool {
  outcome = report.outcome else return false
  outcome.is_betrayed and outcome.deal.payer == seat and outcome.deal.taker is :you
}

// The purse changes by just what the report shows. The river remembers what the picker really did,
// and not what they said.
spec fn has_recorded(before: Season, after: Season, line: Line, fee: Int) -> Bool {
  Move { seat, order, split, .. } = line.move
  after.purse(seat) == before.purse(seat) + line.earned + fee
    and after.fees[Int(seat)] == before.fees[Int(seat)] + fee
    and is_recorded(
      before.board.reputation(seat),
      after.board.reputation(seat),
      order.climbs,
      split.stored,
      line.kept_word,
    )
}

fn Season.add_fee(edit self, seat: Seat, amount: Int) {
  @purses[Int(seat)] += amount
  @fees[Int(seat)] += amount
}

fn Season.record(edit self, report: Report) {
  proved require report.lines.size == 4
  proved require every seat: Seat { report.lines[Int(seat)].move.seat == seat }

  claim every seat: Seat {
    has_recorded(old self, self, report.lines[Int(seat)], fee_for(seat, report))
  }

  claim every seat: Seat {
    @grudges[Int(seat)] == ((old @grudges)[Int(seat)] or is_betrayed_by_you(seat, report))
  }

  for line in report.lines {
    move = line.move
    @purses[Int(move.seat)] += line.earned
    @board.reputations[Int(move.seat)].record(move.order.climbs, move.split.stored, line.kept_word)
  }

  if report.outcome is some(outcome) {
    @add_fee(outcome.deal.payer, -outcome.deal.fee)
    @add_fee(outcome.deal.taker, outcome.deal.fee)
    if outcome.is_betrayed and outcome.deal.taker is :you {
      @grudges[Int(outcome.deal.payer)] = true
    }
  }
}

// Carries out everyone's orders, and moves on to the next morning.
pub fn Season.settle(edit self, take sealed: Commitments, your_order: Order) -> Report {
  require not @is_over(), @means(:you).refusal(your_order) is none
  proved require @is_at_dawn(), @means(:you).allows(your_order), @allows(sealed)
  proved require every seat: Seat { sealed.board.word(seat) is not none }
  proved require sealed.fits_deal()

  // Whatever you choose, each rival does just what they committed to.
  claim result.lines.size == 4
  claim every seat: Seat { result.lines[Int(seat)].move.seat == seat }
  claim result.lines[Int(Seat.you)].move.order == your_order
  claim every rival: Rival {
    result.lines[Int(rival.seat)].move.order == (old sealed.orders)[Int(rival)]
  }

  // The report judges the words that were really spoken, and its prices are this morning's.
  claim every seat: Seat {
    (old sealed.board).word(seat) == result.lines[Int(seat)].move.word
  }

  claim every landing: Landing {
    result.prices[Int(landing)] == (old @board.today).prices(landing, result.supply)
  }

  // Each picker is paid for just the baskets that leave their account, where they chose to sell.
  claim every seat: Seat {
    move = result.lines[Int(seat)].move
    move.split.load.landing == move.order.landing
      and @picker(seat).sold == (old self).picker(seat).sold + move.split.load.size()
  }

  // What is sold, stored and spoiled follows from the order, the store and this morning's weather.
  claim every seat: Seat {
    move = result.lines[Int(seat)].move
    move.split == (old self).means(seat).split(move.order)
      and @picker(seat).stored == move.split.stored
      and @picker(seat).spoiled == (old self).picker(seat).spoiled + move.split.spoiled
      and @picker(seat).picked == (old self).picker(seat).picked + 2 * move.order.climbs
  }

  // Just one night passes for each grove, which loses a ripe palm for each climb.
  claim every seat: Seat {
    climbs = result.lines[Int(seat)].move.order.climbs
    is_one_night_later((old self).picker(seat).grove, @picker(seat).grove, climbs)
  }

  // Each purse and each reputation changes by just what the report shows.
  claim every seat: Seat {
    has_recorded(old self, self, result.lines[Int(seat)], fee_for(seat, result))
  }

  // The deal in the report is the one that was struck, and it neither makes nor loses money.
  claim result.outcome?.deal == old sealed.deal
  claim @purses.sum() == (old @purses).sum() + result.lines.sum(line => line.earned)

  // A betrayal is a broken word too.
  claim if result.outcome is some(outcome) and outcome.is_betrayed {
    not result.lines[Int(outcome.deal.taker)].kept_word
  }

  // A taker who had named the deal's landing delivers nothing there.
  claim if result.outcome?.deal is some(deal) {
    move = result.lines[Int(deal.taker)].move
    if move.word.landing == deal.landing { move.split.load.landing != deal.landing }
  }

  // Only your betrayal starts a grudge, and none is ever dropped.
  claim every seat: Seat {
    @grudges[Int(seat)] == ((old @grudges)[Int(seat)] or is_betrayed_by_you(seat, result))
  }

  // The forecast comes true.
  claim if (old @board.tomorrow) is some(forecast) { @board.today == forecast }

  claim @mornings_played == old @mornings_played + 1
  claim @is_over() or @is_at_dawn()

  var moves: List<Move> = [@work(:you, sealed.board, your_order)]
  for rival in Rival.all {
    moves.push(@work(rival.seat, sealed.board, sealed.orders[Int(rival)]))
  }

  report = Report(@board.today, moves, sealed.deal)
  @record(report)
  @mornings_played += 1
  if @board.tomorrow is some(tomorrow) { @open_morning(tomorrow) }
  report
}
