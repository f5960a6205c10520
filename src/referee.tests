// A referee who knows only what a player does: help.txt, NOTES.md and the printed game. It works
// out each table again in its own way, so it must never import the game's modules.

pub const landings: List<Text> = ["Acará", "Belém", "Combu"]
const names: List<Text> = ["You", "Dona Zefa", "Tião", "Jaci"]
const drops = [4, 3, 5]

// What the reports so far say of one picker. The latest climbs come first.
type Account {
  purse: Int = 0,
  fees: Int = 0,
  has_grudge: Bool = false,
  trust: Int = 70,
  words_kept: Int = 0,
  climbs: List<Int> = [0, 0, 0, 0],
  sold: Int = 0,
  stored: Int = 0,
  spoiled: Int = 0,
}

// A palm is surely bare for two mornings, and then with odds of two thirds and one third.
fn Account.estimate(self) -> Int {
  thirds = 3 * @climbs[0] + 3 * @climbs[1] + 2 * @climbs[2] + @climbs[3]
  max(12 - (thirds + 1) / 3, 0)
}

// A word or a deed. `landing` is a position in `landings`.
pub data Trip { climbs: Int, landing: Int }

pub fn Trip.text(self) -> Text { "{@climbs} {landings[@landing]}" }

// A fee that's offered for staying away. `payer` and `taker` are positions in `names`.
data Terms { payer: Int, taker: Int, landing: Int, fee: Int }

fn Terms.text(self) -> Text { "{money(@fee)} to stay away from {landings[@landing]}" }

pub type Referee {
  mornings: Int,
  morning: Int = 0,
  accounts: List<Account> = List.filled(4, Account {}),
  // The cells after the labels "Today" and "Tomorrow".
  today: List<Text> = [],
  tomorrow: List<Text> = [],
  your_ripe: Int = 12,
  words: List<Trip> = [],
  // This morning's offer from a rival, your own offer, and whichever of them was accepted.
  offer: Terms? = none,
  bid: Terms? = none,
  deal: Terms? = none,
}

pub fn Referee.new(mornings: Int) -> Referee { Referee { mornings } }

// The cells that follow `label`, in the one table row that has it.
fn row(screen: Str, label: Str) -> List<Text> {
  [line] = screen.lines().filter(line => line.starts_with("  {label}  ")) else {
    panic("expected one row for {label} in: {screen}")
  }

  line.split_text("  ")
    .map(cell => Text(cell.trim()))
    .filter(cell => not cell.is_empty())
    .split_off(1)
}

pub fn number(cell: Str) -> Int {
  cell.replace("R$", "").replace(",", "").to_int() else panic("not a number: {cell}")
}

fn money(amount: Int) -> Text {
  "{if amount < 0 { "-" } else { "" }}R${amount.abs().with_commas()}"
}

fn trip_in(text: Str) -> Trip {
  climbs = text.replace("\"", "").words().filter_map(word => word.to_int()).first() else 0
  Trip { climbs, landing: landings.find_where(landing => text.contains(landing)) else 0 }
}

// What a speech may say besides its number and its landing. None of these promises anything of how
// many baskets will be delivered, since the report doesn't judge that.
const harmless_phrases: List<Text> = [
  "palms for",
  "palm for",
  "No climbing for me",
  "If I sell, it will be at",
  "as God is my witness",
  "I'd stay clear if I were you",
  "I'm thinking",
]

// Reads the whole of a speech, which must promise just a number of palms and a place to sell.
pub fn word_in(speech: Str) -> Trip {
  (_, some(saying)) = speech.cut(':') else panic("no speaker in: {speech}")
  word = trip_in(saying)
  var rest = saying.replace(landings[word.landing], "").replace("{word.climbs}", "")
  for phrase in harmless_phrases { rest = rest.replace(phrase, "") }
  expect not rest.bytes.any(byte => byte.is_letter() or byte.is_digit())
  word
}

pub fn Referee.most_climbs(self) -> Int { min(@your_ripe, @climb_limit()) }

pub fn Referee.your_store(self) -> Int { @accounts[0].stored }

fn Referee.climb_limit(self) -> Int {
  if @today[3].starts_with("rain") { 2 } else { 6 }
}

fn Referee.fresh_price(self, landing: Int, landed: [Int]) -> Int {
  fall = landed.sum() + (drops[landing] - 1) * landed[landing]
  max(number(@today[landing]) - fall, 4)
}

fn Referee.earned(self, trip: Trip, fresh: Int, day_old: Int, landed: [Int]) -> Int {
  price = @fresh_price(trip.landing, landed)
  fresh * price + day_old * (price * 3 / 4) - 15 * trip.climbs
}

// `screen` is all that a morning prints before it asks for your word.
pub fn Referee.check_dawn(edit self, screen: Str) {
  @morning += 1
  expect screen.contains("=== Morning {@morning} of {@mornings} ===")
  expect row(screen, "Opening price") == landings
  expect row(screen, "Each basket there") == drops.map(drop => money(-drop))
  @today = row(screen, "Today")
  expect @morning == 1 or @today == @tomorrow
  expect screen.contains("This is the last boat.") == (@morning == @mornings)
  if @morning < @mornings { @tomorrow = row(screen, "Tomorrow") }

  for seat, account in @accounts {
    guess = account.estimate()
    ripe = if seat == 0 { "{@your_ripe} (they guess {guess})" } else { "about {guess}" }
    expect row(screen, names[seat])
      == [money(account.purse), "{account.trust}%", "{account.stored}", ripe]
  }

  // You speak last at first, and one place earlier each morning.
  speakers =
    screen.lines().filter_map(line => names.find_where(name => line.starts_with("{name}: ")))
  expect speakers == [1, 2, 3][(@morning - 1) % 4..]
  @check_offer(screen.lines())
}

// A betrayed rival says so at each dawn. One of the others may make an offer after their speech.
fn Referee.check_offer(edit self, lines: [Str]) {
  @offer = none
  for seat in 1..4 {
    has_grudge = @accounts[seat].has_grudge
    expect lines.has("{names[seat]} won't deal with you again.") == has_grudge
    at = lines.find_where(line => line.starts_with("{names[seat]} offers ")) else continue
    expect not has_grudge and @offer is none and lines[at - 1].starts_with("{names[seat]}: ")
    offer = Terms { payer: seat, taker: 0, landing: word_in(lines[at - 1]).landing, fee: 30 }
    expect lines[at] == "{names[seat]} offers you {offer.text()}."
    @offer = offer
  }
}

// Returns the line that announces `word`. It takes a rival's offer if `would_take` is true and the
// rules allow, or else offers `fee` to the rival in `seat`.
pub fn Referee.announce(edit self, word: Trip, would_take: Bool, seat: Int, fee: Int?) -> Text {
  @bid = none
  @deal = none
  if would_take and @offer is some(offer) and offer.landing != word.landing {
    @deal = offer
    return "{word.text()} deal"
  }

  if fee is some(amount) {
    @bid = Terms { payer: 0, taker: seat, landing: word.landing, fee: amount }
    return "{word.text()} pay {names[seat]} {money(amount)}"
  }

  word.text()
}

// Why the game has to refuse the line from `announce`, if it does. `dawn` has the earlier speeches.
pub fn Referee.refusal(self, dawn: Str) -> Text? {
  bid = try @bid
  name = names[bid.taker]
  named = word_in(try dawn.lines().first_where(line => line.starts_with("{name}: "))).landing
  if named == bid.landing { return none }
  "{name} has named {landings[named]}, so there's nothing to pay for."
}

// Your offer is answered once. A rival who has spoken answers straight away. Any other answers just
// before their speech, and names another landing if they take the fee.
fn Referee.check_answer(edit self, lines: [Str]) {
  expect lines.count(line => line.contains(" your R$")) == if @bid is none { 0 } else { 1 }
  bid = @bid else return
  name = names[bid.taker]
  speech = lines.find_where(line => line.starts_with("{name}: ")) else panic("{name} spoke")
  question =
    lines.find_where(line => line.starts_with("What do you announce?")) else panic("you were asked")
  has_spoken = speech < question
  answer = lines[if has_spoken { question + 1 } else { speech - 1 }]
  if answer == "{name} turns down your {money(bid.fee)}." { return }

  expect answer == "{name} takes your {money(bid.fee)}."
  expect not @accounts[bid.taker].has_grudge
  expect has_spoken or @words[bid.taker].landing != bid.landing
  @deal = bid
}

// `screen` is all that a morning prints before it asks for your real choice.
pub fn Referee.check_words(edit self, screen: Str, your_word: Trip) {
  @words = [your_word]
  for seat in 1..4 {
    speeches = screen.lines().filter(line => line.starts_with("{names[seat]}: "))
    expect speeches.size == 1
    @words.push(word_in(speeches[0]))
  }

  @check_answer(screen.lines())
  @check_prospects(screen)
}

// The table counts each rival's baskets at the landing that they named. Those of one who is paid to
// leave it are dealt out to the other two in turn, and a line says so.
fn Referee.check_prospects(self, screen: Str) {
  var promised = [0; 3], notes = List<Text>()
  for seat in 1..4 {
    word = @words[seat]
    is_leaving = @deal is some(deal) and deal.taker == seat and deal.landing == word.landing
    places = [0, 1, 2].filter(landing => (landing == word.landing) != is_leaving)
    for basket in 0..2 * word.climbs + @accounts[seat].stored {
      promised[places[basket % places.size]] += 1
    }

    if is_leaving {
      leaving = "{names[seat]} is paid to leave {landings[word.landing]}"
      notes.push("{leaving}, so that load is split between the other two landings.")
    }
  }

  expect screen.lines().filter(line => line.contains(" is paid to ")).map(line => Text(line))
    == notes
  for landing, title in landings {
    expect row(screen, title) == List.filled_by(@most_climbs() + 1, climbs => {
      var landed = copy promised
      landed[landing] += 2 * climbs + @your_store()
      money(@earned(Trip { climbs, landing }, 2 * climbs, @your_store(), landed))
    })
  }
}

// Checks one picker's row of the report, and adds it to their account.
fn Referee.check_sale(edit self, seat: Int, cells: [Text], landed: [Int]) {
  (word, deed) = (@words[seat], trip_in(cells[1]))
  (fresh, day_old) = (number(cells[3]), number(cells[4]))
  is_home = fresh + day_old == 0
  is_kept = deed.climbs == word.climbs and (is_home or deed.landing == word.landing)
  held_fresh = 2 * deed.climbs - fresh
  held_old = @accounts[seat].stored - day_old
  expect held_fresh >= 0 and held_old >= 0 and (held_old == 0 or fresh == 0)
  expect deed.climbs <= @climb_limit()
  expect is_kept or names[seat] != "Dona Zefa"

  stored = if @today[3].starts_with("hot") { (held_fresh + 1) / 2 } else { held_fresh }
  spoiled = held_old + held_fresh - stored
  earned = @earned(deed, fresh, day_old, landed)
  expect cells == [
    word.text(),
    if is_home { "{deed.climbs} (home)" } else { deed.text() },
    if is_kept { "kept" } else { "BROKEN" },
    "{fresh}",
    "{day_old}",
    "{stored}",
    "{spoiled}",
    money(earned),
  ]

  edit account = @accounts[seat]
  account.purse += earned
  account.trust = if is_kept {
    account.trust + (102 - account.trust) / 3
  } else {
    account.trust / 2
  }

  if is_kept { account.words_kept += 1 }
  account.climbs.insert(0, deed.climbs)
  account.sold += fresh + day_old
  account.stored = stored
  account.spoiled += spoiled

  // No palm is stripped twice in three mornings.
  expect account.climbs[..3].sum() <= 12
}

// The report ends with the deal, if one was struck. `rows` has each picker's row of the report.
fn Referee.check_deal(edit self, screen: Str, rows: [List<Text>]) {
  expect screen.contains(" paid ") == (@deal is not none)
  deal = @deal else return
  is_betrayed = rows[deal.taker][1].ends_with(landings[deal.landing])
  taker = if deal.taker == 0 { "you" } else { names[deal.taker] }
  verdict = if is_betrayed { "BETRAYED" } else { "kept" }
  expect screen.ends_with("\n{names[deal.payer]} paid {taker} {deal.text()}: {verdict}.\n")
  if is_betrayed { expect rows[deal.taker][2] == "BROKEN" }
  if @words[deal.taker].landing == deal.landing { expect not is_betrayed }
  if is_betrayed and deal.taker == 0 { @accounts[deal.payer].has_grudge = true }

  for (seat, amount) in [(deal.payer, -deal.fee), (deal.taker, deal.fee)] {
    @accounts[seat].purse += amount
    @accounts[seat].fees += amount
  }
}

// `dawn` is this morning's, which told you when your bare palms would ripen.
pub fn Referee.check_report(edit self, screen: Str, dawn: Str, your_deed: Trip, your_hold: Int) {
  rows = names.map(name => row(screen, name))
  loads = rows.map(cells => number(cells[3]) + number(cells[4]))
  expect loads[0] == 2 * your_deed.climbs + @your_store() - your_hold
  expect rows[0][1] == if loads[0] == 0 { "{your_deed.climbs} (home)" } else { your_deed.text() }

  var landed = [0; 3]
  for seat, cells in rows { landed[trip_in(cells[1]).landing] += loads[seat] }
  prices = List.filled_by(3, landing => @fresh_price(landing, landed))
  expect row(screen, "Baskets landed") == landed.map(baskets => "{baskets}")
  expect row(screen, "Fresh price") == prices.map(price => money(price))
  expect row(screen, "Day-old price") == prices.map(price => money(price * 3 / 4))
  for seat, cells in rows { @check_sale(seat, cells, landed) }
  @check_deal(screen, rows)

  @your_ripe -= your_deed.climbs
  for count in 1..=12 {
    if dawn.replace(".", ",").contains(" {count} on morning {@morning + 1},") {
      @your_ripe += count
    }
  }
}

pub fn Referee.check_ending(self, screen: Str) {
  for seat, account in @accounts {
    baskets = [2 * account.climbs.sum(), account.sold, account.stored, account.spoiled]
    expect row(screen, names[seat])
      == [money(account.purse), money(account.fees), "{account.words_kept} of {@mornings}"]
        + baskets.map(count => "{count}")
  }

  purses = screen.lines().filter_map(line => line.words().first_where(word => word.contains("R$")))
  expect purses[..4].map(purse => -number(purse)).is_sorted()
  best_rival = @accounts[1..].map(account => account.purse).max() else panic("there are rivals")
  expect screen.contains("You win") == (@accounts[0].purse > best_rival)
}
