// All the text that the game prints. Each function returns whole lines, without a final newline.
import unicode { Align }
import ./board { Board, Seat }
import ./deals { Deal, Fee, Obstacle }
import ./grove { Grove, longest_wait }
import ./market { Day, Landing, Weather }
import ./picker { Means, Order, Refusal }
import ./report { Line, Outcome, Report }
import ./reputation { Word }
import ./rivals { Rival }
import ./season { Season }

table weather_note(weather: Weather) -> Str {
  :fair => "fair"
  :hot  => "hot: held fruit may spoil"
  :rain => "rain: 2 climbs at most"
}

// `layout` has an "l" or an "r" for each column's alignment.
fn columns(layout: Str, rows: [List<Text>]) -> Text {
  alignments = layout.bytes.map(side => if side == 'r' { Align.right } else { Align.left })
  unicode.format_table(rows, alignments).lines().map(line => "  {line}").join("\n")
}

fn reais(amount: Int) -> Text {
  if amount < 0 { "-R${amount.abs().with_commas()}" } else { "R${amount.with_commas()}" }
}

fn palms(count: Int) -> Text { count.with_noun("palm", "palms") }

fn landing_row(label: Text, cell: fn(Landing) -> Text) -> List<Text> {
  [label] + Landing.all.map(landing => cell(landing))
}

fn day_row(label: Text, day: Day) -> List<Text> {
  feast = if day.feast is some(landing) { "; feast at {landing.title}!" } else { "" }
  landing_row(label, landing => reais(day.opening(landing)))
    + ["{weather_note(day.weather)}{feast}"]
}

fn openings(board: Board) -> Text {
  var rows: List<List<Text>> = [
    landing_row("Opening price", landing => landing.title),
    day_row("Today", board.today),
  ]

  if board.tomorrow is some(tomorrow) { rows.push(day_row("Tomorrow", tomorrow)) }
  rows.push(landing_row("Each basket there", landing => reais(-landing.drop)))
  columns("lrrr", rows)
}

// The rivals' palms are shown by the public estimate, and never by their real groves.
fn standings(board: Board, purses: [Int; 4], yours: Grove) -> Text {
  var rows: List<List<Text>> = [["Picker", "Purse", "Trust", "Stored", "Ripe palms"]]
  for seat in Seat.all {
    known = board.reputation(seat)
    guess = known.estimated_ripe()
    ripe = if seat is :you { "{yours.ripe()} (they guess {guess})" } else { "about {guess}" }

    rows.push([seat.title, reais(purses[Int(seat)]), "{known.trust}%", "{known.stored}", ripe])
  }

  columns("lrrr", rows)
}

fn ripening(yours: Grove, morning: Int, mornings_after: Int) -> Text? {
  var batches = List<Text>()
  for nights in 1..=min(longest_wait, mornings_after) {
    count = yours.ripening_in(nights)
    if count > 0 { batches.push("{count} on morning {morning + nights}") }
  }

  if batches.is_empty() { none } else { "Your bare palms ripen: {batches.join(", ")}." }
}

pub fn dawn(season: Season) -> Text {
  morning = season.mornings_played + 1
  yours = season.your_grove()
  var parts: List<Text> = [
    "\n=== Morning {morning} of {season.mornings} ===",
    openings(season.board),
    standings(season.board, season.purses, yours),
  ]

  if ripening(yours, morning, season.board.mornings_after) is some(line) { parts.push(line) }
  for rival in Rival.all {
    if season.has_grudge(rival) { parts.push("{rival.seat.title} won't deal with you again.") }
  }

  if season.board.tomorrow is none {
    parts.push("This is the last boat. Fruit held back now earns nothing.")
  }

  parts.join("\n\n") + "\n"
}

// Dawn gives away nothing of the rivals' groves, whims or luck: two seasons that agree on what's
// public, and on what's yours, show the same screen.
pub proof fn dawn_keeps_secrets(one: Season, other: Season) {
  require one.board == other.board, one.purses == other.purses, one.grudges == other.grudges
  require one.mornings == other.mornings, one.mornings_played == other.mornings_played
  require one.your_grove() == other.your_grove()

  claim dawn(one) == dawn(other)
}

pub fn speech(rival: Rival, word: Word) -> Text {
  if word.climbs == 0 {
    return "{rival.seat.title}: \"No climbing for me. If I sell, it will be at {word.landing.title}.\""
  }

  plan = "{palms(word.climbs)} for {word.landing.title}"
  saying = match rival {
    :zefa => "{plan}, as God is my witness."
    :tiao => "{plan}! I'd stay clear if I were you."
    :jaci => "I'm thinking {plan}."
  }

  "{rival.seat.title}: \"{saying}\""
}

fn terms(deal: Deal) -> Text { "{reais(deal.fee)} to stay away from {deal.landing.title}" }

pub fn offer(deal: Deal) -> Text { "{deal.payer.title} offers you {terms(deal)}." }

pub fn answer(rival: Rival, fee: Fee, is_taken: Bool) -> Text {
  "{rival.seat.title} {if is_taken { "takes" } else { "turns down" }} your {reais(fee)}."
}

// It uses only what was said aloud, so it gives away nothing of the rivals' real choices.
// `deal` is the one that has been struck this morning.
pub fn prospects(board: Board, means: Means, deal: Deal?) -> Text {
  leaver = deal?.leaver(board)
  outlook = board.outlook(means, board.promised_supply(:you, leaver))
  var rows: List<List<Text>> = [["Palms climbed"]]
  for landing in Landing.all { rows.push([landing.title]) }
  for climbs in 0..=means.most_climbs() {
    rows[0].push("{climbs}")
    for landing in Landing.all {
      rows[1 + Int(landing)].push(reais(outlook.earnings(Order { climbs, landing })))
    }
  }

  heading = "If they keep their word, and nobody holds fruit back, you would earn:"
  var parts: List<Text> = [heading, columns("lrrrrrrr", rows)]
  if deal is some(struck) and leaver is some(seat) {
    leaving = "{seat.title} is paid to leave {struck.landing.title}"
    parts.push("{leaving}, so that load is split between the other two landings.")
  }

  parts.join("\n\n") + "\n"
}

pub fn refusal(reason: Refusal) -> Text {
  match reason {
    :over_climb_limit(most) => "In this weather you can climb only {palms(most)}."
    :too_few_ripe(ripe) => "You have {ripe.with_noun("ripe palm", "ripe palms")}."
    :too_few_baskets(most) => "You would have {most.with_noun("basket", "baskets")} to hold."
  }
}

pub fn obstacle(reason: Obstacle) -> Text {
  match reason {
    :no_offer => "Nobody has offered you a deal this morning."
    :same_landing(landing) => "To take the deal, announce a landing other than {landing.title}."
    :named_another(rival, landing) =>
      "{rival.seat.title} has named {landing.title}, so there's nothing to pay for."
  }
}

fn sales_row(line: Line) -> List<Text> {
  move = line.move
  load = move.split.load
  [
    move.seat.title,
    "{move.word.climbs} {move.word.landing.title}",
    "{move.order.climbs} {if load.size() > 0 { load.landing.title } else { "(home)" }}",
    if line.kept_word { "kept" } else { "BROKEN" },
    "{load.fresh}",
    "{load.day_old}",
    "{move.split.stored}",
    "{move.split.spoiled}",
    reais(line.earned),
  ]
}

fn deal_line(outcome: Outcome) -> Text {
  deal = outcome.deal
  taker = if deal.taker is :you { "you" } else { deal.taker.title }
  "{deal.payer.title} paid {taker} {terms(deal)}: {if outcome.is_betrayed { "BETRAYED" } else { "kept" }}."
}

pub fn market_report(report: Report) -> Text {
  prices = columns("lrrr", [
    landing_row("", landing => landing.title),
    landing_row("Baskets landed", landing => "{report.supply.at(landing)}"),
    landing_row("Fresh price", landing => reais(report.prices[Int(landing)].fresh)),
    landing_row("Day-old price", landing => reais(report.prices[Int(landing)].day_old)),
  ])

  var rows: List<List<Text>> = [
    ["Picker", "Said", "Did", "Word", "Fresh", "Day-old", "Stored", "Spoiled", "Earned"],
  ]

  for line in report.lines { rows.push(sales_row(line)) }
  var parts: List<Text> = ["\nThe morning boat comes in.", prices, columns("llllrrrrr", rows)]
  if report.outcome is some(outcome) { parts.push(deal_line(outcome)) }
  parts.join("\n\n")
}

fn verdict(purses: [Int; 4]) -> Text {
  yours = purses[Int(Seat.you)]
  best = Rival.all.map(rival => purses[Int(rival.seat)]).max() else panic("there are rivals")
  leaders = Rival.all.filter(rival => purses[Int(rival.seat)] == best)
  names = leaders.map(rival => rival.seat.title).join(" and ")
  if yours > best { return "You win, {reais(yours - best)} ahead of {names}!" }
  if yours == best { return "You share the win with {names}." }
  "{names} {if leaders.size == 1 { "wins" } else { "win" }}, {reais(best - yours)} ahead of you."
}

pub fn ending(season: Season) -> Text {
  var rows: List<List<Text>> = [
    ["Picker", "Purse", "Fees", "Word kept", "Picked", "Sold", "Stored", "Spoiled"],
  ]
  for seat in Seat.all.sorted_by(seat => -season.purse(seat)) {
    account = season.account(seat)
    kept = "{season.board.reputation(seat).words_kept} of {season.mornings_played}"
    baskets = [account.picked, account.sold, account.stored, account.spoiled]
    (purse, fees) = (reais(season.purse(seat)), reais(season.fees[Int(seat)]))
    rows.push([Text(seat.title), purse, fees, kept] + baskets.map(count => "{count}"))
  }

  "\n=== The season is over ===\n\n{columns("lrrrrrrr", rows)}\n\n{verdict(season.purses)}"
}
