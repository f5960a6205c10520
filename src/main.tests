// These tests run the real main on a simulated machine.
import server/scenarios { run_command }
import ./board { Seat }
import ./deals { Fee }
import ./grove
import ./market { Landing, Weather }
import ./play/scenes { all_name_belem }
import ./play/screen { after, earned, openings, prices, sales, unwrapped }

pub fn with_game(scene: fn()) { scenarios.run(main, autostart: false, scene) }

pub fn transcript(input: Str, arguments: Str = "--seed 1 --mornings 1") -> Text {
  result = run_command(arguments, input: input)
  expect result.exit_code == 0 and result.stderr == ""
  result.stdout
}

test "a season has twelve mornings, each with a report" with scenarios {
  with_game(() => {
    output = transcript("1 b\nsame\n".repeat(12), "")
    expect output.count("The morning boat comes in.") == 12
    expect output.contains("=== The season is over ===")
  })
}

test "a seed replays its season" with scenarios {
  with_game(() => {
    expect transcript("2 b\n1 c\n") == transcript("2 b\n1 c\n")
    expect transcript("2 b\n1 c\n") != transcript("2 b\n1 c\n", "--seed 2 --mornings 1")
  })
}

test "each new season is different, and prints the seed that replays it" with scenarios {
  with_game(() => {
    output = transcript("2 b\n1 c\n", "--mornings 1")
    expect output != transcript("2 b\n1 c\n", "--mornings 1")
    seed = output.lines()[0].trim_prefix("BASKETS FOR THE MORNING BOAT (season ").trim_suffix(")")
    expect output == transcript("2 b\n1 c\n", "--seed {seed} --mornings 1")
  })
}

test "a mistake is explained, and doesn't change the morning" with scenarios {
  with_game(() => {
    clumsy = transcript("same\n2 b hold 1\n\nhelp\n2 b\n9 b\n1 x\nsame hold 5\nsame hold 1\n")
    expect clumsy.contains("You haven't announced anything yet")
    expect clumsy.contains("Announce just the palms and the landing.")
    expect clumsy.contains("You would have 4 baskets to hold.")
    expect clumsy.count("Earn more than three rival") == 2

    expect clumsy.ends_with(after(transcript("2 b\n2 b hold 1\n"), "The morning boat comes in."))
  })
}

test "you can announce climbs that you can't make, but not make them" with scenarios {
  with_game(() => {
    // This season begins with three dry mornings.
    output = transcript("6 b\nsame\n".repeat(3) + "0 b\n", "--seed 4 --mornings 3")
    expect output.contains("You have 0 ripe palms.")
    expect output.contains("6 Belém  0 (home)  BROKEN")
  })
}

test "quitting or the end of input stops the game at either question" with scenarios {
  input = each("", "quit\n1 b\nsame\n", "1 b\n", "1 b\nquit\nsame\n")
  with_game(() => {
    expect transcript(input).ends_with("You paddle home, and leave the season unfinished.\n")
  })
}

test "a wrong option exits with 2" with scenarios {
  arguments = each("--mornings 0", "--seed x", "extra")
  with_game(() => { expect run_command(arguments).exit_code == 2 })
}

test "a season can be as long as any number" with scenarios {
  mornings = each("92337203685477580", "9223372036854775807")
  with_game(() => {
    output = transcript("1 b\nsame\n", "--seed 1 --mornings {mornings}")
    expect output.contains("=== Morning 2 of {mornings} ===")
  })
}

test "\"same\" keeps your word at every landing" with scenarios {
  landing = each("Acará", "Belém", "Combu")
  with_game(() => {
    output = transcript("2 {landing}\nsame hold 1\n")
    expect output == transcript("2 {landing}\n2 {landing} hold 1\n")
    expect output.contains("You        2 {landing}  2 {landing}  kept")
  })
}

fn rules_say(phrase: Str) -> Bool { unwrapped(help_text).contains(phrase) }

test "the rules warn of just those rivals who lie to an honest player" with scenarios {
  with_game(() => {
    lines = transcript("1 b\nsame\n".repeat(100), "--seed 1 --mornings 100").lines()
    for rival in Rival.all {
      name = rival.seat.title
      has_lied = lines.any(line => line.starts_with("  {name}") and line.contains("BROKEN"))
      expect has_lied == rules_say("{name} lies")
    }
  })
}

// What rivals did about the crowd that you made at a landing.
data Crowding { put_off: Int = 0, stayed_at_a_loss: Int = 0, left: Int = 0 }

// Each morning you say that you'll take six palms to the highest opening price. You take three.
fn crowd_a_season(seed: Int, edit seen: Crowding) {
  var season = Season(seed, 12)
  while not season.is_over() {
    landing =
      Landing.all.max_by(at => season.board.today.opening(at)) else panic("there are landings")
    uncrowded = season.commit(Word { climbs: 0, landing }).board
    sealed = season.commit(Word { climbs: 6, landing })
    heard = copy sealed.board
    climbs = min(3, season.your_means().most_climbs())
    for line in season.settle(sealed, Order { climbs, landing }).lines[1..] {
      (seat, word) = (line.move.seat, line.move.word)
      if word.landing != landing {
        if uncrowded.word(seat)?.landing == landing { seen.put_off += 1 }
        continue
      }

      // If everyone kept their word, this rival would lose money.
      outlook = heard.outlook(heard.estimated_means(seat), heard.promised_supply(seat))
      if outlook.earnings(Order { climbs: word.climbs, landing }) >= 0 { continue }
      if line.move.order.landing == landing { seen.stayed_at_a_loss += 1 } else { seen.left += 1 }
    }
  }
}

test "the rules say what rivals really do about a crowd, before and after they speak" {
  var seen = Crowding {}
  for seed in 0..10 { crowd_a_season(seed, edit seen) }
  expect seen.stayed_at_a_loss + seen.left >= 30
  expect rules_say("they usually stay, even at a loss") == (seen.stayed_at_a_loss > 2 * seen.left)
  expect rules_say("can put them off as they choose what to announce") == (seen.put_off > 0)
}

test "the rules give the numbers that the game is played by" {
  drops = Landing.all.map(landing => landing.drop).sorted()
  expect rules_say("You have {grove.palm_count} palms")
  expect rules_say("can climb {each(Weather.fair, Weather.hot).climb_limit} a morning")
  expect rules_say("or {Weather.rain.climb_limit} in the rain")
  expect rules_say("costs R${picker.climb_cost} and fills {grove.baskets_per_palm} baskets")
  expect rules_say("needs {grove.shortest_wait} to {grove.longest_wait} nights")
  expect rules_say("at its landing by R${drops[0]} to R${drops[2]},")
  expect rules_say("other two by R${market.drop_elsewhere}, down to R${market.floor_price}.")
  expect rules_say("at {market.day_old_percent}% of the fresh price")
  expect rules_say("may offer you R${rivals.offered_fee},")

  fees = List.filled_by(1000, fee => fee).filter(fee => Fee.of(fee) is not none)
  expect rules_say("R${fees[0]} to R${fees[fees.size - 1]},")
}

test "the rules say that you can pay an earlier speaker, but can't buy Dona Zefa's word" {
  expect rules_say("You can also pay a rival who has spoken, if they named your landing.")
  expect rules_say("Dona Zefa turns down any fee that would have her break her word.")
}

test "the rules say that Jaci needs a gain to lie, and not that a gain is enough" {
  expect rules_say("Jaci lies only when it pays,")
}

test "the rules show each command, in a form that the game accepts" {
  command = each("3 belem deal", "4 b pay jaci 30", "look")
  expect help_text.contains("\n  {command}  ")
  _ = commands.parse(command)
}

test "a seed keeps its weather and its prices, whatever the rivals make of them" with scenarios {
  with_game(() => {
    output = transcript("3 b\nsame hold 2\n", "--seed 11 --mornings 1")
    expect openings(output).row("Today").join(" ")
      == "R$131 R$73 R$80 hot: held fruit may spoil; feast at Acará!"

    price = prices(output).number("Fresh price", "Belém")
    expect sales(output).row("You").join(" ") == "3 Belém 3 Belém kept 4 0 1 1 R${4 * price - 45}"
  })
}

test "\"help\" warns that rivals stay at a crowded landing, as all three do here" with scenarios {
  with_game(() => {
    output = all_name_belem("4 b\nhelp\nsame\n")
    expect prices(output).cell("Baskets landed", "Acará") == "0"
    expect Seat.all.all(seat => sales(output).cell(seat.title, "Did").ends_with(" Belém"))
    expect Seat.all.map(seat => earned(output, seat.title)) == [-4, -5, -4, -3]

    said = unwrapped(output)
    expect not said.contains("steer clear")
    expect said.count("once they've named a landing they usually stay, even at a loss") == 2
  })
}
