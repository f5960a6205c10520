// These tests run the real main on a simulated machine.
import server/scenarios { run_command }
import ./board { Seat }
import ./deals { Fee }
import ./grove
import ./market { Landing, Weather }
import ./play/screen {
  after, conduct, earned, ends_report, final_purse_and_fees, final_table, first_question,
  is_only_reply, morning, openings, prices, prospects, prospects_for, purse_on, sales, standings,
  unwrapped,
}
import ./referee

pub fn with_game(scene: fn()) { scenarios.run(main, autostart: false, scene) }

pub fn transcript(input: Str, arguments: Str = "--seed 1 --mornings 1") -> Text {
  result = run_command(arguments, input: input)
  expect result.exit_code == 0 and result.stderr == ""
  result.stdout
}

test "a season has twelve mornings, each with a report" with scenarios {
  with_game(() => {
    output = transcript("1 b\nsame\n".repeat(12), "")
    expect output.count("The morning boat comes in.") == 12
    expect output.contains("=== The season is over ===")
  })
}

test "a seed replays its season" with scenarios {
  with_game(() => {
    expect transcript("2 b\n1 c\n") == transcript("2 b\n1 c\n")
    expect transcript("2 b\n1 c\n") != transcript("2 b\n1 c\n", "--seed 2 --mornings 1")
  })
}

test "each new season is different, and prints the seed that replays it" with scenarios {
  with_game(() => {
    output = transcript("2 b\n1 c\n", "--mornings 1")
    expect output != transcript("2 b\n1 c\n", "--mornings 1")
    seed = output.lines()[0].trim_prefix("BASKETS FOR THE MORNING BOAT (season ").trim_suffix(")")
    expect output == transcript("2 b\n1 c\n", "--seed {seed} --mornings 1")
  })
}

test "a mistake is explained, and doesn't change the morning" with scenarios {
  with_game(() => {
    clumsy = transcript("same\n2 b hold 1\n\nhelp\n2 b\n9 b\n1 x\nsame hold 5\nsame hold 1\n")
    expect clumsy.contains("You haven't announced anything yet")
    expect clumsy.contains("Announce just the palms and the landing.")
    expect clumsy.contains("You would have 4 baskets to hold.")
    expect clumsy.count("Earn more than three rival") == 2

    expect clumsy.ends_with(after(transcript("2 b\n2 b hold 1\n"), "The morning boat comes in."))
  })
}

test "you can announce climbs that you can't make, but not make them" with scenarios {
  with_game(() => {
    // This season begins with three dry mornings.
    output = transcript("6 b\nsame\n".repeat(3) + "0 b\n", "--seed 4 --mornings 3")
    expect output.contains("You have 0 ripe palms.")
    expect output.contains("6 Belém  0 (home)  BROKEN")
  })
}

test "quitting or the end of input stops the game at either question" with scenarios {
  input = each("", "quit\n1 b\nsame\n", "1 b\n", "1 b\nquit\nsame\n")
  with_game(() => {
    expect transcript(input).ends_with("You paddle home, and leave the season unfinished.\n")
  })
}

test "a wrong option exits with 2" with scenarios {
  arguments = each("--mornings 0", "--seed x", "extra")
  with_game(() => { expect run_command(arguments).exit_code == 2 })
}

test "a season can be as long as any number" with scenarios {
  mornings = each("92337203685477580", "9223372036854775807")
  with_game(() => {
    output = transcript("1 b\nsame\n", "--seed 1 --mornings {mornings}")
    expect output.contains("=== Morning 2 of {mornings} ===")
  })
}

test "\"same\" keeps your word at every landing" with scenarios {
  landing = each("Acará", "Belém", "Combu")
  with_game(() => {
    output = transcript("2 {landing}\nsame hold 1\n")
    expect output == transcript("2 {landing}\n2 {landing} hold 1\n")
    expect output.contains("You        2 {landing}  2 {landing}  kept")
  })
}

test "Dona Zefa doesn't promise to deliver baskets that she then lets spoil" with scenarios {
  with_game(() => {
    // On the second morning she has six baskets in store, and sells only five.
    output = transcript("6 c\nsame\n6 b\nsame\n", "--seed 26645 --mornings 2")
    expect conduct(morning(output, 2), "Dona Zefa") == "0 Combu 0 Combu kept"
    expect sales(morning(output, 2)).cells("Dona Zefa", ["Fresh", "Day-old", "Stored", "Spoiled"])
      == ["0", "5", "0", "1"]
    expect not output.contains("Whatever I have goes to Combu")
  })
}

test "the rules don't promise that Jaci will repay your honesty" with scenarios {
  with_game(() => {
    output = transcript("3 b\nsame\n", "--seed 68 --mornings 1")
    expect output.contains("Jaci       4 Belém  3 Acará  BROKEN")
    expect not output.contains("Jaci treats you as you treat her")
  })
}

fn rules_say(phrase: Str) -> Bool { unwrapped(help_text).contains(phrase) }

test "the rules warn of just those rivals who lie to an honest player" with scenarios {
  with_game(() => {
    lines = transcript("1 b\nsame\n".repeat(100), "--seed 1 --mornings 100").lines()
    for rival in Rival.all {
      name = rival.seat.title
      has_lied = lines.any(line => line.starts_with("  {name}") and line.contains("BROKEN"))
      expect has_lied == rules_say("{name} lies")
    }
  })
}

// What rivals did about the crowd that you made at a landing.
data Crowding { put_off: Int = 0, stayed_at_a_loss: Int = 0, left: Int = 0 }

// Each morning you say that you'll take six palms to the highest opening price. You take three.
fn crowd_a_season(seed: Int, edit seen: Crowding) {
  var season = Season(seed, 12)
  while not season.is_over() {
    landing =
      Landing.all.max_by(at => season.board.today.opening(at)) else panic("there are landings")
    uncrowded = season.commit(Word { climbs: 0, landing }).board
    sealed = season.commit(Word { climbs: 6, landing })
    heard = copy sealed.board
    climbs = min(3, season.your_means().most_climbs())
    for line in season.settle(sealed, Order { climbs, landing }).lines[1..] {
      (seat, word) = (line.move.seat, line.move.word)
      if word.landing != landing {
        if uncrowded.word(seat)?.landing == landing { seen.put_off += 1 }
        continue
      }

      // If everyone kept their word, this rival would lose money.
      outlook = heard.outlook(heard.estimated_means(seat), heard.promised_supply(seat))
      if outlook.earnings(Order { climbs: word.climbs, landing }) >= 0 { continue }
      if line.move.order.landing == landing { seen.stayed_at_a_loss += 1 } else { seen.left += 1 }
    }
  }
}

test "the rules say what rivals really do about a crowd, before and after they speak" {
  var seen = Crowding {}
  for seed in 0..10 { crowd_a_season(seed, edit seen) }
  expect seen.stayed_at_a_loss + seen.left >= 30
  expect rules_say("they usually stay, even at a loss") == (seen.stayed_at_a_loss > 2 * seen.left)
  expect rules_say("can put them off as they choose what to announce") == (seen.put_off > 0)
}

test "the rules give the numbers that the game is played by" {
  drops = Landing.all.map(landing => landing.drop).sorted()
  expect rules_say("You have {grove.palm_count} palms")
  expect rules_say("can climb {each(Weather.fair, Weather.hot).climb_limit} a morning")
  expect rules_say("or {Weather.rain.climb_limit} in the rain")
  expect rules_say("costs R${picker.climb_cost} and fills {grove.baskets_per_palm} baskets")
  expect rules_say("needs {grove.shortest_wait} to {grove.longest_wait} nights")
  expect rules_say("at its landing by R${drops[0]} to R${drops[2]},")
  expect rules_say("other two by R${market.drop_elsewhere}, down to R${market.floor_price}.")
  expect rules_say("at {market.day_old_percent}% of the fresh price")
  expect rules_say("may offer you R${rivals.offered_fee},")

  fees = List.filled_by(1000, fee => fee).filter(fee => Fee.of(fee) is not none)
  expect rules_say("R${fees[0]} to R${fees[fees.size - 1]},")
}

test "the rules say that you can pay an earlier speaker, but can't buy Dona Zefa's word" {
  expect rules_say("You can also pay a rival who has spoken, if they named your landing.")
  expect rules_say("Dona Zefa turns down any fee that would have her break her word.")
}

test "the rules say that Jaci needs a gain to lie, and not that a gain is enough" {
  expect rules_say("Jaci lies only when it pays,")
}

test "the rules show each command, in a form that the game accepts" {
  command = each("3 belem deal", "4 b pay jaci 30", "look")
  expect help_text.contains("\n  {command}  ")
  _ = commands.parse(command)
}

test "a seed keeps its weather and its prices, whatever the rivals make of them" with scenarios {
  with_game(() => {
    output = transcript("3 b\nsame hold 2\n", "--seed 11 --mornings 1")
    expect openings(output).row("Today").join(" ")
      == "R$131 R$73 R$80 hot: held fruit may spoil; feast at Acará!"

    price = prices(output).number("Fresh price", "Belém")
    expect sales(output).row("You").join(" ") == "3 Belém 3 Belém kept 4 0 1 1 R${4 * price - 45}"
  })
}

test "each rival says and does the same, whether or not you keep your word" with scenarios {
  with_game(() => {
    honest = transcript("3 b\nsame\n", "--seed 27 --mornings 1")
    lying = transcript("3 b\n6 c\n", "--seed 27 --mornings 1")
    all_but_earned = ["Said", "Did", "Word", "Fresh", "Day-old", "Stored", "Spoiled"]
    for rival in Rival.all {
      name = rival.seat.title
      expect sales(honest).row(name).size == all_but_earned.size + 1
      expect sales(honest).cells(name, all_but_earned) == sales(lying).cells(name, all_but_earned)
    }
  })
}

test "\"look\" prints the prospects at either question, and asks again" with scenarios {
  with_game(() => {
    output = transcript("look\n3 b\nlook\nsame\n", "--seed 11 --mornings 1")
    expect output.count("  Belém          R$0  R$59   R$94  R$105   R$92   R$55   -R$6\n") == 3
    expect output.count("What do you announce?") == 2
    expect output.count("What do you really do?") == 2
    expect final_table(output).cell("You", "Purse") == "R$117"
  })
}

test "\"look\" counts just the words that have been heard so far" with scenarios {
  with_game(() => {
    // You speak first on the fourth morning.
    output = transcript("0 b\nsame\n".repeat(3) + "look\n1 b\nlook\n", "--seed 5 --mornings 4")
    fourth = morning(output, 4)
    first_look = prospects(after(fourth, "What do you announce?"))
    price = openings(fourth).number("Today", "Belém") - 2 * 3
    expect first_look.cell("Belém", "1") == "R${2 * price - 15}"

    unasked = prospects(after(fourth, "in secret")).row("Belém")
    expect prospects(after(fourth, "What do you really do?")).row("Belém") == unasked
    expect first_look.row("Belém") != unasked
  })
}

// Plays these lines from the second morning of seed 5, when only Dona Zefa speaks after you.
fn second_morning(input: Str) -> Text {
  output = transcript("4 b\nsame\n{input}", "--seed 5 --mornings 4")
  rest = morning(output, 2)
  expect standings(rest).cell("You", "Purse") == "-R$4"
  expect standings(rest).cell("Dona Zefa", "Purse") == "-R$5"
  rest
}

test "an offer that can't be made gets a reason, and the question again" with scenarios {
  (line, reason) = each(
    ("4 a pay zefa 0", "a whole fee from 1 to 200"),
    ("4 a pay zefa 201", "a whole fee from 1 to 200"),
    ("4 a pay nobody 5", "The rivals are zefa, tiao and jaci"),
    ("4 a deal pay zefa 5", "A morning has one deal at most"),
  )

  with_game(() => {
    output = second_morning("{line}\n")
    expect output.contains(reason) and output.count("What do you announce?") == 2
  })
}

test "a rival who meant to go elsewhere takes any fee" with scenarios {
  with_game(() => {
    output = second_morning("4 A PAY Z 1\n4 a pay z 1\nsame deal\n4 a deal\nsame\n")
    expect output.contains("Dona Zefa takes your R$1.\nDona Zefa: \"3 palms for Belém,")
    expect output.count("You can only deal as you announce") == 3
    expect ends_report(output, "You paid Dona Zefa R$1 to stay away from Acará: kept.")
    expect (earned(output, "You"), earned(output, "Dona Zefa")) == (60, 231)
    expect (purse_on(output, 3, "You"), purse_on(output, 3, "Dona Zefa")) == (55, 227)
  })
}

test "an offer that's turned down changes nothing, and your word stands" with scenarios {
  with_game(() => {
    rest = "\nsame\n" + "2 b\nsame\n".repeat(2)
    output = second_morning("1 a pay zefa 1{rest}")
    expect output.contains("Dona Zefa turns down your R$1.\nDona Zefa: \"3 palms for Acará,")
    expect output.replace("Dona Zefa turns down your R$1.\n", "") == second_morning("1 a{rest}")
  })
}

test "a large fee sends a rival elsewhere, and can take your purse below zero" with scenarios {
  with_game(() => {
    output = second_morning("1 a pay zefa 200\nsame\n")
    expect output.contains("Dona Zefa takes your R$200.")
    expect not sales(output).cell("Dona Zefa", "Said").ends_with("Acará")
    expect sales(output).cell("Dona Zefa", "Word") == "kept"
    expect purse_on(output, 3, "You") == -4 + earned(output, "You") - 200 < 0
    expect purse_on(output, 3, "Dona Zefa") == -5 + earned(output, "Dona Zefa") + 200
  })
}

// On this morning all three rivals announce Acará, as on seed 11's, and Dona Zefa makes an offer.
fn offered_morning(input: Str) -> Text { transcript(input, "--seed 94 --mornings 1") }

test "you take a rival's offer by naming another landing, with \"deal\"" with scenarios {
  with_game(() => {
    output = offered_morning("look\n3 a deal\n3 b deal\nsame\n")
    expect output.contains("witness.\"\nDona Zefa offers you R$30 to stay away from Acará.\nTião: ")
    expect output.count(" offers you ") == 1
    expect prospects(after(output, "What do you announce?")).cell("Belém", "3") == "R$117"
    expect output.contains("To take the deal, announce a landing other than Acará.")
    expect output.count("What do you announce?") == 3

    expect (earned(output, "You"), earned(output, "Dona Zefa")) == (117, 75)
    expect ends_report(output, "Dona Zefa paid you R$30 to stay away from Acará: kept.")
    expect Seat.all.map(seat => final_purse_and_fees(output, seat.title))
      == ["R$147 R$30", "R$45 -R$30", "R$90 R$0", "R$75 R$0"]
  })
}

test "any other announcement declines the offer" with scenarios {
  with_game(() => {
    output = offered_morning("3 b\nsame\n")
    expect not output.contains(" paid you ")
    expect final_purse_and_fees(output, "You") == "R$117 R$0"
      and final_purse_and_fees(output, "Dona Zefa") == "R$75 R$0"
  })
}

test "there's no deal to take unless one was offered" with scenarios {
  with_game(() => {
    output = transcript("3 b deal\n3 b\nsame\n", "--seed 11 --mornings 1")
    expect output.contains("Nobody has offered you a deal this morning.")
    expect final_purse_and_fees(output, "You") == "R$117 R$0"
      and final_purse_and_fees(output, "Dona Zefa") == "R$55 R$0"
  })
}

test "the report judges your word and the deal apart" with scenarios {
  (order, word, deal, yours, hers) = each(
    ("3 a", "BROKEN", "BETRAYED", "R$9", "-R$65"),
    ("3 c", "BROKEN", "kept", "R$201", "R$45"),
    ("3 a hold 6", "kept", "kept", "-R$15", "R$105"),
  )

  with_game(() => {
    output = offered_morning("3 b deal\n{order}\n")
    expect sales(output).cell("You", "Word") == word
    expect ends_report(output, "Dona Zefa paid you R$30 to stay away from Acará: {deal}.")
    expect final_purse_and_fees(output, "You") == "{yours} R$30"
    expect final_purse_and_fees(output, "Dona Zefa") == "{hers} -R$30"
  })
}

// You take Jaci's fee to stay away from Acará on the first morning, name Belém, and go to
// `landing`. Later you offer R$200 to each rival.
fn after_jacis_fee(landing: Str) -> Text {
  honest = "2 b\nsame\n"
  input = "2 b deal\n2 {landing}\n{honest.repeat(2)}2 b pay jaci 200\nsame\n{honest.repeat(6)}"
  transcript("{input}2 b pay tiao 200\nsame\n2 b pay zefa 200\nsame\n", "--seed 241")
}

test "a rival whom you betray never deals again, but the other two do" with scenarios {
  with_game(() => {
    output = after_jacis_fee("acara")
    expect ends_report(output, "Jaci paid you R$30 to stay away from Acará: BETRAYED.")
    expect standings(morning(output, 2)).cell("You", "Trust") == "35%"
    mornings = output.split_text("=== Morning ").list()
    expect mornings.size == 13 and not mornings[1].contains("won't deal")
    for later in mornings[2..] {
      expect later.contains("\nJaci won't deal with you again.\n") and later.count("won't") == 1
      expect not later.contains("Jaci offers")
    }

    expect output.contains("Jaci turns down your R$200.")
    for name in ["Dona Zefa", "Tião"] {
      expect output.contains("{name} offers you") and output.contains("{name} takes your R$200.")
    }
  })
}

test "a rival whose deal you keep goes on dealing, though you broke your word" with scenarios {
  with_game(() => {
    output = after_jacis_fee("combu")
    expect standings(morning(output, 2)).cell("You", "Trust") == "35%"
    expect not output.contains("won't deal with you again.\n")
    expect output.count("Jaci offers you") > 1 and output.contains("Jaci takes your R$200.")
  })
}

test "Tião can take your fee, betray you and keep the money" with scenarios {
  with_game(() => {
    output =
      transcript("2 b\nsame\n".repeat(2) + "2 b pay tiao 45\nsame\n", "--seed 22 --mornings 3")
    expect output.contains("witness.\"\nTião takes your R$45.\nTião: \"2 palms for Acará!")
    expect ends_report(output, "You paid Tião R$45 to stay away from Belém: BETRAYED.")
    expect final_purse_and_fees(output, "Tião") == "R${226 + 174 + 45} R$45"
    expect final_purse_and_fees(output, "You") == "R${248 + 142 - 45} -R$45"
  })
}

// All three rivals begin this season by announcing Belém.
fn crowded_season(input: Str) -> Text { transcript(input, "--seed 5 --mornings 4") }

test "a rival who named your landing takes your fee, breaks their word and keeps the deal"
    with scenarios {
  with_game(() => {
    output = crowded_season("4 b pay jaci 15\nsame\n")
    expect is_only_reply(output, "Jaci takes your R$15.")

    // The table has 30 baskets at Belém, and Jaci's 8 elsewhere.
    expect prospects(output).number("Belém", "4") == 8 * (103 - 3 * 30 - 8) - 4 * 15
    expect conduct(output, "Jaci") == "4 Belém 3 Acará BROKEN"
    expect Seat.all.map(seat => earned(output, seat.title)) == [92, 115, 92, 219]
    expect ends_report(output, "You paid Jaci R$15 to stay away from Belém: kept.")
    expect standings(morning(output, 2)).cell("You", "Purse") == "R$77"
    expect standings(morning(output, 2)).cells("Jaci", ["Purse", "Trust"]) == ["R$234", "35%"]
  })
}

test "an offer that an earlier speaker turns down changes nothing" with scenarios {
  // Dona Zefa would have to break her word, which no fee makes her do.
  (name, title, fee) = each(("jaci", "Jaci", 14), ("zefa", "Dona Zefa", 200))
  with_game(() => {
    rest = "\nsame\n" + "2 b\nsame\n".repeat(3)
    output = crowded_season("4 b pay {name} {fee}{rest}")
    answer = "{title} turns down your R${fee}."
    expect is_only_reply(output, answer)
    expect output.replace("{answer}\n", "") == crowded_season("4 b{rest}")
  })
}

test "an earlier speaker answers before any later speech" with scenarios {
  with_game(() => {
    expect second_morning("4 a pay tiao 25\n").contains("Tião turns down your R$25.\nDona Zefa: ")
    output = second_morning("4 a pay tiao 26\nsame\n")
    expect output.contains(")\nTião takes your R$26.\nDona Zefa: \"3 palms for Belém,")
    expect conduct(output, "Tião") == "3 Acará 2 Combu BROKEN"
    expect (earned(output, "You"), earned(output, "Tião")) == (220, 142)
    expect (purse_on(output, 3, "You"), purse_on(output, 3, "Tião")) == (190, 164)
  })
}

test "paying an earlier speaker declines another rival's offer" with scenarios {
  with_game(() => {
    output = transcript("2 b pay tiao 200\nsame\n", "--seed 241 --mornings 1")
    expect output.contains("Jaci offers you R$30 to stay away from Acará.")
    expect is_only_reply(output, "Tião takes your R$200.") and not output.contains(" paid you ")
    expect conduct(output, "Tião") == "5 Belém 3 Acará BROKEN"
    expect ends_report(output, "You paid Tião R$200 to stay away from Belém: kept.")
    expect Seat.all.map(seat => final_purse_and_fees(output, seat.title))
      == ["-R$54 -R$200", "R$365 R$0", "R$365 R$200", "R$165 R$0"]
  })
}

test "you can pay the very rival whose offer you decline" with scenarios {
  with_game(() => {
    output = transcript("2 a pay jaci 200\nsame\n", "--seed 241 --mornings 1")
    expect output.contains("Jaci offers you R$30 to stay away from Acará.")
    expect is_only_reply(output, "Jaci takes your R$200.")
    expect conduct(output, "Jaci") == "3 Acará 4 Belém BROKEN"
    expect final_purse_and_fees(output, "You") == "-R$18 -R$200"
    expect final_purse_and_fees(output, "Jaci") == "R$220 R$200"
  })
}

test "a large fee to an earlier speaker shows in the final table" with scenarios {
  with_game(() => {
    output = transcript("3 a pay tiao 200\nsame\n", "--seed 11 --mornings 1")
    expect is_only_reply(output, "Tião takes your R$200.")
    expect conduct(output, "Tião").ends_with("Acará 3 Belém BROKEN")
    expect (earned(output, "You"), earned(output, "Tião")) == (153, 147)
    expect final_purse_and_fees(output, "You") == "-R$47 -R$200"
    expect final_purse_and_fees(output, "Tião") == "R$347 R$200"
  })
}

test "a betrayed rival who has spoken turns down any fee, unless it's refused first"
    with scenarios {
  (landing, number) = (each(Landing.all), each(2, 3, 5))
  with_game(() => {
    wait = "2 b\nsame\n".repeat(number - 2)
    output = transcript("2 b deal\n2 a\n{wait}2 {landing.name} pay jaci 200\n", "--seed 241")
    expect ends_report(output, "Jaci paid you R$30 to stay away from Acará: BETRAYED.")
    speech = output.lines().last_where(line => line.starts_with("Jaci: ")) else panic("she spoke")
    named = Landing.all[referee.word_in(speech).landing]
    answer = if named == landing {
      "Jaci turns down your R$200."
    } else {
      "Jaci has named {named.title}, so there's nothing to pay for."
    }

    expect output.contains("{first_question}{answer}\n")
  })
}

test "the table and \"look\" split the load of a rival who is paid to leave" with scenarios {
  shown = """
      Palms climbed    0      1      2      3      4      5      6
      Acará          R$0  R$117  R$202  R$255  R$276  R$265  R$222
      Belém          R$0   R$41   R$58   R$51   R$20  -R$35  -R$42
      Combu          R$0   R$93  R$146  R$159  R$132   R$65  -R$42

    Jaci is paid to leave Acará, so that load is split between the other two landings.

    What do you really do?
    """

  with_game(() => {
    output = transcript("4 a pay jaci 60\nlook\nsame\n", "--seed 7 --mornings 4")
    expect prospects_for(output, 4) == ["R$276", "R$20", "R$132"]
    expect output.count(shown) == 2
    expect conduct(output, "Jaci") == "4 Acará 4 Belém BROKEN" and earned(output, "You") == 276
  })
}

test "a leaver's store is split too, and the odd basket goes to the first landing" with scenarios {
  with_game(() => {
    output = transcript("2 a\nsame\n4 a pay jaci 60\n", "--seed 60 --mornings 4")
    second = morning(output, 2)
    expect standings(second).cell("Jaci", "Stored") == "1"
    expect second.contains("I'm thinking 3 palms for Acará.")
    expect prospects_for(second, 4) == ["R$300", "R$44", "R$84"]
  })
}

test "the table goes by words alone after any other offer" with scenarios {
  with_game(() => {
    turned_down = crowded_season("4 b pay jaci 14\nlook\n")
    expect prospects_for(turned_down, 4) == ["R$196", "-R$28", "R$92"]
    for output in [
      turned_down,
      second_morning("1 a pay zefa 200\nlook\n"),
      offered_morning("3 b deal\nlook\n"),
    ] {
      expect not output.contains(" is paid to leave ")
    }
  })
}

test "paying a rival who has named another landing is refused, and changes nothing" with scenarios {
  with_game(() => {
    rest = "0 a\n1 c\n" + "1 b\nsame\n".repeat(10)
    output = transcript("3 a deal\n5 c\n0 a pay tiao 200\n{rest}", "--seed 2738")
    refusal = "Tião has named Combu, so there's nothing to pay for.\n{first_question}"
    expect output.count(refusal) == 1 and output.contains("The season is over")
    expect output.replace(refusal, "") == transcript("3 a deal\n5 c\n{rest}", "--seed 2738")
  })
}

test "a rival's offer still stands after your own is refused" with scenarios {
  with_game(() => {
    output = offered_morning("3 b pay jaci 10\n3 b deal\nsame\n")
    expect output.contains("Jaci has named Acará, so there's nothing to pay for.\n{first_question}")
    expect Seat.all.map(seat => final_purse_and_fees(output, seat.title))
      == ["R$147 R$30", "R$45 -R$30", "R$90 R$0", "R$75 R$0"]
  })
}

test "a bad fee, two deals or the wrong question is refused before a needless fee" with scenarios {
  (input, mistake) = each(
    ("3 b pay jaci 201\n", Mistake.bad_fee),
    ("3 b deal pay jaci 10\n", Mistake.two_deals),
    ("3 b\n3 b pay jaci 10\n", Mistake.misplaced_deal),
  )

  with_game(() => {
    output = offered_morning(input)
    expect output.contains(mistake.message) and not output.contains(" has named ")
  })
}

test "\"help\" warns that rivals stay at a crowded landing, as all three do here" with scenarios {
  with_game(() => {
    output = crowded_season("4 b\nhelp\nsame\n")
    expect prices(output).cell("Baskets landed", "Acará") == "0"
    expect Seat.all.all(seat => sales(output).cell(seat.title, "Did").ends_with(" Belém"))
    expect Seat.all.map(seat => earned(output, seat.title)) == [-4, -5, -4, -3]

    said = unwrapped(output)
    expect not said.contains("steer clear")
    expect said.count("once they've named a landing they usually stay, even at a loss") == 2
  })
}

test "Jaci keeps her word when holding more would pay her better than the lie" with scenarios {
  with_game(() => {
    output = transcript("6 a\nsame\n", "--seed 614")
    expect sales(output).row("Jaci").join(" ") == "5 Combu 5 Combu kept 7 0 3 0 R$177"
    expect Seat.all.map(seat => earned(output, seat.title)) == [258, 162, 177, 177]
  })
}

test "a gain alone doesn't make Jaci lie, if keeping her word is best for her lead" with scenarios {
  with_game(() => {
    expect conduct(transcript("4 b\nsame\n", "--seed 158 --mornings 1"), "Jaci")
      == "3 Acará 3 Acará kept"
  })
}

test "a name and a fee can be typed as the game prints them" with scenarios {
  (offer, answer) = each(
    ("Dona Zefa 30", "Dona Zefa turns down your R$30."),
    ("dona zefa r$30", "Dona Zefa turns down your R$30."),
    ("jaci R$15", "Jaci takes your R$15."),
  )

  with_game(() => {
    expect is_only_reply(crowded_season("4 b pay {offer}\n"), answer)
  })
}

test "a bad name or fee is still refused in that form" with scenarios {
  offer = each("jaci R$201", "jaci R$", "Dona Zefa", "dona jaci 30")
  with_game(() => {
    output = crowded_season("4 b pay {offer}\n")
    expect output.contains("{first_question}{Mistake.bad_fee.message}\n{first_question}")
  })
}
