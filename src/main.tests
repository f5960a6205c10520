// These tests run the real main on a simulated machine, and cover its options, its seeds, its
// questions and its ending. The game's other subjects each have a file in play/.
import server/scenarios { run_command }
import ./play/screen {
  after, conduct, final_table, morning, openings, prices, prospects, prospects_for, sales,
}

pub const printed_rules = help_text

pub fn with_game(scene: fn()) { scenarios.run(main, autostart: false, scene) }

pub fn transcript(input: Str, arguments: Str = "--seed 1 --mornings 1") -> Text {
  result = run_command(arguments, input: input)
  expect result.exit_code == 0 and result.stderr == ""
  result.stdout
}

test "a season has twelve mornings, each with a report" with scenarios {
  with_game(() => {
    output = transcript("1 b\nsame\n".repeat(12), "")
    expect output.count("The morning boat comes in.") == 12
    expect output.contains("=== The season is over ===")
  })
}

test "a seed replays its season" with scenarios {
  with_game(() => {
    expect transcript("2 b\n1 c\n") == transcript("2 b\n1 c\n")
    expect transcript("2 b\n1 c\n") != transcript("2 b\n1 c\n", "--seed 2 --mornings 1")
  })
}

test "each new season is different, and prints the seed that replays it" with scenarios {
  with_game(() => {
    output = transcript("2 b\n1 c\n", "--mornings 1")
    expect output != transcript("2 b\n1 c\n", "--mornings 1")
    seed = output.lines()[0].trim_prefix("BASKETS FOR THE MORNING BOAT (season ").trim_suffix(")")
    expect output == transcript("2 b\n1 c\n", "--seed {seed} --mornings 1")
  })
}

test "a seed keeps its weather and its prices, whatever the rivals make of them" with scenarios {
  with_game(() => {
    output = transcript("3 b\nsame hold 2\n", "--seed 11 --mornings 1")
    expect openings(output).row("Today").join(" ")
      == "R$131 R$73 R$80 hot: held fruit may spoil; feast at Acará!"

    price = prices(output).number("Fresh price", "Belém")
    expect sales(output).row("You").join(" ") == "3 Belém 3 Belém kept 4 0 1 1 R${4 * price - 45}"
  })
}

test "a wrong option exits with 2" with scenarios {
  arguments = each("--mornings 0", "--seed x", "extra")
  with_game(() => { expect run_command(arguments).exit_code == 2 })
}

test "a season can be as long as any number" with scenarios {
  mornings = each("92337203685477580", "9223372036854775807")
  with_game(() => {
    output = transcript("1 b\nsame\n", "--seed 1 --mornings {mornings}")
    expect output.contains("=== Morning 2 of {mornings} ===")
  })
}

test "a mistake is explained, and doesn't change the morning" with scenarios {
  with_game(() => {
    clumsy = transcript("same\n2 b hold 1\n\nhelp\n2 b\n9 b\n1 x\nsame hold 5\nsame hold 1\n")
    expect clumsy.contains("You haven't announced anything yet")
    expect clumsy.contains("Announce just the palms and the landing.")
    expect clumsy.contains("You would have 4 baskets to hold.")
    expect clumsy.count("Earn more than three rival") == 2

    expect clumsy.ends_with(after(transcript("2 b\n2 b hold 1\n"), "The morning boat comes in."))
  })
}

test "you can announce climbs that you can't make, but not make them" with scenarios {
  with_game(() => {
    // This season begins with three dry mornings.
    output = transcript("6 b\nsame\n".repeat(3) + "0 b\n", "--seed 4 --mornings 3")
    expect output.contains("You have 0 ripe palms.")
    expect output.contains("6 Belém  0 (home)  BROKEN")
  })
}

// It rains on the first of these two mornings. You announce six palms, climb two and hold it all.
fn after_holding_in_the_rain(input: Str) -> Text {
  transcript("6 b\nsame\n2 b hold 5\n2 b hold 4\n{input}", "--seed 2 --mornings 2")
}

test "the rain limits what you do and what the table shows, but not what you say" with scenarios {
  with_game(() => {
    output = after_holding_in_the_rain("")
    expect openings(output).row("Today").has("rain: 2 climbs at most")
    expect prospects(output).headings == ["0", "1", "2"]
    expect after(output, "\nIn this weather you can climb only 2 palms.\n")
      .contains("\nYou would have 4 baskets to hold.\n")
    expect conduct(output, "You") == "6 Belém 2 (home) BROKEN"
    expect sales(output).cells("You", ["Stored", "Earned"]) == ["4", "-R$30"]
  })
}

test "stored baskets sell the next morning without a climb, or else spoil" with scenarios {
  with_game(() => {
    output = morning(after_holding_in_the_rain("0 a\nsame hold 1\n"), 2)
    expect prospects_for(output, 0) == ["R$100", "R$48", "R$84"]
    expect sales(output).cells("You", ["Word", "Day-old", "Spoiled"]) == ["kept", "3", "1"]
    expect prices(output).cell("Day-old price", "Acará") == "R$30"
    expect final_table(output).cells("You", ["Purse", "Picked", "Sold", "Stored", "Spoiled"])
      == ["R$60", "4", "3", "0", "1"]
  })
}

test "quitting or the end of input stops the game at either question" with scenarios {
  input = each("", "quit\n1 b\nsame\n", "1 b\n", "1 b\nquit\nsame\n")
  with_game(() => {
    expect transcript(input).ends_with("You paddle home, and leave the season unfinished.\n")
  })
}

test "\"same\" keeps your word at every landing" with scenarios {
  landing = each("Acará", "Belém", "Combu")
  with_game(() => {
    output = transcript("2 {landing}\nsame hold 1\n")
    expect output == transcript("2 {landing}\n2 {landing} hold 1\n")
    expect output.contains("You        2 {landing}  2 {landing}  kept")
  })
}

test "a tie with a rival is a shared win, and the final table has you first" with scenarios {
  with_game(() => {
    output = transcript("3 a\nsame\n", "--seed 7 --mornings 1")
    expect conduct(output, "Jaci") == "4 Acará 3 Combu BROKEN"
    expect final_table(output).labels() == ["You", "Jaci", "Dona Zefa", "Tião"]
    expect final_table(output).column("Purse") == ["R$243", "R$243", "R$222", "R$222"]
    expect output.ends_with("\nYou share the win with Jaci.\n")
  })
}

test "two rivals can share the win" with scenarios {
  with_game(() => {
    output = transcript("4 b\nsame\n", "--seed 6 --mornings 1")
    expect ["Dona Zefa", "Tião", "Jaci", "You"].map(name => final_table(output).cell(name, "Purse"))
      == ["R$132", "R$132", "R$28", "R$28"]
    expect output.ends_with("\nDona Zefa and Tião win, R$104 ahead of you.\n")
  })
}
