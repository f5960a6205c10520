// These tests run the real main on a simulated machine.
import server/scenarios { CommandResult, run_command }

fn with_game(scene: fn()) { scenarios.run(main, autostart: false, scene) }

fn transcript(input: Str, arguments: Str = "--seed 1 --mornings 1") -> Text {
  result = run_command(arguments, input: input)
  expect result.exit_code == 0 and result.stderr == ""
  result.stdout
}

test "a season has twelve mornings, each with a report" with scenarios {
  with_game(() => {
    output = transcript("1 b\nsame\n".repeat(12), "")
    expect output.count("The morning boat comes in.") == 12
    expect output.contains("=== The season is over ===")
  })
}

test "a seed replays its season" with scenarios {
  with_game(() => {
    expect transcript("2 b\n1 c\n") == transcript("2 b\n1 c\n")
    expect transcript("2 b\n1 c\n") != transcript("2 b\n1 c\n", "--seed 2 --mornings 1")
  })
}

test "a mistake is explained, and doesn't change the morning" with scenarios {
  with_game(() => {
    clumsy = transcript("same\n2 b hold 1\n\nhelp\n2 b\n9 b\n1 x\nsame hold 5\nsame hold 1\n")
    expect clumsy.contains("You haven't announced anything yet")
    expect clumsy.contains("Announce just the palms and the landing.")
    expect clumsy.contains("You would have 4 baskets to hold.")
    expect clumsy.count("Earn more than three rival") == 2

    (_, report) = transcript("2 b\n2 b hold 1\n").cut_text("The morning boat comes in.")
    expect clumsy.ends_with(report else panic("there is a report"))
  })
}

test "you can announce climbs that you can't make, but not make them" with scenarios {
  with_game(() => {
    // This season begins with three dry mornings.
    output = transcript("6 b\nsame\n".repeat(3) + "0 b\n", "--seed 4 --mornings 3")
    expect output.contains("You have 0 ripe palms.")
    expect output.contains("6 Belém  0 (home)  BROKEN")
  })
}

test "quitting or the end of input stops the game at either question" with scenarios {
  input = each("", "quit\n1 b\nsame\n", "1 b\n", "1 b\nquit\nsame\n")
  with_game(() => {
    expect transcript(input).ends_with("You paddle home, and leave the season unfinished.\n")
  })
}

test "a wrong option exits with 2" with scenarios {
  arguments = each("--mornings 0", "--seed x", "extra")
  with_game(() => { expect run_command(arguments).exit_code == 2 })
}

test "a season can be as long as any number" with scenarios {
  mornings = each("92337203685477580", "9223372036854775807")
  with_game(() => {
    output = transcript("1 b\nsame\n", "--seed 1 --mornings {mornings}")
    expect output.contains("=== Morning 2 of {mornings} ===")
  })
}

test "\"same\" keeps your word at every landing" with scenarios {
  landing = each("Acará", "Belém", "Combu")
  with_game(() => {
    output = transcript("2 {landing}\nsame hold 1\n")
    expect output == transcript("2 {landing}\n2 {landing} hold 1\n")
    expect output.contains("You        2 {landing}  2 {landing}  kept")
  })
}
