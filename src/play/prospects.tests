// The table of what you'd earn, as the real main prints it.
import server/scenarios
import /src/main { transcript, with_game }
import ./scenes { all_name_belem, offered_morning, second_morning }
import ./screen {
  after, conduct, earned, ends_report, final_table, is_only_reply, morning, openings, prospects,
  prospects_for, standings,
}

test "\"look\" prints the prospects at either question, and asks again" with scenarios {
  with_game(() => {
    output = transcript("look\n3 b\nlook\nsame\n", "--seed 11 --mornings 1")
    expect output.count("  Belém          R$0  R$59   R$94  R$105   R$92   R$55   -R$6\n") == 3
    expect output.count("What do you announce?") == 2
    expect output.count("What do you really do?") == 2
    expect final_table(output).cell("You", "Purse") == "R$117"
  })
}

test "\"look\" counts just the words that have been heard so far" with scenarios {
  with_game(() => {
    // You speak first on the fourth morning.
    output = transcript("0 b\nsame\n".repeat(3) + "look\n1 b\nlook\n", "--seed 5 --mornings 4")
    fourth = morning(output, 4)
    first_look = prospects(after(fourth, "What do you announce?"))
    price = openings(fourth).number("Today", "Belém") - 2 * 3
    expect first_look.cell("Belém", "1") == "R${2 * price - 15}"

    unasked = prospects(after(fourth, "in secret")).row("Belém")
    expect prospects(after(fourth, "What do you really do?")).row("Belém") == unasked
    expect first_look.row("Belém") != unasked
  })
}

test "the table and \"look\" split the load of a rival who is paid to leave" with scenarios {
  shown = """
      Palms climbed    0      1      2      3      4      5      6
      Acará          R$0  R$117  R$202  R$255  R$276  R$265  R$222
      Belém          R$0   R$41   R$58   R$51   R$20  -R$35  -R$42
      Combu          R$0   R$93  R$146  R$159  R$132   R$65  -R$42

    Jaci is paid to leave Acará, so that load is split between the other two landings.

    What do you really do?
    """

  with_game(() => {
    output = transcript("4 a pay jaci 60\nlook\nsame\n", "--seed 7 --mornings 4")
    expect prospects_for(output, 4) == ["R$276", "R$20", "R$132"]
    expect output.count(shown) == 2
    expect conduct(output, "Jaci") == "4 Acará 4 Belém BROKEN" and earned(output, "You") == 276
  })
}

test "a leaver's store is split too, and the odd basket goes to the first landing" with scenarios {
  with_game(() => {
    output = transcript("2 a\nsame\n4 a pay jaci 60\n", "--seed 60 --mornings 4")
    second = morning(output, 2)
    expect standings(second).cell("Jaci", "Stored") == "1"
    expect second.contains("I'm thinking 3 palms for Acará.")
    expect prospects_for(second, 4) == ["R$300", "R$44", "R$84"]
  })
}

test "the odd basket of a rival who leaves Combu counts at Acará" with scenarios {
  with_game(() => {
    second = morning(transcript("6 a\nsame\n2 c pay jaci 60\n", "--seed 6 --mornings 4"), 2)
    expect standings(second).cell("Jaci", "Stored") == "5"
    expect second.contains("I'm thinking 2 palms for Combu.")
    expect second.contains("Jaci takes your R$60.")

    // Of her 9 baskets, 5 count at Acará and 4 at Belém.
    expect prospects_for(second, 2) == ["R$158", "R$46", "R$270"]
  })
}

test "the table says that a leaver's load is split, even if it's empty" with scenarios {
  with_game(() => {
    input = "2 b\nsame\n".repeat(4) + "2 a pay zefa 1\nsame\n"
    fifth = morning(transcript(input, "--seed 44 --mornings 5"), 5)
    expect standings(fifth).cell("Dona Zefa", "Stored") == "0"
    expect is_only_reply(fifth, "Dona Zefa takes your R$1.")
    expect fifth.lines().has(
      "Dona Zefa is paid to leave Acará, so that load is split between the other two landings."
    )

    expect conduct(fifth, "Dona Zefa") == "0 Acará 0 (home) kept"
    expect ends_report(fifth, "You paid Dona Zefa R$1 to stay away from Acará: kept.")
    expect earned(fifth, "You") == 282
    expect final_table(fifth).cell("Dona Zefa", "Purse") == "R$1,042"
  })
}

test "the table goes by words alone after any other offer" with scenarios {
  with_game(() => {
    turned_down = all_name_belem("4 b pay jaci 14\nlook\n")
    expect prospects_for(turned_down, 4) == ["R$196", "-R$28", "R$92"]
    for output in [
      turned_down,
      second_morning("1 a pay zefa 200\nlook\n"),
      offered_morning("3 b deal\nlook\n"),
    ] {
      expect not output.contains(" is paid to leave ")
    }
  })
}
