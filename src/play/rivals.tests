// What the rivals say and do, as it's played through the real main.
import server/scenarios
import /src/board { Seat }
import /src/main { transcript, with_game }
import /src/rivals { Rival }
import ./screen { conduct, earned, morning, sales }

test "each rival says and does the same, whether or not you keep your word" with scenarios {
  with_game(() => {
    honest = transcript("3 b\nsame\n", "--seed 27 --mornings 1")
    lying = transcript("3 b\n6 c\n", "--seed 27 --mornings 1")
    all_but_earned = ["Said", "Did", "Word", "Fresh", "Day-old", "Stored", "Spoiled"]
    for rival in Rival.all {
      name = rival.seat.title
      expect sales(honest).row(name).size == all_but_earned.size + 1
      expect sales(honest).cells(name, all_but_earned) == sales(lying).cells(name, all_but_earned)
    }
  })
}

test "Dona Zefa keeps her word though she lets a stored basket spoil" with scenarios {
  with_game(() => {
    // On the second morning she has six baskets in store, and sells only five.
    output = transcript("6 c\nsame\n6 b\nsame\n", "--seed 26645 --mornings 2")
    expect conduct(morning(output, 2), "Dona Zefa") == "0 Combu 0 Combu kept"
    expect sales(morning(output, 2)).cells("Dona Zefa", ["Fresh", "Day-old", "Stored", "Spoiled"])
      == ["0", "5", "0", "1"]
  })
}

test "Jaci may lie to you though you have been honest" with scenarios {
  with_game(() => {
    output = transcript("3 b\nsame\n", "--seed 68 --mornings 1")
    expect output.contains("Jaci       4 Belém  3 Acará  BROKEN")
  })
}

test "Jaci keeps her word when holding more would pay her better than the lie" with scenarios {
  with_game(() => {
    output = transcript("6 a\nsame\n", "--seed 614")
    expect sales(output).row("Jaci").join(" ") == "5 Combu 5 Combu kept 7 0 3 0 R$177"
    expect Seat.all.map(seat => earned(output, seat.title)) == [258, 162, 177, 177]
  })
}

test "a gain alone doesn't make Jaci lie, if keeping her word is best for her lead" with scenarios {
  with_game(() => {
    expect conduct(transcript("4 b\nsame\n", "--seed 158 --mornings 1"), "Jaci")
      == "3 Acará 3 Acará kept"
  })
}

test "Jaci lies for a small gain on the morning after you broke your word" with scenarios {
  (your_deed, her_conduct, hers, yours) =
    each(("2 b", "3 Belém 2 Belém BROKEN", 118, 118), ("same", "3 Belém 3 Belém kept", 141, 94))
  with_game(() => {
    output = transcript("3 b\n{your_deed}\n2 b\nsame\n", "--seed 16 --mornings 4")
    expect sales(output).cell("You", "Word") == if your_deed == "same" { "kept" } else { "BROKEN" }
    second = morning(output, 2)
    expect conduct(second, "Jaci") == her_conduct
    expect (earned(second, "Jaci"), earned(second, "You")) == (hers, yours)
  })
}
