// Deals, as they're played through the real main.
import server/scenarios
import /src/board { Seat }
import /src/commands { Mistake }
import /src/main { transcript, with_game }
import /src/market { Landing }
import /src/referee
import ./scenes { all_name_belem, offered_morning, second_morning }
import ./screen {
  after, conduct, earned, ends_report, final_purse_and_fees, first_question, is_only_reply, morning,
  prospects, purse_on, sales, standings,
}

// Taking a rival's offer.

test "you take a rival's offer by naming another landing, with \"deal\"" with scenarios {
  with_game(() => {
    output = offered_morning("look\n3 a deal\n3 b deal\nsame\n")
    expect output.contains("witness.\"\nDona Zefa offers you R$30 to stay away from Acará.\nTião: ")
    expect output.count(" offers you ") == 1
    expect prospects(after(output, "What do you announce?")).cell("Belém", "3") == "R$117"
    expect output.contains("To take the deal, announce a landing other than Acará.")
    expect output.count("What do you announce?") == 3

    expect (earned(output, "You"), earned(output, "Dona Zefa")) == (117, 75)
    expect ends_report(output, "Dona Zefa paid you R$30 to stay away from Acará: kept.")
    expect Seat.all.map(seat => final_purse_and_fees(output, seat.title))
      == ["R$147 R$30", "R$45 -R$30", "R$90 R$0", "R$75 R$0"]
  })
}

test "any other announcement declines the offer" with scenarios {
  with_game(() => {
    output = offered_morning("3 b\nsame\n")
    expect not output.contains(" paid you ")
    expect final_purse_and_fees(output, "You") == "R$117 R$0"
      and final_purse_and_fees(output, "Dona Zefa") == "R$75 R$0"
  })
}

test "there's no deal to take unless one was offered" with scenarios {
  with_game(() => {
    output = transcript("3 b deal\n3 b\nsame\n", "--seed 11 --mornings 1")
    expect output.contains("Nobody has offered you a deal this morning.")
    expect final_purse_and_fees(output, "You") == "R$117 R$0"
      and final_purse_and_fees(output, "Dona Zefa") == "R$55 R$0"
  })
}

test "paying an earlier speaker declines another rival's offer" with scenarios {
  with_game(() => {
    output = transcript("2 b pay tiao 200\nsame\n", "--seed 241 --mornings 1")
    expect output.contains("Jaci offers you R$30 to stay away from Acará.")
    expect is_only_reply(output, "Tião takes your R$200.") and not output.contains(" paid you ")
    expect conduct(output, "Tião") == "5 Belém 3 Acará BROKEN"
    expect ends_report(output, "You paid Tião R$200 to stay away from Belém: kept.")
    expect Seat.all.map(seat => final_purse_and_fees(output, seat.title))
      == ["-R$54 -R$200", "R$365 R$0", "R$365 R$200", "R$165 R$0"]
  })
}

test "you can pay the very rival whose offer you decline" with scenarios {
  with_game(() => {
    output = transcript("2 a pay jaci 200\nsame\n", "--seed 241 --mornings 1")
    expect output.contains("Jaci offers you R$30 to stay away from Acará.")
    expect is_only_reply(output, "Jaci takes your R$200.")
    expect conduct(output, "Jaci") == "3 Acará 4 Belém BROKEN"
    expect final_purse_and_fees(output, "You") == "-R$18 -R$200"
    expect final_purse_and_fees(output, "Jaci") == "R$220 R$200"
  })
}

// Paying a rival who has yet to speak.

test "a rival who meant to go elsewhere takes any fee" with scenarios {
  with_game(() => {
    output = second_morning("4 A PAY Z 1\n4 a pay z 1\nsame deal\n4 a deal\nsame\n")
    expect output.contains("Dona Zefa takes your R$1.\nDona Zefa: \"3 palms for Belém,")
    expect output.count("You can only deal as you announce") == 3
    expect ends_report(output, "You paid Dona Zefa R$1 to stay away from Acará: kept.")
    expect (earned(output, "You"), earned(output, "Dona Zefa")) == (60, 231)
    expect (purse_on(output, 3, "You"), purse_on(output, 3, "Dona Zefa")) == (55, 227)
  })
}

test "an offer that's turned down changes nothing, and your word stands" with scenarios {
  with_game(() => {
    rest = "\nsame\n" + "2 b\nsame\n".repeat(2)
    output = second_morning("1 a pay zefa 1{rest}")
    expect output.contains("Dona Zefa turns down your R$1.\nDona Zefa: \"3 palms for Acará,")
    expect output.replace("Dona Zefa turns down your R$1.\n", "") == second_morning("1 a{rest}")
  })
}

test "a large fee sends a rival elsewhere, and can take your purse below zero" with scenarios {
  with_game(() => {
    output = second_morning("1 a pay zefa 200\nsame\n")
    expect output.contains("Dona Zefa takes your R$200.")
    expect not sales(output).cell("Dona Zefa", "Said").ends_with("Acará")
    expect sales(output).cell("Dona Zefa", "Word") == "kept"
    expect purse_on(output, 3, "You") == -4 + earned(output, "You") - 200 < 0
    expect purse_on(output, 3, "Dona Zefa") == -5 + earned(output, "Dona Zefa") + 200
  })
}

// Paying a rival who has named your landing.

test "a rival who named your landing takes your fee, breaks their word and keeps the deal"
    with scenarios {
  with_game(() => {
    output = all_name_belem("4 b pay jaci 15\nsame\n")
    expect is_only_reply(output, "Jaci takes your R$15.")

    // The table has 30 baskets at Belém, and Jaci's 8 elsewhere.
    expect prospects(output).number("Belém", "4") == 8 * (103 - 3 * 30 - 8) - 4 * 15
    expect conduct(output, "Jaci") == "4 Belém 3 Acará BROKEN"
    expect Seat.all.map(seat => earned(output, seat.title)) == [92, 115, 92, 219]
    expect ends_report(output, "You paid Jaci R$15 to stay away from Belém: kept.")
    expect standings(morning(output, 2)).cell("You", "Purse") == "R$77"
    expect standings(morning(output, 2)).cells("Jaci", ["Purse", "Trust"]) == ["R$234", "35%"]
  })
}

test "an offer that an earlier speaker turns down changes nothing" with scenarios {
  // Dona Zefa would have to break her word, which no fee makes her do.
  (name, title, fee) = each(("jaci", "Jaci", 14), ("zefa", "Dona Zefa", 200))
  with_game(() => {
    rest = "\nsame\n" + "2 b\nsame\n".repeat(3)
    output = all_name_belem("4 b pay {name} {fee}{rest}")
    answer = "{title} turns down your R${fee}."
    expect is_only_reply(output, answer)
    expect output.replace("{answer}\n", "") == all_name_belem("4 b{rest}")
  })
}

test "an earlier speaker answers before any later speech" with scenarios {
  with_game(() => {
    expect second_morning("4 a pay tiao 25\n").contains("Tião turns down your R$25.\nDona Zefa: ")
    output = second_morning("4 a pay tiao 26\nsame\n")
    expect output.contains(")\nTião takes your R$26.\nDona Zefa: \"3 palms for Belém,")
    expect conduct(output, "Tião") == "3 Acará 2 Combu BROKEN"
    expect (earned(output, "You"), earned(output, "Tião")) == (220, 142)
    expect (purse_on(output, 3, "You"), purse_on(output, 3, "Tião")) == (190, 164)
  })
}

test "a large fee to an earlier speaker shows in the final table" with scenarios {
  with_game(() => {
    output = transcript("3 a pay tiao 200\nsame\n", "--seed 11 --mornings 1")
    expect is_only_reply(output, "Tião takes your R$200.")
    expect conduct(output, "Tião").ends_with("Acará 3 Belém BROKEN")
    expect (earned(output, "You"), earned(output, "Tião")) == (153, 147)
    expect final_purse_and_fees(output, "You") == "-R$47 -R$200"
    expect final_purse_and_fees(output, "Tião") == "R$347 R$200"
  })
}

// Offers that are refused, and how one can be typed.

test "an offer that can't be made gets a reason, and the question again" with scenarios {
  (line, reason) = each(
    ("4 a pay zefa 0", "a whole fee from 1 to 200"),
    ("4 a pay zefa 201", "a whole fee from 1 to 200"),
    ("4 a pay nobody 5", "The rivals are zefa, tiao and jaci"),
    ("4 a deal pay zefa 5", "A morning has one deal at most"),
  )

  with_game(() => {
    output = second_morning("{line}\n")
    expect output.contains(reason) and output.count("What do you announce?") == 2
  })
}

test "paying a rival who has named another landing is refused, and changes nothing" with scenarios {
  with_game(() => {
    rest = "0 a\n1 c\n" + "1 b\nsame\n".repeat(10)
    output = transcript("3 a deal\n5 c\n0 a pay tiao 200\n{rest}", "--seed 2738")
    refusal = "Tião has named Combu, so there's nothing to pay for.\n{first_question}"
    expect output.count(refusal) == 1 and output.contains("The season is over")
    expect output.replace(refusal, "") == transcript("3 a deal\n5 c\n{rest}", "--seed 2738")
  })
}

test "a rival's offer still stands after your own is refused" with scenarios {
  with_game(() => {
    output = offered_morning("3 b pay jaci 10\n3 b deal\nsame\n")
    expect output.contains("Jaci has named Acará, so there's nothing to pay for.\n{first_question}")
    expect Seat.all.map(seat => final_purse_and_fees(output, seat.title))
      == ["R$147 R$30", "R$45 -R$30", "R$90 R$0", "R$75 R$0"]
  })
}

test "a bad fee, two deals or the wrong question is refused before a needless fee" with scenarios {
  (input, mistake) = each(
    ("3 b pay jaci 201\n", Mistake.bad_fee),
    ("3 b deal pay jaci 10\n", Mistake.two_deals),
    ("3 b\n3 b pay jaci 10\n", Mistake.misplaced_deal),
  )

  with_game(() => {
    output = offered_morning(input)
    expect output.contains(mistake.message) and not output.contains(" has named ")
  })
}

test "a name and a fee can be typed as the game prints them" with scenarios {
  (offer, answer) = each(
    ("Dona Zefa 30", "Dona Zefa turns down your R$30."),
    ("dona zefa r$30", "Dona Zefa turns down your R$30."),
    ("jaci R$15", "Jaci takes your R$15."),
  )

  with_game(() => {
    expect is_only_reply(all_name_belem("4 b pay {offer}\n"), answer)
  })
}

test "a bad name or fee is still refused in that form" with scenarios {
  offer = each("jaci R$201", "jaci R$", "Dona Zefa", "dona jaci 30")
  with_game(() => {
    output = all_name_belem("4 b pay {offer}\n")
    expect output.contains("{first_question}{Mistake.bad_fee.message}\n{first_question}")
  })
}

// Betrayal.

test "the report judges your word and the deal apart" with scenarios {
  (order, word, deal, yours, hers) = each(
    ("3 a", "BROKEN", "BETRAYED", "R$9", "-R$65"),
    ("3 c", "BROKEN", "kept", "R$201", "R$45"),
    ("3 a hold 6", "kept", "kept", "-R$15", "R$105"),
  )

  with_game(() => {
    output = offered_morning("3 b deal\n{order}\n")
    expect sales(output).cell("You", "Word") == word
    expect ends_report(output, "Dona Zefa paid you R$30 to stay away from Acará: {deal}.")
    expect final_purse_and_fees(output, "You") == "{yours} R$30"
    expect final_purse_and_fees(output, "Dona Zefa") == "{hers} -R$30"
  })
}

test "Tião can take your fee, betray you and keep the money" with scenarios {
  with_game(() => {
    output =
      transcript("2 b\nsame\n".repeat(2) + "2 b pay tiao 45\nsame\n", "--seed 22 --mornings 3")
    expect output.contains("witness.\"\nTião takes your R$45.\nTião: \"2 palms for Acará!")
    expect ends_report(output, "You paid Tião R$45 to stay away from Belém: BETRAYED.")
    expect final_purse_and_fees(output, "Tião") == "R${226 + 174 + 45} R$45"
    expect final_purse_and_fees(output, "You") == "R${248 + 142 - 45} -R$45"
  })
}

// You take Jaci's fee to stay away from Acará on the first morning, name Belém, and go to
// `landing`. Later you offer R$200 to each rival.
fn after_jacis_fee(landing: Str) -> Text {
  honest = "2 b\nsame\n"
  input = "2 b deal\n2 {landing}\n{honest.repeat(2)}2 b pay jaci 200\nsame\n{honest.repeat(6)}"
  transcript("{input}2 b pay tiao 200\nsame\n2 b pay zefa 200\nsame\n", "--seed 241")
}

test "a rival whom you betray never deals again, but the other two do" with scenarios {
  with_game(() => {
    output = after_jacis_fee("acara")
    expect ends_report(output, "Jaci paid you R$30 to stay away from Acará: BETRAYED.")
    expect standings(morning(output, 2)).cell("You", "Trust") == "35%"
    mornings = output.split_text("=== Morning ").list()
    expect mornings.size == 13 and not mornings[1].contains("won't deal")
    for later in mornings[2..] {
      expect later.contains("\nJaci won't deal with you again.\n") and later.count("won't") == 1
      expect not later.contains("Jaci offers")
    }

    expect output.contains("Jaci turns down your R$200.")
    for name in ["Dona Zefa", "Tião"] {
      expect output.contains("{name} offers you") and output.contains("{name} takes your R$200.")
    }
  })
}

test "a betrayed rival who has spoken turns down any fee, unless it's refused first"
    with scenarios {
  (landing, number) = (each(Landing.all), each(2, 3, 5))
  with_game(() => {
    wait = "2 b\nsame\n".repeat(number - 2)
    output = transcript("2 b deal\n2 a\n{wait}2 {landing.name} pay jaci 200\n", "--seed 241")
    expect ends_report(output, "Jaci paid you R$30 to stay away from Acará: BETRAYED.")
    speech = output.lines().last_where(line => line.starts_with("Jaci: ")) else panic("she spoke")
    named = Landing.all[referee.word_in(speech).landing]
    answer = if named == landing {
      "Jaci turns down your R$200."
    } else {
      "Jaci has named {named.title}, so there's nothing to pay for."
    }

    expect output.contains("{first_question}{answer}\n")
  })
}

test "a rival whose deal you keep goes on dealing, though you broke your word" with scenarios {
  with_game(() => {
    output = after_jacis_fee("combu")
    expect standings(morning(output, 2)).cell("You", "Trust") == "35%"
    expect not output.contains("won't deal with you again.\n")
    expect output.count("Jaci offers you") > 1 and output.contains("Jaci takes your R$200.")
  })
}
