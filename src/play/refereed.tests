// Plays whole seasons through the real main, while the referee checks every screen.
import server/scenarios { HostProcess, becomes_true, start_command }
import /src/deals { Fee }
import /src/main { with_game }
import /src/market { Landing }
import /src/referee { Referee, Trip }
import /src/reputation { Word }
import /src/rivals { Rival }
import /src/season { Turn }
import ./screen { first_question }

// A turn, and what you'd do about deals on that morning.
data DealingTurn {
  turn: Turn,
  would_take: Bool = false,
  // The rival to whom you'd offer `fee`.
  rival: Rival = :zefa,
  fee: Fee? = none,
}

fn trip_of(word: Word) -> Trip { Trip { climbs: word.climbs, landing: Int(word.landing) } }

// Types a line, and returns what the game prints in reply, up to `ending`.
fn reply(game: HostProcess, line: Str, ending: Str) -> Text {
  seen = game.stdout().size
  game.type_text("{line}\n")
  expect becomes_true(1s, () => game.stdout()[seen..].contains(ending))
  game.stdout()[seen..]
}

// Plays a season as a person would, one line at a time, while the referee checks every screen.
// Returns all that the game printed.
fn play_refereed(seed: Int, turns: [DealingTurn]) -> Text {
  game = start_command("--seed {seed} --mornings {turns.size}")
  expect becomes_true(1s, () => game.stdout().contains("What do you announce?"))
  var referee = Referee(turns.size), screen = game.stdout()
  for at, dealing in turns {
    DealingTurn { turn, would_take, rival, fee } = dealing
    referee.check_dawn(screen)
    word = trip_of(turn.word)
    seat = Int(rival.seat)
    var said = referee.announce(word, would_take, seat, fee.map(amount => Int(amount)))
    if referee.refusal(screen) is some(reason) {
      expect reply(game, said, "What do you") == "{reason}\n{first_question}"
      said = referee.announce(word, would_take, seat, none)
    }

    referee.check_words(screen + reply(game, said, "What do you really do?"), word)

    var deed = trip_of(turn.deed else turn.word)
    deed.climbs = min(deed.climbs, referee.most_climbs())
    hold = turn.hold % (2 * deed.climbs + referee.your_store() + 1)
    line = "{if deed == word { "same" } else { deed.text() }} hold {hold}"
    ending = if at + 1 < turns.size { "What do you announce?" } else { "The season is over" }
    (report, some(next)) = reply(game, line, ending).cut_text("\n===") else panic("no heading")
    referee.check_report(report, screen, deed, hold)
    screen = "==={next}"
  }

  referee.check_ending(screen)
  expect game.wait_for_exit(1s) == 0
  game.stdout()
}

test "a referee who reads only the screen agrees with a whole season" (
  seed: u8,
  turns: [DealingTurn; 6],
) with scenarios {
  with_game(() => { _ = play_refereed(seed, turns) })
}

test "the referee agrees with a long season of every kind of weather" with scenarios {
  turns = List.filled_by(40, at => DealingTurn {
    turn: Turn {
      word: Word { climbs: at % 7, landing: Landing.all[at % 3] },
      deed: if at % 5 < 2 {
        Word { climbs: at % 4, landing: Landing.all[at / 2 % 3] }
      } else {
        none
      },
      hold: at % 6,
    },
  })

  with_game(() => { _ = play_refereed(1, turns) })
}

test "the referee agrees with a long season of every kind of deal" with scenarios {
  turns = List.filled_by(60, at => DealingTurn {
    turn: Turn {
      word: Word { climbs: 2, landing: Landing.all[at % 3] },
      deed: if at % 5 == 4 { Word { climbs: 2, landing: Landing.all[(at + 1) % 3] } } else { none },
    },
    would_take: true,
    rival: Rival.all[at / 4 % 3],
    fee: 1 + at * at % 60,
  })

  with_game(() => {
    lines = play_refereed(4, turns).lines()
    for payer in [" paid you ", "You paid "] {
      for verdict in [": kept.", ": BETRAYED."] {
        expect lines.any(line => line.contains(payer) and line.ends_with(verdict))
      }
    }

    expect lines.any(line => line.contains(" turns down your "))
  })
}

test "the referee agrees with a long season of paying rivals to leave each landing" with scenarios {
  turns = List.filled_by(60, at => DealingTurn {
    turn: Turn { word: Word { climbs: 2, landing: Landing.all[at % 3] } },
    rival: if at % 4 == 0 { :tiao } else { :jaci },
    fee: 200,
  })

  with_game(() => {
    output = play_refereed(7, turns)
    for landing in Landing.all { expect output.contains(" is paid to leave {landing.title},") }
  })
}
