// The conversation with the player. This is the only module that reads or prints.
import cli
import io
import system
import ./commands { Mistake, Plan }
import ./deals { Bargain, Deal }
import ./picker { Means, Order }
import ./reputation { Word }
import ./rivals { Rival }
import ./board { Board, Seat }
import ./screens
import ./season { Commitments, Mornings, Season }

const help_text: Str = embed "help.txt"

// Baskets for the Morning Boat: a market duel among açaí pickers.
data Options {
  seed: Int?,               // replay the weather and luck of season N
  mornings: Mornings = 12,  // play for N mornings
}

Options is cli.Cli {}

// The player typed "quit", or the input ended.
type Quit {}

// Asks until the player types a plan, and deals with the other commands and mistakes on the way.
// `heard` has the words that have been spoken so far, and `deal` is any that has been struck.
fn ask(question: Str, heard: Board, means: Means, deal: Deal?) -> Plan {
  // The first plan that you type is the answer, just as it was parsed.
  claim if succeeds {
    last commands.parse returned :plan(typed) and typed == result
  }

  claim before io.read_stdin_line(_) { commands.parse never returned :plan(_) }

  loop {
    Console.print(question)
    line = io.read_stdin_line(system.no_limit) else fail Quit {}
    command = commands.parse(line.utf8_lossy()) catch mistake {
      Console.print(mistake.message)
      continue
    }

    match command {
      :plan(plan) => return plan
      :look => Console.print(screens.prospects(heard, means, deal))
      :help => Console.print(help_text)
      :quit => fail Quit {}
    }
  }
}

// Your word and your bargain are those in the plan that you typed.
spec fn is_announced(plan: Plan, word: Word, bargain: Bargain?) -> Bool {
  match plan {
    :order(typed) =>
      typed.climbs == word.climbs and typed.landing == word.landing and bargain is none
    :bargain(said, asked) => said == word and bargain == asked
    :same(_) => false
  }
}

fn ask_word(heard: Board, means: Means, offer: Deal?) -> (Word, Bargain?) {
  claim if succeeds {
    last ask returned plan and is_announced(plan, result.0, result.1)
  }

  claim if succeeds { result.1?.obstacle(result.0, heard, offer) is none }

  loop {
    match ask("What do you announce? (palms and landing, as in \"3 belem\")", heard, means, none) {
      :order(order) if order.hold == 0 =>
        return (Word { climbs: order.climbs, landing: order.landing }, none)
      :order(_) =>
        Console.print("Announce just the palms and the landing. You can hold baskets later.")
      :same(_) => Console.print("You haven't announced anything yet this morning.")
      :bargain(word, bargain) => {
        reason = bargain.obstacle(word, heard, offer) else return (word, bargain)
        Console.print(screens.obstacle(reason))
      }
    }
  }
}

// An order is the one that you typed, and "same" is just what you announced.
spec fn is_meant(plan: Plan, word: Word, order: Order) -> Bool {
  match plan {
    :order(typed) => order == typed
    :same(hold) =>
      order.climbs == word.climbs and order.landing == word.landing and order.hold == hold
    :bargain(_, _) => false
  }
}

fn ask_order(word: Word, heard: Board, means: Means, deal: Deal?) -> Order {
  // You're only asked again if what you typed isn't allowed.
  claim before ask(_) {
    every ask(_) returned plan {
      every meant: Order { not (is_meant(plan, word, meant) and means.allows(meant)) }
    }
  }

  claim if succeeds { means.allows(result) }
  claim if succeeds { last ask returned plan and is_meant(plan, word, result) }

  loop {
    order = match ask(
      "What do you really do? (\"same\", or as in \"2 combu hold 1\")",
      heard,
      means,
      deal,
    ) {
      :order(order) => order
      :same(hold) => Order { climbs: word.climbs, landing: word.landing, hold }
      :bargain(_, _) => {
        Console.print(Mistake.misplaced_deal.message)
        continue
      }
    }

    reason = means.refusal(order) else return order
    Console.print(screens.refusal(reason))
  }
}

// A rival's offer to you comes just after their speech.
fn print_speeches(speakers: [Rival], board: Board, offer: Deal? = none) {
  proved require every rival in speakers { board.word(rival.seat) is not none }

  claim before screens.speech(rival, word) { board.word(rival.seat) == word }
  claim screens.speech.calls.size == speakers.size

  for rival in speakers {
    word = board.word(rival.seat) else panic("these rivals have spoken")
    Console.print(screens.speech(rival, word))
    if offer is some(terms) and terms.payer == rival.seat { Console.print(screens.offer(terms)) }
  }
}

// Prints the speeches that follow your announcement, with the answer to any offer of yours.
fn print_replies(season: Season, sealed: Commitments, bargain: Bargain?) {
  proved require every seat: Seat { sealed.board.word(seat) is not none }

  speakers = season.speakers_after_you()
  if bargain is some(:pay(rival, fee)) {
    turn = season.speeches_before_answer(rival)
    print_speeches(speakers[..turn], sealed.board)
    Console.print(screens.answer(rival, fee, sealed.deal is not none))
    print_speeches(speakers[turn..], sealed.board)
  } else {
    print_speeches(speakers, sealed.board)
  }
}

fn play_morning(edit season: Season) {
  proved require season.is_at_dawn()
  claim if succeeds { season.is_over() or season.is_at_dawn() }

  // The rivals commit before your real choice is even asked for, and never again after it.
  claim before ask_order(_, _) { Season.commit returned _ }
  claim before Season.commit(_, _) { ask_order never called }

  // You hear every rival before you choose, and the report judges the very words that you heard.
  claim before ask_order(_, _) {
    every rival: Rival {
      any print_speeches(speakers, _) returned _ { speakers.has(rival) }
    }
  }

  claim before Season.settle(_, sealed, _) {
    every print_speeches(speakers, heard) returned _ {
      every rival in speakers { heard.word(rival.seat) == sealed.board.word(rival.seat) }
    }
  }

  // Every table, including those that "look" prints, is made from your means, the words spoken so
  // far and any deal that has been struck.
  claim before screens.prospects(heard, means, deal) {
    is_public = if Season.commit called {
      any Season.commit returned sealed { heard == sealed.board and deal == sealed.deal }
    } else {
      heard == (old season).board and deal is none
    }

    is_public and means == (old season).your_means()
  }

  // The rivals are given just the bargain that you typed.
  claim before Season.commit(_, _, bargain) { last ask_word returned said and said.1 == bargain }

  // The morning is settled once, with the word and the order that you gave.
  claim before ask_order(word, _) { last ask_word returned said and said.0 == word }
  claim before Season.settle(_, sealed, _) {
    last ask_word returned said and sealed.board.word(:you) == said.0
  }

  claim before Season.settle(_, _, order) { last ask_order returned chosen and chosen == order }
  claim if succeeds { season.mornings_played == old season.mornings_played + 1 }

  Console.print(screens.dawn(season))
  print_speeches(season.speakers_before_you(), season.board, season.offer)
  (word, bargain) = ask_word(season.board, season.your_means(), season.offer)

  sealed = season.commit(word, bargain)
  print_replies(season, sealed, bargain)
  Console.print("\nThe rivals have made their real choices, in secret.")
  Console.print(screens.prospects(sealed.board, season.your_means(), sealed.deal))
  order = ask_order(word, sealed.board, season.your_means(), sealed.deal)
  Console.print(screens.market_report(season.settle(sealed, order)))
}

fn play(seed: Int, mornings: Mornings) {
  Console.print("BASKETS FOR THE MORNING BOAT (season {seed})\n")
  Console.print(help_text.trim_end())
  var season = Season(seed, mornings)
  while not season.is_over() { play_morning(edit season) }
  Console.print(screens.ending(season))
}

fn main() -> u8 {
  options = cli.read<Options>("baskets") catch e { return cli.report(e) }
  play(options.seed else Random.below(1_000_000), options.mornings) catch e {
    match e {
      Quit(_) => Console.print("You paddle home, and leave the season unfinished.")
      io.Error(reason) => return io.report(2, "baskets: {reason}")
    }
  }

  0
}
