// A deal: one picker pays another to stay away from the landing that the payer announced.
import ./board { Board, Seat }
import ./market { Landing }
import ./reputation { Word }
import ./rivals { Rival }

pub type Fee = Int where 1 <= it <= 200

pub data Deal { payer: Seat, taker: Seat, landing: Landing, fee: Fee }

// The landing that this seat is paid to stay away from, if any.
pub fn Deal.barred_for(self, seat: Seat) -> Landing? {
  if @taker == seat { @landing } else { none }
}

// The taker, if they're paid to leave the very landing that they named.
pub fn Deal.leaver(self, heard: Board) -> Seat? {
  if heard.has_named(@taker, @landing) { @taker } else { none }
}

// What you can add to your announcement.
pub type Bargain = accept | pay(Rival, Fee)

// Why a bargain can't be made this morning.
pub type Obstacle = no_offer | same_landing(Landing) | named_another(Rival, Landing)

// `heard` has the words of those who spoke before you, and `offer` is what one has offered you.
pub fn Bargain.obstacle(self, word: Word, heard: Board, offer: Deal?) -> Obstacle? {
  match self {
    :accept => {
      offered = offer else return :no_offer
      if word.landing == offered.landing { :same_landing(offered.landing) } else { none }
    }
    :pay(rival, _) => {
      if heard.has_named(rival.seat, word.landing) { return none }
      said = try heard.word(rival.seat)
      :named_another(rival, said.landing)
    }
  }
}
