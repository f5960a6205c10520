// A deal: one picker pays a later speaker to stay away from the landing that the payer announced.
import ./board { Board, Seat }
import ./market { Landing }
import ./reputation { Word }
import ./rivals { Rival }

pub type Fee = Int where 1 <= it <= 200

pub data Deal { payer: Seat, taker: Seat, landing: Landing, fee: Fee }

// What you can add to your announcement.
pub type Bargain = accept | pay(Rival, Fee)

// Why a bargain can't be made this morning.
pub type Obstacle = no_offer | same_landing(Landing) | has_spoken(Rival)

// `heard` has the words of those who spoke before you, and `offer` is what one of them has offered.
pub fn Bargain.obstacle(self, word: Word, heard: Board, offer: Deal?) -> Obstacle? {
  match self {
    :accept => {
      offered = offer else return :no_offer
      if word.landing == offered.landing { :same_landing(offered.landing) } else { none }
    }
    :pay(rival, _) => if heard.word(rival.seat) is none { none } else { :has_spoken(rival) }
  }
}
