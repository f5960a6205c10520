// A deal: one picker pays a later speaker to stay away from the landing that the payer announced.
import ./board { Board, Seat }
import ./market { Landing }
import ./rivals { Rival }

pub type Fee = Int where 1 <= it <= 200

pub data Deal { payer: Seat, taker: Seat, landing: Landing, fee: Fee }

// What you can add to your announcement.
pub type Bargain = pay(Rival, Fee)

// Why a bargain can't be made this morning.
pub type Obstacle = has_spoken(Rival)

// `heard` has the words of those who spoke before you.
pub fn Bargain.obstacle(self, heard: Board) -> Obstacle? {
  match self {
    :pay(rival, _) => if heard.word(rival.seat) is none { none } else { :has_spoken(rival) }
  }
}
