// A deal: one picker pays a later speaker to stay away from the landing that the payer announced.
import ./board { Seat }
import ./market { Landing }

pub type Fee = Int where 1 <= it <= 200

pub data Deal { payer: Seat, taker: Seat, landing: Landing, fee: Fee }
