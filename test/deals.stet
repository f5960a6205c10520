// Checks the figures for the players who take deals.
import ./figures

fn main() -> u8 { figures.check_deals() }
