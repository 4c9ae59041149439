// The numbers that the server counts with, and that the page explains to people.

// Glasses are scored out of 20, as schoolwork is in Tunisia.
pub const top_score = 20

// The widest average gap between a judge's two scores for the same oil that earns each weight.
// Before changing these, read rule 15 in NOTES.md.
pub const gap_for_three_votes = 1
pub const gap_for_two_votes = 3

pub const min_oils = 2

// With only one judge, the ranking would be a copy of their card.
pub const min_judges = 2

// With fewer, even whole points would tell each judge too much about the other's card.
pub const min_judges_for_scores = 3

pub type Score = Int where 0 <= it <= top_score, "Give a score from 0 to 20."
pub type Votes = Int where 1 <= it <= 3
pub type Average = Decimal(2)

// The most glasses that a steward lets one flight have.
pub const lowest_flight_limit = 3
pub const highest_flight_limit = 12

pub type FlightLimit = Int
  where lowest_flight_limit <= it <= highest_flight_limit, "Choose a limit of 3 to 12 glasses."
