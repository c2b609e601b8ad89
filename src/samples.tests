// Players and squads for tests.
import ./player { Player, Position, Rating, Squad }

pub fn real(rating: Rating, positions: [Position]) -> Player {
  Player { name: "Rated {rating}", positions: copy positions, rating, is_placeholder: false }
}

// The players' ids are 1, 2 and so on.
pub fn squad_of(players: [Player]) -> Squad {
  var squad = Squad()
  for at, member in players { squad[at + 1] = member }
  squad
}
