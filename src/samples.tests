// Players and squads for tests.
import ./formation { Plan }
import ./lineup { PlannedSlot }
import ./player { Player, Position, Rating, Squad }

pub fn real(rating: Rating, positions: [Position]) -> Player {
  Player { name: "Rated {rating}", positions: copy positions, rating, is_placeholder: false }
}

// The players' ids are 1, 2 and so on.
pub fn squad_of(players: [Player]) -> Squad {
  var squad = Squad()
  for at, member in players { squad[at + 1] = member }
  squad
}

pub const four_four_two: List<Position> = [
  :goalkeeper,
  :right_back,
  :center_back,
  :center_back,
  :left_back,
  :right_wing,
  :central_midfield,
  :central_midfield,
  :left_wing,
  :striker,
  :striker,
]

// A 4-4-2 that names nobody.
pub fn open_plan() -> Plan {
  Plan { slots: four_four_two.map(position => PlannedSlot { position }) }
}
