// Players and squads for tests.
import ./formation { Plan }
import ./lineup { PlannedSlot }
import ./player { Player, Position, Rating, Squad }
import ./team { Team }

pub fn real(rating: Rating, positions: [Position]) -> Player {
  Player { name: "Rated {rating}", positions: copy positions, rating, is_placeholder: false }
}

// The players' ids are 1, 2 and so on.
pub fn squad_of(players: [Player]) -> Squad {
  var squad = Squad()
  for at, member in players { squad[at + 1] = member }
  squad
}

pub const four_four_two: List<Position> = [
  :goalkeeper,
  :right_back,
  :center_back,
  :center_back,
  :left_back,
  :right_wing,
  :central_midfield,
  :central_midfield,
  :left_wing,
  :striker,
  :striker,
]

pub const four_two_three_one: List<Position> = [
  :right_back,
  :center_back,
  :center_back,
  :left_back,
  :defensive_midfield,
  :defensive_midfield,
  :right_wing,
  :attacking_midfield,
  :left_wing,
  :striker,
  :goalkeeper,  // The goalkeeper's slot doesn't have to be the first.
]

// A 4-4-2 that names nobody.
pub fn open_plan() -> Plan {
  Plan { slots: four_four_two.map(position => PlannedSlot { position }) }
}

// The same, with a midfielder for one of the strikers.
pub fn four_three_three() -> Plan {
  var plan = open_plan()
  plan.slots[9].position = :defensive_midfield
  plan
}

// Players 1 to 11 start in both formations, and the last striker has every duty. The reserves' ids
// begin at 12.
pub fn team_with(reserves: [Player], edit next_id: Int) -> Team {
  starters = List.filled_by(11, at => real(70 + at, [four_four_two[at]]))
  var club = Team { id: 1, name: "Rovers", kind: :club, squad: squad_of(starters + reserves) }
  for name in ["Home", "Away"] {
    club.formations[name] = formation.build(edit club.squad, edit next_id, open_plan())
  }

  club
}
