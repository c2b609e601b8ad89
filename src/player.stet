// Players, and the squads that they're in.
import json { Json }
import sql { Row }

pub type Position =
  | goalkeeper
  | right_back
  | center_back
  | left_back
  | defensive_midfield
  | central_midfield
  | attacking_midfield
  | right_wing
  | left_wing
  | striker

pub Position is Json
pub Position is Row

pub type Rating = Int where 1 <= it <= 99

pub data Player { name: Text, positions: List<Position>, rating: Rating, is_placeholder: Bool }
pub Player is Json
pub Player is Row

// A team's players, by their ids.
pub type Squad = Map<Int, Player>

pub fn can_play(squad: Squad, id: Int, position: Position) -> Bool {
  squad.get(id) is some(member) and member.positions.has(position)
}

pub fn is_real(squad: Squad, id: Int) -> Bool {
  squad.get(id) is some(member) and not member.is_placeholder
}

pub fn is_placeholder(squad: Squad, id: Int) -> Bool {
  squad.get(id) is some(member) and member.is_placeholder
}

const placeholder_rating = 40

pub fn placeholder(position: Position) -> Player {
  Player {
    name: "Placeholder {position.name.replace("_", " ")}",
    positions: [position],
    rating: placeholder_rating,
    is_placeholder: true,
  }
}
