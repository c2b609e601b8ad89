// The refusals that several routes give.
import error
import ./team { Team }

pub fn placeholder(id: Int) -> error.Error {
  error.conflict("Player {id} is a placeholder.", code: "placeholder")
}

pub fn not_in_squad(id: Int) -> error.Error {
  error.new(422, "Player {id} isn't in the squad.", code: "not_in_squad")
}

const max_real_players = 200

// Call this once everyone has left and joined, so that a full squad can sign as many as it loses.
pub fn check_squad_size(edited: Team) {
  if edited.real_player_count() > max_real_players {
    fail error.conflict("A squad can have {max_real_players} real players.", code: "squad_full")
  }
}
