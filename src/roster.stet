// Reads and writes the rows of an edition's roster.
import server/db { Tx }
import ./access { Draft }
import ./player { Player }

// Returns the new player's id.
pub fn add_player(edit tx: Tx, draft: Draft, new: Player) -> Int {
  id = access.next_player_id(edit tx, draft)
  insert_player(edit tx, draft, id, new)
  access.set_next_player_id(edit tx, draft, id + 1)
  id
}

fn insert_player(edit tx: Tx, draft: Draft, id: Int, new: Player) {
  tx.execute("""
    insert into {draft.players()} (year, id, name, positions, rating, is_placeholder)
    values ({draft.year}, {id}, {new.name}, {new.positions}::text[], {new.rating}, {new.is_placeholder})
    """)
}
