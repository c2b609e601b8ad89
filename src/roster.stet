// Reads and writes the rows of an edition's roster.
import sql { Row }
import server/db { Tx }
import ./access { Draft }
import ./player { Player }
import ./team { Kind, Team }

// Returns the new player's id.
pub fn add_player(edit tx: Tx, draft: Draft, new: Player) -> Int {
  id = access.next_player_id(edit tx, draft)
  insert_player(edit tx, draft, id, new)
  access.set_next_player_id(edit tx, draft, id + 1)
  id
}

fn insert_player(edit tx: Tx, draft: Draft, id: Int, new: Player) {
  tx.execute("""
    insert into {draft.players()} (year, id, name, positions, rating, is_placeholder)
    values ({draft.year}, {id}, {new.name}, {new.positions}::text[], {new.rating}, {new.is_placeholder})
    """)
}

data TeamRow is Row { id: Int, name: Text, kind: Kind }
data MemberRow is Row { id: Int, details: Player }

pub fn load_team(edit tx: Tx, year: Int, id: Int) -> Team? {
  found = try tx.find<TeamRow>(access.teams(year), id)
  members = tx.all<MemberRow>("""
    select player.* from {access.members(year)}
    join {access.players(year)} on player.id = member.player_id
    where member.team_id = {id} order by player.id
    """)

  Team {
    id,
    name: found.name,
    kind: found.kind,
    squad: Map.of(members, each => (each.id, each.details)),
  }
}
