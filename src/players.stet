// The routes for an edition's players. A player has the same id in every edition.
import error
import json { Json }
import server/db { Page, Tx }
import server/http { Created }
import server/owned
import server/verbs { Verbs }
import ./access { Draft, Login, Viewed }
import ./inputs { Name }
import ./player { Player, Position, Rating }
import ./replies { Added, Repairs }
import ./roster { Profile, Revision }
import ./team { Kind }

pub fn add_routes(edit router: http.Router<Login>) {
  router.query("GET /editions/:year/players", list)
  router.query("GET /editions/:year/players/:id", show)
  router.change("POST /editions/:year/players", add)
  router.change("PATCH /editions/:year/players/:id", amend)
}

data Search is http.Query { name: Text? = none, position: Position? = none }

fn list(edition: Viewed, edit tx: Tx, search: Search, paging: owned.Wanted<500>) -> Page<Profile> {
  var rows = roster.profiles(edition.year)
  if search.name is some(part) {
    rows = rows.where("name ilike '%' || {db.escape_like(part)} || '%'")
  }

  if search.position is some(position) { rows = rows.where("{position} = any(positions)") }
  tx.page<Profile>(rows, "id", paging.page())
}

fn show(edition: Viewed, edit tx: Tx, id: Int) -> Profile {
  error.found(tx.find<Profile>(roster.profiles(edition.year), id))
}

type Positions = List<Position> where 1 <= it.size <= 10, "needs 1 to 10 positions"

// What an editor says of a player.
data Details is Json { name: Name, positions: Positions, rating: Rating }

// Positions are kept in one order, so that listing them another way isn't a change.
fn Details.as_player(self) -> Player {
  positions = Position.all.filter(position => @positions.has(position))
  Player { name: @name, positions, rating: @rating, is_placeholder: false }
}

fn add(draft: Draft, edit tx: Tx, new: Details) -> Created<Added> {
  Created(Added { id: roster.add_player(edit tx, draft, new.as_player()) })
}

// New positions can cost a player their slot, or let them replace a placeholder.
fn amend(draft: Draft, edit tx: Tx, id: Int, patch: http.Patch<Details>) -> Repairs {
  current = roster.real_player(edit tx, draft, id)
  details = Details { name: current.name, positions: current.positions, rating: current.rating }
  roster.update_player(edit tx, draft, id, patch.applied_to(details).as_player())

  var revisions = List<Revision>()
  for kind in Kind.all {
    team_id = roster.team_of(edit tx, draft, id, kind) else continue
    revisions.push(roster.update_team(edit tx, draft, team_id, (_, _) => {}))
  }

  Repairs.of(revisions)
}
