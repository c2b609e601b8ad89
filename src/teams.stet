// The routes for an edition's clubs and national sides. A team has the same id in every edition.
import error
import format { Flat }
import json { Json }
import sql { Row }
import server/db { Page, Tx }
import server/http { Created }
import server/owned
import server/row
import server/verbs { Verbs }
import ./access { Draft, Login, Viewed }
import ./formation { Formation }
import ./inputs { Name, NoBody }
import ./player { Player }
import ./replies { Added }
import ./roster
import ./team { Kind }

pub fn add_routes(edit router: http.Router<Login>) {
  router.query("GET /editions/:year/teams", list)
  router.query("GET /editions/:year/teams/:id", show)
  router.change("POST /editions/:year/teams", add)
  router.change("PATCH /editions/:year/teams/:id", rename)
  router.change("DELETE /editions/:year/teams/:id", disband)
}

data Summary is Json, Row { id: Int, name: Text, kind: Kind }
data Search is http.Query { kind: Kind? = none }

fn list(edition: Viewed, edit tx: Tx, search: Search, paging: owned.Wanted<500>) -> Page<Summary> {
  var rows = access.teams(edition.year)
  if search.kind is some(kind) { rows = rows.where("kind = {kind}") }
  tx.page<Summary>(rows, "id", paging.page())
}

data Member is Json { id: Int, details: Flat<Player> }

data Sheet is Json {
  id: Int,
  name: Text,
  kind: Kind,
  squad: List<Member>,
  formations: Map<Text, Formation>,
}

fn show(edition: Viewed, edit tx: Tx, id: Int) -> Sheet {
  found = error.found(roster.load_team(edit tx, edition.year, id))
  squad = found.squad.map((member_id, member) => Member { id: member_id, details: Flat(member) })
  Sheet { id, name: found.name, kind: found.kind, squad, formations: found.formations }
}

data NewTeam is Json { name: Name, kind: Kind }

fn add(draft: Draft, edit tx: Tx, new: NewTeam) -> Created<Added> {
  Created(row.required(tx.execute_one<Added>("""
    insert into {draft.teams()} (year, name, kind) values ({draft.year}, {new.name}, {new.kind})
    returning id
    """)))
}

data NewName is Json { name: Name }

fn rename(draft: Draft, edit tx: Tx, id: Int, new: NewName) {
  tx.must_change("update {draft.teams()} set name = {new.name} where id = {id}")
}

// Its real players stay in the edition, and its placeholders go with its formations.
fn disband(draft: Draft, edit tx: Tx, id: Int, _: NoBody) {
  _ = roster.update_team(edit tx, draft, id, (edited, _) => edited.formations.clear())
  tx.must_change("delete from {draft.teams()} where id = {id}")
}
