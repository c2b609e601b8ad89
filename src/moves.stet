// The routes that move a player between squads. Each replies with the repairs that followed.
import error
import json { Json }
import server/db { Tx }
import server/http
import server/verbs { Verbs }
import ./access { Draft, Login }
import ./inputs { NoBody }
import ./player { Player }
import ./refusals
import ./replies { Repairs }
import ./roster { Revision }
import ./team { Kind }

pub fn add_routes(edit router: http.Router<Login>) {
  router.change("PUT /editions/:year/players/:id/club", transfer)
  router.change("DELETE /editions/:year/players/:id/club", leave_club)
  router.change("PUT /editions/:year/players/:id/national-side", call_up)
  router.change("DELETE /editions/:year/players/:id/national-side", leave_national_side)
  router.change("PUT /editions/:year/players/:id/retirement", retire)
  router.change("DELETE /editions/:year/players/:id/retirement", come_back)
}

data Destination is Json { team_id: Int }

// The database has said that this team is of this kind.
spec fn was_found_as(team_id: Int, kind: Kind) -> Bool {
  roster.team_of(_, _, _, kind) returned some(team_id)
    or roster.kind_of(_, _, team_id) returned some(kind)
}

fn transfer(draft: Draft, edit tx: Tx, id: Int, to: Destination) -> Repairs {
  claim before roster.update_team(_, _, changed, _) { was_found_as(changed, :club) }
  claim never uses db.Db.write except [roster.update_team]

  move(edit tx, draft, id, :club, to.team_id)
}

fn leave_club(draft: Draft, edit tx: Tx, id: Int, _: NoBody) -> Repairs {
  claim before roster.update_team(_, _, changed, _) { was_found_as(changed, :club) }
  claim never uses db.Db.write except [roster.update_team]

  move(edit tx, draft, id, :club, none)
}

fn call_up(draft: Draft, edit tx: Tx, id: Int, to: Destination) -> Repairs {
  claim before roster.update_team(_, _, changed, _) { was_found_as(changed, :national) }
  claim never uses db.Db.write except [roster.update_team]

  move(edit tx, draft, id, :national, to.team_id)
}

fn leave_national_side(draft: Draft, edit tx: Tx, id: Int, _: NoBody) -> Repairs {
  claim before roster.update_team(_, _, changed, _) { was_found_as(changed, :national) }
  claim never uses db.Db.write except [roster.update_team]

  move(edit tx, draft, id, :national, none)
}

fn retire(draft: Draft, edit tx: Tx, id: Int, _: NoBody) -> Repairs {
  teams = Kind.all.flat_map(kind => move(edit tx, draft, id, kind, none).teams)
  roster.set_retired(edit tx, draft, id, true)
  Repairs { teams }
}

// The player returns with no team.
fn come_back(draft: Draft, edit tx: Tx, id: Int, _: NoBody) {
  _ = roster.real_player(edit tx, draft, id)
  roster.set_retired(edit tx, draft, id, false)
}

// Changes which team of this kind the player is in, and touches no team of the other kind.
fn move(edit tx: Tx, draft: Draft, id: Int, kind: Kind, to: Int?) -> Repairs {
  moving = roster.real_player(edit tx, draft, id)
  from = roster.team_of(edit tx, draft, id, kind)
  if from == to { return Repairs { teams: [] } }

  var revisions = List<Revision>()
  if from is some(team_id) { revisions.push(leave(edit tx, draft, team_id, id)) }
  if to is some(team_id) {
    if roster.kind_of(edit tx, draft, team_id) != some(kind) {
      fail error.new(422, "This edition has no {kind} team {team_id}.", code: "no_such_team")
    }

    if roster.is_retired(edit tx, draft, id) {
      fail error.conflict("Player {id} has retired.", code: "retired")
    }

    revisions.push(join(edit tx, draft, team_id, id, moving))
  }

  Repairs.of(revisions)
}

fn leave(edit tx: Tx, draft: Draft, team_id: Int, id: Int) -> Revision {
  roster.update_team(edit tx, draft, team_id, (edited, _) => { _ = edited.squad.swap_remove(id) })
}

fn join(edit tx: Tx, draft: Draft, team_id: Int, id: Int, newcomer: Player) -> Revision {
  roster.update_team(edit tx, draft, team_id, (edited, _) => {
    edited.squad[id] = newcomer
    refusals.check_squad_size(edited)
  })
}
