// The route that hands out a team's captaincy and kicks, in all of its formations at once.
import error
import json { Json }
import server/db { Tx }
import server/http
import server/verbs { Verbs }
import ./access { Draft, Login }
import ./changes
import ./formation { Duties, Duty }
import ./moves { Repairs }
import ./player { is_placeholder }
import ./roster
import ./team { Team }

pub fn add_routes(edit router: http.Router<Login>) {
  router.change("PATCH /editions/:year/teams/:id/duties", set)
}

// Unlike a plan's duties, these can't be null or all left out.
data Named {
  captain: Int? = none,
  penalties: Int? = none,
  free_kicks: Int? = none,
  corners: Int? = none,
} where (captain else penalties else free_kicks else corners) is not none, "needs at least one duty"

Named is Json { null_is_none = false }

// In the order of the duties.
fn Named.ids(self) -> List<Int> {
  [@captain, @penalties, @free_kicks, @corners].filter_map(id => id)
}

fn set(draft: Draft, edit tx: Tx, id: Int, named: Named) -> Repairs {
  (before, after) = roster.update_team(edit tx, draft, id, (edited, _) => {
    if refusal(edited, named) is some(reason) { fail reason.as_error() }
    assign(edit edited, named)
  })

  Repairs { teams: if after == before { [] } else { [changes.between(before, after)] } }
}

fn assign(edit edited: Team, named: Named) {
  for _, edit saved in edited.formations {
    saved.duties = Duties {
      captain: named.captain else saved.duties.captain,
      penalties: named.penalties else saved.duties.penalties,
      free_kicks: named.free_kicks else saved.duties.free_kicks,
      corners: named.corners else saved.duties.corners,
    }
  }
}

type Refusal = no_formation | not_in_squad(Int) | placeholder(Int) | not_in_lineup(Int)

fn refusal(of: Team, named: Named) -> Refusal? {
  if of.formations.is_empty() { return :no_formation }

  for id in named.ids() {
    if not of.squad.has(id) { return :not_in_squad(id) }
    if is_placeholder(of.squad, id) { return :placeholder(id) }
  }

  // A duty needs a slot. The repair would quietly pass it on, but an editor should be told.
  for id in named.ids() {
    if of.formations.any((_, saved) => not saved.fields(id)) { return :not_in_lineup(id) }
  }

  none
}

fn Refusal.as_error(self) -> error.Error {
  match self {
    :no_formation => error.conflict("The team has no formation.", code: "no_formation")
    :not_in_squad(id) => error.new(422, "Player {id} isn't in the squad.", code: "not_in_squad")
    :placeholder(id) => error.conflict("Player {id} is a placeholder.", code: "placeholder")
    :not_in_lineup(id) =>
      error.new(422, "Player {id} doesn't start in every formation.", code: "not_in_lineup")
  }
}
