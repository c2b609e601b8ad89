// The replies that several files of routes send.
import json { Json }
import sql { Row }
import server/row_ids
import ./changes { TeamChange }
import ./roster { Revision }

// The id of a new account, player or team.
pub data Added is Json, Row { id: Int }

// It says what a request did at the time, so a retry may see it even if its rows are gone.
pub data Repairs is Json { teams: List<TeamChange> }
pub Repairs is row_ids.Searchable { skip teams }

// Leaves out any team that ended up as it was.
pub fn Repairs.of(revisions: [Revision]) -> Repairs {
  teams = revisions.filter_map(each => {
    if each.after == each.before { none } else { changes.between(each.before, each.after) }
  })

  Repairs { teams }
}
