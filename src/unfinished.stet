// The release lead's list of teams that still use placeholders. A team with no formation is on it
// too, since it can't field a side either.
import json { Json }
import sql { Row }
import server/db { Page, Tx }
import server/http
import server/owned
import server/verbs { Verbs }
import ./access { Login, Viewed }
import ./player { Position }
import ./roster
import ./team { Kind, Team }

pub fn add_routes(edit router: http.Router<Login>) {
  router.query("GET /editions/:year/placeholders", list)
}

// A repair drops each placeholder that no lineup uses, so any that's in a squad is in use.
fn team_ids(year: Int) -> sql.Rows<roster.TeamId> {
  """
    select member.team_id as id from {access.members(year)}
    join {access.players(year)} on player.id = member.player_id where player.is_placeholder
    union (select id from {access.teams(year)} except select team_id from {access.formations(year)})
    """
}

pub fn has_any(edit tx: Tx, year: Int) -> Bool {
  tx.one<Int>("select id from {team_ids(year)} unfinished limit 1") is not none
}

data Placeholder { id: Int, positions: List<Position>, formations: List<Text> }

data Entry is Json {
  id: Int,
  name: Text,
  kind: Kind,
  has_formation: Bool,
  placeholders: List<Placeholder>,
}

fn list(edition: Viewed, edit tx: Tx, paging: owned.Wanted<50>) -> Page<Entry> {
  page = tx.page<roster.TeamId>(team_ids(edition.year), "id", paging.page())
  items = page.items.map(each => {
    entry_for(roster.load_team(edit tx, edition.year, each.id) else panic("it was just listed"))
  })

  Page { items, next: page.next }
}

fn entry_for(listed: Team) -> Entry {
  // It has all of the team's placeholders and no real player, each with just the formations that
  // use it.
  claim every id, member in listed.squad {
    member.is_placeholder == any each in result.placeholders { each.id == id }
  }

  claim every each in result.placeholders {
    every name, saved in listed.formations {
      each.formations.has(name) == saved.has_starter(each.id)
    }
  }

  placeholders = listed.squad.filter_map((id, member) => {
    if not member.is_placeholder { return none }
    formations = listed.formations.keys().filter(name => listed.formations[name].has_starter(id))
    Placeholder { id, positions: member.positions, formations }
  })

  has_formation = not listed.formations.is_empty()
  Entry { id: listed.id, name: listed.name, kind: listed.kind, has_formation, placeholders }
}
