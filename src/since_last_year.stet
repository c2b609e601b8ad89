// The release lead's reports of what has changed since the edition that this one was copied from.
// They compare the two editions, so they don't show the edits in between.
import json { Json }
import sql { Row }
import server/db { Page, Tx }
import server/http
import server/owned
import server/verbs { Verbs }
import ./access { Login, Viewed }
import ./changes { TeamChange }
import ./roster { Profile }

pub fn add_routes(edit router: http.Router<Login>) {
  router.query("GET /editions/:year/changes/players", list_players)
  router.query("GET /editions/:year/changes/teams", list_teams)
}

// No edition has the year 0, so the first is compared with an empty one.
fn baseline(edition: Viewed) -> Int { edition.previous_year else 0 }

type Difference = added | name | positions | rating | retirement | club | national_side

data PlayerChange is Json { what: List<Difference>, before: Profile?, after: Profile }

// A real player is never deleted. Placeholders come and go, and are in the teams' report.
fn list_players(edition: Viewed, edit tx: Tx, paging: owned.Wanted<500>) -> Page<PlayerChange> {
  (now, was) = (roster.profiles(edition.year), roster.profiles(baseline(edition)))
  changed: sql.Rows<Profile> = """
    select * from {now} this_year where not this_year.is_placeholder
    except select * from {was} last_year
    """

  page = tx.page<Profile>(changed, "id", paging.page())
  ids = page.items.map(after => after.id)
  earlier = tx.all<Profile>("select * from {was} last_year where id = any({ids})")
  items = page.items.map(after => {
    before: Profile? = copy earlier.first_where(each => each.id == after.id)
    PlayerChange { what: differences(before, after), before, after }
  })

  Page { items, next: page.next }
}

fn differences(before: Profile?, after: Profile) -> List<Difference> {
  // Any change to a player has a name here, even in a field that's added to Profile later.
  claim if before is some(was)
      and was.id == after.id
      and was.is_placeholder == after.is_placeholder {
    result.is_empty() == (was == after)
  }

  claim result.has(:added) == (before is none)

  was = before else return [:added]
  Difference.all.filter(difference => match difference {
    :added => false
    :name => was.name != after.name
    :positions => was.positions != after.positions
    :rating => was.rating != after.rating
    :retirement => was.is_retired != after.is_retired
    :club => was.club_id != after.club_id
    :national_side => was.national_side_id != after.national_side_id
  })
}

// The teams that have a row in one of the editions which the other lacks, or has with other values.
fn changed_teams(year: Int, last_year: Int) -> sql.Rows<roster.TeamId> {
  """
    select id from {access.teams(year)} a full join {access.teams(last_year)} b using (id)
    where a.name is distinct from b.name
    union
    select team_id from {access.members(year)} a
    full join {access.members(last_year)} b using (team_id, player_id)
    where a.kind is distinct from b.kind
    union
    select team_id from {access.formations(year)} a
    full join {access.formations(last_year)} b using (team_id, name)
    where (a.captain, a.penalties, a.free_kicks, a.corners)
      is distinct from (b.captain, b.penalties, b.free_kicks, b.corners)
    union
    select team_id from {access.slots(year)} a
    full join {access.slots(last_year)} b using (team_id, formation_name, number)
    where (a.position, a.player_id) is distinct from (b.position, b.player_id)
    """
}

fn list_teams(edition: Viewed, edit tx: Tx, paging: owned.Wanted<25>) -> Page<TeamChange> {
  page = tx.page<roster.TeamId>(changed_teams(edition.year, baseline(edition)), "id", paging.page())
  items = page.items.map(each => {
    was = roster.load_team(edit tx, baseline(edition), each.id)
    now = roster.load_team(edit tx, edition.year, each.id)
    match (was, now) {
      (some(before), some(after)) => changes.between(before, after)
      (none, some(after)) => changes.added(after)
      (some(before), none) => changes.removed(before)
      (none, none) => panic("a team that differs is in one of the editions")
    }
  })

  Page { items, next: page.next }
}
