// The lead's reports as the API shows them, and what they should say, worked out from the teams'
// sheets and a model of the players. This calls none of the server's code.
import json { Json }
import server/scenarios { Reply }
import ./helpers { lead }
import ./player { Position }
import ./sheets { Lineup, Sheet, duty_names }
import ./team { Kind }

data Page<T> { items: List<T>, next: Text? }
Page<T: Json> is Json

// The pages are short, so that an item that's lost between two is noticed.
pub fn all_pages<T: Json + Copy + Owned>(path: Str) -> List<T> {
  var items = List<T>(), query = ""
  loop {
    page = json.decode_strict<Page<T>>(lead().get("{path}?limit=3{query}").body)
    items.extend(page.items)
    query = "&after={page.next else return items}"
  }
}

// ## Players

pub data Person {
  id: Int,
  name: Text,
  positions: List<Position>,
  rating: Int,
  is_placeholder: Bool = false,
  is_retired: Bool = false,
  club_id: Int? = none,
  national_side_id: Int? = none,
}

pub data PlayerChange { what: List<Text>, before: Person?, after: Person }
pub PlayerChange is Json

pub fn player_changes(last_year: [Person], people: [Person]) -> List<PlayerChange> {
  people.filter(now => not last_year.has(now)).map(now => {
    was = last_year.first_where(person => person.id == now.id)
      else return PlayerChange { what: ["added"], before: none, after: now }

    var what = List<Text>()
    if was.name != now.name { what.push("name") }
    if was.positions != now.positions { what.push("positions") }
    if was.rating != now.rating { what.push("rating") }
    if was.is_retired != now.is_retired { what.push("retirement") }
    if was.club_id != now.club_id { what.push("club") }
    if was.national_side_id != now.national_side_id { what.push("national_side") }
    PlayerChange { what, before: was, after: now }
  })
}

// ## Teams

pub data Who { id: Int, name: Text, is_placeholder: Bool }
pub data Starter { position: Position, player: Who }
pub data SlotChange { slot: Int, before: Starter?, after: Starter? }
pub data DutyChange { duty: Text, before: Who?, after: Who? }

pub data FormationChange {
  name: Text,
  status: Text,
  slots: List<SlotChange>,
  duties: List<DutyChange>,
}

pub data TeamChange {
  id: Int,
  name: Text,
  previous_name: Text?,
  kind: Kind,
  status: Text,
  joined: List<Who>,
  left: List<Who>,
  formations: List<FormationChange>,
}

pub TeamChange is Json

data Repairs is Json { teams: List<TeamChange> }

// An edit's reply shows each team that it changed in the same way.
pub fn teams_in(reply: Reply) -> List<TeamChange> { json.decode<Repairs>(reply.body).teams }

fn status_of(is_in_before: Bool, is_in_after: Bool) -> Text {
  if not is_in_before { "added" } else if not is_in_after { "removed" } else { "changed" }
}

fn who(team: Sheet, id: Int?) -> Who {
  member = team.member(id)
  Who { id: member.id, name: member.name, is_placeholder: member.is_placeholder }
}

fn only_in(one: Sheet, other: Sheet) -> List<Who> {
  one.squad
    .filter(member => other.squad.all(it => it.id != member.id))
    .map(member => who(one, member.id))
}

fn formation_change(was: Sheet, now: Sheet, name: Str) -> FormationChange {
  slots = List.filled_by(11, slot => {
    [before, after] = [was, now].map(team => team.formations.get(name).map(saved => {
      Starter {
        position: saved.slots[slot].position,
        player: who(team, saved.slots[slot].player_id),
      }
    })) else panic("there are two")

    SlotChange { slot, before, after }
  })

  duties = duty_names.map(duty => DutyChange {
    duty,
    before: was.formations.get(name).map(saved => who(was, saved.duties[duty])),
    after: now.formations.get(name).map(saved => who(now, saved.duties[duty])),
  })

  FormationChange {
    name,
    status: status_of(was.formations.has(name), now.formations.has(name)),
    slots: slots.filter(it => {
      it.before?.position != it.after?.position or it.before?.player.id != it.after?.player.id
    }),
    duties: duties.filter(it => it.before?.id != it.after?.id),
  }
}

// In order of their ids. A team's removed formations come after its others.
pub fn team_changes(before: Map<Int, Sheet>, after: Map<Int, Sheet>) -> List<TeamChange> {
  Set.of(before.keys() + after.keys()).keys().sorted().filter_map(id => {
    latest = after.get(id) else before[id]
    empty = Sheet { ..latest, squad: [], formations: Map() }
    (was, now) = (copy before.get(id) else empty, copy after.get(id) else empty)
    change = TeamChange {
      id,
      name: latest.name,
      previous_name: if was.name == now.name { none } else { was.name },
      kind: latest.kind,
      status: status_of(before.has(id), after.has(id)),
      joined: only_in(now, was),
      left: only_in(was, now),
      formations: Set.of(now.formations.keys() + was.formations.keys())
        .keys()
        .map(name => formation_change(was, now, name))
        .filter(it => not it.slots.is_empty() or not it.duties.is_empty()),
    }

    is_same = change.status == "changed"
      and was.name == now.name
      and change.joined.is_empty()
      and change.left.is_empty()
      and change.formations.is_empty()
    if is_same { none } else { change }
  })
}

// ## Placeholders

pub data StandIn { id: Int, positions: List<Position>, formations: List<Text> }

pub data Unfinished {
  id: Int,
  name: Text,
  kind: Kind,
  has_formation: Bool,
  placeholders: List<StandIn>,
}

pub Unfinished is Json

// This goes by who's in the lineups, where the server goes by who's in the squad.
pub fn unfinished_teams(teams: Map<Int, Sheet>) -> List<Unfinished> {
  entries = teams.map((id, team) => {
    placeholders = team.squad.filter(member => member.is_placeholder).map(member => StandIn {
      id: member.id,
      positions: member.positions,
      formations: team.formations.keys().filter(name => team.formations[name].has(member.id)),
    })

    Unfinished {
      id,
      name: team.name,
      kind: team.kind,
      has_formation: not team.formations.is_empty(),
      placeholders: placeholders.filter(it => not it.formations.is_empty()),
    }
  })

  entries.filter(entry => not entry.has_formation or not entry.placeholders.is_empty())
}
