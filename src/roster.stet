// Reads and writes the rows of an edition's roster.
import error
import json { Json }
import sql { Row }
import server/db { Tx }
import server/tables
import ./access { Draft, Players, TeamDraft, Writable }
import ./formation { Duties, Formation }
import ./lineup { Slot }
import ./player { Player, Position, Rating }
import ./refusals
import ./team { Kind, Team }

// ## Players

// Returns the new player's id.
pub fn add_player(edit tx: Tx, draft: Draft, new: Player) -> Int {
  id = access.next_player_id(edit tx, draft.year)
  insert_player(edit tx, draft.players(), draft.year, id, new)
  access.set_next_player_id(edit tx, draft, id + 1)
  id
}

fn insert_player(edit tx: Tx, players: Writable<Players>, year: Int, id: Int, new: Player) {
  tx.execute("""
    insert into {players} (year, id, name, positions, rating, is_placeholder)
    values ({year}, {id}, {new.name}, {new.positions}::text[], {new.rating}, {new.is_placeholder})
    """)
}

// A placeholder comes and goes with its team's lineups, through a repair, a new formation or an
// undo. No request may edit, move or retire one by its id, so this refuses one.
pub fn real_player(edit tx: Tx, draft: Draft, id: Int) -> Player {
  found = error.found(tx.one<Player>("select * from {draft.players()} where id = {id}"))
  if found.is_placeholder { fail refusals.placeholder(id) }
  found
}

// The caller has to repair the player's teams afterward, or the commit may be refused.
pub fn update_player(edit tx: Tx, draft: Draft, id: Int, new: Player) {
  tx.must_change("""
    update {draft.players()}
    set name = {new.name}, positions = {new.positions}::text[], rating = {new.rating}
    where id = {id}
    """)
}

pub fn is_retired(edit tx: Tx, draft: Draft, id: Int) -> Bool {
  error.found(tx.one<Bool>("select is_retired from {draft.players()} where id = {id}"))
}

pub fn set_retired(edit tx: Tx, draft: Draft, id: Int, retired: Bool) {
  tx.must_change("update {draft.players()} set is_retired = {retired} where id = {id}")
}

// A player as the API shows them, with their teams.
pub data Profile {
  id: Int,
  name: Text,
  positions: List<Position>,
  rating: Rating,
  is_placeholder: Bool,
  is_retired: Bool,
  club_id: Int?,
  national_side_id: Int?,
}

pub Profile is Json { writes_null = true }
pub Profile is Row

pub fn profiles(year: Int) -> sql.Rows<Profile> {
  """
    select id, name, positions, rating, is_placeholder, is_retired,
      club.team_id as club_id, side.team_id as national_side_id
    from {access.players(year)}
    left join {access.members(year)} club on club.player_id = player.id and club.kind = 'club'
    left join {access.members(year)} side on side.player_id = player.id and side.kind = 'national'
    """
}

// The id of the player's club or national side.
pub fn team_of(edit tx: Tx, draft: Draft, player_id: Int, kind: Kind) -> Int? {
  tx.one<Int>(
    "select team_id from {access.members(draft.year)} where player_id = {player_id} and kind = {kind}"
  )
}

// ## Reading teams

pub fn kind_of(edit tx: Tx, draft: Draft, team_id: Int) -> Kind? {
  tx.one<Kind>("select kind from {draft.teams()} where id = {team_id}")
}

pub data TeamId { id: Int }
pub TeamId is Row

data TeamRow is Row { id: Int, name: Text, kind: Kind }
data MemberRow is Row { id: Int, details: Player }

pub fn load_team(edit tx: Tx, year: Int, id: Int) -> Team? {
  found = try tx.find<TeamRow>(access.teams(year), id)
  members = tx.all<MemberRow>("""
    select player.* from {access.members(year)}
    join {access.players(year)} on player.id = member.player_id
    where member.team_id = {id} order by player.id
    """)

  Team {
    id,
    name: found.name,
    kind: found.kind,
    squad: Map.of(members, each => (each.id, each.details)),
    formations: load_formations(edit tx, year, id),
  }
}

data FormationRow is Row { year: Int, team_id: Int, name: Text, duties: Duties }
data SlotRow is Row { year: Int, team_id: Int, formation_name: Text, number: Int, slot: Slot }

fn load_formations(edit tx: Tx, year: Int, team_id: Int) -> Map<Text, Formation> {
  saved = tx.all<FormationRow>(
    "select * from {access.formations(year)} where team_id = {team_id} order by name"
  )
  slots =
    tx.all<SlotRow>("select * from {access.slots(year)} where team_id = {team_id} order by number")

  Map.of(saved, each => {
    its_slots = slots.filter(row => row.formation_name == each.name).map(row => row.slot)
    (each.name, Formation { slots: its_slots, duties: each.duties })
  })
}

// ## Changing squads and formations
// There are two ways, and both repair each team before it's saved. `update_team` changes one team.
// For several that change together, `prepare_batch` writes nothing, and `save_batch` then saves
// all.

// A team as it was, and as it is after a change and its repair.
pub type Revision { pub readonly before: Team, pub readonly after: Team }
  claim @after.is_sound()

// Repairs whatever `change` leaves of the team, and saves that. `change` also gets the next free
// player id.
pub fn update_team(
  edit tx: Tx,
  draft: Draft,
  id: Int,
  change: fn(edit Team, edit Int) fails error.Error,
) -> Revision {
  // Besides the counter of ids, it can write only this team's rows, in this edition.
  claim before write_difference(_, rows, _, _) { rows.team_id == id and rows.year == draft.year }
  claim never uses db.Db.write except [write_difference, access.set_next_player_id]

  before = error.found(load_team(edit tx, draft.year, id))
  first_id = access.next_player_id(edit tx, draft.year)
  var next_id = first_id
  after = revised(before, edit next_id, change)

  write_difference(edit tx, draft.team(id), before, after)
  if next_id != first_id { access.set_next_player_id(edit tx, draft, next_id) }
  Revision { before, after }
}

fn revised(
  before: Team,
  edit next_id: Int,
  change: fn(edit Team, edit Int) fails error.Error,
) -> Team {
  claim if succeeds { result.is_sound() }

  if before.squad.any((member_id, _) => member_id >= next_id) { panic("the next id is taken") }
  var after = before
  change(edit after, edit next_id)
  after.repair(edit next_id)
  after
}

// Teams that have been changed and repaired, but not saved.
pub type Batch { pub readonly teams: List<Revision>, next_id: Int }

// New placeholders are numbered in the order of `ids`.
pub fn prepare_batch(
  edit tx: Tx,
  draft: Draft,
  ids: [Int],
  change: fn(edit Team) fails error.Error,
) -> Batch {
  var teams = List<Revision>(), next_id = access.next_player_id(edit tx, draft.year)
  for id in ids {
    before = error.found(load_team(edit tx, draft.year, id))
    after = revised(before, edit next_id, (edited, _) => change(edit edited))
    teams.push(Revision { before, after })
  }

  Batch { teams, next_id }
}

// The database allows a player one club at a time, so everyone leaves before anyone joins.
pub fn save_batch(edit tx: Tx, draft: Draft, batch: Batch) {
  // Besides the counter of ids, it can write only each team's own rows, in this edition.
  claim before delete_old_rows(_, rows, was, _) {
    rows.team_id == was.id and rows.year == draft.year
  }

  claim before insert_new_rows(_, rows, was, _) {
    rows.team_id == was.id and rows.year == draft.year
  }

  claim never uses db.Db.write except [delete_old_rows, insert_new_rows, access.set_next_player_id]
  claim never uses tables.Shared.rows except [
    TeamDraft.members,
    TeamDraft.formations,
    TeamDraft.slots,
    TeamDraft.placeholders,
    access.set_next_player_id,
  ]

  for each in batch.teams {
    delete_old_rows(edit tx, draft.team(each.before.id), each.before, each.after)
  }

  for each in batch.teams {
    insert_new_rows(edit tx, draft.team(each.before.id), each.before, each.after)
  }

  access.set_next_player_id(edit tx, draft, batch.next_id)
}

// ## Writing a team's rows
// Only what differs is written.

fn write_difference(edit tx: Tx, rows: TeamDraft, before: Team, after: Team) {
  proved require after.is_sound()
  claim never uses tables.Shared.rows except [
    TeamDraft.members,
    TeamDraft.formations,
    TeamDraft.slots,
    TeamDraft.placeholders,
  ]

  delete_old_rows(edit tx, rows, before, after)
  insert_new_rows(edit tx, rows, before, after)
}

fn delete_old_rows(edit tx: Tx, rows: TeamDraft, before: Team, after: Team) {
  proved require after.is_sound()

  for name, saved in before.formations {
    if after.formations.get(name) == some(saved) { continue }
    tx.must_change("delete from {rows.formations()} where name = {name}")
  }

  for id, member in before.squad {
    if after.squad.has(id) { continue }
    tx.must_change("delete from {rows.members()} where player_id = {id}")
    if member.is_placeholder {
      tx.must_change("delete from {rows.placeholders()} where id = {id}")
    }
  }
}

fn insert_new_rows(edit tx: Tx, rows: TeamDraft, before: Team, after: Team) {
  proved require after.is_sound()

  for id, member in after.squad {
    if before.squad.has(id) { continue }
    if member.is_placeholder {
      insert_player(edit tx, rows.placeholders(), rows.year, id, member)
    }

    tx.execute("""
      insert into {rows.members()} (year, team_id, kind, player_id)
      values ({rows.year}, {rows.team_id}, {after.kind}, {id})
      """)
  }

  for name, saved in after.formations {
    if before.formations.get(name) != some(saved) { insert_formation(edit tx, rows, name, saved) }
  }
}

fn insert_formation(edit tx: Tx, rows: TeamDraft, name: Str, saved: Formation) {
  (year, team_id) = (rows.year, rows.team_id)
  tx.insert(rows.formations(), FormationRow { year, team_id, name, duties: saved.duties })
  slots = List.filled_by(saved.slots.size, number => {
    SlotRow { year, team_id, formation_name: name, number, slot: saved.slots[number] }
  })

  _ = tx.insert_all(rows.slots(), slots)
}

// ## Copying an edition

// Fills an empty draft with an exact copy of another edition, ids included.
pub fn copy_from(edit tx: Tx, draft: Draft, source: Int) {
  year = draft.year
  tx.execute("""
    insert into {draft.players()} (year, id, name, positions, rating, is_placeholder, is_retired)
    select {year}, id, name, positions, rating, is_placeholder, is_retired
    from {access.players(source)}
    """)
  tx.execute("""
    insert into {draft.teams()} (year, id, name, kind)
    select {year}, id, name, kind from {access.teams(source)}
    """)
  tx.execute("""
    insert into {draft.members()} (year, team_id, kind, player_id)
    select {year}, team_id, kind, player_id from {access.members(source)}
    """)
  tx.execute("""
    insert into {draft.formations()} (year, team_id, name, captain, penalties, free_kicks, corners)
    select {year}, team_id, name, captain, penalties, free_kicks, corners
    from {access.formations(source)}
    """)
  tx.execute("""
    insert into {draft.slots()} (year, team_id, formation_name, number, position, player_id)
    select {year}, team_id, formation_name, number, position, player_id from {access.slots(source)}
    """)

  // Until its statistics have the new year, Postgres plans each query of it as if it had one row.
  tx.execute("analyze player, team, member, formation, slot")
}
