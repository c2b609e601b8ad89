// The routes for an edition's transfer windows.
import error
import json { Json }
import sql { Row }
import server/db { Page, Tx }
import server/http { Created }
import server/owned
import server/row
import server/row_ids
import server/verbs { Verbs }
import ./access { Draft, Login, Viewed }
import ./changes { TeamChange }
import ./inputs { Name, NoBody }
import ./refusals
import ./replies { Repairs }
import ./roster { Batch }
import ./team { Kind }
import ./undo { Record }
import ./window { Move, Person, Problem, Shift }

pub fn add_routes(edit router: http.Router<Login>) {
  router.query("GET /editions/:year/windows", list)

  // A window can change every team of an edition.
  router.with(http.Options { time_limit: 5m, cpu: 10s, memory: 2 << 30 }, whole => {
    whole.change("DELETE /editions/:year/windows/:id", take_back)

    // That's over 400 bytes for each move.
    whole.with(
      http.Options { max_body: 4 << 20 },
      large => large.with_errors(list_problems, group => {
        group.change("POST /editions/:year/windows", save)
        group.change("POST /editions/:year/windows/preview", preview, key: :ignored)
      }),
    )
  })
}

data Summary is Json, Row { id: Int, name: Text, move_count: Int }

fn list(edition: Viewed, edit tx: Tx, paging: owned.Wanted<500>) -> Page<Summary> {
  tx.page<Summary>(access.windows(edition.year), "id", paging.page())
}

// The database can't store a NUL, and a preview has to refuse whatever saving would.
type WindowName = Name where not it.has('\0'), "can't have a NUL"
type Moves = List<Move> where 1 <= it.size <= 10_000, "needs 1 to 10,000 moves"

data NewWindow is Json { name: WindowName, moves: Moves }

// As with Repairs, a retry may see this even if its rows are gone.
data Saved is Json { id: Int, teams: List<TeamChange> }
Saved is row_ids.Searchable { skip teams }

fn save(draft: Draft, edit tx: Tx, new: NewWindow) -> Created<Saved> {
  claim before db.Db.write { work_out returned _ }

  outcome = work_out(edit tx, draft, new.moves)
  carry_out(edit tx, draft, outcome)
  record = json.AsText(record_of(outcome))
  id = row.required(tx.execute_one<Int>("""
    insert into {draft.windows()} (year, name, move_count, record)
    values ({draft.year}, {new.name}, {new.moves.size}, {record}) returning id
    """))

  Created(Saved { id, teams: Repairs.of(outcome.batch.teams).teams })
}

fn preview(draft: Draft, edit tx: Tx, new: NewWindow) -> Repairs {
  claim never uses db.Db.write

  Repairs.of(work_out(edit tx, draft, new.moves).batch.teams)
}

fn take_back(draft: Draft, edit tx: Tx, id: Int, _: NoBody) -> Repairs {
  claim before db.Db.write { work_out_undo returned _ }

  record =
    error.found(tx.one<json.AsText<Record>>("select record from {draft.windows()} where id = {id}"))
  outcome = work_out_undo(edit tx, draft, record.value)
  carry_out(edit tx, draft, outcome)
  tx.must_change("delete from {draft.windows()} where id = {id}")
  Repairs.of(outcome.batch.teams)
}

// ## Outcomes

// All that a window or its undo will do.
data Outcome { shifts: List<Shift>, batch: Batch }

fn work_out(edit tx: Tx, draft: Draft, asked: [Move]) -> Outcome {
  people = find_people(edit tx, draft, asked.map(move => move.player_id))
  kinds = find_kinds(edit tx, draft, asked.filter_map(move => move.team_id))
  problems = window.problems(asked, people, kinds)
  if not problems.is_empty() { fail bad_moves(problems) }

  shifts = window.shifts(asked, people)
  batch = roster.prepare_batch(edit tx, draft, window.changed_teams(shifts), edited => {
    window.move_players(edit edited, shifts)
    refusals.check_squad_size(edited)
  })

  Outcome { shifts, batch }
}

fn record_of(outcome: Outcome) -> Record {
  Record {
    players: outcome.shifts.map(shift => undo.record_player(shift)),
    teams: Map.of(
      outcome.batch.teams,
      each => (each.before.id, undo.record_team(each.before, each.after)),
    ),
  }
}

fn work_out_undo(edit tx: Tx, draft: Draft, record: Record) -> Outcome {
  people = find_people(edit tx, draft, record.players.map(each => each.id))
  shifts = undo.shifts_back(record.players, people) else fail changed_since()
  team_ids = record.teams.keys().sorted()
  if find_kinds(edit tx, draft, team_ids).size != team_ids.size { fail changed_since() }

  batch = roster.prepare_batch(edit tx, draft, team_ids, edited => {
    edited = undo.restored(edited, record.teams[edited.id], shifts) else fail changed_since()
  })

  // Each was sound before the window, whatever the ratings, so its repair has had nothing to do.
  if batch.teams.any(each => undo.layout_of(each.after) != record.teams[each.after.id].before) {
    panic("an undo restores each team exactly")
  }

  Outcome { shifts, batch }
}

fn changed_since() -> error.Error {
  error.conflict("A team or a player has changed since that window.", code: "changed_since")
}

fn carry_out(edit tx: Tx, draft: Draft, outcome: Outcome) {
  roster.save_batch(edit tx, draft, outcome.batch)
  for shift in outcome.shifts {
    if shift.after.is_retired != shift.before.is_retired {
      roster.set_retired(edit tx, draft, shift.id, shift.after.is_retired)
    }
  }
}

// In order of id, so that nothing that follows depends on the order of the moves.
fn find_people(edit tx: Tx, draft: Draft, ids: [Int]) -> Map<Int, Person> {
  found = tx.all<Person>(
    "select * from {roster.profiles(draft.year)} profile where id = any({ids}) order by id"
  )

  Map.of(found, person => (person.id, person))
}

data TeamKind is Row { id: Int, kind: Kind }

fn find_kinds(edit tx: Tx, draft: Draft, ids: [Int]) -> Map<Int, Kind> {
  found = tx.all<TeamKind>("select id, kind from {draft.teams()} where id = any({ids})")
  Map.of(found, each => (each.id, each.kind))
}

// ## Bad moves
// The library's error body has no room for a list, so the problems travel as an attachment.

fn bad_moves(problems: [Problem]) -> error.Error {
  refusal = error.new(422, "Some of the moves can't be made.", code: "bad_moves")
  error.with_attachment(refusal, "problems", json.encode(problems).into_bytes())
}

fn list_problems(_: http.Request, refusal: error.Error) -> http.Response {
  [("problems", attached)] = refusal.attachments() else fail copy refusal
  problems = attached.utf8() else panic("it's JSON")
  body = json.object().put("error", refusal.public_message()).put("code", refusal.code)
  http.json(refusal.status, body.raw("problems", problems).finish())
}
