// What the scenes share. They run the real server beside an empty database, on a simulated network
// and clock.
import error
import json { Json }
import keys { FakeKeys }
import sql
import server/db { Schema, Tx }
import server/scenarios { Reply, TestClient, as_user }
import server/test_db
import ./access { Draft, Role }
import ./database
import ./formation { Plan }
import ./main
import ./player { Position }
import ./samples { open_plan }
import ./team { Kind }

pub const admin_token: Str = "the admin's token for tests"

// The test database accepts any client, so its password is empty.
pub fn fake_keys() -> FakeKeys {
  FakeKeys.with_keys([("DATABASE_URL", "".bytes), ("ADMIN_TOKEN", admin_token.bytes)])
}

pub fn with_server(scene: fn()) { test_db.run(main.main, database.Migrations.steps, scene) }

// ## Callers

pub fn with_token(name: Str, token: Str) -> TestClient {
  as_user(name).with_header("authorization", "Bearer {token}")
}

pub fn lead() -> TestClient { with_token("lead", admin_token) }

pub fn keyed(key: Str, client: TestClient = lead()) -> TestClient {
  client.with_header("idempotency-key", key)
}

pub fn add_editor(name: Str) -> TestClient { add_account(name, :editor) }

pub fn add_account(name: Str, role: Role) -> TestClient {
  body = json.object().put("name", name).put("role", role).finish()
  id = lead().post("/accounts", body).int_at("id")
  with_token(name, lead().post("/accounts/{id}/token", "").text_at("token"))
}

// ## Requests

pub fn remove_account(id: Int) { expect lead().delete("/accounts/{id}").status() == 204 }

pub fn start_edition(year: Int) -> Reply {
  lead().post("/editions", json.object().int("year", year).finish())
}

pub fn release_edition(year: Int) -> Reply {
  lead().post("/editions/{year}/release?allow_unfinished=true", "")
}

pub fn discard_edition(year: Int) { expect lead().delete("/editions/{year}").status() == 204 }

pub fn add_player(year: Int, rating: Int, positions: [Position]) -> Int {
  body =
    json.object().put("name", "Rated {rating}").put("rating", rating).put("positions", positions)
  lead().post("/editions/{year}/players", body.finish()).int_at("id")
}

pub fn add_team(year: Int, name: Str, kind: Kind) -> Int {
  body = json.object().put("name", name).put("kind", kind).finish()
  lead().post("/editions/{year}/teams", body).int_at("id")
}

pub fn save_formation(year: Int, team_id: Int, name: Str, plan: Plan) -> Reply {
  lead().put("/editions/{year}/teams/{team_id}/formations/{name}", json.encode(plan))
}

pub fn transfer_to(year: Int, id: Int, team_id: Int) -> Reply {
  lead().put("/editions/{year}/players/{id}/club", json.object().int("team_id", team_id).finish())
}

pub fn call_up_to(year: Int, id: Int, team_id: Int) -> Reply {
  body = json.object().int("team_id", team_id).finish()
  lead().put("/editions/{year}/players/{id}/national-side", body)
}

// The method and the pattern of each of the server's routes that writes.
pub fn served_writes() -> List<(Text, Text)> {
  writes = scenarios.served_routes().filter(((method, _)) => method != "GET")
  expect not writes.is_empty()
  writes
}

pub fn path_for(pattern: Str, year: Int = 2027, id: Int = 2, name: Str = "Home") -> Text {
  pattern.replace(":year", "{year}").replace(":id", "{id}").replace(":name", name)
}

// ## Replies

pub fn is_refused(reply: Reply, status: Int, code: Str) -> Bool {
  reply.status() == status and reply.text_at("code") == code
}

// One field of each item on a page of a list.
pub fn listed<T: Json + Owned>(path: Str, field: Str) -> List<T> {
  page = json.parse(lead().get(path).body)
  page.at("items").items().map(item => item.at(field).decode<T>())
}

pub fn sheet(year: Int, team_id: Int) -> Reply { lead().get("/editions/{year}/teams/{team_id}") }

pub fn lineup_of(year: Int, team_id: Int, name: Str) -> List<Int> {
  reply = sheet(year, team_id)
  List.filled_by(11, at => reply.int_at("formations.{name}.slots.{at}.player_id"))
}

// All that the API shows of an edition's players and teams.
pub fn contents_of(year: Int) -> List<Text> {
  sheets = listed<Int>("/editions/{year}/teams", "id").map(id => sheet(year, id).body)
  sheets + [lead().get("/editions/{year}/players").body]
}

// ## Leagues

pub data League { rovers: Int, city: Int, nation: Int, star: Int, partner: Int, reserve: Int }

// A draft for 2027, whose only real players are three strikers at Rovers. The star has every duty,
// there and in the national side. Each team has a formation "Home", and Rovers have "Away" too.
pub fn set_up_league() -> League {
  _ = start_edition(2027)
  league = League {
    rovers: add_team(2027, "Rovers", :club),
    city: add_team(2027, "City", :club),
    nation: add_team(2027, "Valdoria", :national),
    star: add_player(2027, 90, [:striker]),
    partner: add_player(2027, 80, [:striker]),
    reserve: add_player(2027, 70, [:striker]),
  }

  for id in [league.star, league.partner, league.reserve] {
    expect transfer_to(2027, id, league.rovers).status() == 200
  }

  expect call_up_to(2027, league.star, league.nation).status() == 200
  for id in [league.rovers, league.city, league.nation] {
    expect save_formation(2027, id, "Home", open_plan()).status() == 200
  }

  expect save_formation(2027, league.rovers, "Away", open_plan()).status() == 200
  league
}

pub data BareLeague { nation: Int, rovers: Int, united: Int, striker: Int }

// A draft for 2027 with no formations. Its one player is at United, and in the national side. The
// teams' ids are 1 to 3 in this order, and his is 1.
pub fn set_up_bare_league() -> BareLeague {
  _ = start_edition(2027)
  league = BareLeague {
    nation: add_team(2027, "Norland", :national),
    rovers: add_team(2027, "Rovers", :club),
    united: add_team(2027, "United", :club),
    striker: add_player(2027, 70, [:striker]),
  }

  expect transfer_to(2027, league.striker, league.united).status() == 200
  expect call_up_to(2027, league.striker, league.nation).status() == 200
  league
}

// ## The database

// Sends one statement in a transaction of its own, as another program might.
pub fn execute(statement: Sql) {
  with db.Db = test_db.of_scene() { db.transaction(tx => tx.execute(db.unchecked(statement))) }
}

// Returns why the database refused the statement, or none if it accepted it.
pub fn refusal_of(statement: Sql) -> Text? {
  execute(statement) catch e { return e.operator_message() }
  none
}

// Runs `work` in a transaction that holds the draft, as an edit does. A closure takes its providers
// from where it's written, so the caller needs `with db.Db = test_db.of_scene()`.
pub fn in_draft(year: Int, work: fn(edit Tx, Draft) fails error.Error) {
  db.transaction(tx => {
    draft = access.lock_draft_and_tie_key(edit tx, year)
    work(edit tx, draft)
  })
}

// Holds the draft's lock, as a long edit would. A transaction can't sleep, so it keeps asking.
pub fn keep_draft_busy(year: Int, time: Duration) {
  until = Clock.monotonic() + time
  with db.Db = test_db.of_scene() {
    in_draft(year, (tx, _) => {
      while Clock.monotonic() < until { _ = tx.one<Int>("select 1") }
    })
  }
}
