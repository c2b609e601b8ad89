// What the scenes share. They run the real server beside an empty database, on a simulated network
// and clock.
import json
import keys { FakeKeys }
import server/db { Schema }
import server/scenarios { Reply, TestClient, as_user }
import server/test_db
import ./database
import ./formation { Plan }
import ./main
import ./player { Position }
import ./team { Kind }

const admin_token: Str = "the admin's token for tests"

// The test database accepts any client, so its password is empty.
pub fn fake_keys() -> FakeKeys {
  FakeKeys.with_keys([("DATABASE_URL", "".bytes), ("ADMIN_TOKEN", admin_token.bytes)])
}

pub fn with_server(scene: fn()) { test_db.run(main.main, database.Migrations.steps, scene) }

fn with_token(name: Str, token: Str) -> TestClient {
  as_user(name).with_header("authorization", "Bearer {token}")
}

pub fn lead() -> TestClient { with_token("lead", admin_token) }

pub fn add_editor(name: Str) -> TestClient {
  body = json.object().text("name", name).text("role", "editor").finish()
  id = lead().post("/accounts", body).int_at("id")
  with_token(name, lead().post("/accounts/{id}/token", "").text_at("token"))
}

pub fn start_edition(year: Int) -> Reply {
  lead().post("/editions", json.object().int("year", year).finish())
}

pub fn release_edition(year: Int) -> Reply { lead().post("/editions/{year}/release", "") }

pub fn add_player(year: Int, rating: Int, positions: [Position]) -> Int {
  body =
    json.object().put("name", "Rated {rating}").put("rating", rating).put("positions", positions)
  lead().post("/editions/{year}/players", body.finish()).int_at("id")
}

pub fn add_team(year: Int, name: Str, kind: Kind) -> Int {
  body = json.object().put("name", name).put("kind", kind).finish()
  lead().post("/editions/{year}/teams", body).int_at("id")
}

pub fn save_formation(year: Int, team_id: Int, name: Str, plan: Plan) -> Reply {
  lead().put("/editions/{year}/teams/{team_id}/formations/{name}", json.encode(plan))
}
