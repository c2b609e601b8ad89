// A small import whose every request has an Idempotency-Key, so that it can be run again.
import json
import server/scenarios { Reply, TestClient }
import ./helpers { keyed, lead, listed }

pub fn striker(name: Str) -> Text {
  json.object().put("name", name).put("positions", ["striker"]).int("rating", 84).finish()
}

pub fn sign(client: TestClient, name: Str) -> Reply {
  client.post("/editions/2027/players", striker(name))
}

// Returns the replies' bodies.
pub fn run_import() -> List<Text> {
  started = keyed("s1").post("/editions", `{"year":2027}`)
  club = keyed("t1").post("/editions/2027/teams", `{"name":"Harbour Rovers","kind":"club"}`)
  ivo = sign(keyed("p1"), "Ivo Brandt")
  to_club = json.object().int("team_id", club.int_at("id")).finish()
  moved = keyed("m1").put("/editions/2027/players/{ivo.int_at("id")}/club", to_club)
  replies = [started, club, ivo, moved]
  expect replies.map(reply => reply.status()) == [201, 201, 201, 200]
  replies.map(reply => reply.body)
}

pub fn expect_imported(year: Int) {
  expect listed<Text>("/editions/{year}/teams", "name") == ["Harbour Rovers"]
  expect listed<Text>("/editions/{year}/players", "name") == ["Ivo Brandt"]
  club = lead().get("/editions/{year}/teams").int_at("items.0.id")
  expect lead().get("/editions/{year}/players").int_at("items.0.club_id") == club
}

pub fn add_ana() -> Reply {
  keyed("a1").post("/accounts", `{"name":"Ana","role":"editor"}`)
}
