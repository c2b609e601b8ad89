// An Idempotency-Key is remembered for a day, or until the draft that it was used in is discarded.
import json
import keys
import server/scenarios { Reply, TestClient }
import server/test_db
import ./helpers { add_editor, contents_of, lead, release_edition, start_edition, with_server }

with scenarios, Keys, keys.KeyChecks = helpers.fake_keys()

fn keyed(key: Str, client: TestClient = lead()) -> TestClient {
  client.with_header("idempotency-key", key)
}

fn striker(name: Str) -> Text {
  json.object().put("name", name).put("positions", ["striker"]).int("rating", 84).finish()
}

fn sign(client: TestClient, name: Str) -> Reply {
  client.post("/editions/2027/players", striker(name))
}

fn discard(year: Int) { expect lead().delete("/editions/{year}").status() == 204 }

fn names_at(path: Str) -> List<Text> {
  page = lead().get(path)
  List.filled_by(page.int_at("items.size"), at => page.text_at("items.{at}.name"))
}

// Returns the replies' bodies.
fn run_import() -> List<Text> {
  started = keyed("s1").post("/editions", `{"year":2027}`)
  club = keyed("t1").post("/editions/2027/teams", `{"name":"Harbour Rovers","kind":"club"}`)
  ivo = sign(keyed("p1"), "Ivo Brandt")
  to_club = json.object().int("team_id", club.int_at("id")).finish()
  moved = keyed("m1").put("/editions/2027/players/{ivo.int_at("id")}/club", to_club)
  replies = [started, club, ivo, moved]
  expect replies.map(reply => reply.status()) == [201, 201, 201, 200]
  replies.map(reply => reply.body)
}

fn expect_imported(year: Int) {
  expect names_at("/editions/{year}/teams") == ["Harbour Rovers"]
  expect names_at("/editions/{year}/players") == ["Ivo Brandt"]
  club = lead().get("/editions/{year}/teams").int_at("items.0.id")
  expect lead().get("/editions/{year}/players").int_at("items.0.club_id") == club
}

test "an import into a restarted draft is saved, and only once" {
  with_server(() => {
    _ = run_import()
    discard(2027)
    replies = run_import()
    expect_imported(2027)
    expect run_import() == replies
    expect_imported(2027)
  })
}

test "a discarded draft's key is refused or carried out as if it had never been sent" {
  with_server(() => {
    _ = run_import()
    discard(2027)
    expect sign(keyed("p1"), "Ivo Brandt").status() == 404
    expect start_edition(2027).status() == 201 and sign(lead(), "Teo Marsh").int_at("id") == 1

    ivo = sign(keyed("p1"), "Ivo Brandt")
    expect ivo.status() == 201 and ivo.int_at("id") == 2
    expect sign(keyed("p1"), "Max Orr").status() == 409
    expect names_at("/editions/2027/players") == ["Teo Marsh", "Ivo Brandt"]
  })
}

test "a discard frees another account's keys, even for a different request" {
  with_server(() => {
    ann = keyed("p1", add_editor("ann"))
    expect start_edition(2027).status() == 201 and sign(ann, "Ivo Brandt").status() == 201
    discard(2027)
    expect start_edition(2027).status() == 201 and sign(ann, "Teo Marsh").status() == 201
    expect names_at("/editions/2027/players") == ["Teo Marsh"]
  })
}

fn add_ana() -> Reply {
  keyed("a1").post("/accounts", `{"name":"Ana","role":"editor"}`)
}

test "a discard's own key is remembered, and so is an account's" {
  with_server(() => {
    expect add_ana().int_at("id") == 2
    expect start_edition(2027).status() == 201
    expect keyed("d1").delete("/editions/2027").status() == 204
    expect start_edition(2027).status() == 201 and sign(lead(), "Ivo Brandt").status() == 201

    expect keyed("d1").delete("/editions/2027").status() == 204
    expect names_at("/editions/2027/players") == ["Ivo Brandt"]
    again = add_ana()
    expect again.status() == 201 and again.int_at("id") == 2
    expect test_db.rows("select id from account").size == 2
  })
}

test "a discard frees the keys of a copied draft, and not those of the released edition" {
  with_server(() => {
    _ = run_import()
    expect release_edition(2027).status() == 200
    released = contents_of(2027)
    expect start_edition(2028).status() == 201
    expect keyed("r1").put("/editions/2028/players/1/retirement", "").status() == 200
    discard(2028)
    expect start_edition(2028).status() == 201
    expect_imported(2028)

    expect keyed("r1").put("/editions/2028/players/1/retirement", "").status() == 200
    ivo = lead().get("/editions/2028/players/1")
    expect ivo.json_at("is_retired") == "true" and ivo.json_at("club_id") == "null"
    expect sign(keyed("p1"), "Ivo Brandt").status() == 409
    expect contents_of(2027) == released
  })
}
