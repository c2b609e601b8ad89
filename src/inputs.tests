import keys
import server/scenarios { BodyType, anonymous }
import server/test_db
import ./helpers {
  add_editor, is_refused, keyed, lead, path_for, release_edition, served_writes, set_up_bare_league,
  set_up_league, start_edition, with_server,
}
import ./keyed_import { sign }
import ./window_requests { ask, window_of }

with scenarios, Keys, keys.KeyChecks = helpers.fake_keys()

// ## Names

test "a name has 1 to 100 characters, and only an account's may be blank" {
  with_server(() => {
    _ = start_edition(2027)
    for (name, statuses) in [
      (" ", [201, 400, 400]),
      ("", [400, 400, 400]),
      ("é".repeat(100), [201, 201, 201]),
      ("é".repeat(101), [400, 400, 400]),
    ] {
      account = json.object().put("name", name).put("role", "editor").finish()
      club = json.object().put("name", name).put("kind", "club").finish()
      replies = [
        lead().post("/accounts", account),
        lead().post("/editions/2027/teams", club),
        sign(lead(), name),
      ]

      expect replies.map(reply => reply.status()) == statuses
    }
  })
}

// ## Bodies
// No write goes ahead with a body that it doesn't understand.

test "a write that takes no body refuses one, after any 401 or 403" {
  with_server(() => {
    league = set_up_league()
    ivo = "/editions/2027/players/{league.star}"
    (release, dry_run) = ("/editions/2027/release?allow_unfinished=true", `{"dry_run": true}`)
    for reply in [
      lead().put("{ivo}/retirement", `{"is_retired": false}`),
      lead().put("{ivo}/retirement", "junk", :text),
      lead().call("DELETE", "{ivo}/club", `{"team_id": 999}`),
      lead().post(release, dry_run),
      lead().call("DELETE", "/editions/2027", dry_run),
    ] {
      expect reply.status() == 400
    }

    expect add_editor("ann").post(release, dry_run).status() == 403
    expect anonymous().post(release, dry_run).status() == 401
    expect lead().get(ivo).int_at("club_id") == league.rovers
    expect lead().get("/editions/2027").json_at("released_at") == "null"

    expect lead().put("{ivo}/retirement", `{}`).status() == 200
    expect lead().delete("{ivo}/retirement").status() == 204
  })
}

test "a bad body is refused after an edit's edition is looked at, and before its key is" {
  with_server(() => {
    league = set_up_bare_league()
    (path, dry_run) = ("/editions/2027/players/{league.striker}/retirement", `{"dry_run": true}`)
    expect keyed("r1").put(path, dry_run).status() == 400
    expect keyed("r1").put(path, "").status() == 200
    expect keyed("r1").put(path, dry_run).status() == 400
    expect is_refused(keyed("r1").put(path, `{}`), 409, "key_reused")

    expect release_edition(2027).status() == 200
    expect is_refused(lead().call("DELETE", path, dry_run), 409, "released")
  })
}

// Afterward each path of `path_for` names something that exists.
fn set_up_every_route() {
  _ = (set_up_league(), add_editor("ann"))
  for _ in 0..2 {
    expect lead().post("/editions/2027/windows", window_of([ask("retire", 3)])).status() == 201
  }
}

// With a good body, nothing else would refuse a request for this path.
fn open_path(pattern: Str) -> Text {
  path = path_for(pattern)
  if path.ends_with("/release") { "{path}?allow_unfinished=true" } else { path }
}

// This asks the server for its routes, so it covers any that are added later.
test "every write refuses a body that means nothing to it, and changes no row" {
  with_server(() => {
    set_up_every_route()
    rows = test_db.read_rows()
    body = each(`{"dry_run":true}`, `{"":null}`, "junk", "[]", "null", "0", `""`, " ", `{}{}`, `{`)
    let_in = served_writes().filter(((method, pattern)) => {
      lead().call(method, open_path(pattern), body).status() != 400
    })

    expect let_in == [] and test_db.read_rows() == rows
  })
}

// Each can be done, in this order.
const takes_no_body: List<(Str, Str)> = [
  ("POST", "/accounts/:id/token"),
  ("DELETE", "/accounts/:id"),
  ("DELETE", "/editions/:year/windows/:id"),
  ("DELETE", "/editions/:year/players/:id/club"),
  ("DELETE", "/editions/:year/players/:id/national-side"),
  ("PUT", "/editions/:year/players/:id/retirement"),
  ("DELETE", "/editions/:year/players/:id/retirement"),
  ("DELETE", "/editions/:year/teams/:id/formations/:name"),
  ("DELETE", "/editions/:year/teams/:id"),
]

test "whatever a body's content type, only none or an empty object counts as no body" {
  with_server(() => {
    set_up_every_route()
    (empty, sent_as): (Str, BodyType) =
      each(("", :json), (`{}`, :json), (" \{ \}\n", :text), (`{}`, :form))
    last: (Str, Str) = each(("POST", "/editions/:year/release"), ("DELETE", "/editions/:year"))
    for (method, pattern) in takes_no_body + [last] {
      expect lead().call(method, open_path(pattern), "dry_run=true", sent_as).status() == 400
      expect lead().call(method, open_path(pattern), empty, sent_as).status() < 300
    }
  })
}
