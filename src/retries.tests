// An Idempotency-Key is remembered for a day, or until the draft that it was used in is discarded.
import json
import keys
import tasks
import server/scenarios { Reply, TestClient }
import server/test_db
import ./helpers {
  add_editor, contents_of, discard_edition, is_refused, keyed, lead, listed, path_for,
  release_edition, served_writes, set_up_league, start_edition, with_server,
}
import ./keyed_import { add_ana, expect_imported, run_import, sign, striker }
import ./samples

with scenarios, Keys, keys.KeyChecks = helpers.fake_keys()

test "an import into a restarted draft is saved, and only once" {
  with_server(() => {
    _ = run_import()
    discard_edition(2027)
    replies = run_import()
    expect_imported(2027)
    expect run_import() == replies
    expect_imported(2027)
  })
}

test "a discarded draft's key is refused or carried out as if it had never been sent" {
  with_server(() => {
    _ = run_import()
    discard_edition(2027)
    expect sign(keyed("p1"), "Ivo Brandt").status() == 404
    expect start_edition(2027).status() == 201 and sign(lead(), "Teo Marsh").int_at("id") == 2

    ivo = sign(keyed("p1"), "Ivo Brandt")
    expect ivo.status() == 201 and ivo.int_at("id") == 3
    expect sign(keyed("p1"), "Max Orr").status() == 409
    expect listed<Text>("/editions/2027/players", "name") == ["Teo Marsh", "Ivo Brandt"]
  })
}

test "a discard frees another account's keys, even for a different request" {
  with_server(() => {
    ann = keyed("p1", add_editor("ann"))
    expect start_edition(2027).status() == 201 and sign(ann, "Ivo Brandt").status() == 201
    discard_edition(2027)
    expect start_edition(2027).status() == 201 and sign(ann, "Teo Marsh").status() == 201
    expect listed<Text>("/editions/2027/players", "name") == ["Teo Marsh"]
  })
}

test "a discard's own key is remembered, and so is an account's" {
  with_server(() => {
    expect add_ana().int_at("id") == 2
    expect start_edition(2027).status() == 201
    expect keyed("d1").delete("/editions/2027").status() == 204
    expect start_edition(2027).status() == 201 and sign(lead(), "Ivo Brandt").status() == 201

    expect keyed("d1").delete("/editions/2027").status() == 204
    expect listed<Text>("/editions/2027/players", "name") == ["Ivo Brandt"]
    again = add_ana()
    expect again.status() == 201 and again.int_at("id") == 2
    expect test_db.rows("select id from account").size == 2
  })
}

test "a discard frees the keys of a copied draft, and not those of the released edition" {
  with_server(() => {
    _ = run_import()
    expect release_edition(2027).status() == 200
    released = contents_of(2027)
    expect start_edition(2028).status() == 201
    expect keyed("r1").put("/editions/2028/players/1/retirement", "").status() == 200
    discard_edition(2028)
    expect start_edition(2028).status() == 201
    expect_imported(2028)

    expect keyed("r1").put("/editions/2028/players/1/retirement", "").status() == 200
    ivo = lead().get("/editions/2028/players/1")
    expect ivo.json_at("is_retired") == "true" and ivo.json_at("club_id") == "null"
    expect sign(keyed("p1"), "Ivo Brandt").status() == 409
    expect contents_of(2027) == released
  })
}

test "a key that has expired and is then used for an account no longer goes with the draft" {
  with_server(() => {
    expect start_edition(2027).status() == 201 and sign(keyed("a1"), "Ivo Brandt").status() == 201
    scenarios.wait(25h)
    expect add_ana().int_at("id") == 2
    discard_edition(2027)
    expect add_ana().int_at("id") == 2
  })
}

test "whichever draft an edit and its twin reach during a restart, the new one has it once" {
  with_server(() => {
    editors = [keyed("p1", add_editor("ann")), keyed("p1")]
    _ = start_edition(2027)
    head_start = each(0ms, 1ms, 3ms, 10ms)
    (replies, _) = tasks.all(
      () => tasks.map_index(8, i => {
        scenarios.wait(2ms * (i / 4))
        sign(editors[i % 2], "From {i % 2}")
      }),
      () => {
        scenarios.wait(head_start)
        discard_edition(2027)
        expect start_edition(2027).status() == 201
      },
    )

    // One that finds no draft is told that it's done, if by then its twin is saved in the new one.
    saved = listed<Text>("/editions/2027/players", "name")
    for i, reply in replies {
      expect reply.status() is 201 | 404
        or (is_refused(reply, 409, "already_done") and saved.has("From {i % 2}"))
    }

    for i, editor in editors {
      id = sign(editor, "From {i}").int_at("id")
      expect lead().get("/editions/2027/players/{id}").text_at("name") == "From {i}"
    }

    expect listed<Text>("/editions/2027/players", "name").sorted() == ["From 0", "From 1"]
  })
}

test "whatever fails, a draft and its keys are discarded together or not at all" {
  set_time_limit(5m)
  with_server(() => {
    _ = run_import()
    _ = simulate(() => lead().delete("/editions/2027"))
    _ = run_import()
    expect_imported(2027)
  })
}

// ## Every edit

// Each suits the league, in this order.
fn edits() -> List<(Text, Text, Text)> {
  [
    ("POST", "/windows", `{"name":"Summer","moves":[{"player_id":3,"action":"retire"}]}`),
    ("DELETE", "/windows/:id", ""),
    ("POST", "/players", striker("Ivo Brandt")),
    ("PATCH", "/players/:id", `{"rating":50}`),
    ("PATCH", "/teams/:id/duties", `{"captain":2}`),
    ("PUT", "/players/:id/club", `{"team_id":2}`),
    ("DELETE", "/players/:id/club", ""),
    ("DELETE", "/players/:id/national-side", ""),
    ("PUT", "/players/:id/national-side", `{"team_id":3}`),
    ("PUT", "/players/:id/retirement", ""),
    ("DELETE", "/players/:id/retirement", ""),
    ("PUT", "/teams/:id/formations/:name", json.encode(samples.open_plan())),
    ("DELETE", "/teams/:id/formations/:name", ""),
    ("PATCH", "/teams/:id", `{"name":"United"}`),
    ("DELETE", "/teams/:id", ""),
    ("POST", "/teams", `{"name":"Harbour Rovers","kind":"club"}`),
  ]
}

// This asks the server for its routes, so it fails until a new edit is listed above.
test "every edit is saved once in each draft that it's sent to" {
  with_server(() => {
    served = served_writes().filter(((_, pattern)) => pattern.starts_with("/editions/:year/"))
    covered = edits().map(((method, pattern, _)) => (method, "/editions/:year{pattern}"))
    expect served.filter(route => not covered.has(route))
      == [("POST", "/editions/:year/release"), ("POST", "/editions/:year/windows/preview")]

    _ = set_up_league()
    _ = release_edition(2027)
    for window_id in 1..=2 {
      expect start_edition(2028).status() == 201
      for number, (method, pattern, body) in edits() {
        id = if pattern.starts_with("/windows") { window_id } else { 1 }
        path = path_for("/editions/:year{pattern}", 2028, id, "Cup")
        before = contents_of(2028)
        first = keyed("e{number}").call(method, path, body)
        after = contents_of(2028)
        expect first.status() < 300 and after != before

        retry = keyed("e{number}").call(method, path, body)
        expect (retry.status(), retry.body) == (first.status(), first.body)
        expect contents_of(2028) == after
      }

      discard_edition(2028)
    }
  })
}

// ## Every other write

// Each suits a new draft for 2027, in this order.
const leads_writes: List<(Str, Str, Str)> = [
  ("POST", "/accounts", `{"name":"Ana","role":"editor"}`),
  ("POST", "/accounts/:id/token", ""),
  ("DELETE", "/accounts/:id", ""),
  ("DELETE", "/editions/:year", ""),
  ("POST", "/editions", `{"year":2027}`),
  ("POST", "/editions/:year/release", ""),
]

// With the test above, this covers every route that saves anything.
test "the retry of a lead's write changes no row, and its key is refused for another request" {
  with_server(() => {
    for (method, pattern) in served_writes() {
      is_listed = leads_writes.any(write => write.0 == method and write.1 == pattern)
      expect is_listed or pattern.starts_with("/editions/:year/")
    }

    _ = start_edition(2027)
    for number, (method, pattern, body) in leads_writes {
      (client, path) = (keyed("w{number}"), path_for(pattern))
      expect client.call(method, path, body).status() < 300
      rows = test_db.read_rows()
      _ = client.call(method, path, body)
      expect test_db.read_rows() == rows
      expect client.post("/accounts", `{"name":"Bo","role":"lead"}`).text_at("code") == "key_reused"
    }
  })
}

// ## Any order of requests
// Two leads send them, beside a model that's written from the rules in NOTES.md.

type Sender = admin | bo
type Key = first | second | third | no_key
type Ask = start | add_ivo | add_teo | discard | release | add_account

data Step { sender: Sender, key: Key, ask: Ask }

// A request that was saved, and the status and body of its reply.
data Use { ask: Ask, year: Int, reply: (Int, Text) }

// `year` is the draft's, or the next one's if there's none.
data Model {
  year: Int = 2027,
  has_draft: Bool = false,
  players: List<Text> = [],
  released_players: List<Text> = [],
  accounts: Int = 2,
  used: Map<(Sender, Key), Use> = Map(),
}

fn send(client: TestClient, ask: Ask, year: Int) -> Reply {
  match ask {
    :start => client.post("/editions", json.object().int("year", year).finish())
    :add_ivo | :add_teo => client.post("/editions/{year}/players", striker(ask.name))
    :discard => client.delete("/editions/{year}")
    :release => client.post("/editions/{year}/release", "")
    :add_account => client.post("/accounts", `{"name":"Ana","role":"editor"}`)
  }
}

// Returns the status of a request whose key is new.
fn Model.carry_out(edit self, ask: Ask) -> Int {
  match ask {
    :add_account => {
      @accounts += 1
      201
    }
    :start if @has_draft => 409
    :start => {
      (@has_draft, @players) = (true, @released_players)
      201
    }
    _ if not @has_draft => 404
    :add_ivo | :add_teo => {
      @players.push(ask.name)
      201
    }
    :discard => {
      year = @year
      @used.retain((_, use) => use.year != year or use.ask is :discard | :add_account)
      @has_draft = false
      204
    }
    :release => {
      (@has_draft, @released_players, @year) = (false, @players, @year + 1)
      200
    }
  }
}

fn Model.expect_reply(edit self, step: Step, reply: Reply) {
  if @used.get((step.sender, step.key)) is some(use) {
    if use.ask == step.ask and (use.year == @year or use.ask is :add_account) {
      expect (reply.status(), reply.body) == use.reply
    } else {
      // An edit's edition is looked for before its key.
      has_nowhere_to_go = step.ask is :add_ivo | :add_teo and not @has_draft
      expect reply.status() == if has_nowhere_to_go { 404 } else { 409 }
    }

    return
  }

  use = Use { ask: step.ask, year: @year, reply: (reply.status(), reply.body) }
  expect reply.status() == @carry_out(step.ask)
  if reply.status() < 300 and step.key != :no_key { @used[(step.sender, step.key)] = use }
}

fn play(steps: [Step]) {
  bo = helpers.add_account("bo", :lead)
  var model = Model {}
  for step in steps {
    sender = if step.sender == :bo { bo } else { lead() }
    client = if step.key == :no_key { sender } else { keyed(step.key.name, sender) }
    model.expect_reply(step, send(client, step.ask, model.year))

    expect test_db.rows("select id from account").size == model.accounts
    edition = "/editions/{model.year}"
    expect lead().get(edition).status() == if model.has_draft { 200 } else { 404 }
    if model.has_draft {
      expect listed<Text>("{edition}/players", "name") == model.players
    }
  }
}

test "in any order of requests, a key counts as used until its draft is discarded" (
  steps: [Step; 40],
) {
  set_time_limit(5m)
  with_server(() => play(steps))
}
