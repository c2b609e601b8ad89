import keys
import tasks
import server/scenarios { Reply, TestClient, anonymous }
import server/test_db
import ./helpers { contents_of, lead, set_up_league, with_server }

with scenarios, Keys, keys.KeyChecks = helpers.fake_keys()

// Account 2 gets a new token while the request's body is still on its way.
fn replace_token_during(request: fn() -> Reply) -> Reply {
  (reply, _) = tasks.all(request, () => {
    scenarios.wait(100ms)
    expect lead().post("/accounts/2/token", "").status() == 201
  })

  reply
}

test "a lead whose token is replaced can't get another with a request that's under way" {
  with_server(() => {
    bo = helpers.add_account("bo", :lead).with_slow_body(500ms)
    expect replace_token_during(() => bo.post("/accounts/2/token", `{}`)).status() == 401
  })
}

// This asks the server for its routes, so it covers any that are added later.
test "no route lets a token write once it has been replaced" {
  with_server(() => {
    _ = set_up_league()
    _ = helpers.add_account("bo", :lead)
    before = contents_of(2027)
    writes = scenarios.served_routes().filter(((method, _)) => method != "GET")
    expect not writes.is_empty()

    let_in = writes.filter(((method, pattern)) => {
      token = lead().post("/accounts/2/token", "").text_at("token")
      bo = helpers.with_token("bo", token).with_slow_body(500ms)
      path = pattern.replace(":year", "2027").replace(":id", "2").replace(":name", "Home")
      replace_token_during(() => bo.call(method, path, `{}`)).status() != 401
    })

    expect let_in == [] and contents_of(2027) == before
  })
}

// Holds the draft's lock, as a long edit would.
fn keep_draft_busy(year: Int, time: Duration) {
  until = Clock.monotonic() + time
  with db.Pool = db.new_pool(), db.Db = test_db.of_scene() {
    db.transaction(tx => {
      while Clock.monotonic() < until { _ = access.lock_draft(edit tx, year) }
    })
  }
}

fn all_editions() -> (Text, List<Text>) { (lead().get("/editions").body, contents_of(2027)) }

test "a write that's waiting its turn isn't saved after its token has been replaced" {
  with_server(() => {
    _ = set_up_league()
    bo = helpers.add_account("bo", :lead)
    (method, path) =
      each(("PUT", "/players/1/retirement"), ("POST", "/release?allow_unfinished=true"))
    (_, status, when_replaced) = tasks.all(
      () => keep_draft_busy(2027, 1s),
      () => {
        scenarios.wait(200ms)
        bo.call(method, "/editions/2027{path}", "").status()
      },
      () => {
        scenarios.wait(400ms)
        expect lead().post("/accounts/2/token", "").status() == 201
        all_editions()
      },
    )

    expect all_editions() == when_replaced
    expect status == 200  // It came first, so the new token waited for it.
  })
}

test "of two leads who replace each other's tokens at once, one is too late" {
  with_server(() => {
    leads = [helpers.add_account("bo", :lead), helpers.add_account("cy", :lead)]
    statuses = tasks.map_index(2, i => leads[i].post("/accounts/{3 - i}/token", "").status())
    expect statuses.sorted() == [201, 401]
  })
}

test "the admin's account is refused a new token, which couldn't end ADMIN_TOKEN" {
  with_server(() => {
    refusal = helpers.add_account("bo", :lead).post("/accounts/1/token", "")
    expect refusal.status() == 409 and refusal.text_at("code") == "admin_token"
    expect lead().get("/editions").status() == 200
  })
}

// The admin adds Bo, who adds Spare and takes its token, and adds Ana with none.
fn add_bo_and_spare() -> (TestClient, TestClient) {
  bo = helpers.add_account("Bo", :lead)
  expect bo.post("/accounts", `{"name":"Spare","role":"lead"}`).int_at("id") == 3
  spare = helpers.with_token("Spare", bo.post("/accounts/3/token", "").text_at("token"))
  expect bo.post("/accounts", `{"name":"Ana","role":"editor"}`).int_at("id") == 4
  (bo, spare)
}

fn ids_in(page: Reply) -> List<Int> {
  List.filled_by(page.int_at("items.size"), at => page.int_at("items.{at}.id"))
}

test "a lead sees every account, and of its token only whether there is one" {
  with_server(() => {
    (bo, _) = add_bo_and_spare()
    items = [
      `{"id":1,"name":"admin","role":"lead","has_token":true}`,
      `{"id":2,"name":"Bo","role":"lead","has_token":true}`,
      `{"id":3,"name":"Spare","role":"lead","has_token":true}`,
      `{"id":4,"name":"Ana","role":"editor","has_token":false}`,
    ]

    for client in [lead(), bo] {
      expect client.get("/accounts").body == `{"items":[` + items.join(",") + "]}"
    }

    first = lead().get("/accounts?limit=3")
    expect ids_in(first) == [1, 2, 3]
    expect ids_in(lead().get("/accounts?limit=3&after={first.text_at("next")}")) == [4]
  })
}

test "only a lead sees the accounts" {
  with_server(() => {
    expect helpers.add_editor("ann").get("/accounts").status() == 403
    expect anonymous().get("/accounts").status() == 401
  })
}
