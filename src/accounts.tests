import keys
import tasks
import server/scenarios { Reply, TestClient, anonymous }
import ./helpers {
  contents_of, is_refused, keep_draft_busy, lead, listed, path_for, served_writes, set_up_league,
  with_server,
}

with scenarios, Keys, keys.KeyChecks = helpers.fake_keys()

type Ending = replaced | removed

fn end_token(id: Int, ending: Ending) {
  match ending {
    :replaced => expect lead().post("/accounts/{id}/token", "").status() == 201
    :removed => expect lead().delete("/accounts/{id}").status() == 204
  }
}

// The account's token ends while the request's body is still on its way.
fn end_token_during(id: Int, ending: Ending, request: fn() -> Reply) -> Reply {
  (reply, _) = tasks.all(request, () => {
    scenarios.wait(100ms)
    end_token(id, ending)
  })

  reply
}

test "a lead whose token is replaced can't get another with a request that's under way" {
  with_server(() => {
    bo = helpers.add_account("bo", :lead).with_slow_body(500ms)
    expect end_token_during(2, :replaced, () => bo.post("/accounts/2/token", `{}`)).status() == 401
  })
}

// This asks the server for its routes, so it covers any that are added later.
test "no route lets a token write once it has been replaced, or its account removed" {
  with_server(() => {
    _ = set_up_league()
    _ = helpers.add_editor("ann")
    ending = each(Ending.all)
    before = contents_of(2027)
    let_in = served_writes().filter(((method, pattern)) => {
      id = lead().post("/accounts", `{"name":"bo","role":"lead"}`).int_at("id")
      token = lead().post("/accounts/{id}/token", "").text_at("token")
      bo = helpers.with_token("bo", token).with_slow_body(500ms)
      end_token_during(id, ending, () => bo.call(method, path_for(pattern), `{}`)).status() != 401
    })

    expect let_in == [] and contents_of(2027) == before
  })
}

fn all_editions() -> (Text, List<Text>) { (lead().get("/editions").body, contents_of(2027)) }

test "a write that's waiting its turn isn't saved after its token has ended" {
  with_server(() => {
    _ = set_up_league()
    bo = helpers.add_account("bo", :lead)
    ending = each(Ending.all)
    (method, path) =
      each(("PUT", "/players/1/retirement"), ("POST", "/release?allow_unfinished=true"))
    (_, status, when_ended) = tasks.all(
      () => keep_draft_busy(2027, 1s),
      () => {
        scenarios.wait(200ms)
        bo.call(method, "/editions/2027{path}", "").status()
      },
      () => {
        scenarios.wait(400ms)
        end_token(2, ending)
        all_editions()
      },
    )

    expect all_editions() == when_ended
    expect status == 200  // It came first, so the end of its token waited for it.
  })
}

test "of two leads who replace each other's tokens at once, one is too late" {
  with_server(() => {
    leads = [helpers.add_account("bo", :lead), helpers.add_account("cy", :lead)]
    statuses = tasks.map_index(2, i => leads[i].post("/accounts/{3 - i}/token", "").status())
    expect statuses.sorted() == [201, 401]
  })
}

test "the admin's account is refused a new token, which couldn't end ADMIN_TOKEN" {
  with_server(() => {
    refusal = helpers.add_account("bo", :lead).post("/accounts/1/token", "")
    expect is_refused(refusal, 409, "admin_token")
    expect lead().get("/editions").status() == 200
  })
}

// The admin adds Bo, who adds Spare and takes its token, and adds Ana with none.
fn add_bo_and_spare() -> (TestClient, TestClient) {
  bo = helpers.add_account("Bo", :lead)
  expect bo.post("/accounts", `{"name":"Spare","role":"lead"}`).int_at("id") == 3
  spare = helpers.with_token("Spare", bo.post("/accounts/3/token", "").text_at("token"))
  expect bo.post("/accounts", `{"name":"Ana","role":"editor"}`).int_at("id") == 4
  (bo, spare)
}

test "a lead sees every account, and of its token only whether there is one" {
  with_server(() => {
    (bo, _) = add_bo_and_spare()
    items = [
      `{"id":1,"name":"admin","role":"lead","has_token":true}`,
      `{"id":2,"name":"Bo","role":"lead","has_token":true}`,
      `{"id":3,"name":"Spare","role":"lead","has_token":true}`,
      `{"id":4,"name":"Ana","role":"editor","has_token":false}`,
    ]

    for client in [lead(), bo] {
      expect client.get("/accounts").body == `{"items":[` + items.join(",") + "]}"
    }

    expect listed<Int>("/accounts?limit=3", "id") == [1, 2, 3]
    next = lead().get("/accounts?limit=3").text_at("next")
    expect listed<Int>("/accounts?limit=3&after={next}", "id") == [4]
  })
}

test "only a lead sees or removes accounts" {
  with_server(() => {
    ann = helpers.add_editor("ann")
    for (method, path) in [("GET", "/accounts"), ("DELETE", "/accounts/2")] {
      expect ann.call(method, path, "").status() == 403
      expect anonymous().call(method, path, "").status() == 401
    }
  })
}

test "a removal leaves that account's work and the accounts it added, and doesn't free its id" {
  with_server(() => {
    _ = set_up_league()
    (bo, spare) = add_bo_and_spare()
    expect bo.put("/editions/2027/players/1/retirement", "").status() == 200
    edited = contents_of(2027)

    end_token(2, :removed)
    expect bo.get("/editions").status() == 401 and spare.get("/editions").status() == 401
    end_token(3, :removed)
    expect listed<Int>("/accounts", "id") == [1, 4] and contents_of(2027) == edited

    end_token(4, :removed)
    expect lead().post("/accounts", `{"name":"Cy","role":"editor"}`).int_at("id") > 4
  })
}

test "the admin's account can't be removed, and an unknown or removed one isn't found" {
  with_server(() => {
    _ = helpers.add_editor("ann")
    refusal = lead().delete("/accounts/1")
    expect is_refused(refusal, 409, "admin_token")
    end_token(2, :removed)
    for id in [2, 99] {
      expect lead().delete("/accounts/{id}").status() == 404
      expect lead().post("/accounts/{id}/token", "").status() == 404
    }

    expect listed<Int>("/accounts", "id") == [1]
  })
}

test "a lead may remove themselves, and of two who remove each other at once, one stays" {
  with_server(() => {
    bo = helpers.add_account("bo", :lead)
    leads = [helpers.add_account("cy", :lead), helpers.add_account("di", :lead)]
    expect bo.delete("/accounts/2").status() == 204 and bo.get("/accounts").status() == 401

    statuses = tasks.map_index(2, i => leads[i].delete("/accounts/{4 - i}").status())
    expect statuses.sorted() == [204, 401]
    expect listed<Int>("/accounts", "id") == [1, if statuses[0] == 204 { 3 } else { 4 }]
  })
}
