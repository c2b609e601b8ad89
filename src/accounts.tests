// Listing and removing accounts. tokens.tests has what becomes of their tokens.
import keys
import tasks
import server/scenarios { TestClient, anonymous }
import ./helpers {
  contents_of, is_refused, lead, listed, remove_account, set_up_league, with_server,
}

with scenarios, Keys, keys.KeyChecks = helpers.fake_keys()

// The admin adds Bo, who adds Spare and takes its token, and adds Ana with none.
fn add_bo_and_spare() -> (TestClient, TestClient) {
  bo = helpers.add_account("Bo", :lead)
  expect bo.post("/accounts", `{"name":"Spare","role":"lead"}`).int_at("id") == 3
  spare = helpers.with_token("Spare", bo.post("/accounts/3/token", "").text_at("token"))
  expect bo.post("/accounts", `{"name":"Ana","role":"editor"}`).int_at("id") == 4
  (bo, spare)
}

test "a lead sees every account, and of its token only whether there is one" {
  with_server(() => {
    (bo, _) = add_bo_and_spare()
    items = [
      `{"id":1,"name":"admin","role":"lead","has_token":true}`,
      `{"id":2,"name":"Bo","role":"lead","has_token":true}`,
      `{"id":3,"name":"Spare","role":"lead","has_token":true}`,
      `{"id":4,"name":"Ana","role":"editor","has_token":false}`,
    ]

    for client in [lead(), bo] {
      expect client.get("/accounts").body == `{"items":[` + items.join(",") + "]}"
    }

    expect listed<Int>("/accounts?limit=3", "id") == [1, 2, 3]
    next = lead().get("/accounts?limit=3").text_at("next")
    expect listed<Int>("/accounts?limit=3&after={next}", "id") == [4]
  })
}

test "only a lead sees or removes accounts" {
  with_server(() => {
    ann = helpers.add_editor("ann")
    for (method, path) in [("GET", "/accounts"), ("DELETE", "/accounts/2")] {
      expect ann.call(method, path, "").status() == 403
      expect anonymous().call(method, path, "").status() == 401
    }
  })
}

test "a removal leaves that account's work and the accounts it added, and doesn't free its id" {
  with_server(() => {
    _ = set_up_league()
    (bo, spare) = add_bo_and_spare()
    expect bo.put("/editions/2027/players/1/retirement", "").status() == 200
    edited = contents_of(2027)

    remove_account(2)
    expect bo.get("/editions").status() == 401 and spare.get("/editions").status() == 401
    remove_account(3)
    expect listed<Int>("/accounts", "id") == [1, 4] and contents_of(2027) == edited

    remove_account(4)
    expect lead().post("/accounts", `{"name":"Cy","role":"editor"}`).int_at("id") > 4
  })
}

test "the admin's account can't be removed, and an unknown or removed one isn't found" {
  with_server(() => {
    _ = helpers.add_editor("ann")
    refusal = lead().delete("/accounts/1")
    expect is_refused(refusal, 409, "admin_token")
    remove_account(2)
    for id in [2, 99] {
      expect lead().delete("/accounts/{id}").status() == 404
      expect lead().post("/accounts/{id}/token", "").status() == 404
    }

    expect listed<Int>("/accounts", "id") == [1]
  })
}

test "a lead may remove themselves, and of two who remove each other at once, one stays" {
  with_server(() => {
    bo = helpers.add_account("bo", :lead)
    leads = [helpers.add_account("cy", :lead), helpers.add_account("di", :lead)]
    expect bo.delete("/accounts/2").status() == 204 and bo.get("/accounts").status() == 401

    statuses = tasks.map_index(2, i => leads[i].delete("/accounts/{4 - i}").status())
    expect statuses.sorted() == [204, 401]
    expect listed<Int>("/accounts", "id") == [1, if statuses[0] == 204 { 3 } else { 4 }]
  })
}
