// Removing an account ends every token that came from it.
import keys
import server/scenarios { TestClient }
import ./helpers { lead, with_server }

with scenarios, Keys, keys.KeyChecks = helpers.fake_keys()

const ana = 2
const bo = 3
const cy = 4
const di = 5

fn give_token(giver: TestClient, id: Int) -> TestClient {
  helpers.with_token("account {id}", giver.post("/accounts/{id}/token", "").text_at("token"))
}

data Staff { ana: TestClient, bo: TestClient, cy: TestClient, di: TestClient }

// Ana's token and Di's come from the admin, Bo's from Ana, and Cy's from Bo.
fn set_up_staff() -> Staff {
  for body in [
    `{"name":"Ana","role":"lead"}`,
    `{"name":"Bo","role":"lead"}`,
    `{"name":"Cy","role":"editor"}`,
    `{"name":"Di","role":"editor"}`,
  ] {
    expect lead().post("/accounts", body).status() == 201
  }

  as_ana = give_token(lead(), ana)
  as_bo = give_token(as_ana, bo)
  Staff { ana: as_ana, bo: as_bo, cy: give_token(as_bo, cy), di: give_token(lead(), di) }
}

fn remove(id: Int) { expect lead().delete("/accounts/{id}").status() == 204 }

fn statuses(clients: [TestClient]) -> List<Int> {
  clients.map(client => client.get("/editions").status())
}

// Each account's id, and whether it has a token.
fn listed() -> List<(Int, Bool)> {
  page = lead().get("/accounts")
  List.filled_by(page.int_at("items.size"), at => {
    (page.int_at("items.{at}.id"), page.json_at("items.{at}.has_token") == "true")
  })
}

test "a removal ends the tokens that the account handed out, and those handed out with them" {
  with_server(() => {
    staff = set_up_staff()
    remove(ana)
    expect statuses([staff.ana, staff.bo, staff.cy, staff.di]) == [401, 401, 401, 200]
    expect listed() == [(1, true), (bo, false), (cy, false), (di, true)]
    expect statuses([give_token(lead(), bo)]) == [200]
  })
}

test "a removal leaves the token of whoever gave that account its own" {
  with_server(() => {
    staff = set_up_staff()
    remove(bo)
    expect statuses([staff.ana, staff.cy, staff.di]) == [200, 401, 200]
  })
}

test "replacing a token ends just that one, and doesn't save those that came from it" {
  with_server(() => {
    staff = set_up_staff()
    _ = give_token(lead(), ana)
    expect statuses([staff.ana, staff.bo, staff.cy]) == [401, 200, 200]
    new_bo = give_token(lead(), bo)
    remove(ana)
    expect statuses([new_bo, staff.cy]) == [200, 401]
  })
}

test "a lead can't outlast a removal by replacing their own token" {
  with_server(() => {
    new_bo = give_token(set_up_staff().bo, bo)
    remove(ana)
    expect statuses([new_bo]) == [401]
  })
}
