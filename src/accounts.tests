import keys
import tasks
import server/scenarios { Reply }
import ./helpers { lead, with_server }

with scenarios, Keys, keys.KeyChecks = helpers.fake_keys()

// Account 2 gets a new token while the request's body is still on its way.
fn replace_token_during(request: fn() -> Reply) -> Reply {
  (reply, _) = tasks.all(request, () => {
    scenarios.wait(100ms)
    expect lead().post("/accounts/2/token", "").status() == 201
  })

  reply
}

test "a lead whose token is replaced can't get another with a request that's under way" {
  with_server(() => {
    bo = helpers.add_account("bo", :lead).with_slow_body(500ms)
    expect replace_token_during(() => bo.post("/accounts/2/token", `{}`)).status() == 401
  })
}
