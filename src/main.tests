import server/scenarios { anonymous }
import ./helpers { add_editor, lead, with_server }

with scenarios, Keys, KeyChecks = helpers.fake_keys()

test "only a lead hands out tokens, and a new token ends the last one" {
  with_server(() => {
    ann = add_editor("ann")
    expect anonymous().post("/accounts/2/token", "").status() == 401
    expect ann.post("/accounts/2/token", "").status() == 403
    expect lead().post("/accounts/2/token", "").status() == 201
    expect ann.post("/accounts/2/token", "").status() == 401
  })
}
