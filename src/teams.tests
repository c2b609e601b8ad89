import keys
import server/scenarios
import ./helpers { add_editor, add_team, lead, start_edition, with_server }

with scenarios, Keys, keys.KeyChecks = helpers.fake_keys()

test "an editor adds, lists and renames teams" {
  with_server(() => {
    ann = add_editor("ann")
    _ = start_edition(2027)
    expect ann.post("/editions/2027/teams", `{"name":"Rovers","kind":"club"}`).int_at("id") == 1
    expect add_team(2027, "Valdoria", :national) == 2
    expect ann.get("/editions/2027/teams").int_at("items.size") == 2
    expect ann.get("/editions/2027/teams?kind=national").json_at("items")
      == `[{"id":2,"name":"Valdoria","kind":"national"}]`

    expect ann.patch("/editions/2027/teams/1", `{"name":"United"}`).status() == 204
    expect ann.get("/editions/2027/teams/1").text_at("name") == "United"
    expect ann.get("/editions/2027/teams/1").int_at("squad.size") == 0
    expect ann.patch("/editions/2027/teams/3", `{"name":"City"}`).status() == 404
    expect ann.get("/editions/2027/teams/3").status() == 404
  })
}
