import keys
import server/scenarios
import ./helpers {
  add_editor, add_team, lead, lineup_of, set_up_league, sheet, start_edition, with_server,
}

with scenarios, Keys, keys.KeyChecks = helpers.fake_keys()

test "an editor adds, lists and renames teams" {
  with_server(() => {
    ann = add_editor("ann")
    _ = start_edition(2027)
    expect ann.post("/editions/2027/teams", `{"name":"Rovers","kind":"club"}`).int_at("id") == 1
    expect add_team(2027, "Valdoria", :national) == 2
    expect ann.get("/editions/2027/teams").int_at("items.size") == 2
    expect ann.get("/editions/2027/teams?kind=national").json_at("items")
      == `[{"id":2,"name":"Valdoria","kind":"national"}]`

    expect ann.patch("/editions/2027/teams/1", `{"name":"United"}`).status() == 204
    expect ann.get("/editions/2027/teams/1").text_at("name") == "United"
    expect ann.get("/editions/2027/teams/1").int_at("squad.size") == 0
    expect ann.patch("/editions/2027/teams/3", `{"name":"City"}`).status() == 404
    expect ann.get("/editions/2027/teams/3").status() == 404
  })
}

test "a disbanded club frees its players, and takes its placeholders with it" {
  with_server(() => {
    league = set_up_league()
    national_side = sheet(2027, league.nation).body
    stand_in = lineup_of(2027, league.rovers, "Home")[0]
    expect lead().delete("/editions/2027/teams/{league.rovers}").status() == 204
    expect lead().delete("/editions/2027/teams/{league.rovers}").status() == 404
    expect lead().get("/editions/2027/players/{league.star}").json_at("club_id") == "null"
    expect lead().get("/editions/2027/players/{stand_in}").status() == 404
    expect sheet(2027, league.nation).body == national_side
  })
}
