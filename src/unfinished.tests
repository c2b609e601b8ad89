import keys
import server/scenarios
import ./helpers {
  add_player, add_team, lead, save_formation, start_edition, transfer_to, with_server,
}
import ./samples { four_four_two, open_plan }

with scenarios, Keys, keys.KeyChecks = helpers.fake_keys()

test "a team is listed, and holds up a release, until it has a lineup of real players" {
  with_server(() => {
    _ = start_edition(2027)
    club = add_team(2027, "Rovers", :club)
    path = "/editions/2027/placeholders"
    for position in four_four_two[1..] {
      _ = transfer_to(2027, add_player(2027, 60, [position]), club)
    }

    expect lead().get(path).json_at("items")
      == `[{"id":1,"name":"Rovers","kind":"club","has_formation":false,"placeholders":[]}]`
    expect lead().post("/editions/2027/release", "").text_at("code") == "unfinished"

    for name in ["Home", "Away"] { _ = save_formation(2027, club, name, open_plan()) }
    expect lead().get(path).json_at("items.0.placeholders")
      == `[{"id":11,"positions":["goalkeeper"],"formations":["Away","Home"]}]`
    expect lead().post("/editions/2027/release", "").text_at("code") == "unfinished"

    _ = transfer_to(2027, add_player(2027, 60, [:goalkeeper]), club)
    expect lead().get(path).int_at("items.size") == 0
    expect lead().post("/editions/2027/release", "").status() == 200
  })
}

test "the list comes in pages, and a lead may release in spite of it" {
  with_server(() => {
    league = helpers.set_up_league()
    first = lead().get("/editions/2027/placeholders?limit=2")
    expect first.int_at("items.size") == 2 and first.int_at("items.0.placeholders.size") == 9
    rest = lead().get("/editions/2027/placeholders?after={first.text_at("next")}")
    expect rest.int_at("items.size") == 1 and rest.int_at("items.0.id") == league.nation
    expect lead().post("/editions/2027/release?allow_unfinished=true", "").status() == 200
  })
}
