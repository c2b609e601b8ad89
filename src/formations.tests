import json
import keys
import server/scenarios
import ./helpers { add_team, lead, save_formation, start_edition, with_server }
import ./samples { open_plan }

with scenarios, Keys, keys.KeyChecks = helpers.fake_keys()

test "formations of an empty squad share marked placeholders, which go with the last of them" {
  with_server(() => {
    _ = start_edition(2027)
    club = add_team(2027, "Rovers", :club)
    path = "/editions/2027/teams/{club}"
    saved = save_formation(2027, club, "Home", open_plan())
    expect saved.int_at("slots.size") == 11 and saved.int_at("duties.penalties") == 2
    expect save_formation(2027, club, "Cup%20final", open_plan()).body == saved.body

    sheet = lead().get(path)
    expect sheet.json_at("formations.Cup final") == saved.body
    expect sheet.int_at("squad.size") == 11
    for at in 0..11 { expect sheet.json_at("squad.{at}.is_placeholder") == "true" }

    // What was read can be sent back.
    expect lead().put("{path}/formations/Home", saved.body).body == saved.body

    expect lead().delete("{path}/formations/Home").status() == 204
    expect lead().delete("{path}/formations/Home").status() == 404
    expect lead().get(path).int_at("squad.size") == 11
    expect lead().delete("{path}/formations/Cup%20final").status() == 204
    expect lead().get("/editions/2027/players").int_at("items.size") == 0
  })
}

test "a plan that breaks a rule is refused, and nothing is saved" {
  with_server(() => {
    _ = start_edition(2027)
    club = add_team(2027, "Rovers", :club)
    _ = save_formation(2027, club, "Home", open_plan())  // Its placeholders are players 1 to 11.
    before = lead().get("/editions/2027/teams/{club}").body

    var stranger = open_plan(), misplaced = open_plan(), twice = open_plan()
    var no_keeper = open_plan(), two_keepers = open_plan(), absent_captain = open_plan()
    stranger.slots[0].player_id = 99
    misplaced.slots[0].player_id = 11
    twice.slots[9].player_id = 11
    twice.slots[10].player_id = 11
    no_keeper.slots[0].position = :striker
    two_keepers.slots[1].position = :goalkeeper
    absent_captain.duties.captain = 2
    for (plan, code) in [
      (stranger, "not_in_squad"),
      (misplaced, "out_of_position"),
      (twice, "picked_twice"),
      (no_keeper, "one_goalkeeper"),
      (two_keepers, "one_goalkeeper"),
      (absent_captain, "not_in_lineup"),
    ] {
      refusal = save_formation(2027, club, "Home", plan)
      expect refusal.status() == 422 and refusal.text_at("code") == code
    }

    slots = open_plan().slots
    for wrong_size in [copy slots[..10], slots + [slots[1]]] {
      body = json.object().put("slots", wrong_size).finish()
      expect lead().put("/editions/2027/teams/{club}/formations/Home", body).status() == 400
    }

    expect save_formation(2027, 99, "Home", open_plan()).status() == 404
    expect lead().get("/editions/2027/teams/{club}").body == before
  })
}
