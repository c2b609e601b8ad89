import json
import keys
import server/scenarios
import ./formation { Plan }
import ./helpers {
  add_player, add_team, contents_of, is_refused, lead, save_formation, start_edition, transfer_to,
  with_server,
}
import ./samples { open_plan }

with scenarios, Keys, keys.KeyChecks = helpers.fake_keys()

test "formations of an empty squad share marked placeholders, which go with the last of them" {
  with_server(() => {
    _ = start_edition(2027)
    club = add_team(2027, "Rovers", :club)
    path = "/editions/2027/teams/{club}"
    saved = save_formation(2027, club, "Home", open_plan())
    expect saved.int_at("slots.size") == 11 and saved.int_at("duties.penalties") == 2
    expect save_formation(2027, club, "Cup%20final", open_plan()).body == saved.body

    sheet = lead().get(path)
    expect sheet.json_at("formations.Cup final") == saved.body
    expect sheet.int_at("squad.size") == 11
    for at in 0..11 { expect sheet.json_at("squad.{at}.is_placeholder") == "true" }

    // What was read can be sent back.
    expect lead().put("{path}/formations/Home", saved.body).body == saved.body

    expect lead().delete("{path}/formations/Home").status() == 204
    expect lead().delete("{path}/formations/Home").status() == 404
    expect lead().get(path).int_at("squad.size") == 11
    expect lead().delete("{path}/formations/Cup%20final").status() == 204
    expect lead().get("/editions/2027/players").int_at("items.size") == 0
  })
}

test "a plan that breaks a rule is refused, and nothing is saved" {
  with_server(() => {
    _ = start_edition(2027)
    club = add_team(2027, "Rovers", :club)
    _ = save_formation(2027, club, "Home", open_plan())  // Its placeholders are players 1 to 11.
    before = lead().get("/editions/2027/teams/{club}").body

    var stranger = open_plan(), misplaced = open_plan(), twice = open_plan()
    var no_keeper = open_plan(), two_keepers = open_plan(), absent_captain = open_plan()
    stranger.slots[0].player_id = 99
    misplaced.slots[0].player_id = 11
    twice.slots[9].player_id = 11
    twice.slots[10].player_id = 11
    no_keeper.slots[0].position = :striker
    two_keepers.slots[1].position = :goalkeeper
    absent_captain.duties.captain = 2
    for (plan, code) in [
      (stranger, "not_in_squad"),
      (misplaced, "out_of_position"),
      (twice, "picked_twice"),
      (no_keeper, "one_goalkeeper"),
      (two_keepers, "one_goalkeeper"),
      (absent_captain, "not_in_lineup"),
    ] {
      refusal = save_formation(2027, club, "Home", plan)
      expect is_refused(refusal, 422, code)
    }

    slots = open_plan().slots
    for wrong_size in [copy slots[..10], slots + [slots[1]]] {
      body = json.object().put("slots", wrong_size).finish()
      expect lead().put("/editions/2027/teams/{club}/formations/Home", body).status() == 400
    }

    expect save_formation(2027, 99, "Home", open_plan()).status() == 404
    expect lead().get("/editions/2027/teams/{club}").body == before
  })
}

// The formation "Home" of team 1, as it's read.
fn read_home() -> Plan {
  json.decode<Plan>(helpers.sheet(2027, 1).json_at("formations.Home"))
}

// Gus is player 1, in goal. The placeholders are 2 to 11, from the right back to the strikers.
fn set_up_rovers() {
  _ = (start_edition(2027), add_team(2027, "Rovers", :club))
  _ = transfer_to(2027, add_player(2027, 70, [:goalkeeper]), 1)
  expect save_formation(2027, 1, "Home", open_plan()).json_at("duties")
    == `{"captain":1,"penalties":2,"free_kicks":2,"corners":2}`
}

test "a placeholder may be named only for a duty that it would have anyway" {
  with_server(() => {
    set_up_rovers()
    as_read = read_home()
    expect save_formation(2027, 1, "Home", as_read).status() == 200 and read_home() == as_read

    var as_captain = read_home(), on_penalties = read_home()
    as_captain.duties.captain = 2
    on_penalties.duties.penalties = 11
    before = contents_of(2027)
    for refused in [as_captain, on_penalties] {
      expect is_refused(save_formation(2027, 1, "Home", refused), 409, "placeholder")
      expect contents_of(2027) == before
    }

    dan = add_player(2027, 45, [:center_back])
    _ = transfer_to(2027, dan, 1)
    var plan = read_home()
    expect plan.duties.corners == some(dan)
    plan.duties.corners = 2
    with_dan = contents_of(2027)
    expect is_refused(save_formation(2027, 1, "Home", plan), 409, "placeholder")
    expect contents_of(2027) == with_dan
    plan.duties.corners = 1
    expect save_formation(2027, 1, "Home", plan).status() == 200
    expect read_home().duties.corners == some(1)
  })
}

test "a placeholder that would lose its slot to a reserve can't be named for a duty" {
  with_server(() => {
    set_up_rovers()
    _ = transfer_to(2027, add_player(2027, 45, [:right_back, :striker]), 1)

    // This has no right back, so the newcomer would take the first striker's slot.
    var plan = open_plan()
    plan.slots[1].position = :center_back
    (plan.slots[9].player_id, plan.slots[10].player_id) = (10, 11)
    plan.duties.corners = 10
    before = contents_of(2027)
    expect is_refused(save_formation(2027, 1, "Home", plan), 409, "placeholder")
    expect contents_of(2027) == before
  })
}

test "any other refusal of a formation comes before that of a placeholder's duty" {
  with_server(() => {
    set_up_rovers()
    var plan = read_home()
    plan.duties.captain = 2
    for number in 1..50 { _ = save_formation(2027, 1, "{number}", open_plan()) }
    before = contents_of(2027)
    expect is_refused(save_formation(2027, 1, "Cup", plan), 409, "too_many_formations")
    expect contents_of(2027) == before
    plan.duties.corners = 99
    for name in ["Home", "Cup"] {
      expect is_refused(save_formation(2027, 1, name, plan), 422, "not_in_lineup")
      expect contents_of(2027) == before
    }
  })
}

test "a plan with many faults is refused for each in turn, as the earlier ones are mended" {
  with_server(() => {
    set_up_rovers()
    good = read_home()

    // The slots go by their order, whatever their faults are. Gus is both out of position and
    // named twice.
    var plan = copy good
    plan.slots[10].position = :goalkeeper
    (plan.slots[3].player_id, plan.slots[4].player_id, plan.slots[5].player_id) = (3, 1, 99)
    plan.duties.corners = 99
    for (code, at) in [
      ("one_goalkeeper", 10),
      ("picked_twice", 3),
      ("out_of_position", 4),
      ("not_in_squad", 5),
    ] {
      expect is_refused(save_formation(2027, 1, "Home", plan), 422, code)
      plan.slots[at] = good.slots[at]
    }

    expect is_refused(save_formation(2027, 1, "Home", plan), 422, "not_in_lineup")
  })
}
