// Several routes refuse the same player. These compare what each of them says.
import json
import keys
import server/scenarios { Reply }
import ./formation { Plan }
import ./helpers {
  BareLeague, add_player, is_refused, lead, save_formation, set_up_bare_league, transfer_to,
  with_server,
}
import ./samples { open_plan }

with scenarios, Keys, keys.KeyChecks = helpers.fake_keys()

// Saves "Home" for United, and returns it. Their striker has every duty, and the placeholders are
// 2, in goal, to 11.
fn save_home(league: BareLeague) -> Plan {
  json.decode<Plan>(save_formation(2027, league.united, "Home", open_plan()).body)
}

fn set_captain(team_id: Int, id: Int) -> Reply {
  lead().patch("/editions/2027/teams/{team_id}/duties", json.object().int("captain", id).finish())
}

fn with_captain(take plan: Plan, id: Int) -> Plan {
  plan.duties.captain = id
  plan
}

test "each route refuses a placeholder in the same words" {
  with_server(() => {
    league = set_up_bare_league()
    home = save_home(league)
    for reply in [
      transfer_to(2027, 2, 99),
      lead().delete("/editions/2027/players/2/retirement"),
      set_captain(league.united, 2),
      save_formation(2027, league.united, "Home", with_captain(home, 2)),
    ] {
      expect is_refused(reply, 409, "placeholder")
      expect reply.text_at("error") == "Player 2 is a placeholder."
    }
  })
}

test "another club's player isn't in the squad, unless a formation only names him for a duty" {
  with_server(() => {
    league = set_up_bare_league()
    var home = save_home(league)
    keeper = add_player(2027, 60, [:goalkeeper])
    expect keeper == 12 and transfer_to(2027, keeper, league.rovers).status() == 200
    as_captain = save_formation(2027, league.united, "Home", with_captain(home, keeper))
    expect is_refused(as_captain, 422, "not_in_lineup")

    home.slots[0].player_id = keeper
    for reply in [
      set_captain(league.united, keeper),
      save_formation(2027, league.united, "Home", home),
    ] {
      expect is_refused(reply, 422, "not_in_squad")
      expect reply.text_at("error") == "Player 12 isn't in the squad."
    }
  })
}

test "a reserve can't be captain, and each route says why in its own words" {
  with_server(() => {
    league = set_up_bare_league()
    _ = save_home(league)
    for rating in [60, 50] {
      _ = transfer_to(2027, add_player(2027, rating, [:striker]), league.united)
    }

    home = json.decode<Plan>(helpers.sheet(2027, league.united).json_at("formations.Home"))
    replies = [
      set_captain(league.united, 13),
      save_formation(2027, league.united, "Home", with_captain(home, 13)),
    ]

    expect replies.all(reply => is_refused(reply, 422, "not_in_lineup"))
    expect replies.map(reply => reply.text_at("error"))
      == ["Player 13 doesn't start in every formation.", "Player 13 has a duty, but no slot."]
  })
}

test "duties that name nobody are refused for a team, and chosen for a formation" {
  with_server(() => {
    league = set_up_bare_league()
    _ = save_home(league)
    path = "/editions/2027/teams/{league.united}"
    for duties in [`{}`, `{"captain":null}`] {
      expect lead().patch("{path}/duties", duties).status() == 400
      plan = json.object().put("slots", open_plan().slots).raw("duties", duties).finish()
      saved = lead().put("{path}/formations/Home", plan)
      expect saved.status() == 200 and saved.int_at("duties.captain") == league.striker
    }
  })
}
