import json
import keys
import server/scenarios { Reply }
import ./formation { Formation }
import ./helpers {
  League, add_player, add_team, call_up_to, lead, release_edition, save_formation, set_up_league,
  sheet, start_edition, transfer_to, with_server,
}

with scenarios, Keys, keys.KeyChecks = helpers.fake_keys()

fn start_next_season() -> League {
  league = set_up_league()
  expect release_edition(2027).status() == 200 and start_edition(2028).status() == 201
  league
}

fn report(subject: Str) -> Reply { lead().get("/editions/2028/changes/{subject}") }

test "the first edition is all new, and a fresh copy has no changes" {
  with_server(() => {
    _ = start_next_season()
    expect lead().get("/editions/2027/changes/players").int_at("items.size") == 3
    expect lead().get("/editions/2027/changes/teams").text_at("items.2.status") == "added"
    expect report("players").int_at("items.size") == 0 and report("teams").int_at("items.size") == 0
  })
}

test "each kind of change to a player is reported, unless it was undone" {
  with_server(() => {
    league = start_next_season()
    _ = transfer_to(2028, league.star, league.city)
    _ = lead().put("/editions/2028/players/{league.partner}/retirement", "")
    _ = call_up_to(2028, league.reserve, league.nation)
    details = `{"name":"Ivo","positions":["left_wing"],"rating":71}`
    _ = lead().patch("/editions/2028/players/{league.reserve}", details)
    newcomer = add_player(2028, 50, [:goalkeeper])

    reply = report("players")
    expect reply.int_at("items.size") == 4
    expect reply.json_at("items.0.what") == `["club"]`
    expect reply.int_at("items.0.before.club_id") == league.rovers
    expect reply.int_at("items.0.after.club_id") == league.city
    expect reply.json_at("items.1.what") == `["retirement","club"]`
    expect reply.json_at("items.2.what") == `["name","positions","rating","national_side"]`
    expect reply.json_at("items.3.what") == `["added"]`
      and reply.int_at("items.3.after.id") == newcomer

    _ = transfer_to(2028, league.star, league.rovers)
    first = report("players?limit=2")
    expect first.int_at("items.0.after.id") == league.partner
    expect report("players?after={first.text_at("next")}").int_at("items.0.after.id") == newcomer
  })
}

type Edit =
  | rename
  | sign_reserve
  | drop_reserve
  | swap_strikers
  | new_position
  | new_captain
  | new_penalty_taker
  | new_free_kick_taker
  | new_corner_taker
  | add_formation
  | drop_formation
  | disband

test "each kind of change to a team is enough to report it, and only it" {
  with_server(() => {
    league = start_next_season()
    path = "/editions/2028/teams/{league.rovers}"
    var plan =
      json.decode<Formation>(sheet(2028, league.rovers).json_at("formations.Home")).as_plan()
    (field, value): (Str, Text) = match each(Edit.all) {
      :rename => {
        _ = lead().patch(path, `{"name":"United"}`)
        ("previous_name", "Rovers")
      }
      :sign_reserve => {
        _ = transfer_to(2028, add_player(2028, 50, [:striker]), league.rovers)
        ("joined.0.name", "Rated 50")
      }
      :drop_reserve => {
        _ = lead().delete("/editions/2028/players/{league.reserve}/club")
        ("left.0.name", "Rated 70")
      }
      :swap_strikers => {
        plan.slots.swap(9, 10)
        _ = save_formation(2028, league.rovers, "Home", plan)
        ("formations.0.slots.0.after.player.name", "Rated 80")
      }
      :new_position => {
        positions = `{"positions":["left_wing","striker"]}`
        expect lead().patch("/editions/2028/players/{league.partner}", positions).body
          == `{"teams":[]}`
        plan.slots[10].position = :left_wing
        _ = save_formation(2028, league.rovers, "Home", plan)
        ("formations.0.slots.0.after.position", "left_wing")
      }
      :new_captain => {
        plan.duties.captain = league.partner
        _ = save_formation(2028, league.rovers, "Home", plan)
        ("formations.0.duties.0.duty", "captain")
      }
      :new_penalty_taker => {
        plan.duties.penalties = league.partner
        _ = save_formation(2028, league.rovers, "Home", plan)
        ("formations.0.duties.0.duty", "penalties")
      }
      :new_free_kick_taker => {
        plan.duties.free_kicks = league.partner
        _ = save_formation(2028, league.rovers, "Home", plan)
        ("formations.0.duties.0.duty", "free_kicks")
      }
      :new_corner_taker => {
        plan.duties.corners = league.partner
        _ = save_formation(2028, league.rovers, "Home", plan)
        ("formations.0.duties.0.duty", "corners")
      }
      :add_formation => {
        _ = save_formation(2028, league.rovers, "Cup", plan)
        ("formations.0.status", "added")
      }
      :drop_formation => {
        _ = lead().delete("{path}/formations/Away")
        ("formations.0.status", "removed")
      }
      :disband => {
        _ = lead().delete(path)
        ("status", "removed")
      }
    }

    reply = report("teams")
    expect reply.int_at("items.size") == 1 and reply.int_at("items.0.id") == league.rovers
    expect reply.text_at("items.0.{field}") == value
  })
}
