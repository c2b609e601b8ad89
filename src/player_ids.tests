// A player's id never comes to mean somebody else.
import keys
import server/scenarios
import ./helpers {
  add_player, add_team, lead, lineup_of, release_edition, save_formation, start_edition,
  transfer_to, with_server,
}
import ./samples { open_plan }
import ./window_league { ask, window_of }

with scenarios, Keys, keys.KeyChecks = helpers.fake_keys()

fn discard(year: Int) { expect lead().delete("/editions/{year}").status() == 204 }

fn restart_server() {
  scenarios.kill()
  scenarios.start([])
}

test "a late request about a discarded draft's player finds nobody" {
  with_server(() => {
    expect start_edition(2027).status() == 201 and add_player(2027, 84, [:striker]) == 1
    discard(2027)
    restart_server()
    _ = start_edition(2027)
    teo = add_player(2027, 60, [:striker])

    expect lead().put("/editions/2027/players/1/retirement", "").status() == 404
    expect teo > 1 and lead().get("/editions/2027/players/1").status() == 404
    refusal = lead().post("/editions/2027/windows", window_of([ask("retire", 1)]))
    expect refusal.status() == 422 and refusal.text_at("code") == "bad_moves"
    expect refusal.text_at("problems.0.code") == "no_such_player"
    expect lead().get("/editions/2027/players/{teo}").json_at("is_retired") == "false"
  })
}

test "a copy keeps its players' ids, and numbers a new placeholder after a discarded draft's" {
  with_server(() => {
    _ = start_edition(2027)
    (rovers, gus) = (add_team(2027, "Rovers", :club), add_player(2027, 70, [:goalkeeper]))
    _ = (transfer_to(2027, gus, rovers), save_formation(2027, rovers, "Home", open_plan()))
    expect lineup_of(2027, rovers, "Home") == List.filled_by(11, at => at + 1)
    _ = (release_edition(2027), start_edition(2028))
    expect lead().put("/editions/2028/players/1/retirement", "").int_at("teams.0.joined.0.id") == 12
    expect add_player(2028, 84, [:striker]) == 13
    discard(2028)

    expect start_edition(2029).status() == 201 and lineup_of(2029, rovers, "Home")[0] == gus
    stand_ins = ["windows/preview", "windows/preview", "windows"].map(path => {
      reply = lead().post("/editions/2029/{path}", window_of([ask("retire", gus)]))
      reply.int_at("teams.0.joined.0.id")
    })

    expect stand_ins == [14, 14, 14]
    for id in [12, 13] {
      expect lead().get("/editions/2029/players/{id}").status() == 404
    }
  })
}
