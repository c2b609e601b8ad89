import keys
import sim
import tasks
import server/scenarios
import ./helpers {
  add_player, contents_of, is_refused, keyed, lead, lineup_of, release_edition, sheet,
  start_edition, with_server,
}
import ./named_league {
  five_moves, has_no_changes, ivo, jon, kit, leo, maxi, ned, norland, profile, rovers,
  set_up_for_windows, the_swap, united,
}
import ./reports { teams_in }
import ./sheets
import ./samples
import ./window_requests { ask, preview_window, save_window, undo_window, windows_of }

with scenarios, Keys, keys.KeyChecks = helpers.fake_keys()

fn amend(id: Int, body: Str) {
  expect lead().patch("/editions/2028/players/{id}", body).status() == 200
}

test "an undo brings back every team and player, with the same placeholders" {
  with_server(() => {
    set_up_for_windows()
    saved = save_window(five_moves())
    id = saved.int_at("id")
    reply = undo_window(id)
    expect reply.status() == 200
    expect teams_in(reply).map(it => (it.id, it.joined, it.left))
      == teams_in(saved).map(it => (it.id, it.left, it.joined))
    expect teams_in(reply).map(it => it.id) == [rovers, united, norland]
    expect contents_of(2028) == contents_of(2027) and has_no_changes() and windows_of(2028) == []
    expect undo_window(id).status() == 404 and undo_window(99).status() == 404

    idle = save_window([ask("transfer", kit, rovers)])
    expect idle.status() == 201 and idle.int_at("id") != id and idle.json_at("teams") == "[]"
    amend(kit, `{"positions":["left_back"]}`)
    expect undo_window(idle.int_at("id")).body == `{"teams":[]}`
  })
}

test "a member's new position stops an undo, but names, ratings and new players don't" {
  with_server(() => {
    set_up_for_windows()
    id = save_window(the_swap()).int_at("id")
    amend(jon, `{"positions":["striker","attacking_midfield"]}`)
    expect is_refused(undo_window(id), 409, "changed_since")
      and profile(leo).int_at("club_id") == rovers

    amend(jon, `{"positions":["striker"]}`)
    expect lead().patch("/editions/2028/teams/{rovers}", `{"name":"Harbour Rovers"}`).status()
      == 204
    amend(ivo, `{"rating":50,"name":"Ivo Brandt"}`)
    newcomer = add_player(2028, 99, [:striker])
    reply = undo_window(id)
    expect reply.status() == 200 and reply.text_at("teams.0.name") == "Harbour Rovers"
    expect reply.text_at("teams.0.joined.0.name") == "Ivo Brandt"

    now = sheet(2028, rovers)
    expect now.text_at("name") == "Harbour Rovers" and lineup_of(2028, rovers, "Home")[9] == ivo
    expect sheets.duty_names.all(duty => now.int_at("formations.Home.duties.{duty}") == ivo)
    expect profile(ivo).int_at("rating") == 50 and profile(newcomer).status() == 200
  })
}

test "windows are undone from the latest back, and not after a team is disbanded" {
  with_server(() => {
    set_up_for_windows()
    first = save_window(the_swap()).int_at("id")
    second = save_window([ask("leave_club", leo), ask("leave_national_side", leo)]).int_at("id")
    expect lineup_of(2028, rovers, "Home")[9] == kit
    expect lineup_of(2028, norland, "Home")[10] == 34
      and profile(34).json_at("is_placeholder") == "true"

    expect is_refused(undo_window(first), 409, "changed_since")
    expect undo_window(second).status() == 200 and undo_window(first).status() == 200
    expect has_no_changes()

    again = save_window(the_swap()).int_at("id")
    expect lead().delete("/editions/2028/teams/{united}").status() == 204
    expect is_refused(undo_window(again), 409, "changed_since")
  })
}

// The window takes Max and Ned out of all teams, so only their own records can show some of these.
test "each kind of later work stops an undo, which then changes nothing" {
  with_server(() => {
    set_up_for_windows()
    id = save_window([ask("leave_club", maxi), ask("retire", ned)]).int_at("id")
    (method, path, body) = each(
      ("PUT", "players/{maxi}/club", `{"team_id":1}`),
      ("PUT", "players/{maxi}/national-side", `{"team_id":3}`),
      ("PUT", "players/{maxi}/retirement", ""),
      ("DELETE", "players/{ned}/retirement", ""),
      ("PATCH", "players/{ned}", `{"positions":["striker"]}`),
      ("PUT", "players/{kit}/club", `{"team_id":2}`),
      ("PUT", "teams/{united}/formations/Away", json.encode(samples.open_plan())),
      ("DELETE", "teams/{united}/formations/Home", ""),
      ("DELETE", "teams/{united}", ""),
    )

    expect lead().call(method, "/editions/2028/{path}", body).status() < 300
    before = contents_of(2028)
    expect is_refused(undo_window(id), 409, "changed_since")
    expect contents_of(2028) == before and windows_of(2028).size == 1
  })
}

test "a released edition keeps its list of windows, which the next doesn't inherit" {
  with_server(() => {
    set_up_for_windows()
    id = save_window(the_swap()).int_at("id")
    expect release_edition(2028).status() == 200
    for reply in [save_window(five_moves()), preview_window(five_moves()), undo_window(id)] {
      expect is_refused(reply, 409, "released")
    }

    expect windows_of(2028).map(listed => listed.id) == [id]
    expect start_edition(2029).status() == 201 and windows_of(2029) == []
    expect lead().delete("/editions/2029/windows/{id}").status() == 404
    expect lead().get("/editions/2029/players/{leo}").int_at("club_id") == rovers
  })
}

test "a retry of a window that has been undone saves nothing" {
  with_server(() => {
    set_up_for_windows()
    client = keyed("w1")
    saved = save_window(the_swap(), client)
    expect undo_window(saved.int_at("id")).status() == 200
    expect save_window(the_swap(), client).body == saved.body
    expect has_no_changes() and windows_of(2028) == []
  })
}

test "of two undos and a transfer at once, the transfer is never lost" {
  with_server(() => {
    set_up_for_windows()
    id = save_window(the_swap()).int_at("id")
    clients = [lead(), helpers.add_editor("ann")]
    head_start = each(0ms, 1ms, 3ms, 10ms, 100ms)
    (undone, _) = tasks.all(
      () => tasks.map_index(2, i => clients[i].delete("/editions/2028/windows/{id}").status()),
      () => {
        scenarios.wait(head_start)
        expect lead().delete("/editions/2028/players/{ivo}/club").status() == 200
      },
    )

    expect profile(ivo).json_at("club_id") == "null"
    outcome = (undone.sorted(), profile(leo).int_at("club_id"))
    expect outcome == ([200, 404], united) or outcome == ([409, 409], rovers)
  })
}

test "whatever fails, a window is undone whole or not at all" {
  set_time_limit(5m)
  with_server(() => {
    set_up_for_windows()
    id = save_window(five_moves()).int_at("id")
    before = contents_of(2028)
    faults: List<sim.FaultKind> = each([:crash], copy sim.FaultKind.all)
    reply = simulate(only: faults, () => undo_window(id))

    if not windows_of(2028).is_empty() {
      expect contents_of(2028) == before and reply.end is not :status(200)
      expect undo_window(id).status() == 200
    }

    expect contents_of(2028) == contents_of(2027)
  })
}

test "after a release, a retry of a saved window or undo is told that it's done" {
  with_server(() => {
    set_up_for_windows()
    saving = keyed("w1")
    undoing = keyed("u1")
    path = "/editions/2028/windows/{save_window(the_swap(), saving).int_at("id")}"
    expect undoing.delete(path).status() == 200 and release_edition(2028).status() == 200
    expect undoing.delete(path).text_at("code") == "already_done"
    expect preview_window(the_swap(), saving).text_at("code") == "released"
    expect save_window(the_swap(), saving).text_at("code") == "already_done"
  })
}

test "an edition that doesn't exist has no windows to save, preview, list or undo" {
  with_server(() => {
    for reply in [
      save_window(the_swap()),
      preview_window(the_swap()),
      undo_window(1),
      lead().get("/editions/2028/windows"),
    ] {
      expect reply.status() == 404
    }
  })
}
