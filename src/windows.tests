import keys
import sim
import tasks
import server/scenarios { Reply, TestClient }
import server/test_db
import ./helpers {
  add_editor, contents_of, discard_edition, is_refused, keyed, lead, lineup_of, sheet,
  start_edition, with_server,
}
import ./named_league {
  five_moves, gus, has_no_changes, ivo, jon, kit, leo, maxi, ned, norland, profile, rovers,
  set_up_for_windows, the_swap, united,
}
import ./reports { teams_in }
import ./window_requests { Listed, ask, preview_window, save_window, window_of, windows_of }

with scenarios, Keys, keys.KeyChecks = helpers.fake_keys()

// Who a reply says has joined and left a team, and who has each slot and duty that changed.
data Gist {
  id: Int,
  joined: List<Int>,
  left: List<Int>,
  slots: List<(Int, Int)>,
  duties: List<Int>,
}

fn gist_of(reply: Reply) -> List<Gist> {
  teams_in(reply).map(change => Gist {
    id: change.id,
    joined: change.joined.map(who => who.id),
    left: change.left.map(who => who.id),
    slots: change.formations.flat_map(
      saved => saved.slots.map(it => (it.slot, it.after?.player.id else panic("it's filled")))
    ),
    duties: change.formations.flat_map(saved => saved.duties.filter_map(it => it.after?.id)),
  })
}

// The league's last placeholder has the id 33.
fn expect_five_moves(reply: Reply) {
  stand_in = lineup_of(2027, united, "Home")[0]
  expect gist_of(reply) == [
    Gist {
      id: rovers,
      joined: [34],
      left: [gus, ivo],
      slots: [(0, 34), (9, kit)],
      duties: [jon, jon, jon, jon],
    },
    Gist {
      id: united,
      joined: [ned, 35],
      left: [maxi, stand_in],
      slots: [(0, ned), (10, 35)],
      duties: [],
    },
    Gist {
      id: norland,
      joined: [jon],
      left: [ivo],
      slots: [(9, jon)],
      duties: [leo, leo, leo, leo],
    },
  ]

  expect teams_in(reply).flat_map(change => change.joined.map(who => who.is_placeholder))
    == [true, false, true, false]
}

fn expect_swapped(reply: Reply) {
  expect gist_of(reply) == [
    Gist {
      id: rovers,
      joined: [leo],
      left: [ivo],
      slots: [(9, leo)],
      duties: [leo, leo, leo, leo],
    },
    Gist {
      id: united,
      joined: [ivo],
      left: [leo],
      slots: [(9, ivo)],
      duties: [ivo, ivo, ivo, ivo],
    },
  ]
}

test "two strikers swap clubs, and take each other's slots and duties, in either order" {
  with_server(() => {
    set_up_for_windows()
    reply = save_window(the_swap(), add_editor("ann"))
    expect reply.status() == 201
    expect_swapped(reply)
    expect lineup_of(2028, rovers, "Home") == lineup_of(2027, rovers, "Home")[..9] + [leo, jon]
    expect lineup_of(2028, united, "Home") == lineup_of(2027, united, "Home")[..9] + [ivo, maxi]
    expect profile(kit).int_at("club_id") == rovers
    expect sheet(2028, norland).body == sheet(2027, norland).body
    swapped = contents_of(2028)

    discard_edition(2028)
    expect start_edition(2028).status() == 201
    expect windows_of(2028) == []
    expect save_window(the_swap().reversed()).json_at("teams") == reply.json_at("teams")
    expect contents_of(2028) == swapped
  })
}

test "a preview changes no row and shows what's then saved, once, under the same key" {
  with_server(() => {
    set_up_for_windows()
    rows = test_db.read_rows()
    reply = preview_window(five_moves(), keyed("w1"))
    expect reply.status() == 200
    expect_five_moves(reply)
    expect has_no_changes() and windows_of(2028) == [] and test_db.read_rows() == rows

    saved = save_window(five_moves(), keyed("w1"))
    expect saved.status() == 201 and saved.json_at("teams") == reply.json_at("teams")
    expect lead().get("/editions/2028/changes/teams").json_at("items") == reply.json_at("teams")
    expect [gus, ivo].all(id => profile(id).json_at("is_retired") == "true")

    retry = save_window(five_moves(), keyed("w1"))
    expect retry.status() == 201 and retry.body == saved.body
    expect windows_of(2028) == [Listed { id: saved.int_at("id"), name: "Summer", move_count: 5 }]
    expect saved.int_at("id") == 1 and helpers.add_player(2028, 50, [:striker]) == 36
    expect preview_window(five_moves(), keyed("w1")).body == `{"teams":[]}`
  })
}

test "every bad move is listed, with its first fault" {
  with_server(() => {
    set_up_for_windows()
    expect lead().put("/editions/2028/players/{ned}/retirement", "").status() == 200
    asks = [
      ask("transfer", kit, united),
      ask("transfer", 999, united),
      ask("retire", lineup_of(2028, rovers, "Home")[1]),
      ask("transfer", jon, norland),
      ask("retire", maxi),
      ask("call_up", maxi, norland),
      ask("transfer", ned, rovers),
    ]

    for reply in [save_window(asks), preview_window(asks)] {
      expect is_refused(reply, 422, "bad_moves")
      expect reply.json_at("problems")
        == `[{"move":1,"code":"no_such_player"},{"move":2,"code":"placeholder"},`
          + `{"move":3,"code":"no_such_team"},{"move":4,"code":"moved_twice"},`
          + `{"move":5,"code":"moved_twice"},{"move":6,"code":"retired"}]`
    }

    expect profile(kit).int_at("club_id") == rovers and windows_of(2028) == []
  })
}

test "a window of any other form gets 400" {
  with_server(() => {
    set_up_for_windows()
    for body in [
      window_of([]),
      window_of(List.filled(10_001, ask("transfer", kit, united))),
      window_of([ask("transfer", kit)]),
      window_of([ask("retire", kit, rovers)]),
      window_of([ask("loan", kit, united)]),
      window_of(the_swap(), name: " "),
      window_of(the_swap(), name: "é".repeat(101)),
      window_of(the_swap(), name: "Sum\0mer"),
      `{"moves":[{"player_id":4,"action":"retire"}]}`,
      `{"name":"Summer","moves":[{"player_id":4,"action":"retire","fee":1}]}`,
    ] {
      for path in ["windows", "windows/preview"] {
        expect lead().post("/editions/2028/{path}", body).status() == 400
      }
    }

    most = List.filled(10_000, ask("transfer", kit, united))
    expect preview_window(most).int_at("problems.size") == 10_000
  })
}

test "full squads can swap players, but not gain one" {
  set_time_limit(5m)
  with_server(() => {
    set_up_for_windows()
    keepers = List.filled_by(196 + 198, _ => helpers.add_player(2028, 1, [:goalkeeper]))
    filling = List.filled_by(keepers.size, at => {
      ask("transfer", keepers[at], if at < 196 { rovers } else { united })
    })

    expect save_window(filling).status() == 201 and save_window(the_swap()).status() == 201
    one_more = [ask("transfer", ned, rovers)]
    for reply in [save_window(one_more), preview_window(one_more)] {
      expect is_refused(reply, 409, "squad_full")
    }

    expect is_refused(helpers.transfer_to(2028, ned, rovers), 409, "squad_full")
    expect save_window(one_more + [ask("retire", 999)]).text_at("code") == "bad_moves"
    expect profile(ned).json_at("club_id") == "null" and windows_of(2028).size == 2

    expect lead().delete("/editions/2028/players/{kit}/club").status() == 200
    expect helpers.transfer_to(2028, ned, rovers).status() == 200
  })
}

test "windows that are sent at once take turns, and twins are saved once" {
  with_server(() => {
    set_up_for_windows()
    clients = [keyed("w1"), keyed("w1"), add_editor("ann")]
    back = [ask("transfer", ivo, rovers), ask("transfer", leo, united)]
    replies =
      tasks.map_index(3, i => save_window(if i < 2 { the_swap() } else { back }, clients[i]))
    expect replies.all(reply => reply.status() == 201) and replies[0].body == replies[1].body
    expect_swapped(replies[0])

    expect windows_of(2028).size == 2
    expect has_no_changes() == (replies[2].int_at("id") > replies[0].int_at("id"))
  })
}

test "whatever fails, a window is saved whole or not at all, and its retry saves it once" {
  set_time_limit(5m)
  with_server(() => {
    set_up_for_windows()
    faults: List<sim.FaultKind> = each([:crash], copy sim.FaultKind.all)
    reply = simulate(only: faults, () => save_window(five_moves(), keyed("w1")))
    (after, listed) = (contents_of(2028), windows_of(2028))

    expect_five_moves(save_window(five_moves(), keyed("w1")))
    expect windows_of(2028).size == 1 and profile(gus).json_at("is_retired") == "true"
    expect after == contents_of(if listed.is_empty() { 2027 } else { 2028 })
    if reply.end is :status(201) { expect listed.size == 1 }
  })
}
