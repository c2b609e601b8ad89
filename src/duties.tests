import keys
import sim
import tasks
import server/scenarios { Reply, TestClient }
import ./formation { Plan }
import ./helpers {
  add_editor, contents_of, is_refused, keyed, lead, lineup_of, release_edition, save_formation,
  start_edition, transfer_to, with_server,
}
import ./named_league {
  dan, gus, has_no_changes, ivo, leo, norland, rovers, set_up_for_duties, united, wes,
}
import ./player { Position }
import ./reports { TeamChange, all_pages, teams_in }
import ./samples { four_three_three }
import ./sheets { sheets_of }
import ./window_requests { ask, save_window, undo_window }

with scenarios, Keys, keys.KeyChecks = helpers.fake_keys()

fn body_of(duties: [(Str, Int)]) -> Text {
  json.encode(Map.of(duties, ((duty, id)) => (Text(duty), id)))
}

fn give(duties: [(Str, Int)], team_id: Int = rovers, client: TestClient = lead()) -> Reply {
  client.patch("/editions/2028/teams/{team_id}/duties", body_of(duties))
}

// In each formation, these have the captaincy, the penalties, the free kicks and the corners.
fn expect_holders(holders: [Int], team_id: Int = rovers, year: Int = 2028) {
  formations = sheets_of(year)[team_id].formations
  expect not formations.is_empty()
  for _, saved in formations { expect saved.duties.values() == holders }
}

test "named duties pass on in every formation, and the reply shows just that" {
  with_server(() => {
    set_up_for_duties()
    reply = give([("penalties", ivo), ("corners", wes)])
    expect reply.status() == 200
    [change] = teams_in(reply) else panic("one team changes")
    expect change.id == rovers and change.joined == [] and change.left == []
    expect change.formations.map(it => it.name) == ["4-3-3", "4-4-2"]
    for formation in change.formations {
      expect formation.slots == []
      expect formation.duties.map(it => (it.duty, it.before?.id else 0, it.after?.id else 0))
        == [("penalties", dan, ivo), ("corners", dan, wes)]
    }

    expect_holders([dan, ivo, dan, wes])
    expect sheets_of(2028)[norland] == sheets_of(2027)[norland]
    expect all_pages<TeamChange>("/editions/2028/changes/teams") == [change]
    expect lead().get("/editions/2028/changes/players").int_at("items.size") == 0

    again = give([("penalties", ivo), ("corners", wes)])
    expect again.status() == 200 and again.body == `{"teams":[]}`
  })
}

test "only formations that change are listed, a goalkeeper may kick, and sides are separate" {
  with_server(() => {
    set_up_for_duties()
    var plan = json.decode<Plan>(helpers.sheet(2028, rovers).json_at("formations.4-3-3"))
    plan.duties.captain = ivo
    expect save_formation(2028, rovers, "4-3-3", plan).status() == 200
    expect teams_in(give([("captain", ivo)])).flat_map(it => it.formations).map(it => it.name)
      == ["4-4-2"]

    expect give([("captain", gus), ("penalties", gus)]).status() == 200
    expect_holders([gus, gus, dan, dan])

    reply = give([("captain", ivo)], norland)
    expect reply.status() == 200 and teams_in(reply).map(it => it.id) == [norland]
    expect_holders([ivo, dan, dan, dan], norland)
    expect_holders([gus, gus, dan, dan])
  })
}

test "a body of another form, an unknown team, no formation and a released edition are refused" {
  with_server(() => {
    set_up_for_duties()
    for body in [
      `{}`,
      `null`,
      `{"captain":null}`,
      `{"captain":2,"corners":null}`,
      `{"throw_ins":2}`,
      `{"captain":2,"throw_ins":2}`,
      `{"captain":"2"}`,
    ] {
      expect lead().patch("/editions/2028/teams/{rovers}/duties", body).status() == 400
    }

    expect give([("captain", ivo)], 999).status() == 404
    for id in [leo, 999] {
      expect is_refused(give([("captain", id)], united), 409, "no_formation")
    }

    late = lead().patch("/editions/2027/teams/{rovers}/duties", body_of([("captain", ivo)]))
    expect is_refused(late, 409, "released")
    expect contents_of(2028) == contents_of(2027)
    expect_holders([dan, dan, dan, dan], year: 2027)
  })
}

test "a stranger or a placeholder is refused, and the first in the order of the duties decides" {
  with_server(() => {
    set_up_for_duties()
    (ours, theirs) = (lineup_of(2028, rovers, "4-4-2")[1], lineup_of(2028, norland, "4-4-2")[1])
    expect is_refused(give([("captain", ivo), ("corners", leo)]), 422, "not_in_squad")
    expect is_refused(give([("captain", 999)]), 422, "not_in_squad")
    expect is_refused(give([("captain", theirs)]), 422, "not_in_squad")
    expect is_refused(give([("captain", ours)]), 409, "placeholder")
    expect is_refused(give([("corners", ours), ("captain", leo)]), 422, "not_in_squad")
    expect is_refused(give([("corners", leo), ("captain", ours)]), 409, "placeholder")
    expect_holders([dan, dan, dan, dan])
    expect contents_of(2028) == contents_of(2027)
  })
}

test "a player who's on the bench in any formation is refused, after the other refusals" {
  with_server(() => {
    set_up_for_duties()

    // Leo partners Ivo in the 4-4-2, but the 4-3-3 has one striker. The second keeper never plays.
    keeper = helpers.add_player(2028, 50, [:goalkeeper])
    for id in [leo, keeper] { expect transfer_to(2028, id, rovers).status() == 200 }
    expect lineup_of(2028, rovers, "4-4-2").has(leo)
    stand_in = lineup_of(2028, rovers, "4-4-2")[1]
    before = contents_of(2028)

    for id in [leo, keeper] {
      expect is_refused(give([("captain", ivo), ("penalties", id)]), 422, "not_in_lineup")
      expect is_refused(give([("captain", id), ("corners", 999)]), 422, "not_in_squad")
      expect is_refused(give([("captain", id), ("corners", stand_in)]), 409, "placeholder")
    }

    expect contents_of(2028) == before
    expect lead().delete("/editions/2028/teams/{rovers}/formations/4-3-3").status() == 204
    expect give([("penalties", leo)]).status() == 200
    expect_holders([dan, leo, dan, dan])
  })
}

test "a duty that was set outlasts a new rating, and is passed on as any other" {
  with_server(() => {
    set_up_for_duties()
    expect give([("penalties", ivo)]).status() == 200
    expect lead().patch("/editions/2028/players/{wes}", `{"rating":99}`).status() == 200
    expect_holders([dan, ivo, dan, dan])
    expect lead().put("/editions/2028/players/{ivo}/retirement", "").status() == 200
    expect_holders([dan, wes, dan, dan])
  })
}

test "a duty that was set stops a window's undo, until it's given back" {
  with_server(() => {
    set_up_for_duties()
    id = save_window([ask("leave_club", wes)]).int_at("id")
    expect give([("penalties", ivo)]).status() == 200
    expect is_refused(undo_window(id), 409, "changed_since")
    expect give([("penalties", dan)]).status() == 200
    expect undo_window(id).status() == 200 and has_no_changes()
  })
}

test "a retry sets nothing again, and the next edition inherits the duties" {
  with_server(() => {
    set_up_for_duties()
    ann = add_editor("ann")
    first = give([("captain", ivo)], client: keyed("d1", ann))
    expect first.status() == 200 and give([("captain", wes)], client: ann).status() == 200
    retry = give([("captain", ivo)], client: keyed("d1", ann))
    expect retry.status() == 200 and retry.body == first.body
    expect_holders([wes, dan, dan, dan])

    expect release_edition(2028).status() == 200 and start_edition(2029).status() == 201
    expect_holders([wes, dan, dan, dan], year: 2029)
    expect_holders([dan, dan, dan, dan], year: 2027)
  })
}

test "when duties are set during a retirement, none is lost or left with the retired player" {
  with_server(() => {
    set_up_for_duties()
    ann = add_editor("ann")
    head_start = each(0ms, 1ms, 3ms, 10ms)
    replies = tasks.map_index(4, i => match i {
      0 => give([("captain", gus)], client: ann)
      1 => give([("corners", wes)])
      2 => give([("penalties", ivo), ("free_kicks", wes)])
      else => {
        scenarios.wait(head_start)
        lead().put("/editions/2028/players/{ivo}/retirement", "")
      }
    })

    for i in [0, 1, 3] { expect replies[i].status() == 200 }
    was_in_time = replies[2].status() == 200
    expect was_in_time or is_refused(replies[2], 422, "not_in_squad")
    expect_holders([gus, dan, if was_in_time { wes } else { dan }, wes])
  })
}

test "whatever fails, duties are set in every formation or in none" {
  set_time_limit(5m)
  with_server(() => {
    set_up_for_duties()
    faults: List<sim.FaultKind> = each([:crash], copy sim.FaultKind.all)
    reply = simulate(only: faults, () => give([("penalties", ivo), ("corners", wes)]))
    if reply.end is :status(200) or contents_of(2028) != contents_of(2027) {
      expect_holders([dan, ivo, dan, wes])
    }
  })
}

// ## The repair that follows

type FewIds = Int where 1 <= it <= 14
type Move = leave(FewIds) | join(FewIds, player.Rating, Position, Position)

test "whoever has come and gone, a repair leaves duties that were set, and all else, alone" (
  moves: List<Move>,
  picks: [u8?; 4],
) {
  var next_id = 100
  var club = samples.team_with([], edit next_id)
  club.formations["Cup"] = formation.build(edit club.squad, edit next_id, four_three_three())
  for move in moves {
    match move {
      :leave(id) => _ = club.squad.swap_remove(id)
      :join(id, rating, first, second) => club.squad[id] = samples.real(rating, [first, second])
    }

    club.repair(edit next_id)
  }

  regulars = club.squad.keys()
    .filter(id => id < 100 and club.formations.all((_, saved) => saved.has_starter(id)))
  if regulars.is_empty() { return }
  ids: List<Int?> = picks.map(pick => pick.map(at => regulars[Int(at) % regulars.size]))
  if ids.all(id => id is none) { return }
  named = Named { captain: ids[0], penalties: ids[1], free_kicks: ids[2], corners: ids[3] }
  expect refusal(club, named) is none

  assign(edit club, named)
  var repaired = copy club
  repaired.repair(edit next_id)
  expect repaired == club
}
