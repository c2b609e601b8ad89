import sim
import server/scenarios { Reply, anonymous }
import ./helpers {
  add_editor, contents_of, discard_edition, lead, release_edition, set_up_league, start_edition,
  transfer_to, with_server,
}

with scenarios, Keys, KeyChecks = helpers.fake_keys()

test "whatever fails, a transfer is done whole or not at all" {
  set_time_limit(5m)
  with_server(() => {
    league = set_up_league()
    before = contents_of(2027)
    reply = simulate(() => transfer_to(2027, league.star, league.city))
    after = contents_of(2027)

    // If the first one was saved, this retry finds nothing to do.
    retry = transfer_to(2027, league.star, league.city)
    was_saved = retry.int_at("teams.size") == 0
    expect after == if was_saved { contents_of(2027) } else { before }
    if reply.end is :status(200) { expect was_saved }
  })
}

// A first try with no faults shows just what "whole" is, once the player ids are wound back.
fn expect_whole_or_nothing(faults: [sim.FaultKind], request: fn() -> Reply) {
  _ = set_up_league()
  _ = (release_edition(2027), start_edition(2028))
  before = contents_of(2028)
  expect request().int_at("teams.size") == 2
  whole = contents_of(2028)
  discard_edition(2028)
  helpers.execute("update player_counter set next_id = (select next_player_id from edition)")
  expect start_edition(2028).status() == 201

  reply = simulate(only: faults, () => request())
  after = contents_of(2028)
  expect after == whole or (after == before and reply.end is not :status(200))
  expect request().status() == 200 and contents_of(2028) == whole
}

// Player 1 is the star, who starts for both a club and a national side.
fn retire_star() -> Reply { lead().put("/editions/2028/players/1/retirement", "") }

test "whatever fails, a retirement is done whole or not at all" {
  set_time_limit(5m)
  with_server(() => expect_whole_or_nothing(sim.FaultKind.all, () => retire_star()))
}

// With every kind of fault there are too many to try, but there are few enough crashes.
test "wherever the server crashes, an edit of two teams is done whole or not at all" {
  set_time_limit(5m)
  with_server(() => {
    edit_number = each(0..3)
    expect_whole_or_nothing([:crash], () => match edit_number {
      0 => retire_star()
      1 => transfer_to(2028, 1, 2)
      else => lead().patch("/editions/2028/players/1", `{"positions":["goalkeeper"]}`)
    })
  })
}

test "whatever fails, an edition is copied whole or not at all" {
  set_time_limit(5m)
  with_server(() => {
    _ = set_up_league()
    _ = release_edition(2027)
    reply = simulate(() => start_edition(2028))
    if lead().get("/editions/2028").status() == 404 {
      expect reply.end is not :status(201) and start_edition(2028).status() == 201
    }

    expect contents_of(2028) == contents_of(2027)
  })
}

test "a stranger can read nothing, and an editor can't do a lead's work" {
  with_server(() => {
    _ = set_up_league()
    ann = add_editor("ann")
    for path in [
      "", "/players", "/players/1", "/teams", "/teams/1", "/placeholders", "/changes/players",
      "/changes/teams", "/windows",
    ] {
      expect anonymous().get("/editions/2027{path}").status() == 401
      expect ann.get("/editions/2027{path}").status() == 200
    }

    expect anonymous().get("/editions").status() == 401
    expect anonymous().put("/editions/2027/players/1/retirement", "").status() == 401
    expect ann.put("/editions/2027/players/1/retirement", "").status() == 200
    expect ann.post("/accounts", `{"name":"bo","role":"lead"}`).status() == 403
  })
}
