import keys
import server/scenarios { anonymous }
import ./helpers {
  add_editor, add_player, keyed, lead, lineup_of, listed, release_edition, set_up_league,
  start_edition, with_server,
}

with scenarios, Keys, keys.KeyChecks = helpers.fake_keys()

test "an editor adds players, and finds them by id, name and position" {
  with_server(() => {
    ann = add_editor("ann")
    _ = start_edition(2027)
    body = `{"name":"Ivo Brandt","positions":["striker","left_wing","striker"],"rating":81}`
    expect ann.post("/editions/2027/players", body).int_at("id") == 1
    expect add_player(2027, 60, [:goalkeeper]) == 2

    expect ann.get("/editions/2027/players/1").json_at("positions") == `["left_wing","striker"]`
    expect ann.get("/editions/2027/players").int_at("items.size") == 2
    expect ann.get("/editions/2027/players?name=brand").int_at("items.size") == 1
    expect ann.get("/editions/2027/players?position=goalkeeper").int_at("items.0.id") == 2
    expect ann.get("/editions/2027/players/3").status() == 404
    expect ann.get("/editions/2028/players").status() == 404
    expect anonymous().get("/editions/2027/players").status() == 401
  })
}

test "a search ignores case, takes _ and % as they are, and can have a name and a position" {
  with_server(() => {
    _ = start_edition(2027)
    for body in [
      `{"name":"Ivo Brandt","positions":["striker"],"rating":70}`,
      `{"name":"Ivo_Brandt","positions":["goalkeeper"],"rating":70}`,
      `{"name":"100% Teo","positions":["striker"],"rating":70}`,
    ] {
      expect lead().post("/editions/2027/players", body).status() == 201
    }

    path = "/editions/2027/players"
    expect listed<Int>("{path}?name=IVO", "id") == [1, 2]
    expect listed<Int>("{path}?name=o_b", "id") == [2]
    expect listed<Int>("{path}?name=%25", "id") == [3]
    expect listed<Int>("{path}?name=ivo&position=goalkeeper", "id") == [2]
    expect lead().get("{path}?position=sweeper").status() == 400
  })
}

test "a player needs a name, a position and a rating from 1 to 99, and can't pose as a placeholder" {
  with_server(() => {
    _ = start_edition(2027)
    for body in [
      `{"name":" ","positions":["striker"],"rating":50}`,
      `{"name":"Ivo\u0000","positions":["striker"],"rating":50}`,
      `{"name":"Ivo","positions":[],"rating":50}`,
      `{"name":"Ivo","positions":["sweeper"],"rating":50}`,
      `{"name":"Ivo","positions":["striker"],"rating":0}`,
      `{"name":"Ivo","positions":["striker"],"rating":100}`,
      `{"name":"Ivo","positions":["striker"],"rating":50,"is_placeholder":true}`,
    ] {
      expect lead().post("/editions/2027/players", body).status() == 400
    }
  })
}

test "a retry doesn't add a player twice, even if a reply is lost" {
  with_server(() => {
    _ = start_edition(2027)
    client = keyed("k")
    body = `{"name":"Ivo","positions":["striker"],"rating":50}`
    _ = simulate(only: [:lost_reply], () => client.post("/editions/2027/players", body))
    expect client.post("/editions/2027/players", body).int_at("id") == 1
    expect lead().get("/editions/2027/players").int_at("items.size") == 1
  })
}

test "new positions cost a player their slot, and let them replace a placeholder" {
  with_server(() => {
    league = set_up_league()
    path = "/editions/2027/players/{league.star}"
    reply = lead().patch(path, `{"positions":["goalkeeper"]}`)
    expect reply.int_at("teams.size") == 2
    expect lineup_of(2027, league.rovers, "Away")[9] == league.reserve
    for id in [league.rovers, league.nation] {
      expect lineup_of(2027, id, "Home")[0] == league.star
    }

    expect lead().get(path).int_at("rating") == 90
  })
}

test "a new rating moves nobody, and a placeholder can't be edited" {
  with_server(() => {
    league = set_up_league()
    path = "/editions/2027/players/{league.reserve}"
    expect lead().patch(path, `{"rating":99}`).body == `{"teams":[]}`
    expect lead().get(path).int_at("rating") == 99
    expect lead().patch(path, `{"positions":[]}`).status() == 400

    stand_in = lineup_of(2027, league.rovers, "Home")[0]
    expect lead().patch("/editions/2027/players/{stand_in}", `{"rating":99}`).text_at("code")
      == "placeholder"
  })
}
