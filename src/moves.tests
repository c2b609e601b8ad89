import keys
import tasks
import server/scenarios
import ./helpers {
  add_player, add_team, call_up_to, is_refused, lead, lineup_of, save_formation, set_up_bare_league,
  set_up_league, sheet, transfer_to, with_server,
}
import ./reports { teams_in }
import ./window_requests { ask, window_of }

with scenarios, Keys, keys.KeyChecks = helpers.fake_keys()

test "a transfer repairs each of the old club's formations, and leaves the national side alone" {
  with_server(() => {
    league = set_up_league()
    national_side = sheet(2027, league.nation).body
    reply = transfer_to(2027, league.star, league.city)

    for name in ["Home", "Away"] {
      expect lineup_of(2027, league.rovers, name)[9..] == [league.reserve, league.partner]
      expect sheet(2027, league.rovers).int_at("formations.{name}.duties.captain") == league.partner
    }

    expect lineup_of(2027, league.city, "Home")[9] == league.star
    expect sheet(2027, league.city).int_at("formations.Home.duties.penalties") == league.star
    expect sheet(2027, league.nation).body == national_side

    expect reply.int_at("teams.size") == 2 and reply.int_at("teams.0.left.0.id") == league.star
    expect reply.int_at("teams.0.formations.0.slots.0.after.player.id") == league.reserve
    expect reply.text_at("teams.1.left.0.name") == "Placeholder striker"

    profile = lead().get("/editions/2027/players/{league.star}")
    expect profile.int_at("club_id") == league.city
    expect profile.int_at("national_side_id") == league.nation
    expect transfer_to(2027, league.star, league.city).body == `{"teams":[]}`
  })
}

test "leaving a club and leaving a national side don't affect each other" {
  with_server(() => {
    league = set_up_league()
    (path, left, kept) =
      each(("club", league.rovers, league.nation), ("national-side", league.nation, league.rovers))

    before = sheet(2027, kept).body
    expect lead().delete("/editions/2027/players/{league.star}/{path}").status() == 200
    expect not lineup_of(2027, left, "Home").has(league.star)
    expect sheet(2027, kept).body == before
  })
}

test "a move to the wrong kind of team, or of a placeholder, is refused and changes nothing" {
  with_server(() => {
    league = set_up_league()
    before = sheet(2027, league.rovers).body
    expect transfer_to(2027, league.star, league.nation).text_at("code") == "no_such_team"
    expect transfer_to(2027, league.star, 99).text_at("code") == "no_such_team"
    expect call_up_to(2027, league.star, league.city).text_at("code") == "no_such_team"
    expect transfer_to(2027, 999, league.city).status() == 404

    stand_in = lineup_of(2027, league.rovers, "Home")[0]
    expect transfer_to(2027, stand_in, league.city).text_at("code") == "placeholder"
    expect call_up_to(2027, stand_in, league.nation).text_at("code") == "placeholder"
    expect sheet(2027, league.rovers).body == before
  })
}

test "when editors move the same players at once, each ends up at one club" {
  with_server(() => {
    league = set_up_league()
    third = add_team(2027, "Athletic", :club)
    moves = [(league.star, league.city), (league.star, third), (league.reserve, league.city)]
    statuses = tasks.map_index(3, i => transfer_to(2027, moves[i].0, moves[i].1).status())
    expect statuses == [200, 200, 200]

    club = lead().get("/editions/2027/players/{league.star}").int_at("club_id")
    expect club == league.city or club == third
    expect lineup_of(2027, league.city, "Home").has(league.star) == (club == league.city)
    expect lineup_of(2027, league.city, "Home").has(league.reserve)
    expect not lineup_of(2027, league.rovers, "Home")
      .any(id => id == league.star or id == league.reserve)
  })
}

test "a retirement repairs the club with a reserve, and the national side with a placeholder" {
  with_server(() => {
    league = set_up_league()
    path = "/editions/2027/players/{league.star}"
    reply = lead().put("{path}/retirement", "")
    expect reply.int_at("teams.0.formations.0.slots.0.after.player.id") == league.reserve
    expect reply.json_at("teams.1.formations.0.slots.0.after.player.is_placeholder") == "true"
    for id in [league.rovers, league.nation] {
      expect not sheet(2027, id).contains("Rated 90")
        and not lineup_of(2027, id, "Home").has(league.star)
    }

    expect lead()
      .get(path).body
      .ends_with(`"is_retired":true,"club_id":null,"national_side_id":null}`)
    expect lead().put("{path}/retirement", "").body == `{"teams":[]}`
    expect transfer_to(2027, league.star, league.city).text_at("code") == "retired"
    expect call_up_to(2027, league.star, league.nation).text_at("code") == "retired"

    expect lead().delete("{path}/retirement").status() == 204
    expect transfer_to(2027, league.star, league.city).status() == 200
  })
}

test "a player who is retired and transferred at once ends up in no squad" {
  with_server(() => {
    league = set_up_league()
    path = "/editions/2027/players/{league.star}"
    (retirement, transferred) = tasks.all(
      () => lead().put("{path}/retirement", "").status(),
      () => transfer_to(2027, league.star, league.city).status(),
    )

    expect retirement == 200 and (transferred == 200 or transferred == 409)
    expect lead().get(path).json_at("club_id") == "null"
    expect not lineup_of(2027, league.city, "Home").has(league.star)
  })
}

test "a move lists the old team first and a retirement the club, but a window goes by id" {
  with_server(() => {
    league = set_up_bare_league()
    preview = "/editions/2027/windows/preview"
    replies = [
      lead().post(preview, window_of([ask("transfer", league.striker, league.rovers)])),
      transfer_to(2027, league.striker, league.rovers),
      lead().post(preview, window_of([ask("retire", league.striker)])),
      lead().put("/editions/2027/players/{league.striker}/retirement", ""),
    ]

    expect replies.map(reply => teams_in(reply).map(change => change.id))
      == [[2, 3], [3, 2], [1, 2], [2, 1]]
  })
}

test "a retired player's bad team is refused before his retirement is, and he returns with none" {
  with_server(() => {
    league = set_up_bare_league()
    path = "/editions/2027/players/{league.striker}"
    expect lead().put("{path}/retirement", "").status() == 200
    for id in [league.nation, 99] {
      expect is_refused(transfer_to(2027, league.striker, id), 422, "no_such_team")
    }

    expect is_refused(transfer_to(2027, league.striker, league.rovers), 409, "retired")
    left = lead().delete("{path}/club")
    expect left.status() == 200 and left.body == `{"teams":[]}`

    for _ in 0..2 { expect lead().delete("{path}/retirement").status() == 204 }
    profile = lead().get(path).body
    expect profile.ends_with(`"is_retired":false,"club_id":null,"national_side_id":null}`)
  })
}
