import keys
import tasks
import server/scenarios
import ./helpers {
  add_editor, add_player, contents_of, is_refused, lead, release_edition, set_up_league,
  start_edition, transfer_to, with_server,
}
import ./samples

with scenarios, Keys, keys.KeyChecks = helpers.fake_keys()

test "a lead starts an edition, and there's one draft at a time" {
  with_server(() => {
    expect add_editor("ann").post("/editions", `{"year":2027}`).status() == 403
    expect start_edition(0).status() == 400
    expect start_edition(2027).body == `{"year":2027,"previous_year":null,"released_at":null}`
    expect start_edition(2028).text_at("code") == "draft_open"
  })
}

test "of two editions that are started at once, one is refused" {
  with_server(() => {
    statuses = tasks.map_index(2, i => start_edition(2027 + i).status())
    expect statuses.sorted() == [201, 409]
  })
}

test "a lead releases an edition once, and a later year may then follow it" {
  with_server(() => {
    ann = add_editor("ann")
    expect release_edition(2027).status() == 404
    _ = start_edition(2027)
    expect ann.post("/editions/2027/release", "").status() == 403
    expect release_edition(2027).status() == 200
    expect release_edition(2027).text_at("code") == "released"
    expect ann.get("/editions/2027").text_at("released_at").starts_with("2027-03-01T")

    for year in [2026, 2027] {
      expect start_edition(year).text_at("code") == "year_too_early"
    }

    expect start_edition(2029).int_at("previous_year") == 2027
    expect ann.get("/editions").int_at("items.size") == 2
  })
}

test "a lead can discard a draft, but not a released edition" {
  with_server(() => {
    _ = start_edition(2207)
    expect add_editor("ann").delete("/editions/2207").status() == 403
    expect lead().delete("/editions/2207").status() == 204
    expect lead().get("/editions/2207").status() == 404
    expect start_edition(2027).status() == 201 and release_edition(2027).status() == 200
    expect lead().delete("/editions/2027").text_at("code") == "released"
  })
}

test "a new edition is a copy of the last, which its edits and its discarding leave alone" {
  with_server(() => {
    league = set_up_league()
    expect lead().put("/editions/2027/players/{league.reserve}/retirement", "").status() == 200
    newest = add_player(2027, 50, [:left_back])
    expect release_edition(2027).status() == 200
    released = contents_of(2027)

    expect start_edition(2028).status() == 201 and contents_of(2028) == released
    expect add_player(2028, 50, [:left_back]) == newest + 1
    expect transfer_to(2028, league.star, league.city).status() == 200
    expect lead().delete("/editions/2028/teams/{league.nation}").status() == 204
    expect contents_of(2028) != released and contents_of(2027) == released

    expect lead().delete("/editions/2028").status() == 204 and contents_of(2027) == released
    expect start_edition(2028).status() == 201 and contents_of(2028) == released
  })
}

test "every write to a released edition is refused" {
  with_server(() => {
    league = set_up_league()
    _ = release_edition(2027)
    released = contents_of(2027)
    (star, rovers) =
      ("/editions/2027/players/{league.star}", "/editions/2027/teams/{league.rovers}")
    for reply in [
      lead().post("/editions/2027/players", `{"name":"Ivo","positions":["striker"],"rating":50}`),
      lead().patch(star, `{"rating":1}`),
      transfer_to(2027, league.star, league.city),
      helpers.call_up_to(2027, league.partner, league.nation),
      lead().delete("{star}/club"),
      lead().delete("{star}/national-side"),
      lead().put("{star}/retirement", ""),
      lead().delete("{star}/retirement"),
      lead().post("/editions/2027/teams", `{"name":"United","kind":"club"}`),
      lead().patch(rovers, `{"name":"United"}`),
      lead().delete(rovers),
      helpers.save_formation(2027, league.rovers, "Cup", samples.open_plan()),
      lead().delete("{rovers}/formations/Home"),
      lead().patch("{rovers}/duties", `{"captain":2}`),
    ] {
      expect is_refused(reply, 409, "released")
    }

    expect contents_of(2027) == released
  })
}

test "a transfer that races a release is either in it or refused" {
  with_server(() => {
    league = set_up_league()
    head_start = each(0ms, 1ms, 3ms, 10ms)
    (moved, released) = tasks.all(
      () => transfer_to(2027, league.star, league.city).status(),
      () => {
        scenarios.wait(head_start)
        expect release_edition(2027).status() == 200
        contents_of(2027)
      },
    )

    club = lead().get("/editions/2027/players/{league.star}").int_at("club_id")
    expect (moved, club) == (200, league.city) or (moved, club) == (409, league.rovers)
    expect contents_of(2027) == released
  })
}
